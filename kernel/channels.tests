import ./bodies { count_blocks }
import ./pool { count_slots }

// All the memory that's kept for messages, whether it's in use or vacant.
pub data Footprint { blocks: Size, slots: Size }

pub fn footprint_of(mail: Mail) -> Footprint {
  Footprint { blocks: count_blocks(mail.bodies), slots: count_slots(mail.queued) }
}
