import ./core { Memory }
import ./pool { count_slots }

pub fn measure(mail: Mail, edit memory: Memory) {
  memory.mail_pieces = count_slots(mail.queued)
  bodies.measure(mail.bodies, edit memory)
}
