// All that a mod can ask of the kernel.
import ./access { Area, Refusal, Rights }
import ./channels { Message }
import ./core { Handle }
import ./objects { Kind, ObjectId }
import ./quotas { Quota, Usage }
import ./timers { Schedule }
import ./tree { ModId, Revocation }

// Two handles are for the same object if their `object` is equal. Only a region's has an area.
pub data HandleInfo { object: ObjectId, kind: Kind, rights: Rights, area: Area? }

// A mod's code takes an `edit task: any Task`. It's a trait so that the code can't copy, replace or
// look inside the kernel behind it.
//
// A call that's refused changes nothing. Each one refuses a handle with :not_held if it's another
// mod's, has been closed, or is being or has been revoked. If there's no other reason to refuse it,
// one that would raise the mod's usage above its quota is refused with :over_quota.
pub trait Task {
  // The mod whose table these calls use.
  id(self) -> ModId

  // What counts against this mod.
  usage(self) -> Usage

  // The limits that the game has set on this mod's usage.
  quota(self) -> Quota

  // Whether the handle is in this mod's table, and still works.
  holds(self, handle: Handle) -> Bool

  inspect(self, handle: Handle) -> HandleInfo fails Refusal

  // Makes a copy, which descends from the handle and can be revoked without it.
  duplicate(edit self, handle: Handle) -> Handle fails Refusal

  // Makes a copy with the same or fewer rights.
  wrap(edit self, handle: Handle, rights: Rights) -> Handle fails Refusal

  // Makes a copy of a region's handle with the same or fewer rights, for a part of its area.
  wrap_region(edit self, region: Handle, rights: Rights, area: Area) -> Handle fails Refusal

  // Gives up one handle. Its descendants go on working. If it was only sent on, it's forgotten: it
  // stops counting, and drops out of every history. If that only becomes so later, cleanup forgets
  // it. But the host's handles, and a mod's first in a history, stay while they have descendants.
  close(edit self, handle: Handle) fails Refusal

  // Stops the handle and all its descendants from working. Cleanup steps then remove them.
  revoke(edit self, handle: Handle) -> Revocation fails Refusal

  // Whether all of a revocation's handles have been removed.
  has_finished(self, revocation: Revocation) -> Bool

  // Makes a timer, and returns a handle that can both set and read it.
  create_timer(edit self, schedule: Schedule) -> Handle fails Refusal

  // Needs the right to write. Any ticks that haven't been taken are lost.
  set_timer(edit self, timer: Handle, schedule: Schedule) fails Refusal

  // Needs the right to read. Returns the number of ticks since any handle last took them.
  take_ticks(edit self, timer: Handle) -> Int fails Refusal

  // Makes a queue of messages, and returns a handle that can both send and receive.
  create_channel(edit self) -> Handle fails Refusal

  // Needs the right to write. The message carries a new descendant of each of the handles, and the
  // sender keeps its own.
  send(edit self, channel: Handle, body: [u8], handles: [Handle]) fails Refusal

  // Needs the right to read. Takes the oldest message, and puts its handles in this mod's table.
  // It's never refused for quota. Instead, another mod's handle is dropped if there's no room for
  // it.
  receive(edit self, channel: Handle) -> Message? fails Refusal

  // Needs the right to read. The coordinates are the world's.
  read_cell(self, region: Handle, x: Int, y: Int) -> u32 fails Refusal

  // Needs the right to write.
  write_cell(edit self, region: Handle, x: Int, y: Int, value: u32) fails Refusal
}
