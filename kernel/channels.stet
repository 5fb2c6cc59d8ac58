// The channels' undelivered messages. They share one pool, so that destroying a channel never has
// to free a queue of unknown size in one go.
import ./core { Handle }
import ./pool { Id, Pool }
import ./tree { ModId }

// The handles are in the order that they were sent. One that was revoked on the way is none.
pub data Message { sender: ModId, body: List<u8>, handles: List<Handle?> }

// A message that's on its way. Its handles are in the derivation tree like any others, so a
// revocation finds them without searching the channels.
pub data Envelope { sender: ModId, body: List<u8>, handles: List<Handle> }

type Queued { envelope: Envelope, next: Id<Queued>? = none }

pub type Channel { first: Id<Queued>? = none, last: Id<Queued>? = none }

pub type Mail { queued: Pool<Queued> }

pub fn Channel.new() -> Channel { Channel {} }

pub fn Channel.is_empty(self) -> Bool { @first is none }

pub fn Mail.new() -> Mail { Mail { queued: Pool.new() } }

pub fn Mail.push(edit self, edit channel: Channel, take envelope: Envelope) {
  id = @queued.insert(Queued { envelope })
  if channel.last is some(last) { @queued.at(last).next = id } else { channel.first = id }
  channel.last = id
}

pub fn Mail.pop(edit self, edit channel: Channel) -> Envelope? {
  claim (result?.handles else []) == (old self).first_handles(old channel)

  Queued { envelope, next } = take @queued.remove(try channel.first)
  channel.first = next
  if next is none { channel.last = none }
  envelope
}

// Takes one piece out of a destroyed channel: a handle from its first message, which is returned,
// or else that message, once it has none left.
pub fn Mail.discard_piece(edit self, edit channel: Channel) -> Handle? {
  claim result == (old self).first_handles(old channel).last()
  claim if result is not none {
    @size() == (old self).size()
      and channel == old channel
      and @first_handles(channel).size == (old self).first_handles(channel).size - 1
  } else {
    @size() == (old self).size() - Int(not (old channel).is_empty())
  }

  handle = @queued.at(try channel.first).envelope.handles.pop()
  if handle is none { _ = @pop(edit channel) }
  handle
}

pub spec fn Mail.first_handles(self, channel: Channel) -> [Handle] {
  first = channel.first else return []
  @queued.get(first)?.envelope.handles else []
}

pub spec fn Mail.size(self) -> Size { @queued.size }
