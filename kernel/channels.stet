// The channels' undelivered messages. They're kept in small pieces that share one pool, so that a
// destroyed channel can be emptied a piece at a time, without freeing any memory.
part proofs/senders

import ./bodies { Bodies, Chain }
import ./core { Handle }
import ./pool { Id, Pool, slot_count }
import ./quotas { postage }
import ./tree { ModId }

// The handles are in the order that they were sent. One that was revoked on the way is none, and so
// is each of the `dropped` ones, which the receiver's quota had no room for.
pub data Message { sender: ModId, body: List<u8>, handles: List<Handle?>, dropped: Size = 0 }

// A message whose handles have yet to be delivered. They're in the derivation tree like any others,
// so a revocation finds them without searching the channels.
pub data Envelope { sender: ModId, body: List<u8>, handles: List<Handle>, postage: Size }

// A message is queued as each of its handles, and then the letter that ends it.
pub type Piece = handle(Handle) | letter(Letter)
pub type Letter { pub readonly sender: ModId, handle_count: u32, body: Chain }

type Queued { piece: Piece, next: Id<Queued>? = none }

pub type Channel { first: Id<Queued>? = none, last: Id<Queued>? = none }

pub type Mail { queued: Pool<Queued>, bodies: Bodies }

pub fn Channel.new() -> Channel { Channel {} }

pub fn Channel.is_empty(self) -> Bool { @first is none }

pub fn Letter.postage(self) -> Size { postage(@body.size, @handle_count) }

pub fn Mail.new() -> Mail {
  claim every mod: ModId { result.cost_to(mod) == 0 }

  Mail { queued: Pool.new(), bodies: Bodies.new() }
}

pub fn Mail.push(edit self, edit channel: Channel, sender: ModId, body: [u8], handles: [Handle]) {
  claim @has_added_cost(old self, sender, body.size + 64 + 64 * handles.size)

  for handle in handles { @push_piece(edit channel, :handle(handle)) }
  letter = Letter { sender, handle_count: u32(handles.size), body: @bodies.store(body) }
  @push_piece(edit channel, :letter(letter))
}

pub fn Mail.pop(edit self, edit channel: Channel) -> Envelope? {
  claim (result?.handles else []) == (old self).first_handles(old channel)
  claim @has_added_cost(old self, result?.sender, -(result?.postage else 0))

  if channel.is_empty() { return none }

  var handles = List<Handle>()
  loop {
    invariant handles + (old self).handles_from(channel.first, @size())
      == (old self).first_handles(old channel)
    invariant @has_added_cost(old self, none, 0)
    invariant every id: Id<Queued> {
      @queued.get(id) is none or @queued.get(id) == (old self).queued.get(id)
    }

    match @pop_piece(edit channel) else panic("a letter ends each message") {
      :handle(handle) => handles.push(handle)
      :letter(letter) => {
        body = @bodies.read(letter.body)
        @bodies.release(letter.body)
        return Envelope { sender: letter.sender, body, handles, postage: letter.postage() }
      }
    }
  }
}

// Takes one piece out of a destroyed channel: a handle from its first message, or else that
// message's letter, once it has none left.
pub fn Mail.discard_piece(edit self, edit channel: Channel) -> Piece? {
  claim (if result is some(:handle(handle)) { some(handle) } else { none })
    == (old self).first_handles(old channel).first()
  claim @size() == (old self).size() - Int(not (old channel).is_empty())
  claim every mod: ModId {
    @cost_to(mod) == (old self).cost_to(mod) - (result?.cost_to(mod) else 0)
  }

  piece = try @pop_piece(edit channel)
  if piece is :letter(letter) { @bodies.release(letter.body) }
  piece
}

fn Mail.push_piece(edit self, edit channel: Channel, piece: Piece) {
  claim every mod: ModId {
    @cost_to(mod) == (old self).cost_to(mod) + piece.cost_to(mod)
  }

  id = @queued.insert(Queued { piece })
  if channel.last is some(last) { @queued.at(last).next = id } else { channel.first = id }
  channel.last = id
  proof costs_after_change(old self, self, id)
}

fn Mail.pop_piece(edit self, edit channel: Channel) -> Piece? {
  claim every mod: ModId {
    @cost_to(mod) == (old self).cost_to(mod) - (result?.cost_to(mod) else 0)
  }

  id = try channel.first
  Queued { piece, next } = @queued.remove(id)
  proof costs_after_change(old self, self, id)
  channel.first = next
  if next is none { channel.last = none }
  piece
}

pub spec fn Mail.first_handles(self, channel: Channel) -> [Handle] {
  @handles_from(channel.first, @size())
}

// The handles from this piece up to the next letter. The limit is only there to end the recursion.
spec fn Mail.handles_from(self, at: Id<Queued>?, limit: Int) -> [Handle] {
  decreases limit

  if limit > 0
      and at is some(id)
      and @queued.get(id) is some(queued)
      and queued.piece is :handle(handle) {
    [handle] + @handles_from(queued.next, limit - 1)
  } else {
    []
  }
}

pub spec fn Mail.size(self) -> Size { @queued.size }
