// Runs the mods as cooperative tasks, which take at most one turn in each frame.
part of core

// When a mod wants its next turn. `wait_for` gives it one in each frame where one of the handles
// has something to read, or would be refused, as when it has been revoked. A mod that's `finished`
// gets no more turns, but keeps its handles until it's unloaded.
pub type Next = next_frame | wait_for(List<Handle>) | finished

// A refusal that a mod didn't handle, which ended its turn.
pub data Fault { mod: ModId, refusal: Refusal }

// The game's mods. This isn't a closure, since that would be lent the Core by its own type. A mod
// could then ask for that type, and swap the Core into a kernel of its own, where it's the host.
pub trait Mods {
  // Runs the code of the mod that `task.id()` names.
  take_turn(edit self, edit task: any Task) -> Next fails Refusal
}

type Scheduled { mod: ModId, next: Next = :next_frame }

// Advances the timers by a frame, and gives a turn to each mod that's ready, in the order that they
// were loaded. A mod that faults keeps what it had done, and gets another turn in the next frame.
// This does no cleanup.
pub fn Kernel.run_frame(edit self, edit mods: any Mods) -> List<Fault> {
  @core.frame += 1
  var faults = List<Fault>()
  for edit scheduled in @schedule {
    @core.caller = scheduled.mod
    if not @core.is_ready(scheduled.next) { continue }

    scheduled.next = mods.take_turn(edit @core) catch refusal {
      faults.push(Fault { mod: scheduled.mod, refusal })
      :next_frame
    }

    @sieve.simplify_wait(edit scheduled.next)
  }

  faults
}

// Finds the repeats in a wait, with no hashing to slow an ordinary one. For each slot of the tree,
// it has the position that its handle last had in any wait. Those are checked before they're
// trusted, so they never have to be cleared.
type Sieve { positions: List<u32> = [] }

// Drops the repeats from a wait, since each frame reads its list, and no quota would limit them. If
// it finds that one of the handles has gone, it ends the wait instead, as the next frame would.
fn Sieve.simplify_wait(edit self, edit next: Next) {
  :wait_for(handles) = edit next else return
  var kept = 0
  for position in 0..handles.size {
    handle = handles[position]
    slot = Int(handle.key.id)
    @positions.grow_to(slot + 1, 0)
    earlier = Int(@positions[slot])
    if earlier >= kept or handles[earlier].key.id != handle.key.id {
      @positions[slot] = u32(kept)
      handles[kept] = handle
      kept += 1
    } else if handles[earlier] != handle {
      // Two handles can't both be in one slot, so one would be refused, and that ends a wait.
      next = :next_frame
      return
    }
  }

  handles.truncate(kept)
  handles.shrink_to_fit()
}

fn Core.is_ready(self, next: Next) -> Bool {
  match next {
    :next_frame => true
    :wait_for(handles) => handles.any(handle => not @would_wait(handle))
    :finished => false
  }
}

fn Core.would_wait(self, handle: Handle) -> Bool {
  // Waiting shows a mod nothing about an object that it can't read.
  claim if result {
    @allows(handle, :timer, :reading) or @allows(handle, :channel, :reading)
  }

  access = @tree.access(@tree.find(@caller, handle.key) else return false)
  access.permit.rights.can_read and @objects.has_nothing_to_read(access.object, @frame)
}
