# revocable

This Stet package lets a game unload one mod without leaving that mod's helpers with live access.

It's a capability kernel. Mods run as simulated tasks, and reach timers, channels and regions of the
world only through the handles in their own tables. The kernel records who passed each handle to
whom. Revoking a handle, or unloading a mod, at once cuts off everything that descends from it. The
cleanup is then done in small steps, as many in each frame as you choose.

## Unloading a mod

Add the package to your program with `stet add DIR mods/revocable`, where DIR is this folder.

In this game, a farm mod lends its field to a helper. The game then unloads the farm, and the helper
loses the field. Save it as your program's src/main.stet, and run it with `stet run src/main.stet`.

```stet
import mods/revocable { Area, Handle, Kernel, ModId, Mods, Next, Refusal, Task, host }

// A mod's code is given a Task, and can do nothing to the kernel but make its calls.
type Farm { field: Handle, outbox: Handle }

fn Farm.run(self, edit task: any Task) -> Next {
  task.send(@outbox, "please water this", [@field])
  :finished
}

type Helper { inbox: Handle, field: Handle? = none }

fn Helper.run(edit self, edit task: any Task) -> Next {
  if task.receive(@inbox) is some(message) { @field = message.handles.first() else none }
  field = @field else return :wait_for([@inbox])
  task.write_cell(field, 0, 0, task.read_cell(field, 0, 0) + 1)
  :next_frame
}

// The game says which code runs in each mod's turn.
type Pack { farm_id: ModId, farm: Farm, helper: Helper }

Pack is Mods {
  fn take_turn(edit self, edit task: any Task) -> Next fails Refusal {
    if task.id() == @farm_id { @farm.run(edit task) } else { @helper.run(edit task) }
  }
}

fn main() {
  var kernel = Kernel.new(64, 64)
  farm_id = kernel.load("farm")
  helper_id = kernel.load("helper")

  // Both mods are granted the channel, but only the farm is granted the field.
  channel = kernel.create_channel(host)
  field = kernel.create_region(Area { x: 0, y: 0, width: 8, height: 8 })
  farm = Farm { field: kernel.grant(field, farm_id), outbox: kernel.grant(channel, farm_id) }
  helper = Helper { inbox: kernel.grant(channel, helper_id) }
  var pack = Pack { farm_id, farm, helper }

  for frame in 1..=3 {
    if frame == 3 {
      _ = kernel.unload(farm_id)
      Console.print("the farm is unloaded")
    }

    faults = kernel.run_frame(edit pack)
    for fault in faults { Console.print("{kernel.name(fault.mod)}: {fault.refusal}") }
    Console.print("frame {frame}: the water is at {kernel.read_cell(host, field, 0, 0)}")

    // However much there is to clean up, a frame takes at most this many steps.
    _ = kernel.clean_up(1000, destroyed => Console.print("a {destroyed.kind.name} is destroyed"))
  }
}
```

```text
frame 1: the water is at 1
frame 2: the water is at 2
the farm is unloaded
helper: the handle was closed or revoked, or is another mod's
frame 3: the water is at 2
```

demo/main.stet is a longer example, with start-up code, a timer, and a helper that keeps a plot of
its own. Run it from this folder with `stet build demo/main.stet -o tmp/demo && tmp/demo`.

## The basics

### Handles

A handle is for one *object*, which is a timer, a channel or a region. It works only for the mod
whose table it's in. The game has a table too, under the id `host`. A handle's rights are
`:read_only`, `:write_only` or `:read_write`, and only cover reading and writing its object.

Copying, wrapping, sending or granting a handle makes a new one, which *descends* from it, and the
giver keeps its own. A handle's *history* lists the handles that it descends from, and who had them.

### Turns and waiting

Each frame gives a turn to every mod that's ready, in the order that they were loaded. A turn
returns a `Next`, which says when the mod wants another.

| `Next` | The mod's next turn comes |
|-|-|
| `:next_frame` | In the next frame |
| `:wait_for(handles)` | Once one of the handles has something to read, such as a message or a tick, or reading it would be refused, as when it has been revoked. If the list is empty, that's never |
| `:finished` | Never. The mod keeps its handles until it's unloaded |

A call that's refused fails with a `Refusal`, and changes nothing. If the mod doesn't handle that,
it loses the rest of its turn, and runs again in the next frame. The game gets a `Fault` for it.

### Timers

A timer counts frames from when it's made or set, by its `Schedule`. Its ticks add up until a mod
takes them.

| `Schedule` | The timer ticks |
|-|-|
| `:stopped` | Never |
| `:once(n)` | Once, after n frames |
| `:repeating(n)` | After every n frames. If n is 0, it's refused with `:zero_period` |

## Calls

A mod makes these calls on its `Task`. kernel/task.stet has their signatures.

| Call | What it does |
|-|-|
| `duplicate`, `wrap`, `wrap_region` | Makes a copy, or a wrapper, which may have fewer rights or a smaller area |
| `close` | Gives up one handle. Its descendants go on working |
| `revoke` | Cuts off a handle and its descendants. To lend a handle, send a copy, and later revoke the copy |
| `has_finished` | Says whether cleanup has removed all that a revocation cut off |
| `holds`, `inspect` | Says whether a handle works, and what it's for |
| `create_channel`, `send`, `receive` | Passes bytes and handles. A handle that's revoked on the way arrives as `none` |
| `create_timer`, `set_timer`, `take_ticks` | Makes a timer, replaces its schedule, or returns its ticks since they were last taken |
| `read_cell`, `write_cell` | Uses a region's cells |
| `id`, `usage`, `quota` | Gives the mod's own id, its counts and its limits |

The game makes these on the `Kernel`. Their signatures are in host.stet, frames.stet, acting.stet
and cleanup.stet, in kernel/. Whoever has the kernel can act as the host, so never pass it to a
mod's code.

| Call | What it does |
|-|-|
| `load(name)`, `unload(mod)` | Adds a mod, or revokes every handle that it has ever held |
| `name(mod)`, `is_loaded(mod)` | Gives a mod's name, or says whether it's still loaded |
| `create_region(area)`, `grant(handle, mod)` | Makes a region, and passes one of the host's handles to a mod |
| `run_frame(edit mods)` | Advances the timers, gives the mods their turns, and returns the faults |
| `clean_up(budget, on_destroyed)`, `step()` | Does some cleanup, and reports the objects that were destroyed. Call one in each frame |
| `has_finished(revocation)`, `is_idle()`, `exists(object)` | Says how far the cleanup has got. The kernel is *idle* when there's none left to do |
| `run_as(mod, edit job)` | Runs a `Job`, such as start-up code, as a mod or as `host`, and returns its result or its failure. A job that fails keeps what it had done |
| `send(mod, …)`, `read_cell(mod, …)` and so on | Makes one of a Task's calls as a mod, or as `host` |
| `table(mod)`, `history(mod, handle)` | Lists a mod's handles, or gives the history of one |
| `usage(mod)`, `peak_usage(mod)` | Gives the three counts of the host or any mod, even an unloaded one, or the most that each has been between calls. Both take constant time |
| `set_quota(mod, quota)`, `quota(mod)` | Sets a mod's limits, or reads them. Setting the host's fails with `:not_allowed`, and an unloaded mod's with `:not_loaded` |

A job isn't a turn, so it advances no timer, and doesn't change when the mod's next turn comes.
Acting as a mod that isn't loaded fails with `:not_loaded`, and runs nothing.

## Quotas

A handle is *on record* for as long as the kernel keeps an entry for it, which can be after it has
stopped working. A revoked handle is on record until cleanup removes it, and a closed one may stay
too, as the next section says. The kernel keeps three counts for each mod, and for the host.

| Count | What counts, and for how long |
|-|-|
| `handles` | A handle on record counts against its holder, or against its sender while it's in a message |
| `objects` | An object counts against its maker until cleanup reports it destroyed, whoever holds it |
| `mail` | A message counts against its sender until it's received or wholly discarded. It costs its body's length, plus 64, plus 64 for each handle that was sent in it |

A new mod has no limits. A curator can read its peaks after a trial run, and set a quota from them:

```stet
fn cap(edit kernel: Kernel, mod: ModId) {
  Usage { handles, objects, mail } = kernel.peak_usage(mod)
  Console.print("{kernel.name(mod)} peaked at {handles} handles, {objects} objects, {mail} of mail")

  // A limit that's left out is no limit.
  kernel.set_quota(mod, Quota { handles: 2 * handles, objects: 2 * objects, mail: 2 * mail })
}
```

A call that would raise a count above its limit is refused with `:over_quota`, which names the first
of `:handles`, `:objects` and `:mail` that wouldn't fit. Any other refusal comes first. This covers
copying, wrapping, sending, making a timer or a channel, and a grant to the mod. Lowering a limit
below the usage takes nothing away, and a call that doesn't raise that count still succeeds.

Receiving is never refused for quota. A message's handles are taken in order, and one from another
mod that there's no room for is dropped, as if its sender had closed it. It arrives as `none`, and
the message's `dropped` says how many there were. A mod's own handles already count, so they fit.

### When a closed handle stops counting

A closed handle stays on record until one of these is so:
- It has no descendants on record.
- It was *only sent on*. That means that just one handle on record counts as made directly from it,
  and that one was sent, whoever received it. The kernel then *forgets* the closed handle.

If one is so at the close, the handle goes at once. If one becomes so later, because other handles
have gone or a copy in between has been forgotten, it counts until cleanup removes it.

These are never forgotten, so they stay for as long as they have descendants:
- The handle that came with an object, so that a history always begins with the creation.
- The host's handles.
- A mod's first handle in a history. It's how unloading that mod finds what it passed on, so a
  history always names every mod that the handle came through. Allow one for it in a quota.

So mods that take turns with a handle, each closing it after sending it, take no more room after a
million exchanges than after ten. While cleanup keeps up, that's also so if they wrap it, or lend it
and take it back. But a mod that keeps copying its newest handle and closing the one before takes
more room each time, until it closes the newest too.

A forgotten handle drops out of every history. The entry after it is still a send to the same
receiver, and takes over the forgotten entry's giver. So a history may leave out a copy or a
wrapper, or show a mod sending to itself, and cleanup may shorten it. The handle that was sent
allows what it did, and is cut off by the same revocations and unloadings.

### Getting room back from a helper that never reads

A mod should make a channel for each helper, lend it to him, and keep its own first handle. Revoking
that handle destroys the channel, and cleanup then discards the messages.

```stet
// Returns whether the report was sent. If there's no room for it and this helper's channel has
// something unread, he's cut off, and the room that he took comes back as the game cleans up.
fn report(edit task: any Task, outbox: Handle, news: [u8]) -> Bool {
  if not task.holds(outbox) { return false }

  task.send(outbox, news, []) catch :over_quota(:mail) {
    // All the helpers share the mod's limit, so this one may not be to blame. The only way to see
    // is to take a message, which cutting him off would discard anyway, with any handles in it.
    unread = task.receive(outbox) else return false
    for handle in unread.handles { task.close(handle else continue) }
    _ = task.revoke(outbox)
    return false
  }

  true
}
```

A slow helper looks just like one that never reads, so this cuts him off too if he has anything
unread when the room runs out, even if another helper took most of it.

Closing the handle wouldn't do, since the helper's keeps the channel. Nor would revoking a handle to
someone else's channel. There a mod can only receive the messages itself, if it may read them.

## Limits

- **Tasks are cooperative.** The kernel can't stop a mod whose code loops forever or panics. Quotas
  don't cover a mod's own memory or time, only what the kernel keeps for it.
- **A `Handle`, `ObjectId` or `Revocation` means something only to the kernel that made it.** Another
  kernel doesn't detect it, and may take it for one of its own. If your game starts a new kernel for
  each level, drop the old ones, including those that mods keep.
- **Room that waits for cleanup comes back only as the game takes steps.** Revocations finish in the
  order that they started. So one mod's large revocation can delay another's room, or the end of its
  unloading, though not the loss of its access. Closed handles wait their turn too. Once one has no
  descendants on record, it goes within three steps for each handle that the whole kernel then had
  on record, whatever any mod does afterward. The same goes once it can be forgotten, unless it has
  been cut off.
- **A mod can fill another's quota by sending it handles,** since a receiver can't decline them. A
  mod should close each handle that it receives and doesn't want. The game can get the room back by
  unloading the sender.
- **A handle that's sent and then closed can be lost on the way,** and its sender isn't told. That
  happens if the channel is destroyed, as when its maker is unloaded, or if the receiver has no room.
  If it was the last handle, its object is destroyed. A mod should keep its own handle until the
  receiver has replied, and the game can keep the host's handle to a region that has to last.
- **All of a timer's holders share its ticks,** so one with a read-only handle can take them all. If
  several wait for it, the one that was loaded first does. A mod that needs its ticks should keep
  that timer to itself, and make another for its helper.
- **Reloading a mod gets around its limit on mail,** since its unread messages count against its old
  id. The game can read that id's `usage` and take it off the new limit. It can also get rid of the
  messages, by receiving them or by having their channel destroyed.

## Speed

Removing a handle takes one to three steps. While a revocation is under way, checking a handle takes
time in proportion to the logarithm of the number on record for its object, plus the number of
different mods in its history. Otherwise it takes constant time. Closing a handle doesn't visit its
descendants. `table` also visits each handle that the mod has closed and that's still on record. A
frame checks each handle that a mod is waiting for once, however often its list named it, since
repeats are dropped as the wait starts.

test/scale.stet cleans up a million handles in seven shapes, such as a chain a million deep. On the
machine where this was written, cutting them off took under 0.02 ms. A thousand steps then took 0.02
to 0.4 ms, and never as much as 1 ms. A handle takes about 70 bytes, and more once it has
descendants. A message is discarded in one step whatever the size of its body, plus one for each of
its handles. The kernel reuses its memory but never shrinks, even after large messages, and a call
that makes it grow can take a few milliseconds at that size.

## What's proved, and what's tested

kernel/laws.stet states the spec's promises as laws about any sequence of calls, jobs, frames and
steps. They rest on claims at the top of each call, whose terms are defined in kernel/standing.stet
and kernel/rules.stet. kernel/proofs/ has the reasons. A program that uses the package checks some
of them again, which adds about half a minute to its first `stet prove`.

These are proved for every call that returns:
- **Revocation.** As soon as a handle is revoked, it and its descendants stop working, even those in
  undelivered messages and those below a closed handle. They never work again. The same goes for
  every handle that came through a mod that's unloaded, whichever handles have been forgotten.
- **Closing.** `close` never stops another handle from working, or changes what it allows. The
  closed handle stops counting at once in just two cases, and no other count changes:
  - It has no descendants on record.
  - It was only sent on, and is neither the host's nor its mod's first in its history.

  Once the kernel is idle, no closed handle of either kind is on record, whenever it became so.
- **Copying.** A handle that doesn't work for a mod can't be copied, wrapped, sent or used by it,
  and the host can't grant one. If it was revoked in a message, it arrives as `none`.
- **Finishing.** Once `has_finished` is true, all the handles that the revocation cut off have been
  removed, however many others are under way. Handles that were already closed, and destroyed
  objects and their messages, may count for longer, so keep cleaning up until `is_idle`.
- **Other branches.** A revocation changes no other handle. Cleanup changes no handle that works in
  a mod's table. It discards a working handle only if that's in a message, and the channel's last
  handle has been closed or revoked.
- **Destruction.** An object exists just as long as it has a handle, counting those in messages and
  those that a revocation has yet to remove. It never comes back, and no step reports it before
  then, or twice. Once the kernel is idle, a step has reported each one that has gone.
- **Rights and areas.** A call on a timer, a channel or a cell succeeds just when the caller's own
  handle allows it, its other arguments are valid, and for a send, its quota has room. It changes no
  other timer or cell, and nothing at all if it's refused. A handle that a mod makes is for a new
  timer or channel, or else allows no more than the one that it came from. A new mod has no handles,
  and a new region has just the area that was asked for.
- **Usage.** A mod's counts always equal what the kernel keeps for it: its handles, including the
  closed and revoked ones that haven't been removed, the objects that it made and that haven't been
  reported, and the cost of its messages that are still queued.
- **Quotas.** A mod's counts rise only by its own call or a grant to it, and never past its limits.
  A new mod and the host have no limits. A call or a grant that's otherwise valid succeeds just when
  there's room, and closing, revoking, unloading and receiving need none. A working handle in a
  message is dropped only if it's another mod's and the receiver has no room for it.
- **Cleanup.** Each step makes progress, so the cleanup always ends, with every revocation finished.
  A step never allocates or frees memory, or loops forever. It takes at most three handles off the
  record, takes at most one handle or message out of a channel, and reports at most one object.
  `clean_up` takes as many steps as it says, which is its whole budget unless the kernel becomes
  idle.

The proofs leave some things out:
- They don't show that a call never panics. These are checked at run time, and panic: a link to an
  empty slot, a step's loop passing its constant limit, a handle in a message being delivered twice
  or discarded after delivery, and a handle being put in an unloaded mod's table.
- They don't show that a message arrives on the channel that it was sent to, in order, and with the
  right sender, body and handles. That's only tested, and so is that a destroyed channel gives up
  all of its handles.
- The limits on a step count its calls of the functions that remove things. Its time is only
  measured.
- The laws suppose that a mod's code can only make a Task's calls. That's left to the compiler, since
  the package lends a mod nothing but `any Task`, and doesn't export the type behind it.
  test/confinement.sh tests that a mod can't swap or copy the kernel's state, or pose as another
  mod, in its turn or in a job.

These are only tested:
- What `history`, `table`, `inspect`, `quota` and a Task's `usage` return, and that `clean_up`
  passes each notice to its callback once.
- That a revocation finishes in the next step once its handles have gone and all earlier ones have
  finished.
- That a turn or a job uses its own mod's table, and that `kernel.send(mod, …)` and the like make
  just that Task's call, as that mod.
- Which mod gets a turn in a frame, when a waiting one wakes, that no repeat in its list is kept,
  and when a timer ticks.
- That later messages reuse the memory of one that's received or discarded.
- That a call is refused with the right `Refusal`, which names the right count.
- The first example and the `report` example, which test/readme_unloading.sh and
  test/readme_report.sh run just as they're written here.
- The last four of the limits above, which tests/limits.tests shows.
- The peaks, and the number in `dropped`.
- How many steps a closed handle waits for cleanup, and so that no mod can keep another's waiting.
- That the counts bound the kernel's memory, including what it keeps for revocations, and that
  passing a handle around takes no more memory after a million rounds than after ten, apart from
  the two small exceptions in NOTES.md.
- That checking a handle doesn't read its whole history, that closing one doesn't visit its
  descendants, and the number of steps that a cleanup takes. test/scale.stet prints the times above,
  and sets no limit on them. test/large_message.stet limits the time of a step that discards a large
  message.

tests/model.tests has several mods make random calls between cleanup steps, and compares the results
with those of a slow and obvious kernel. It does so with quotas too, and then also compares each
mod's usage and peaks after every call. While a cleanup is half finished, it only checks that a
history lies between what it would be with none of that cleanup and with all of it.
