# revocable

A capability kernel for game mods, as a Stet package. Mods run as simulated tasks, and reach timers,
channels and regions of the world only through the handles in their own tables. The kernel records
who passed each handle to whom. Revoking a handle, or unloading a mod, cuts off everything that
descends from it at once, and the cleanup is then done in small steps, as many per frame as you
choose.

Add it to your program with `stet add DIR mods/revocable`, where DIR is this folder.

```stet
import mods/revocable { Area, Handle, Kernel, Next, Task }

// A mod is a function that's given a Task. Declare it as `any Task`, which is what confines it.
fn dig(edit task: any Task, plot: Handle) -> Next {
  task.write_cell(plot, 1, 1, 7)
  :next_frame
}

fn main() {
  var kernel = Kernel.new(64, 64)
  digger = kernel.load("digger")
  region = kernel.create_region(Area { x: 0, y: 0, width: 8, height: 8 })
  plot = kernel.grant(region, digger)

  for frame in 1..=2 {
    if frame == 2 { _ = kernel.task(revocable.host).revoke(region) }

    faults = kernel.run_frame((edit task) => dig(edit task, plot))
    for fault in faults { Console.print("{kernel.name(fault.mod)}: {fault.refusal}") }

    _ = kernel.clean_up(1000, destroyed => Console.print("a {destroyed.kind.name} is destroyed"))
  }
}
```

```text
digger: the handle was closed or revoked, or is another mod's
a region is destroyed
```

demo/main.stet is a longer example, in which a curator unloads a mod that has a helper. To build and
run it: `stet build demo/main.stet -o tmp/demo && tmp/demo`.

## Calls

The game keeps the `Kernel` (kernel/host.stet and kernel/frames.stet).

| Call | What it does |
|-|-|
| `load(name)`, `unload(mod)` | Adds a mod, or revokes every handle that it has ever held |
| `create_region(area)`, `grant(handle, mod)` | Makes a region, and passes one of the host's handles to a mod |
| `run_frame(turn)` | Advances the timers, and gives a turn to each mod that isn't waiting |
| `clean_up(budget, on_destroyed)`, `step()` | Does some cleanup, and reports the objects that were destroyed. Call one in each frame |
| `task(mod)` | Acts as a mod, or as `host`, outside a frame |
| `table(mod)`, `history(mod, handle)` | Lists a mod's handles, and who passed one to whom |
| `has_finished(revocation)`, `is_idle()`, `exists(object)` | Says how far the cleanup has got |

A mod gets a `Task` (kernel/task.stet). A call that's refused fails with a `Refusal`, and changes
nothing.

| Call | What it does |
|-|-|
| `duplicate`, `wrap`, `wrap_region` | Makes a descendant, which may have fewer rights or a smaller area |
| `close` | Gives up one handle. Its descendants go on working |
| `revoke` | Cuts off a handle and its descendants. To lend a handle, send a copy, and later revoke the copy |
| `holds`, `inspect` | Says whether a handle works, and what it's for |
| `create_channel`, `send`, `receive` | Passes bytes and handles. A handle that's revoked on the way arrives as `none` |
| `create_timer`, `set_timer`, `take_ticks` | Counts frames |
| `read_cell`, `write_cell` | Uses a region's cells |

Tasks are cooperative: the kernel can't stop a mod whose turn loops forever or panics.

## Speed

A step removes at most three nodes of the derivation tree, and removing a handle takes one to three
steps. While a revocation is under way, checking a handle takes time in proportion to the logarithm
of its tree's size, plus the number of different mods in its history. Otherwise it takes constant
time.

test/scale.stet cleans up a million handles in six shapes, such as a chain a million deep. On the
machine where this was written, cutting them off took under 0.02 ms. A thousand steps then took 0.02
to 0.3 ms, and never as much as 1 ms. A handle takes about 70 bytes, and more once it has
descendants. The kernel reuses its memory but never shrinks, and a call that makes it grow can take
a few milliseconds at that size.

## What's proved, and what's tested

Proved:
- A cleanup step never allocates memory, and never loops forever.
- Narrowing a handle's rights or area for a wrapper never adds a right or a cell. That the
  kernel's calls use that rule, and then respect the result, is only tested.
- Once a handle has been removed from the kernel's arena, looking it up there finds nothing, whatever
  is inserted or removed later.

Checked at run time: the kernel panics if it follows a link to an empty slot, or if a step's loop
passes its constant limit.

Only tested:
- No descendant of a revoked handle or an unloaded mod works or can be copied, even from an
  undelivered message, and other branches are untouched.
- An object is destroyed exactly once, when its last handle goes.
- A mod can use only its own handles, and their histories are right.
- Timers, the order of messages, waiting, and the times above.

tests/model.tests has several mods make random calls between cleanup steps, and compares the results
with those of a slow and obvious kernel.
