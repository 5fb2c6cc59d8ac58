# Reviews

## 2027-01-07, second review, at ec818c7

**One bug found,** and five more gaps for the owner to decide.

### Bug: one mod can keep another's closed handles from ever being cleaned up
**Input.** Load Ann and then Cy, and grant each a region. Ann's limit is 100 handles, and Cy's is
1,002. In a *round*, a mod copies its region to c, wraps c as w, and closes c and then w. If the wrap
is refused, it closes c. In each frame Ann does one round and Cy does 1,000, and the game then calls
`clean_up(1000, …)`, as README.md's example does. Run 100,000 frames.

**The right answer.** Ann's room comes back, if a little late, and she's never refused. She holds one
handle, and each c has no descendants left, so it only waits for a step. README.md says that such
room comes back as the game takes steps, and names only a large revocation as able to delay it.
Nothing is revoked here. A mod that keeps to its quota shouldn't be able to use up another's for good.

**What it did.** In 100 million steps, cleanup removed all of Cy's closed handles and none of Ann's.
She was refused with `:over_quota(:handles)` in frame 99 and in every frame after it. She ended at 99
handles, with one in her table. Cy was never refused and ended at 1, so usage points to the wrong mod.
- No quota suits her. With a limit of 50,000, she's refused from frame 49,999 on.
- If she does just one round, in frame 1, that c still counts after all 100,000 frames.
- It takes a mod that fills each frame's budget. If the game calls `step()` once in each frame, as
  README.md allows, one round by Cy is enough, with a limit of 3, and Ann fares just the same.
- If Cy is loaded first, or makes and revokes 1,000 copies in place of the rounds, Ann peaks at 3 and
  is never refused. Cy is the one who's held back.

### For the owner to decide
8. **A mod can fill another's quota by sending it handles.** Cy, limited to 3 handles, sends Bo 99
   messages with one in each. Bo reads only the bodies, and reaches his limit of 100, while Cy's peak
   is 2. Bo can't make a timer, and the plot that Ann sends him next is dropped. He can't decline a
   handle or list his table, and README.md doesn't tell him to close those that he doesn't want.
9. **A handle that's sent on and closed can be lost on the way, and its sender isn't told.** Cy lends
   a channel to Ann and Bo. Ann sends Bo the last handle to a plot that never came through Cy, and
   closes hers. Cy is unloaded, and cleanup destroys the plot. The drop in 8 destroys it too. NOTES.md
   allows this, though SPEC.md says that handles from other branches are untouched.
10. **README.md's `report` can cut off the wrong helper.** Ann's limit is 1,000 for mail, and she has
    a channel for each of two helpers. Cy leaves ten messages of 36 bytes unread. Her next report, to
    Bo, revokes his empty channel and gets no room back. Also, a report to a helper that has already
    been cut off fails with `:not_held`, where the comment says that it returns false.
11. **A read-only handle can take all of a timer's ticks.** Ann lends Bo one for her timer, and both
    wait for it. He was loaded first, so in 1,000 frames he takes 100 ticks and she gets none. Only a
    comment in kernel/task.stet says that holders share the ticks.
12. **Reloading a mod gets around its limit on mail.** One that sends 1 MB to a channel that nobody
    reads, and is unloaded and loaded again 200 times, leaves 200 MB after cleanup until idle.

### What else I tried
All of it was through separate programs that added the package, and none found a fault.
- 1,516 random games of 300 or 6,000 frames against a new model, with the calls made in turns and
  jobs. They compared who got a turn, waits, faults, ticks, cells, refusals, message bodies, `inspect`
  and the order of `table`. Half also compared exact histories, usage, peaks and `dropped` under
  quotas, and the rest left cleanups half finished.
- A million revocations under way at once, and unloading a mod with a million closed handles, in three
  shapes each. A handle took at most two steps, and 1,000 steps at most 1 ms.
- 200 million random calls by four mods at their quotas, with no, slow and fast cleanup, in 14 MB.
- Copying and closing over 2^32 times, to use up a slot. The first copy never worked again.
- Mods that reach for the kernel through a trait's parts, a format, a trace or another task. Only the
  trace compiled, and it showed nothing.
- The demo as a program of its own, through `stet release`.

## 2027-01-07, at 10a4934

**No bug found.** The gaps below are for the owner to decide.

### What I tried
All of it was through a separate program that added the package.
- 3,150 random games of 5,000 or 500,000 moves, against a new model that forgets nothing. They mixed
  copying, sending, closing, revoking, unloading, quotas and half-finished cleanups. The same handles
  worked, messages arrived whole and in order, histories named every mod, each object was reported
  once, and all usage ended at 0.
- Closing a chain of a million sends from the top, from the bottom and in scattered order, during a
  revocation (0.05 to 1.5 s). A million passes around 3 mods (0.2 s) and 300 mods (4 s).
- Extreme coordinates, areas, periods and limits, a 100 MB message, a grant to the host, and ids that
  were never loaded.
- Mods that import an inner module, add a method to Kernel, or use generics to keep or swap a Task.
  None compiled. README.md's examples compile, and the first prints what it shows.

### For the owner to decide
In 1 to 3, Ann and Bo take turns with a plot for 100,000 rounds, with a whole cleanup after each.
Ann ends at 100,002 handles, so no quota suits her. Each follows the ticket's list of handles that
stay on record, but brings back the trouble that the ticket describes. Should these be forgotten too?

1. **Ann closes late.** She sends, Bo sends it back and closes, and she receives before she closes.
   This also goes against the ticket's "must hold", as each mod does close after sending. NOTES.md
   asks about it.
2. **Ann lends the plot in her turn.** She sends a copy to Cy, revokes the copy, and then sends the
   plot to Bo and closes it. The revoked copy is still on record at the close, so her handle stays,
   even after cleanup. If cleanup finishes between her revoke and her close, she ends at 3. So her
   usage depends on the game's cleanup, and a quiet trial run may not show it.
3. **Ann sends a wrapper,** and closes the plot's handle and then the wrapper. If she closes them in
   the other order, she ends at 3.
4. **The host takes turns with a mod.** After 100,000 rounds of sending and closing, Ann is at 3 and
   the host at 100,002. The ticket says that the host's handles stay, and no quota limits them.
5. **A wait list is outside every quota.** With limits of (1, 0, 0), Bo returns `wait_for` with his
   one empty channel ten million times. The kernel keeps the list, and each later frame takes 37 ms,
   though no mod's code runs. His usage is (1, 0, 0), so nothing shows who's to blame.
6. **A mod's first handle in a history stays,** though the ticket makes no such exception. Ann sends
   to Bo and he sends to Cy, each closing, and Ann and Bo are still at 2 and not 1. NOTES.md asks
   about it. I'd keep it, since unloading Bo has to cut Cy off.
7. **An unloading can finish before the mod's closed handles have gone.** Bo is granted 1,000
   handles, copies each, and closes it and then the copy. He also makes a channel, and is unloaded.
   After 3 steps `has_finished` is true, and he's at 997 handles. None works, and he's at 0 once the
   kernel is idle. A game that stops cleaning up at `has_finished` leaves those behind.

The limits that the owner has already accepted behave as NOTES.md says: another kernel's handle
wrote a cell, a channel that held only itself outlasted cleanup, and a revocation of a million
handles delayed the end of another mod's unloading by two million steps.
