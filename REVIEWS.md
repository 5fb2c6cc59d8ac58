# Reviews

## 2027-01-07, at 10a4934

**No bug found.** The gaps below are for the owner to decide.

### What I tried
All of it was through a separate program that added the package.
- 3,150 random games of 5,000 or 500,000 moves, against a new model that forgets nothing. They mixed
  copying, sending, closing, revoking, unloading, quotas and half-finished cleanups. The same handles
  worked, messages arrived whole and in order, histories named every mod, each object was reported
  once, and all usage ended at 0.
- Closing a chain of a million sends from the top, from the bottom and in scattered order, during a
  revocation (0.05 to 1.5 s). A million passes around 3 mods (0.2 s) and 300 mods (4 s).
- Extreme coordinates, areas, periods and limits, a 100 MB message, a grant to the host, and ids that
  were never loaded.
- Mods that import an inner module, add a method to Kernel, or use generics to keep or swap a Task.
  None compiled. README.md's examples compile, and the first prints what it shows.

### For the owner to decide
In 1 to 3, Ann and Bo take turns with a plot for 100,000 rounds, with a whole cleanup after each.
Ann ends at 100,002 handles, so no quota suits her. Each follows the ticket's list of handles that
stay on record, but brings back the trouble that the ticket describes. Should these be forgotten too?

1. **Ann closes late.** She sends, Bo sends it back and closes, and she receives before she closes.
   This also goes against the ticket's "must hold", as each mod does close after sending. NOTES.md
   asks about it.
2. **Ann lends the plot in her turn.** She sends a copy to Cy, revokes the copy, and then sends the
   plot to Bo and closes it. The revoked copy is still on record at the close, so her handle stays,
   even after cleanup. If cleanup finishes between her revoke and her close, she ends at 3. So her
   usage depends on the game's cleanup, and a quiet trial run may not show it.
3. **Ann sends a wrapper,** and closes the plot's handle and then the wrapper. If she closes them in
   the other order, she ends at 3.
4. **The host takes turns with a mod.** After 100,000 rounds of sending and closing, Ann is at 3 and
   the host at 100,002. The ticket says that the host's handles stay, and no quota limits them.
5. **A wait list is outside every quota.** With limits of (1, 0, 0), Bo returns `wait_for` with his
   one empty channel ten million times. The kernel keeps the list, and each later frame takes 37 ms,
   though no mod's code runs. His usage is (1, 0, 0), so nothing shows who's to blame.
6. **A mod's first handle in a history stays,** though the ticket makes no such exception. Ann sends
   to Bo and he sends to Cy, each closing, and Ann and Bo are still at 2 and not 1. NOTES.md asks
   about it. I'd keep it, since unloading Bo has to cut Cy off.
7. **An unloading can finish before the mod's closed handles have gone.** Bo is granted 1,000
   handles, copies each, and closes it and then the copy. He also makes a channel, and is unloaded.
   After 3 steps `has_finished` is true, and he's at 997 handles. None works, and he's at 0 once the
   kernel is idle. A game that stops cleaning up at `has_finished` leaves those behind.

The limits that the owner has already accepted behave as NOTES.md says: another kernel's handle
wrote a cell, a channel that held only itself outlasted cleanup, and a revocation of a million
handles delayed the end of another mod's unloading by two million steps.
