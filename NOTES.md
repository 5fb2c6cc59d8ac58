# Notes

## Open questions about the spec
None.

## Rules that must always hold
1. From the moment that a handle is revoked, neither it nor any descendant works, or can be copied,
   wrapped or sent, even if it's in an undelivered message. Unloading a mod does the same to all
   access that came through it, even if it had closed its own handle.
2. A revocation never touches a handle from another branch.
3. An object is destroyed exactly once, when its last handle goes.
4. Whenever a mod's code runs, in a frame or outside one, it reaches only what the handles in its own
   table allow, whatever type it asks for. Passing a handle on never adds to that.
5. Closing a handle never stops another from working, or changes what it allows, and is quick however
   many descendants it has.
6. Cleanup never holds up a frame: each step does a bounded amount of work, and neither allocates
   nor frees memory.
7. No mod can keep another's closed handles from being cleaned up. Once a closed handle has no
   descendants on record, cleanup removes it within three steps for each handle that the whole
   kernel then had on record. The same goes once it can be forgotten, unless it has been cut off.
8. A waiting mod gets no turn until one of its handles is ready, whatever other mods do. After the
   frame in which it starts to wait, repeats in its list cost no time or memory.
9. A mod's usage is always just what README.md says counts against it. It rises only by that mod's
   own call or a grant to it, and never past its limit. Only a limit that was set can refuse or drop
   anything for quota, and none refuses receiving, or hinders closing, revoking, unloading or cleanup.
   With all three limits on every mod, nothing that mods do makes the kernel's memory for handles,
   objects, messages and revocations grow without bound, even if cleanup never runs. The one
   exception is that a slot is retired after about four billion uses, so that no old handle can work
   again.
10. Once a message is received or discarded, later messages reuse its memory.
11. Mods that pass one handle among themselves, each closing it after sending it, take no more quota
    or memory after a million exchanges than after ten. While cleanup keeps up, that's also so if
    they wrap it, or lend it and take it back. The one exception is that if they keep many handles
    open at once, the index for revocations can take a further small block. The handles on record
    bound that.

## Other rules
- A wrapper runs no code of the mod's.
- Channels that hold only each other last until a revocation or an unloading reaches them, and so do
  the objects in their messages. If only the host was involved, that may be never.
- A peak is the most that a count has been since the mod was loaded. Reading it or setting a quota
  doesn't reset it, and a grant never shows in the giver's.
- An unloaded mod's quota reads back as it was last set, and the host's as no limits. Asking for the
  usage, peak or quota of an id that was never loaded panics, as asking for its name does.
- Once a handle is forgotten, the one that was sent from it counts as made directly from the one
  before. While it's in a message, it still counts against the mod that really sent it.
- A handle that's closed, revoked or another mod's is refused in the same way, with `:not_held`.
- Closing a handle gives up the power to revoke its descendants.
- Only the host makes regions. Regions that overlap share cells, and destroying one leaves them as
  they are.
- Unloading a mod doesn't undo what it did. Its messages are still delivered, without their handles.
- The notice that an object was destroyed always comes from a step, even if its last handle was
  closed.
- Destroying a channel discards the handles in its messages, whichever branch those came from.
- Having about four billion handles at once is treated like running out of memory, and panics.
