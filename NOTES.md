# Notes

## Open questions about the spec
- **Does revoking a handle revoke that handle, or only its descendants?** Both, since the spec speaks
  of "a handle being revoked". To keep your own access, lend a copy and revoke the copy.
- **Do handles work while their revocation is under way?** No. The spec only asks that they can't be
  copied, but here they stop working altogether as soon as it starts.
- **What is wrapping?** A wrapper is a child handle with the same or fewer rights, and for a region,
  the same or a smaller area. It runs no code of the mod's.
- **Should a handle's history be kept forever?** It's kept for as long as the handle exists. So two
  mods that pass a handle back and forth use more memory with each pass, until it's closed or
  revoked. The same goes for one mod that keeps copying a handle and closing the original.
- **Should mods have quotas?** The spec gives none, so one mod can fill memory with handles or
  messages. The kernel keeps that memory for reuse after the mod is unloaded, since giving it back
  would hold up a frame.
- **Should channels that only hold each other be destroyed?** They aren't, since each still has a
  handle. They and the objects in their messages last until one of those handles is revoked, or a
  mod that it came through is unloaded. If only the host was involved, that may be never.
- **Should a small revocation overtake a large one?** It doesn't. They finish in the order that they
  started, so any mod can delay the end of another's unloading, though not the loss of its access.
- **Should a kernel refuse another kernel's handles?** It can't tell them from its own. So a
  `Handle`, `ObjectId` or `Revocation` that's kept from an earlier level may name something else,
  though a handle only ever works if it names one in the caller's own table.
- **Should the game be able to lend a mod `Kernel.task`?** It can, and then it's up to the game to
  hide its type, as README.md says. Only `run_frame` does that for it.

## Rules that must always hold
1. Once a revocation has finished, no handle that descends from the revoked one works, even if it
   was in an undelivered message.
2. Unloading a mod leaves nobody with access that came through it, even if it had closed its own
   handle.
3. A revocation never touches a handle from another branch.
4. A handle that's being revoked can't be copied, wrapped or sent.
5. An object is destroyed exactly once, when its last handle goes.
6. A mod reaches only what the handles in its own table allow, and passing one on never adds to that.
7. Cleanup never holds up a frame: each step does a bounded amount of work, and neither allocates
   nor frees memory.

## Other rules
- A handle that's closed, revoked or another mod's is refused in the same way, with `:not_held`.
- Any holder can copy, wrap or send a handle. Rights only cover reading and writing its object.
- Sending a handle doesn't give it up. Closing a handle gives up the power to revoke its descendants.
- Only the host makes regions. Regions that overlap share cells, and destroying one leaves them as
  they are.
- Unloading a mod doesn't undo what it did. Its messages are still delivered, without their handles.
- A revoked handle keeps its object in existence until a cleanup step removes it. The notice that an
  object was destroyed always comes from a step, even if its last handle was closed.
- A handle in a message keeps its object. Destroying a channel discards its messages, with their
  handles, whichever branch those came from.
- A mod that doesn't handle a refusal loses the rest of its turn, and runs again in the next frame.
- Having about four billion handles at once is treated like running out of memory, and panics.
