// The words that the claims on the kernel's calls use. None of this exists at run time.
part of core

// What the caller may do with a handle, if that's in its own table and works.
spec fn Core.access(self, handle: Handle) -> Access? { @tree.access_for(@caller, handle.key) }

spec fn Core.allows(self, handle: Handle, kind: Kind, use: Use) -> Bool {
  access = @access(handle) else return false
  @objects.kind_of(access.object) == kind and match use {
    :reading => access.permit.rights is :read_only | :read_write
    :writing => access.permit.rights is :write_only | :read_write
  }
}

spec fn Core.has_room(self, handles: Int, objects: Int, mail: Int) -> Bool {
  @ledger.has_room(@caller, handles, objects, mail)
}

spec fn Core.allows_cell(self, region: Handle, use: Use, x: Int, y: Int) -> Bool {
  @allows(region, :region, use)
    and @access(region) is some(access)
    and has_cell(access.permit.area, x, y)
}

spec fn has_cell(area: Area, x: Int, y: Int) -> Bool {
  area.x <= x < area.x + area.width and area.y <= y < area.y + area.height
}

spec fn is_inside(inner: Area, outer: Area) -> Bool {
  outer.x <= inner.x
    and inner.x + inner.width <= outer.x + outer.width
    and outer.y <= inner.y
    and inner.y + inner.height <= outer.y + outer.height
}

spec fn is_within(inner: Permit, outer: Permit) -> Bool {
  (outer.rights == :read_write or inner.rights == outer.rights)
    and is_inside(inner.area, outer.area)
}

spec fn Core.cell(self, x: Int, y: Int) -> u32? {
  if has_cell(@world, x, y) { @cells.get(y * @world.width + x) } else { none }
}

spec fn areas_are_inside(tree: Tree<Access>, world: Area) -> Bool {
  world.x == 0 and world.y == 0 and every id: Id<Node<Access>> {
    if tree.access_at(id) is some(access) { is_inside(access.permit.area, world) }
  }
}

// The child is new, works for the caller with this permit, and descends from the source.
spec fn Core.has_derived(
  self,
  before: Core,
  child: Handle,
  source: Handle,
  permit: Permit,
) -> Bool {
  was = before.tree.standing(source.key) else return false
  now = @tree.standing(child.key) else return false
  @tree.only_gains(before.tree, child.key)
    and now.holder == was.holder
    and now.access == Access { object: was.access.object, permit }
    and now.lineage == was.lineage.with_handle(child.key, was.holder)
}

// Each handle for a message is a child of the one that the caller gave, and allows the same.
spec fn Core.has_copied_to_send(self, before: Core, sources: [Handle], sent: [Handle]) -> Bool {
  sent.size == sources.size
    and every position, source in sources { @is_sent_copy(before, sent[position], source.key) }
}

spec fn Core.is_sent_copy(self, before: Core, child: Handle, source: Key<Node<Access>>) -> Bool {
  was = before.tree.standing(source) else return false
  now = @tree.standing(child.key) else return false
  now.is_in_message
    and now.access == was.access
    and now.lineage == was.lineage.with_handle(child.key, before.caller)
}

// The handle is the only one to a new object, and can read and write it.
spec fn Core.has_created(self, before: Core, handle: Handle, kind: Kind) -> Bool {
  access = @access(handle) else return false
  @tree.only_gains(before.tree, handle.key)
    and access.permit.rights == :read_write
    and before.objects.body(access.object) is none
    and @objects.kind_of(access.object) == kind
}

// Each handle that has started to work is for a new timer or channel, or else was made from one
// that worked for the caller, and allows no more than that one.
spec fn Core.adds_no_access(self, before: Core) -> Bool {
  every key: Key<Node<Access>> {
    if @tree.standing(key) is some(now) and before.tree.standing(key) is none {
      if now.lineage.handles.get(now.lineage.handles.size - 2) is some(source) {
        before.tree.access_for(before.caller, source) is some(access)
          and now.access.object == access.object
          and is_within(now.access.permit, access.permit)
          and before.tree.standing(source) is some(was)
          and now.lineage == was.lineage.with_handle(key, before.caller)
      } else {
        before.objects.body(now.access.object) is none
          and @objects.kind_of(now.access.object) is some(:timer | :channel)
      }
    }
  }
}

// Every handle that worked still does, for the same mod.
spec fn Core.keeps_handles(self, before: Core) -> Bool {
  every key: Key<Node<Access>> {
    if before.tree.standing(key) is some(was) { identical(@tree.standing(key), was) }
  }
}

// No timer or channel has changed, except for the one that this handle is for.
spec fn Core.keeps_objects(self, before: Core, used: Handle?) -> Bool {
  changed = if used is some(handle) { before.access(handle)?.object } else { none }
  every object: Id<Object> {
    if object != changed and before.objects.body(object) is some(body) {
      @objects.body(object) == body
    }
  }
}

// The handles in a channel's oldest message.
spec fn Core.first_handles(self, object: Id<Object>) -> [Handle] {
  if @objects.body(object) is some(:channel(channel)) { @mail.first_handles(channel) } else { [] }
}

// Those of the handles that worked are now in the caller's table, and no other has changed. The
// exception is one from another mod that there was no room for, which has stopped working.
spec fn Core.has_received(self, before: Core, sent: [Handle], received: [Handle?]) -> Bool {
  received.size == sent.size
    and (every position, handle in sent {
      if before.tree.standing(handle.key) is some(was) {
        was.is_in_message
          and if @tree.standing(handle.key) is some(now) {
            received[position] == handle
              and @access(handle) == was.access
              and now.lineage.has_reached(was.lineage, @caller)
          } else {
            received[position] is none and was.holder != @caller and not @has_room(1, 0, 0)
          }
      } else {
        received[position] is none
      }
    })
    and every key: Key<Node<Access>> {
      identical(@tree.standing(key), before.tree.standing(key))
        or (before.tree.standing(key) is not none and sent.has(Handle { key }))
    }
}

// The only handle that may have stopped working was in a message in a destroyed channel.
spec fn Core.only_discards_mail(self, before: Core) -> Bool {
  every key: Key<Node<Access>> {
    identical(@tree.standing(key), before.tree.standing(key))
      or (@tree.standing(key) is none
        and before.tree.standing(key)?.is_in_message == true
        and any channel: Id<Object> {
          @objects.count(channel) == 0 and before.first_handles(channel).has(Handle { key })
        })
  }
}

// Each mod can use just the handles that it could.
spec fn Core.keeps_tables(self, before: Core) -> Bool {
  every mod: ModId {
    every key: Key<Node<Access>> {
      @tree.access_for(mod, key) == before.tree.access_for(mod, key)
    }
  }
}
