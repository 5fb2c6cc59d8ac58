// The kernel's state, and the calls that mods make on it.
part acting, cleanup, frames, host, rules, laws, proofs/counts, proofs/progress

import ./access { Area, Permit, Refusal, Rights }
import ./channels { Channel, Envelope, Mail, Message }
import ./objects { Body, Destroyed, Kind, Object, ObjectId, Objects, Reclaimed, slot_of }
import ./pool { Id, Key, slot_count }
import ./quotas { Ledger, Quota, Usage, one_handle, one_object, postage }
import ./task { HandleInfo, Task }
import ./timers { Schedule, Timer }
import ./tree { ModId, Node, Origin, Passing, Removed, Revocation, Tree, host, lineage_ends_with }

type Access { object: Id<Object>, permit: Permit }
pub type Handle { key: Key<Node<Access>> }

Handle is Equal

type Use = reading | writing

// What becomes of a handle when its message is received.
type Delivery = arrived | revoked | dropped

pub unique type Core {
  tree: Tree<Access>,
  objects: Objects,
  mail: Mail,
  ledger: Ledger,
  caller: ModId,
  world: Area,
  cells: List<u32>,
  frame: Size = 0,
}
  claim @tree.is_valid() and @objects.is_valid()
  claim counts_are_right(@tree, @objects)
  claim areas_are_inside(@tree, @world)
  // The ledger agrees with what the kernel really keeps.
  claim every mod: ModId { @ledger.used(mod).handles == @tree.nodes_of(mod) }
  claim every mod: ModId { @ledger.used(mod).objects == @objects.made_by(mod) }
  claim every mod: ModId { @ledger.used(mod).mail == @mail.cost_to(mod) }
  claim @ledger.limits(host) == Quota {}
  // A handle that has stopped working never works again, and only a step reports an object.
  claim every method { @tree.follows(old @tree) }
  claim every method except [advance_reclaiming] { @objects.follows(old @objects) }
  // The rest are about a mod's calls. One that's refused changes nothing.
  claim every pub method {
    if fails { identical(self, old self) }
  }
  claim every pub method { @caller == old @caller and @adds_no_access(old self) }
  claim every pub method { @ledger.only_charges(old @ledger, @caller) }
  // The calls that are left out say what they change.
  claim every pub method except [close, revoke, receive] { @keeps_handles(old self) }
  claim every pub method except [set_timer, take_ticks, send, receive] {
    @keeps_objects(old self, none) and identical(@mail, old @mail)
  }
  claim every pub method except [write_cell] { @cells == old @cells }

pub Core is Task {
  fn id(self) -> ModId { @caller }

  fn usage(self) -> Usage { @ledger.usage(@caller) }

  fn quota(self) -> Quota { @ledger.quota(@caller) }

  fn holds(self, handle: Handle) -> Bool {
    claim result == (@access(handle) is not none)

    @tree.find(@caller, handle.key) is not none
  }

  fn inspect(self, handle: Handle) -> HandleInfo fails Refusal {
    claim succeeds == (@access(handle) is not none)

    Access { object, permit } = @tree.access(@find(handle))
    kind = @objects.kind(object)
    area = if kind == :region { some(permit.area) } else { none }
    HandleInfo { object: @objects.public_id(object), kind, rights: permit.rights, area }
  }

  fn duplicate(edit self, handle: Handle) -> Handle fails Refusal {
    claim if (old self).access(handle) is some(access) {
      if (old self).has_room(1, 0, 0) {
        succeeds
          and @access(result) == access
          and @has_derived(old self, result, handle, access.permit)
      } else {
        fails :over_quota(:handles)
      }
    } else {
      fails :not_held
    }

    id = @find(handle)
    @derive(id, :copied, @tree.access(id))
  }

  fn wrap(edit self, handle: Handle, rights: Rights) -> Handle fails Refusal {
    claim if (old self).access(handle) is some(access)
        and is_within(Permit { ..access.permit, rights }, access.permit)
        and (old self).has_room(1, 0, 0) {
      succeeds
        and @access(result) is not none
        and @has_derived(old self, result, handle, Permit { ..access.permit, rights })
    } else {
      fails
    }

    id = @find(handle)
    Access { object, permit } = @tree.access(id)
    @derive(id, :wrapped, Access { object, permit: permit.narrow(Permit { ..permit, rights }) })
  }

  fn wrap_region(edit self, region: Handle, rights: Rights, area: Area) -> Handle fails Refusal {
    claim if (old self).access(region) is some(access)
        and (old @objects).kind_of(access.object) == :region
        and is_within(Permit { rights, area }, access.permit)
        and (old self).has_room(1, 0, 0) {
      succeeds
        and @access(result) is not none
        and @has_derived(old self, result, region, Permit { rights, area })
    } else {
      fails
    }

    id = @find(region)
    Access { object, permit } = @tree.access(id)
    if @objects.kind(object) != :region { fail :wrong_kind }
    @derive(id, :wrapped, Access { object, permit: permit.narrow(Permit { rights, area }) })
  }

  fn close(edit self, handle: Handle) fails Refusal {
    claim succeeds == ((old self).access(handle) is not none)
    claim if succeeds {
      @tree.only_loses(old @tree, handle.key.id) and @tree.standing(handle.key) is none
    }

    claim if succeeds {
      @ledger.has_added(old @ledger, @caller, -Int(not (old @tree).must_stay(handle.key.id)), 0, 0)
    }

    id = @find(handle)
    if @tree.close(id) is some(removed) {
      release(edit @objects, edit @ledger, removed)
    } else {
      // It stays on record, and counts against its holder, but no longer keeps its object.
      @objects.drop_handle(@tree.access(id).object)
    }

    proof count_after_change(old @tree, @tree, id)
  }

  fn revoke(edit self, handle: Handle) -> Revocation fails Refusal {
    claim succeeds == ((old self).access(handle) is not none)
    claim if succeeds {
      @tree.has_revoked(old @tree, :handle(handle.key))
        and @tree.target_of(result) == :handle(handle.key)
    }

    @tree.revoke(@find(handle))
  }

  fn has_finished(self, revocation: Revocation) -> Bool {
    claim if result { @tree.has_nothing_left_of(revocation) }

    @tree.has_finished(revocation)
  }

  fn create_timer(edit self, schedule: Schedule) -> Handle fails Refusal {
    claim if schedule == :repeating(0) or not (old self).has_room(1, 1, 0) {
      fails
    } else {
      succeeds and @has_created(old self, result, :timer)
    }

    @create(:timer(Timer.new(schedule, @frame)), Permit { rights: :read_write })
  }

  fn set_timer(edit self, timer: Handle, schedule: Schedule) fails Refusal {
    claim succeeds == ((old self).allows(timer, :timer, :writing) and schedule != :repeating(0))
    claim @keeps_objects(old self, timer) and identical(@mail, old @mail)

    object = @authorize(timer, :timer, :writing).object
    @objects.timer(object) = Timer.new(schedule, @frame)
  }

  fn take_ticks(edit self, timer: Handle) -> Int fails Refusal {
    claim succeeds == (old self).allows(timer, :timer, :reading)
    claim @keeps_objects(old self, timer) and identical(@mail, old @mail)

    object = @authorize(timer, :timer, :reading).object
    @objects.timer(object).take_ticks(@frame)
  }

  fn create_channel(edit self) -> Handle fails Refusal {
    claim succeeds == (old self).has_room(1, 1, 0)
    claim if succeeds { @has_created(old self, result, :channel) }

    @create(:channel(Channel.new()), Permit { rights: :read_write })
  }

  fn send(edit self, channel: Handle, body: [u8], handles: [Handle]) fails Refusal {
    claim succeeds
      == ((old self).allows(channel, :channel, :writing)
        and every handle in handles { (old self).access(handle) is not none }
        and (old self).has_room(handles.size, 0, body.size + 64 + 64 * handles.size))
    claim @keeps_objects(old self, channel)

    // Revoking a handle that was sent reaches the one that goes in the message.
    claim if succeeds {
      Mail.push.calls.size == 1
        and every Mail.push(handles: sent) returned _ {
          @has_copied_to_send(old self, handles, sent)
        }
    }

    object = @authorize(channel, :channel, :writing).object
    sources = handles.map(handle => @find(handle))

    // The whole cost is checked first, so that a send is never refused halfway.
    mail = postage(body.size, handles.size)
    @ledger.check(@caller, Usage { handles: handles.size, mail })
    sent = @derive_to_send(sources)
    @ledger.charge(@caller, Usage { mail })
    @mail.push(edit @objects.channel(object), @caller, body, sent)
  }

  fn receive(edit self, channel: Handle) -> Message? fails Refusal {
    claim succeeds == (old self).allows(channel, :channel, :reading)
    claim @keeps_objects(old self, channel)
    claim if (old self).access(channel) is some(access) and succeeds {
      @has_received(old self, (old self).first_handles(access.object), result?.handles else [])
    }

    object = @authorize(channel, :channel, :reading).object
    Envelope { sender, body, handles, postage: mail } =
      take try @mail.pop(edit @objects.channel(object))
    @ledger.refund(sender, Usage { mail })
    (received, dropped) = @deliver_all(handles)
    Message { sender, body, handles: received, dropped }
  }

  fn read_cell(self, region: Handle, x: Int, y: Int) -> u32 fails Refusal {
    claim if @allows_cell(region, :reading, x, y) {
      succeeds and result == @cell(x, y)
    } else {
      fails
    }

    @cells[@cell_index(region, :reading, x, y)]
  }

  fn write_cell(edit self, region: Handle, x: Int, y: Int, value: u32) fails Refusal {
    claim if (old self).allows_cell(region, :writing, x, y) {
      succeeds and @cell(x, y) == value
    } else {
      fails
    }

    claim every column: Int {
      every row: Int {
        (column == x and row == y) or @cell(column, row) == (old self).cell(column, row)
      }
    }

    index = @cell_index(region, :writing, x, y)
    @cells[index] = value
  }
}

fn Core.find(self, handle: Handle) -> Id<Node<Access>> fails Refusal {
  claim if @access(handle) is some(access) {
    succeeds
      and @tree.key_at(result) == handle.key
      and @tree.is_usable(result)
      and @tree.access_at(result) == access
  } else {
    fails :not_held
  }

  @tree.find(@caller, handle.key) else fail :not_held
}

// Every use of an object comes through here.
fn Core.authorize(self, handle: Handle, kind: Kind, use: Use) -> Access fails Refusal {
  claim if @allows(handle, kind, use) { succeeds and result == @access(handle) } else { fails }

  access = @tree.access(@find(handle))
  if @objects.kind(access.object) != kind { fail :wrong_kind }
  is_allowed = match use {
    :reading => access.permit.rights.can_read
    :writing => access.permit.rights.can_write
  }

  if not is_allowed { fail :not_allowed }
  access
}

fn Core.cell_index(self, region: Handle, use: Use, x: Int, y: Int) -> Int fails Refusal {
  claim succeeds == @allows_cell(region, use, x, y)
  claim if succeeds { has_cell(@world, x, y) and result == y * @world.width + x }

  if not @authorize(region, :region, use).permit.area.has(x, y) { fail :out_of_bounds }
  y * @world.width + x
}

fn Core.create(edit self, take body: Body, permit: Permit) -> Handle fails Refusal {
  proved require is_inside(permit.area, @world)
  claim if (old self).has_room(1, 1, 0) { succeeds } else { fails and identical(self, old self) }
  claim @keeps_objects(old self, none)
  claim if succeeds {
    @tree.only_gains(old @tree, result.key)
      and @tree.standing(result.key)?.lineage.handles.size == 1
      and @access(result) is some(access)
      and access.permit == permit
      and (old @objects).body(access.object) is none
      and @objects.body(access.object) == old body
  }

  @ledger.charge(@caller, Usage { handles: 1, objects: 1 })
  key = @tree.add_root(@caller, Access { object: @objects.create(@caller, body), permit })
  proof count_after_change(old @tree, @tree, key.id)
  Handle { key }
}

fn Core.derive(edit self, parent: Id<Node<Access>>, origin: Origin, access: Access) -> Handle
    fails Refusal {
  proved require @access(Handle { key: @tree.key_at(parent) }) is some(source)
    and access.object == source.object
    and is_within(access.permit, source.permit)
  claim if (old self).has_room(1, 0, 0) {
    succeeds
      and @has_derived(old self, result, Handle { key: (old @tree).key_at(parent) }, access.permit)
      and @tree.standing(result.key)?.is_in_message == (origin is :sent | :granted)
      and @ledger.has_added(old @ledger, @caller, 1, 0, 0)
  } else {
    fails :over_quota(:handles) and identical(self, old self)
  }

  claim @adds_no_access(old self) and @objects.same_bodies(old @objects, none)

  @ledger.charge(@caller, one_handle)
  proof counted_if_there(@tree, access.object)
  @objects.add_handle(access.object)
  key = @tree.derive(parent, origin, access)
  proof count_after_change(old @tree, @tree, key.id)
  Handle { key }
}

fn Core.derive_to_send(edit self, sources: [Id<Node<Access>>]) -> List<Handle> fails Refusal {
  proved require every id in sources { @access(Handle { key: @tree.key_at(id) }) is not none }
  proved require @has_room(sources.size, 0, 0)
  claim @adds_no_access(old self)
    and @keeps_handles(old self)
    and @objects.same_bodies(old @objects, none)
  claim @ledger.has_added(old @ledger, @caller, sources.size, 0, 0)
  claim succeeds and result.size == sources.size and every position, source in sources {
    @is_sent_copy(old self, result[position], (old @tree).key_at(source))
  }

  var sent = List<Handle>()
  sent.reserve(sources.size)
  for position, source in sources {
    invariant sent.size == position and every i in 0..position {
      @is_sent_copy(old self, sent[i], (old @tree).key_at(sources[i]))
    }

    // The caller had room for all of them, so no charge is refused.
    invariant @ledger.has_added(old @ledger, @caller, position, 0, 0)
    invariant @tree.follows(old @tree) and @objects.follows(old @objects)
    invariant @adds_no_access(old self)
      and @keeps_handles(old self)
      and @objects.same_bodies(old @objects, none)

    prove @tree.key_at(source) == (old @tree).key_at(source)

    // The one new handle comes straight from its source, which worked when the call began.
    spec before = self
    spec key = (old @tree).key_at(source)
    prove (old @tree).standing(key) is some(was) and identical(@tree.standing(key), was)
    proof lineage_ends_with(old @tree, key)
    child = @derive(source, :sent, @tree.access(source))
    prove @tree.standing(child.key) is some(now)
      and now.lineage.handles.get(now.lineage.handles.size - 2) == key
    prove @tree.same_standings(before.tree, child.key)
    sent.push(child)
  }

  sent
}

// Returns the handles as they arrive, and how many were dropped.
fn Core.deliver_all(edit self, sent: [Handle]) -> (List<Handle?>, Size) {
  claim @has_received(old self, sent, result.0) and @objects.same_bodies(old @objects, none)
  claim @ledger.only_charges(old @ledger, @caller)

  var received = List<Handle?>(), dropped = 0
  received.reserve(sent.size)
  for position, handle in sent {
    invariant @tree.follows(old @tree) and @has_received(old self, sent[..position], received)

    // Only the receiver's count rises, and only while it has room.
    invariant @ledger.only_charges(old @ledger, @caller)

    delivery = @deliver(handle)
    received.push(if delivery == :arrived { some(handle) } else { none })
    if delivery == :dropped { dropped += 1 }
  }

  (received, dropped)
}

fn Core.deliver(edit self, handle: Handle) -> Delivery {
  claim (result == :revoked) == ((old @tree).standing(handle.key) is none)
  claim match result {
    :arrived => @tree.has_delivered(old @tree, handle.key, @caller)
    :revoked => identical(@tree, old @tree)
    :dropped => @tree.same_standings(old @tree, handle.key) and @tree.standing(handle.key) is none
  }

  // It's dropped just when it would take room that the caller doesn't have.
  claim if (old @tree).standing(handle.key) is some(was) {
    was.is_in_message
      and (result == :dropped) == (was.holder != @caller and not (old self).has_room(1, 0, 0))
  }

  claim (old self).has_room(1, 0, 0) or not @has_room(1, 0, 0)
  claim @ledger.only_charges(old @ledger, @caller)
  claim @objects.same_bodies(old @objects, none)

  id = @tree.find_sent(handle.key) else return :revoked
  sender = @tree.holder(id)
  if sender != @caller {
    @ledger.charge(@caller, one_handle) catch _ {
      @discard(handle)
      return :dropped
    }

    @ledger.refund(sender, one_handle)
  }

  @tree.deliver(id, @caller)
  proof count_is_unchanged(old @tree, @tree)
  :arrived
}

// Closes a handle that was in a message, unless a revocation has already removed it.
fn Core.discard(edit self, handle: Handle) {
  if @tree.discard(handle.key) is some(removed) { release(edit @objects, edit @ledger, removed) }
  proof count_after_change(old @tree, @tree, handle.key.id)
}

// Takes a node that has left the tree off its holder's count, and off its object's.
fn release(edit objects: Objects, edit ledger: Ledger, removed: Removed<Access>) {
  proved require objects.is_valid()

  if removed.access is some(access) { objects.drop_handle(access.object) }
  ledger.refund(removed.holder, one_handle)
}
