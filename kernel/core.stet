// The kernel's state, and the calls that mods make on it.
part frames, host, proofs/counts

import ./access { Area, Permit, Refusal, Rights }
import ./channels { Channel, Envelope, Mail, Message }
import ./objects { Body, Destroyed, Kind, Object, ObjectId, Objects, slot_of }
import ./pool { Id, Key }
import ./task { HandleInfo, Task }
import ./timers { Schedule, Timer }
import ./tree { ModId, Node, Origin, Passing, Revocation, Tree }

type Access { object: Id<Object>, permit: Permit }
pub type Handle { key: Key<Node<Access>> }

Handle is Equal

type Use = reading | writing

pub unique type Core {
  tree: Tree<Access>,
  objects: Objects,
  mail: Mail,
  caller: ModId,
  world: Area,
  cells: List<u32>,
  frame: Size = 0,
}
  claim @tree.is_valid() and @objects.is_valid()
  claim counts_are_right(@tree, @objects)
  claim every method { @tree.follows(old @tree) }
  claim every method except [advance_reclaiming] { @objects.follows(old @objects) }

pub Core is Task {
  fn id(self) -> ModId { @caller }

  fn holds(self, handle: Handle) -> Bool { @tree.find(@caller, handle.key) is not none }

  fn inspect(self, handle: Handle) -> HandleInfo fails Refusal {
    Access { object, permit } = @tree.access(@find(handle))
    kind = @objects.kind(object)
    area = if kind == :region { some(permit.area) } else { none }
    HandleInfo { object: @objects.public_id(object), kind, rights: permit.rights, area }
  }

  fn duplicate(edit self, handle: Handle) -> Handle fails Refusal {
    id = @find(handle)
    @derive(id, :copied, @tree.access(id))
  }

  fn wrap(edit self, handle: Handle, rights: Rights) -> Handle fails Refusal {
    id = @find(handle)
    Access { object, permit } = @tree.access(id)
    @derive(id, :wrapped, Access { object, permit: permit.narrow(Permit { ..permit, rights }) })
  }

  fn wrap_region(edit self, region: Handle, rights: Rights, area: Area) -> Handle fails Refusal {
    id = @find(region)
    Access { object, permit } = @tree.access(id)
    if @objects.kind(object) != :region { fail :wrong_kind }
    @derive(id, :wrapped, Access { object, permit: permit.narrow(Permit { rights, area }) })
  }

  fn close(edit self, handle: Handle) fails Refusal {
    id = @find(handle)
    @objects.drop_handle(@tree.access(id).object)
    @tree.close(id)
    proof count_after_change(old @tree, @tree, id)
  }

  fn revoke(edit self, handle: Handle) -> Revocation fails Refusal {
    revocation = @tree.revoke(@find(handle))
    proof count_is_unchanged(old @tree, @tree)
    revocation
  }

  fn has_finished(self, revocation: Revocation) -> Bool { @tree.has_finished(revocation) }

  fn create_timer(edit self, schedule: Schedule) -> Handle fails Refusal {
    @create(:timer(Timer.new(schedule, @frame)), Permit { rights: :read_write })
  }

  fn set_timer(edit self, timer: Handle, schedule: Schedule) fails Refusal {
    object = @authorize(timer, :timer, :writing).object
    @objects.timer(object) = Timer.new(schedule, @frame)
  }

  fn take_ticks(edit self, timer: Handle) -> Int fails Refusal {
    object = @authorize(timer, :timer, :reading).object
    @objects.timer(object).take_ticks(@frame)
  }

  fn create_channel(edit self) -> Handle {
    @create(:channel(Channel.new()), Permit { rights: :read_write })
  }

  fn send(edit self, channel: Handle, body: [u8], handles: [Handle]) fails Refusal {
    object = @authorize(channel, :channel, :writing).object
    sources = handles.map(handle => @find(handle))
    sent = sources.map(source => {
      invariant every id in sources { @tree.is_usable(id) }
      invariant @tree.follows(old @tree) and @objects.follows(old @objects)

      @derive(source, :sent, @tree.access(source))
    })

    @mail.push(edit @objects.channel(object), Envelope { sender: @caller, body, handles: sent })
  }

  fn receive(edit self, channel: Handle) -> Message? fails Refusal {
    object = @authorize(channel, :channel, :reading).object
    Envelope { sender, body, handles } = take try @mail.pop(edit @objects.channel(object))
    delivered = handles.map(sent => {
      invariant @tree.follows(old @tree) and @objects.follows(old @objects)

      if @deliver(sent, @caller) { some(sent) } else { none }
    })

    Message { sender, body, handles: delivered }
  }

  fn read_cell(self, region: Handle, x: Int, y: Int) -> u32 fails Refusal {
    @cells[@cell_index(region, :reading, x, y)]
  }

  fn write_cell(edit self, region: Handle, x: Int, y: Int, value: u32) fails Refusal {
    index = @cell_index(region, :writing, x, y)
    @cells[index] = value
  }
}

fn Core.find(self, handle: Handle) -> Id<Node<Access>> fails Refusal {
  claim if succeeds { @tree.is_usable(result) }

  @tree.find(@caller, handle.key) else fail :not_held
}

// Every use of an object comes through here.
fn Core.authorize(self, handle: Handle, kind: Kind, use: Use) -> Access fails Refusal {
  access = @tree.access(@find(handle))
  if @objects.kind(access.object) != kind { fail :wrong_kind }
  is_allowed = match use {
    :reading => access.permit.rights.can_read
    :writing => access.permit.rights.can_write
  }

  if not is_allowed { fail :not_allowed }
  access
}

fn Core.cell_index(self, region: Handle, use: Use, x: Int, y: Int) -> Int fails Refusal {
  if not @authorize(region, :region, use).permit.area.has(x, y) { fail :out_of_bounds }
  y * @world.width + x
}

fn Core.create(edit self, take body: Body, permit: Permit) -> Handle {
  key = @tree.add_root(@caller, Access { object: @objects.create(body), permit })
  proof count_after_change(old @tree, @tree, key.id)
  Handle { key }
}

fn Core.derive(edit self, parent: Id<Node<Access>>, origin: Origin, access: Access) -> Handle {
  claim every id: Id<Node<Access>> {
    if (old @tree).is_usable(id) { @tree.is_usable(id) }
  }

  proved require @tree.is_usable(parent) and @tree.access_at(parent)?.object == access.object

  proof counted_if_there(@tree, access.object)
  @objects.add_handle(access.object)
  key = @tree.derive(parent, origin, access)
  proof count_after_change(old @tree, @tree, key.id)
  Handle { key }
}

fn Core.deliver(edit self, handle: Handle, receiver: ModId) -> Bool {
  is_delivered = @tree.deliver(handle.key, receiver)
  proof count_is_unchanged(old @tree, @tree)
  is_delivered
}
