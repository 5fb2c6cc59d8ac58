// How the game loads and unloads mods, sets their quotas, grants them handles and sees what they
// hold. It keeps the Kernel, and lends each mod just a Task.
part of core

pub unique type Kernel {
  core: Core,
  names: List<Text>,
  schedule: List<Scheduled> = [],
  sieve: Sieve = Sieve {},
}
  // `task`, `run_as` and `run_frame` lend the Core, whose own methods keep these rules.
  claim every method except [task, run_as, run_frame] { @core.tree.follows(old @core.tree) }
  claim every method except [task, run_as, run_frame, step, clean_up] {
    @core.objects.follows(old @core.objects)
  }
  claim every method except [
    task,
    run_as,
    run_frame,
    close,
    revoke,
    receive,
    unload,
    step,
    clean_up,
  ] { @core.keeps_handles(old @core) }

// Makes a kernel with no mods, for a world of this many cells, which all start at 0.
pub fn Kernel.new(width: u32, height: u32) -> Kernel {
  var tree = Tree<Access>.new()
  caller = tree.add_table()
  var ledger = Ledger.new()
  ledger.open_account(caller)
  proof empty_tree_has_no_handles(tree)
  world = Area { x: 0, y: 0, width, height }
  cells = List.filled(Int(width) * height, u32(0))
  core = Core { tree, objects: Objects.new(), mail: Mail.new(), ledger, caller, world, cells }
  Kernel { core, names: ["host"] }
}

// Adds a mod with an empty table. Its id is never given to another, even after it's unloaded.
pub fn Kernel.load(edit self, take name: Text) -> ModId {
  claim @is_loaded(result) and not (old @core.tree).has_had_table(result)
  claim every handle: Handle { @core.tree.access_for(result, handle.key) is none }
  claim @core.ledger.limits(result) == Quota {}
    and @core.ledger.only_charges(old @core.ledger, none)

  @names.push(name)
  mod = @core.add_mod()
  @schedule.push(Scheduled { mod })
  mod
}

fn Core.add_mod(edit self) -> ModId {
  mod = @tree.add_table()
  @ledger.open_account(mod)
  mod
}

// Revokes every handle that the mod holds or has ever held, with all their descendants.
pub fn Kernel.unload(edit self, mod: ModId) -> Revocation fails Refusal {
  claim identical(@core.ledger, old @core.ledger)
  claim succeeds == (mod != host and (old self).is_loaded(mod))
  claim if succeeds {
    @core.tree.has_revoked(old @core.tree, :whole_table(mod))
      and @core.tree.target_of(result) == :whole_table(mod)
      and not @is_loaded(mod)
  } else {
    identical(self, old self)
  }

  if mod == host { fail :not_allowed }
  if not @is_loaded(mod) { fail :not_loaded }
  @schedule.retain(scheduled => scheduled.mod != mod)
  @core.tree.revoke_table(mod)
}

pub fn Kernel.is_loaded(self, mod: ModId) -> Bool { @core.tree.has_table(mod) }

// The name that a mod was loaded with, even if it has been unloaded since.
pub fn Kernel.name(self, mod: ModId) -> Str {
  require Int(mod) < @names.size

  @names[Int(mod)]
}

// What counts against the host or a mod, even one that has been unloaded.
pub fn Kernel.usage(self, mod: ModId) -> Usage {
  require Int(mod) < @names.size
  claim result.handles == @core.tree.nodes_of(mod)
    and result.objects == @core.objects.made_by(mod)
    and result.mail == @core.mail.cost_to(mod)

  @core.ledger.usage(mod)
}

// The most that each count has been between calls. They may have peaked at different times.
pub fn Kernel.peak_usage(self, mod: ModId) -> Usage {
  require Int(mod) < @names.size

  @core.ledger.peak(mod)
}

// The limits that were last set, even if the mod has been unloaded since. The host has none.
pub fn Kernel.quota(self, mod: ModId) -> Quota {
  require Int(mod) < @names.size

  @core.ledger.quota(mod)
}

// Replaces all three of a mod's limits. One that's below its usage takes nothing away.
pub fn Kernel.set_quota(edit self, mod: ModId, quota: Quota) fails Refusal {
  claim succeeds == (mod != host and (old self).is_loaded(mod))
  claim every other: ModId {
    @core.ledger.used(other) == (old @core.ledger).used(other)
      and @core.ledger.limits(other)
        == if succeeds and other == mod { quota } else { (old @core.ledger).limits(other) }
  }

  if mod == host { fail :not_allowed }
  if not @is_loaded(mod) { fail :not_loaded }
  @core.ledger.set_quota(mod, quota)
}

// Acts as a mod, or as the host. Code outside the package may only get the result as `any Task`.
fn Kernel.task(edit self, mod: ModId) -> edit Core fails Refusal {
  if not @is_loaded(mod) { fail :not_loaded }
  @core.act_as(mod)
  @core
}

// Stet's prover stops with an internal error if `task`, which lends the Core, assigns this itself.
fn Core.act_as(edit self, mod: ModId) {
  claim @caller == mod

  @caller = mod
}

// Returns the host's handle to a new region. Regions that overlap share those cells.
pub fn Kernel.create_region(edit self, area: Area) -> Handle fails Refusal {
  claim @core.ledger.only_charges(old @core.ledger, host)
  claim succeeds == (is_inside(area, @core.world) and (old self).is_loaded(host))
  claim if succeeds {
    @core.has_created(old @core, result, :region)
      and @core.tree.access_for(host, result.key)?.permit.area == area
  }

  if not @core.world.contains(area) { fail :out_of_bounds }
  @task(host).create(:region, Permit { rights: :read_write, area })
}

// Puts a descendant of one of the host's handles in a mod's table, and returns it.
pub fn Kernel.grant(edit self, handle: Handle, receiver: ModId) -> Handle fails Refusal {
  claim @core.ledger.only_charges(old @core.ledger, receiver)
  claim if fails { identical(@core, Core { ..old @core, caller: @core.caller }) }
  claim if succeeds {
    (old @core.tree).access_for(host, handle.key) is some(access)
      and @core.tree.access_for(receiver, result.key) == access
      and @core.tree.only_gains(old @core.tree, result.key)
  }

  claim if succeeds
      and (old @core.tree).standing(handle.key) is some(was)
      and @core.tree.standing(result.key) is some(now) {
    now.lineage.handles == was.lineage.handles + [result.key]
      and now.lineage.has_reached(was.lineage, receiver)
  }

  claim if (old self).is_loaded(host)
      and (old self).is_loaded(receiver)
      and (old @core.tree).access_for(host, handle.key) is not none {
    succeeds == (old @core.ledger).has_room(receiver, 1, 0, 0)
  }

  if not @is_loaded(receiver) { fail :not_loaded }

  edit core = @task(host)
  core.grant(core.find(handle), receiver)
}

// This doesn't use `derive`, since the handle would then count against the host for a moment, and
// show in its peak.
fn Core.grant(edit self, parent: Id<Node<Access>>, receiver: ModId) -> Handle fails Refusal {
  proved require @tree.is_usable(parent)

  @ledger.charge(receiver, one_handle)
  access = @tree.access(parent)
  proof counted_if_there(@tree, access.object)
  @objects.add_handle(access.object)
  key = @tree.derive(parent, :granted, access)
  @tree.deliver(key.id, receiver)
  proof count_after_change(old @tree, @tree, key.id)
  Handle { key }
}

// The handles that work for a mod, newest first.
pub fn Kernel.table(self, mod: ModId) -> List<Handle> {
  if @is_loaded(mod) { @core.tree.table(mod).map(key => Handle { key }) } else { [] }
}

// Who passed one of a mod's handles to whom, starting with the creation of its object. It leaves
// out the handles that were forgotten.
pub fn Kernel.history(self, mod: ModId, handle: Handle) -> List<Passing> fails Refusal {
  @core.tree.history(@core.tree.find(mod, handle.key) else fail :not_held)
}
