import revocable { Area, Destroyed, Passing, host }
import ./helpers { farm, finish_cleanup, small_kernel, task_sees_finished }

test "a mod reaches only the cells and rights of its own handles" {
  var kernel = small_kernel()
  ann = kernel.load("ann")
  bo = kernel.load("bo")
  field = kernel.grant(kernel.create_region(farm), ann)
  expect kernel.read_cell(bo, field, 5, 3) fails :not_held

  kernel.write_cell(ann, field, 5, 3, 9)
  expect kernel.write_cell(
    ann,
    field,
    each(1, 6, Int.min_value(), Int.max_value()),
    3,
    9,
  ) fails :out_of_bounds

  corner = kernel.wrap_region(ann, field, :read_only, Area { x: 5, y: 3, width: 1, height: 1 })
  expect kernel.read_cell(ann, corner, 5, 3) == 9
  expect kernel.read_cell(ann, corner, 4, 3) fails :out_of_bounds
  expect kernel.write_cell(ann, corner, 5, 3, 1) fails :not_allowed
  expect kernel.wrap(ann, corner, :read_write) fails :not_allowed
  expect kernel.wrap_region(ann, corner, :read_only, farm) fails :out_of_bounds
}

test "a region has to be inside the world" {
  var kernel = small_kernel()
  expect kernel.create_region(Area { x: 5, y: 0, width: 4, height: 1 }) fails :out_of_bounds
}

test "a history says who passed a handle to whom" {
  var kernel = small_kernel()
  ann = kernel.load("ann")
  field = kernel.grant(kernel.create_region(farm), ann)
  view = kernel.wrap(ann, field, :read_only)
  expect kernel.history(ann, view) == [
    Passing { origin: :created, giver: none, receiver: host },
    Passing { origin: :granted, giver: host, receiver: ann },
    Passing { origin: :wrapped, giver: ann, receiver: ann },
  ]
}

test "no descendant can be copied at any step of a revocation, and the others all can" {
  var kernel = small_kernel()
  ann = kernel.load("ann")
  region = kernel.create_region(farm)
  lent = kernel.duplicate(host, region)
  var doomed = kernel.grant(lent, ann)
  for _ in 0..5 { doomed = kernel.duplicate(ann, doomed) }
  var spared = kernel.grant(region, ann)

  revocation = kernel.revoke(host, lent)
  while not kernel.has_finished(revocation) {
    expect kernel.duplicate(ann, doomed) fails :not_held
    expect kernel.wrap(ann, doomed, :read_only) fails :not_held
    expect kernel.grant(lent, ann) fails :not_held
    spared = kernel.duplicate(ann, spared)
    expect kernel.step() is none
  }

  expect not kernel.holds(ann, doomed) and kernel.holds(ann, spared)
}

test "an object is destroyed once, when its last handle goes" {
  var kernel = small_kernel()
  ann = kernel.load("ann")
  region = kernel.create_region(farm)
  object = kernel.inspect(host, region).object
  field = kernel.grant(region, ann)
  kernel.close(host, region)
  expect finish_cleanup(edit kernel) == [] and kernel.exists(object)

  if each(true, false) { kernel.close(ann, field) } else { _ = kernel.unload(ann) }
  expect finish_cleanup(edit kernel) == [Destroyed { object, kind: :region }]
  expect finish_cleanup(edit kernel) == [] and not kernel.exists(object)
}

test "an unloaded mod can't act, be granted a handle or be unloaded again" {
  var kernel = small_kernel()
  ann = kernel.load("ann")
  region = kernel.create_region(farm)
  _ = kernel.unload(ann)
  expect kernel.create_channel(ann) fails :not_loaded
  expect kernel.holds(ann, region) fails :not_loaded
  expect kernel.grant(region, ann) fails :not_loaded
  expect kernel.unload(ann) fails :not_loaded
  expect kernel.unload(host) fails :not_allowed
  expect kernel.name(ann) == "ann" and kernel.load("ann") != ann
}

test "a mod can tell when its revocation has finished, and a budget is never overspent" {
  var kernel = small_kernel()
  ann = kernel.load("ann")
  field = kernel.grant(kernel.create_region(farm), ann)
  for _ in 0..10 { _ = kernel.duplicate(ann, field) }
  revocation = kernel.revoke(ann, field)
  expect kernel.history(ann, field) fails :not_held

  expect kernel.clean_up(0, _ => {}) == 0 and kernel.clean_up(5, _ => {}) == 5
  expect not task_sees_finished(edit kernel, ann, revocation)
  expect kernel.clean_up(100, _ => {}) < 100
  expect task_sees_finished(edit kernel, ann, revocation)
}
