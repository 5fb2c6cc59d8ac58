// The ways that one mod can get in another's way, which README.md gives as limits.
import revocable { Handle, Mods, Next, Quota, Refusal, Task, host }
import ./helpers { farm, finish_cleanup, usage }
import ./scene { Scene, ann, bo, cy }

test "a mod can fill another's quota by sending it handles, until it's unloaded" {
  var scene = Scene.new(3)
  scene.kernel.set_quota(bo, Quota { handles: 100 })
  for _ in 0..99 { _ = scene.pass(scene.line(cy), cy, bo) }
  expect scene.count(bo) == 100 and scene.kernel.peak_usage(cy).handles == 2
  expect scene.kernel.create_timer(bo, :stopped) fails :over_quota(:handles)

  _ = scene.kernel.unload(cy)
  _ = finish_cleanup(edit scene.kernel)
  expect scene.count(bo) == 1
  _ = scene.kernel.create_timer(bo, :stopped)
}

test "a handle that's sent and closed is lost with the channel that it's in" {
  var scene = Scene.new(3)
  channel = scene.pass(scene.kernel.create_channel(cy), cy, ann)
  region = scene.kernel.create_region(farm)
  plot = scene.kernel.grant(region, ann)
  scene.kernel.close(host, region)
  scene.kernel.send(ann, channel, "", [plot])
  scene.kernel.close(ann, plot)
  expect finish_cleanup(edit scene.kernel) == []

  _ = scene.kernel.unload(cy)
  expect finish_cleanup(edit scene.kernel).map(destroyed => destroyed.kind) == [:channel, :region]
  expect scene.kernel.usage(ann) == usage(1, 0, 0)
}

// In each turn, a mod takes its timer's ticks and then waits for more.
data Counter { timer: Handle, turns: Int = 0, ticks: Int = 0 }
type Counters { in_load_order: List<Counter> }

Counters is Mods {
  fn take_turn(edit self, edit task: any Task) -> Next fails Refusal {
    edit counter = @in_load_order[Int(task.id()) - 1]
    counter.turns += 1
    counter.ticks += task.take_ticks(counter.timer)
    :wait_for([counter.timer])
  }
}

test "a mod that was loaded first can take all of a timer's ticks, with a read-only handle" {
  var scene = Scene.new(0)
  (borrower, maker) = (scene.load(), scene.load())
  timer = scene.kernel.create_timer(maker, :repeating(10))
  lent = scene.pass(scene.kernel.wrap(maker, timer, :read_only), maker, borrower)

  var mods = Counters { in_load_order: [Counter { timer: lent }, Counter { timer }] }
  for _ in 0..1000 { expect scene.kernel.run_frame(edit mods) == [] }
  expect mods.in_load_order.map(counter => (counter.turns, counter.ticks)) == [(101, 100), (1, 0)]
}

test "a mod that's loaded again gets a new limit on mail, though its old messages are kept" {
  var scene = Scene.new(0)
  for _ in 0..3 {
    mod = scene.load()
    scene.kernel.set_quota(mod, Quota { mail: 100 })
    scene.send(mod, List.filled(36, u8(7)), [])
    _ = scene.kernel.unload(mod)
    _ = finish_cleanup(edit scene.kernel)
  }

  expect scene.mods.map(mod => scene.kernel.usage(mod).mail) == [100, 100, 100]
  _ = scene.receive(host)
  expect scene.mods.map(mod => scene.kernel.usage(mod).mail) == [0, 100, 100]

  scene.kernel.close(host, scene.line(host))
  _ = finish_cleanup(edit scene.kernel)
  expect scene.mods.map(mod => scene.kernel.usage(mod).mail) == [0, 0, 0]
}
