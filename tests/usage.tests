import revocable { Job, Message, Quota, Task, Usage, host }
import ./helpers { farm, finish_cleanup, small_kernel, usage }
import ./scene { Scene, ann, bo }

test "a closed handle stops counting at once, unless it has descendants" {
  var kernel = small_kernel()
  mod = kernel.load("mod")
  parent = kernel.grant(kernel.create_region(farm), mod)
  (first, second) = (kernel.duplicate(mod, parent), kernel.duplicate(mod, parent))
  kernel.close(mod, first)
  expect kernel.usage(mod) == usage(2, 0, 0)

  kernel.close(mod, parent)
  _ = finish_cleanup(edit kernel)
  expect kernel.usage(mod) == usage(2, 0, 0)

  kernel.close(mod, second)
  expect kernel.usage(mod) == usage(1, 0, 0)
  _ = finish_cleanup(edit kernel)
  expect kernel.usage(mod) == usage(0, 0, 0) and kernel.peak_usage(mod) == usage(3, 0, 0)
}

test "a sent handle counts against its sender, then its receiver, until cleanup removes it" {
  var scene = Scene.new(2)
  field = scene.grant_farm(ann)
  scene.send(ann, "", [field, field])
  expect [ann, bo].map(mod => scene.count(mod)) == [4, 1]

  _ = scene.receive(bo)
  _ = scene.kernel.revoke(ann, field)
  expect [ann, bo].map(mod => scene.count(mod)) == [2, 3]

  _ = finish_cleanup(edit scene.kernel)
  expect [ann, bo].map(mod => scene.count(mod)) == [1, 1]
}

test "a handle that's only passing through doesn't show in a peak" {
  var scene = Scene.new(2)
  expect scene.kernel.peak_usage(host).handles == 1

  scene.send(ann, "", [scene.line(ann)])
  _ = scene.receive(ann)
  expect scene.kernel.peak_usage(ann).handles == 2
}

test "an object counts against its maker until it's reported, whoever holds it" {
  var scene = Scene.new(2)
  timer = scene.kernel.create_timer(ann, :stopped)
  scene.send(ann, "", [timer])
  scene.kernel.close(ann, timer)
  lent = scene.receive_handle(bo)
  expect [host, ann, bo].map(mod => scene.kernel.usage(mod).objects) == [1, 1, 0]

  scene.kernel.close(bo, lent)
  expect scene.kernel.usage(ann).objects == 1
  expect scene.kernel.step()?.kind == :timer
  expect [host, ann, bo].map(mod => scene.kernel.usage(mod).objects) == [1, 0, 0]
}

test "a message counts in full until it's wholly discarded" {
  var scene = Scene.new(2)
  line = scene.kernel.create_channel(ann)
  scene.kernel.send(ann, line, "hello", [scene.line(ann), scene.line(ann)])
  scene.kernel.close(ann, line)
  expect scene.kernel.usage(ann) == usage(3, 1, 197)

  for expected in [usage(2, 1, 197), usage(1, 1, 197), usage(1, 1, 0), usage(1, 0, 0)] {
    _ = scene.kernel.step()
    expect scene.kernel.usage(ann) == expected
  }
}

test "an unloaded mod's message counts against it until it's received" {
  var scene = Scene.new(2)
  scene.send(ann, "0123456789", [scene.kernel.create_timer(ann, :stopped)])
  expect scene.kernel.usage(ann) == usage(3, 1, 138)

  _ = scene.kernel.unload(ann)
  expect scene.kernel.set_quota(ann, Quota {}) fails :not_loaded
  _ = finish_cleanup(edit scene.kernel)
  expect scene.kernel.usage(ann) == usage(0, 0, 138)

  expect scene.receive(bo) == Message { sender: ann, body: "0123456789".bytes, handles: [none] }
  expect scene.kernel.usage(ann) == usage(0, 0, 0)
    and scene.kernel.peak_usage(ann) == usage(3, 1, 138)
}

type Meter {}

Meter is Job {
  fn run(edit self, edit task: any Task) -> (Usage, Quota) { (task.usage(), task.quota()) }
}

test "a mod sees its own usage and quota" {
  var scene = Scene.new(2), meter = Meter {}
  _ = scene.kernel.duplicate(bo, scene.line(bo))
  scene.kernel.set_quota(bo, Quota { mail: 5 })
  expect scene.kernel.run_as(ann, edit meter) == (usage(1, 0, 0), Quota {})
  expect scene.kernel.run_as(bo, edit meter) == (usage(2, 0, 0), Quota { mail: 5 })
}
