import revocable { Job, Message, Quota, Task, Usage, host }
import ./helpers { Pair, farm, finish_cleanup, load_pair, small_kernel, usage }

test "a closed handle stops counting at once, unless it has descendants" {
  var kernel = small_kernel()
  ann = kernel.load("ann")
  parent = kernel.grant(kernel.create_region(farm), ann)
  (first, second) = (kernel.duplicate(ann, parent), kernel.duplicate(ann, parent))
  kernel.close(ann, first)
  expect kernel.usage(ann) == usage(2, 0, 0)

  kernel.close(ann, parent)
  _ = finish_cleanup(edit kernel)
  expect kernel.usage(ann) == usage(2, 0, 0)

  kernel.close(ann, second)
  expect kernel.usage(ann) == usage(1, 0, 0)
  _ = finish_cleanup(edit kernel)
  expect kernel.usage(ann) == usage(0, 0, 0) and kernel.peak_usage(ann) == usage(3, 0, 0)
}

test "a sent handle counts against its sender, then its receiver, until cleanup removes it" {
  var kernel = small_kernel()
  Pair { ann, bo, ann_line, bo_line } = load_pair(edit kernel)
  field = kernel.grant(kernel.create_region(farm), ann)
  kernel.send(ann, ann_line, "", [field, field])
  expect [ann, bo].map(mod => kernel.usage(mod).handles) == [4, 1]

  _ = kernel.receive(bo, bo_line)
  _ = kernel.revoke(ann, field)
  expect [ann, bo].map(mod => kernel.usage(mod).handles) == [2, 3]

  _ = finish_cleanup(edit kernel)
  expect [ann, bo].map(mod => kernel.usage(mod).handles) == [1, 1]
}

test "a handle that's only passing through doesn't show in a peak" {
  var kernel = small_kernel()
  Pair { ann, ann_line, .. } = load_pair(edit kernel)
  expect kernel.peak_usage(host).handles == 1

  kernel.send(ann, ann_line, "", [ann_line])
  _ = kernel.receive(ann, ann_line)
  expect kernel.peak_usage(ann).handles == 2
}

test "an object counts against its maker until it's reported, whoever holds it" {
  var kernel = small_kernel()
  Pair { ann, bo, ann_line, bo_line } = load_pair(edit kernel)
  timer = kernel.create_timer(ann, :stopped)
  kernel.send(ann, ann_line, "", [timer])
  kernel.close(ann, timer)
  lent = try (try kernel.receive(bo, bo_line)).handles[0]
  expect [host, ann, bo].map(mod => kernel.usage(mod).objects) == [1, 1, 0]

  kernel.close(bo, lent)
  expect kernel.usage(ann).objects == 1
  expect kernel.step()?.kind == :timer
  expect [host, ann, bo].map(mod => kernel.usage(mod).objects) == [1, 0, 0]
}

test "a message counts in full until it's wholly discarded" {
  var kernel = small_kernel()
  Pair { ann, ann_line, .. } = load_pair(edit kernel)
  line = kernel.create_channel(ann)
  kernel.send(ann, line, "hello", [ann_line, ann_line])
  kernel.close(ann, line)
  expect kernel.usage(ann) == usage(3, 1, 197)

  for expected in [usage(2, 1, 197), usage(1, 1, 197), usage(1, 1, 0), usage(1, 0, 0)] {
    _ = kernel.step()
    expect kernel.usage(ann) == expected
  }
}

test "an unloaded mod's message counts against it until it's received" {
  var kernel = small_kernel()
  Pair { ann, bo, ann_line, bo_line } = load_pair(edit kernel)
  kernel.send(ann, ann_line, "0123456789", [kernel.create_timer(ann, :stopped)])
  expect kernel.usage(ann) == usage(3, 1, 138)

  _ = kernel.unload(ann)
  expect kernel.set_quota(ann, Quota {}) fails :not_loaded
  _ = finish_cleanup(edit kernel)
  expect kernel.usage(ann) == usage(0, 0, 138)

  expect kernel.receive(bo, bo_line)
    == Message { sender: ann, body: "0123456789".bytes, handles: [none] }
  expect kernel.usage(ann) == usage(0, 0, 0) and kernel.peak_usage(ann) == usage(3, 1, 138)
}

type Meter {}

Meter is Job {
  fn run(edit self, edit task: any Task) -> (Usage, Quota) { (task.usage(), task.quota()) }
}

test "a mod sees its own usage and quota" {
  var kernel = small_kernel(), meter = Meter {}
  Pair { ann, bo, bo_line, .. } = load_pair(edit kernel)
  _ = kernel.duplicate(bo, bo_line)
  kernel.set_quota(bo, Quota { mail: 5 })
  expect kernel.run_as(ann, edit meter) == (usage(1, 0, 0), Quota {})
  expect kernel.run_as(bo, edit meter) == (usage(2, 0, 0), Quota { mail: 5 })
}
