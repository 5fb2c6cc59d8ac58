import revocable { Job, Task, Usage, host }
import ./helpers { Pair, farm, finish_cleanup, load_pair, small_kernel, usage }

test "a closed handle stops counting at once, unless it has descendants" {
  var kernel = small_kernel()
  ann = kernel.load("ann")
  parent = kernel.grant(kernel.create_region(farm), ann)
  (first, second) = (kernel.duplicate(ann, parent), kernel.duplicate(ann, parent))
  kernel.close(ann, first)
  expect kernel.usage(ann) == usage(2, 0, 0)

  kernel.close(ann, parent)
  _ = finish_cleanup(edit kernel)
  expect kernel.usage(ann) == usage(2, 0, 0)

  kernel.close(ann, second)
  expect kernel.usage(ann) == usage(1, 0, 0)
  _ = finish_cleanup(edit kernel)
  expect kernel.usage(ann) == usage(0, 0, 0) and kernel.peak_usage(ann) == usage(3, 0, 0)
}

test "a sent handle counts against its sender, then its receiver, until cleanup removes it" {
  var kernel = small_kernel()
  Pair { ann, bo, ann_line, bo_line } = load_pair(edit kernel)
  field = kernel.grant(kernel.create_region(farm), ann)
  kernel.send(ann, ann_line, "", [field, field])
  expect [ann, bo].map(mod => kernel.usage(mod).handles) == [4, 1]

  _ = kernel.receive(bo, bo_line)
  _ = kernel.revoke(ann, field)
  expect [ann, bo].map(mod => kernel.usage(mod).handles) == [2, 3]

  _ = finish_cleanup(edit kernel)
  expect [ann, bo].map(mod => kernel.usage(mod).handles) == [1, 1]
}

test "a handle that's only passing through doesn't show in a peak" {
  var kernel = small_kernel()
  Pair { ann, ann_line, .. } = load_pair(edit kernel)
  expect kernel.peak_usage(host).handles == 1

  kernel.send(ann, ann_line, "", [ann_line])
  _ = kernel.receive(ann, ann_line)
  expect kernel.peak_usage(ann).handles == 2
}

type Meter {}

Meter is Job {
  fn run(edit self, edit task: any Task) -> Usage { task.usage() }
}

test "a mod sees its own usage" {
  var kernel = small_kernel(), meter = Meter {}
  Pair { ann, bo, bo_line, .. } = load_pair(edit kernel)
  _ = kernel.duplicate(bo, bo_line)
  expect kernel.run_as(ann, edit meter) == usage(1, 0, 0)
  expect kernel.run_as(bo, edit meter) == usage(2, 0, 0)
}
