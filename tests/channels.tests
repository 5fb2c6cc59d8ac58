import revocable { Message, Passing, Task, host }
import ./helpers { Pair, farm, finish_cleanup, load_pair, small_kernel }

test "messages arrive in order, and their handles go in the receiver's table" {
  var kernel = small_kernel()
  Pair { ann, bo, ann_line, bo_line } = load_pair(edit kernel)
  field = kernel.grant(kernel.create_region(farm), ann)
  kernel.task(ann).send(ann_line, "first", [])
  kernel.task(ann).send(ann_line, "second", [field])

  expect kernel.task(bo).receive(bo_line)
    == Message { sender: ann, body: "first".bytes, handles: [] }
  message = try kernel.task(bo).receive(bo_line)
  expect kernel.task(bo).receive(bo_line) is none

  lent = try message.handles[0]
  kernel.task(bo).write_cell(lent, 2, 1, 5)
  expect kernel.task(ann).read_cell(field, 2, 1) == 5
  expect kernel.history(bo, lent).last() == Passing { origin: :sent, giver: ann, receiver: bo }
}

test "a handle that's revoked inside a message arrives as none, however far cleanup has got" {
  var kernel = small_kernel()
  Pair { ann, bo, ann_line, bo_line } = load_pair(edit kernel)
  field = kernel.grant(kernel.create_region(farm), ann)
  loan = kernel.task(ann).duplicate(field)
  kernel.task(ann).send(ann_line, "", [loan, field])
  _ = kernel.task(ann).revoke(loan)
  _ = kernel.clean_up(each(0..6), _ => {})

  // These reuse whatever slots the cleanup has freed.
  for _ in 0..3 { _ = kernel.task(bo).create_channel() }

  message = try kernel.task(bo).receive(bo_line)
  expect message.handles is [none, some(spared)] and kernel.task(bo).holds(spared)
}

test "unloading a mod cuts off its helper, even if it sent its handle away and closed it" {
  var kernel = small_kernel()
  Pair { ann, bo, ann_line, bo_line } = load_pair(edit kernel)
  field = kernel.grant(kernel.create_region(farm), ann)
  kernel.task(ann).send(ann_line, "", [field])
  kernel.task(ann).send(ann_line, "", [field])
  kernel.task(ann).close(field)
  lent = try (try kernel.task(bo).receive(bo_line)).handles[0]

  _ = kernel.unload(ann)
  _ = kernel.clean_up(each(0..12), _ => {})
  expect kernel.task(bo).duplicate(lent) fails :not_held
  expect kernel.task(bo).receive(bo_line) == Message { sender: ann, body: [], handles: [none] }
  expect kernel.table(bo) == [bo_line]
}

test "a send that's refused sends nothing" {
  var kernel = small_kernel()
  Pair { ann, ann_line, bo_line, .. } = load_pair(edit kernel)
  edit task = kernel.task(ann)
  own = task.create_channel()
  object = task.inspect(own).object
  read_end = task.wrap(ann_line, :read_only)
  expect task.send(ann_line, "", [own, bo_line]) fails :not_held
  expect task.send(read_end, "", [own]) fails :not_allowed
  expect task.receive(ann_line) is none

  task.close(own)
  expect not kernel.exists(object)
}

test "a handle in a message keeps its object until the channel is destroyed" {
  var kernel = small_kernel()
  region = kernel.create_region(farm)
  edit task = kernel.task(host)
  object = task.inspect(region).object
  line = task.create_channel()
  task.send(line, "", [region, region])
  task.close(region)
  expect finish_cleanup(edit kernel) == [] and kernel.exists(object)

  kernel.task(host).close(line)
  expect finish_cleanup(edit kernel).map(destroyed => destroyed.kind) == [:channel, :region]
}

test "a channel that holds its own last handle goes when its mod is unloaded" {
  var kernel = small_kernel()
  ann = kernel.load("ann")
  edit task = kernel.task(ann)
  line = task.create_channel()
  task.send(line, "", [line])
  task.close(line)
  expect finish_cleanup(edit kernel) == []

  _ = kernel.unload(ann)
  expect finish_cleanup(edit kernel).size == 1
}

data Letter { line: Bool, size: u8, handles: u8, is_read_now: Bool }

test "each channel delivers its own messages, whole and in order" (letters: List<Letter>) {
  var kernel = small_kernel(), waiting = [List<Message>(), List<Message>()]
  region = kernel.create_region(farm)
  lines = [kernel.task(host).create_channel(), kernel.task(host).create_channel()]
  for number, letter in letters {
    line = Int(letter.line)
    body = List.filled_by(letter.size, at => u8.wrap(number * 7 + at))
    edit task = kernel.task(host)
    sent = List.filled_by(letter.handles % 4, _ => task.duplicate(region))
    task.send(lines[line], body, sent)
    for handle in sent { _ = task.revoke(handle) }
    waiting[line].push(Message { sender: host, body, handles: List.filled(sent.size, none) })
    if letter.is_read_now { expect task.receive(lines[line]) == waiting[line].remove(0) }

    // Later messages reuse the memory of this one, which is discarded.
    doomed = task.create_channel()
    task.send(doomed, body.reversed(), [region])
    task.close(doomed)
    _ = kernel.clean_up(3, _ => {})
  }

  for line, messages in waiting {
    for message in messages { expect kernel.task(host).receive(lines[line]) == message }
    expect kernel.task(host).receive(lines[line]) is none
  }
}
