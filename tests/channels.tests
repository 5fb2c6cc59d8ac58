import revocable { Message, Passing, host }
import ./helpers { Pair, farm, finish_cleanup, load_pair, small_kernel }

test "messages arrive in order, and their handles go in the receiver's table" {
  var kernel = small_kernel()
  Pair { ann, bo, ann_line, bo_line } = load_pair(edit kernel)
  field = kernel.grant(kernel.create_region(farm), ann)
  kernel.send(ann, ann_line, "first", [])
  kernel.send(ann, ann_line, "second", [field])

  expect kernel.receive(bo, bo_line) == Message { sender: ann, body: "first".bytes, handles: [] }
  message = try kernel.receive(bo, bo_line)
  expect kernel.receive(bo, bo_line) is none

  lent = try message.handles[0]
  kernel.write_cell(bo, lent, 2, 1, 5)
  expect kernel.read_cell(ann, field, 2, 1) == 5
  expect kernel.history(bo, lent).last() == Passing { origin: :sent, giver: ann, receiver: bo }
}

test "a handle that's revoked inside a message arrives as none, however far cleanup has got" {
  var kernel = small_kernel()
  Pair { ann, bo, ann_line, bo_line } = load_pair(edit kernel)
  field = kernel.grant(kernel.create_region(farm), ann)
  loan = kernel.duplicate(ann, field)
  kernel.send(ann, ann_line, "", [loan, field])
  _ = kernel.revoke(ann, loan)
  _ = kernel.clean_up(each(0..6), _ => {})

  // These reuse whatever slots the cleanup has freed.
  for _ in 0..3 { _ = kernel.create_channel(bo) }

  message = try kernel.receive(bo, bo_line)
  expect message.handles is [none, some(spared)] and kernel.holds(bo, spared)
}

test "unloading a mod cuts off its helper, even if it sent its handle away and closed it" {
  var kernel = small_kernel()
  Pair { ann, bo, ann_line, bo_line } = load_pair(edit kernel)
  field = kernel.grant(kernel.create_region(farm), ann)
  kernel.send(ann, ann_line, "", [field])
  kernel.send(ann, ann_line, "", [field])
  kernel.close(ann, field)
  lent = try (try kernel.receive(bo, bo_line)).handles[0]

  _ = kernel.unload(ann)
  _ = kernel.clean_up(each(0..12), _ => {})
  expect kernel.duplicate(bo, lent) fails :not_held
  expect kernel.receive(bo, bo_line) == Message { sender: ann, body: [], handles: [none] }
  expect kernel.table(bo) == [bo_line]
}

test "a send that's refused sends nothing" {
  var kernel = small_kernel()
  Pair { ann, ann_line, bo_line, .. } = load_pair(edit kernel)
  own = kernel.create_channel(ann)
  object = kernel.inspect(ann, own).object
  read_end = kernel.wrap(ann, ann_line, :read_only)
  expect kernel.send(ann, ann_line, "", [own, bo_line]) fails :not_held
  expect kernel.send(ann, read_end, "", [own]) fails :not_allowed
  expect kernel.receive(ann, ann_line) is none

  kernel.close(ann, own)
  expect not kernel.exists(object)
}

test "a handle in a message keeps its object until the channel is destroyed" {
  var kernel = small_kernel()
  region = kernel.create_region(farm)
  object = kernel.inspect(host, region).object
  line = kernel.create_channel(host)
  kernel.send(host, line, "", [region, region])
  kernel.close(host, region)
  expect finish_cleanup(edit kernel) == [] and kernel.exists(object)

  kernel.close(host, line)
  expect finish_cleanup(edit kernel).map(destroyed => destroyed.kind) == [:channel, :region]
}

test "a channel that holds its own last handle goes when its mod is unloaded" {
  var kernel = small_kernel()
  ann = kernel.load("ann")
  line = kernel.create_channel(ann)
  kernel.send(ann, line, "", [line])
  kernel.close(ann, line)
  expect finish_cleanup(edit kernel) == []

  _ = kernel.unload(ann)
  expect finish_cleanup(edit kernel).size == 1
}

data Letter { line: Bool, size: u8, handles: u8, is_read_now: Bool }

test "each channel delivers its own messages, whole and in order" (letters: List<Letter>) {
  var kernel = small_kernel(), waiting = [List<Message>(), List<Message>()]
  region = kernel.create_region(farm)
  lines = [kernel.create_channel(host), kernel.create_channel(host)]
  for number, letter in letters {
    line = Int(letter.line)
    body = List.filled_by(letter.size, at => u8.wrap(number * 7 + at))
    sent = List.filled_by(letter.handles % 4, _ => kernel.duplicate(host, region))
    kernel.send(host, lines[line], body, sent)
    for handle in sent { _ = kernel.revoke(host, handle) }
    waiting[line].push(Message { sender: host, body, handles: List.filled(sent.size, none) })
    if letter.is_read_now {
      expect kernel.receive(host, lines[line]) == waiting[line].remove(0)
    }

    // Later messages reuse the memory of this one, which is discarded.
    doomed = kernel.create_channel(host)
    kernel.send(host, doomed, body.reversed(), [region])
    kernel.close(host, doomed)
    _ = kernel.clean_up(3, _ => {})
  }

  for line, messages in waiting {
    for message in messages { expect kernel.receive(host, lines[line]) == message }
    expect kernel.receive(host, lines[line]) is none
  }
}
