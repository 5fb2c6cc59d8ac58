import revocable { Message, Passing, host }
import ./helpers { farm, finish_cleanup, small_kernel }
import ./scene { Scene, ann, bo }

test "messages arrive in order, and their handles go in the receiver's table" {
  var scene = Scene.new(2)
  field = scene.grant_farm(ann)
  scene.send(ann, "first", [])
  scene.send(ann, "second", [field])

  expect scene.receive(bo) == Message { sender: ann, body: "first".bytes, handles: [] }
  message = try scene.receive(bo)
  expect scene.receive(bo) is none

  lent = try message.handles[0]
  scene.kernel.write_cell(bo, lent, 2, 1, 5)
  expect scene.kernel.read_cell(ann, field, 2, 1) == 5
  expect scene.kernel.history(bo, lent).last()
    == Passing { origin: :sent, giver: ann, receiver: bo }
}

test "a handle that's revoked inside a message arrives as none, however far cleanup has got" {
  var scene = Scene.new(2)
  field = scene.grant_farm(ann)
  loan = scene.kernel.duplicate(ann, field)
  scene.send(ann, "", [loan, field])
  _ = scene.kernel.revoke(ann, loan)
  _ = scene.kernel.clean_up(each(0..6), _ => {})

  // These reuse whatever slots the cleanup has freed.
  for _ in 0..3 { _ = scene.kernel.create_channel(bo) }

  message = try scene.receive(bo)
  expect message.handles is [none, some(spared)] and scene.kernel.holds(bo, spared)
}

test "unloading a mod cuts off its helper, even if it sent its handle away and closed it" {
  var scene = Scene.new(2)
  field = scene.grant_farm(ann)
  scene.send(ann, "", [field])
  scene.send(ann, "", [field])
  scene.kernel.close(ann, field)
  lent = scene.receive_handle(bo)

  _ = scene.kernel.unload(ann)
  _ = scene.kernel.clean_up(each(0..12), _ => {})
  expect scene.kernel.duplicate(bo, lent) fails :not_held
  expect scene.receive(bo) == Message { sender: ann, body: [], handles: [none] }
  expect scene.kernel.table(bo) == [scene.line(bo)]
}

test "a send that's refused sends nothing" {
  var scene = Scene.new(2)
  own = scene.kernel.create_channel(ann)
  object = scene.kernel.inspect(ann, own).object
  read_end = scene.kernel.wrap(ann, scene.line(ann), :read_only)
  expect scene.send(ann, "", [own, scene.line(bo)]) fails :not_held
  expect scene.kernel.send(ann, read_end, "", [own]) fails :not_allowed
  expect scene.receive(ann) is none

  scene.kernel.close(ann, own)
  expect not scene.kernel.exists(object)
}

test "a handle in a message keeps its object until the channel is destroyed" {
  var kernel = small_kernel()
  region = kernel.create_region(farm)
  object = kernel.inspect(host, region).object
  line = kernel.create_channel(host)
  kernel.send(host, line, "", [region, region])
  kernel.close(host, region)
  expect finish_cleanup(edit kernel) == [] and kernel.exists(object)

  kernel.close(host, line)
  expect finish_cleanup(edit kernel).map(destroyed => destroyed.kind) == [:channel, :region]
}

test "a channel that holds its own last handle goes when its mod is unloaded" {
  var kernel = small_kernel()
  mod = kernel.load("mod")
  line = kernel.create_channel(mod)
  kernel.send(mod, line, "", [line])
  kernel.close(mod, line)
  expect finish_cleanup(edit kernel) == []

  _ = kernel.unload(mod)
  expect finish_cleanup(edit kernel).size == 1
}

data Letter { line: Bool, size: u8, handles: u8, is_read_now: Bool }

test "each channel delivers its own messages, whole and in order" (letters: List<Letter>) {
  var kernel = small_kernel(), waiting = [List<Message>(), List<Message>()]
  region = kernel.create_region(farm)
  lines = [kernel.create_channel(host), kernel.create_channel(host)]
  for number, letter in letters {
    line = Int(letter.line)
    body = List.filled_by(letter.size, at => u8.wrap(number * 7 + at))
    sent = List.filled_by(letter.handles % 4, _ => kernel.duplicate(host, region))
    kernel.send(host, lines[line], body, sent)
    for handle in sent { _ = kernel.revoke(host, handle) }
    waiting[line].push(Message { sender: host, body, handles: List.filled(sent.size, none) })
    if letter.is_read_now {
      expect kernel.receive(host, lines[line]) == waiting[line].remove(0)
    }

    // Later messages reuse the memory of this one, which is discarded.
    doomed = kernel.create_channel(host)
    kernel.send(host, doomed, body.reversed(), [region])
    kernel.close(host, doomed)
    _ = kernel.clean_up(3, _ => {})
  }

  for line, messages in waiting {
    for message in messages { expect kernel.receive(host, lines[line]) == message }
    expect kernel.receive(host, lines[line]) is none
  }
}
