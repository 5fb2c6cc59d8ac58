// A closed handle is forgotten once the only one on record that was made from it was sent.
import revocable { Area, Handle, ModId, Quota, host }
import ./helpers { farm, finish_cleanup }
import ./scene { Scene, ann, bo, cy }

fn Scene.history(self, mod: ModId, handle: Handle) -> List<Text> {
  @kernel.history(mod, handle).map(passing => {
    (origin, receiver) = (passing.origin.name, @kernel.name(passing.receiver))
    if passing.origin is :sent | :granted and passing.giver is some(giver) {
      "{origin} by {@kernel.name(giver)} to {receiver}"
    } else {
      "{origin} by {receiver}"
    }
  })
}

// What follows the grant of the farm to Ann.
fn Scene.rest_of_history(self, mod: ModId, handle: Handle) -> Text {
  history = @history(mod, handle)
  expect history[..2] == ["created by host", "granted by host to Ann"]
  history[2..].join(", ")
}

test "a mod's first handle in a history stays, so unloading it takes back what it passed on" {
  var scene = Scene.new(3)
  plot = scene.grant_farm(ann)
  first = scene.give_away(plot, ann, bo)
  second = scene.kernel.duplicate(bo, first)
  scene.send(bo, "", [second])
  early = if each(true, false) { some(scene.receive_handle(cy)) } else { none }
  for handle in [second, first] { scene.kernel.close(bo, handle) }
  last = early else scene.receive_handle(cy)
  expect [ann, bo, cy].map(mod => scene.count(mod)) == [2, 2, 2]
  expect scene.rest_of_history(cy, last) == "sent by Ann to Bo, sent by Bo to Cy"

  _ = scene.kernel.unload(each(ann, bo))
  expect not scene.kernel.holds(cy, last)
  _ = finish_cleanup(edit scene.kernel)
  expect not scene.kernel.holds(cy, last) and scene.count(cy) == 1
}

test "a handle in a message counts against its sender, and goes with it, whoever is now its giver" {
  var scene = Scene.new(3)
  plot = scene.grant_farm(ann)
  returned = scene.pass(scene.pass(plot, ann, bo), bo, ann)
  scene.send(ann, "", [returned])
  scene.kernel.close(ann, returned)
  expect [ann, bo].map(mod => scene.count(mod)) == [3, 2]

  if each(true, false) {
    last = scene.receive_handle(cy)
    expect scene.rest_of_history(cy, last) == "sent by Ann to Bo, sent by Bo to Cy"
    expect [ann, bo, cy].map(mod => scene.count(mod)) == [2, 2, 2]
    _ = scene.kernel.unload(ann)
    expect not scene.kernel.holds(cy, last)
  } else {
    _ = scene.kernel.unload(ann)
    expect scene.receive(cy)?.handles == [none]
  }
}

test "a wrapper that's sent on and closed is forgotten, and still narrows what was sent" {
  var scene = Scene.new(3)
  plot = scene.grant_farm(ann)
  w = scene.kernel.wrap_region(ann, plot, :read_only, Area { ..farm, width: 2, height: 2 })
  b = scene.pass(w, ann, bo)
  expect scene.count(ann) == 3
  scene.kernel.close(ann, w)
  expect scene.count(ann) == 2

  expect scene.kernel.read_cell(bo, b, 3, 2) == 0
  expect scene.kernel.write_cell(bo, b, 3, 2, 7) fails :not_allowed
  expect scene.kernel.read_cell(bo, b, 4, 3) fails :out_of_bounds
  expect scene.rest_of_history(bo, b) == "sent by Ann to Bo"

  _ = scene.kernel.revoke(ann, plot)
  expect not scene.kernel.holds(bo, b)
}

test "a handle is forgotten while the one that was sent is still in its message" {
  var scene = Scene.new(3)
  plot = scene.grant_farm(ann)
  c = scene.kernel.duplicate(ann, plot)
  scene.send(ann, "", [c])
  expect scene.count(ann) == 4
  scene.kernel.close(ann, c)
  expect scene.count(ann) == 3
  expect scene.kernel.close(ann, c) fails :not_held

  b = scene.receive_handle(bo)
  expect scene.kernel.read_cell(bo, b, 5, 3) == 0
  expect [ann, bo].map(mod => scene.count(mod)) == [2, 2]
  expect scene.kernel.peak_usage(ann).handles == 4
}

test "two mods with room for four handles pass one a million times" {
  set_time_limit(120s)
  var scene = Scene.new(3)
  plot = scene.grant_farm(ann)
  for mod in [ann, bo] { scene.kernel.set_quota(mod, Quota { handles: 4 }) }
  b = scene.pass(plot, ann, bo)
  var newest = scene.pass(b, bo, ann)
  for _ in 0..500_000 {
    newest = scene.give_away(scene.give_away(newest, ann, bo), bo, ann)
  }

  expect [ann, bo].map(mod => scene.count(mod)) == [3, 2]
  expect scene.rest_of_history(ann, newest) == "sent by Ann to Bo, sent by Bo to Ann"

  newest = scene.give_away(newest, ann, bo)
  expect scene.rest_of_history(bo, newest) == "sent by Ann to Bo, sent by Bo to Bo"

  _ = scene.kernel.revoke(bo, b)
  expect not scene.kernel.holds(bo, newest) and scene.kernel.holds(ann, plot)
}

test "cleanup forgets a handle that was sent twice, once only one of those is left" {
  var scene = Scene.new(3)
  plot = scene.grant_farm(ann)
  c = scene.kernel.duplicate(ann, plot)
  received = List.filled_by(2, _ => scene.pass(c, ann, bo))
  scene.kernel.close(ann, c)
  expect scene.count(ann) == 3

  first = each(0, 1)
  other = received[1 - first]
  scene.kernel.close(bo, received[first])
  expect scene.count(ann) == 3
  expect scene.rest_of_history(bo, other) == "copied by Ann, sent by Ann to Bo"

  _ = finish_cleanup(edit scene.kernel)
  expect scene.count(ann) == 2 and scene.rest_of_history(bo, other) == "sent by Ann to Bo"

  if each(true, false) { scene.kernel.close(bo, other) } else { _ = scene.kernel.revoke(ann, plot) }

  expect not scene.kernel.holds(bo, other) and scene.count(ann) == 2
}

test "cleanup forgets a handle that was only copied, once the copy is forgotten" {
  var scene = Scene.new(3)
  plot = scene.grant_farm(ann)
  c = scene.kernel.duplicate(ann, plot)
  d = scene.kernel.duplicate(ann, c)
  scene.kernel.close(ann, c)
  expect scene.count(ann) == 4

  b = scene.pass(d, ann, bo)
  scene.kernel.close(ann, d)
  expect scene.count(ann) == 3
  expect scene.rest_of_history(bo, b) == "copied by Ann, sent by Ann to Bo"

  _ = finish_cleanup(edit scene.kernel)
  expect scene.count(ann) == 2 and scene.rest_of_history(bo, b) == "sent by Ann to Bo"
}

test "a handle is forgotten while the one that was sent is being revoked" {
  var scene = Scene.new(3)
  plot = scene.grant_farm(ann)
  c = scene.kernel.duplicate(ann, plot)
  b = scene.pass(c, ann, bo)
  copies = List.filled_by(100_000, _ => scene.kernel.duplicate(bo, b))
  revocation = scene.kernel.revoke(bo, b)
  expect scene.kernel.clean_up(10, _ => panic("nothing is destroyed")) == 10

  scene.kernel.close(ann, c)
  expect scene.count(ann) == 2
  expect not copies.any(handle => scene.kernel.holds(bo, handle))

  expect finish_cleanup(edit scene.kernel, most_steps: 1_000_000) == []
  expect scene.kernel.has_finished(revocation)
  expect scene.count(bo) == 1 and scene.kernel.holds(ann, plot)
}

test "the handle that came with an object stays" {
  var scene = Scene.new(3)
  timer = scene.give_away(scene.kernel.create_timer(ann, :stopped), ann, bo)
  expect scene.count(ann) == 2
  expect scene.history(bo, timer) == ["created by Ann", "sent by Ann to Bo"]
}

test "the host's handles stay" {
  var scene = Scene.new(3)
  plot = scene.grant_farm(ann)
  b = scene.give_away(scene.pass(plot, ann, host), host, bo)
  expect scene.count(host) == 3
  expect scene.rest_of_history(bo, b) == "sent by Ann to host, sent by host to Bo"
}

test "a handle is forgotten though its own mod has received the one that was sent" {
  var scene = Scene.new(3)
  plot = scene.grant_farm(ann)
  c = scene.kernel.duplicate(ann, plot)
  returned = scene.pass(c, ann, ann)
  scene.kernel.close(ann, c)
  expect scene.count(ann) == 3
  expect scene.rest_of_history(ann, returned) == "sent by Ann to Ann"
}

test "a handle is forgotten though it's closed only after it has come back" {
  var scene = Scene.new(3)
  plot = scene.grant_farm(ann)
  late = scene.pass(scene.pass(plot, ann, bo), bo, ann)
  returned = scene.give_away(scene.pass(late, ann, bo), bo, ann)
  scene.kernel.close(ann, late)
  expect [ann, bo].map(mod => scene.count(mod)) == [3, 2]
  expect scene.rest_of_history(ann, returned) == "sent by Ann to Bo, sent by Bo to Ann"
}

test "a handle is forgotten once the one made from it has been" {
  var scene = Scene.new(3)
  plot = scene.grant_farm(ann)
  c = scene.kernel.duplicate(ann, plot)
  b = scene.give_away(scene.kernel.duplicate(ann, c), ann, bo)
  scene.kernel.close(ann, c)
  expect scene.count(ann) == 2 and scene.rest_of_history(bo, b) == "sent by Ann to Bo"
}

// Ann's newest handle has been to Bo and back many times, and takes no more room for that.
fn Scene.expect_one_exchange_on_record(edit self, newest: Handle) {
  expect [ann, bo].map(mod => @count(mod)) == [3, 2]
  expect @rest_of_history(ann, newest) == "sent by Ann to Bo, sent by Bo to Ann"
  _ = @kernel.unload(bo)
  expect not @kernel.holds(ann, newest)
}

test "a mod that closes a handle only after it has come back needs no cleanup" {
  set_time_limit(120s)
  var scene = Scene.new(3), newest = scene.grant_farm(ann)
  for mod in [ann, bo] { scene.kernel.set_quota(mod, Quota { handles: 4 }) }
  for _ in 0..1_000_000 {
    returned = scene.give_away(scene.pass(newest, ann, bo), bo, ann)
    scene.kernel.close(ann, newest)
    newest = returned
  }

  scene.expect_one_exchange_on_record(newest)
}

test "a mod can lend a copy and revoke it in each of its turns with a plot" {
  var scene = Scene.new(3), newest = scene.grant_farm(ann)
  for mod in [ann, bo] { scene.kernel.set_quota(mod, Quota { handles: 5 }) }
  for _ in 0..100_000 {
    lent = scene.kernel.duplicate(ann, newest)
    _ = scene.pass(lent, ann, cy)
    _ = scene.kernel.revoke(ann, lent)
    newest = scene.give_away(scene.give_away(newest, ann, bo), bo, ann)
    _ = finish_cleanup(edit scene.kernel)
  }

  scene.expect_one_exchange_on_record(newest)
}

test "a mod can send a wrapper in each of its turns with a plot, and close the plot first" {
  var scene = Scene.new(3), newest = scene.grant_farm(ann)
  for mod in [ann, bo] { scene.kernel.set_quota(mod, Quota { handles: 5 }) }
  for _ in 0..100_000 {
    wrapper = scene.kernel.wrap(ann, newest, :read_write)
    scene.send(ann, "", [wrapper])
    for handle in [newest, wrapper] { scene.kernel.close(ann, handle) }
    newest = scene.give_away(scene.receive_handle(bo), bo, ann)
    _ = finish_cleanup(edit scene.kernel)
  }

  scene.expect_one_exchange_on_record(newest)
}

// Ann closes the farm and a line of a million copies of it. Bo is sent one from the last.
fn Scene.give_away_a_long_line(edit self) -> Handle {
  var newest = @grant_farm(ann)
  for _ in 0..1_000_000 {
    next = @kernel.duplicate(ann, newest)
    @kernel.close(ann, newest)
    newest = next
  }

  b = @pass(newest, ann, bo)
  @kernel.close(ann, newest)
  expect @count(ann) == 1_000_001
  b
}

test "cleanup forgets a line of a million closed copies, once the last has been sent on" {
  set_time_limit(120s)
  var scene = Scene.new(3)
  b = scene.give_away_a_long_line()
  expect finish_cleanup(edit scene.kernel, most_steps: 3_000_000) == []
  expect scene.count(ann) == 2
  expect scene.rest_of_history(bo, b) == "sent by Ann to Bo"

  _ = scene.kernel.unload(ann)
  expect not scene.kernel.holds(bo, b)
}

test "unloading a mod cuts off a line of its copies that cleanup has begun to forget" {
  set_time_limit(120s)
  var scene = Scene.new(3)
  b = scene.give_away_a_long_line()
  expect scene.kernel.clean_up(1000, _ => panic("nothing is destroyed")) == 1000
  _ = scene.kernel.unload(ann)
  expect not scene.kernel.holds(bo, b)

  expect finish_cleanup(edit scene.kernel, most_steps: 3_000_000) == []
  expect [ann, bo].map(mod => scene.count(mod)) == [0, 1]
}
