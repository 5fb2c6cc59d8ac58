// A handle that's closed after it was only sent on is forgotten.
import revocable { Area, Handle, Kernel, ModId, host }
import ./helpers { finish_cleanup }

// Three mods each have the host's channel, and Ann has `a`, which the host granted from `region`.
unique type Scene { kernel: Kernel, lines: List<Handle>, region: Handle, a: Handle }

const ann: ModId = 1
const bo: ModId = 2
const cy: ModId = 3

fn Scene.new() -> Scene {
  var kernel = Kernel.new(8, 8)
  line = kernel.create_channel(host)
  mods = ["Ann", "Bo", "Cy"].map(name => kernel.load(name))
  expect mods == [ann, bo, cy]
  lines = [line] + mods.map(mod => kernel.grant(line, mod))
  region = kernel.create_region(Area { x: 0, y: 0, width: 8, height: 8 })
  a = kernel.grant(region, ann)
  Scene { kernel, lines, region, a }
}

fn Scene.send(edit self, mod: ModId, handle: Handle) {
  @kernel.send(mod, @lines[Int(mod)], "", [handle])
}

fn Scene.receive(edit self, mod: ModId) -> Handle {
  message = @kernel.receive(mod, @lines[Int(mod)]) else panic("nothing was sent")
  message.handles[0] else panic("the handle didn't arrive")
}

fn Scene.pass(edit self, handle: Handle, giver: ModId, receiver: ModId) -> Handle {
  @send(giver, handle)
  @receive(receiver)
}

// The giver closes its handle before the receiver takes the message.
fn Scene.give_away(edit self, handle: Handle, giver: ModId, receiver: ModId) -> Handle {
  @send(giver, handle)
  @kernel.close(giver, handle)
  @receive(receiver)
}

fn Scene.count(self, mod: ModId) -> Size { @kernel.usage(mod).handles }

fn Scene.history(self, mod: ModId, handle: Handle) -> List<Text> {
  @kernel.history(mod, handle).map(passing => {
    (origin, receiver) = (passing.origin.name, @kernel.name(passing.receiver))
    if passing.origin is :sent | :granted and passing.giver is some(giver) {
      "{origin} by {@kernel.name(giver)} to {receiver}"
    } else {
      "{origin} by {receiver}"
    }
  })
}

// What follows the grant of `a`.
fn Scene.rest_of_history(self, mod: ModId, handle: Handle) -> Text {
  history = @history(mod, handle)
  expect history[..2] == ["created by host", "granted by host to Ann"]
  history[2..].join(", ")
}

test "a mod's first handle in a history stays, so unloading it takes back what it passed on" {
  var scene = Scene.new()
  first = scene.give_away(scene.a, ann, bo)
  second = scene.kernel.duplicate(bo, first)
  scene.send(bo, second)
  early = if each(true, false) { some(scene.receive(cy)) } else { none }
  for handle in [second, first] { scene.kernel.close(bo, handle) }
  last = early else scene.receive(cy)
  expect [ann, bo, cy].map(mod => scene.count(mod)) == [2, 2, 2]
  expect scene.rest_of_history(cy, last) == "sent by Ann to Bo, sent by Bo to Cy"

  _ = scene.kernel.unload(each(ann, bo))
  expect not scene.kernel.holds(cy, last)
  _ = finish_cleanup(edit scene.kernel)
  expect not scene.kernel.holds(cy, last) and scene.count(cy) == 1
}

test "a handle in a message counts against its sender, and goes with it, whoever is now its giver" {
  var scene = Scene.new()
  returned = scene.pass(scene.pass(scene.a, ann, bo), bo, ann)
  scene.send(ann, returned)
  scene.kernel.close(ann, returned)
  expect [ann, bo].map(mod => scene.count(mod)) == [3, 2]

  if each(true, false) {
    last = scene.receive(cy)
    expect scene.rest_of_history(cy, last) == "sent by Ann to Bo, sent by Bo to Cy"
    expect [ann, bo, cy].map(mod => scene.count(mod)) == [2, 2, 2]
    _ = scene.kernel.unload(ann)
    expect not scene.kernel.holds(cy, last)
  } else {
    _ = scene.kernel.unload(ann)
    expect scene.kernel.receive(cy, scene.lines[Int(cy)])?.handles == [none]
  }
}
