// The scene that most tests start from: some mods, which pass handles over one shared channel.
import revocable { Handle, Kernel, Message, ModId, host }
import ./helpers { check, farm, small_kernel }

// The first three mods of a scene.
pub const ann: ModId = 1
pub const bo: ModId = 2
pub const cy: ModId = 3

const names: List<Text> = ["Ann", "Bo", "Cy"]

pub unique type Scene { pub kernel: Kernel, pub readonly mods: List<ModId>, lines: List<Handle> }

// The host makes the channel, and each mod starts with just a handle to that.
pub fn Scene.new(mod_count: Size) -> Scene {
  var kernel = small_kernel()
  line = kernel.create_channel(host)
  var scene = Scene { kernel, mods: [], lines: [line] }
  for _ in 0..mod_count { _ = scene.load() }
  scene
}

pub fn Scene.load(edit self) -> ModId {
  mod = @kernel.load(names.get(@mods.size) else "mod")
  check(Int(mod) == @lines.size, "a scene's mods are numbered from 1")
  @mods.push(mod)
  @lines.push(@kernel.grant(@line(host), mod))
  mod
}

// The handle that a mod, or the host, has to the shared channel.
pub fn Scene.line(self, mod: ModId) -> Handle { @lines[Int(mod)] }

// The host makes a region for the farm, and keeps its own handle to it.
pub fn Scene.grant_farm(edit self, mod: ModId) -> Handle {
  region = @kernel.create_region(farm)
  @kernel.grant(region, mod)
}

pub fn Scene.send(edit self, mod: ModId, body: [u8], handles: [Handle]) {
  @kernel.send(mod, @line(mod), body, handles)
}

pub fn Scene.receive(edit self, mod: ModId) -> Message? { @kernel.receive(mod, @line(mod)) }

// Returns the first handle in the next message.
pub fn Scene.receive_handle(edit self, mod: ModId) -> Handle {
  message = @receive(mod) else panic("nothing was sent")
  message.handles[0] else panic("the handle didn't arrive")
}

pub fn Scene.pass(edit self, handle: Handle, giver: ModId, receiver: ModId) -> Handle {
  @send(giver, "", [handle])
  @receive_handle(receiver)
}

// The giver closes its handle before the receiver takes the message.
pub fn Scene.give_away(edit self, handle: Handle, giver: ModId, receiver: ModId) -> Handle {
  @send(giver, "", [handle])
  @kernel.close(giver, handle)
  @receive_handle(receiver)
}

// How many handles count against the mod.
pub fn Scene.count(self, mod: ModId) -> Size { @kernel.usage(mod).handles }
