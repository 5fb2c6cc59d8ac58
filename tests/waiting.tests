// When a waiting mod wakes. That depends on its own handles, and not on who acted before it.
import revocable { Handle, Kernel, ModId, Mods, Next, Refusal, Task, host }
import ./helpers { idle_frame, small_kernel }
import ./scene { Scene, ann, bo }

type Listeners { bo_line: Handle, awaited: List<Handle>, ran: List<ModId> = [] }

Listeners is Mods {
  fn take_turn(edit self, edit task: any Task) -> Next fails Refusal {
    @ran.push(task.id())
    if task.id() == ann { return :finished }
    _ = task.receive(@bo_line)
    :wait_for(@awaited)
  }
}

// Runs a frame in which Ann finishes, and Bo reads one message and waits. Returns who had a turn.
fn listen(edit scene: Scene, awaited: [Handle]) -> List<ModId> {
  var mods = Listeners { bo_line: scene.line(bo), awaited }
  expect scene.kernel.run_frame(edit mods) == []
  mods.ran
}

test "a waiting mod gets a turn for each message, and a finished one gets none" {
  var scene = Scene.new(2)
  expect listen(edit scene, [scene.line(bo)]) == [ann, bo]
  expect listen(edit scene, [scene.line(bo)]) == []

  for _ in 0..2 { scene.send(ann, "", []) }
  for _ in 0..2 { expect listen(edit scene, [scene.line(bo)]) == [bo] }

  expect listen(edit scene, [scene.line(bo)]) == []
}

test "a mod is woken when a handle that it's waiting for is revoked" {
  var scene = Scene.new(2)
  line = scene.kernel.create_channel(host)
  awaited = [scene.line(bo), scene.kernel.grant(line, bo)]
  _ = listen(edit scene, awaited)
  expect listen(edit scene, awaited) == []

  _ = scene.kernel.revoke(host, line)
  expect listen(edit scene, awaited) == [bo]
}

test "waiting can't show whether a channel has messages without the right to read" {
  var scene = Scene.new(2)
  write_end = scene.kernel.wrap(bo, scene.line(bo), :write_only)
  _ = listen(edit scene, [write_end])
  expect listen(edit scene, [write_end]) == [bo]
}

test "a waiting mod isn't woken by another's turn" {
  var scene = Scene.new(2)
  line = scene.kernel.create_channel(bo)
  turns = List.filled_by(5, _ => idle_frame(edit scene.kernel, [(bo, :wait_for([line]))]))
  expect turns == [[ann, bo], [ann], [ann], [ann], [ann]]
}

test "a mod that waits for an empty list gets no more turns, and keeps its handles" {
  var scene = Scene.new(2)
  expect idle_frame(edit scene.kernel, [(bo, :wait_for([]))]) == [ann, bo]
  expect idle_frame(edit scene.kernel) == [ann]

  scene.send(host, "hello", [])
  for _ in 0..9 { expect idle_frame(edit scene.kernel) == [ann] }
  expect scene.receive(bo)?.body == "hello".bytes
}

// There are three mods and three channels, and each mod has a handle to each channel.
type Index = Int where 0 <= it < 3
data Line { holder: Index, channel: Index }

type Wish = next_frame | wait_for_own(Index) | wait_for(Line, Line) | finished
data Plan { send_to: Index?, receive_from: Index?, wish: Wish }

// Before each frame, the game makes a call as one of the mods, or as the host.
data Frame { last_caller: Index?, plans: [Plan; 3] }

type Crowd {
  mods: List<ModId>,
  handles: List<List<Handle>>,
  plans: List<Plan> = [],
  turns: List<ModId> = [],
}

Crowd is Mods {
  fn take_turn(edit self, edit task: any Task) -> Next fails Refusal {
    @turns.push(task.id())
    me = @mods.find(task.id()) else panic("only a mod gets a turn")
    Plan { send_to, receive_from, wish } = @plans[me]
    if send_to is some(channel) { task.send(@handles[me][channel], "", []) }
    if receive_from is some(channel) { _ = task.receive(@handles[me][channel]) }
    match wish {
      :next_frame => :next_frame
      :wait_for_own(channel) => :wait_for([@handles[me][channel]])
      :wait_for(a, b) => :wait_for([a, b].map(line => @handles[line.holder][line.channel]))
      :finished => :finished
    }
  }
}

fn load_crowd(edit kernel: Kernel) -> Crowd {
  mods = List.filled_by(3, _ => kernel.load("mod"))
  channels = List.filled_by(3, _ => kernel.create_channel(host))
  Crowd { mods, handles: mods.map(mod => channels.map(channel => kernel.grant(channel, mod))) }
}

// Another mod's handle would be refused, so it doesn't keep this one waiting.
fn is_due(mod: Int, wish: Wish, unread: [Int]) -> Bool {
  match wish {
    :next_frame => true
    :wait_for_own(channel) => unread[channel] > 0
    :wait_for(a, b) => [a, b].any(line => line.holder != mod or unread[line.channel] > 0)
    :finished => false
  }
}

test "a mod gets a turn just when it's ready, whatever the others do" (frames: List<Frame>) {
  var kernel = small_kernel(), wishes = [Wish.next_frame; 3], unread = [0; 3]
  var crowd = load_crowd(edit kernel)
  for Frame { last_caller, plans } in frames {
    var expected = List<ModId>()
    for mod, plan in plans {
      if not is_due(mod, wishes[mod], unread) { continue }
      expected.push(crowd.mods[mod])
      if plan.send_to is some(channel) { unread[channel] += 1 }
      if plan.receive_from is some(channel) and unread[channel] > 0 { unread[channel] -= 1 }
      wishes[mod] = plan.wish
    }

    _ = kernel.create_channel(last_caller.map(mod => crowd.mods[mod]) else host)
    crowd.plans = plans.list()
    crowd.turns.clear()
    expect kernel.run_frame(edit crowd) == []
    expect crowd.turns == expected
  }
}
