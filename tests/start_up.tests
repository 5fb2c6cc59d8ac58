import revocable { Area, Handle, Job, Kernel, ModId, Refusal, Task, host }
import ./helpers { idle_frame }

const world = Area { x: 0, y: 0, width: 64, height: 64 }

// The host can read the whole world, and Ann has a corner of it.
unique type Game { kernel: Kernel, ann: ModId, bo: ModId, screen: Handle, plot: Handle }

fn new_game() -> Game {
  var kernel = Kernel.new(world.width, world.height)
  (ann, bo) = (kernel.load("ann"), kernel.load("bo"))
  screen = kernel.create_region(world)
  plot = kernel.grant(kernel.create_region(Area { ..world, width: 8, height: 8 }), ann)
  Game { kernel, ann, bo, screen, plot }
}

fn Game.cell(edit self, x: Int, y: Int) -> u32 { @kernel.read_cell(host, @screen, x, y) }

// Writes 7 to each of the cells, and returns a new timer.
type StartUp { plot: Handle, cells: List<(Int, Int)>, ran: List<ModId> = [] }

StartUp is Job {
  fn run(edit self, edit task: any Task) -> Handle fails Refusal {
    @ran.push(task.id())
    for (x, y) in @cells { task.write_cell(@plot, x, y, 7) }
    task.create_timer(:repeating(1))
  }
}

test "start-up code runs as its own mod, before any frame" {
  var game = new_game()
  var start_up = StartUp { plot: game.plot, cells: [(1, 1)] }
  timer = game.kernel.run_as(game.ann, edit start_up)
  expect start_up.ran == [game.ann] and game.cell(1, 1) == 7
  expect game.kernel.table(game.ann) == [timer, game.plot]
  expect game.kernel.take_ticks(game.ann, timer) == 0

  expect idle_frame(edit game.kernel) == [game.ann, game.bo]
  expect game.kernel.take_ticks(game.ann, timer) == 1
}

test "a refusal in start-up code goes to the game, and the mod still gets its turn" {
  var game = new_game()
  var start_up = StartUp { plot: game.plot, cells: [(1, 1), (8, 0)] }
  expect game.kernel.run_as(game.ann, edit start_up) fails :out_of_bounds
  expect game.cell(1, 1) == 7 and game.cell(8, 0) == 0
  expect idle_frame(edit game.kernel) == [game.ann, game.bo]
}

test "an unloaded mod's start-up code doesn't run" {
  var game = new_game()
  var start_up = StartUp { plot: game.plot, cells: [(1, 1)] }
  _ = game.kernel.unload(game.ann)
  expect game.kernel.run_as(game.ann, edit start_up) fails :not_loaded
  expect start_up.ran == [] and game.cell(1, 1) == 0
}

test "start-up code can't use the handle of another mod, or of the host" {
  var game = new_game()
  var start_up = StartUp { plot: each(game.plot, game.screen), cells: [(1, 1)] }
  expect game.kernel.run_as(game.bo, edit start_up) fails :not_held
  expect game.cell(1, 1) == 0
}

type BadSettings {}
type Misconfigured {}

Misconfigured is Job {
  fn run(edit self, edit _task: any Task) fails BadSettings { fail BadSettings {} }
}

test "start-up code can fail in its own way" {
  var game = new_game(), start_up = Misconfigured {}
  expect game.kernel.run_as(game.ann, edit start_up) fails BadSettings {}
}
