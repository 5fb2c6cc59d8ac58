// A farming mod hires a sprinkler mod, and lends it a part of its field. When the curator unloads
// the farm, the sprinkler loses that part, but keeps the garden that the game gave it.
import revocable { Area, Handle, Job, Kernel, ModId, Mods, Next, Refusal, Task, host }

const world = Area { x: 0, y: 0, width: 12, height: 1 }

type Farm { field: Handle, outbox: Handle }

// Lends out half of the field, and then closes its own handles, as if to cover its tracks.
fn Farm.run(self, edit task: any Task) -> Next {
  beds = task.wrap_region(@field, :write_only, Area { x: 0, y: 0, width: 4, height: 1 })
  task.send(@outbox, "please water this", [beds])
  task.close(beds)
  task.close(@field)
  :finished
}

type Sprinkler { inbox: Handle, timer: Handle, plots: List<Handle> }

// The sprinkler's start-up code, which is given its first handles.
type Installer { inbox: Handle, garden: Handle }

Installer is Job {
  fn run(edit self, edit task: any Task) -> Sprinkler fails Refusal {
    Sprinkler { inbox: @inbox, timer: task.create_timer(:repeating(1)), plots: [@garden] }
  }
}

// Takes on the plots that it's sent, and waters them all at each tick.
fn Sprinkler.run(edit self, edit task: any Task, water: u32) -> Next {
  while task.receive(@inbox) is some(message) {
    @plots.extend(message.handles.filter_map(plot => plot))
  }

  @plots.retain(plot => task.holds(plot))
  if task.take_ticks(@timer) > 0 {
    for plot in @plots {
      area = task.inspect(plot).area else continue
      for x in area.x..area.x + area.width { task.write_cell(plot, x, area.y, water) }
    }
  }

  :wait_for([@inbox, @timer])
}

type Pack { farm_id: ModId, farm: Farm, sprinkler: Sprinkler, frame: u32 = 0 }

Pack is Mods {
  fn take_turn(edit self, edit task: any Task) -> Next fails Refusal {
    if task.id() == @farm_id { @farm.run(edit task) } else { @sprinkler.run(edit task, @frame) }
  }
}

fn print_histories(kernel: Kernel, mod: ModId, handles: [Handle]) {
  for handle in handles {
    steps =
      kernel.history(mod, handle).map(step => "{step.origin.name} ({kernel.name(step.receiver)})")
    Console.print("  {kernel.name(mod)} has a plot: {steps.join(", ")}")
  }
}

fn main() {
  var kernel = Kernel.new(world.width, world.height)
  farm_id = kernel.load("farm")
  sprinkler_id = kernel.load("sprinkler")

  // The game sets up each mod's first handles. It closes its own for the field, so the field lasts
  // only as long as some mod can reach it.
  screen = kernel.create_region(world)
  field = kernel.create_region(Area { ..world, width: 8 })
  garden = kernel.create_region(Area { ..world, x: 9, width: 3 })
  line = kernel.create_channel(host)
  farm = Farm { field: kernel.grant(field, farm_id), outbox: kernel.grant(line, farm_id) }
  var installer = Installer {
    inbox: kernel.grant(line, sprinkler_id),
    garden: kernel.grant(garden, sprinkler_id),
  }

  sprinkler = kernel.run_as(sprinkler_id, edit installer)
  kernel.close(host, field)

  var pack = Pack { farm_id, farm, sprinkler }
  for frame in u32(1)..=4 {
    if frame == 3 {
      print_histories(kernel, sprinkler_id, pack.sprinkler.plots)
      Console.print("  the curator unloads the farm")
      _ = kernel.unload(farm_id)
    }

    pack.frame = frame
    for fault in kernel.run_frame(edit pack) {
      Console.print("  {kernel.name(fault.mod)} failed: {fault.refusal}")
    }

    var row = ""
    for x in 0..world.width { row.add("{kernel.read_cell(host, screen, x, 0)}") }
    Console.print("frame {frame}: {row}")

    // However much there is to clean up, a frame does only this much of it.
    _ = kernel.clean_up(1000, destroyed => Console.print("  a {destroyed.kind.name} is destroyed"))
  }
}
