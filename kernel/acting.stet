// How the game acts as a mod, or as the host, outside a frame.
part of core

// Code that the game runs outside a frame, such as a mod's start-up code. It's a trait for the same
// reason that Mods is.
pub trait Job {
  type Result
  type Failure
  run(edit self, edit task: any Task) -> Self.Result fails Self.Failure
}

// Runs the job at once, with the mod's Task. If it fails, it keeps what it had done. This isn't a
// turn, so no timer advances, and the mod's next turn comes when it would have.
pub fn Kernel.run_as<J: Job>(edit self, mod: ModId, edit job: J) -> J.Result
    fails Refusal | J.Failure {
  job.run(edit @task(mod))
}

// Each of the rest makes one of a Task's calls as the mod, or fails with :not_loaded.

pub fn Kernel.holds(edit self, mod: ModId, handle: Handle) -> Bool fails Refusal {
  @task(mod).holds(handle)
}

pub fn Kernel.inspect(edit self, mod: ModId, handle: Handle) -> HandleInfo fails Refusal {
  @task(mod).inspect(handle)
}

pub fn Kernel.duplicate(edit self, mod: ModId, handle: Handle) -> Handle fails Refusal {
  @task(mod).duplicate(handle)
}

pub fn Kernel.wrap(edit self, mod: ModId, handle: Handle, rights: Rights) -> Handle fails Refusal {
  @task(mod).wrap(handle, rights)
}

pub fn Kernel.wrap_region(
  edit self,
  mod: ModId,
  region: Handle,
  rights: Rights,
  area: Area,
) -> Handle fails Refusal {
  @task(mod).wrap_region(region, rights, area)
}

pub fn Kernel.close(edit self, mod: ModId, handle: Handle) fails Refusal {
  @task(mod).close(handle)
}

pub fn Kernel.revoke(edit self, mod: ModId, handle: Handle) -> Revocation fails Refusal {
  @task(mod).revoke(handle)
}

pub fn Kernel.create_timer(edit self, mod: ModId, schedule: Schedule) -> Handle fails Refusal {
  @task(mod).create_timer(schedule)
}

pub fn Kernel.set_timer(edit self, mod: ModId, timer: Handle, schedule: Schedule) fails Refusal {
  @task(mod).set_timer(timer, schedule)
}

pub fn Kernel.take_ticks(edit self, mod: ModId, timer: Handle) -> Int fails Refusal {
  @task(mod).take_ticks(timer)
}

pub fn Kernel.create_channel(edit self, mod: ModId) -> Handle fails Refusal {
  @task(mod).create_channel()
}

pub fn Kernel.send(edit self, mod: ModId, channel: Handle, body: [u8], handles: [Handle])
    fails Refusal {
  @task(mod).send(channel, body, handles)
}

pub fn Kernel.receive(edit self, mod: ModId, channel: Handle) -> Message? fails Refusal {
  @task(mod).receive(channel)
}

pub fn Kernel.read_cell(edit self, mod: ModId, region: Handle, x: Int, y: Int) -> u32
    fails Refusal {
  @task(mod).read_cell(region, x, y)
}

pub fn Kernel.write_cell(edit self, mod: ModId, region: Handle, x: Int, y: Int, value: u32)
    fails Refusal {
  @task(mod).write_cell(region, x, y, value)
}
