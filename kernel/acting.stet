// How the game acts as a mod, or as the host, outside a frame.
part of core

// Code that the game runs outside a frame, such as a mod's start-up code. It's a trait for the same
// reason that Mods is.
pub trait Job {
  type Result
  type Failure
  run(edit self, edit task: any Task) -> Self.Result fails Self.Failure
}

// Runs the job at once, with the mod's Task. If it fails, it keeps what it had done. This isn't a
// turn, so no timer advances, and the mod's next turn comes when it would have.
pub fn Kernel.run_as<J: Job>(edit self, mod: ModId, edit job: J) -> J.Result
    fails Refusal | J.Failure {
  job.run(edit @task(mod))
}
