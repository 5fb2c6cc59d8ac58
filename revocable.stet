// A capability kernel for game mods. Mods reach timers, channels and regions of the world only
// through handles, and the kernel records who passed each handle to whom. Revoking a handle, or
// unloading a mod, cuts off all that descends from it at once, and leaves the cleanup to small
// steps that the game takes when it has time.
//
// The game's calls are Kernel's methods, and a mod's are Task's.

pub module

import ./kernel/access
import ./kernel/channels
import ./kernel/core
import ./kernel/objects
import ./kernel/quotas
import ./kernel/task
import ./kernel/timers
import ./kernel/tree

pub type Kernel = core.Kernel
pub trait Mods = core.Mods
pub trait Job = core.Job
pub trait Task = task.Task

// Don't add an alias for Core. Code that's lent one by its own type can swap it into a kernel of
// its own, where it's the host. With no alias, the compiler refuses any public call that would lend
// one.

pub type Refusal = access.Refusal

pub type Next = core.Next
pub type Fault = core.Fault

pub type ModId = tree.ModId

// The game's own table, where regions start. It can't be unloaded.
pub const host: ModId = tree.host

// Names an entry in one mod's table, and means nothing in another's. Use it only with the kernel
// that it came from.
pub type Handle = core.Handle
pub type HandleInfo = task.HandleInfo
pub type Rights = access.Rights
pub type Area = access.Area
pub type Message = channels.Message
pub type Schedule = timers.Schedule
pub type Passing = tree.Passing
pub type Origin = tree.Origin
pub type Revocation = tree.Revocation

pub type Usage = quotas.Usage
pub type Quota = quotas.Quota
pub type Resource = access.Resource

pub type ObjectId = objects.ObjectId
pub type Kind = objects.Kind
pub type Destroyed = objects.Destroyed
