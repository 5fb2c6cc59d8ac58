// What each mod uses of the kernel's memory, and how much it may.
import ./access { Refusal }
import ./tree { ModId }

// A handle counts against its holder, or its sender while it's in a message, for as long as the
// kernel has a record of it. An object counts against its maker until it's reported destroyed, and
// a message against its sender until it's received or wholly discarded.
pub data Usage { handles: Size = 0, objects: Size = 0, mail: Size = 0 }

type Limit = Int where it >= 0

// A limit on each count of a mod's usage, or none for no limit.
pub data Quota { handles: Limit? = none, objects: Limit? = none, mail: Limit? = none }

pub const one_handle = Usage { handles: 1 }
pub const one_object = Usage { objects: 1 }

// What a message adds to its sender's mail.
pub fn postage(body_size: Size, handle_count: Size) -> Size { body_size + 64 + 64 * handle_count }

type Account { usage: Usage = Usage {}, peak: Usage = Usage {}, quota: Quota = Quota {} }

// An account for the host and for each mod that has ever been loaded.
pub type Ledger { accounts: List<Account> = [] }

pub fn Ledger.new() -> Ledger { Ledger {} }

pub fn Ledger.open_account(edit self, mod: ModId) {
  require Int(mod) == @accounts.size

  @accounts.push(Account {})
}

pub fn Ledger.usage(self, mod: ModId) -> Usage { @accounts[Int(mod)].usage }
pub fn Ledger.peak(self, mod: ModId) -> Usage { @accounts[Int(mod)].peak }
pub fn Ledger.quota(self, mod: ModId) -> Quota { @accounts[Int(mod)].quota }

pub fn Ledger.set_quota(edit self, mod: ModId, quota: Quota) { @accounts[Int(mod)].quota = quota }

// Refuses a cost that the mod has no room for.
pub fn Ledger.check(self, mod: ModId, cost: Usage) fails Refusal {
  Account { usage, quota, .. } = @accounts[Int(mod)]
  if not fits(usage.handles, cost.handles, quota.handles) { fail :over_quota(:handles) }
  if not fits(usage.objects, cost.objects, quota.objects) { fail :over_quota(:objects) }
  if not fits(usage.mail, cost.mail, quota.mail) { fail :over_quota(:mail) }
}

// A count may already be above a limit that was lowered, which only stops it from rising.
fn fits(used: Size, added: Size, limit: Limit?) -> Bool {
  most = limit else return true
  added == 0 or used + added <= most
}

// A peak is of the usage between calls, so no call may charge a mod and then refund it.
pub fn Ledger.charge(edit self, mod: ModId, cost: Usage) fails Refusal {
  @check(mod, cost)
  edit account = @accounts[Int(mod)]
  account.usage.handles += cost.handles
  account.usage.objects += cost.objects
  account.usage.mail += cost.mail
  account.peak.handles = max(account.peak.handles, account.usage.handles)
  account.peak.objects = max(account.peak.objects, account.usage.objects)
  account.peak.mail = max(account.peak.mail, account.usage.mail)
}

pub fn Ledger.refund(edit self, mod: ModId, cost: Usage) {
  edit usage = @accounts[Int(mod)].usage
  usage.handles -= cost.handles
  usage.objects -= cost.objects
  usage.mail -= cost.mail
}

// The kernel's claims are written in terms of these definitions, which don't exist at run time.

pub spec fn Ledger.used(self, mod: ModId) -> Usage { @accounts.get(Int(mod))?.usage else Usage {} }

pub spec fn Ledger.limits(self, mod: ModId) -> Quota {
  @accounts.get(Int(mod))?.quota else Quota {}
}

// Whether the mod's counts can rise by these amounts.
pub spec fn Ledger.has_room(self, mod: ModId, handles: Int, objects: Int, mail: Int) -> Bool {
  (used, limits) = (@used(mod), @limits(mod))
  may_become(used.handles, used.handles + handles, limits.handles)
    and may_become(used.objects, used.objects + objects, limits.objects)
    and may_become(used.mail, used.mail + mail, limits.mail)
}

spec fn may_become(before: Int, after: Int, limit: Limit?) -> Bool {
  not (after > before and limit is some(most) and after > most)
}
