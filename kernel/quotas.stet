// What each mod uses of the kernel's memory.
import ./tree { ModId }

// A handle counts against its holder, or its sender while it's in a message, for as long as the
// kernel has a record of it. An object counts against its maker until it's reported destroyed, and
// a message against its sender until it's received or wholly discarded.
pub data Usage { handles: Size = 0, objects: Size = 0, mail: Size = 0 }

pub const one_handle = Usage { handles: 1 }
pub const one_object = Usage { objects: 1 }

// What a message adds to its sender's mail.
pub fn postage(body_size: Size, handle_count: Size) -> Size { body_size + 64 + 64 * handle_count }

type Account { usage: Usage = Usage {}, peak: Usage = Usage {} }

// An account for the host and for each mod that has ever been loaded.
pub type Ledger { accounts: List<Account> = [] }

pub fn Ledger.new() -> Ledger { Ledger {} }

pub fn Ledger.open_account(edit self, mod: ModId) {
  require Int(mod) == @accounts.size

  @accounts.push(Account {})
}

pub fn Ledger.usage(self, mod: ModId) -> Usage { @accounts[Int(mod)].usage }
pub fn Ledger.peak(self, mod: ModId) -> Usage { @accounts[Int(mod)].peak }

// A peak is of the usage between calls, so no call may charge a mod and then refund it.
pub fn Ledger.charge(edit self, mod: ModId, cost: Usage) {
  edit account = @accounts[Int(mod)]
  account.usage.handles += cost.handles
  account.usage.objects += cost.objects
  account.usage.mail += cost.mail
  account.peak.handles = max(account.peak.handles, account.usage.handles)
  account.peak.objects = max(account.peak.objects, account.usage.objects)
  account.peak.mail = max(account.peak.mail, account.usage.mail)
}

pub fn Ledger.refund(edit self, mod: ModId, cost: Usage) {
  edit usage = @accounts[Int(mod)].usage
  usage.handles -= cost.handles
  usage.objects -= cost.objects
  usage.mail -= cost.mail
}
