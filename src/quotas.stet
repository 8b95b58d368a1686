// What each address has added in the last hour. Anyone can make up tokens, so this slows down one
// address that would fill the disk or sway the counts.
import rate_limit { Window, WindowLimit }
import server/store
import ./projects
import ./refusal { Refusal }

// The most that one report costs, which is a new project with all the uses that it may have.
pub const max_cost = 1 + projects.max_uses

// How much one address may add in an hour. The largest report has to fit.
pub type Quota = Int where max_cost <= it <= 1_000_000_000

// The hour is kept to the second.
fn limit_of(quota: Quota) -> WindowLimit { WindowLimit { n: quota, per: 1h, exact: 3_600 } }

data Account { spent: Window, last_paid: MonotonicTime }
data AccountIndexes { last_paid: store.Index<Int> }

AccountIndexes is store.Indexes<u64, Account> {
  fn add_keys(edit self, _address: u64, account: Account) {
    @last_paid.add((account.last_paid - MonotonicTime.distant_past()).ms())
  }
}

// These are part of the store, so that a payment is undone with the change that it paid for. But
// addresses are only kept in memory, and never with a project.
pub type Quotas {
  accounts: store.Table<u64, Account, store.Unsaved, AccountIndexes> = store.Table(),
}

pub Quotas is store.Tables

pub fn Quotas.new() -> Quotas { Quotas {} }

pub fn Quotas.charge(edit self, address: u64, cost: Size, quota: Quota, now: MonotonicTime) {
  claim if cost == 0 { succeeds and identical(self, old self) }

  if cost == 0 { return }
  limit = limit_of(quota)
  var spent = @accounts.get(address)?.spent else Window.new()
  decision = spent.try_take_many(limit, now, cost) catch _ { panic("any report fits any quota") }
  if decision is not :allowed { fail Refusal.over_quota }
  @accounts.put(address, Account { spent, last_paid: now })

  // A payment adds one account at most, so forgetting two keeps idle ones from piling up.
  for _ in 0..2 {
    oldest = @accounts.all_by(it => it.last_paid).first() else return
    if not oldest.read(account => account.spent.is_idle(limit, now)) { return }
    @accounts.remove(oldest.key())
  }
}
