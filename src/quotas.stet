// What a report costs, and what each address has spent in the last hour. Anyone can make up tokens,
// so this slows down one address that would fill the disk or sway the counts.
import rate_limit { Window, WindowLimit }
import server/store
import ./builds { Build }
import ./catalog { Catalog }
import ./projects { Day, Project }
import ./refusal { Refusal }

// ## What a report costs

// The most that one report costs, which is a new project with all the uses that it may have.
const max_cost = 1 + projects.max_uses

// Returns a build's cost in quota, which is one for a new project, and one for each use or skipped
// feature that it adds to its configuration. If it adds none, a newer compiler or an automated
// build to remember costs one, except on the day's first build, which is written anyway.
// `project` is none for a new one.
pub fn cost_of(project: Project?, build: Build, today: Day, catalog: Catalog) -> Size {
  // The largest report fits any quota.
  claim result <= 2_001

  known = project else return min(1 + build.uses.size + build.skipped.features.size, max_cost)
  new_uses = build.uses.count(use => not known.holders_of(use).has(build.header.configuration))
  additions = new_uses + known.skipped_added_by(build, catalog)
  if additions > 0 or known.last_built < today { return min(additions, max_cost) }

  Int(known.has_older_compiler_than(build) or known.needs_to_remember(build))
}

// ## What each address has spent

// How much one address may add in an hour. The largest report has to fit.
pub type Quota = Int where max_cost <= it <= 1_000_000_000

// The hour is kept to the second.
fn limit_of(quota: Quota) -> WindowLimit { WindowLimit { n: quota, per: 1h, exact: 3_600 } }

data Account { spent: Window, last_paid: MonotonicTime }
data AccountIndexes { last_paid: store.Index<Int> }

AccountIndexes is store.Indexes<u64, Account> {
  fn add_keys(edit self, _address: u64, account: Account) {
    @last_paid.add((account.last_paid - MonotonicTime.distant_past()).ms())
  }
}

// These are part of the store, so that a payment is undone with the change that it paid for. But
// addresses are only kept in memory, and never with a project.
pub type Quotas {
  accounts: store.Table<u64, Account, store.Unsaved, AccountIndexes> = store.Table(),
}

pub Quotas is store.Tables

pub fn Quotas.new() -> Quotas { Quotas {} }

pub fn Quotas.charge(edit self, address: u64, cost: Size, quota: Quota, now: MonotonicTime) {
  claim if cost == 0 { succeeds and identical(self, old self) }

  if cost == 0 { return }
  limit = limit_of(quota)
  var spent = @accounts.get(address)?.spent else Window.new()
  decision = spent.try_take_many(limit, now, cost) catch _ { panic("any report fits any quota") }
  if decision is not :allowed { fail Refusal.over_quota }
  @accounts.put(address, Account { spent, last_paid: now })

  // A payment adds one account at most, so forgetting two keeps idle ones from piling up.
  for _ in 0..2 {
    oldest = @accounts.all_by(it => it.last_paid).first() else return
    if not oldest.read(account => account.spent.is_idle(limit, now)) { return }
    @accounts.remove(oldest.key())
  }
}

// ## Proofs about the cost

// A report that would leave its project as it is costs nothing.
pub proof fn only_changes_cost(project: Project, build: Build, today: Day, catalog: Catalog) {
  claim if project.after(build, today, catalog) == project {
    cost_of(project, build, today, catalog) == 0
  }

  prove if project.after(build, today, catalog) returns merged and merged == project {
    every use in build.uses { project.holders_of(use).has(build.header.configuration) }
  } by {
    prove every use in build.uses {
      project.after(build, today, catalog).holders_of(use).has(build.header.configuration)
    }
  }

  prove if project.after(build, today, catalog) == project { not project.needs_to_remember(build) }
  prove if project.after(build, today, catalog) == project {
    not project.has_older_compiler_than(build)
  }

  prove if project.after(build, today, catalog) == project {
    project.skipped_added_by(build, catalog) == 0
  }
}

// Any change rewrites a project's whole row, so a stranger mustn't be able to repeat one for free.
// A free one moves a date forward, which it can do once a day, or drops something that was paid
// for.
pub proof fn free_writes_run_out(project: Project, build: Build, today: Day, catalog: Catalog) {
  require cost_of(project, build, today, catalog) == 0

  claim if project.after(build, today, catalog) returns merged and merged != project {
    project.has_all_uses_of(merged)
      and project.skipped.has_all_of(merged.skipped)
      and (not merged.has_all_uses_of(project)
        or not merged.skipped.has_all_of(project.skipped)
        or merged.last_built > project.last_built
        or merged.last_active > project.last_active)
  }
}
