// Groups the active projects by the libraries that they wait for, before a set of removals.
import ./catalog { FeatureId, Removals }
import ./names { Library }
import ./projects { Day, Project }
import ./scope { Scope }
import ./state { ProjectId, Projects }
import ./uses { Use }

// Libraries that all have to be fixed before a project builds again, in the order of their names.
pub type Group = List<Library>

// A number of projects. A fix `frees` the fully known ones, and only `may_free` the rest, since
// they may have other uses.
pub data Tally { fully_known: Size = 0, partly_known: Size = 0 }

pub fn Tally.total(self) -> Size { @fully_known + @partly_known }

pub fn Tally.add(edit self, other: Tally) {
  @fully_known += other.fully_known
  @partly_known += other.partly_known
}

// Claims use `in_full` to say the same of each kind of project.
pub spec fn Tally.part(self, in_full: Bool) -> Size {
  if in_full { @fully_known } else { @partly_known }
}

// What stands in the way of the active projects that only their libraries would break.
pub data Backlog {
  waiting: Map<Group, Tally> = Map(),  // How many projects wait for exactly each group.
  features: Map<Library, List<FeatureId>> = Map(),  // What each library has to stop using.
}

// Whether the removals would break a project, even with these libraries fixed.
pub spec fn breaks(
  project: Project,
  scope: Scope,
  removals: Removals,
  fixed: SpecSet<Library>,
) -> Bool {
  any use in project.uses {
    is_removed(use, scope, removals)
      and not (use.source is :library(library) and fixed.has(library))
  }
}

spec fn own_code_breaks(project: Project, scope: Scope, removals: Removals) -> Bool {
  any use in project.uses { use.source is :own and is_removed(use, scope, removals) }
}

// Whether a project is active, and would break only in libraries that haven't been fixed.
pub spec fn waits(
  project: Project,
  scope: Scope,
  removals: Removals,
  today: Day,
  fixed: SpecSet<Library>,
) -> Bool {
  project.standing(today) is :active
    and breaks(project, scope, removals, fixed)
    and not own_code_breaks(project, scope, removals)
}

// The same, for just the projects that are known in full, or just those that aren't.
pub spec fn waits_as(
  project: Project,
  scope: Scope,
  removals: Removals,
  today: Day,
  fixed: SpecSet<Library>,
  in_full: Bool,
) -> Bool {
  waits(project, scope, removals, today, fixed)
    and project.is_fully_known(removals, scope.catalog) == in_full
}

// How many projects of one kind are in groups that still have a library to fix.
pub spec fn left_waiting<L: Key>(
  waiting: Map<List<L>, Tally>,
  fixed: SpecSet<L>,
  in_full: Bool,
) -> Int {
  waiting.entry_list()
    .sum(entry => if is_done(entry.key, fixed) { 0 } else { entry.value.part(in_full) })
}

pub spec fn is_done<L: Key>(group: [L], fixed: SpecSet<L>) -> Bool {
  every library in group { fixed.has(library) }
}

pub fn of(projects: Projects, scope: Scope, removals: Removals, today: Day) -> Backlog {
  // Whichever libraries get fixed, the groups say how many projects still wait.
  claim every in_full: Bool {
    every fixed: SpecSet<Library> {
      left_waiting(result.waiting, fixed, in_full)
        == projects.entries().count(row => waits_as(row.1, scope, removals, today, fixed, in_full))
    }
  }

  claim not result.waiting.has([])

  var found = Backlog {}
  spec var seen = SpecSet<ProjectId>()
  for next in projects.all() {
    invariant every id: ProjectId {
      _rest.rows_left().has(id) == (projects.row(id) is not none and not seen.has(id))
    }

    invariant every in_full: Bool {
      every fixed: SpecSet<Library> {
        left_waiting(found.waiting, fixed, in_full) == projects.entries()
          .count(row => seen.has(row.0) and waits_as(row.1, scope, removals, today, fixed, in_full))
      }
    }

    project = next.value()
    spec id = next.key()
    prove not seen.has(id) and identical(projects.row(id), some(project))
    prove every in_full: Bool {
      every fixed: SpecSet<Library> {
        projects.entries().count(
          row => seen.with_key(id).has(row.0)
            and waits_as(row.1, scope, removals, today, fixed, in_full)
        )
          == left_waiting(found.waiting, fixed, in_full)
            + Int(waits_as(project, scope, removals, today, fixed, in_full))
      }
    } by {
      count_one_more(
        projects,
        seen,
        id,
        project,
        it => waits_as(it, scope, removals, today, fixed, in_full),
      )
    }

    spec seen = seen.with_key(id)
    found.add(project, scope, removals, today)
  }

  prove every row in projects.entries() { seen.has(row.0) }
  found
}

proof fn count_one_more(
  projects: Projects,
  seen: SpecSet<ProjectId>,
  id: ProjectId,
  project: Project,
  counts: fn(Project) -> Bool,
) {
  require not seen.has(id) and identical(projects.row(id), some(project))

  claim projects.entries().count(row => seen.with_key(id).has(row.0) and counts(row.1))
    == projects.entries().count(row => seen.has(row.0) and counts(row.1)) + Int(counts(project))

  rows = projects.entries()
  if rows.find_where(row => row.0 == id) is some(at) {
    prove every i, row in rows { i == at or row.0 != id }
  }
}

fn Backlog.add(edit self, project: Project, scope: Scope, removals: Removals, today: Day) {
  claim every in_full: Bool {
    every fixed: SpecSet<Library> {
      left_waiting(@waiting, fixed, in_full)
        == left_waiting(old @waiting, fixed, in_full)
          + Int(waits_as(project, scope, removals, today, fixed, in_full))
    }
  }

  claim @waiting.has([]) == (old @waiting).has([])

  if project.standing(today) is not :active { return }
  libraries = blockers(project, scope, removals) else return
  if libraries.is_empty() { return }

  spec needed = libraries
  group = libraries.into_list().sorted()
  prove every library: Library { group.has(library) == needed.has(library) }

  one = if project.is_fully_known(removals, scope.catalog) {
    Tally { fully_known: 1 }
  } else {
    Tally { partly_known: 1 }
  }

  add_waiting(edit @waiting, group, one)
  for use in project.uses {
    id = scope.feature_of(use) else continue
    if use.source is :library(library) and removals.has(id) {
      @features.get_or_insert(library, []).push_unique(id)
    }
  }
}

pub fn add_waiting<L: Key + Copy + Owned>(
  edit waiting: Map<List<L>, Tally>,
  group: List<L>,
  count: Tally,
) {
  claim every in_full: Bool {
    every fixed: SpecSet<L> {
      left_waiting(waiting, fixed, in_full)
        == left_waiting(old waiting, fixed, in_full)
          + (if is_done(group, fixed) { 0 } else { count.part(in_full) })
    }
  }

  claim every key: List<L> { waiting.has(key) == (key == group or (old waiting).has(key)) }

  waiting.get_or_insert(group, Tally {}).add(count)
}

fn is_removed(use: Use, scope: Scope, removals: Removals) -> Bool {
  scope.feature_of(use) is some(id) and removals.has(id)
}

// Returns the libraries that a project waits for, or none if its own code would break anyway.
fn blockers(project: Project, scope: Scope, removals: Removals) -> Set<Library>? {
  claim (result is none)
    == any use in project.uses { use.source is :own and is_removed(use, scope, removals) }

  // Once these are fixed, nothing in the project breaks, and it needs every one of them.
  claim if result is some(libraries) {
    every use in project.uses {
      if is_removed(use, scope, removals) {
        use.source is :library(library) and libraries.has(library)
      }
    }
  }

  claim if result is some(libraries) {
    every library in libraries {
      any use in project.uses {
        use.source == :library(library) and is_removed(use, scope, removals)
      }
    }
  }

  var needed = Set<Library>()
  for use in project.uses {
    if not is_removed(use, scope, removals) { continue }
    :library(library) = use.source else return none
    needed.add(library)
  }

  needed
}
