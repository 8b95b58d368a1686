// Finds the libraries whose fixes would free the most projects. To fix a library is to release a
// version that uses none of the features that are being removed.
import ./catalog { Catalog, FeatureId, Removals }
import ./names { Feature, Library }
import ./projects { Day, Project }
import ./state { State }

// Libraries that all have to be fixed before a project builds again, in the order of their names.
pub type Group = List<Library>

// What stands in the way of the active projects that only their libraries would break.
pub data Backlog {
  waiting: Map<Group, Size> = Map(),  // How many projects wait for exactly each group.
  features: Map<Library, List<FeatureId>> = Map(),  // What each library has to stop using.
}

// Whether the removals would break a project, even with these libraries fixed.
spec fn breaks(
  project: Project,
  catalog: Catalog,
  removals: Removals,
  fixed: SpecSet<Library>,
) -> Bool {
  any use in project.uses {
    is_removed(use.feature, catalog, removals)
      and not (use.source is :library(library) and fixed.has(library))
  }
}

spec fn own_code_breaks(project: Project, catalog: Catalog, removals: Removals) -> Bool {
  any use in project.uses {
    use.source is :own and is_removed(use.feature, catalog, removals)
  }
}

spec fn waits(
  project: Project,
  catalog: Catalog,
  removals: Removals,
  today: Day,
  fixed: SpecSet<Library>,
) -> Bool {
  project.standing(today) is :active
    and breaks(project, catalog, removals, fixed)
    and not own_code_breaks(project, catalog, removals)
}

// How many projects are in groups that still have a library to fix.
spec fn left_waiting<L: Key>(waiting: Map<List<L>, Size>, fixed: SpecSet<L>) -> Int {
  waiting.entry_list().sum(entry => if is_done(entry.key, fixed) { 0 } else { entry.value })
}

spec fn is_done<L: Key>(group: [L], fixed: SpecSet<L>) -> Bool {
  every library in group { fixed.has(library) }
}

pub fn backlog(state: State, catalog: Catalog, removals: Removals, today: Day) -> Backlog {
  // Whichever libraries get fixed, the groups say how many projects still wait.
  claim every fixed: SpecSet<Library> {
    left_waiting(result.waiting, fixed)
      == state.projects.entries().count(row => waits(row.1, catalog, removals, today, fixed))
  }

  var found = Backlog {}
  for at, id in state.projects.all().keys() {
    invariant every fixed: SpecSet<Library> {
      left_waiting(found.waiting, fixed) == state.projects.entries()[..at]
        .count(row => waits(row.1, catalog, removals, today, fixed))
    }

    project = state.projects.get(id) else panic("the key came from this table")
    prove identical(project, state.projects.entries()[at].1)
    found.add(project, catalog, removals, today)
  }

  found
}

fn Backlog.add(edit self, project: Project, catalog: Catalog, removals: Removals, today: Day) {
  claim every fixed: SpecSet<Library> {
    left_waiting(@waiting, fixed)
      == left_waiting(old @waiting, fixed) + Int(waits(project, catalog, removals, today, fixed))
  }

  if project.standing(today) is not :active { return }
  libraries = blockers(project, catalog, removals) else return
  if libraries.is_empty() { return }

  spec needed = libraries
  group = libraries.into_list().sorted()
  prove every library: Library { group.has(library) == needed.has(library) }
  prove every fixed: SpecSet<Library> {
    is_done(group, fixed) == not waits(project, catalog, removals, today, fixed)
  }

  add_waiting(edit @waiting, group, 1)
  for use in project.uses {
    id = catalog.id_of(use.feature) else continue
    if use.source is :library(library) and removals.has(id) {
      @features.get_or_insert(library, []).push_unique(id)
    }
  }
}

fn add_waiting<L: Key + Copy + Owned>(
  edit waiting: Map<List<L>, Size>,
  group: List<L>,
  count: Size,
) {
  claim every fixed: SpecSet<L> {
    left_waiting(waiting, fixed)
      == left_waiting(old waiting, fixed) + (if is_done(group, fixed) { 0 } else { count })
  }

  waiting.get_or_insert(group, 0) += count
}

fn is_removed(feature: Feature, catalog: Catalog, removals: Removals) -> Bool {
  catalog.id_of(feature) is some(id) and removals.has(id)
}

// Returns the libraries that a project waits for, or none if its own code would break anyway.
fn blockers(project: Project, catalog: Catalog, removals: Removals) -> Set<Library>? {
  claim (result is none) == any use in project.uses {
    use.source is :own and is_removed(use.feature, catalog, removals)
  }

  // Once these are fixed, nothing in the project breaks, and it needs every one of them.
  claim if result is some(libraries) {
    every use in project.uses {
      if is_removed(use.feature, catalog, removals) {
        use.source is :library(library) and libraries.has(library)
      }
    }
  }

  claim if result is some(libraries) {
    every library in libraries {
      any use in project.uses {
        use.source == :library(library) and is_removed(use.feature, catalog, removals)
      }
    }
  }

  var needed = Set<Library>()
  for use in project.uses {
    if not is_removed(use.feature, catalog, removals) { continue }
    :library(library) = use.source else return none
    needed.add(library)
  }

  needed
}

// `frees` counts the projects that build again after this fix, given the fixes before it.
pub data Fix { libraries: Group, frees: Size }

// The search goes over every group at each step, so it has numbers in place of names. They're in
// the same order as the names.
type Numbered = List<Size>
data Candidate { group: Numbered, frees: Size }

// Each step fixes the group that seems to free the most projects for each library in it. Trying one
// library at a time would miss two that free nobody alone, but many together.
pub fn plan(waiting_by_name: Map<Group, Size>, max_steps: Size) -> List<Fix> {
  libraries = libraries_in(waiting_by_name)
  var waiting = Map<Numbered, Size>()
  for group, count in waiting_by_name {
    numbered: Numbered =
      group.map(library => libraries.position(library) else panic("it's in a group"))
    waiting[numbered] = count
  }

  var fixes = List<Fix>()
  while fixes.size < max_steps and most_promising(waiting, libraries.size) is some(group) {
    frees = apply(edit waiting, group, libraries.size)
    fixes.push(Fix { libraries: group.map(number => Library(libraries.key_at(number))), frees })
  }

  fixes
}

// Returns them in the order of their names.
fn libraries_in(waiting: Map<Group, Size>) -> Set<Library> {
  var libraries = Set<Library>()
  for group, _ in waiting { libraries.extend(group) }
  Set.of(libraries.into_list().sorted())
}

// A group is credited with the projects that wait for all of it, or for just one of its libraries.
// That's exact for a group of one or two, and may be too low for a larger one.
fn most_promising(waiting: Map<Numbered, Size>, library_count: Size) -> Numbered? {
  var waiting_alone = List.filled(library_count, 0)
  for group, count in waiting {
    if group is [library] { waiting_alone[library] = count }
  }

  var best: Candidate? = none
  for group, count in waiting {
    frees = if group.size == 1 {
      count
    } else {
      count + group.sum(library => waiting_alone[library])
    }

    if best is some(rival) and not beats(group, frees, rival) { continue }
    best = Candidate { group, frees }
  }

  best?.group
}

// A tie goes to the smaller group, and then to the first by name.
fn beats(group: Numbered, frees: Size, rival: Candidate) -> Bool {
  lead = frees * rival.group.size - rival.frees * group.size
  if lead != 0 { return lead > 0 }
  if group.size != rival.group.size { group.size < rival.group.size } else { group < rival.group }
}

// Takes the fixed libraries out of every group, and returns the number of projects that are freed.
fn apply(edit waiting: Map<Numbered, Size>, fixed: Numbered, library_count: Size) -> Size {
  var is_fixed = List.filled(library_count, false)
  for library in fixed { is_fixed[library] = true }

  touched = waiting.filter((group, _) => group.any(library => is_fixed[library]))
  var freed = 0
  for group, count in touched {
    _ = waiting.swap_remove(group)
    rest = group.filter(library => not is_fixed[library])
    if rest.is_empty() { freed += count } else { waiting.get_or_insert(rest, 0) += count }
  }

  freed
}
