// Finds the libraries whose fixes would free the most projects. To fix a library is to release a
// version that uses none of the features that are being removed.
import ./catalog { Catalog, Removals }
import ./names { Feature, Library }
import ./projects { Day, Project }
import ./state { State }

// Libraries that all have to be fixed before a project builds again, in the order of their names.
pub type Group = List<Library>

// What stands in the way of the active projects that only their libraries would break.
pub data Backlog {
  waiting: Map<Group, Size> = Map(),             // How many projects wait for exactly each group.
  features: Map<Library, Set<Feature>> = Map(),  // What each library has to stop using.
}

pub fn backlog(state: State, catalog: Catalog, removals: Removals, today: Day) -> Backlog {
  var found = Backlog {}
  for row in state.projects.all() {
    project = row.value()
    if project.standing(today) is not :active { continue }
    libraries = blockers(project, catalog, removals) else continue
    if libraries.is_empty() { continue }

    found.waiting.get_or_insert(libraries.into_list().sorted(), 0) += 1
    for use in project.uses {
      if use.source is :library(library) and is_removed(use.feature, catalog, removals) {
        found.features.get_or_insert(library, Set()).add(use.feature)
      }
    }
  }

  found
}

fn is_removed(feature: Feature, catalog: Catalog, removals: Removals) -> Bool {
  catalog.id_of(feature) is some(id) and removals.has(id)
}

// Returns the libraries that a project waits for, or none if its own code would break anyway.
fn blockers(project: Project, catalog: Catalog, removals: Removals) -> Set<Library>? {
  claim (result is none) == any use in project.uses {
    use.source is :own and is_removed(use.feature, catalog, removals)
  }

  // Once these are fixed, nothing in the project breaks, and it needs every one of them.
  claim if result is some(libraries) {
    every use in project.uses {
      if is_removed(use.feature, catalog, removals) {
        use.source is :library(library) and libraries.has(library)
      }
    }
  }

  claim if result is some(libraries) {
    every library in libraries {
      any use in project.uses {
        use.source == :library(library) and is_removed(use.feature, catalog, removals)
      }
    }
  }

  var needed = Set<Library>()
  for use in project.uses {
    if not is_removed(use.feature, catalog, removals) { continue }
    :library(library) = use.source else return none
    needed.add(library)
  }

  needed
}

// `frees` counts the projects that build again after this fix, given the fixes before it.
pub data Fix { libraries: Group, frees: Size }

// Each step fixes the group that seems to free the most projects for each library in it. Trying one
// library at a time would miss two that free nobody alone, but many together.
pub fn plan(take waiting: Map<Group, Size>, max_steps: Size) -> List<Fix> {
  var fixes = List<Fix>()
  while fixes.size < max_steps and most_promising(waiting) is some(libraries) {
    frees = apply(edit waiting, Set.of(libraries))
    fixes.push(Fix { libraries, frees })
  }

  fixes
}

// A group is credited with the projects that wait for all of it, or for just one of its libraries.
// That's exact for a group of one or two, and may be too low for a larger one. A tie goes to the
// smaller group, and then to the first by name.
fn most_promising(waiting: Map<Group, Size>) -> Group? {
  var waiting_alone = Map<Library, Size>()
  for group, count in waiting {
    if group is [library] { waiting_alone[library] = count }
  }

  var best: Fix? = none
  for group, count in waiting {
    frees = if group.size == 1 {
      count
    } else {
      count + group.sum(library => waiting_alone.get(library) else 0)
    }

    if best is some(rival) and not beats(group, frees, rival) { continue }
    best = Fix { libraries: group, frees }
  }

  best?.libraries
}

fn beats(group: Group, frees: Size, rival: Fix) -> Bool {
  lead = frees * rival.libraries.size - rival.frees * group.size
  if lead != 0 { return lead > 0 }
  if group.size != rival.libraries.size {
    group.size < rival.libraries.size
  } else {
    group < rival.libraries
  }
}

// Takes the fixed libraries out of every group, and returns the number of projects that are freed.
fn apply(edit waiting: Map<Group, Size>, fixed: Set<Library>) -> Size {
  touched = waiting.filter((group, _) => group.any(library => fixed.has(library)))
  var freed = 0
  for group, count in touched {
    _ = waiting.swap_remove(group)
    rest = group.filter(library => not fixed.has(library))
    if rest.is_empty() { freed += count } else { waiting.get_or_insert(rest, 0) += count }
  }

  freed
}
