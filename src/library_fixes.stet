// Finds the libraries whose fixes would free the most projects. To fix a library is to release a
// version that uses none of the features that are being removed.
import ./backlogs { add_waiting, breaks, is_done, left_waiting, waits, waits_as, Group, Tally }
import ./catalog { Removals }
import ./names { Library }
import ./projects { Day }
import ./scope { Scope }
import ./state { Projects }

// `freed` counts the projects in which no known use breaks after this fix, given the fixes before
// it.
pub data Fix { libraries: Group, freed: Tally, still_waiting: Size }

spec fn fixed_by(fixes: [Fix]) -> SpecSet<Library> {
  last = fixes.last() else return SpecSet<Library>()
  fixed_by(fixes[..fixes.size - 1]).union(SpecSet.of(last.libraries))
}

// A fix is only said to free a project if nothing else in it would still break. Each counts once,
// at the step that frees it, and is counted as still waiting until then.
pub proof fn fixes_free_what_they_say(
  projects: Projects,
  scope: Scope,
  removals: Removals,
  today: Day,
  max_steps: Size,
  fixes: List<Fix>,
  at: Size,
) {
  require fixes == plan(backlogs.of(projects, scope, removals, today).waiting, max_steps)
  require at < fixes.size

  claim fixes[at].freed.fully_known == projects.entries().count(row => {
    row.1.standing(today) is :active
      and row.1.is_fully_known(removals, scope.catalog)
      and breaks(row.1, scope, removals, fixed_by(fixes[..at]))
      and not breaks(row.1, scope, removals, fixed_by(fixes[..at + 1]))
  })

  claim fixes[at].freed.partly_known == projects.entries().count(row => {
    row.1.standing(today) is :active
      and not row.1.is_fully_known(removals, scope.catalog)
      and breaks(row.1, scope, removals, fixed_by(fixes[..at]))
      and not breaks(row.1, scope, removals, fixed_by(fixes[..at + 1]))
  })

  claim fixes[at].still_waiting == projects.entries()
    .count(row => waits(row.1, scope, removals, today, fixed_by(fixes[..at + 1])))

  before = fixed_by(fixes[..at])
  after = fixed_by(fixes[..at + 1])
  prove after.has_all(before)
  count_freed(projects, scope, removals, today, before, after, true)
  count_freed(projects, scope, removals, today, before, after, false)
  count_both_kinds(projects, scope, removals, today, after)
}

// The projects that stop waiting are those that stop breaking.
proof fn count_freed(
  projects: Projects,
  scope: Scope,
  removals: Removals,
  today: Day,
  before: SpecSet<Library>,
  after: SpecSet<Library>,
  in_full: Bool,
) {
  require after.has_all(before)

  spec rows = projects.entries()
  claim rows.count(row => waits_as(row.1, scope, removals, today, before, in_full))
      - rows.count(row => waits_as(row.1, scope, removals, today, after, in_full))
    == rows.count(row => {
      row.1.standing(today) is :active
        and row.1.is_fully_known(removals, scope.catalog) == in_full
        and breaks(row.1, scope, removals, before)
        and not breaks(row.1, scope, removals, after)
    })
}

proof fn count_both_kinds(
  projects: Projects,
  scope: Scope,
  removals: Removals,
  today: Day,
  fixed: SpecSet<Library>,
) {
  spec rows = projects.entries()
  claim rows.count(row => waits(row.1, scope, removals, today, fixed))
    == rows.count(row => waits_as(row.1, scope, removals, today, fixed, true))
      + rows.count(row => waits_as(row.1, scope, removals, today, fixed, false))
}

// The search goes over every group at each step, so it has numbers in place of names. They're in
// the same order as the names.
type Numbered = List<Size>
data Candidate { group: Numbered, frees: Size }

// Each step fixes the group that seems to free the most projects for each library in it. Trying one
// library at a time would miss two that free nobody alone, but many together.
pub fn plan(waiting_by_name: Map<Group, Tally>, max_steps: Size) -> List<Fix> {
  proved require not waiting_by_name.has([])

  claim every at, fix in result {
    counts_right(fix, waiting_by_name, fixed_by(result[..at]), fixed_by(result[..at + 1]))
  }

  // It only stops early if nobody is left waiting.
  claim result.size == max_steps
    or (result.size < max_steps and all_left(waiting_by_name, fixed_by(result)) == 0)

  libraries = libraries_in(waiting_by_name)
  var waiting = by_number(waiting_by_name, libraries)
  var fixes = List<Fix>(), still_waiting = total(waiting_by_name)
  spec at_first = waiting
  spec var done = SpecSet<Size>()
  while fixes.size < max_steps and most_promising(waiting, libraries.size) is some(group) {
    invariant is_numbered_below(waiting, libraries.size)
    invariant are_the_same(done, fixed_by(fixes), libraries)

    // `waiting` counts as the first groups would, with the libraries in `done` fixed.
    invariant every in_full: Bool {
      every later: SpecSet<Size> {
        left_waiting(waiting, later, in_full) == left_waiting(at_first, later.union(done), in_full)
      }
    }

    invariant every in_full: Bool {
      left_waiting(waiting, SpecSet<Size>(), in_full)
        == left_waiting(waiting_by_name, fixed_by(fixes), in_full)
    }

    invariant still_waiting == all_left(waiting_by_name, fixed_by(fixes))
    invariant every at, fix in fixes {
      counts_right(fix, waiting_by_name, fixed_by(fixes[..at]), fixed_by(fixes[..at + 1]))
    }

    freed = apply(edit waiting, group, libraries.size)
    still_waiting -= freed.total()
    fixes.push(Fix { libraries: by_name(group, libraries), freed, still_waiting })
    spec before = done
    spec done = SpecSet.of(group).union(done)
    prove are_the_same(done, fixed_by(fixes), libraries)
    prove every in_full: Bool {
      every later: SpecSet<Size> {
        left_waiting(waiting, later, in_full) == left_waiting(at_first, later.union(done), in_full)
      }
    } by {
      same_left(at_first, later.union(SpecSet.of(group)).union(before), later.union(done))
    }

    prove are_the_same(SpecSet<Size>().union(done), fixed_by(fixes), libraries)
    prove every in_full: Bool {
      left_waiting(waiting, SpecSet<Size>(), in_full)
        == left_waiting(waiting_by_name, fixed_by(fixes), in_full)
    }
  }

  fixes
}

// Whether a fix has the counts for a step from one set of fixed libraries to another.
spec fn counts_right(
  fix: Fix,
  waiting: Map<Group, Tally>,
  before: SpecSet<Library>,
  after: SpecSet<Library>,
) -> Bool {
  fix.still_waiting == all_left(waiting, after)
    and fix.freed.fully_known
      == left_waiting(waiting, before, true) - left_waiting(waiting, after, true)
    and fix.freed.partly_known
      == left_waiting(waiting, before, false) - left_waiting(waiting, after, false)
}

spec fn all_left(waiting: Map<Group, Tally>, fixed: SpecSet<Library>) -> Int {
  left_waiting(waiting, fixed, true) + left_waiting(waiting, fixed, false)
}

fn total(waiting: Map<Group, Tally>) -> Int {
  proved require not waiting.has([])

  claim result == all_left(waiting, SpecSet<Library>())

  prove every entry in waiting.entry_list() {
    entry.key.size > 0 and not SpecSet<Library>().has(entry.key[0])
  }

  waiting.values().sum(count => count.total())
}

proof fn same_left<L: Key>(waiting: Map<List<L>, Tally>, a: SpecSet<L>, b: SpecSet<L>) {
  require every group, _ in waiting { is_done(group, a) == is_done(group, b) }

  claim every in_full: Bool {
    left_waiting(waiting, a, in_full) == left_waiting(waiting, b, in_full)
  }
}

spec fn is_numbered_below(waiting: Map<Numbered, Tally>, count: Int) -> Bool {
  every group: Numbered {
    if waiting.has(group) {
      every library in group { library < count }
    }
  }
}

// Whether these numbers stand for these names, among `libraries`.
spec fn are_the_same(
  numbers: SpecSet<Size>,
  named: SpecSet<Library>,
  libraries: Set<Library>,
) -> Bool {
  every number in 0..libraries.size { numbers.has(number) == named.has(libraries.key_at(number)) }
}

fn by_number(waiting: Map<Group, Tally>, libraries: Set<Library>) -> Map<Numbered, Tally> {
  claim every in_full: Bool {
    every numbers: SpecSet<Size> {
      every named: SpecSet<Library> {
        if are_the_same(numbers, named, libraries) {
          left_waiting(result, numbers, in_full) == left_waiting(waiting, named, in_full)
        }
      }
    }
  }

  claim is_numbered_below(result, libraries.size)

  var found = Map<Numbered, Tally>()
  for at in 0..waiting.size {
    invariant every in_full: Bool {
      every numbers: SpecSet<Size> {
        every named: SpecSet<Library> {
          if are_the_same(numbers, named, libraries) {
            left_waiting(found, numbers, in_full)
              == waiting.entry_list()[..at]
                .sum(entry => if is_done(entry.key, named) { 0 } else { entry.value.part(in_full) })
          }
        }
      }
    }

    group = waiting.key_at(at)
    count = waiting.value_at(at)
    numbered: Numbered =
      group.map(library => libraries.position(library) else panic("it's in a group"))

    add_waiting(edit found, numbered, count)
  }

  found
}

fn by_name(group: Numbered, libraries: Set<Library>) -> Group {
  claim are_the_same(SpecSet.of(group), SpecSet.of(result), libraries)

  group.map(number => Library(libraries.key_at(number)))
}

// Returns them in the order of their names.
fn libraries_in(waiting: Map<Group, Tally>) -> Set<Library> {
  var libraries = Set<Library>()
  for group, _ in waiting { libraries.extend(group) }
  Set.of(libraries.into_list().sorted())
}

// A group is credited with the projects that wait for all of it, or for just one of its libraries.
// That's exact for a group of one or two, and may be too low for a larger one.
fn most_promising(waiting: Map<Numbered, Tally>, library_count: Size) -> Numbered? {
  claim (result is none) == waiting.is_empty()

  var waiting_alone = List.filled(library_count, 0)
  for group, count in waiting {
    if group is [library] { waiting_alone[library] = count.total() }
  }

  var best: Candidate? = none
  for group, count in waiting {
    frees = if group.size == 1 {
      count.total()
    } else {
      count.total() + group.sum(library => waiting_alone[library])
    }

    if best is some(rival) and not beats(group, frees, rival) { continue }
    best = Candidate { group, frees }
  }

  best?.group
}

// A tie goes to the smaller group, and then to the first by name.
fn beats(group: Numbered, frees: Size, rival: Candidate) -> Bool {
  lead = frees * rival.group.size - rival.frees * group.size
  if lead != 0 { return lead > 0 }
  if group.size != rival.group.size { group.size < rival.group.size } else { group < rival.group }
}

// Takes the fixed libraries out of every group, and returns the number of projects that are freed.
fn apply(edit waiting: Map<Numbered, Tally>, fixed: Numbered, library_count: Size) -> Tally {
  proved require is_numbered_below(waiting, library_count)

  claim is_numbered_below(waiting, library_count)
  claim every in_full: Bool {
    every later: SpecSet<Size> {
      left_waiting(waiting, later, in_full)
        == left_waiting(old waiting, later.union(SpecSet.of(fixed)), in_full)
    }
  }

  claim every in_full: Bool {
    result.part(in_full)
      == left_waiting(old waiting, SpecSet<Size>(), in_full)
        - left_waiting(waiting, SpecSet<Size>(), in_full)
  }

  var is_fixed = List.filled(library_count, false)
  for library in fixed { is_fixed[library] = true }
  prove every library in 0..library_count { is_fixed[library] == fixed.has(library) }

  touched = waiting.filter((group, _) => group.any(library => is_fixed[library]))
  prove every key: Numbered {
    touched.get(key) == if overlap(key, fixed) { waiting.get(key) } else { none }
  }

  var freed = Tally {}
  for group, count in touched {
    // Only the groups that are still to come hold a fixed library.
    invariant every key: Numbered {
      if overlap(key, fixed) {
        waiting.get(key) == if _rest.has(key) { touched.get(key) } else { none }
      }
    }

    // Once these libraries are fixed, a group waits for the same things as the rest of it does.
    invariant every in_full: Bool {
      every later: SpecSet<Size> {
        if is_done(fixed, later) {
          left_waiting(waiting, later, in_full) == left_waiting(old waiting, later, in_full)
        }
      }
    }

    invariant every in_full: Bool {
      freed.part(in_full)
        == left_waiting(old waiting, SpecSet<Size>(), in_full)
          - left_waiting(waiting, SpecSet<Size>(), in_full)
    }

    prove overlap(group, fixed) and waiting.get(group) == count
    remove_waiting(edit waiting, group)
    rest = group.filter(library => not is_fixed[library])
    prove not overlap(rest, fixed)
    prove not is_done(group, SpecSet<Size>()) and is_done(rest, SpecSet<Size>()) == rest.is_empty()
    if rest.is_empty() { freed.add(count) } else { add_waiting(edit waiting, rest, count) }
  }

  prove every in_full: Bool {
    every later: SpecSet<Size> {
      left_waiting(waiting, later, in_full)
        == left_waiting(waiting, later.union(SpecSet.of(fixed)), in_full)
    }
  } by {
    same_left(waiting, later, later.union(SpecSet.of(fixed)))
  }

  freed
}

spec fn overlap(a: Numbered, b: Numbered) -> Bool {
  any library in a { b.has(library) }
}

fn remove_waiting(edit waiting: Map<Numbered, Tally>, group: Numbered) {
  claim every in_full: Bool {
    every fixed: SpecSet<Size> {
      left_waiting(waiting, fixed, in_full)
        == left_waiting(old waiting, fixed, in_full)
          - (if is_done(group, fixed) { 0 } else { (old waiting).get(group)?.part(in_full) else 0 })
    }
  }

  claim every key: Numbered {
    waiting.get(key) == if key == group { none } else { (old waiting).get(key) }
  }

  _ = waiting.swap_remove(group)
}
