type Sample = csv | http | json | log | xml

fn waiting_for(fully_known: [Group], partly_known: [Group]) -> Map<Group, Tally> {
  var waiting = Map<Group, Tally>()
  for group in fully_known { waiting.get_or_insert(group, Tally {}).fully_known += 1 }
  for group in partly_known { waiting.get_or_insert(group, Tally {}).partly_known += 1 }
  waiting
}

fn groups_of(needs: [Set<Sample>]) -> List<Group> {
  needs
    .filter(need => not need.is_empty())
    .map(need => need.map(sample => Library(sample.name)).sorted())
}

fn freed_by(groups: [Group], fixed: [Library]) -> Int {
  groups.count(group => group.all(library => fixed.has(library)))
}

expect plan(Map(), 9).is_empty()

test "two libraries that only help together come before one that helps a little" {
  waiting = Map<Group, Tally>.of_pairs([
    (["log"], Tally { fully_known: 2 }),
    (["http", "json"], Tally { fully_known: 9 }),
    (["json", "xml"], Tally { fully_known: 1 }),
  ])
  expect plan(waiting, 9) == [
    Fix { libraries: ["http", "json"], freed: Tally { fully_known: 9 }, still_waiting: 3 },
    Fix { libraries: ["log"], freed: Tally { fully_known: 2 }, still_waiting: 1 },
    Fix { libraries: ["xml"], freed: Tally { fully_known: 1 }, still_waiting: 0 },
  ]
  expect plan(waiting, 1).size == 1
}

test "each fix frees what it says, and no library or pair does better" (
  fully_known_needs: List<Set<Sample>>,
  partly_known_needs: List<Set<Sample>>,
) {
  fully_known = groups_of(fully_known_needs)
  partly_known = groups_of(partly_known_needs)
  groups = fully_known + partly_known
  fixes = plan(waiting_for(fully_known, partly_known), 9)
  libraries = Sample.all.map(sample => Library(sample.name))
  var fixed = List<Library>()
  for fix in fixes {
    before = freed_by(groups, fixed)
    expect fix.freed.total() == freed_by(groups, fixed + fix.libraries) - before
    expect fix.freed.fully_known
      == freed_by(fully_known, fixed + fix.libraries) - freed_by(fully_known, fixed)
    expect fix.freed.total() > 0 and not fix.libraries.any(library => fixed.has(library))
    for a in libraries {
      for b in libraries {
        rival_size = if a == b { 1 } else { 2 }
        rival_frees = freed_by(groups, fixed + [a, b]) - before
        expect fix.freed.total() * rival_size >= rival_frees * fix.libraries.size
      }
    }

    fixed += fix.libraries
  }

  expect freed_by(groups, fixed) == groups.size
  expect plan(waiting_for(fully_known.reversed(), partly_known.reversed()), 9) == fixes

  // The steps don't depend on which projects are fully known.
  expect plan(waiting_for(groups, []), 9).map(fix => fix.libraries)
    == fixes.map(fix => fix.libraries)
}
