type Sample = csv | http | json | log | xml

fn waiting_for(groups: [Group]) -> Map<Group, Size> {
  var waiting = Map<Group, Size>()
  for group in groups { waiting.get_or_insert(group, 0) += 1 }
  waiting
}

fn freed_by(groups: [Group], fixed: [Library]) -> Int {
  groups.count(group => group.all(library => fixed.has(library)))
}

expect plan(Map(), 9).is_empty()

test "two libraries that only help together come before one that helps a little" {
  waiting = Map<Group, Size>.of_pairs([(["log"], 2), (["http", "json"], 9), (["json", "xml"], 1)])
  expect plan(waiting, 9) == [
    Fix { libraries: ["http", "json"], frees: 9, still_waiting: 3 },
    Fix { libraries: ["log"], frees: 2, still_waiting: 1 },
    Fix { libraries: ["xml"], frees: 1, still_waiting: 0 },
  ]
  expect plan(waiting, 1).size == 1
}

test "each fix frees what it says, and no library or pair does better" (needs: List<Set<Sample>>) {
  groups: List<Group> = needs
    .filter(need => not need.is_empty())
    .map(need => need.map(sample => Library(sample.name)).sorted())
  libraries = Sample.all.map(sample => Library(sample.name))
  var fixed = List<Library>()
  for fix in plan(waiting_for(groups), 9) {
    before = freed_by(groups, fixed)
    expect fix.frees == freed_by(groups, fixed + fix.libraries) - before
    expect fix.frees > 0 and not fix.libraries.any(library => fixed.has(library))
    for a in libraries {
      for b in libraries {
        rival_size = if a == b { 1 } else { 2 }
        rival_frees = freed_by(groups, fixed + [a, b]) - before
        expect fix.frees * rival_size >= rival_frees * fix.libraries.size
      }
    }

    fixed += fix.libraries
  }

  expect freed_by(groups, fixed) == groups.size
  expect plan(waiting_for(groups.reversed()), 9) == plan(waiting_for(groups), 9)
}
