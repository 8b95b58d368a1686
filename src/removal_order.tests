import ./samples { active, broken_by, exposures_of, Sample }

expect plan([active([0])], []).is_empty()

test "a feature whose users are broken already goes before one with fewer users" {
  exposures = [active([0, 1]), active([0, 1]), active([1]), active([2, 3]), active([2, 3])]
  expect plan(exposures, [0, 1, 2, 3, 4]) == [[4], [0], [1], [2, 3]]
}

test "each step is the cheapest, and takes all that comes free with it" (samples: List<Sample>) {
  exposures = exposures_of(samples)
  candidates: List<FeatureId> = [0, 1, 2, 3, 5]
  var removed = List<FeatureId>()
  for step in plan(exposures, candidates) {
    left = candidates.filter(id => not removed.has(id))
    broken = broken_by(exposures, removed + step)
    expect left.map(id => broken_by(exposures, removed + [id])).min() == broken
    expect step == left.filter(id => broken_by(exposures, removed + step + [id]) == broken)
    removed += step
  }

  expect removed.sorted() == candidates
}
