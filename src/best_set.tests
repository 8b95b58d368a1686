import ./samples { active, broken_by, exposures_of, Sample }

const candidates: List<FeatureId> = [0, 1, 2, 3, 5]

fn subsets(ids: [FeatureId]) -> List<List<FeatureId>> {
  var found: List<List<FeatureId>> = [[]]
  for id in ids { found += found.map(subset => subset + [id]) }
  found
}

fn is_a_choice_of(count: Size, features: [FeatureId]) -> Bool {
  features.size == count and subsets(candidates).has(features.sorted())
}

test "features that share their users beat the start of the order, even in a small window" {
  exposures = [active([0]), active([1, 2]), active([1, 2]), active([3]), active([3])]
  expect choose(exposures, [0, 1, 2, 3], 2) == Choice { features: [1, 2], is_exact: true }

  more = exposures[..] + [active([3]), active([5]), active([5]), active([5])]
  expect choose(more, candidates, 2, window_size: 4) == Choice { features: [1, 2], is_exact: false }
}

test "no set of the same size breaks fewer projects" (samples: List<Sample>) {
  exposures = exposures_of(samples)
  for count in 0..=candidates.size {
    choice = choose(exposures, candidates, count)
    rivals = subsets(candidates).filter(subset => subset.size == count)
    expect choice.is_exact and is_a_choice_of(count, choice.features)
    expect rivals.map(rival => broken_by(exposures, rival)).min()
      == broken_by(exposures, choice.features)
  }
}

test "a partial search says so, and is no worse than the removal order" (samples: List<Sample>) {
  exposures = exposures_of(samples)
  order = removal_order.plan(exposures, candidates).flat_map(step => step)
  for window_size in 1..candidates.size {
    for count in 0..=candidates.size {
      choice = choose(exposures, candidates, count, window_size)
      expect not choice.is_exact and is_a_choice_of(count, choice.features)
      expect broken_by(exposures, choice.features) <= broken_by(exposures, order[..count])
    }
  }
}
