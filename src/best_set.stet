// Finds the features, of a given number, that break the fewest projects when they're retired
// together. The start of the removal order may not be those, since features that are each costly
// can share their users.
import ./catalog { FeatureId, max_features }
import ./removal_order
import ./survey { Exposure }

// The problem is NP-hard, and every subset of this many features can be tried in a moment.
const max_searched = 20

// `is_exact` is true if no other set of the same size breaks fewer projects.
pub data Choice { features: List<FeatureId>, is_exact: Bool }

// With more than `window_size` candidates, this takes the start of the removal order as given, and
// only searches the part around where the set would end. So it never does worse than that order.
pub fn choose(
  exposures: [Exposure],
  candidates: [FeatureId],
  count: Size,
  window_size: Size = max_searched,
) -> Choice {
  require count <= candidates.size and window_size <= max_searched

  order = removal_order.plan(exposures, candidates).flat_map(step => step)
  start = (count - window_size / 2).clamp(0, max(order.size - window_size, 0))
  given = order[..start]
  window = order[start..].first_items(window_size)
  Choice {
    features: given + search(exposures, given, window, count - start),
    is_exact: window.size == order.size,
  }
}

// Returns the best `count` features of `window` to remove after those in `given`.
fn search(
  exposures: [Exposure],
  given: [FeatureId],
  window: [FeatureId],
  count: Int,
) -> List<FeatureId> {
  survivors = survivors_by_kept(exposures, given, window)
  var best = (1 << (window.size - count)) - 1
  for kept in 0..survivors.size {
    if u32(kept).count_ones() == window.size - count and survivors[kept] >= survivors[best] {
      best = kept
    }
  }

  var removed = List<FeatureId>()
  for bit, id in window {
    if (best & (1 << bit)) == 0 { removed.push(id) }
  }

  removed
}

// Returns the number of active projects that still build, for each subset of `window` that's kept.
// A subset is an index, with a bit for each position in the window.
fn survivors_by_kept(exposures: [Exposure], given: [FeatureId], window: [FeatureId]) -> List<Int> {
  var is_given = [false; max_features], bit_of = [0; max_features]
  for id in given { is_given[id] = true }
  for bit, id in window { bit_of[id] = 1 << bit }

  // First count the projects that need exactly each subset.
  var survivors = List.filled(1 << window.size, 0)
  for exposure in exposures {
    if exposure.standing is not :active or exposure.used.any(id => is_given[id]) { continue }
    survivors[exposure.used.sum(id => bit_of[id])] += 1
  }

  // Then add those that need only a part of it, one feature at a time.
  for bit in 0..window.size {
    for kept in 0..survivors.size {
      if (kept & (1 << bit)) != 0 { survivors[kept] += survivors[kept ^ (1 << bit)] }
    }
  }

  survivors
}
