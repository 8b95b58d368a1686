// Suggests an order in which to remove features. It only chooses, and survey.stet does the counting
// that maintainers see.
import ./catalog { FeatureId, max_features }
import ./survey { Exposure }

// Features to retire together.
pub type Step = List<FeatureId>

// Each step removes the feature that breaks the fewest more projects, along with any others that
// then break no more. A tie goes to the earlier candidate.
pub fn plan(exposures: [Exposure], candidates: [FeatureId]) -> List<Step> {
  var users = List.filled(max_features, List<Size>())
  for project, exposure in exposures {
    if exposure.standing is not :active { continue }
    for id in exposure.used { users[id].push(project) }
  }

  // A feature's cost is the number of its users that no step has broken yet.
  var costs = users.map(projects => projects.size)
  var is_broken = List.filled(exposures.size, false)
  var remaining = copy candidates, steps = List<Step>()
  while remaining.min_by(id => costs[id]) is some(cheapest) {
    for project in users[cheapest] {
      if replace(edit is_broken[project], true) { continue }
      for id in exposures[project].used { costs[id] -= 1 }
    }

    steps.push(remaining.filter(id => costs[id] == 0))
    remaining.retain(id => costs[id] > 0)
  }

  steps
}
