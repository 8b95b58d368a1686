// Which of the saved uses a forecast counts.
import ./catalog { Catalog, FeatureId }
import ./releases { Releases }
import ./uses { Use }

// `upgrades` has the releases that projects are taken to have upgraded to, if any.
pub data Scope { catalog: Catalog, upgrades: Releases? = none }

// Returns none for a use that doesn't count.
pub fn Scope.feature_of(self, use: Use) -> FeatureId? {
  // A listed feature's use is only left out under UPGRADED, and then exactly if a record covers it.
  claim result
    == if @upgrades is some(recorded) and recorded.covers(use) {
      none
    } else {
      @catalog.id_of(use.feature)
    }

  id = try @catalog.id_of(use.feature)
  if @upgrades is some(recorded) and recorded.relation_of(use) is :covered_by(_) { return none }
  id
}
