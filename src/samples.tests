// Small worlds for the planners' tests, and a plain way to count in them.
import ./catalog { FeatureId }
import ./survey { Exposure }

// With only a few features, generated projects often share them.
pub type SmallId = u8 where it < 6
pub data Sample { is_active: Bool, used: List<SmallId> }

pub fn active(used: [FeatureId]) -> Exposure {
  Exposure { standing: :active, used: Set.of(used).keys(), own: [], newest_complete: none }
}

pub fn exposures_of(samples: [Sample]) -> List<Exposure> {
  samples.map(sample => Exposure {
    ..active(sample.used.map(id => FeatureId(id))),
    standing: if sample.is_active { :active } else { :repeating },
  })
}

pub fn broken_by(exposures: [Exposure], removed: [FeatureId]) -> Int {
  exposures.count(
    exposure => exposure.standing is :active and removed.any(id => exposure.used.has(id))
  )
}
