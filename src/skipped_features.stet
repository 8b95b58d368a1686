// The features that a project uses in libraries whose names couldn't be taken. Their lines are
// skipped, but a removal would break the project all the same.
import server/store
import ./catalog { Catalog }
import ./configurations { Configuration, max_configurations }
import ./names { Feature }

// No report is refused for its number of skipped lines, so what's kept of them has to stay small.
// The catalog bounds the listed features, and an unlisted one is only added among the first few.
const max_with_unlisted = 16

pub fn has_room(feature: Feature, kept: Size, catalog: Catalog) -> Bool {
  catalog.first_compiler(feature) is not none or kept < max_with_unlisted
}

// ## In a report

// A report can have any number of skipped lines, so this only keeps the features that its project
// already has, or could have room for.
pub data SkippedLines {
  count: Int = 0,
  features: Set<Feature> = Set(),
  has_left_some_out: Bool = false,

  // The skipped features that the project had when the report began to arrive.
  remembered: Set<Feature> = Set(),
}

pub fn SkippedLines.add(edit self, feature: Feature, catalog: Catalog) {
  @count += 1
  if @remembered.has(feature) or has_room(feature, @features.size, catalog) {
    @features.add(feature)
  } else {
    @has_left_some_out = true
  }
}

// Returns false if none of the lines had this feature. One that was left out can come to matter,
// since another report may add it to the project before this one is saved.
pub fn SkippedLines.may_have(self, feature: Feature, catalog: Catalog) -> Bool {
  @features.has(feature)
    or (@has_left_some_out
      and catalog.first_compiler(feature) is none
      and not @remembered.has(feature))
}

// ## In a project

// The configurations that have each feature.
pub type SkippedFeatures { holders: Map<Feature, List<Configuration>> = Map() }

pub SkippedFeatures is store.Row

pub fn SkippedFeatures.new() -> SkippedFeatures { SkippedFeatures {} }

pub fn SkippedFeatures.size(self) -> Size { @holders.size }
pub fn SkippedFeatures.has(self, feature: Feature) -> Bool { @holders.has(feature) }

pub fn SkippedFeatures.list(self) -> List<Feature> {
  claim every feature: Feature { result.has(feature) == @has(feature) }

  @holders.keys()
}

pub fn SkippedFeatures.has_in(self, feature: Feature, configuration: Configuration) -> Bool {
  @holders.get(feature) is some(held) and held.has(configuration)
}

// Whether each configuration has all the features that it has in `other`.
pub spec fn SkippedFeatures.has_all_of(self, other: SkippedFeatures) -> Bool {
  every feature: Feature {
    every configuration: Configuration {
      if other.has_in(feature, configuration) { @has_in(feature, configuration) }
    }
  }
}

pub fn SkippedFeatures.add(edit self, feature: Feature, configuration: Configuration) {
  claim every other: Feature { @has(other) == (other == feature or (old self).has(other)) }
  claim @has_all_of(old self)
  claim identical(self, old self)
    or (@has_in(feature, configuration) and not (old self).has_in(feature, configuration))

  edit held = @holders.get_or_insert(feature, [])

  // There's room for the named configurations that a project may have, and the unnamed one.
  if held.size <= max_configurations { held.push_unique(configuration) }
}

// As with a use, a build speaks for its own configuration and the unnamed one.
pub fn SkippedFeatures.can_drop(self, feature: Feature, configuration: Configuration) -> Bool {
  @holders.get(feature) is some(held) and (held.has(configuration) or held.has(:unnamed))
}

pub fn SkippedFeatures.drop(edit self, feature: Feature, configuration: Configuration) {
  claim every other: Feature {
    every holder: Configuration {
      @has_in(other, holder)
        == ((old self).has_in(other, holder)
          and not (other == feature and (holder == configuration or holder is :unnamed)))
    }
  }

  edit held = @holders.get(feature) else return
  held.retain(it => it != configuration and it is not :unnamed)
  if held.is_empty() { @holders.swap_remove(feature) }
}
