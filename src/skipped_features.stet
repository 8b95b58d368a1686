// The features that a project uses in libraries whose names couldn't be taken. Their lines are
// skipped, but a removal would break the project all the same.
import server/store
import ./catalog { Catalog, Removals }
import ./configurations { Configuration, Holders, max_configurations }
import ./headers { Header }
import ./names { Feature, Version }

// No report is refused for its number of skipped lines, so what's kept of them has to stay small.
// The catalog bounds the listed features, and an unlisted one is only added among the first few.
const max_with_unlisted = 16

fn has_room(feature: Feature, kept: Size, catalog: Catalog) -> Bool {
  catalog.first_compiler(feature) is not none or kept < max_with_unlisted
}

// ## In a report

// A report can have any number of skipped lines, so this only keeps the features that its project
// already has, or could have room for.
pub data SkippedLines {
  count: Int = 0,
  features: Set<Feature> = Set(),
  has_left_some_out: Bool = false,

  // The skipped features that the project had when the report began to arrive.
  remembered: Set<Feature> = Set(),
}

pub fn SkippedLines.add(edit self, feature: Feature, catalog: Catalog) {
  @count += 1
  if @remembered.has(feature) or has_room(feature, @features.size, catalog) {
    @features.add(feature)
  } else {
    @has_left_some_out = true
  }
}

// Returns false if none of the lines had this feature. One that was left out can come to matter,
// since another report may add it to the project before this one is saved.
pub fn SkippedLines.may_have(self, feature: Feature, catalog: Catalog) -> Bool {
  @features.has(feature)
    or (@has_left_some_out
      and catalog.first_compiler(feature) is none
      and not @remembered.has(feature))
}

// ## In a project

// Unlike `Project.holders`, this leaves nothing out, since it's the only list of the features.
pub type SkippedFeatures { holders: Map<Feature, Holders> = Map() }

pub SkippedFeatures is store.Row

pub fn SkippedFeatures.new() -> SkippedFeatures { SkippedFeatures {} }

pub fn SkippedFeatures.has(self, feature: Feature) -> Bool { @holders.has(feature) }

pub fn SkippedFeatures.list(self) -> List<Feature> {
  claim every feature: Feature { result.has(feature) == @has(feature) }

  @holders.keys()
}

pub fn SkippedFeatures.has_in(self, feature: Feature, configuration: Configuration) -> Bool {
  @holders.get(feature) is some(held) and held.has(configuration)
}

pub fn SkippedFeatures.has_any(self, removals: Removals, catalog: Catalog) -> Bool {
  @list().any(feature => catalog.id_of(feature) is some(id) and removals.has(id))
}

// Whether each configuration has all the features that it has in `other`.
pub spec fn SkippedFeatures.has_all_of(self, other: SkippedFeatures) -> Bool {
  every feature: Feature {
    every configuration: Configuration {
      if other.has_in(feature, configuration) { @has_in(feature, configuration) }
    }
  }
}

// ## What a build changes

// Returns what a project has after its first build.
pub fn first_seen(header: Header, lines: SkippedLines) -> SkippedFeatures {
  var skipped = SkippedFeatures {}
  for feature in lines.features { skipped.add(feature, header.configuration) }
  skipped
}

// Returns what a project has after a build. `newest` is the newest compiler that it has used.
pub fn SkippedFeatures.after(
  self,
  header: Header,
  lines: SkippedLines,
  newest: Version,
  catalog: Catalog,
) -> SkippedFeatures {
  // A listed feature's skipped line is always remembered, and no other feature is added.
  claim every feature in lines.features {
    if catalog.first_compiler(feature) is not none { result.has(feature) }
  }

  claim every feature: Feature {
    if result.has(feature) { @has(feature) or lines.features.has(feature) }
  }

  // Only a complete build by a new enough compiler drops one, and not from another's name.
  claim every feature: Feature {
    every holder: Configuration {
      if @has_in(feature, holder) {
        result.has_in(feature, holder)
          == (lines.may_have(feature, catalog)
            or not header.would_report(feature, newest, catalog)
            or (holder is :named(_) and holder != header.configuration))
      }
    }
  }

  // Only the build's own configuration gains one.
  claim every feature: Feature {
    every holder: Configuration {
      if result.has_in(feature, holder) and not @has_in(feature, holder) {
        lines.features.has(feature) and holder == header.configuration
      }
    }
  }

  claim if result.has_all_of(self) and @has_all_of(result) { identical(result, self) }

  var skipped = copy self
  dropped = @dropped_by(header, lines, newest, catalog)
  for at, feature in dropped {
    invariant every other: Feature {
      every holder: Configuration {
        skipped.has_in(other, holder)
          == (@has_in(other, holder)
            and not (dropped[..at].has(other)
              and (holder == header.configuration or holder is :unnamed)))
      }
    }

    skipped.drop(feature, header.configuration)
  }

  spec kept = skipped
  for feature in lines.features {
    invariant every other: Feature {
      every holder: Configuration {
        if skipped.has_in(other, holder) {
          kept.has_in(other, holder)
            or (lines.features.has(other) and holder == header.configuration)
        }
      }
    }

    if skipped.has(feature) or has_room(feature, skipped.holders.size, catalog) {
      skipped.add(feature, header.configuration)
    }
  }

  skipped
}

// Returns how many a build gives its configuration, within the limits on them.
pub fn SkippedFeatures.added_by(
  self,
  header: Header,
  lines: SkippedLines,
  newest: Version,
  catalog: Catalog,
) -> Size {
  claim (result == 0) == @has_all_of(@after(header, lines, newest, catalog))

  after = @after(header, lines, newest, catalog)
  lines.features.count(feature => {
    after.has_in(feature, header.configuration) and not @has_in(feature, header.configuration)
  })
}

// Returns the features that a build takes from some configuration.
fn SkippedFeatures.dropped_by(
  self,
  header: Header,
  lines: SkippedLines,
  newest: Version,
  catalog: Catalog,
) -> List<Feature> {
  @list().filter(feature => {
    header.would_report(feature, newest, catalog)
      and not lines.may_have(feature, catalog)
      and @can_drop(feature, header.configuration)
  })
}

fn SkippedFeatures.add(edit self, feature: Feature, configuration: Configuration) {
  claim every other: Feature { @has(other) == (other == feature or (old self).has(other)) }
  claim @has_all_of(old self)
  claim identical(self, old self)
    or (@has_in(feature, configuration) and not (old self).has_in(feature, configuration))

  edit held = @holders.get_or_insert(feature, [])

  // There's room for the named configurations that a project may have, and the unnamed one.
  if held.size <= max_configurations { held.push_unique(configuration) }
}

fn SkippedFeatures.can_drop(self, feature: Feature, configuration: Configuration) -> Bool {
  @holders.get(feature) is some(held) and held.any(it => configuration.speaks_for(it))
}

fn SkippedFeatures.drop(edit self, feature: Feature, configuration: Configuration) {
  claim every other: Feature {
    every holder: Configuration {
      @has_in(other, holder)
        == ((old self).has_in(other, holder)
          and not (other == feature and (holder == configuration or holder is :unnamed)))
    }
  }

  edit held = @holders.get(feature) else return
  held.retain(it => not configuration.speaks_for(it))
  if held.is_empty() { @holders.swap_remove(feature) }
}
