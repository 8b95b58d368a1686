// What the first line of a report says about its build.
import ./catalog { Catalog }
import ./configurations { Configuration }
import ./names { Feature, Version }

// A complete build compiled the whole project and all of its libraries.
pub type Extent = complete | partial

// A manual build follows from something that a person did. An automated one would run anyway.
pub type Trigger = manual | automated

pub data Header {
  compiler: Version,
  extent: Extent,
  trigger: Trigger,
  configuration: Configuration = :unnamed,
}

pub fn Header.complete_compiler(self) -> Version? {
  if @extent is :complete { @compiler } else { none }
}

// Returns whether the build would have reported every use of a feature. One that isn't in the
// catalog may be listed later, so it takes a compiler as new as its project's `newest`.
pub fn Header.would_report(self, feature: Feature, newest: Version, catalog: Catalog) -> Bool {
  @extent is :complete and @compiler >= (catalog.first_compiler(feature) else newest)
}
