// A use of an outdated feature, in a project's own code or in one of its libraries.
import ./names { Feature, Library, Version }

pub type Source = own | library(Library)

// `version` is the library's, or none if that's unknown or the use is the project's own.
pub data Use { feature: Feature, source: Source, version: Version? = none }

// Signs of life go by these, since a nightly job can pick up other versions with nobody's help.
fn without_versions(uses: Set<Use>) -> Set<(Feature, Source)> {
  claim every use in uses { result.has((use.feature, use.source)) }
  claim every pair in result { has_like(uses, pair.0, pair.1) }

  var pairs = Set<(Feature, Source)>()
  for use in uses { pairs.add((use.feature, use.source)) }
  pairs
}

// Whether these have the same features in the same places, at whatever versions.
pub spec fn are_alike(a: Set<Use>, b: Set<Use>) -> Bool {
  (every use in a { has_like(b, use.feature, use.source) })
    and (every use in b { has_like(a, use.feature, use.source) })
}

spec fn has_like(uses: Set<Use>, feature: Feature, source: Source) -> Bool {
  any use in uses { use.feature == feature and use.source == source }
}

pub fn only_versions_differ(a: Set<Use>, b: Set<Use>) -> Bool {
  claim result == are_alike(a, b)

  a == b or without_versions(a) == without_versions(b)
}
