// The library releases that maintainers have recorded as free of outdated features.
import server/store
import ./catalog { Catalog }
import ./names { Feature, Library, Version }
import ./refusal { Refusal }
import ./uses { Use }

const max_records = 10_000

// The versions that a project can be expected to upgrade within. Only 0.x has a `minor` of its own.
pub data Series { major: u32, minor: u32 }
pub Series is Ordered

pub fn series_of(version: Version) -> Series {
  Series { major: version.major, minor: if version.major == 0 { version.minor } else { 0 } }
}

pub type RecordKey = (Library, Series, Feature)

// Each record has the version from which a series of a library is free of a feature.
pub type Releases { pub readonly records: store.Table<RecordKey, Version> = store.Table() }
pub Releases is store.Tables

pub fn Releases.new() -> Releases {
  claim every use: Use { not result.covers(use) }

  Releases {}
}

// Whether the record for a use's library, series and feature is of a newer version.
pub spec fn Releases.covers(self, use: Use) -> Bool {
  use.source is :library(library)
    and use.version is some(used)
    and @records.row((library, series_of(used), use.feature)) is some(free_from)
    and used < free_from
}

pub data Release { library: Library, version: Version, features: Set<Feature> }

fn Release.key_for(self, feature: Feature) -> RecordKey { (@library, series_of(@version), feature) }

spec fn Release.is_about(self, key: RecordKey) -> Bool {
  key.0 == @library and key.1 == series_of(@version) and @features.has(key.2)
}

// Whether this is a newer release, in the same series of the use's library, and free of its
// feature.
spec fn Release.is_a_way_out_of(self, use: Use) -> Bool {
  use.source == :library(@library)
    and @features.has(use.feature)
    and use.version is some(used)
    and used.major == @version.major
    and (used.major > 0 or used.minor == @version.minor)
    and (used.minor < @version.minor
      or (used.minor == @version.minor and used.patch < @version.patch))
}

pub type Change = fixed(Release) | unfixed(Release)

// Returns the number of records that are then kept.
pub fn Releases.apply(edit self, change: Change, catalog: Catalog) -> Size {
  claim if succeeds { result == @records.size() } else { identical(self, old self) }

  // A change replaces or withdraws the records that it names, and touches no other.
  claim if succeeds {
    every key: RecordKey {
      @records.row(key) == match change {
        :fixed(release) if release.is_about(key) => some(release.version)
        :unfixed(release) if release.is_about(key) => none
        else => (old @records).row(key)
      }
    }
  }

  // Nothing but a FIXED that offers a way out gets a use left out of UPGRADED, and one always does.
  claim every use: Use {
    if succeeds and change is :fixed(release) and release.is_a_way_out_of(use) {
      @covers(use)
    } else {
      (old self).covers(use) or not @covers(use)
    }
  }

  claim match change {
    :fixed(release) => if any feature in release.features {
      catalog.first_compiler(feature) is none
    } {
      fails :not_listed
    } else if old @size_with(release) > 10_000 {
      fails :too_many_records
    } else {
      succeeds and result == old @size_with(release)
    }
    :unfixed(_) => succeeds
  }

  match change {
    :fixed(release) => {
      if release.features.any(feature => catalog.id_of(feature) is none) { fail Refusal.not_listed }
      if @size_with(release) > max_records { fail Refusal.too_many_records }
      @record(release)
    }
    :unfixed(release) => @withdraw(release)
  }

  @records.size()
}

fn Releases.record(edit self, release: Release) {
  claim every key: RecordKey {
    @records.row(key)
      == if release.is_about(key) { some(release.version) } else { (old @records).row(key) }
  }

  claim @records.size() == old @size_with(release)

  for at in 0..release.features.size {
    invariant every key: RecordKey {
      @records.row(key)
        == if release.is_about(key) and release.features.keys()[..at].has(key.2) {
          some(release.version)
        } else {
          (old @records).row(key)
        }
    }

    invariant @records.size()
      == old @records.size() + release.features.keys()[..at]
        .count(feature => not (old @records).has(release.key_for(feature)))

    @records.put(release.key_for(release.features.key_at(at)), release.version)
  }
}

fn Releases.withdraw(edit self, release: Release) {
  claim every key: RecordKey {
    @records.row(key) == if release.is_about(key) { none } else { (old @records).row(key) }
  }

  for feature in release.features {
    invariant every key: RecordKey {
      @records.row(key)
        == if release.is_about(key) and not _rest.has(key.2) {
          none
        } else {
          (old @records).row(key)
        }
    }

    @records.remove(release.key_for(feature))
  }
}

fn Releases.size_with(self, release: Release) -> Int {
  @records.size() + release.features.count(feature => not @records.has(release.key_for(feature)))
}

// How a use stands to the record for its library, series and feature.
pub type Relation =
  | unrelated               // There's no such record, or its version is unknown.
  | covered_by(RecordKey)   // It's at an older version than the record's.
  | contradicts(RecordKey)  // It's at the record's version, or a later one.

pub fn Releases.relation_of(self, use: Use) -> Relation {
  claim (result is :covered_by(_)) == @covers(use)

  :library(library) = use.source else return :unrelated
  version = use.version else return :unrelated
  key: RecordKey = (library, series_of(version), use.feature)
  free_from = @records.get(key) else return :unrelated
  if version < free_from { :covered_by(key) } else { :contradicts(key) }
}
