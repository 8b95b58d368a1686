// The outdated features that the maintainers are thinking of removing.
import settings
import ./names { Feature, Version }

pub const max_features = 256

// A feature's position in the catalog, which is in the order of their names.
pub type FeatureId = u8

// Each feature has the version of the first compiler that reports it.
pub type Catalog { first_compilers: Map<Feature, Version> }
  where first_compilers.size <= max_features

pub type Invalid = too_many_features | bad_name(Text) | bad_version(Text)

Invalid is Shown {
  fn text(self) -> LogLine {
    match self {
      :too_many_features => "it lists more than {max_features} features"
      :bad_name(name) => "{name} isn't a feature's name"
      :bad_version(version) => "{version} isn't a version, such as 1.4.0"
    }
  }
}

// Reads a JSON object that gives each feature's first compiler.
pub fn load(file: Path) -> Catalog {
  parse(settings.json_file<Map<Text, Text>>(file)) catch Invalid(problem) {
    fail settings.invalid("--features", "{problem}")
  }
}

pub fn parse(entries: Map<Text, Text>) -> Catalog {
  if entries.size > max_features { fail Invalid.too_many_features }

  var first_compilers = Map<Feature, Version>()
  for name in entries.keys().sorted() {
    feature = Feature.of(name) else fail Invalid.bad_name(name)
    first_compilers[feature] =
      names.parse_version(entries[name]) else fail Invalid.bad_version(entries[name])
  }

  Catalog { first_compilers }
}

// Returns none for a feature that isn't listed.
pub fn Catalog.first_compiler(self, feature: Feature) -> Version? { @first_compilers.get(feature) }

// Returns none for a feature that isn't listed.
pub fn Catalog.id_of(self, feature: Feature) -> FeatureId? {
  claim if result is some(id) { @name_of(id) == feature } else { @first_compiler(feature) is none }

  FeatureId(try @first_compilers.position(feature))
}

pub fn Catalog.name_of(self, id: FeatureId) -> read Feature { @first_compilers.key_at(id) }

pub fn Catalog.ids(self) -> List<FeatureId> {
  List.filled_by(@first_compilers.size, at => FeatureId(at))
}

// A set of features to remove.
pub type Removals {
  is_removed: [Bool; max_features],
  first_compiler: Version?,  // The first that reports all of them.
}

pub fn Catalog.removals(self, ids: [FeatureId]) -> Removals {
  claim every id: FeatureId { result.has(id) == ids.has(id) }
  claim every compiler: Version {
    result.are_reported_by(compiler)
      == every id in ids { compiler >= @first_compilers.value_at(id) }
  }

  claim result.are_reported_by(none) == ids.is_empty()

  var is_removed = [false; max_features]
  for id in ids { is_removed[id] = true }

  Removals { is_removed, first_compiler: ids.map(id => @first_compilers.value_at(id)).max() }
}

pub fn Removals.has(self, id: FeatureId) -> Bool { @is_removed[id] }
pub fn Removals.has_any(self, ids: [FeatureId]) -> Bool { ids.any(id => @has(id)) }

pub fn Removals.are_reported_by(self, compiler: Version?) -> Bool {
  needed = @first_compiler else return true
  compiler is some(version) and version >= needed
}
