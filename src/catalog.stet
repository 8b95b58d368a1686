// The outdated features that the maintainers are thinking of removing.
import settings
import ./names { Feature, Version }

pub const max_features = 256

// Each feature has the version of the first compiler that reports it.
pub type Catalog { first_compilers: Map<Feature, Version> }
  where first_compilers.size <= max_features

pub type Invalid = too_many_features | bad_name(Text) | bad_version(Text)

Invalid is Shown {
  fn text(self) -> LogLine {
    match self {
      :too_many_features => "it lists more than {max_features} features"
      :bad_name(name) => "{name} isn't a feature's name"
      :bad_version(version) => "{version} isn't a version, such as 1.4.0"
    }
  }
}

// Reads a JSON object that gives each feature's first compiler.
pub fn load(file: Path) -> Catalog {
  parse(settings.json_file<Map<Text, Text>>(file)) catch Invalid(problem) {
    fail settings.invalid("--features", "{problem}")
  }
}

pub fn parse(entries: Map<Text, Text>) -> Catalog {
  if entries.size > max_features { fail Invalid.too_many_features }

  var first_compilers = Map<Feature, Version>()
  for name in entries.keys().sorted() {
    feature = Feature.of(name) else fail Invalid.bad_name(name)
    first_compilers[feature] =
      names.parse_version(entries[name]) else fail Invalid.bad_version(entries[name])
  }

  Catalog { first_compilers }
}

// Returns none for a feature that isn't listed.
pub fn Catalog.first_compiler(self, feature: Feature) -> Version? { @first_compilers.get(feature) }
