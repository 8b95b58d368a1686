// Parses the lines that clients send. README.md describes them.
import codec
import ./configurations { Configuration }
import ./headers { Extent, Header, Trigger }
import ./names { ConfigurationName, Feature, Library, Version }
import ./refusal { Refusal }
import ./releases { Change, Release }
import ./state { ProjectId }
import ./uses { Use }

const token_bytes = 16

pub type Request = report(ProjectId, Header) | login(token: Text) | query(Query) | change(Change)

pub type Query =
  | summary
  | unlisted
  | releases
  | versions(Library, List<Feature>)
  | as_reported(Forecast)
  | upgraded(Forecast)

// A question about what removals would break.
pub type Forecast =
  | features
  | breaks(List<Feature>)
  | order(List<Feature>)
  | best(count: Size, among: List<Feature>)
  | fixes(List<Feature>)

pub type ReportLine = use(Use) | skipped(Feature) | end

pub fn parse_request(line: [u8]) -> Request {
  words = text_of(line).words().list()
  match words {
    ["BUILD", token, version, extent, trigger, ..] if words.size <= 6 => :report(
      parse_token(token),
      Header {
        compiler: parse_version(version),
        extent: Extent.from_name(extent) else fail Refusal.bad_request,
        trigger: Trigger.from_name(trigger) else fail Refusal.bad_request,
        configuration: parse_configuration(words.get(5)),
      },
    )
    ["LOGIN", token] => :login(token)
    ["FIXED", library, version, _, ..] =>
      :change(:fixed(parse_release(library, version, words[3..])))
    ["UNFIXED", library, version, _, ..] =>
      :change(:unfixed(parse_release(library, version, words[3..])))
    ["SUMMARY"] => :query(:summary)
    ["UNLISTED"] => :query(:unlisted)
    ["RELEASES"] => :query(:releases)
    ["VERSIONS", library, ..] =>
      :query(:versions(parse_library(library), parse_features(words[2..])))
    ["UPGRADED", ..] => :query(:upgraded(parse_forecast(words[1..])))
    else => :query(:as_reported(parse_forecast(words)))
  }
}

fn parse_forecast(words: [Str]) -> Forecast {
  match words {
    ["FEATURES"] => :features
    ["BREAKS", ..] => :breaks(parse_features(words[1..]))
    ["ORDER", ..] => :order(parse_features(words[1..]))
    ["BEST", count, ..] => :best(parse_count(count), parse_features(words[2..]))
    ["FIXES", ..] => :fixes(parse_features(words[1..]))
    else => fail Refusal.bad_request
  }
}

// A library's name and version come from its manifest, which the sender can't mend. So an odd name
// only skips its own line, and an odd version is unknown.
pub fn parse_report_line(line: [u8]) -> ReportLine {
  // Whatever bytes follow IN, the line isn't refused for them, and its feature counts.
  spec sent = line.words().list()
  claim if sent is ["USE", word, "IN", name, ..]
      and word.utf8() is some(word_text)
      and Feature.of(word_text) is some(feature) {
    succeeds
      and if sent.size <= 5 and name.utf8() is some(text) and Library.of(text) is some(library) {
        result is :use(use) and use.feature == feature and use.source == :library(library)
      } else {
        result == :skipped(feature)
      }
  }

  match line.words().list() {
    ["USE", feature] => :use(Use { feature: parse_feature(text_of(feature)), source: :own })
    ["USE", feature, "IN", library] => library_use(parse_feature(text_of(feature)), library, none)
    ["USE", feature, "IN", library, version] =>
      library_use(parse_feature(text_of(feature)), library, known_version(version))
    // There's no telling where a name with spaces ends. This has more words than any form of USE,
    // so without a feature to count it's just malformed, and gets bad_request and not bad_name.
    ["USE", feature, "IN", _, _, _, ..] =>
      :skipped(Feature.of(text_of(feature)) else fail Refusal.bad_request)
    ["END"] => :end
    else => fail Refusal.bad_request
  }
}

fn library_use(feature: Feature, name: [u8], version: Version?) -> ReportLine {
  text = name.utf8() else return :skipped(feature)
  library = Library.of(text) else return :skipped(feature)
  :use(Use { feature, source: :library(library), version })
}

fn known_version(word: [u8]) -> Version? { names.parse_version(try word.utf8()) }

fn text_of(bytes: [u8]) -> Str { bytes.utf8() else fail Refusal.bad_request }

// The digits are decoded first, so that capitals don't make a second project.
fn parse_token(word: Str) -> ProjectId {
  claim if codec.from_hex(word) is some(bytes) and word.size == 32 {
    succeeds and result == state.project_id(bytes)
  } else {
    fails
  }

  token = codec.from_hex(word) else fail Refusal.bad_token
  if token.size != token_bytes { fail Refusal.bad_token }
  state.project_id(token)
}

fn parse_configuration(word: Str?) -> Configuration {
  name = word else return :unnamed
  configurations.configuration_named(ConfigurationName.of(name) else fail Refusal.bad_name)
}

fn parse_release(library: Str, version: Str, features: [Str]) -> Release {
  Release {
    library: parse_library(library),
    version: parse_version(version),
    features: Set.of(parse_features(features)),
  }
}

fn parse_count(word: Str) -> Size {
  number = word.parse_digits(10) else fail Refusal.bad_count
  Size.of(number) else fail Refusal.bad_count
}

fn parse_features(words: [Str]) -> List<Feature> { words.map(parse_feature) }
fn parse_feature(word: Str) -> Feature { Feature.of(word) else fail Refusal.bad_name }
fn parse_library(word: Str) -> Library { Library.of(word) else fail Refusal.bad_name }
fn parse_version(word: Str) -> Version { names.parse_version(word) else fail Refusal.bad_version }
