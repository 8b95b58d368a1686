// Compares the replies with a model that keeps every report, and works each answer out from them.
import ./builds { Build }
import ./configurations { Configuration }
import ./headers { Extent, Header, Trigger }
import ./quotas
import ./releases { Change, Release }
import ./skipped_features { SkippedLines }
import ./uses { Use }

type Who = ann | bo | cy
type Old = goto | octal | tabs
type Place = own | json | xml
type Target = unnamed | linux | windows
type Major = u8 where 1 <= it <= 3

table Gap  | days: Int {
  same_day | 0
  next_day | 1
  month    | 30
  season   | 89
}

// A library's versions, from the oldest.
table Pin | text: Str | series: Str {
  unknown | "unknown" | "none"
  v0_3_0  | "0.3.0"   | "0.3"
  v0_3_1  | "0.3.1"   | "0.3"
  v0_4_0  | "0.4.0"   | "0.4"
  v1_2_0  | "1.2.0"   | "1"
  v1_9_0  | "1.9.0"   | "1"
  v1_10_0 | "1.10.0"  | "1"
  v2_0_0  | "2.0.0"   | "2"
}

data Seen { feature: Old, place: Place, pin: Pin }

data Sample {
  who: Who,
  gap: Gap,
  major: Major,
  extent: Extent,
  trigger: Trigger,
  target: Target,
  lines: List<Seen>,
  skipped: List<Old>,  // The features of its lines with odd libraries.
}

// A project's own code has no version.
fn Sample.uses(self) -> List<Seen> {
  @lines.map(use => Seen { ..use, pin: if use.place is :own { :unknown } else { use.pin } })
}

type Known = Pin where it is not :unknown
type Dependency = Place where it is not :own

// A maintainer's FIXED or UNFIXED.
data Notice { is_fixed: Bool, library: Dependency, pin: Known, features: List<Old> }

data Dated { day: Int, sample: Sample }

// Compiler 2 is the first to report tabs.
fn first_major(feature: Old) -> Int {
  if feature is :tabs { 2 } else { 1 }
}

// ## The model

fn rules_out(sample: Sample, feature: Old) -> Bool {
  sample.extent is :complete and sample.major >= first_major(feature)
}

// The latest report that says anything about a configuration's use decides.
fn is_used_on(history: [Dated], target: Target, feature: Old, reports: fn(Sample) -> Bool) -> Bool {
  latest = history.last_where(it => if reports(it.sample) {
    it.sample.target == target
  } else {
    rules_out(it.sample, feature) and (it.sample.target == target or target is :unnamed)
  }) else return false

  reports(latest.sample)
}

fn uses_after(history: [Dated]) -> List<Seen> {
  reported = Set.of(history.flat_map(it => it.sample.uses())).keys()
  reported.filter(
    use => Target.all.any(
      target => is_used_on(history, target, use.feature, it => it.uses().has(use))
    )
  )
}

fn skips_any(history: [Dated], features: [Old]) -> Bool {
  features.any(feature => {
    Target.all.any(target => is_used_on(history, target, feature, it => it.skipped.has(feature)))
  })
}

// This leaves out the uses that the records in `taken` cover.
fn uses_any(history: [Dated], taken: [Seen], features: [Old], places: [Place]) -> Bool {
  uses_after(history).any(use => {
    features.has(use.feature)
      and places.has(use.place)
      and not taken.any(record => covers(record, use))
  })
}

fn would_break(history: [Dated], taken: [Seen], features: [Old]) -> Bool {
  uses_any(history, taken, features, Place.all) or skips_any(history, features)
}

fn unpinned(uses: [Seen]) -> Set<Seen> { Set.of(uses.map(use => Seen { ..use, pin: :unknown })) }

fn is_news(history: [Dated], at: Int) -> Bool {
  at == 0 or unpinned(uses_after(history[..at])) != unpinned(uses_after(history[..at + 1]))
}

fn is_same_job(a: Sample, b: Sample) -> Bool {
  a.trigger is :automated and b.trigger is :automated and unpinned(a.uses()) == unpinned(b.uses())
}

fn is_sign_of_life(history: [Dated], at: Int) -> Bool {
  sample = history[at].sample
  is_rerun = history[..at].any(earlier => is_same_job(earlier.sample, sample))
  sample.trigger is :manual or (is_news(history, at) and not is_rerun)
}

fn is_active(history: [Dated], today: Int) -> Bool {
  any at in 0..history.size {
    today - history[at].day < 90 and is_sign_of_life(history, at)
  }
}

// Returns what the last of a project's builds costs in quota.
fn model_cost(history: [Dated]) -> Int {
  (earlier, Dated { day, sample }) = (history[..history.size - 1], history[history.size - 1])
  new_uses = Set.of(sample.uses())
    .count(use => not is_used_on(earlier, sample.target, use.feature, it => it.uses().has(use)))
  new_skipped = Set.of(sample.skipped).count(
    feature => not is_used_on(earlier, sample.target, feature, it => it.skipped.has(feature))
  )

  additions = Int(earlier.is_empty()) + new_uses + new_skipped
  if additions > 0 or earlier.all(it => it.day < day) { return additions }

  is_new_job =
    sample.trigger is :automated and not earlier.any(it => is_same_job(it.sample, sample))
  is_newer_compiler = not earlier.any(it => {
    it.sample.major >= sample.major and (sample.extent is :partial or it.sample.extent is :complete)
  })

  Int(is_new_job or is_newer_compiler)
}

fn is_seen_whole(history: [Dated], features: [Old]) -> Bool {
  history.any(it => features.all(feature => rules_out(it.sample, feature)))
}

fn model_breaks(histories: [List<Dated>], taken: [Seen], features: [Old], today: Int) -> Text {
  active = histories.filter(history => is_active(history, today))
  broken = active.count(history => would_break(history, taken, features))
  own = active.count(history => uses_any(history, taken, features, [:own]))
  unsure = active.count(history => {
    not would_break(history, taken, features)
      and not features.all(feature => history.any(it => rules_out(it.sample, feature)))
  })

  repeating = histories.count(history => {
    not is_active(history, today)
      and history.any(it => today - it.day < 90)
      and would_break(history, taken, features)
  })

  "OK broken={broken} own={own} library_only={broken - own} unsure={unsure} repeating={repeating}"
}

// Counts the active projects that would break if only the `unfixed` places still used the features.
fn model_broken(
  histories: [List<Dated>],
  taken: [Seen],
  features: [Old],
  unfixed: [Place],
  today: Int,
) -> Int {
  histories.count(
    history => is_active(history, today) and uses_any(history, taken, features, unfixed)
  )
}

// Returns the features that these libraries use, in active projects whose own code wouldn't break.
fn model_in_the_way(
  histories: [List<Dated>],
  taken: [Seen],
  features: [Old],
  libraries: [Place],
  today: Int,
) -> List<Old> {
  helped = histories.filter(
    history => is_active(history, today) and not uses_any(history, taken, features, [:own])
  )
  features.filter(feature => helped.any(history => uses_any(history, taken, [feature], libraries)))
}

fn model_versions(
  histories: [List<Dated>],
  library: Place,
  features: [Old],
  today: Int,
) -> List<Text> {
  active =
    histories.filter(history => is_active(history, today)).map(history => uses_after(history))
  var rows = List<Text>()
  for count in reverse 1..=active.size {
    for pin in Pin.all.reversed() {
      users = active.count(uses => features.any(feature => uses.has(Seen {
        feature,
        place: library,
        pin,
      })))

      if users == count { rows.push("version={pin.text} projects={count}") }
    }
  }

  rows
}

fn are_in_one_series(a: Seen, b: Seen) -> Bool {
  a.feature == b.feature and a.place == b.place and a.pin.series == b.pin.series
}

// Returns the records, in the order of RELEASES. The latest notice about each one decides.
fn model_records(notices: [Notice]) -> List<Seen> {
  var records = List<Seen>()
  for place in Place.all {
    for pin in Pin.all {
      for feature in Old.all {
        latest = notices.last_where(
          it => it.library == place and it.pin.series == pin.series and it.features.has(feature)
        ) else continue
        if latest.is_fixed and latest.pin == pin { records.push(Seen { feature, place, pin }) }
      }
    }
  }

  records
}

fn covers(record: Seen, use: Seen) -> Bool {
  are_in_one_series(record, use) and Int(use.pin) < Int(record.pin)
}

fn model_releases(histories: [List<Dated>], records: [Seen], today: Int) -> List<Text> {
  active =
    histories.filter(history => is_active(history, today)).map(history => uses_after(history))
  records.map(record => {
    behind = active.count(uses => uses.any(use => covers(record, use)))
    contradicted = active.count(
      uses => uses.any(use => are_in_one_series(record, use) and Int(use.pin) >= Int(record.pin))
    )
    "library={record.place.name} from={record.pin.text} feature={record.feature.name} "
      + "behind={behind} contradicted={contradicted}"
  })
}

// ## The comparison

fn old_features() -> Catalog {
  catalog.parse(Map.of(Old.all, feature => (Text(feature.name), "{first_major(feature)}.0.0")))
}

fn build_of(sample: Sample) -> Build {
  uses = sample.uses().map(use => Use {
    feature: use.feature.name,
    source: if use.place is :own { :own } else { :library(use.place.name) },
    version: names.parse_version(use.pin.text),
  })

  compiler = names.Version { major: sample.major, minor: 0, patch: 0 }
  configuration: Configuration = if sample.target is :unnamed {
    :unnamed
  } else {
    configurations.configuration_named(sample.target.name)
  }

  Build {
    header: Header { compiler, extent: sample.extent, trigger: sample.trigger, configuration },
    uses: Set.of(uses),
    skipped: SkippedLines {
      features: Set.of(sample.skipped.map(feature => Feature(feature.name))),
    },
  }
}

fn change_of(notice: Notice) -> Change {
  release = Release {
    library: notice.library.name,
    version: names.parse_version(notice.pin.text) else panic("it's known"),
    features: Set.of(notice.features.map(feature => Feature(feature.name))),
  }

  if notice.is_fixed { :fixed(release) } else { :unfixed(release) }
}

fn field(row: Str, name: Str) -> Str {
  row.words().filter_map(word => word.strip_prefix("{name}=")).first() else panic("no such field")
}

fn features_in(row: Str, name: Str) -> List<Old> {
  field(row, name).split(',').map(word => Old.from_name(word) else panic("no such feature"))
}

fn counts_in(row: Str) -> Text {
  counts = ["broken", "own", "library_only", "unsure", "repeating"]
  "OK {counts.map(name => "{name}={field(row, name)}").join(" ")}"
}

test "the counts in each answer agree with the whole history of reports" (
  samples: List<Sample>,
  notices: List<Notice>,
) {
  check_history(without_skipped(samples), notices)
}

// Drawn builds skip most features, which would hide a mistake in counting the uses.
fn without_skipped(samples: [Sample]) -> List<Sample> {
  samples.map(sample => Sample { ..sample, skipped: [] })
}

// Drawn versions seldom match, so this is where most builds repeat or drop an earlier one's uses.
test "the counts agree with a history that has no versions" (samples: List<Sample>) {
  check_history(
    without_skipped(samples)
      .map(sample => Sample { ..sample, lines: unpinned(sample.lines).keys() }),
    [],
  )
}

// Drawn notices seldom cover a use, so this starts with some that cover many.
test "the counts agree with a history in which many fixes are recorded" (
  samples: List<Sample>,
  notices: List<Notice>,
) {
  fixes: List<Notice> = [
    Notice { is_fixed: true, library: :json, pin: :v0_3_1, features: [:goto, :octal, :tabs] },
    Notice { is_fixed: true, library: :json, pin: :v1_10_0, features: [:goto, :octal] },
    Notice { is_fixed: true, library: :xml, pin: :v0_3_1, features: [:goto, :tabs] },
    Notice { is_fixed: true, library: :xml, pin: :v1_9_0, features: [:goto, :octal, :tabs] },
  ]
  check_history(without_skipped(samples), fixes + notices)
}

// In the sparse history, a build's uses and its skipped features seldom hide each other.
test "the counts agree with a history that has skipped lines" (
  samples: List<Sample>,
  notices: List<Notice>,
) {
  sparse = samples.map(sample => Sample {
    ..sample,
    lines: sample.lines.first_items(1),
    skipped: sample.skipped.first_items(1),
  })

  check_history(each(samples, sparse), notices)
}

fn check_history(samples: [Sample], notices: [Notice]) {
  listed = old_features()
  var saved = State.new(), histories = List.filled(Who.all.size, List<Dated>()), today: Day = 0
  for sample in samples {
    today += Day(sample.gap.days)
    id = state.project_id(sample.who.name)
    cost = quotas.cost_of(saved.projects.get(id), build_of(sample), today, listed)
    use_count = saved.record(id, build_of(sample), today, listed)
    edit history = histories[Int(sample.who)]
    history.push(Dated { day: today, sample })
    expect use_count == uses_after(history).size
    expect cost == model_cost(history)
  }

  for at, notice in notices {
    expect saved.releases.apply(change_of(notice), listed) == model_records(notices[..at + 1]).size
  }

  records = model_records(notices)
  expect answer(saved, :releases, listed, today)
    == listing(model_releases(histories, records, today))

  for features in removals {
    named = features.map(feature => Feature(feature.name))
    expect answer(saved, :versions("json", named), listed, today)
      == listing(model_versions(histories, :json, features, today))
  }

  check_forecasts(
    histories,
    [],
    today,
    question => answer(saved, :as_reported(question), listed, today),
  )
  check_forecasts(
    histories,
    records,
    today,
    question => answer(saved, :upgraded(question), listed, today),
  )
}

const removals: List<List<Old>> = [[:goto], [:tabs], [:goto, :octal], [:goto, :octal, :tabs]]

// The replies should be those for the histories without the uses that `taken` covers.
fn check_forecasts(histories: [List<Dated>], taken: [Seen], today: Int, ask: fn(Forecast) -> Text) {
  for row in ask(:features).lines()[1..] {
    expect counts_in(row) == model_breaks(histories, taken, features_in(row, "feature"), today)
  }

  for features in removals {
    named = features.map(feature => Feature(feature.name))
    expect ask(:breaks(named)) == model_breaks(histories, taken, features, today)

    var removed = List<Old>()
    for row in ask(:order(named)).lines()[1..] {
      removed += features_in(row, "remove")
      expect counts_in(row) == model_breaks(histories, taken, removed, today)
    }

    expect removed.sorted_by(feature => feature.name) == features
    for count in 1..=features.size {
      row = ask(:best(count, named))
      expect counts_in(row) == model_breaks(histories, taken, features_in(row, "remove"), today)
    }

    var unfixed = copy Place.all[..]
    beyond_fixing = model_broken(histories, taken, features, [:own], today)
    seen_whole = histories.filter(
      history => is_seen_whole(history, features) and not skips_any(history, features)
    )
    for row in ask(:fixes(named)).lines()[1..] {
      before = model_broken(histories, taken, features, unfixed, today)
      whole_before = model_broken(seen_whole, taken, features, unfixed, today)
      unfixed.retain(place => not field(row, "fix").split(',').has(place.name))
      after = model_broken(histories, taken, features, unfixed, today)
      frees = whole_before - model_broken(seen_whole, taken, features, unfixed, today)
      expect field(row, "frees") == "{frees}"
      expect field(row, "may_free") == "{before - after - frees}"
      expect field(row, "still_waiting") == "{after - beyond_fixing}"

      libraries = Place.all.filter(place => field(row, "fix").split(',').has(place.name))
      expect features_in(row, "features")
        == model_in_the_way(histories, taken, features, libraries, today)
    }

    expect model_broken(histories, taken, features, unfixed, today) == beyond_fixing
  }
}

// The first night can change what the jobs find on the second, and after that nothing is new.
test "no set of nightly jobs keeps a project active" (earlier: List<Sample>, jobs: List<Sample>) {
  listed = old_features()
  id = state.project_id("abandoned")
  var saved = State.new()
  for sample in earlier { _ = saved.record(id, build_of(sample), 0, listed) }
  for night in [0, 1, 2, 3, 91] {
    for job in jobs {
      _ = saved.record(id, build_of(Sample { ..job, trigger: :automated }), Day(night), listed)
    }
  }

  expect field(answer(saved, :summary, listed, 91), "active") == "0"
}

test "jobs that have all run before don't revive a project, under any compilers and any list" (
  earlier: Sample,
  jobs: List<(Sample, Major)>,
  listed_later: List<(Old, Major)>,
) {
  id = state.project_id("abandoned")
  var saved = State.new()
  _ = saved.record(id, build_of(earlier), 0, old_features())
  for (job, _) in jobs {
    _ = saved.record(id, build_of(Sample { ..job, trigger: :automated }), 0, old_features())
  }

  listed = catalog.parse(Map.of(listed_later, it => (Text(it.0.name), "{it.1}.0.0")))
  for (job, major) in jobs {
    _ = saved.record(id, build_of(Sample { ..job, trigger: :automated, major }), 90, listed)
  }

  expect field(answer(saved, :summary, listed, 90), "active") == "0"
}

test "versions change no answer that goes by a library's name" (samples: List<Sample>) {
  listed = old_features()
  var pinned = State.new(), plain = State.new(), today: Day = 0
  for sample in samples {
    today += Day(sample.gap.days)
    id = state.project_id(sample.who.name)
    _ = pinned.record(id, build_of(sample), today, listed)
    _ = plain.record(
      id,
      build_of(Sample { ..sample, lines: unpinned(sample.lines).keys() }),
      today,
      listed,
    )

    forecasts: List<Forecast> = [:features, :order([]), :best(2, []), :fixes([])]
    for question in forecasts.map(it => Query.as_reported(it)) + [:summary] {
      expect answer(pinned, question, listed, today) == answer(plain, question, listed, today)
    }
  }
}

// ## Cases that the samples seldom reach

fn goto_and_octal() -> Catalog {
  catalog.parse(Map.of_pairs([("octal", "1.0.0"), ("goto", "1.0.0")]))
}

fn own(feature: Str) -> Use { Use { feature, source: :own } }
fn goto_in(library: Str) -> Use { Use { feature: "goto", source: :library(library) } }

fn record_nightly(edit saved: State, project: Int, day: Day, uses: [Use]) {
  compiler = names.Version { major: 1, minor: 0, patch: 0 }
  header = Header { compiler, extent: :complete, trigger: :automated }
  build = Build { header, uses: Set.of(uses) }
  _ = saved.record(state.project_id("{project}"), build, day, goto_and_octal())
}

test "UNLISTED leaves out dormant and repeating projects" {
  var saved = State.new()
  record_nightly(edit saved, project: 1, day: 0, uses: [own("macros"), own("eval")])
  record_nightly(edit saved, project: 2, day: 0, uses: [own("macros")])
  record_nightly(edit saved, project: 2, day: 90, uses: [own("macros")])
  record_nightly(edit saved, project: 3, day: 90, uses: [own("macros")])

  expect answer(saved, :summary, goto_and_octal(), 90) == "OK active=1 repeating=1 dormant=1"
  expect answer(saved, :unlisted, goto_and_octal(), 90) == "OK rows=1\nfeature=macros projects=1"
}

test "UNLISTED gives the 100 most used features, and a tie goes to the first by name" {
  var saved = State.new()
  uses = List.filled_by(102, i => own("f{i.zero_pad(3)}"))
  record_nightly(edit saved, project: 1, day: 0, uses: uses.reversed())
  record_nightly(edit saved, project: 2, day: 0, uses: [own("f101")])

  tied = List.filled_by(99, i => "\nfeature=f{i.zero_pad(3)} projects=1").join("")
  expect answer(saved, :unlisted, goto_and_octal(), 0)
    == "OK rows=100\nfeature=f101 projects=2{tied}"
}

test "VERSIONS gives the 100 most used, and leaves out features that aren't listed" {
  var saved = State.new()
  uses =
    List.filled_by(102, i => Use { ..goto_in("json"), version: names.parse_version("1.{i}.0") })
  record_nightly(edit saved, project: 1, day: 0, uses: uses + [goto_in("json")])
  record_nightly(edit saved, project: 2, day: 0, uses: [goto_in("json")])
  record_nightly(edit saved, project: 3, day: 0, uses: [Use { ..uses[0], feature: "macros" }])

  tied = List.filled_by(99, i => "\nversion=1.{101 - i}.0 projects=1").join("")
  expect answer(saved, :versions("json", []), goto_and_octal(), 0)
    == "OK rows=100\nversion=unknown projects=2{tied}"
}

test "FIXES stops after 100 steps, and still counts the projects that are left" {
  var saved = State.new()
  for project in 0..102 {
    record_nightly(edit saved, project, day: 0, uses: [goto_in("lib{project.zero_pad(3)}")])
  }

  rows = List.filled_by(
    100,
    i => "\nfix=lib{i.zero_pad(3)} frees=1 may_free=0 still_waiting={101 - i} features=goto",
  )
  expect answer(saved, :as_reported(:fixes([])), goto_and_octal(), 0)
    == "OK rows=100{rows.join("")}"
}

test "a step of FIXES with two libraries names the features of both" {
  var saved = State.new()
  octal_in_xml = Use { feature: "octal", source: :library("xml") }
  record_nightly(edit saved, project: 1, day: 0, uses: [goto_in("json"), octal_in_xml])
  expect answer(saved, :as_reported(:fixes([])), goto_and_octal(), 0)
    == "OK rows=1\nfix=json,xml frees=1 may_free=0 still_waiting=0 features=goto,octal"
}

test "a tie in FIXES goes to fewer libraries, and then to the first by name" {
  // Each of these frees one project for each library.
  var needs: List<Text> = ["xml", "log", "b c", "b c", "d a", "d a"]
  if each(false, true) { needs.reverse() }

  var saved = State.new()
  for project, libraries in needs {
    record_nightly(edit saved, project, day: 0, uses: libraries.words().map(goto_in))
  }

  reply = answer(saved, :as_reported(:fixes([])), goto_and_octal(), 0)
  expect reply.lines()[1..].map(row => field(row, "fix")) == ["log", "xml", "a,d", "b,c"]
}

test "a tie in ORDER goes to the first by name, however the features are listed or asked for" {
  var saved = State.new()
  record_nightly(edit saved, project: 1, day: 0, uses: [own("octal")])
  record_nightly(edit saved, project: 2, day: 0, uses: [own("goto")])

  questions: List<Forecast> = [:order([]), :order(["octal", "goto"])]
  for question in questions {
    reply = answer(saved, :as_reported(question), goto_and_octal(), 0)
    expect reply.lines()[1..].map(row => field(row, "remove")) == ["goto", "octal"]
  }
}

test "of two complete builds that disagree and give no names, only the later is counted" {
  var saved = State.new()
  record_nightly(edit saved, project: 1, day: 0, uses: [own("goto")])
  record_nightly(edit saved, project: 1, day: 0, uses: [own("octal")])
  expect field(answer(saved, :as_reported(:breaks(["goto"])), goto_and_octal(), 0), "broken") == "0"
  expect field(answer(saved, :as_reported(:breaks(["octal"])), goto_and_octal(), 0), "broken")
    == "1"
}
