// Compares the replies with a model that keeps every report, and works each answer out from them.
import ./projects { Build, Extent, Trigger, Use }

type Who = ann | bo | cy
type Old = goto | octal | tabs
type Place = own | json | xml
type Major = u8 where 1 <= it <= 3

table Gap  | days: Int {
  same_day | 0
  next_day | 1
  month    | 30
  season   | 89
}

data Sample {
  who: Who,
  gap: Gap,
  major: Major,
  extent: Extent,
  trigger: Trigger,
  uses: List<(Old, Place)>,
}

data Dated { day: Int, sample: Sample }

// Compiler 2 is the first to report tabs.
fn first_major(feature: Old) -> Int {
  if feature is :tabs { 2 } else { 1 }
}

// ## The model

fn rules_out(sample: Sample, feature: Old) -> Bool {
  sample.extent is :complete and sample.major >= first_major(feature)
}

// The latest report that says anything about a use decides.
fn is_used(history: [Dated], feature: Old, place: Place) -> Bool {
  latest = history.last_where(
    it => it.sample.uses.has((feature, place)) or rules_out(it.sample, feature)
  ) else return false
  latest.sample.uses.has((feature, place))
}

fn uses_any(history: [Dated], features: [Old], places: [Place]) -> Bool {
  features.any(feature => places.any(place => is_used(history, feature, place)))
}

fn is_sign_of_life(history: [Dated], at: Int) -> Bool {
  at == 0
    or history[at].sample.trigger is :manual
    or Old.all.any(feature => Place.all.any(place => {
      is_used(history[..at], feature, place) != is_used(history[..at + 1], feature, place)
    }))
}

fn is_active(history: [Dated], today: Int) -> Bool {
  any at in 0..history.size {
    today - history[at].day < 90 and is_sign_of_life(history, at)
  }
}

fn model_breaks(histories: [List<Dated>], features: [Old], today: Int) -> Text {
  active = histories.filter(history => is_active(history, today))
  broken = active.count(history => uses_any(history, features, Place.all))
  own = active.count(history => uses_any(history, features, [:own]))
  unsure = active.count(history => {
    not uses_any(history, features, Place.all)
      and not features.all(feature => history.any(it => rules_out(it.sample, feature)))
  })

  repeating = histories.count(history => {
    not is_active(history, today)
      and history.any(it => today - it.day < 90)
      and uses_any(history, features, Place.all)
  })

  "OK broken={broken} own={own} library_only={broken - own} unsure={unsure} repeating={repeating}"
}

// Counts the active projects that would break if only the `unfixed` places still used the features.
fn model_broken(histories: [List<Dated>], features: [Old], unfixed: [Place], today: Int) -> Int {
  histories.count(history => is_active(history, today) and uses_any(history, features, unfixed))
}

// ## The comparison

fn build_of(sample: Sample) -> Build {
  uses = sample.uses.map(((feature, place)) => Use {
    feature: feature.name,
    source: if place is :own { :own } else { :library(place.name) },
  })

  compiler = names.Version { major: sample.major, minor: 0, patch: 0 }
  Build { compiler, extent: sample.extent, trigger: sample.trigger, uses: Set.of(uses) }
}

fn field(row: Str, name: Str) -> Str {
  row.words().filter_map(word => word.strip_prefix("{name}=")).first() else panic("no such field")
}

test "BREAKS and FIXES agree with the whole history of reports" (samples: List<Sample>) {
  listed =
    catalog.parse(Map.of(Old.all, feature => (Text(feature.name), "{first_major(feature)}.0.0")))
  var saved = State.new(), histories = List.filled(Who.all.size, List<Dated>()), today: Day = 0
  for sample in samples {
    today += Day(sample.gap.days)
    _ = saved.record(state.project_id(sample.who.name), build_of(sample), today, listed)
    histories[Int(sample.who)].push(Dated { day: today, sample })
  }

  removals: List<List<Old>> = [[:goto], [:tabs], [:goto, :octal], [:goto, :octal, :tabs]]
  for features in removals {
    named = features.map(feature => Feature(feature.name))
    expect answer(saved, :breaks(named), listed, today) == model_breaks(histories, features, today)

    var unfixed = copy Place.all[..]
    beyond_fixing = model_broken(histories, features, [:own], today)
    for row in answer(saved, :fixes(named), listed, today).lines()[1..] {
      before = model_broken(histories, features, unfixed, today)
      unfixed.retain(place => not field(row, "fix").split(',').has(place.name))
      after = model_broken(histories, features, unfixed, today)
      expect field(row, "frees") == "{before - after}"
      expect field(row, "still_waiting") == "{after - beyond_fixing}"
    }

    expect model_broken(histories, features, unfixed, today) == beyond_fixing
  }
}
