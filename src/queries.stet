// Words the replies to maintainers' questions. Nothing here waits or changes the data.
import ./backlogs { Backlog }
import ./best_set
import ./catalog { Catalog, FeatureId, Removals }
import ./library_fixes
import ./names { Feature, Library, Version }
import ./projects { Day }
import ./protocol { Forecast, Query }
import ./refusal { Refusal }
import ./releases { RecordKey, Releases }
import ./removal_order
import ./scope { Scope }
import ./state { Projects, State }
import ./survey { Exposure, Impact }

// The most rows in a reply whose length would otherwise be up to anonymous reports.
const max_rows = 100

pub fn answer(state: State, query: Query, catalog: Catalog, today: Day) -> Text {
  match query {
    :summary => summary(state.projects, today)
    :unlisted => unlisted(state.projects, catalog, today)
    :releases => each_record(state.projects, state.releases, today)
    :versions(library, features) => {
      removals = catalog.removals(chosen(features, catalog))
      versions(state.projects, library, removals, catalog, today)
    }
    :as_reported(question) => forecast(state.projects, question, Scope { catalog }, today)
    :upgraded(question) => {
      scope = Scope { catalog, upgrades: copy state.releases }
      forecast(state.projects, question, scope, today)
    }
  }
}

fn forecast(projects: Projects, question: Forecast, scope: Scope, today: Day) -> Text {
  catalog = scope.catalog
  match question {
    :features => each_feature(survey.of(projects, scope, today), catalog)
    :breaks(features) => {
      removals = catalog.removals(chosen(features, catalog))
      "OK {describe(survey.impact(survey.of(projects, scope, today), removals))}"
    }
    :order(features) => {
      candidates = chosen(features, catalog)
      order(survey.of(projects, scope, today), candidates, catalog)
    }
    :best(count, features) => {
      candidates = chosen(features, catalog)
      if not (1 <= count <= candidates.size) { fail Refusal.bad_count }
      best(survey.of(projects, scope, today), candidates, count, catalog)
    }
    :fixes(features) => {
      removals = catalog.removals(chosen(features, catalog))
      fixes(backlogs.of(projects, scope, removals, today), catalog)
    }
  }
}

type Outcome = answered(Text) | refused(Refusal)

fn outcome(state: State, query: Query, catalog: Catalog, today: Day) -> Outcome {
  :answered(answer(state, query, catalog, today) catch reason { return :refused(reason) })
}

// Whatever releases are recorded, only UPGRADED and RELEASES can tell.
pub proof fn records_change_no_other_answer(
  a: State,
  b: State,
  query: Query,
  catalog: Catalog,
  today: Day,
) {
  require identical(a.projects, b.projects)
  require query is not :upgraded(_) and query is not :releases

  claim if outcome(a, query, catalog, today) returns in_a
      and outcome(b, query, catalog, today) returns in_b {
    in_a == in_b
  }
}

// A query that names no features is about all of them. An unlisted one is refused, since a
// misspelled feature would seem safe to remove.
fn chosen(features: [Feature], catalog: Catalog) -> List<FeatureId> {
  claim fails == any feature in features { catalog.first_compiler(feature) is none }
  claim if succeeds {
    every feature: Feature {
      if catalog.id_of(feature) is some(id) {
        result.has(id) == (features.is_empty() or features.has(feature))
      }
    }
  }

  if features.is_empty() { return catalog.ids() }

  var ids = List<FeatureId>()
  for feature in features {
    ids.push_unique(catalog.id_of(feature) else fail Refusal.not_listed)
  }

  ids.sorted()
}

fn summary(projects: Projects, today: Day) -> Text {
  var active = 0, repeating = 0, dormant = 0
  for row in projects.all() {
    match row.value().standing(today) {
      :active => active += 1
      :repeating => repeating += 1
      :dormant => dormant += 1
    }
  }

  "OK active={active} repeating={repeating} dormant={dormant}"
}

fn each_feature(exposures: [Exposure], catalog: Catalog) -> Text {
  listing(catalog.ids().map(id => {
    "feature={catalog.name_of(id)} {describe(survey.impact(exposures, catalog.removals([id])))}"
  }))
}

// A feature that's misspelled in the catalog looks unused. This is where its users show up.
fn unlisted(projects: Projects, catalog: Catalog, today: Day) -> Text {
  var users = Map<Feature, Int>()
  for row in projects.all() {
    project = row.value()
    if project.standing(today) is not :active { continue }
    for feature in Set.of(project.uses.map(use => use.feature)) {
      if catalog.id_of(feature) is none { users.increment(feature) }
    }
  }

  ranked = users.entry_list().sorted_by(entry => (-entry.value, entry.key[..]))
  listing(ranked.first_items(max_rows).map(entry => "feature={entry.key} projects={entry.value}"))
}

fn each_record(projects: Projects, recorded: Releases, today: Day) -> Text {
  var behind = Map<RecordKey, Int>(), contradicted = Map<RecordKey, Int>()
  for row in projects.all() {
    project = row.value()
    if project.standing(today) is not :active { continue }
    for relation in Set.of(project.uses.map(use => recorded.relation_of(use))) {
      match relation {
        :covered_by(key) => behind.increment(key)
        :contradicts(key) => contradicted.increment(key)
        :unrelated => {}
      }
    }
  }

  records = recorded.records.all()
    .to_list()
    .sorted_by((((library, _, feature), from)) => (library[..], from, feature[..]))
  listing(records.map(((key, from)) => {
    (library, _, feature) = key
    "library={library} from={from.text()} feature={feature} behind={behind.get(key) else 0} "
      + "contradicted={contradicted.get(key) else 0}"
  }))
}

fn versions(
  projects: Projects,
  library: Library,
  removals: Removals,
  catalog: Catalog,
  today: Day,
) -> Text {
  var users = Map<Version?, Int>()
  for row in projects.all() {
    project = row.value()
    if project.standing(today) is not :active { continue }

    var used = Set<Version?>()
    for use in project.uses {
      if use.source is :library(name)
          and name == library
          and catalog.id_of(use.feature) is some(id)
          and removals.has(id) {
        used.add(use.version)
      }
    }

    for version in used { users.increment(version) }
  }

  var ranked = users.entry_list()
  ranked.sort_with((a, b) => if a.value == b.value {
    is_newer(a.key, b.key)
  } else {
    a.value > b.value
  })

  listing(ranked.first_items(max_rows).map(entry => {
    "version={entry.key?.text() else "unknown"} projects={entry.value}"
  }))
}

// An unknown version counts as the oldest.
fn is_newer(a: Version?, b: Version?) -> Bool { (a else return false) > (b else return true) }

// Each row counts the projects that are broken by its step and those before it.
fn order(exposures: [Exposure], candidates: [FeatureId], catalog: Catalog) -> Text {
  var removed = List<FeatureId>(), rows = List<Text>()
  for step in removal_order.plan(exposures, candidates) {
    removed.extend(step)
    impact = survey.impact(exposures, catalog.removals(removed))
    rows.push("remove={names_of(step, catalog)} {describe(impact)}")
  }

  listing(rows)
}

fn best(exposures: [Exposure], candidates: [FeatureId], count: Size, catalog: Catalog) -> Text {
  choice = best_set.choose(exposures, candidates, count)
  impact = survey.impact(exposures, catalog.removals(choice.features))
  search = if choice.is_exact { "exact" } else { "approximate" }
  "OK remove={names_of(choice.features, catalog)} {describe(impact)} search={search}"
}

fn fixes(backlog: Backlog, catalog: Catalog) -> Text {
  proved require not backlog.waiting.has([])

  var rows = List<Text>()
  for fix in library_fixes.plan(backlog.waiting, max_rows) {
    features = Set.of(fix.libraries.flat_map(library => backlog.features[library]))
    rows.push(
      "fix={fix.libraries.join(",")} frees={fix.freed.sure} may_free={fix.freed.unsure} "
        + "still_waiting={fix.still_waiting} features={names_of(features.keys(), catalog)}"
    )
  }

  listing(rows)
}

fn names_of(ids: [FeatureId], catalog: Catalog) -> Text {
  ids.sorted().map(id => Text(catalog.name_of(id))).join(",")
}

fn describe(impact: Impact) -> Text {
  "broken={impact.broken()} own={impact.own} library_only={impact.library_only} "
    + "unsure={impact.unsure} repeating={impact.repeating}"
}

fn listing(rows: [Text]) -> Text {
  var reply = "OK rows={rows.size}"
  for row in rows { reply.add("\n{row}") }
  reply
}
