// Words the replies to maintainers' questions. Other modules do the counting, and nothing here
// waits or changes the data.
import ./backlogs { Backlog }
import ./best_set
import ./catalog { Catalog, FeatureId, Removals }
import ./census
import ./library_fixes
import ./names { Feature, Library }
import ./projects { Day }
import ./protocol { Forecast, Query }
import ./refusal { Refusal }
import ./releases { Releases }
import ./removal_order
import ./scope { Scope }
import ./state { Projects, State }
import ./survey { Exposure, Impact }

// The most rows in a reply whose length would otherwise be up to anonymous reports.
const max_rows = 100

pub fn answer(state: State, query: Query, catalog: Catalog, today: Day) -> Text {
  match query {
    :summary => summary(state.projects, today)
    :unlisted => unlisted(state.projects, catalog, today)
    :releases => each_record(state.projects, state.releases, today)
    :versions(library, features) => {
      removals = catalog.removals(chosen(features, catalog))
      versions(state.projects, library, removals, catalog, today)
    }
    :as_reported(question) => forecast(state.projects, question, Scope { catalog }, today)
    :upgraded(question) => {
      scope = Scope { catalog, upgrades: copy state.releases }
      forecast(state.projects, question, scope, today)
    }
  }
}

fn forecast(projects: Projects, question: Forecast, scope: Scope, today: Day) -> Text {
  catalog = scope.catalog
  match question {
    :features => each_feature(survey.of(projects, scope, today), catalog)
    :breaks(features) => {
      removals = catalog.removals(chosen(features, catalog))
      "OK {describe(survey.impact(survey.of(projects, scope, today), removals))}"
    }
    :order(features) => {
      candidates = chosen(features, catalog)
      order(survey.of(projects, scope, today), candidates, catalog)
    }
    :best(count, features) => {
      candidates = chosen(features, catalog)
      if not (1 <= count <= candidates.size) { fail Refusal.bad_count }
      best(survey.of(projects, scope, today), candidates, count, catalog)
    }
    :fixes(features) => {
      removals = catalog.removals(chosen(features, catalog))
      fixes(backlogs.of(projects, scope, removals, today), catalog)
    }
  }
}

// A query that names no features is about all of them. An unlisted one is refused, since a
// misspelled feature would seem safe to remove.
fn chosen(features: [Feature], catalog: Catalog) -> List<FeatureId> {
  claim fails == any feature in features { catalog.first_compiler(feature) is none }
  claim if succeeds {
    every feature: Feature {
      if catalog.id_of(feature) is some(id) {
        result.has(id) == (features.is_empty() or features.has(feature))
      }
    }
  }

  if features.is_empty() { return catalog.ids() }

  var ids = List<FeatureId>()
  for feature in features {
    ids.push_unique(catalog.id_of(feature) else fail Refusal.not_listed)
  }

  ids.sorted()
}

fn summary(projects: Projects, today: Day) -> Text {
  count = census.by_standing(projects, today)
  "OK active={count.active} repeating={count.repeating} dormant={count.dormant}"
}

fn each_feature(exposures: [Exposure], catalog: Catalog) -> Text {
  listing(catalog.ids().map(id => {
    "feature={catalog.name_of(id)} {describe(survey.impact(exposures, catalog.removals([id])))}"
  }))
}

// A feature that's misspelled in the catalog looks unused. This is where its users show up.
fn unlisted(projects: Projects, catalog: Catalog, today: Day) -> Text {
  ranked = census.by_unlisted_feature(projects, catalog, today)
  listing(ranked.first_items(max_rows).map(entry => "feature={entry.key} projects={entry.value}"))
}

fn each_record(projects: Projects, recorded: Releases, today: Day) -> Text {
  users = census.by_relation(projects, recorded, today)
  records = recorded.records.all()
    .to_list()
    .sorted_by((((library, _, feature), from)) => (library[..], from, feature[..]))
  listing(records.map(((key, from)) => {
    (library, _, feature) = key
    "library={library} from={from.text()} feature={feature} "
      + "behind={users.get(:covered_by(key)) else 0} "
      + "contradicted={users.get(:contradicts(key)) else 0}"
  }))
}

fn versions(
  projects: Projects,
  library: Library,
  removals: Removals,
  catalog: Catalog,
  today: Day,
) -> Text {
  ranked = census.by_version(projects, library, removals, catalog, today)
  listing(ranked.first_items(max_rows).map(entry => {
    "version={entry.key?.text() else "unknown"} projects={entry.value}"
  }))
}

// Each row counts the projects that are broken by its step and those before it.
fn order(exposures: [Exposure], candidates: [FeatureId], catalog: Catalog) -> Text {
  var removed = List<FeatureId>(), rows = List<Text>()
  for step in removal_order.plan(exposures, candidates) {
    removed.extend(step)
    impact = survey.impact(exposures, catalog.removals(removed))
    rows.push("remove={names_of(step, catalog)} {describe(impact)}")
  }

  listing(rows)
}

fn best(exposures: [Exposure], candidates: [FeatureId], count: Size, catalog: Catalog) -> Text {
  choice = best_set.choose(exposures, candidates, count)
  impact = survey.impact(exposures, catalog.removals(choice.features))
  search = if choice.is_exact { "exact" } else { "approximate" }
  "OK remove={names_of(choice.features, catalog)} {describe(impact)} search={search}"
}

fn fixes(backlog: Backlog, catalog: Catalog) -> Text {
  proved require not backlog.waiting.has([])

  var rows = List<Text>()
  for fix in library_fixes.plan(backlog.waiting, max_rows) {
    features = Set.of(fix.libraries.flat_map(library => backlog.features[library]))
    rows.push(
      "fix={fix.libraries.join(",")} "
        + "frees={fix.freed.fully_known} may_free={fix.freed.partly_known} "
        + "still_waiting={fix.still_waiting} features={names_of(features.keys(), catalog)}"
    )
  }

  listing(rows)
}

fn names_of(ids: [FeatureId], catalog: Catalog) -> Text {
  ids.sorted().map(id => Text(catalog.name_of(id))).join(",")
}

fn describe(impact: Impact) -> Text {
  "broken={impact.broken()} own={impact.own} library_only={impact.library_only} "
    + "unsure={impact.unsure} repeating={impact.repeating}"
}

fn listing(rows: [Text]) -> Text {
  var reply = "OK rows={rows.size}"
  for row in rows { reply.add("\n{row}") }
  reply
}

// ## A proof about releases

// This and `outcome` are only for the proof, which compares refusals as well as replies.
type Outcome = answered(Text) | refused(Refusal)

fn outcome(state: State, query: Query, catalog: Catalog, today: Day) -> Outcome {
  :answered(answer(state, query, catalog, today) catch reason { return :refused(reason) })
}

// Whatever releases are recorded, only UPGRADED and RELEASES can tell.
pub proof fn records_change_no_other_answer(
  a: State,
  b: State,
  query: Query,
  catalog: Catalog,
  today: Day,
) {
  require identical(a.projects, b.projects)
  require query is not :upgraded(_) and query is not :releases

  claim if outcome(a, query, catalog, today) returns in_a
      and outcome(b, query, catalog, today) returns in_b {
    in_a == in_b
  }
}
