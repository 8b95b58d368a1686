// The saved data: one row for each project, and the releases that maintainers have recorded.
import sha256
import server/saved_state
import server/store
import ./builds { Build }
import ./catalog { Catalog }
import ./configurations { Configuration, max_configurations }
import ./names { Feature }
import ./projects { Day, Project }
import ./quotas { Quotas }
import ./refusal { Refusal }
import ./releases { Releases }
import ./uses { are_alike }

// The hash of a project's token. The token itself isn't kept, so a copy of the data doesn't let
// anyone report as that project.
pub type ProjectId = [u8; 32]

pub fn project_id(token: [u8]) -> ProjectId {
  // With any other hash, a project that's already saved would get a second row.
  claim result == sha256.sha256(token)

  sha256.sha256(token)
}

pub type Projects = store.Table<ProjectId, Project>

pub type State {
  pub readonly projects: Projects = store.Table(),
  pub releases: Releases = Releases.new(),
  pub quotas: Quotas = Quotas.new(),  // These aren't saved.
}

pub State is store.Tables

pub fn State.new() -> State { State {} }

pub const database = saved_state.Database<State>.new()

pub State is saved_state.Stored {
  fn rules(before: State, after: State, edit tx: saved_state.Tx) {
    // A project that was forgotten, and came back with a partial build, would seem to have stopped
    // using the features that the build didn't reach.
    none_removed = after.projects.all_changes(before.projects, (_, _, row) => row is not none)
    tx.guard_rule("a project is never forgotten", none_removed)
  }
}

// Returns the skipped features that a project has, in any configuration.
pub fn State.skipped_features(self, id: ProjectId) -> Set<Feature> {
  @projects.read(id, known => Set.of(known.skipped.list())) else Set()
}

// Merges a build into its project, and returns the number of uses that the project now has.
pub fn State.record(edit self, id: ProjectId, build: Build, today: Day, catalog: Catalog) -> Size {
  // A project has one row however often it builds, and its builds touch no other project.
  claim if succeeds {
    @projects.has(id)
      and @projects.size() == old @projects.size() + Int(not (old @projects).has(id))
  }

  claim @projects.differs_only_at(old @projects, id)

  // A report is taken unless it would leave its project with over 2,000 uses, or else with over 16
  // named configurations, and the row is then the merged one. A refused report changes nothing.
  spec merged = if (old @projects).row(id) is some(earlier) {
    earlier.after(build, today, catalog)
  } else {
    projects.first_seen(build, today)
  }

  claim if merged.uses.size > 2_000 {
    fails :too_many_uses
  } else if merged.named_configurations().size > 16 {
    fails :too_many_configurations
  } else {
    succeeds and @projects.row(id) == merged
  }

  claim if succeeds { @projects.row(id)?.uses.size == result } else { identical(self, old self) }

  // What's saved has all that the build reported, and after a partial build, all that it had.
  claim if succeeds {
    @projects.row(id) is some(saved) and saved.uses.has_all(build.uses)
  }

  claim if build.header.extent is :partial and (old @projects).row(id) is some(earlier) {
    @projects.row(id) is some(saved) and saved.uses.has_all(earlier.uses)
  }

  // It also has the listed features of the lines that were skipped.
  claim if succeeds and @projects.row(id) is some(saved) {
    every feature in build.skipped.features {
      if catalog.first_compiler(feature) is not none { saved.skipped.has(feature) }
    }
  }

  // No configuration loses a skipped feature that the build may have reported, listed or not.
  claim if (old @projects).row(id) is some(earlier) and @projects.row(id) is some(saved) {
    every feature: Feature {
      every holder: Configuration {
        if earlier.skipped.has_in(feature, holder) and build.skipped.may_have(feature, catalog) {
          saved.skipped.has_in(feature, holder)
        }
      }
    }
  }

  // A listed feature's use that the build didn't report is dropped exactly when the build is
  // complete, its compiler is new enough to have reported it, and no other name has it.
  claim if succeeds
      and (old @projects).row(id) is some(earlier)
      and @projects.row(id) is some(saved) {
    every use in earlier.uses {
      if not build.uses.has(use) and catalog.first_compiler(use.feature) is some(first) {
        saved.uses.has(use)
          == (build.header.extent is :partial
            or build.header.compiler < first
            or earlier.holders_of(use)
              .any(it => it is :named(_) and it != build.header.configuration))
      }
    }
  }

  // Automated repetition doesn't keep a saved project active, and any other build does.
  claim if succeeds and @projects.row(id) is some(saved) {
    if build.header.trigger is :automated
        and (old @projects).row(id) is some(earlier)
        and (are_alike(saved.uses, earlier.uses) or earlier.has_had(build.digest())) {
      saved.last_active == earlier.last_active
    } else {
      saved.standing(today) is :active
    }
  }

  known = @projects.get(id)
  project = if known is some(before) {
    before.after(build, today, catalog)
  } else {
    projects.first_seen(build, today)
  }

  if project.uses.size > projects.max_uses { fail Refusal.too_many_uses }
  if project.named_configurations().size > max_configurations {
    fail Refusal.too_many_configurations
  }

  // Most builds change nothing, and needn't be written to disk.
  if known != project { @projects.put(id, project) }
  project.uses.size
}

// ## A proof about privacy

// What the sender of a report can learn from the data. This and `outcome` are only for the proof.
type Outcome = saved(cost: Size, uses: Size) | refused(cost: Size, reason: Refusal)

fn State.outcome(self, id: ProjectId, build: Build, today: Day, catalog: Catalog) -> Outcome {
  cost = quotas.cost_of(@projects.get(id), build, today, catalog)
  var draft = copy self

  // allow(lost-edit): Only the reply matters here.
  uses = draft.record(id, build, today, catalog) catch reason { return :refused(cost, reason) }
  :saved(cost, uses)
}

// Anyone may send a report, so its reply, its refusal and its cost in quota mustn't depend on any
// other project.
pub proof fn other_projects_are_hidden(
  a: State,
  b: State,
  id: ProjectId,
  build: Build,
  today: Day,
  catalog: Catalog,
) {
  require identical(a.projects.row(id), b.projects.row(id))

  claim a.outcome(id, build, today, catalog) == b.outcome(id, build, today, catalog)
}
