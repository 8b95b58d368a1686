// What's known about one project, and how a build changes that.
part projects/jobs, projects/histories

import server/store
import ./builds { Build, Digest }
import ./catalog { Catalog, Removals }
import ./configurations { Configuration, Holders }
import ./names { Feature, Version }
import ./skipped_features { SkippedFeatures }
import ./uses { are_alike, only_versions_differ, Use }

// The most uses that a report may list, or a project may have.
pub const max_uses = 2_000

// How long a project stays active after its last sign of life.
const active_days = 90

// Days since 1970 in UTC. Nothing finer is saved, since a build's time could identify its project.
pub type Day = i32

pub fn day_of(moment: Moment) -> Day { Day(moment.seconds().floor_div(24 * 60 * 60)) }

expect day_of(Moment.from_seconds(86_399)) == 0 and day_of(Moment.from_seconds(86_400)) == 1

pub type Project {
  pub readonly uses: Set<Use>,  // Those of all its configurations together.
  pub readonly newest_compiler: Version,
  pub readonly newest_complete: Version?,  // The newest compiler to have made a complete build.
  pub readonly last_built: Day,
  pub readonly last_active: Day,  // The last day with a build that wasn't automated repetition.

  // The automated builds that it remembers, which projects/jobs.stet explains.
  pub readonly counted_jobs: List<Digest> = [],
  pub readonly recent_jobs: List<Digest> = [],

  // This leaves out the uses that only the unnamed configuration has. Rows were saved with just
  // `uses` before there were names, and a project that gives none needn't store each use twice.
  // `holders_of` hides that, and gives the same shape as a skipped feature's holders have.
  holders: Map<Use, Holders> = Map(),

  // These aren't among its uses, so they play no part in its limits or its signs of life.
  pub readonly skipped: SkippedFeatures = SkippedFeatures.new(),
}
  claim every use, held in @holders {
    @uses.has(use) and not held.is_empty() and held != [:unnamed]
  }

pub Project is store.Row

// Returns the configurations that have a use.
pub fn Project.holders_of(self, use: Use) -> Holders {
  // A project's uses are just those that some configuration has.
  claim result.is_empty() == not @uses.has(use)

  if @holders.get(use) is some(held) { return held }
  if @uses.has(use) { [:unnamed] } else { [] }
}

// Returns the named configurations that have any uses.
pub fn Project.named_configurations(self) -> Set<Configuration> {
  claim every configuration: Configuration {
    result.has(configuration)
      == (configuration is :named(_) and any use in @uses { @holders_of(use).has(configuration) })
  }

  var found = Set<Configuration>()
  for _, held in @holders { found.extend(held) }
  found.swap_remove(:unnamed)
  found
}

fn Project.set_holders(edit self, use: Use, take held: Holders) {
  claim every other: Use {
    @holders_of(other) == if other == use { old held } else { (old self).holders_of(other) }
  }

  claim identical(self, Project { ..old self, uses: @uses, holders: @holders })

  if held.is_empty() { @uses.swap_remove(use) } else { @uses.add(use) }
  if held is [] | [:unnamed] { @holders.swap_remove(use) } else { @holders[use] = held }
}

pub spec fn Project.has_under_another_name(self, use: Use, configuration: Configuration) -> Bool {
  any holder in @holders_of(use) { holder is :named(_) and holder != configuration }
}

// Whether each configuration has all the uses that it has in `other`.
pub spec fn Project.has_all_uses_of(self, other: Project) -> Bool {
  every use: Use {
    every configuration: Configuration {
      if other.holders_of(use).has(configuration) { @holders_of(use).has(configuration) }
    }
  }
}

// Returns what's known after the first build of a project.
pub fn first_seen(build: Build, today: Day) -> Project {
  claim result.uses == build.uses and result.standing(today) is :active
  claim result.last_active == today and result.last_built == today
  claim every digest: Digest {
    result.has_had(digest) == (build.header.trigger is :automated and digest == build.digest())
  }

  claim not result.needs_to_remember(build)

  claim every use in build.uses { result.holders_of(use) == [build.header.configuration] }
  claim every feature: Feature {
    result.skipped.has(feature) == build.skipped.features.has(feature)
  }

  claim every removals: Removals {
    if not removals.are_reported_by(none) {  // This leaves out only the empty set.
      result.was_seen_whole(removals)
        == (build.header.extent is :complete and removals.are_reported_by(build.header.compiler))
    }
  }

  jobs: List<Digest> = if build.header.trigger is :automated { [build.digest()] } else { [] }
  var project = Project {
    uses: build.uses,
    newest_compiler: build.header.compiler,
    newest_complete: build.header.complete_compiler(),
    last_built: today,
    last_active: today,
    counted_jobs: jobs,
    recent_jobs: jobs,
    skipped: skipped_features.first_seen(build.header, build.skipped),
  }

  for use in build.uses { project.set_holders(use, [build.header.configuration]) }
  project
}

pub fn Project.after(self, build: Build, today: Day, catalog: Catalog) -> Project {
  claim result.is_merge_of(self, build, catalog)
  claim identical(result.skipped, @skipped_after(build, catalog))

  // A project has the uses that the build reported, those that the build couldn't rule out, and
  // those that it has under another name.
  claim every use: Use {
    result.uses.has(use)
      == (build.uses.has(use)
        or (@uses.has(use) and not @would_report(build, use.feature, catalog))
        or @has_under_another_name(use, build.header.configuration))
  } by {
    uses_of_merge(result, self, build, catalog, use)
  }

  // Nothing is dropped by a partial build, or by a compiler that's too old to report it.
  claim every use in @uses {
    if build.header.extent is :partial { result.uses.has(use) }
  }

  claim every use in @uses {
    if catalog.first_compiler(use.feature) is some(first) and build.header.compiler < first {
      result.uses.has(use)
    }
  }

  // An up-to-date complete build leaves nothing stale in its configuration, or in the unnamed one.
  claim every use in result.uses {
    if build.header.extent is :complete
        and catalog.first_compiler(use.feature) is some(first)
        and build.header.compiler >= first
        and (result.holders_of(use).has(build.header.configuration)
          or result.holders_of(use).has(:unnamed)) {
      build.uses.has(use)
    }
  }

  // A build that adds no use to its configuration can only change the saved uses by dropping one.
  claim if every use in build.uses { @holders_of(use).has(build.header.configuration) } {
    (result.uses == @uses and result.holders == @holders) or not result.has_all_uses_of(self)
  }

  // Only a complete build by a compiler that reports the features shows all of a project's uses.
  claim every removals: Removals {
    result.was_seen_whole(removals)
      == (@was_seen_whole(removals)
        or (build.header.extent is :complete and removals.are_reported_by(build.header.compiler)))
  }

  // Automated repetition never makes a project active, and any other build does.
  claim if build.header.trigger is :automated
      and (are_alike(result.uses, @uses) or @has_had(build.digest())) {
    result.last_active == @last_active and result.counted_jobs == @counted_jobs
  } else {
    result.standing(today) is :active and result.last_active >= today
  }

  // Only an automated build that it has really had can make a later one repetition.
  claim every digest: Digest {
    if result.has_had(digest) {
      @has_had(digest) or (build.header.trigger is :automated and digest == build.digest())
    }
  }

  claim not result.needs_to_remember(build)

  // No build makes a project look less alive, even if the clock has been set back.
  claim result.last_active >= @last_active and result.last_built >= max(@last_built, today)

  // Nor does any make it look alive after today.
  claim result.last_active <= max(@last_active, today)
  claim result.last_built <= max(@last_built, today)

  var merged = Project {
    ..copy self,
    newest_compiler: max(@newest_compiler, build.header.compiler),
    newest_complete: newer(@newest_complete, build.header.complete_compiler()),
    last_built: max(@last_built, today),
    skipped: @skipped_after(build, catalog),
  }

  merged.merge_uses(build, catalog)
  if build.header.trigger is :automated {
    job = build.digest()
    is_repetition = @has_had(job) or only_versions_differ(merged.uses, @uses)
    merged.remember(job, is_sign_of_life: not is_repetition)
    if is_repetition { return merged }
  }

  merged.last_active = max(@last_active, today)
  merged
}

// Whether each configuration has the uses that its own build reported, and those that the build
// couldn't rule out. A build only speaks for its own configuration and the unnamed one.
pub spec fn Project.is_merge_of(self, before: Project, build: Build, catalog: Catalog) -> Bool {
  every use: Use { @is_merged_at(use, before, build, catalog) }
}

spec fn Project.is_merged_at(
  self,
  use: Use,
  before: Project,
  build: Build,
  catalog: Catalog,
) -> Bool {
  every holder: Configuration {
    @holders_of(use).has(holder)
      == if build.uses.has(use) {
        holder == build.header.configuration or before.holders_of(use).has(holder)
      } else {
        before.holders_of(use).has(holder)
          and not (before.would_report(build, use.feature, catalog)
            and (holder == build.header.configuration or holder is :unnamed))
      }
  }
}

proof fn uses_of_merge(merged: Project, before: Project, build: Build, catalog: Catalog, use: Use) {
  require merged.is_merged_at(use, before, build, catalog)

  claim merged.uses.has(use)
    == (build.uses.has(use)
      or (before.uses.has(use) and not before.would_report(build, use.feature, catalog))
      or before.has_under_another_name(use, build.header.configuration))

  if merged.holders_of(use).first() is some(holder) { prove merged.holders_of(use).has(holder) }
}

fn Project.merge_uses(edit self, build: Build, catalog: Catalog) {
  claim @is_merge_of(old self, build, catalog)
  claim if every use in build.uses { (old self).holders_of(use).has(build.header.configuration) } {
    identical(self, old self) or not @has_all_uses_of(old self)
  }

  configuration = build.header.configuration
  touched = @uses.filter(use => @would_report(build, use.feature, catalog)).union(build.uses)
  for use in touched {
    invariant every other: Use {
      if touched.has(other) and not _rest.has(other) {
        @is_merged_at(other, old self, build, catalog)
      } else {
        @holders_of(other) == (old self).holders_of(other)
      }
    }

    invariant if every other in build.uses {
      (old self).holders_of(other).has(build.header.configuration)
    } {
      identical(self, old self) or not @has_all_uses_of(old self)
    }

    held = @holders_of(use)
    if build.uses.has(use) {
      if not held.has(configuration) { @set_holders(use, held + [configuration]) }
    } else if held.any(it => configuration.speaks_for(it)) {
      @set_holders(use, held.filter(it => not configuration.speaks_for(it)))
    }
  }
}

// Returns whether a build would raise `newest_compiler` or `newest_complete`.
pub fn Project.has_older_compiler_than(self, build: Build) -> Bool {
  @newest_compiler < build.header.compiler
    or newer(@newest_complete, build.header.complete_compiler()) != @newest_complete
}

// Returns whether it has had a complete build by a compiler that reports all of these features.
pub fn Project.was_seen_whole(self, removals: Removals) -> Bool {
  removals.are_reported_by(@newest_complete)
}

// Returns whether its uses are all that these removals would break in it.
pub fn Project.is_fully_known(self, removals: Removals, catalog: Catalog) -> Bool {
  claim result
    == (@was_seen_whole(removals) and every feature: Feature {
      if @skipped.has(feature) and catalog.id_of(feature) is some(id) { not removals.has(id) }
    })

  @was_seen_whole(removals) and not @skipped.has_any(removals, catalog)
}

fn newer(a: Version?, b: Version?) -> Version? { max(a else return b, b else return a) }

fn Project.would_report(self, build: Build, feature: Feature, catalog: Catalog) -> Bool {
  build.header.would_report(feature, @newest_compiler, catalog)
}

fn Project.skipped_after(self, build: Build, catalog: Catalog) -> SkippedFeatures {
  @skipped.after(build.header, build.skipped, @newest_compiler, catalog)
}

pub fn Project.skipped_added_by(self, build: Build, catalog: Catalog) -> Size {
  @skipped.added_by(build.header, build.skipped, @newest_compiler, catalog)
}

pub type Standing =
  | active     // It has shown a sign of life lately.
  | repeating  // Its only recent builds were automated repetition.
  | dormant    // It has no recent builds.

pub fn Project.standing(self, today: Day) -> Standing {
  // A project is active on the day of its last sign of life, and the 89 after it.
  claim (result is :active) == (today <= @last_active + 89)
  claim (result is :dormant) == (today > max(@last_active, @last_built) + 89)

  if is_recent(@last_active, today) { return :active }
  if is_recent(@last_built, today) { :repeating } else { :dormant }
}

fn is_recent(day: Day, today: Day) -> Bool { Int(today) - day < active_days }
