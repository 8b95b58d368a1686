// What's known about one project, and how a build changes that. The parts share the private fields
// of the saved row.
part projects/holders, projects/jobs, projects/standing, projects/histories

import server/store
import ./builds { Build, Digest }
import ./catalog { Catalog, Removals }
import ./configurations { Configuration, Holders }
import ./names { Feature, Version }
import ./skipped_features { SkippedFeatures }
import ./uses { are_alike, only_versions_differ, Use }

// The most uses that a report may list, or a project may have.
pub const max_uses = 2_000

pub type Project {
  pub readonly uses: Set<Use>,  // Those of all its configurations together.
  pub readonly newest_compiler: Version,
  pub readonly newest_complete: Version?,  // The newest compiler to have made a complete build.
  pub readonly last_built: Day,
  pub readonly last_active: Day,  // The last day with a build that wasn't automated repetition.

  // The automated builds that it remembers, which projects/jobs.stet explains.
  pub readonly counted_jobs: List<Digest> = [],
  pub readonly recent_jobs: List<Digest> = [],

  // This leaves out the uses that only the unnamed configuration has. Rows were saved with just
  // `uses` before there were names, and a project that gives none needn't store each use twice.
  // `holders_of` hides that, and gives the same shape as a skipped feature's holders have.
  holders: Map<Use, Holders> = Map(),

  // These aren't among its uses, so they play no part in its limits or its signs of life.
  pub readonly skipped: SkippedFeatures = SkippedFeatures.new(),
}
  claim every use, held in @holders {
    @uses.has(use) and not held.is_empty() and held != [:unnamed]
  }

pub Project is store.Row

// ## What a build changes

// Returns what's known after the first build of a project.
pub fn first_seen(build: Build, today: Day) -> Project {
  claim result.uses == build.uses and result.standing(today) is :active
  claim result.last_active == today and result.last_built == today
  claim every digest: Digest {
    result.has_had(digest) == (build.header.trigger is :automated and digest == build.digest())
  }

  claim not result.needs_to_remember(build)

  claim every use in build.uses { result.holders_of(use) == [build.header.configuration] }
  claim every feature: Feature {
    result.skipped.has(feature) == build.skipped.features.has(feature)
  }

  claim every removals: Removals {
    if not removals.are_reported_by(none) {  // This leaves out only the empty set.
      result.was_seen_whole(removals)
        == (build.header.extent is :complete and removals.are_reported_by(build.header.compiler))
    }
  }

  jobs: List<Digest> = if build.header.trigger is :automated { [build.digest()] } else { [] }
  var project = Project {
    uses: build.uses,
    newest_compiler: build.header.compiler,
    newest_complete: build.header.complete_compiler(),
    last_built: today,
    last_active: today,
    counted_jobs: jobs,
    recent_jobs: jobs,
    skipped: skipped_features.first_seen(build.header, build.skipped),
  }

  for use in build.uses { project.set_holders(use, [build.header.configuration]) }
  project
}

// Returns what's known after any later build.
pub fn Project.after(self, build: Build, today: Day, catalog: Catalog) -> Project {
  claim result.is_merge_of(self, build, catalog)
  claim identical(result.skipped, @skipped_after(build, catalog))

  // A project has the uses that the build reported, those that the build couldn't rule out, and
  // those that it has under another name.
  claim every use: Use {
    result.uses.has(use)
      == (build.uses.has(use)
        or (@uses.has(use) and not @would_report(build, use.feature, catalog))
        or @has_under_another_name(use, build.header.configuration))
  } by {
    uses_of_merge(result, self, build, catalog, use)
  }

  // Nothing is dropped by a partial build, or by a compiler that's too old to report it.
  claim every use in @uses {
    if build.header.extent is :partial { result.uses.has(use) }
  }

  claim every use in @uses {
    if catalog.first_compiler(use.feature) is some(first) and build.header.compiler < first {
      result.uses.has(use)
    }
  }

  // An up-to-date complete build leaves nothing stale in its configuration, or in the unnamed one.
  claim every use in result.uses {
    if build.header.extent is :complete
        and catalog.first_compiler(use.feature) is some(first)
        and build.header.compiler >= first
        and (result.holders_of(use).has(build.header.configuration)
          or result.holders_of(use).has(:unnamed)) {
      build.uses.has(use)
    }
  }

  // A build that adds no use to its configuration can only change the saved uses by dropping one.
  claim if every use in build.uses { @holders_of(use).has(build.header.configuration) } {
    (result.uses == @uses and result.holders == @holders) or not result.has_all_uses_of(self)
  }

  // Only a complete build by a compiler that reports the features shows all of a project's uses.
  claim every removals: Removals {
    result.was_seen_whole(removals)
      == (@was_seen_whole(removals)
        or (build.header.extent is :complete and removals.are_reported_by(build.header.compiler)))
  }

  // Automated repetition never makes a project active, and any other build does.
  claim if build.header.trigger is :automated
      and (are_alike(result.uses, @uses) or @has_had(build.digest())) {
    result.last_active == @last_active and result.counted_jobs == @counted_jobs
  } else {
    result.standing(today) is :active and result.last_active >= today
  }

  // Only an automated build that it has really had can make a later one repetition.
  claim every digest: Digest {
    if result.has_had(digest) {
      @has_had(digest) or (build.header.trigger is :automated and digest == build.digest())
    }
  }

  claim not result.needs_to_remember(build)

  // No build makes a project look less alive, even if the clock has been set back.
  claim result.last_active >= @last_active and result.last_built >= max(@last_built, today)

  // Nor does any make it look alive after today.
  claim result.last_active <= max(@last_active, today)
  claim result.last_built <= max(@last_built, today)

  var merged = Project {
    ..copy self,
    newest_compiler: max(@newest_compiler, build.header.compiler),
    newest_complete: newer(@newest_complete, build.header.complete_compiler()),
    last_built: max(@last_built, today),
    skipped: @skipped_after(build, catalog),
  }

  merged.merge_uses(build, catalog)
  if build.header.trigger is :automated {
    job = build.digest()
    is_repetition = @has_had(job) or only_versions_differ(merged.uses, @uses)
    merged.remember(job, is_sign_of_life: not is_repetition)
    if is_repetition { return merged }
  }

  merged.last_active = max(@last_active, today)
  merged
}

fn Project.would_report(self, build: Build, feature: Feature, catalog: Catalog) -> Bool {
  build.header.would_report(feature, @newest_compiler, catalog)
}

fn Project.skipped_after(self, build: Build, catalog: Catalog) -> SkippedFeatures {
  @skipped.after(build.header, build.skipped, @newest_compiler, catalog)
}

pub fn Project.skipped_added_by(self, build: Build, catalog: Catalog) -> Size {
  @skipped.added_by(build.header, build.skipped, @newest_compiler, catalog)
}

// Returns whether a build would raise `newest_compiler` or `newest_complete`.
pub fn Project.has_older_compiler_than(self, build: Build) -> Bool {
  @newest_compiler < build.header.compiler
    or newer(@newest_complete, build.header.complete_compiler()) != @newest_complete
}

fn newer(a: Version?, b: Version?) -> Version? { max(a else return b, b else return a) }

// ## How much is known

// Returns whether it has had a complete build by a compiler that reports all of these features.
pub fn Project.was_seen_whole(self, removals: Removals) -> Bool {
  removals.are_reported_by(@newest_complete)
}

// Returns whether its uses are all that these removals would break in it.
pub fn Project.is_fully_known(self, removals: Removals, catalog: Catalog) -> Bool {
  claim result
    == (@was_seen_whole(removals) and every feature: Feature {
      if @skipped.has(feature) and catalog.id_of(feature) is some(id) { not removals.has(id) }
    })

  @was_seen_whole(removals) and not @skipped.has_any(removals, catalog)
}
