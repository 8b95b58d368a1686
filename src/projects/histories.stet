// Proofs about a project's builds, one after another. The server runs none of this.
part of projects

// ## An automated rerun of the last build

// Whatever was known before, an automated rerun of a build is no sign of life, whether it has the
// same name or a new one, and whichever versions of its libraries it picks up.
pub proof fn a_rerun_is_repetition(
  project: Project,
  build: Build,
  day: Day,
  once: Project,
  rerun: Build,
  later: Day,
  catalog: Catalog,
) {
  require identical(once, first_seen(build, day))
    or identical(once, project.after(build, day, catalog))
  require rerun.header.trigger is :automated
  require rerun.header.compiler == build.header.compiler
  require rerun.header.extent == build.header.extent
  require are_alike(rerun.uses, build.uses)
  require rerun.header.configuration == build.header.configuration
    or every use in once.uses { not once.holders_of(use).has(rerun.header.configuration) }

  claim once.after(rerun, later, catalog).last_active == once.last_active

  prove every use in once.uses {
    build.uses.has(use)
      or not once.would_report(rerun, use.feature, catalog)
      or once.has_under_another_name(use, rerun.header.configuration)
  } by {
    outlasts_rerun(project, build, day, once, rerun.header.configuration, catalog, use)
  }

  prove if once.after(rerun, later, catalog) returns twice { are_alike(twice.uses, once.uses) } by {
    swap_alike(once.uses, once.after(rerun, later, catalog).uses, build.uses, rerun.uses)
  }
}

// A use that a build didn't report, and didn't drop, isn't dropped by a rerun under this name.
proof fn outlasts_rerun(
  project: Project,
  build: Build,
  day: Day,
  once: Project,
  name: Configuration,
  catalog: Catalog,
  use: Use,
) {
  require identical(once, first_seen(build, day))
    or identical(once, project.after(build, day, catalog))
  require name == build.header.configuration or not once.holders_of(use).has(name)
  require once.uses.has(use)

  claim build.uses.has(use)
    or not once.would_report(build, use.feature, catalog)
    or once.has_under_another_name(use, name)

  if once.holders_of(use).first() is some(holder) { prove once.holders_of(use).has(holder) }
}

// Replacing some uses with ones that are alike leaves the whole alike.
proof fn swap_alike(before: Set<Use>, after: Set<Use>, dropped: Set<Use>, added: Set<Use>) {
  require are_alike(added, dropped) and before.has_all(dropped) and after.has_all(added)
  require every use in before { after.has(use) or dropped.has(use) }
  require every use in after { before.has(use) or added.has(use) }

  claim are_alike(after, before)
}

// ## Longer histories

// Once a project has had an automated build, the same one is no sign of life. That's so whatever
// the builds in between do, within the limit, and whatever happens to its compiler or the list.
pub proof fn a_job_never_counts_again(
  project: Project,
  job: Build,
  day: Day,
  catalog: Catalog,
  between: [(Build, Day, Catalog)],
  rerun: Build,
  later: Day,
  later_catalog: Catalog,
) {
  require job.header.trigger is :automated and between.size <= 256
  require rerun.header.trigger is :automated and rerun.digest() == job.digest()

  claim if first_seen(job, day).after_all(between) returns since {
    since.after(rerun, later, later_catalog).last_active == since.last_active
  }

  claim if project.after(job, day, catalog).after_all(between) returns since {
    since.after(rerun, later, later_catalog).last_active == since.last_active
  }
}

// A use that was reported under a name outlasts any builds but a complete one with that name.
pub proof fn a_named_use_stays(
  project: Project,
  build: Build,
  day: Day,
  later: [(Build, Day, Catalog)],
  catalog: Catalog,
) {
  require build.header.configuration is :named(_)
  require not has_complete_build(build.header.configuration, later)

  claim first_seen(build, day).after_all(later).uses.has_all(build.uses)
  claim project.after(build, day, catalog).after_all(later).uses.has_all(build.uses)
}

// Returns the project after these builds, each with its day and the list as it then was.
fn Project.after_all(self, builds: [(Build, Day, Catalog)]) -> Project {
  claim every place in 0..min(@recent_jobs.size, 256) {
    if builds.size <= 256 { result.recent_jobs.has(@recent_jobs[place]) }
  }

  claim keeps_named_uses(self, result, builds)

  var project = copy self
  spec var moves = 0
  for at, (build, day, catalog) in builds {
    // Each build moves a remembered job back by one place at most.
    invariant 0 <= moves <= at
    invariant every place in 0..min(@recent_jobs.size, 256) {
      if builds.size <= 256 {
        project.recent_jobs.get(place + moves) == @recent_jobs[place]
      }
    }

    invariant keeps_named_uses(self, project, builds)

    spec moves += Int(project.needs_to_remember(build))
    project = project.after(build, day, catalog)
  }

  project
}

// Whether each named configuration that has no complete build among these still has its uses.
spec fn keeps_named_uses(before: Project, after: Project, builds: [(Build, Day, Catalog)]) -> Bool {
  every use: Use {
    every configuration: Configuration {
      if configuration is :named(_)
          and before.holders_of(use).has(configuration)
          and not has_complete_build(configuration, builds) {
        after.holders_of(use).has(configuration)
      }
    }
  }
}

spec fn has_complete_build(configuration: Configuration, builds: [(Build, Day, Catalog)]) -> Bool {
  any dated in builds {
    dated.0.header.extent is :complete and dated.0.header.configuration == configuration
  }
}
