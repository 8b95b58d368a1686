// What's known about one project, and how a build changes that.
import server/store
import ./catalog { Catalog }
import ./names { Feature, Library, Version }

// The most uses that a report may list, or a project may have.
pub const max_uses = 2_000

// How long a project stays active after its last sign of life.
const active_days = 90

// Days since 1970 in UTC. Nothing finer is saved, since a build's time could identify its project.
pub type Day = i32

pub fn day_of(moment: Moment) -> Day { Day(moment.seconds().floor_div(24 * 60 * 60)) }

expect day_of(Moment.from_seconds(86_399)) == 0 and day_of(Moment.from_seconds(86_400)) == 1

pub type Source = own | library(Library)
pub data Use { feature: Feature, source: Source }

// A complete build compiled the whole project and all of its libraries.
pub type Extent = complete | partial

// A manual build follows from something that a person did. An automated one would run anyway.
pub type Trigger = manual | automated

pub data Build { compiler: Version, extent: Extent, trigger: Trigger, uses: Set<Use> }

fn Build.complete_compiler(self) -> Version? {
  if @extent is :complete { @compiler } else { none }
}

pub type Project {
  pub readonly uses: Set<Use>,
  pub readonly newest_compiler: Version,
  pub readonly newest_complete: Version?,  // The newest compiler to have made a complete build.
  pub readonly last_built: Day,
  pub readonly last_active: Day,  // The last day with a build that wasn't automated repetition.
}

pub Project is store.Row

// Returns what's known after the first build of a project.
pub fn first_seen(build: Build, today: Day) -> Project {
  claim result.uses == build.uses and result.standing(today) is :active
  claim result.last_active == today and result.last_built == today

  Project {
    uses: build.uses,
    newest_compiler: build.compiler,
    newest_complete: build.complete_compiler(),
    last_built: today,
    last_active: today,
  }
}

pub fn Project.after(self, build: Build, today: Day, catalog: Catalog) -> Project {
  // A project has the uses that the build reported, and those that the build couldn't rule out.
  claim every use: Use {
    result.uses.has(use)
      == (build.uses.has(use)
        or (@uses.has(use) and not @would_report(build, use.feature, catalog)))
  }

  // Nothing is dropped by a partial build, or by a compiler that's too old to report it.
  claim every use in @uses {
    if build.extent is :partial { result.uses.has(use) }
  }

  claim every use in @uses {
    if catalog.first_compiler(use.feature) is some(first) and build.compiler < first {
      result.uses.has(use)
    }
  }

  // An up-to-date complete build leaves nothing stale.
  claim every use in result.uses {
    if build.extent is :complete
        and catalog.first_compiler(use.feature) is some(first)
        and build.compiler >= first {
      build.uses.has(use)
    }
  }

  // Automated repetition never makes a project active, and any other build does.
  claim if build.trigger is :automated and result.uses == @uses {
    result.last_active == @last_active
  } else {
    result.standing(today) is :active and result.last_active >= today
  }

  // No build makes a project look less alive, even if the clock has been set back.
  claim result.last_active >= @last_active and result.last_built >= max(@last_built, today)

  // Nor does any make it look alive after today.
  claim result.last_active <= max(@last_active, today)
  claim result.last_built <= max(@last_built, today)

  kept = @uses.filter(use => not @would_report(build, use.feature, catalog))
  uses = kept.union(build.uses)
  is_repetition = build.trigger is :automated and uses == @uses
  Project {
    uses,
    newest_compiler: max(@newest_compiler, build.compiler),
    newest_complete: newer(@newest_complete, build.complete_compiler()),
    last_built: max(@last_built, today),
    last_active: if is_repetition { @last_active } else { max(@last_active, today) },
  }
}

// Whatever was known before, a job's second run of the same build is no sign of life.
pub proof fn a_rerun_is_repetition(
  project: Project,
  build: Build,
  day: Day,
  later: Day,
  catalog: Catalog,
) {
  require build.trigger is :automated

  claim first_seen(build, day).after(build, later, catalog).last_active == day
  claim if project.after(build, day, catalog) returns once {
    once.after(build, later, catalog).last_active == once.last_active
  }
}

// However many jobs take turns, within the limit, and whatever they undo of each other's changes,
// an automated build that was a sign of life isn't one again.
pub proof fn a_job_counts_once(
  project: Project,
  job: Build,
  day: Day,
  between: [(Build, Day)],
  later: Day,
  catalog: Catalog,
) {
  require job.trigger is :automated and between.size < 256

  claim if first_seen(job, day).after_all(between, catalog) returns since {
    since.after(job, later, catalog).last_active == since.last_active
  }

  claim if project.after(job, day, catalog) returns once
      and once.last_active != project.last_active
      and once.after_all(between, catalog) returns since {
    since.after(job, later, catalog).last_active == since.last_active
  }
}

fn Project.after_all(self, builds: [(Build, Day)], catalog: Catalog) -> Project {
  var project = copy self
  for (build, day) in builds { project = project.after(build, day, catalog) }
  project
}

fn newer(a: Version?, b: Version?) -> Version? { max(a else return b, b else return a) }

// Returns whether a build would have reported every use of a feature. One that isn't in the catalog
// may be listed later, so it takes a compiler as new as any that could have reported it here.
fn Project.would_report(self, build: Build, feature: Feature, catalog: Catalog) -> Bool {
  build.extent is :complete
    and build.compiler >= (catalog.first_compiler(feature) else @newest_compiler)
}

pub type Standing =
  | active     // It has shown a sign of life lately.
  | repeating  // Its only recent builds were automated repetition.
  | dormant    // It has no recent builds.

pub fn Project.standing(self, today: Day) -> Standing {
  // A project is active on the day of its last sign of life, and the 89 after it.
  claim (result is :active) == (today <= @last_active + 89)
  claim (result is :dormant) == (today > max(@last_active, @last_built) + 89)

  if is_recent(@last_active, today) { return :active }
  if is_recent(@last_built, today) { :repeating } else { :dormant }
}

fn is_recent(day: Day, today: Day) -> Bool { Int(today) - day < active_days }
