// What's known about one project, and how a build changes that.
import arrays
import sha256
import server/store
import ./catalog { Catalog }
import ./names { ConfigurationName, Feature, Library, Version }

// The most uses that a report may list, or a project may have.
pub const max_uses = 2_000

// How long a project stays active after its last sign of life.
const active_days = 90

// How many of a project's automated builds are remembered, so that it may have this many jobs.
const max_jobs = 256

// Days since 1970 in UTC. Nothing finer is saved, since a build's time could identify its project.
pub type Day = i32

pub fn day_of(moment: Moment) -> Day { Day(moment.seconds().floor_div(24 * 60 * 60)) }

expect day_of(Moment.from_seconds(86_399)) == 0 and day_of(Moment.from_seconds(86_400)) == 1

pub type Source = own | library(Library)
pub data Use { feature: Feature, source: Source }

// A complete build compiled the whole project and all of its libraries.
pub type Extent = complete | partial

// A manual build follows from something that a person did. An automated one would run anyway.
pub type Trigger = manual | automated

// One of the ways in which a project is built, such as for Windows.
pub type Configuration = unnamed | named([u8; 16])

// A configuration is saved beside each of its uses, and its name is never shown. So a short hash
// stands for the name, which keeps rows small.
pub fn configuration_named(name: ConfigurationName) -> Configuration {
  hash = sha256.sha256(name)
  :named(arrays.filled_by(at => hash[at]))
}

pub data Build {
  compiler: Version,
  extent: Extent,
  trigger: Trigger,
  configuration: Configuration = :unnamed,
  uses: Set<Use>,
}

fn Build.complete_compiler(self) -> Version? {
  if @extent is :complete { @compiler } else { none }
}

// Stands for the uses that a build reported, in whatever order. It leaves out the compiler, since
// a job that's moved to a newer one is still the same job.
pub type Digest = [u8; 32]

pub fn Build.digest(self) -> Digest {
  lines = @uses.map(use => match use.source {
    :own => "{use.feature}\n"
    :library(library) => "{use.feature} {library}\n"
  })

  sha256.sha256(lines.sorted().join(""))
}

pub type Project {
  pub readonly uses: Set<Use>,
  pub readonly newest_compiler: Version,
  pub readonly newest_complete: Version?,  // The newest compiler to have made a complete build.
  pub readonly last_built: Day,
  pub readonly last_active: Day,  // The last day with a build that wasn't automated repetition.

  // The automated builds that have been signs of life, latest first. Jobs that disagree, as on
  // Linux and on Windows, change the uses every night, so a change alone doesn't show life.
  pub readonly counted_jobs: List<Digest> = [],
}

pub Project is store.Row

// Returns what's known after the first build of a project.
pub fn first_seen(build: Build, today: Day) -> Project {
  claim result.uses == build.uses and result.standing(today) is :active
  claim result.last_active == today and result.last_built == today
  claim every digest: Digest {
    result.counted_jobs.has(digest) == (build.trigger is :automated and digest == build.digest())
  }

  Project {
    uses: build.uses,
    newest_compiler: build.compiler,
    newest_complete: build.complete_compiler(),
    last_built: today,
    last_active: today,
    counted_jobs: if build.trigger is :automated { [build.digest()] } else { [] },
  }
}

pub fn Project.after(self, build: Build, today: Day, catalog: Catalog) -> Project {
  // A project has the uses that the build reported, and those that the build couldn't rule out.
  claim every use: Use {
    result.uses.has(use)
      == (build.uses.has(use)
        or (@uses.has(use) and not @would_report(build, use.feature, catalog)))
  }

  // Nothing is dropped by a partial build, or by a compiler that's too old to report it.
  claim every use in @uses {
    if build.extent is :partial { result.uses.has(use) }
  }

  claim every use in @uses {
    if catalog.first_compiler(use.feature) is some(first) and build.compiler < first {
      result.uses.has(use)
    }
  }

  // An up-to-date complete build leaves nothing stale.
  claim every use in result.uses {
    if build.extent is :complete
        and catalog.first_compiler(use.feature) is some(first)
        and build.compiler >= first {
      build.uses.has(use)
    }
  }

  // Automated repetition never makes a project active, and any other build does.
  claim if build.trigger is :automated
      and (result.uses == @uses or @counted_jobs.has(build.digest())) {
    result.last_active == @last_active and result.counted_jobs == @counted_jobs
  } else {
    result.standing(today) is :active and result.last_active >= today
  }

  // Only an automated build that has really been counted can make a later one repetition.
  claim every digest in result.counted_jobs {
    @counted_jobs.has(digest) or (build.trigger is :automated and digest == build.digest())
  }

  // No build makes a project look less alive, even if the clock has been set back.
  claim result.last_active >= @last_active and result.last_built >= max(@last_built, today)

  // Nor does any make it look alive after today.
  claim result.last_active <= max(@last_active, today)
  claim result.last_built <= max(@last_built, today)

  kept = @uses.filter(use => not @would_report(build, use.feature, catalog))
  uses = kept.union(build.uses)
  is_repetition =
    build.trigger is :automated and (uses == @uses or @counted_jobs.has(build.digest()))
  var counted_jobs = copy @counted_jobs
  if build.trigger is :automated and not is_repetition {
    counted_jobs.truncate(max_jobs - 1)
    counted_jobs.insert(0, build.digest())
  }

  Project {
    uses,
    newest_compiler: max(@newest_compiler, build.compiler),
    newest_complete: newer(@newest_complete, build.complete_compiler()),
    last_built: max(@last_built, today),
    last_active: if is_repetition { @last_active } else { max(@last_active, today) },
    counted_jobs,
  }
}

// Whatever was known before, a job's second run of the same build is no sign of life.
pub proof fn a_rerun_is_repetition(
  project: Project,
  build: Build,
  day: Day,
  later: Day,
  catalog: Catalog,
) {
  require build.trigger is :automated

  claim first_seen(build, day).after(build, later, catalog).last_active == day
  claim if project.after(build, day, catalog) returns once {
    once.after(build, later, catalog).last_active == once.last_active
  }
}

// However many jobs take turns, within the limit, and whatever they undo of each other's changes,
// an automated build that was a sign of life isn't one again.
pub proof fn a_job_counts_once(
  project: Project,
  job: Build,
  day: Day,
  between: [(Build, Day)],
  later: Day,
  catalog: Catalog,
) {
  require job.trigger is :automated and between.size < 256

  claim if first_seen(job, day).after_all(between, catalog) returns since {
    since.after(job, later, catalog).last_active == since.last_active
  }

  claim if project.after(job, day, catalog) returns once
      and once.last_active != project.last_active
      and once.after_all(between, catalog) returns since {
    since.after(job, later, catalog).last_active == since.last_active
  }
}

// A use that was reported under a name outlasts any builds but a complete one with that name.
pub proof fn a_named_use_stays(
  project: Project,
  build: Build,
  day: Day,
  later: [(Build, Day)],
  catalog: Catalog,
) {
  require build.configuration is :named(_)
  require every other in later {
    other.0.extent is :partial or other.0.configuration != build.configuration
  }

  claim first_seen(build, day).after_all(later, catalog).uses.has_all(build.uses)
  claim project.after(build, day, catalog).after_all(later, catalog).uses.has_all(build.uses)
}

fn Project.after_all(self, builds: [(Build, Day)], catalog: Catalog) -> Project {
  claim if builds.size < 256 and @counted_jobs.first() is some(latest) {
    result.counted_jobs.has(latest)
  }

  var project = copy self
  spec var place = 0
  for at, (build, day) in builds {
    // Each build moves a remembered job back by one place at most.
    invariant 0 <= place <= at
    invariant if builds.size < 256 and @counted_jobs.first() is some(latest) {
      project.counted_jobs.get(place) == latest
    }

    spec before = project.counted_jobs
    project = project.after(build, day, catalog)
    spec place += Int(project.counted_jobs != before)
  }

  project
}

// Returns whether a build would raise `newest_compiler` or `newest_complete`.
pub fn Project.has_older_compiler_than(self, build: Build) -> Bool {
  @newest_compiler < build.compiler
    or newer(@newest_complete, build.complete_compiler()) != @newest_complete
}

fn newer(a: Version?, b: Version?) -> Version? { max(a else return b, b else return a) }

// Returns whether a build would have reported every use of a feature. One that isn't in the catalog
// may be listed later, so it takes a compiler as new as any that could have reported it here.
fn Project.would_report(self, build: Build, feature: Feature, catalog: Catalog) -> Bool {
  build.extent is :complete
    and build.compiler >= (catalog.first_compiler(feature) else @newest_compiler)
}

pub type Standing =
  | active     // It has shown a sign of life lately.
  | repeating  // Its only recent builds were automated repetition.
  | dormant    // It has no recent builds.

pub fn Project.standing(self, today: Day) -> Standing {
  // A project is active on the day of its last sign of life, and the 89 after it.
  claim (result is :active) == (today <= @last_active + 89)
  claim (result is :dormant) == (today > max(@last_active, @last_built) + 89)

  if is_recent(@last_active, today) { return :active }
  if is_recent(@last_built, today) { :repeating } else { :dormant }
}

fn is_recent(day: Day, today: Day) -> Bool { Int(today) - day < active_days }
