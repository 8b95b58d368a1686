import codec

fn nightly(uses: [Use]) -> Build {
  compiler = Version { major: 1, minor: 0, patch: 0 }
  Build { compiler, extent: :complete, trigger: :automated, uses: Set.of(uses) }
}

fn goto_in(library: Str) -> Use { Use { feature: "goto", source: :library(library) } }

// Digests are saved, so they can't change. The value is from Python's hashlib.
test "a build's digest depends on its uses, and not on their order or any version" {
  var uses: List<Use> = [
    Use { feature: "octal", source: :own },
    goto_in("json"),
    Use { feature: "goto", source: :own },
  ]
  versioned = Use { ..goto_in("json"), version: Version { major: 1, minor: 2, patch: 0 } }
  if each(false, true) { uses.push(versioned) }
  if each(false, true) { uses[1] = versioned }
  if each(false, true) { uses.reverse() }

  compiler = Version { major: each(1, 2), minor: 0, patch: 0 }
  expect codec.hex(Build { ..nightly(uses), compiler }.digest())
    == "23a6feaf01847ebe267526f03428b22df8699ecc13f2a913cdf4ec9886e182ee"
}

test "a project's latest 512 jobs are remembered, and a new one is always a sign of life" {
  listed = catalog.parse(Map())
  var project = first_seen(nightly([goto_in("lib0")]), 0)
  for job in 1..=512 {
    project = project.after(nightly([goto_in("lib{job}")]), Day(job), listed)
    expect project.last_active == job
  }

  expect project.counted_jobs.size == 256 and project.recent_jobs.size == 512
  expect project.after(nightly([goto_in("lib1")]), 600, listed).last_active == 512
  expect project.after(nightly([goto_in("lib0")]), 600, listed).last_active == 600
}

test "a job is remembered for 256 other builds after each run, however long it has been running" {
  listed = catalog.parse(Map())
  job = nightly([goto_in("json")])
  var project = first_seen(Build { ..job, trigger: :manual }, 0)
  var others = 0
  for gap in [each(0, 1, 255, 256), 256, 256, 256] {
    project = project.after(job, 0, listed)
    for _ in 0..gap {
      others += 1
      project = project.after(nightly([goto_in("lib{others}")]), 0, listed)
    }

    expect project.recent_jobs.has(job.digest()) and project.recent_jobs.size <= 512
  }
}

test "builds that change nothing don't push out one that was a sign of life" {
  listed = catalog.parse(Map())
  uses = List.filled_by(600, i => goto_in("lib{i}"))
  var project = first_seen(nightly([]), 0).after(nightly(uses), 0, listed)
  for use in uses {
    project = project.after(Build { ..nightly([use]), extent: :partial }, 0, listed)
  }

  expect project.after(nightly([]), 100, listed).last_active == 0
}
