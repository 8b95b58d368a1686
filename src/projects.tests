import codec

fn nightly(uses: [Use]) -> Build {
  compiler = Version { major: 1, minor: 0, patch: 0 }
  Build { compiler, extent: :complete, trigger: :automated, uses: Set.of(uses) }
}

fn goto_in(library: Str) -> Use { Use { feature: "goto", source: :library(library) } }

// Digests are saved, so they can't change. The value is from Python's hashlib.
test "a build's digest depends on its uses, and not on their order or any version" {
  var uses: List<Use> = [
    Use { feature: "octal", source: :own },
    goto_in("json"),
    Use { feature: "goto", source: :own },
  ]
  versioned = Use { ..goto_in("json"), version: Version { major: 1, minor: 2, patch: 0 } }
  if each(false, true) { uses.push(versioned) }
  if each(false, true) { uses[1] = versioned }
  if each(false, true) { uses.reverse() }

  compiler = Version { major: each(1, 2), minor: 0, patch: 0 }
  expect codec.hex(Build { ..nightly(uses), compiler }.digest())
    == "23a6feaf01847ebe267526f03428b22df8699ecc13f2a913cdf4ec9886e182ee"
}

// These hashes are saved too. The value is from Python's hashlib.
expect configuration_named("linux") is :named(hash)
  and codec.hex(hash) == "caf90169eefa5f807d577486b9f795ab"

test "a project's latest 256 jobs are remembered, and a new one is always a sign of life" {
  listed = catalog.parse(Map())
  var project = first_seen(nightly([goto_in("lib0")]), 0)
  for job in 1..=256 {
    project = project.after(nightly([goto_in("lib{job}")]), Day(job), listed)
    expect project.last_active == job
  }

  expect project.counted_jobs.size == 256
  expect project.after(nightly([goto_in("lib1")]), 300, listed).last_active == 256
  expect project.after(nightly([goto_in("lib0")]), 300, listed).last_active == 300
}
