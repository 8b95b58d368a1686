import ../headers { Extent, Header, Trigger }

fn build_of(uses: [Use], extent: Extent = :complete, trigger: Trigger = :automated) -> Build {
  compiler = Version { major: 1, minor: 0, patch: 0 }
  Build { header: Header { compiler, extent, trigger }, uses: Set.of(uses) }
}

fn goto_in(library: Str) -> Use { Use { feature: "goto", source: :library(library) } }

test "a project's latest 512 jobs are remembered, and a new one is always a sign of life" {
  listed = catalog.parse(Map())
  var project = first_seen(build_of([goto_in("lib0")]), 0)
  for job in 1..=512 {
    project = project.after(build_of([goto_in("lib{job}")]), Day(job), listed)
    expect project.last_active == job
  }

  expect project.counted_jobs.size == 256 and project.recent_jobs.size == 512
  expect project.after(build_of([goto_in("lib1")]), 600, listed).last_active == 512
  expect project.after(build_of([goto_in("lib0")]), 600, listed).last_active == 600
}

test "a job is remembered for 256 other builds after each run, however long it has been running" {
  listed = catalog.parse(Map())
  job = build_of([goto_in("json")])
  var project = first_seen(build_of([goto_in("json")], trigger: :manual), 0)
  var others = 0
  for gap in [each(0, 1, 255, 256), 256, 256, 256] {
    project = project.after(job, 0, listed)
    for _ in 0..gap {
      others += 1
      project = project.after(build_of([goto_in("lib{others}")]), 0, listed)
    }

    expect project.recent_jobs.has(job.digest()) and project.recent_jobs.size <= 512
  }
}

test "builds that change nothing don't push out one that was a sign of life" {
  listed = catalog.parse(Map())
  uses = List.filled_by(600, i => goto_in("lib{i}"))
  var project = first_seen(build_of([]), 0).after(build_of(uses), 0, listed)
  for use in uses {
    project = project.after(build_of([use], extent: :partial), 0, listed)
  }

  expect project.after(build_of([]), 100, listed).last_active == 0
}
