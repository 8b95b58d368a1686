// Which builds are signs of life, and which are only automated repetition.
import server/scenarios { day, move_clock, start }
import ../main { with_server }
import ./helpers { ask, complete, report, start_with_list }

with scenarios

// ## Nightly jobs

test "a nightly job doesn't keep a project active, unless it finds something new" {
  with_server(() => {
    nightly = "2.0.0 complete automated"
    for project in 1..=4 { expect report(project, nightly, ["goto"]) == "OK uses=1" }

    move_clock(day * 89)
    expect report(1, "2.0.0 partial manual", []) == "OK uses=1"
    expect report(2, nightly, ["octal"]) == "OK uses=1"
    expect report(3, nightly, ["goto"]) == "OK uses=1"
    expect ask("SUMMARY") == "OK active=4 repeating=0 dormant=0"

    move_clock(day)
    expect ask("SUMMARY") == "OK active=2 repeating=1 dormant=1"
    expect ask("BREAKS goto") == "OK broken=1 own=1 library_only=0 unsure=0 repeating=1"

    // A dormant project comes back with all the uses that it had.
    move_clock(day * 1_000)
    expect report(4, "2.0.0 partial manual", []) == "OK uses=1"
    expect ask("SUMMARY") == "OK active=1 repeating=0 dormant=3"
  })
}

test "a job that builds with an old and a new compiler in turn is repetition too" {
  with_server(() => {
    for _ in 0..4 {
      expect report(1, "2.0.0 complete automated", ["goto", "with"]) == "OK uses=2"
      expect report(1, "1.0.0 complete automated", ["goto"]) == "OK uses=2"
      move_clock(day * 30)
    }

    expect ask("SUMMARY") == "OK active=0 repeating=1 dormant=0"
  })
}

test "nightly jobs that disagree, as on Linux and on Windows, are repetition too" {
  with_server(() => {
    windows_build = each("2.0.0 complete automated", "2.0.0 partial automated")
    for _ in 0..3 {
      expect report(1, "2.0.0 complete automated", ["goto"]) == "OK uses=1"
      expect report(1, windows_build, ["goto", "octal IN winapi"]) == "OK uses=2"
      move_clock(day * 30)
      start([])
    }

    expect ask("SUMMARY") == "OK active=0 repeating=1 dormant=0"
  })
}

test "a nightly job that drops a newly listed feature is still repetition" {
  with_server(() => {
    nightly = "2.0.0 complete automated"
    expect report(1, complete, ["goto", "macros"]) == "OK uses=2"
    for _ in 0..4 {
      move_clock(day * 50)
      expect report(1, nightly, ["goto"]) == "OK uses=2"
    }

    start_with_list(`{"goto": "1.0.0", "octal": "1.0.0", "macros": "2.0.0"}`)
    expect report(1, nightly, ["goto"]) == "OK uses=1"
    expect ask("SUMMARY") == "OK active=0 repeating=1 dormant=0"

    move_clock(day)
    expect report(1, nightly, ["goto", "octal"]) == "OK uses=2"
    expect ask("SUMMARY") == "OK active=1 repeating=0 dormant=0"
  })
}

test "a nightly job that moves to a newer compiler is still repetition" {
  with_server(() => {
    expect report(1, complete, ["goto", "with"]) == "OK uses=2"
    for _ in 0..4 {
      move_clock(day * 50)
      expect report(1, "1.0.0 partial automated", []) == "OK uses=2"
      expect report(1, "1.0.0 complete automated", ["goto"]) == "OK uses=2"
    }

    start([])
    move_clock(day)
    expect report(1, "2.0.0 complete automated", ["goto"]) == "OK uses=1"
    expect ask("BREAKS goto") == "OK broken=0 own=0 library_only=0 unsure=0 repeating=1"
  })
}

test "an automated build under a new name is still repetition" {
  with_server(() => {
    expect report(1, "{complete} run0", ["goto"]) == "OK uses=1"
    move_clock(day * 50)
    expect report(1, "2.1.0 complete automated run50", ["goto"]) == "OK uses=1"
    move_clock(day * 40)
    expect ask("SUMMARY") == "OK active=0 repeating=1 dormant=0"
  })
}

// ## Jobs that pick up other versions of their libraries

test "a nightly job that only picks up other versions of its libraries is repetition" {
  with_server(() => {
    expect report(1, complete, ["goto IN json"]) == "OK uses=1"
    for minor in 1..=3 {
      move_clock(day * 30)
      expect report(1, "2.1.0 complete automated", ["goto IN json 1.{minor}.0"]) == "OK uses=1"
    }

    expect ask("SUMMARY") == "OK active=0 repeating=1 dormant=0"
  })
}

test "nightly jobs that disagree are still the same jobs with other versions" {
  with_server(() => {
    for minor in 1..=3 {
      for library in ["json", "xml"] {
        uses = List.filled_by(minor, patch => "goto IN {library} 1.{minor}.{patch}")
        expect report(1, "2.1.0 complete automated", uses) == "OK uses={minor}"
      }

      move_clock(day * 30)
    }

    expect ask("SUMMARY") == "OK active=0 repeating=1 dormant=0"
  })
}

test "a picked-up version that starts or stops using a feature is a sign of life, once" {
  with_server(() => {
    nightly = "2.1.0 complete automated"
    expect report(1, nightly, ["goto IN json 1.2.0"]) == "OK uses=1"
    changed: List<Text> = if each(false, true) {
      ["goto IN json 1.3.0", "with IN json 1.3.0"]
    } else {
      []
    }

    move_clock(day * 90)
    expect report(1, nightly, changed) == "OK uses={changed.size}"
    expect ask("SUMMARY") == "OK active=1 repeating=0 dormant=0"

    move_clock(day * 90)
    expect report(1, nightly, ["goto IN json 1.4.0"]) == "OK uses=1"
    expect report(1, nightly, changed) == "OK uses={changed.size}"
    expect ask("SUMMARY") == "OK active=0 repeating=1 dormant=0"
  })
}

test "an odd version or a skipped line is no sign of life, but a fixed release is" {
  with_server(() => {
    expect report(1, "2.1.0 partial manual", ["goto IN json 1.2.0"]) == "OK uses=1"
    expect report(2, complete, ["goto IN json 1.2.0"]) == "OK uses=1"

    move_clock(day * 50)
    expect report(1, "2.1.0 partial automated", ["goto IN json nightly", "goto IN a~b"])
      == "OK uses=2 skipped=1"
    expect report(2, "2.1.0 complete automated", []) == "OK uses=0"

    move_clock(day * 40)
    expect ask("SUMMARY") == "OK active=1 repeating=1 dormant=0"
    expect ask("BREAKS goto") == "OK broken=0 own=0 library_only=0 unsure=0 repeating=1"
  })
}

// ## The server's clock

test "a build made while the clock is far ahead keeps its project active after it's put right" {
  with_server(() => {
    move_clock(day * 3_650)
    expect report(1, complete, ["goto"]) == "OK uses=1"
    move_clock(day * -3_650)
    expect report(1, complete, ["goto"]) == "OK uses=1"

    move_clock(day * 1_000)
    expect ask("SUMMARY") == "OK active=1 repeating=0 dormant=0"
  })
}
