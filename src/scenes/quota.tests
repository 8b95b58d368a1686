// What one address may add in an hour.
import tasks
import server/scenarios { count_writes_containing, day, move_clock, set_disk_fault, start, wait }
import ../main { with_server }
import ./helpers {
  Old, ask, complete, goto_in_libraries, report, report_text, send_overlapping, start_with_flags,
}

with scenarios

// Restarts the server with a quota of 2,001, where other machines can reach it too.
fn start_with_smallest_quota() {
  start_with_flags(["--hourly-quota", "2001"], host: "0.0.0.0")
}

// Restarts the server, and spends all of the quota but `left`. Project 1 then has these uses.
fn start_with_quota_left(left: Int, uses: [Text]) {
  start_with_smallest_quota()
  expect report(1, "2.0.0 complete manual", uses) == "OK uses={uses.size}"
  rest = goto_in_libraries(1_999 - uses.size - left)
  expect report(2, "2.0.0 complete manual", rest) == "OK uses={rest.size}"
}

// ## Each address's hour

test "an address that has added too much can only report what's known, until an hour has passed" {
  with_server(() => {
    build = "2.0.0 complete manual"
    uses = goto_in_libraries(1_999)
    for project in 1..=10 { expect report(project, build, uses) == "OK uses=1999" }

    expect report(11, build, []) == "ERR over_quota"
    expect report(1, build, ["octal"]) == "ERR over_quota"
    expect report(1, build, ["goto IN lib0"]) == "OK uses=1"
    expect ask("SUMMARY") == "OK active=10 repeating=0 dormant=0"

    wait(70m, jumps: 5)
    expect report(11, build, []) == "OK uses=0"
  })
}

// Sends a report from the simulated machine with this name, which has an address of its own.
fn report_from(machine: Str, project: Int, uses: [Text]) -> Text {
  scenarios.host(machine).run_function(() => {
    :ok(socket) = Net.connect("10.0.0.1", 8090) else panic("the server isn't listening")
    expect Net.write(socket, "{report_text(project, "2.0.0 partial manual", uses)}\n") is :sent

    var reply = List<u8>()
    while not reply.ends_with("\n") { expect Net.read(socket, edit reply, 100) is :ok(_) }
    Text(reply.utf8_lossy().trim_end())
  })
}

// Restarts the server, and has the machine "flooder" spend all of its quota but `left`.
fn start_with_a_flood(left: Int) {
  start_with_smallest_quota()
  uses = goto_in_libraries(2_000 - left)
  expect report_from("flooder", 1, uses) == "OK uses={uses.size}"
}

test "an address that has spent its quota doesn't lock out another" {
  with_server(() => {
    start_with_a_flood(left: 0)
    expect report_from("flooder", 2, []) == "ERR over_quota"
    expect report_from("neighbor", 2, ["goto"]) == "OK uses=1"
    expect report_from("flooder", 2, ["octal"]) == "ERR over_quota"
  })
}

test "a quota stays spent for most of an hour, unless the server restarts" {
  with_server(() => {
    start_with_a_flood(left: 0)
    wait(59m, jumps: 5)
    expect report_from("flooder", 2, []) == "ERR over_quota"

    start([])
    expect report_from("flooder", 2, []) == "OK uses=0"
  })
}

test "reports that arrive at once can't overspend a quota" {
  with_server(() => {
    start_with_a_flood(left: 2)
    replies =
      simulate(only: [], () => tasks.map([2, 3, 4], project => report_from("flooder", project, [])))
    expect replies.sorted() == ["ERR over_quota", "OK uses=0", "OK uses=0"]
    expect ask("SUMMARY") == "OK active=3 repeating=0 dormant=0"
  })
}

// ## What a report costs

test "a use costs quota once in each configuration" {
  with_server(() => {
    start_with_quota_left(3, ["goto"])
    for _ in 0..2 {
      expect report(1, "{complete} linux", ["goto", "octal"]) == "OK uses=2"
    }

    expect report(1, "{complete} windows", ["goto"]) == "OK uses=2"
    expect report(1, "{complete} mac", ["goto"]) == "ERR over_quota"
    expect report(1, "2.1.0 partial manual", ["octal"]) == "ERR over_quota"

    expect report(1, "2.1.0 partial manual", ["goto"]) == "OK uses=2"
    expect report(1, "{complete} linux", []) == "OK uses=1"
    expect report(1, "{complete} linux", ["goto"]) == "ERR over_quota"
  })
}

test "a use costs quota once at each version" {
  with_server(() => {
    start_with_quota_left(1, ["goto IN json"])
    for _ in 0..2 {
      expect report(1, "2.0.0 partial manual", ["goto IN json 1.2.0"]) == "OK uses=2"
    }

    expect report(1, "2.0.0 complete manual", ["goto IN json 1.3.0"]) == "ERR over_quota"
  })
}

test "a skipped feature costs as much as a use in each configuration, and is free to drop" {
  with_server(() => {
    start_with_smallest_quota()
    expect report(1, complete, goto_in_libraries(1_997)) == "OK uses=1997"
    (linux, mac) = ("2.1.0 partial manual linux", "2.1.0 partial manual mac")
    lines: List<Text> = ["octal IN a~b", "octal IN c~d", "with IN a~b"]
    for _ in 0..2 { expect report(1, linux, lines) == "OK uses=1997 skipped=3" }

    expect report(1, mac, lines) == "ERR over_quota"
    expect report(1, mac, ["octal IN a~b"]) == "OK uses=1997 skipped=1"
    expect report(1, mac, ["with IN a~b"]) == "ERR over_quota"

    expect report(1, "{complete} linux", []) == "OK uses=0"
    expect ask("BREAKS with") == "OK broken=0 own=0 library_only=0 unsure=0 repeating=0"
    expect ask("BREAKS octal") == "OK broken=1 own=0 library_only=1 unsure=0 repeating=0"
  })
}

test "a skipped feature only costs quota if there's room to remember it" {
  with_server(() => {
    start_with_quota_left(1 + 16 + 16, [])
    lines = List.filled_by(20, i => "f{i} IN a~b")
    expect report(3, complete, lines) == "OK uses=0 skipped=20"
    for number in 1..=18 {
      expect report(3, "2.1.0 partial manual c{number}", ["f0 IN a~b", "f19 IN a~b"])
        == "OK uses=0 skipped=2"
    }

    expect report(4, complete, []) == "ERR over_quota"
  })
}

test "a newer compiler is free on a project's first build of the day, and then costs one" {
  with_server(() => {
    start_with_quota_left(1, ["goto"])
    move_clock(day)
    expect report(1, "3.0.0 partial manual", []) == "OK uses=1"
    expect report(1, "4.0.0 partial manual", []) == "OK uses=1"
    expect report(1, "5.0.0 partial manual", []) == "ERR over_quota"
    expect report(1, "3.0.0 complete manual", ["goto"]) == "ERR over_quota"

    expect report(1, "4.0.0 partial manual", []) == "OK uses=1"
    expect report(1, "2.0.0 complete manual", []) == "OK uses=0"
  })
}

test "remembering an automated build is free on a project's first of the day, and then costs one" {
  with_server(() => {
    start_with_quota_left(1, ["goto", "octal"])
    move_clock(day)
    for _ in 0..2 {
      expect report(1, "2.0.0 partial automated", []) == "OK uses=2"
      expect report(1, "2.0.0 partial automated", ["goto"]) == "OK uses=2"
    }

    expect report(1, "2.0.0 partial automated", ["octal"]) == "ERR over_quota"
  })
}

test "the largest report fits the smallest quota, even with a skipped line" {
  with_server(() => {
    start_with_smallest_quota()
    expect report(1, complete, goto_in_libraries(2_000) + ["octal IN a~b"])
      == "OK uses=2000 skipped=1"

    writes = count_writes_containing("lib1999")
    for name in ["", "linux", "mac"] {
      expect report(1, "2.1.0 partial manual {name}", ["with IN a~b"]) == "ERR over_quota"
    }

    expect writes > 0 and count_writes_containing("lib1999") == writes
  })
}

// ## Reports that overlap or fail

test "a use can't be added for free while the report that drops it is being saved" {
  with_server(() => {
    start_with_quota_left(0, ["goto"])
    dropping = report_text(1, "2.0.0 complete manual", [])
    adding = report_text(1, "2.0.0 partial manual", ["goto"])
    expect send_overlapping([dropping, adding]) == ["OK uses=0", "ERR over_quota"]
  })
}

test "a report that turns out to add a use pays for it, and is taken" {
  with_server(() => {
    start_with_quota_left(1, ["goto"])
    dropping = report_text(1, "2.0.0 complete manual", [])
    adding = report_text(1, "2.0.0 partial manual", ["goto"])
    expect send_overlapping([dropping, adding]) == ["OK uses=0", "OK uses=1"]
    expect report(3, "2.0.0 complete manual", []) == "ERR over_quota"
  })
}

data Overlap { is_complete: Bool, uses: Set<Old> }

test "overlapping reports get the replies that they would one at a time, with no quota left" (
  overlaps: [Overlap; 4],
) {
  with_server(() => {
    start_with_quota_left(0, Old.all.map(feature => Text(feature.name)))
    var held = Set.of(Old.all), reports = List<Text>(), expected = List<Text>()
    for overlap in overlaps {
      build = if overlap.is_complete { "2.0.0 complete manual" } else { "2.0.0 partial manual" }
      reports.push(report_text(1, build, overlap.uses.map(feature => Text(feature.name))))
      adds_nothing = held.has_all(overlap.uses)
      if adds_nothing and overlap.is_complete { held = overlap.uses }
      expected.push(if adds_nothing { "OK uses={held.size}" } else { "ERR over_quota" })
    }

    expect send_overlapping(reports) == expected
  })
}

test "the quota is checked before the limit of uses, and a report over that limit spends none" {
  with_server(() => {
    start_with_smallest_quota()
    partial = "2.1.0 partial manual"
    expect report(1, partial, goto_in_libraries(1_100).map(use => "{use} 1.0.0")) == "OK uses=1100"
    upgraded = goto_in_libraries(901).map(use => "{use} 2.0.0")
    expect report(1, partial, upgraded) == "ERR over_quota"

    start_with_smallest_quota()
    for _ in 0..3 { expect report(1, partial, upgraded) == "ERR too_many_uses" }
    expect report(2, complete, goto_in_libraries(2_000)) == "OK uses=2000"
  })
}

test "a report that a full disk refuses spends no quota" {
  with_server(() => {
    set_disk_fault(:full)
    for _ in 0..9 {
      expect report(1, complete, goto_in_libraries(2_000)) == "ERR try_later"
    }

    set_disk_fault(:ok)
    for project in 1..=9 {
      expect report(project, complete, goto_in_libraries(2_000)) == "OK uses=2000"
    }

    expect report(10, complete, goto_in_libraries(1_990)) == "OK uses=1990"
    expect report(11, complete, []) == "ERR over_quota"
  })
}

type Fate = saved | sent_thrice_at_once | full_disk | failed_sync | over_a_limit

test "whatever becomes of its reports, an address pays for just what they add" (
  attempts: [(Fate, Set<Old>); 3],
) {
  with_server(() => {
    start_with_smallest_quota()
    for number in 1..=16 {
      expect report(1, "{complete} c{number}", ["with"]) == "OK uses=1"
    }

    var added = Set<Old>()
    for at, (fate, used) in attempts {
      uses = used.map(feature => Text(feature.name))
      build = "2.1.0 partial manual c1"
      match fate {
        :saved => {
          added.add_all(used)
          expect report(1, build, uses) == "OK uses={1 + added.size}"
        }
        :sent_thrice_at_once => {
          added.add_all(used)
          expect send_overlapping(List.filled(3, report_text(1, build, uses)))
            == List.filled(3, "OK uses={1 + added.size}")
        }
        :full_disk | :failed_sync => {
          set_disk_fault(if fate is :full_disk { :full } else { :error })
          expect report(10 + at, build, uses) == "ERR try_later"
          set_disk_fault(:ok)
          wait(10s)
        }
        :over_a_limit =>
          expect report(1, "{complete} c17", uses + ["with"]) == "ERR too_many_configurations"
      }
    }

    left = 2_001 - 17 - added.size
    expect report(2, complete, goto_in_libraries(left - 1)) == "OK uses={left - 1}"
    expect report(3, complete, []) == "ERR over_quota"
  })
}

// ## Keeping the disk busy

test "an address with no quota left can't keep the disk busy by raising its compiler's version" {
  with_server(() => {
    start_with_quota_left(0, ["goto IN left-pad"])
    writes = count_writes_containing("left-pad")
    for patch in 1..=20 { _ = report(1, "2.0.{patch} partial automated", []) }
    expect count_writes_containing("left-pad") == writes
  })
}

test "an address with no quota left can't keep the disk busy with a skipped line" {
  with_server(() => {
    start_with_quota_left(1, ["goto IN left-pad"])
    skipping: List<Text> = ["goto IN left-pad", "with IN a~b"]
    expect report(1, "2.0.0 complete manual", skipping) == "OK uses=1 skipped=1"
    expect report(1, "2.0.0 complete manual", skipping[..1]) == "OK uses=1"

    writes = count_writes_containing("left-pad")
    expect report(1, "2.0.0 complete manual", skipping) == "ERR over_quota"
    expect report(1, "2.0.0 complete manual", skipping[..1]) == "OK uses=1"
    expect count_writes_containing("left-pad") == writes
  })
}
