// These tests run the real main on a simulated network, disk and clock.
import codec
import file_details
import io
import tasks
import server/scenarios {
  checkpoint, close, count_files_containing, count_writes_containing, day, move_clock, power_loss,
  send_sigterm, set_disk_fault, start, wait, write_bytes,
}
import ./scenes/helpers {
  Old, ask, complete, goto_in_libraries, report, report_a_small_world, report_text, send,
  send_overlapping, start_with_flags, token,
}

with scenarios

// The token of the one maintainer.
pub const secret = "5d41402abc4b2a76b9719d911017c592"
const features = `{"goto": "1.0.0", "octal": "1.0.0", "tabs": "1.0.0", "with": "2.0.0"}`

// Runs a scene against the real main, on a simulated network, disk and clock.
pub fn with_server(scenario: fn()) {
  scenarios.run(
    main,
    settings: [
      "--listen",
      "127.0.0.1:8090",
      "--features",
      "features.json",
      "MAINTAINERS=ann:{secret}",
    ],
    files: [("features.json", features)],
    scenario,
  )
}

// Restarts the server with a quota of 2,001, where other machines can reach it too.
fn start_with_smallest_quota() {
  start_with_flags(["--hourly-quota", "2001"], host: "0.0.0.0")
}

test "only a connection that has logged in can ask" {
  with_server(() => {
    expect send("ann", "LOGIN {secret}") == "OK"
    for request in [
      "SUMMARY",
      "FEATURES",
      "BREAKS goto",
      "ORDER",
      "BEST 1",
      "FIXES",
      "UNLISTED",
      "VERSIONS json",
      "RELEASES",
      "UPGRADED BREAKS",
      "FIXED json 1.4.0 goto",
      "FIXED json 1.4.0 eval",
      "UNFIXED json 1.2.0 octal",
      "LOGIN {token(1)}\nSUMMARY",
    ] {
      reply = write_bytes("stranger", "{request}\n", 5s)
      expect reply.bytes() == "ERR denied\n"
      expect reply.is_closed()
      close("stranger")
    }
  })
}

// Returns all that's said to someone without a maintainer's token, who reports as a new project.
fn replies_to_stranger(project: Int) -> List<Text> {
  requests = [
    report_text(project, "2.0.0 partial manual", ["goto", "tabs IN json", "macros"]),
    report_text(project, "2.0.0 complete automated", ["octal"]),
    report_text(project, "2.0.0 complete manual", ["tabs IN json,"]),
    report_text(project, "2.0.0 complete manual", ["tabs, IN json"]),
    "SUMMARY",
    "BREAKS macros",
    "LOGIN {token(1)}",
  ]
  requests.map(request => {
    reply = send("stranger", request)
    close("stranger")
    reply
  })
}

test "a stranger can't tell whether any other project has reported" {
  with_server(() => {
    when_empty = replies_to_stranger(8)
    expect when_empty[0] == "OK uses=3"

    report_a_small_world()
    expect replies_to_stranger(9) == when_empty
  })
}

test "a report that's cut off changes nothing" {
  with_server(() => {
    expect report(1, "2.0.0 complete manual", ["goto", "octal"]) == "OK uses=2"
    whole = report_text(1, "2.0.0 complete manual", ["goto"])
    for size in 1..=whole.size {
      expect write_bytes("cut", whole[..size], 1s).bytes() == ""
      close("cut")
    }

    expect report(1, "2.0.0 partial manual", []) == "OK uses=2"
  })
}

test "a report has 30 seconds to arrive, however steadily its lines come" {
  with_server(() => {
    (seconds, is_in_time) = each((25, true), (35, false))
    _ = write_bytes("slow", "BUILD {token(1)} 2.0.0 complete manual\n", 5s)
    var is_closed = false
    for _ in 1..seconds / 5 {
      is_closed = is_closed or write_bytes("slow", "USE goto\n", 5s).is_closed()
    }

    expect is_closed == not is_in_time
    if is_in_time { expect send("slow", "END") == "OK uses=1" }
    expect ask("SUMMARY") == "OK active={Int(is_in_time)} repeating=0 dormant=0"
  })
}

test "a connection that's silent for a minute is closed" {
  with_server(() => {
    expect send("ann", "LOGIN {secret}") == "OK"
    expect not write_bytes("ann", "", 58s).is_closed()
    expect write_bytes("ann", "", 4s).is_closed()
  })
}

test "reports are kept in the folder that --data names" {
  with_server(() => {
    expect report(1, "2.0.0 complete manual", []) == "OK uses=0"
    for (folder, active) in [("elsewhere", 0), ("data", 1)] {
      start_with_flags(["--data", folder])
      expect ask("SUMMARY") == "OK active={active} repeating=0 dormant=0"
    }
  })
}

test "a server that can't start says why by its exit code" {
  with_server(() => {
    scenarios.write_file("bad.json", `{"goto": "1.0"}`)
    for (arguments, exit_code) in [
      ("--listen 127.0.0.1:8090 --features features.json --data other", 1),
      ("--listen 127.0.0.1:9000 --features bad.json --data other", 2),
      ("--listen 127.0.0.1:9000 --features features.json", 3),
    ] {
      expect scenarios.run_command(arguments).exit_code == exit_code
    }
  })
}

test "a bad request is told why, changes nothing, and ends the connection" {
  with_server(() => {
    expect report(1, "2.0.0 complete manual", ["goto", "octal"]) == "OK uses=2"
    for (request, reason) in [
      ("HELLO", "bad_request"),
      ("", "bad_request"),
      ("END", "bad_request"),
      ("BUILD abcd 2.0.0 complete manual\nEND", "bad_token"),
      ("BUILD {"x".repeat(32)} 2.0.0 complete manual\nEND", "bad_token"),
      (report_text(1, "2.0 complete manual", []), "bad_version"),
      (report_text(1, "2.0.0 complete robot", []), "bad_request"),
      (report_text(1, "2.0.0 most manual", []), "bad_request"),
      (report_text(1, "2.0.0 complete manual", ["goto IN"]), "bad_request"),
      (report_text(1, "2.0.0 complete manual", ["a,b"]), "bad_name"),
      (report_text(1, "2.0.0 complete manual", ["x".repeat(65)]), "bad_name"),
      (report_text(1, "2.0.0 complete manual", ["\u{1b}[2J IN json"]), "bad_name"),
      (report_text(1, "2.0.0 complete manual", ["goto IN {"x".repeat(300)}"]), "too_long"),
      (report_text(1, "2.0.0 complete manual", ["x".repeat(300)]), "too_long"),
    ] {
      reply = write_bytes("bad", "{request}\n{report_text(1, "2.0.0 complete manual", [])}\n", 5s)
      expect reply.bytes() == "ERR {reason}\n"
      expect reply.is_closed()
      close("bad")
    }

    expect report(1, "2.0.0 partial manual", []) == "OK uses=2"
  })
}

test "an address that has added too much can only report what's known, until an hour has passed" {
  with_server(() => {
    build = "2.0.0 complete manual"
    uses = goto_in_libraries(1_999)
    for project in 1..=10 { expect report(project, build, uses) == "OK uses=1999" }

    expect report(11, build, []) == "ERR over_quota"
    expect report(1, build, ["octal"]) == "ERR over_quota"
    expect report(1, build, ["goto IN lib0"]) == "OK uses=1"
    expect ask("SUMMARY") == "OK active=10 repeating=0 dormant=0"

    wait(70m, jumps: 5)
    expect report(11, build, []) == "OK uses=0"
  })
}

// Restarts the server, and has the machine "flooder" spend all of its quota but `left`.
fn start_with_a_flood(left: Int) {
  start_with_smallest_quota()
  uses = goto_in_libraries(2_000 - left)
  expect report_from("flooder", 1, uses) == "OK uses={uses.size}"
}

// Sends a report from the simulated machine with this name, which has an address of its own.
fn report_from(machine: Str, project: Int, uses: [Text]) -> Text {
  scenarios.host(machine).run_function(() => {
    :ok(socket) = Net.connect("10.0.0.1", 8090) else panic("the server isn't listening")
    expect Net.write(socket, "{report_text(project, "2.0.0 partial manual", uses)}\n") is :sent

    var reply = List<u8>()
    while not reply.ends_with("\n") { expect Net.read(socket, edit reply, 100) is :ok(_) }
    Text(reply.utf8_lossy().trim_end())
  })
}

test "an address that has spent its quota doesn't lock out another" {
  with_server(() => {
    start_with_a_flood(left: 0)
    expect report_from("flooder", 2, []) == "ERR over_quota"
    expect report_from("neighbor", 2, ["goto"]) == "OK uses=1"
    expect report_from("flooder", 2, ["octal"]) == "ERR over_quota"
  })
}

test "a quota stays spent for most of an hour, unless the server restarts" {
  with_server(() => {
    start_with_a_flood(left: 0)
    wait(59m, jumps: 5)
    expect report_from("flooder", 2, []) == "ERR over_quota"

    start([])
    expect report_from("flooder", 2, []) == "OK uses=0"
  })
}

test "reports that arrive at once can't overspend a quota" {
  with_server(() => {
    start_with_a_flood(left: 2)
    replies =
      simulate(only: [], () => tasks.map([2, 3, 4], project => report_from("flooder", project, [])))
    expect replies.sorted() == ["ERR over_quota", "OK uses=0", "OK uses=0"]
    expect ask("SUMMARY") == "OK active=3 repeating=0 dormant=0"
  })
}

// Restarts the server, and spends all of the quota but `left`. Project 1 then has these uses.
fn start_with_quota_left(left: Int, uses: [Text]) {
  start_with_smallest_quota()
  expect report(1, "2.0.0 complete manual", uses) == "OK uses={uses.size}"
  rest = goto_in_libraries(1_999 - uses.size - left)
  expect report(2, "2.0.0 complete manual", rest) == "OK uses={rest.size}"
}

test "a use can't be added for free while the report that drops it is being saved" {
  with_server(() => {
    start_with_quota_left(0, ["goto"])
    dropping = report_text(1, "2.0.0 complete manual", [])
    adding = report_text(1, "2.0.0 partial manual", ["goto"])
    expect send_overlapping([dropping, adding]) == ["OK uses=0", "ERR over_quota"]
  })
}

test "a report that turns out to add a use pays for it, and is taken" {
  with_server(() => {
    start_with_quota_left(1, ["goto"])
    dropping = report_text(1, "2.0.0 complete manual", [])
    adding = report_text(1, "2.0.0 partial manual", ["goto"])
    expect send_overlapping([dropping, adding]) == ["OK uses=0", "OK uses=1"]
    expect report(3, "2.0.0 complete manual", []) == "ERR over_quota"
  })
}

test "a report that a full disk refuses spends no quota" {
  with_server(() => {
    set_disk_fault(:full)
    for _ in 0..9 {
      expect report(1, complete, goto_in_libraries(2_000)) == "ERR try_later"
    }

    set_disk_fault(:ok)
    for project in 1..=9 {
      expect report(project, complete, goto_in_libraries(2_000)) == "OK uses=2000"
    }

    expect report(10, complete, goto_in_libraries(1_990)) == "OK uses=1990"
    expect report(11, complete, []) == "ERR over_quota"
  })
}

type Fate = saved | sent_thrice_at_once | full_disk | failed_sync | over_a_limit

test "whatever becomes of its reports, an address pays for just what they add" (
  attempts: [(Fate, Set<Old>); 3],
) {
  with_server(() => {
    start_with_smallest_quota()
    for number in 1..=16 {
      expect report(1, "{complete} c{number}", ["with"]) == "OK uses=1"
    }

    var added = Set<Old>()
    for at, (fate, used) in attempts {
      uses = used.map(feature => Text(feature.name))
      build = "2.1.0 partial manual c1"
      match fate {
        :saved => {
          added.add_all(used)
          expect report(1, build, uses) == "OK uses={1 + added.size}"
        }
        :sent_thrice_at_once => {
          added.add_all(used)
          expect send_overlapping(List.filled(3, report_text(1, build, uses)))
            == List.filled(3, "OK uses={1 + added.size}")
        }
        :full_disk | :failed_sync => {
          set_disk_fault(if fate is :full_disk { :full } else { :error })
          expect report(10 + at, build, uses) == "ERR try_later"
          set_disk_fault(:ok)
          wait(10s)
        }
        :over_a_limit =>
          expect report(1, "{complete} c17", uses + ["with"]) == "ERR too_many_configurations"
      }
    }

    left = 2_001 - 17 - added.size
    expect report(2, complete, goto_in_libraries(left - 1)) == "OK uses={left - 1}"
    expect report(3, complete, []) == "ERR over_quota"
  })
}

test "an address with no quota left can't keep the disk busy by raising its compiler's version" {
  with_server(() => {
    start_with_quota_left(0, ["goto IN left-pad"])
    writes = count_writes_containing("left-pad")
    for patch in 1..=20 { _ = report(1, "2.0.{patch} partial automated", []) }
    expect count_writes_containing("left-pad") == writes
  })
}

test "a report that changes nothing writes nothing" {
  with_server(() => {
    expect report(1, "2.0.0 complete automated", ["goto IN left-pad"]) == "OK uses=1"
    writes = count_writes_containing("left-pad")
    expect report(1, "2.0.0 complete manual", ["goto IN left-pad"]) == "OK uses=1"
    expect report(1, "2.0.0 complete automated", ["goto IN left-pad"]) == "OK uses=1"
    expect report(1, "1.0.0 partial manual", []) == "OK uses=1"
    expect writes > 0 and count_writes_containing("left-pad") == writes
  })
}

test "a newer compiler is free on a project's first build of the day, and then costs one" {
  with_server(() => {
    start_with_quota_left(1, ["goto"])
    move_clock(day)
    expect report(1, "3.0.0 partial manual", []) == "OK uses=1"
    expect report(1, "4.0.0 partial manual", []) == "OK uses=1"
    expect report(1, "5.0.0 partial manual", []) == "ERR over_quota"
    expect report(1, "3.0.0 complete manual", ["goto"]) == "ERR over_quota"

    expect report(1, "4.0.0 partial manual", []) == "OK uses=1"
    expect report(1, "2.0.0 complete manual", []) == "OK uses=0"
  })
}

test "remembering an automated build is free on a project's first of the day, and then costs one" {
  with_server(() => {
    start_with_quota_left(1, ["goto", "octal"])
    move_clock(day)
    for _ in 0..2 {
      expect report(1, "2.0.0 partial automated", []) == "OK uses=2"
      expect report(1, "2.0.0 partial automated", ["goto"]) == "OK uses=2"
    }

    expect report(1, "2.0.0 partial automated", ["octal"]) == "ERR over_quota"
  })
}

test "a use costs quota once in each configuration" {
  with_server(() => {
    start_with_quota_left(3, ["goto"])
    for _ in 0..2 {
      expect report(1, "{complete} linux", ["goto", "octal"]) == "OK uses=2"
    }

    expect report(1, "{complete} windows", ["goto"]) == "OK uses=2"
    expect report(1, "{complete} mac", ["goto"]) == "ERR over_quota"
    expect report(1, "2.1.0 partial manual", ["octal"]) == "ERR over_quota"

    expect report(1, "2.1.0 partial manual", ["goto"]) == "OK uses=2"
    expect report(1, "{complete} linux", []) == "OK uses=1"
    expect report(1, "{complete} linux", ["goto"]) == "ERR over_quota"
  })
}

test "a use costs quota once at each version" {
  with_server(() => {
    start_with_quota_left(1, ["goto IN json"])
    for _ in 0..2 {
      expect report(1, "2.0.0 partial manual", ["goto IN json 1.2.0"]) == "OK uses=2"
    }

    expect report(1, "2.0.0 complete manual", ["goto IN json 1.3.0"]) == "ERR over_quota"
  })
}

test "a skipped feature only costs quota if there's room to remember it" {
  with_server(() => {
    start_with_quota_left(1 + 16 + 16, [])
    lines = List.filled_by(20, i => "f{i} IN a~b")
    expect report(3, complete, lines) == "OK uses=0 skipped=20"
    for number in 1..=18 {
      expect report(3, "2.1.0 partial manual c{number}", ["f0 IN a~b", "f19 IN a~b"])
        == "OK uses=0 skipped=2"
    }

    expect report(4, complete, []) == "ERR over_quota"
  })
}

test "an address with no quota left can't keep the disk busy with a skipped line" {
  with_server(() => {
    start_with_quota_left(1, ["goto IN left-pad"])
    skipping: List<Text> = ["goto IN left-pad", "with IN a~b"]
    expect report(1, "2.0.0 complete manual", skipping) == "OK uses=1 skipped=1"
    expect report(1, "2.0.0 complete manual", skipping[..1]) == "OK uses=1"

    writes = count_writes_containing("left-pad")
    expect report(1, "2.0.0 complete manual", skipping) == "ERR over_quota"
    expect report(1, "2.0.0 complete manual", skipping[..1]) == "OK uses=1"
    expect count_writes_containing("left-pad") == writes
  })
}

test "a skipped feature costs as much as a use in each configuration, and is free to drop" {
  with_server(() => {
    start_with_smallest_quota()
    expect report(1, complete, goto_in_libraries(1_997)) == "OK uses=1997"
    (linux, mac) = ("2.1.0 partial manual linux", "2.1.0 partial manual mac")
    lines: List<Text> = ["octal IN a~b", "octal IN c~d", "with IN a~b"]
    for _ in 0..2 { expect report(1, linux, lines) == "OK uses=1997 skipped=3" }

    expect report(1, mac, lines) == "ERR over_quota"
    expect report(1, mac, ["octal IN a~b"]) == "OK uses=1997 skipped=1"
    expect report(1, mac, ["with IN a~b"]) == "ERR over_quota"

    expect report(1, "{complete} linux", []) == "OK uses=0"
    expect ask("BREAKS with") == "OK broken=0 own=0 library_only=0 unsure=0 repeating=0"
    expect ask("BREAKS octal") == "OK broken=1 own=0 library_only=1 unsure=0 repeating=0"
  })
}

test "the largest report fits the smallest quota, even with a skipped line" {
  with_server(() => {
    start_with_smallest_quota()
    expect report(1, complete, goto_in_libraries(2_000) + ["octal IN a~b"])
      == "OK uses=2000 skipped=1"

    writes = count_writes_containing("lib1999")
    for name in ["", "linux", "mac"] {
      expect report(1, "2.1.0 partial manual {name}", ["with IN a~b"]) == "ERR over_quota"
    }

    expect writes > 0 and count_writes_containing("lib1999") == writes
  })
}

test "configurations that take turns, or have no uses, write nothing" {
  with_server(() => {
    for name in ["linux", "windows"] {
      expect report(1, "{complete} {name}", ["goto IN left-pad"]) == "OK uses=1"
    }

    writes = count_writes_containing("left-pad")
    for name in ["linux", "windows"] {
      expect report(1, "{complete} {name}", ["goto IN left-pad"]) == "OK uses=1"
    }

    expect report(1, "{complete} mac", []) == "OK uses=1"
    expect writes > 0 and count_writes_containing("left-pad") == writes
  })
}

data Overlap { is_complete: Bool, uses: Set<Old> }

test "overlapping reports get the replies that they would one at a time, with no quota left" (
  overlaps: [Overlap; 4],
) {
  with_server(() => {
    start_with_quota_left(0, Old.all.map(feature => Text(feature.name)))
    var held = Set.of(Old.all), reports = List<Text>(), expected = List<Text>()
    for overlap in overlaps {
      build = if overlap.is_complete { "2.0.0 complete manual" } else { "2.0.0 partial manual" }
      reports.push(report_text(1, build, overlap.uses.map(feature => Text(feature.name))))
      adds_nothing = held.has_all(overlap.uses)
      if adds_nothing and overlap.is_complete { held = overlap.uses }
      expected.push(if adds_nothing { "OK uses={held.size}" } else { "ERR over_quota" })
    }

    expect send_overlapping(reports) == expected
  })
}

// This runs many times, each with a different fault inside `simulate`: a crash, a power loss, a
// full disk or a failed sync.
test "whatever fails, a report is saved whole or not at all, and an acknowledged one is kept" {
  with_server(() => {
    expect report(1, "2.0.0 complete manual", ["goto"]) == "OK uses=1"
    reply = simulate(() => report(1, "2.0.0 complete manual", ["octal", "tabs"]))

    held = report(1, "2.0.0 partial manual", [])
    expect held == "OK uses=2" or (held == "OK uses=1" and reply != "OK uses=2")

    // A repeat writes nothing if the first try seems to have been saved, so it had better be.
    expect report(1, "2.0.0 complete manual", ["octal", "tabs"]) == "OK uses=2"
    power_loss()
    start([])
    expect ask("BREAKS goto") == "OK broken=0 own=0 library_only=0 unsure=0 repeating=0"
    expect ask("BREAKS tabs") == "OK broken=1 own=1 library_only=0 unsure=0 repeating=0"
  })
}

test "a full disk refuses reports, and queries go on" {
  with_server(() => {
    set_disk_fault(:full)
    expect report(1, "2.0.0 complete manual", ["goto"]) == "ERR try_later"
    expect ask("SUMMARY") == "OK active=0 repeating=0 dormant=0"

    set_disk_fault(:ok)
    expect report(1, "2.0.0 complete manual", ["goto"]) == "OK uses=1"
  })
}

test "a project's token is never written to disk" {
  with_server(() => {
    token_bytes = "sixteen letters!"
    digits = codec.hex(token_bytes)
    expect send("a", "BUILD {digits} 2.0.0 partial manual\nUSE goto IN left-pad\nEND")
      == "OK uses=1"
    send_sigterm()
    expect count_files_containing("left-pad") > 0
    expect count_files_containing(each(digits[..], token_bytes[..])) == 0
  })
}

test "no part of a token reaches the log, the disk or a reply, however its request ends" {
  with_server(() => {
    since = checkpoint()
    token_bytes = "Zq7#kW2!vX9@mR4%"
    digits = codec.hex(token_bytes)
    header = "BUILD {digits} 2.0.0 partial manual"
    var replies = ""
    for request in [
      "{header}\nUSE goto IN left-pad\nUSE macros\nEND",
      "{header}\nUSE goto",
      "{header}\n{header}",
      "{header}\nUSE {digits},",
      "{header} {"x".repeat(40_000)}",
      "BUILD {digits}00 2.0.0 partial manual",
      "BUILD {digits} 2.0 partial manual",
      "BUILD {digits}",
      "LOGIN {digits}",
      "LOGIN {secret}0",
      "LOGIN {secret} {secret}",
      "LOGIN {secret}\nBREAKS {digits}",
      "LOGIN {secret}\nSUMMARY\nFEATURES\nBREAKS\nORDER\nBEST 1\nFIXES\nUNLISTED",
      "GET /{digits} HTTP/1.1\r\nAuthorization: Bearer {secret}\r\n\r",
    ] {
      replies += send("client", request)
      close("client")
    }

    set_disk_fault(:full)
    expect send("client", "{header}\nUSE octal\nEND") == "ERR try_later"
    set_disk_fault(:ok)
    send_sigterm()

    // The searches do find what's meant to be there.
    expect since.was_logged("can't save a report")
    expect count_writes_containing("left-pad") > 0 and replies.contains("fix=left-pad")

    for whole in [digits[..], token_bytes, secret] {
      for at in 0..=whole.size - 8 {
        piece = whole[at..at + 8]
        expect since.places_reached(piece) == []
        expect count_writes_containing(piece) == 0
        expect not replies.contains(piece)
      }
    }
  })
}

fn main_then_export() -> u8 {
  _ = main()  // It's given no settings, so it stops early.
  io.make_folders("data") catch _ { return 1 }
  io.save("data/export.txt", "left-pad") catch _ { return 1 }
  0
}

// The store makes its own files private in any case, so this saves one in another way.
test "any file that the server's process saves is private to its user" {
  scenarios.run(main_then_export, autostart: false, () => {
    expect scenarios.run_command("").exit_code == 0
    expect file_details.metadata("data/export.txt", follow: true)?.mode == 0o600
  })
}
