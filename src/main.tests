// These tests run the real main on a simulated network, disk and clock.
import codec
import file_details
import io
import server/scenarios {
  checkpoint, close, count_files_containing, count_writes_containing, power_loss, send_sigterm,
  set_disk_fault, start, write_bytes,
}
import ./scenes/helpers {
  ask, complete, report, report_a_small_world, report_text, send, start_with_flags, token,
}

with scenarios

// The token of the one maintainer.
pub const secret = "5d41402abc4b2a76b9719d911017c592"
const features = `{"goto": "1.0.0", "octal": "1.0.0", "tabs": "1.0.0", "with": "2.0.0"}`

// Runs a scene against the real main, on a simulated network, disk and clock.
pub fn with_server(scenario: fn()) {
  scenarios.run(
    main,
    settings: [
      "--listen",
      "127.0.0.1:8090",
      "--features",
      "features.json",
      "MAINTAINERS=ann:{secret}",
    ],
    files: [("features.json", features)],
    scenario,
  )
}

test "only a connection that has logged in can ask" {
  with_server(() => {
    expect send("ann", "LOGIN {secret}") == "OK"
    for request in [
      "SUMMARY",
      "FEATURES",
      "BREAKS goto",
      "ORDER",
      "BEST 1",
      "FIXES",
      "UNLISTED",
      "VERSIONS json",
      "RELEASES",
      "UPGRADED BREAKS",
      "FIXED json 1.4.0 goto",
      "FIXED json 1.4.0 eval",
      "UNFIXED json 1.2.0 octal",
      "LOGIN {token(1)}\nSUMMARY",
    ] {
      reply = write_bytes("stranger", "{request}\n", 5s)
      expect reply.bytes() == "ERR denied\n"
      expect reply.is_closed()
      close("stranger")
    }
  })
}

// Returns all that's said to someone without a maintainer's token, who reports as a new project.
fn replies_to_stranger(project: Int) -> List<Text> {
  requests = [
    report_text(project, "2.0.0 partial manual", ["goto", "tabs IN json", "macros"]),
    report_text(project, "2.0.0 complete automated", ["octal"]),
    report_text(project, "2.0.0 complete manual", ["tabs IN json,"]),
    report_text(project, "2.0.0 complete manual", ["tabs, IN json"]),
    "SUMMARY",
    "BREAKS macros",
    "LOGIN {token(1)}",
  ]
  requests.map(request => {
    reply = send("stranger", request)
    close("stranger")
    reply
  })
}

test "a stranger can't tell whether any other project has reported" {
  with_server(() => {
    when_empty = replies_to_stranger(8)
    expect when_empty[0] == "OK uses=3"

    report_a_small_world()
    expect replies_to_stranger(9) == when_empty
  })
}

test "a report that's cut off changes nothing" {
  with_server(() => {
    expect report(1, "2.0.0 complete manual", ["goto", "octal"]) == "OK uses=2"
    whole = report_text(1, "2.0.0 complete manual", ["goto"])
    for size in 1..=whole.size {
      expect write_bytes("cut", whole[..size], 1s).bytes() == ""
      close("cut")
    }

    expect report(1, "2.0.0 partial manual", []) == "OK uses=2"
  })
}

test "a report has 30 seconds to arrive, however steadily its lines come" {
  with_server(() => {
    (seconds, is_in_time) = each((25, true), (35, false))
    _ = write_bytes("slow", "BUILD {token(1)} 2.0.0 complete manual\n", 5s)
    var is_closed = false
    for _ in 1..seconds / 5 {
      is_closed = is_closed or write_bytes("slow", "USE goto\n", 5s).is_closed()
    }

    expect is_closed == not is_in_time
    if is_in_time { expect send("slow", "END") == "OK uses=1" }
    expect ask("SUMMARY") == "OK active={Int(is_in_time)} repeating=0 dormant=0"
  })
}

test "a connection that's silent for a minute is closed" {
  with_server(() => {
    expect send("ann", "LOGIN {secret}") == "OK"
    expect not write_bytes("ann", "", 58s).is_closed()
    expect write_bytes("ann", "", 4s).is_closed()
  })
}

test "reports are kept in the folder that --data names" {
  with_server(() => {
    expect report(1, "2.0.0 complete manual", []) == "OK uses=0"
    for (folder, active) in [("elsewhere", 0), ("data", 1)] {
      start_with_flags(["--data", folder])
      expect ask("SUMMARY") == "OK active={active} repeating=0 dormant=0"
    }
  })
}

test "a server that can't start says why by its exit code" {
  with_server(() => {
    scenarios.write_file("bad.json", `{"goto": "1.0"}`)
    for (arguments, exit_code) in [
      ("--listen 127.0.0.1:8090 --features features.json --data other", 1),
      ("--listen 127.0.0.1:9000 --features bad.json --data other", 2),
      ("--listen 127.0.0.1:9000 --features features.json", 3),
    ] {
      expect scenarios.run_command(arguments).exit_code == exit_code
    }
  })
}

test "a bad request is told why, changes nothing, and ends the connection" {
  with_server(() => {
    expect report(1, "2.0.0 complete manual", ["goto", "octal"]) == "OK uses=2"
    for (request, reason) in [
      ("HELLO", "bad_request"),
      ("", "bad_request"),
      ("END", "bad_request"),
      ("BUILD abcd 2.0.0 complete manual\nEND", "bad_token"),
      ("BUILD {"x".repeat(32)} 2.0.0 complete manual\nEND", "bad_token"),
      (report_text(1, "2.0 complete manual", []), "bad_version"),
      (report_text(1, "2.0.0 complete robot", []), "bad_request"),
      (report_text(1, "2.0.0 most manual", []), "bad_request"),
      (report_text(1, "2.0.0 complete manual", ["goto IN"]), "bad_request"),
      (report_text(1, "2.0.0 complete manual", ["a,b"]), "bad_name"),
      (report_text(1, "2.0.0 complete manual", ["x".repeat(65)]), "bad_name"),
      (report_text(1, "2.0.0 complete manual", ["\u{1b}[2J IN json"]), "bad_name"),
      (report_text(1, "2.0.0 complete manual", ["goto IN {"x".repeat(300)}"]), "too_long"),
      (report_text(1, "2.0.0 complete manual", ["x".repeat(300)]), "too_long"),
    ] {
      reply = write_bytes("bad", "{request}\n{report_text(1, "2.0.0 complete manual", [])}\n", 5s)
      expect reply.bytes() == "ERR {reason}\n"
      expect reply.is_closed()
      close("bad")
    }

    expect report(1, "2.0.0 partial manual", []) == "OK uses=2"
  })
}

test "a report that changes nothing writes nothing" {
  with_server(() => {
    expect report(1, "2.0.0 complete automated", ["goto IN left-pad"]) == "OK uses=1"
    writes = count_writes_containing("left-pad")
    expect report(1, "2.0.0 complete manual", ["goto IN left-pad"]) == "OK uses=1"
    expect report(1, "2.0.0 complete automated", ["goto IN left-pad"]) == "OK uses=1"
    expect report(1, "1.0.0 partial manual", []) == "OK uses=1"
    expect writes > 0 and count_writes_containing("left-pad") == writes
  })
}

test "configurations that take turns, or have no uses, write nothing" {
  with_server(() => {
    for name in ["linux", "windows"] {
      expect report(1, "{complete} {name}", ["goto IN left-pad"]) == "OK uses=1"
    }

    writes = count_writes_containing("left-pad")
    for name in ["linux", "windows"] {
      expect report(1, "{complete} {name}", ["goto IN left-pad"]) == "OK uses=1"
    }

    expect report(1, "{complete} mac", []) == "OK uses=1"
    expect writes > 0 and count_writes_containing("left-pad") == writes
  })
}

// This runs many times, each with a different fault inside `simulate`: a crash, a power loss, a
// full disk or a failed sync.
test "whatever fails, a report is saved whole or not at all, and an acknowledged one is kept" {
  with_server(() => {
    expect report(1, "2.0.0 complete manual", ["goto"]) == "OK uses=1"
    reply = simulate(() => report(1, "2.0.0 complete manual", ["octal", "tabs"]))

    held = report(1, "2.0.0 partial manual", [])
    expect held == "OK uses=2" or (held == "OK uses=1" and reply != "OK uses=2")

    // A repeat writes nothing if the first try seems to have been saved, so it had better be.
    expect report(1, "2.0.0 complete manual", ["octal", "tabs"]) == "OK uses=2"
    power_loss()
    start([])
    expect ask("BREAKS goto") == "OK broken=0 own=0 library_only=0 unsure=0 repeating=0"
    expect ask("BREAKS tabs") == "OK broken=1 own=1 library_only=0 unsure=0 repeating=0"
  })
}

test "a full disk refuses reports, and queries go on" {
  with_server(() => {
    set_disk_fault(:full)
    expect report(1, "2.0.0 complete manual", ["goto"]) == "ERR try_later"
    expect ask("SUMMARY") == "OK active=0 repeating=0 dormant=0"

    set_disk_fault(:ok)
    expect report(1, "2.0.0 complete manual", ["goto"]) == "OK uses=1"
  })
}

test "a project's token is never written to disk" {
  with_server(() => {
    token_bytes = "sixteen letters!"
    digits = codec.hex(token_bytes)
    expect send("a", "BUILD {digits} 2.0.0 partial manual\nUSE goto IN left-pad\nEND")
      == "OK uses=1"
    send_sigterm()
    expect count_files_containing("left-pad") > 0
    expect count_files_containing(each(digits[..], token_bytes[..])) == 0
  })
}

test "no part of a token reaches the log, the disk or a reply, however its request ends" {
  with_server(() => {
    since = checkpoint()
    token_bytes = "Zq7#kW2!vX9@mR4%"
    digits = codec.hex(token_bytes)
    header = "BUILD {digits} 2.0.0 partial manual"
    var replies = ""
    for request in [
      "{header}\nUSE goto IN left-pad\nUSE macros\nEND",
      "{header}\nUSE goto",
      "{header}\n{header}",
      "{header}\nUSE {digits},",
      "{header} {"x".repeat(40_000)}",
      "BUILD {digits}00 2.0.0 partial manual",
      "BUILD {digits} 2.0 partial manual",
      "BUILD {digits}",
      "LOGIN {digits}",
      "LOGIN {secret}0",
      "LOGIN {secret} {secret}",
      "LOGIN {secret}\nBREAKS {digits}",
      "LOGIN {secret}\nSUMMARY\nFEATURES\nBREAKS\nORDER\nBEST 1\nFIXES\nUNLISTED",
      "GET /{digits} HTTP/1.1\r\nAuthorization: Bearer {secret}\r\n\r",
    ] {
      replies += send("client", request)
      close("client")
    }

    set_disk_fault(:full)
    expect send("client", "{header}\nUSE octal\nEND") == "ERR try_later"
    set_disk_fault(:ok)
    send_sigterm()

    // The searches do find what's meant to be there.
    expect since.was_logged("can't save a report")
    expect count_writes_containing("left-pad") > 0 and replies.contains("fix=left-pad")

    for whole in [digits[..], token_bytes, secret] {
      for at in 0..=whole.size - 8 {
        piece = whole[at..at + 8]
        expect since.places_reached(piece) == []
        expect count_writes_containing(piece) == 0
        expect not replies.contains(piece)
      }
    }
  })
}

fn main_then_export() -> u8 {
  _ = main()  // It's given no settings, so it stops early.
  io.make_folders("data") catch _ { return 1 }
  io.save("data/export.txt", "left-pad") catch _ { return 1 }
  0
}

// The store makes its own files private in any case, so this saves one in another way.
test "any file that the server's process saves is private to its user" {
  scenarios.run(main_then_export, autostart: false, () => {
    expect scenarios.run_command("").exit_code == 0
    expect file_details.metadata("data/export.txt", follow: true)?.mode == 0o600
  })
}
