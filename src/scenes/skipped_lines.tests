// USE lines whose library's name can't be taken, and what's remembered of them.
import server/scenarios { close, power_loss, start, write_bytes }
import ../main { with_server }
import ./helpers {
  Old, ask, complete, report, report_text, send, start_with_features, start_with_list, token,
}

with scenarios

// ## Which lines are skipped

test "a line with an odd library is skipped, and the rest of the report is kept" {
  with_server(() => {
    uses: List<Text> = ["octal IN {each("café", "\u{1b}[2J")}", "goto IN json 1.2.0", "octal"]
    expect send("a", report_text(1, "2.1.0 partial manual", uses)) == "OK uses=2 skipped=1"
    expect send("a", report_text(2, complete, ["goto IN json 1.2.0"])) == "OK uses=1"
    expect ask("BREAKS goto") == "OK broken=2 own=0 library_only=2 unsure=0 repeating=0"

    scenarios.kill()
    start([])
    expect ask("BREAKS goto") == "OK broken=2 own=0 library_only=2 unsure=0 repeating=0"
  })
}

test "a library whose name has spaces, or that isn't UTF-8, doesn't lose the report" {
  with_server(() => {
    expect report(1, complete, ["octal", "goto IN Google Test 1.0.0"]) == "OK uses=1 skipped=1"
    for (project, uses, reply) in [
      (2, "USE goto IN json 1.2.0 beta\nUSE goto IN caf", "OK uses=0 skipped=2\n"),
      (3, "USE goto IN json 1.2.0-", "OK uses=1\n"),
    ] {
      // In Latin-1, this byte is é.
      request = concat(["BUILD {token(project)} {complete}\n{uses}", [0xe9], "\nEND\n"])
      expect write_bytes("latin-1", request, 10s).bytes() == reply
    }

    expect ask("BREAKS goto") == "OK broken=3 own=0 library_only=3 unsure=0 repeating=0"
    expect ask("VERSIONS json") == "OK rows=1\nversion=unknown projects=1"
    for use in ["go~to IN a b c", "goto IN", "goto AT json"] {
      expect report(4, complete, [use]) == "ERR bad_request"
    }
  })
}

test "exactly two words after IN are a name and a version, and aren't skipped" {
  with_server(() => {
    expect report(1, complete, ["goto IN Google Test"]) == "OK uses=1"
    expect report(2, complete, ["goto IN Google Maps"]) == "OK uses=1"
    expect ask("FIXES goto")
      == "OK rows=1\nfix=Google frees=2 may_free=0 still_waiting=0 features=goto"
    expect ask("VERSIONS Google") == "OK rows=1\nversion=unknown projects=2"
  })
}

test "a line of 256 bytes can be skipped, but a longer one gets its report refused" {
  with_server(() => {
    expect report(1, complete, ["goto IN {"l".repeat(244)}"]) == "OK uses=0 skipped=1"
    expect report(2, complete, ["goto IN {"l".repeat(245)}"]) == "ERR too_long"
    expect ask("SUMMARY") == "OK active=1 repeating=0 dormant=0"
  })
}

test "every skipped line is counted in the reply, and none toward the limit of uses" {
  with_server(() => {
    build = "2.1.0 partial manual"
    expect report(1, build, ["goto", "goto IN a~b", "goto IN a~b", "goto IN {"l".repeat(129)}"])
      == "OK uses=1 skipped=3"

    uses = List.filled_by(2_000, i => "goto IN l{i}") + ["goto IN a~b 9f2c1ab"]
    expect report(2, build, uses) == "OK uses=2000 skipped=1"
    expect report(2, build, List.filled(2_001, Text("octal IN a~b"))) == "OK uses=2000 skipped=2001"
  })
}

test "only a library in a report may be odd" {
  with_server(() => {
    build = "2.1.0 partial manual"
    expect report(1, build, ["go~to IN json"]) == "ERR bad_name"
    expect report(1, build, ["go~to IN a~b"]) == "ERR bad_name"
    expect ask("FIXED a~b 1.0.0 goto") == "ERR bad_name"
    expect ask("VERSIONS a~b") == "ERR bad_name"
    expect report(1, build, ["goto 1.2.0 beta"]) == "ERR bad_request"
    expect report(1, "2.1.0-rc1 partial manual", []) == "ERR bad_version"
    expect ask("{each("FIXED", "UNFIXED")} json 1.4.0-rc1 goto") == "ERR bad_version"

    expect send("cut", "BUILD {token(1)} {build}\nUSE goto\nUSE goto IN a~b") == ""
    close("cut")
    expect ask("SUMMARY") == "OK active=0 repeating=0 dormant=0"
  })
}

// ## How a skipped feature counts, and when it's dropped

test "a project with a skipped line still breaks, and no fix is said to free it" {
  with_server(() => {
    if each(false, true) { expect report(1, complete, ["goto IN json"]) == "OK uses=1" }
    expect report(1, complete, ["goto IN json", "goto IN café"]) == "OK uses=1 skipped=1"
    expect report(2, complete, ["goto IN café"]) == "OK uses=0 skipped=1"
    expect report(3, complete, ["goto IN json", "octal IN café"]) == "OK uses=1 skipped=1"
    expect ask("FIXED json 1.4.0 goto") == "OK records=1"

    power_loss()
    start([])
    for prefix in ["", "UPGRADED"] {
      expect ask("{prefix} BREAKS goto") == "OK broken=3 own=0 library_only=3 unsure=0 repeating=0"
      expect ask("{prefix} BREAKS with") == "OK broken=0 own=0 library_only=0 unsure=0 repeating=0"
      expect ask("{prefix} FIXES goto")
        == "OK rows=1\nfix=json frees=1 may_free=1 still_waiting=0 features=goto"
    }

    expect report(1, complete, ["goto IN json"]) == "OK uses=1"
    expect report(2, complete, []) == "OK uses=0"
    expect ask("BREAKS goto") == "OK broken=2 own=0 library_only=2 unsure=0 repeating=0"
    expect ask("FIXES goto")
      == "OK rows=1\nfix=json frees=2 may_free=0 still_waiting=0 features=goto"
  })
}

test "a skipped feature is only dropped by a build that would drop a use of it" {
  with_server(() => {
    expect report(1, "{complete} windows", ["with IN café"]) == "OK uses=0 skipped=1"
    for build in [
      "2.1.0 partial manual windows",
      "1.0.0 complete manual windows",
      "{complete} linux",
      complete,
    ] {
      expect report(1, build, []) == "OK uses=0"
      expect ask("BREAKS with") == "OK broken=1 own=0 library_only=1 unsure=0 repeating=0"
    }

    expect report(1, "{complete} windows", []) == "OK uses=0"
    expect ask("BREAKS with") == "OK broken=0 own=0 library_only=0 unsure=0 repeating=0"
  })
}

// ## The limits on what's remembered

test "skipped lines take no configuration's place, and are kept for 17" {
  with_server(() => {
    for number in 1..=18 {
      expect report(1, "{complete} c{number}", ["goto IN a~b"]) == "OK uses=0 skipped=1"
    }

    expect report(1, "{complete} linux", ["octal"]) == "OK uses=1"
    for number in 1..=17 {
      expect ask("BREAKS goto") == "OK broken=1 own=0 library_only=1 unsure=0 repeating=0"
      expect report(1, "{complete} c{number}", []) == "OK uses=1"
    }

    expect ask("BREAKS goto") == "OK broken=0 own=0 library_only=0 unsure=0 repeating=0"
  })
}

test "a listed feature's skipped line is always kept, and an unlisted one's among the first 16" {
  with_server(() => {
    uses = List.filled_by(17, i => "f{i + 1} IN a~b") + ["goto IN a~b"]
    for lines in uses.chunks(each(1, 18)) {
      expect report(1, "2.1.0 partial manual", lines) == "OK uses=0 skipped={lines.size}"
    }

    expect ask("UNLISTED") == "OK rows=0"
    start_with_list(`{"goto": "1.0.0", "f16": "1.0.0", "f17": "1.0.0"}`)
    expect ask("FEATURES") == """
      OK rows=3
      feature=f16 broken=1 own=0 library_only=1 unsure=0 repeating=0
      feature=f17 broken=0 own=0 library_only=0 unsure=1 repeating=0
      feature=goto broken=1 own=0 library_only=1 unsure=0 repeating=0
      """
  })
}

test "a remembered skipped feature outlasts a build that reports it after 16 others" {
  with_server(() => {
    others = List.filled_by(16, i => "f{i + 1}")
    start_with_features(others + ["goto"])
    lines: List<Text> = ["macros IN café", "goto IN json"]
    expect report(1, complete, lines) == "OK uses=1 skipped=1"
    longer = others.map(feature => "{feature} IN café") + lines
    expect report(1, complete, longer) == "OK uses=1 skipped=17"

    start_with_features(others + ["goto", "macros"])
    expect ask("BREAKS macros") == "OK broken=1 own=0 library_only=1 unsure=0 repeating=0"
    expect ask("FIXES goto macros")
      == "OK rows=1\nfix=json frees=0 may_free=1 still_waiting=0 features=goto"
  })
}

test "a long complete build drops a skipped feature that it doesn't report, which makes room" {
  with_server(() => {
    expect report(1, complete, ["macros IN a~b"]) == "OK uses=0 skipped=1"
    lines = List.filled_by(17, i => "f{i + 1} IN a~b")
    expect report(1, complete, lines) == "OK uses=0 skipped=17"

    start_with_features(["goto", "octal", "macros", "f16"])
    expect ask("BREAKS macros") == "OK broken=0 own=0 library_only=0 unsure=0 repeating=0"
    expect ask("BREAKS f16") == "OK broken=1 own=0 library_only=1 unsure=0 repeating=0"
  })
}

type Crowd = u8 where it <= 40

// `is_late` has the features become remembered only once the last build is on its way.
test "however long a build is, it keeps just the remembered skipped features that it reports" (
  reported: Set<Old>,
  crowd: Crowd,
  is_crowd_listed: Bool,
  is_late: Bool,
) {
  with_server(() => {
    others = List.filled_by(crowd, i => "f{i}")
    start_with_features(if is_crowd_listed { others } else { [] })
    lines = (others + reported.map(it => Text(it.name))).map(feature => "USE {feature} IN a~b\n")
    unfinished = "BUILD {token(1)} {complete}\n{lines.join("")}"

    if is_late { _ = write_bytes("last", unfinished, 1s) }
    remembered = Old.all.map(feature => "{feature.name} IN a~b")
    expect report(1, complete, remembered) == "OK uses=0 skipped=3"
    if not is_late { _ = write_bytes("last", unfinished, 1s) }
    expect send("last", "END").starts_with("OK uses=0")

    start_with_features(Old.all.map(feature => Text(feature.name)))
    for feature in Old.all {
      // A build can't be asked to hold on to all of its lines, in case they come to matter.
      if is_late and lines.size > 16 and not reported.has(feature) { continue }
      expect ask("BREAKS {feature.name}").starts_with("OK broken={Int(reported.has(feature))} ")
    }
  })
}
