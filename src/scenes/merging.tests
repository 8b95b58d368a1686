// How a project's builds add and drop its uses.
import tasks
import server/scenarios { power_loss, start }
import ../main { with_server }
import ./helpers { ask, complete, goto_in_libraries, report, report_text, send }

with scenarios

// ## One project for each token

test "a project counts once, however often it builds" {
  with_server(() => {
    expect ask("SUMMARY") == "OK active=0 repeating=0 dormant=0"
    for build in ["1.0.0 partial manual", "2.0.0 complete manual", "2.0.0 complete manual"] {
      expect report(1, build, ["goto"]) == "OK uses=1"
    }

    expect report(2, "2.0.0 complete manual", []) == "OK uses=0"
    expect ask("SUMMARY") == "OK active=2 repeating=0 dormant=0"
  })
}

test "a project's token is the same in capitals" {
  with_server(() => {
    expect send("a", "BUILD {"ab".repeat(16)} 2.0.0 partial manual\nUSE goto\nEND") == "OK uses=1"
    expect send("a", "BUILD {"AB".repeat(16)} 2.0.0 partial manual\r\nUSE octal\r\nEND\r")
      == "OK uses=2"
  })
}

test "tokens that differ in any one digit are different projects" {
  with_server(() => {
    expect report(0, "2.0.0 complete manual", ["goto"]) == "OK uses=1"
    for at in 0..32 {
      digits = "{"0".repeat(at)}1{"0".repeat(31 - at)}"
      expect send("a", "BUILD {digits} 2.0.0 complete manual\nUSE goto\nEND") == "OK uses=1"
    }

    expect ask("BREAKS goto") == "OK broken=33 own=33 library_only=0 unsure=0 repeating=0"
  })
}

// ## Adding and dropping uses

test "partial builds add up, and a complete one replaces them" {
  with_server(() => {
    expect report(1, "2.0.0 partial manual", ["goto", "goto"]) == "OK uses=1"
    expect report(1, "2.0.0 partial manual", ["goto IN json", "octal"]) == "OK uses=3"
    expect report(1, "2.0.0 partial manual", []) == "OK uses=3"
    expect report(2, "2.0.0 complete manual", []) == "OK uses=0"

    power_loss()
    start([])
    expect report(1, "2.0.0 partial manual", []) == "OK uses=3"
    expect report(1, "2.0.0 complete manual", ["octal"]) == "OK uses=1"
  })
}

test "a complete build only drops the features that its compiler can report" {
  with_server(() => {
    expect report(1, "10.0.0 complete manual", ["goto", "with"]) == "OK uses=2"
    expect report(1, "1.9.0 complete manual", []) == "OK uses=1"
    expect report(1, "2.0.0 complete manual", []) == "OK uses=0"
  })
}

test "a feature that isn't listed is kept until the project's newest compiler rules it out" {
  with_server(() => {
    expect report(1, "3.0.0 partial manual", ["macros"]) == "OK uses=1"
    expect report(1, "2.0.0 complete manual", []) == "OK uses=1"
    expect report(1, "2.0.0 complete manual", []) == "OK uses=1"
    expect report(1, "3.0.0 complete manual", []) == "OK uses=0"
  })
}

test "each version of a library is a use of its own, which a build adds or drops" {
  with_server(() => {
    expect report(1, "2.1.0 partial manual", ["goto IN json", "goto IN json 1.2.0"]) == "OK uses=2"
    expect report(1, "{complete} linux", ["goto IN json 1.2.0"]) == "OK uses=1"
    expect report(1, "{complete} windows", ["goto IN json 1.3.0"]) == "OK uses=2"

    power_loss()
    start([])
    expect ask("FIXES") == "OK rows=1\nfix=json frees=1 may_free=0 still_waiting=0 features=goto"
    expect report(1, "{complete} linux", ["goto IN json 1.3.0"]) == "OK uses=1"
    expect report(1, "{complete} linux", ["goto IN json 1.3"]) == "OK uses=2"
  })
}

test "partial builds that arrive at once are all merged into one project" {
  with_server(() => {
    replies = simulate(only: [], () => tasks.map(["goto", "octal", "tabs"], feature => {
      send(feature, report_text(1, "2.0.0 partial automated", [feature]))
    }))

    expect replies.sorted() == ["OK uses=1", "OK uses=2", "OK uses=3"]
    expect ask("SUMMARY") == "OK active=1 repeating=0 dormant=0"
  })
}

// ## The limit of uses

test "a project can't have too many uses, from one report or from several" {
  with_server(() => {
    uses = goto_in_libraries(2_001)
    expect report(1, "2.0.0 complete manual", uses) == "ERR too_many_uses"
    expect report(1, "2.0.0 complete manual", uses[1..]) == "OK uses=2000"
    expect report(1, "2.0.0 partial manual", ["octal"]) == "ERR too_many_uses"
    expect report(1, "2.0.0 partial manual", []) == "OK uses=2000"
    expect report(1, "2.0.0 complete manual", ["octal"]) == "OK uses=1"
  })
}

test "each version of a library counts toward the limit of uses" {
  with_server(() => {
    uses = List.filled_by(2_000, i => "goto IN json 1.{i}.0")
    expect report(1, "2.0.0 complete manual", uses) == "OK uses=2000"
    expect report(1, "2.0.0 partial manual", ["goto IN json"]) == "ERR too_many_uses"
  })
}
