// Projects that are built in several ways, such as for Linux and for Windows.
import tasks
import server/scenarios { power_loss, start }
import ../main { with_server }
import ./helpers { ask, complete, goto_in_libraries, report, report_text, send, send_overlapping }

with scenarios

// ## Whose uses a build drops

test "one configuration's build doesn't erase another's uses" {
  with_server(() => {
    expect report(1, "{complete} windows", ["goto", "octal"]) == "OK uses=2"
    expect report(1, "{complete} linux", ["goto"]) == "OK uses=2"
    if each(false, true) {
      power_loss()
      start([])
    }

    for query in ["BREAKS octal", "BREAKS goto octal"] {
      expect ask(query) == "OK broken=1 own=1 library_only=0 unsure=0 repeating=0"
    }

    expect report(1, "2.1.0 partial manual windows", []) == "OK uses=2"
    expect report(1, "{complete} windows", []) == "OK uses=1"
    expect ask("BREAKS octal") == "OK broken=0 own=0 library_only=0 unsure=0 repeating=0"
  })
}

test "a named build drops unnamed uses, but an unnamed build drops no named ones" {
  with_server(() => {
    expect report(1, complete, ["goto", "octal"]) == "OK uses=2"
    expect report(1, "{complete} linux", ["goto"]) == "OK uses=1"
    expect report(1, complete, []) == "OK uses=1"
    expect report(1, "{complete} linux", []) == "OK uses=0"
  })
}

test "a named use is only dropped by the very same name, and a compiler that can report it" {
  with_server(() => {
    expect report(1, "{complete} linux", ["goto", "with"]) == "OK uses=2"
    expect report(1, "{complete} Linux", []) == "OK uses=2"
    expect report(1, "1.0.0 complete manual linux", []) == "OK uses=1"
    expect report(1, "{complete} a,b", []) == "ERR bad_name"
    expect report(1, "{complete} {"c".repeat(65)}", []) == "ERR bad_name"
    expect ask("BREAKS with") == "OK broken=1 own=1 library_only=0 unsure=0 repeating=0"
  })
}

test "complete builds of several configurations that arrive at once are all kept" {
  with_server(() => {
    replies = simulate(only: [], () => tasks.map(["linux", "mac", "windows"], name => {
      send(name, report_text(1, "2.0.0 complete manual {name}", ["goto", "octal IN {name}"]))
    }))

    expect replies.sorted() == ["OK uses=2", "OK uses=3", "OK uses=4"]
    expect ask("BREAKS") == "OK broken=1 own=1 library_only=0 unsure=0 repeating=0"
  })
}

// ## How they count in answers

test "a complete build in any configuration is enough for a project not to be unsure" {
  with_server(() => {
    expect report(1, "2.1.0 partial manual windows", ["goto"]) == "OK uses=1"
    expect ask("BREAKS octal") == "OK broken=0 own=0 library_only=0 unsure=1 repeating=0"
    expect report(1, "{complete} linux", []) == "OK uses=1"
    expect ask("BREAKS octal") == "OK broken=0 own=0 library_only=0 unsure=0 repeating=0"
  })
}

test "the empty build that retires a configuration counts as a complete one" {
  with_server(() => {
    expect report(1, "1.0.0 complete manual linux", ["goto IN json"]) == "OK uses=1"
    expect report(1, "2.1.0 partial manual old", ["goto IN json"]) == "OK uses=1"
    expect ask("BREAKS with") == "OK broken=0 own=0 library_only=0 unsure=1 repeating=0"
    expect ask("FIXES goto with")
      == "OK rows=1\nfix=json frees=0 may_free=1 still_waiting=0 features=goto"

    expect report(1, "{complete} old", []) == "OK uses=1"
    expect ask("BREAKS with") == "OK broken=0 own=0 library_only=0 unsure=0 repeating=0"
    expect ask("FIXES goto with")
      == "OK rows=1\nfix=json frees=1 may_free=0 still_waiting=0 features=goto"
  })
}

test "a project waits for the libraries of all its configurations" {
  with_server(() => {
    expect report(1, "{complete} linux", ["goto IN json"]) == "OK uses=1"
    expect report(1, "{complete} windows", ["goto IN winapi"]) == "OK uses=2"
    expect ask("FIXES goto")
      == "OK rows=1\nfix=json,winapi frees=1 may_free=0 still_waiting=0 features=goto"
  })
}

// ## The limit of configurations

test "a project can have uses in 16 named configurations, and one with no uses takes no room" {
  with_server(() => {
    for number in 1..=16 {
      expect report(1, "{complete} c{number}", ["goto"]) == "OK uses=1"
    }

    expect report(1, "{complete} c17", ["octal"]) == "ERR too_many_configurations"
    expect report(1, "{complete} c17", []) == "OK uses=1"
    expect report(1, complete, ["with"]) == "OK uses=2"
    expect report(1, "{complete} c1", []) == "OK uses=1"
    expect report(1, "{complete} c17", ["octal"]) == "OK uses=2"
  })
}

test "the limit of uses is on all configurations together, and comes before the limit of those" {
  with_server(() => {
    uses = goto_in_libraries(1_999)
    for number in 1..=15 {
      expect report(1, "{complete} c{number}", ["goto"]) == "OK uses=1"
    }

    expect report(1, "{complete} c16", uses) == "OK uses=2000"
    expect report(1, "{complete} c1", ["octal"]) == "ERR too_many_uses"
    expect report(1, "{complete} c17", ["octal"]) == "ERR too_many_uses"
    expect report(1, "{complete} c17", ["goto"]) == "ERR too_many_configurations"
  })
}

test "of two new configurations that arrive at once, only one gets the last place" {
  with_server(() => {
    for number in 1..=15 {
      expect report(1, "{complete} c{number}", ["goto"]) == "OK uses=1"
    }

    reports = ["c16", "c17"].map(name => report_text(1, "{complete} {name}", ["goto"]))
    expect send_overlapping(reports) == ["OK uses=1", "ERR too_many_configurations"]
  })
}
