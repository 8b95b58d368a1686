// Recording the releases of libraries, and asking what an upgrade to them would change.
import tasks
import server/scenarios { day, move_clock, power_loss, send_sigterm, start }
import ../main { secret, with_server }
import ./helpers { ask, complete, report, send, start_with_list }

with scenarios

// ## FIXED and UNFIXED

test "there's one record for each library, series and feature" {
  with_server(() => {
    for (request, reply) in [
      ("FIXED json 1.4.0 octal goto goto", "OK records=2"),
      ("FIXED json 1.2.0 octal", "OK records=2"),
      ("FIXED json 2.0.0 goto eval", "ERR not_listed"),
      (
        "RELEASES",
        "OK rows=2\nlibrary=json from=1.2.0 feature=octal behind=0 contradicted=0\n"
          + "library=json from=1.4.0 feature=goto behind=0 contradicted=0",
      ),
      ("UNFIXED json 2.0.0 goto eval", "OK records=2"),
      ("UNFIXED json 1.0.0 goto", "OK records=1"),
      ("FIXED Json 1.2.0 octal", "OK records=2"),
      ("FIXED json 0.0.1 octal", "OK records=3"),
      ("FIXED json 0.1.0 octal", "OK records=4"),
      ("FIXED json 0.1.7 octal", "OK records=4"),
      ("FIXED json 1.4.0", "ERR bad_request"),
      ("UNFIXED json 1.4.0", "ERR bad_request"),
      ("FIXED json 1.4 goto", "ERR bad_version"),
      ("UNFIXED json,xml 1.4.0 goto", "ERR bad_name"),
      ("UNFIXED json 0.2.0 octal", "OK records=4"),
    ] {
      expect ask(request) == reply
    }
  })
}

test "a record outlasts its feature's place in the list, and can still be withdrawn" {
  with_server(() => {
    expect report(1, complete, ["goto IN json 1.2.0", "goto IN json 1.3.0", "goto IN json 1.4.0"])
      == "OK uses=3"
    expect ask("FIXED json 1.4.0 goto") == "OK records=1"

    send_sigterm()
    start_with_list(`{"octal": "1.0.0"}`)
    expect ask("RELEASES")
      == "OK rows=1\nlibrary=json from=1.4.0 feature=goto behind=1 contradicted=1"
    expect ask("FIXED json 1.5.0 goto") == "ERR not_listed"
    expect ask("UNFIXED json 1.0.0 goto") == "OK records=0"
    expect ask("RELEASES") == "OK rows=0"
  })
}

test "whatever fails, a release is saved whole or not at all, and an acknowledged one is kept" {
  with_server(() => {
    expect ask("FIXED json 1.4.0 tabs") == "OK records=1"
    expect send("ann", "LOGIN {secret}") == "OK"
    reply = simulate(() => send("ann", "FIXED json 1.4.0 goto octal"))

    power_loss()
    start([])
    kept = ask("UNFIXED json 1.4.0 tabs")
    expect kept == "OK records=2" or (kept == "OK records=0" and reply != "OK records=3")
  })
}

test "releases and reports that arrive at once are all kept" {
  with_server(() => {
    for name in ["ann", "bo"] { expect send(name, "LOGIN {secret}") == "OK" }
    (first, second, reply) = simulate(
      only: [],
      () => tasks.all(
        () => send("ann", "FIXED json 1.4.0 goto octal"),
        () => send("bo", "FIXED json 1.5.0 goto tabs"),
        () => report(1, complete, ["goto IN json 1.2.0"]),
      ),
    )

    expect [first, second].sorted() == ["OK records=2", "OK records=3"]
    expect reply == "OK uses=1"
    expect ask("BREAKS") == "OK broken=1 own=0 library_only=1 unsure=0 repeating=0"
  })
}

// ## UPGRADED

test "UPGRADED only leaves out older versions in a fixed release's series" {
  with_server(() => {
    for project, version in ["1.9.0", "1.10.0", "0.3.0", ""] {
      expect report(project, complete, ["goto IN json {version}"]) == "OK uses=1"
    }

    expect ask("FIXED json 1.10.0 goto") == "OK records=1"
    expect ask("BREAKS goto") == "OK broken=4 own=0 library_only=4 unsure=0 repeating=0"
    expect ask("UPGRADED BREAKS goto") == "OK broken=3 own=0 library_only=3 unsure=0 repeating=0"
    expect ask("RELEASES")
      == "OK rows=1\nlibrary=json from=1.10.0 feature=goto behind=1 contradicted=1"

    expect ask("FIXED json 0.4.0 goto") == "OK records=2"
    expect ask("UPGRADED BREAKS goto") == "OK broken=3 own=0 library_only=3 unsure=0 repeating=0"
    expect ask("FIXED json 0.3.1 goto") == "OK records=3"
    if each(false, true) {
      scenarios.kill()
      start([])
    }

    expect ask("UPGRADED BREAKS goto") == "OK broken=2 own=0 library_only=2 unsure=0 repeating=0"
    expect ask("UNFIXED json 0.3.0 goto") == "OK records=2"
    expect ask("UPGRADED BREAKS goto") == "OK broken=3 own=0 library_only=3 unsure=0 repeating=0"
  })
}

test "UPGRADED plans around the fixes that have been released, and the plain questions don't" {
  with_server(() => {
    for project in 1..=2 {
      expect report(project, complete, ["goto IN json 1.2.0"]) == "OK uses=1"
    }

    expect report(3, complete, ["goto IN json 1.3.0", "goto IN xml 2.0.0"]) == "OK uses=2"
    expect report(4, complete, ["octal"]) == "OK uses=1"
    expect ask("FIXED json 1.4.0 goto") == "OK records=1"
    expect ask("BEST 1 goto octal")
      == "OK remove=octal broken=1 own=1 library_only=0 unsure=0 repeating=0 search=exact"
    expect ask("FIXES goto") == """
      OK rows=2
      fix=json frees=2 may_free=0 still_waiting=1 features=goto
      fix=xml frees=1 may_free=0 still_waiting=0 features=goto
      """
    expect ask("UPGRADED FIXES goto")
      == "OK rows=1\nfix=xml frees=1 may_free=0 still_waiting=0 features=goto"

    expect ask("FIXED xml 2.0.1 goto") == "OK records=2"
    expect ask("UPGRADED BEST 1 goto octal")
      == "OK remove=goto broken=0 own=0 library_only=0 unsure=0 repeating=0 search=exact"

    start_with_list(`{"goto": "1.0.0", "octal": "1.0.0", "with": "2.0.0"}`)
    expect ask("UPGRADED ORDER") == """
      OK rows=2
      remove=goto,with broken=0 own=0 library_only=0 unsure=0 repeating=0
      remove=octal broken=1 own=1 library_only=0 unsure=0 repeating=0
      """
  })
}

test "an upgrade doesn't vouch for a project's other uses, or for those it hasn't reported" {
  with_server(() => {
    expect report(1, "2.1.0 partial manual", ["goto IN json 1.2.0"]) == "OK uses=1"
    expect report(2, complete, ["goto IN json 1.2.0", "octal IN json 1.2.0"]) == "OK uses=2"
    expect report(3, complete, ["goto IN json 1.2.0", "goto"]) == "OK uses=2"
    expect ask("FIXED json 1.4.0 goto") == "OK records=1"
    expect ask("UPGRADED BREAKS goto") == "OK broken=1 own=1 library_only=0 unsure=1 repeating=0"
    expect ask("UPGRADED BREAKS goto octal")
      == "OK broken=2 own=1 library_only=1 unsure=1 repeating=0"
    expect ask("UPGRADED FIXES goto octal")
      == "OK rows=1\nfix=json frees=1 may_free=0 still_waiting=0 features=octal"
  })
}

test "a repeating project isn't behind, and UPGRADED counts it until all its versions are covered" {
  with_server(() => {
    expect report(1, complete, ["goto IN json"]) == "OK uses=1"
    move_clock(day * 50)
    expect report(1, "2.1.0 complete automated", ["goto IN json 1.2.0", "goto IN json 2.0.0"])
      == "OK uses=2"
    expect ask("FIXED json 1.4.0 goto") == "OK records=1"

    move_clock(day * 40)
    expect ask("SUMMARY") == "OK active=0 repeating=1 dormant=0"
    expect ask("RELEASES")
      == "OK rows=1\nlibrary=json from=1.4.0 feature=goto behind=0 contradicted=0"
    expect ask("UPGRADED BREAKS goto") == "OK broken=0 own=0 library_only=0 unsure=0 repeating=1"
    expect ask("FIXED json 2.1.0 goto") == "OK records=2"
    expect ask("UPGRADED BREAKS goto") == "OK broken=0 own=0 library_only=0 unsure=0 repeating=0"
  })
}

test "UPGRADED only goes before a question about removals" {
  with_server(() => {
    for rest in [
      "",
      "SUMMARY",
      "UPGRADED BREAKS",
      "UNLISTED",
      "RELEASES",
      "VERSIONS json",
      "FIXED json 1.4.0 goto",
      "LOGIN {secret}",
      "BUILD 1 2 complete manual",
    ] {
      expect ask("UPGRADED {rest}") == "ERR bad_request"
    }

    expect ask("UPGRADED BREAKS eval") == "ERR not_listed"
    expect ask("UPGRADED BEST 0") == "ERR bad_count"
  })
}
