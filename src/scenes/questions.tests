// The replies to maintainers' questions. src/queries.tests compares them with a model too.
import tasks
import server/scenarios { day, move_clock, send_sigterm }
import ../main { secret, with_server }
import ./helpers {
  ask, complete, report, report_a_small_world, send, start_with_features, start_with_list,
}

with scenarios

// ## BREAKS and FEATURES

test "a set of removals counts each project once, and tells its own uses from its libraries'" {
  with_server(() => {
    build = "2.0.0 complete manual"
    expect report(1, build, ["goto", "goto IN json", "octal IN json", "octal IN xml"])
      == "OK uses=4"
    expect report(2, build, ["goto IN json", "tabs"]) == "OK uses=2"
    expect report(3, build, ["macros"]) == "OK uses=1"

    expect ask("BREAKS goto octal goto") == "OK broken=2 own=1 library_only=1 unsure=0 repeating=0"
    expect ask("BREAKS") == "OK broken=2 own=2 library_only=0 unsure=0 repeating=0"
    expect ask("BREAKS goto macros") == "ERR not_listed"
    expect ask("FEATURES") == """
      OK rows=4
      feature=goto broken=2 own=1 library_only=1 unsure=0 repeating=0
      feature=octal broken=1 own=0 library_only=1 unsure=0 repeating=0
      feature=tabs broken=1 own=1 library_only=0 unsure=0 repeating=0
      feature=with broken=0 own=0 library_only=0 unsure=0 repeating=0
      """
  })
}

test "a project is unsure until a compiler that reports the features has built all of it" {
  with_server(() => {
    expect report(1, "2.0.0 partial manual", []) == "OK uses=0"
    expect ask("BREAKS goto") == "OK broken=0 own=0 library_only=0 unsure=1 repeating=0"

    expect report(1, "1.0.0 complete manual", []) == "OK uses=0"
    expect ask("BREAKS goto") == "OK broken=0 own=0 library_only=0 unsure=0 repeating=0"
    expect ask("BREAKS goto with") == "OK broken=0 own=0 library_only=0 unsure=1 repeating=0"

    expect report(1, "2.0.0 complete manual", []) == "OK uses=0"
    expect report(1, "1.0.0 complete manual", []) == "OK uses=0"
    expect ask("BREAKS goto with") == "OK broken=0 own=0 library_only=0 unsure=0 repeating=0"
  })
}

test "a complete build never gets too old to keep a project from being unsure" {
  with_server(() => {
    expect report(1, complete, []) == "OK uses=0"
    move_clock(day * 1_100)
    expect report(1, "2.1.0 partial manual", []) == "OK uses=0"
    expect ask("BREAKS goto") == "OK broken=0 own=0 library_only=0 unsure=0 repeating=0"
  })
}

test "a query beside a report sees the project either before it or after it" {
  with_server(() => {
    expect report(1, "2.0.0 complete manual", ["goto"]) == "OK uses=1"
    expect send("ann", "LOGIN {secret}") == "OK"
    (_, answer) = simulate(
      only: [],
      () => tasks.all(
        () => report(1, "2.0.0 complete manual", ["octal"]),
        () => send("ann", "BREAKS goto octal"),
      ),
    )
    expect answer == "OK broken=1 own=1 library_only=0 unsure=0 repeating=0"
  })
}

// ## ORDER and BEST

test "the removal order begins with what nobody uses, and keeps a running count" {
  with_server(() => {
    report_a_small_world()
    expect ask("ORDER") == """
      OK rows=3
      remove=with broken=0 own=0 library_only=0 unsure=0 repeating=0
      remove=tabs broken=1 own=0 library_only=1 unsure=0 repeating=0
      remove=goto,octal broken=3 own=2 library_only=1 unsure=0 repeating=0
      """
    expect ask("ORDER octal octal") == """
      OK rows=1
      remove=octal broken=2 own=2 library_only=0 unsure=0 repeating=0
      """
  })
}

test "the best set of a size needn't be the start of the order" {
  with_server(() => {
    report_a_small_world()
    expect ask("BEST 3")
      == "OK remove=goto,octal,with broken=2 own=2 library_only=0 unsure=0 repeating=0 search=exact"
    expect ask("BEST 1 goto tabs")
      == "OK remove=tabs broken=1 own=0 library_only=1 unsure=0 repeating=0 search=exact"
    for query in ["BEST 0", "BEST 5", "BEST -1", "BEST 2 goto goto", "BEST {"9".repeat(30)}"] {
      expect ask(query) == "ERR bad_count"
    }
  })
}

// ## FIXES

test "a library fix only frees an active project that has nothing else in its way" {
  with_server(() => {
    build = "2.0.0 complete manual"
    expect report(9, build, ["goto IN old"]) == "OK uses=1"
    move_clock(day * 90)

    expect report(1, build, ["goto IN json", "octal IN json", "macros"]) == "OK uses=3"
    expect report(2, build, ["goto IN json", "tabs"]) == "OK uses=2"
    expect report(3, build, ["goto IN json", "octal IN xml"]) == "OK uses=2"
    expect ask("FIXES") == """
      OK rows=2
      fix=json frees=1 may_free=0 still_waiting=1 features=goto,octal
      fix=xml frees=1 may_free=0 still_waiting=0 features=octal
      """
    expect ask("FIXES goto")
      == "OK rows=1\nfix=json frees=3 may_free=0 still_waiting=0 features=goto"
    expect ask("FIXES tabs") == "OK rows=0"
  })
}

test "a fix only may free a project that no compiler reporting the features has built whole" {
  with_server(() => {
    expect report(1, "2.1.0 partial manual", ["goto IN json"]) == "OK uses=1"
    expect ask("FIXES goto")
      == "OK rows=1\nfix=json frees=0 may_free=1 still_waiting=0 features=goto"

    expect report(2, "1.0.0 complete manual", ["goto IN json"]) == "OK uses=1"
    expect report(3, complete, ["goto IN json"]) == "OK uses=1"
    expect ask("FIXES goto")
      == "OK rows=1\nfix=json frees=2 may_free=1 still_waiting=0 features=goto"
    expect ask("FIXES") == "OK rows=1\nfix=json frees=1 may_free=2 still_waiting=0 features=goto"
  })
}

test "fixes are ordered by the projects that they free and may free together" {
  with_server(() => {
    for project in 1..=2 {
      expect report(project, "2.1.0 partial manual", ["goto IN xml"]) == "OK uses=1"
    }

    expect report(3, complete, ["goto IN json"]) == "OK uses=1"
    expect ask("FIXES goto") == """
      OK rows=2
      fix=xml frees=0 may_free=2 still_waiting=1 features=goto
      fix=json frees=1 may_free=0 still_waiting=0 features=goto
      """
  })
}

// ## UNLISTED and VERSIONS

test "a feature that isn't listed is shown apart, and counts once it's listed" {
  with_server(() => {
    build = "2.0.0 complete manual"
    expect report(1, build, ["goto", "macros", "macros IN json", "eval"]) == "OK uses=4"
    expect report(2, build, ["macros IN xml"]) == "OK uses=1"
    expect ask("UNLISTED") == "OK rows=2\nfeature=macros projects=2\nfeature=eval projects=1"

    send_sigterm()
    start_with_list(`{"goto": "1.0.0", "macros": "1.0.0"}`)
    expect ask("UNLISTED") == "OK rows=1\nfeature=eval projects=1"
    expect ask("BREAKS macros") == "OK broken=2 own=1 library_only=1 unsure=0 repeating=0"
  })
}

test "with an empty list, only UNLISTED shows a use" {
  with_server(() => {
    start_with_features([])
    expect report(1, complete, ["goto"]) == "OK uses=1"
    for query in ["FEATURES", "ORDER", "FIXES"] { expect ask(query) == "OK rows=0" }
    expect ask("BREAKS") == "OK broken=0 own=0 library_only=0 unsure=0 repeating=0"
    expect ask("BEST 1") == "ERR bad_count"
    expect ask("UNLISTED") == "OK rows=1\nfeature=goto projects=1"
  })
}

test "VERSIONS counts a project once for each version of the library that it uses" {
  with_server(() => {
    expect report(1, "{complete} linux", ["goto IN json 1.2.0"]) == "OK uses=1"
    expect report(1, "{complete} windows", ["goto IN json 1.10.0"]) == "OK uses=2"
    expect report(2, complete, ["goto IN json 1.2.0", "octal IN json 1.2.0"]) == "OK uses=2"
    expect report(3, complete, ["octal IN json 1.9.0"]) == "OK uses=1"
    expect report(4, complete, ["goto IN json"]) == "OK uses=1"
    expect ask("VERSIONS json") == """
      OK rows=4
      version=1.2.0 projects=2
      version=1.10.0 projects=1
      version=1.9.0 projects=1
      version=unknown projects=1
      """
    expect ask("VERSIONS json octal")
      == "OK rows=2\nversion=1.9.0 projects=1\nversion=1.2.0 projects=1"
    expect ask("VERSIONS Json") == "OK rows=0"
    expect ask("VERSIONS json goto eval") == "ERR not_listed"
    expect ask("VERSIONS json,xml") == "ERR bad_name"
    expect ask("VERSIONS") == "ERR bad_request"
  })
}

test "a library's odd versions are all the unknown one, which no release covers" {
  with_server(() => {
    uses: List<Text> = [
      "goto IN json 1.3.0-rc1",
      "goto IN json 1.3",
      "goto IN json",
      "goto IN json 1.2.0",
    ]
    expect report(1, complete, uses) == "OK uses=2"
    expect ask("VERSIONS json") == "OK rows=2\nversion=1.2.0 projects=1\nversion=unknown projects=1"
    expect ask("FIXED json 1.4.0 goto") == "OK records=1"
    expect ask("UPGRADED BREAKS goto") == "OK broken=1 own=0 library_only=1 unsure=0 repeating=0"
  })
}
