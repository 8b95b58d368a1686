import codec
import ./headers { Header }
import ./names { Version }

// Rows are saved under this hash. The value is from Python's hashlib.
expect codec.hex(project_id("sixteen letters!"))
  == "68fb0c55b0d37de08a6ccb93ae2fa4ca9fcdc6d2fdf37417af3c550f6e39fc4a"

// This breaks the rule in `State.rules` on purpose, which reports never do.
test "a change that forgets a project is refused" {
  id = project_id("a token")
  compiler = Version { major: 1, minor: 0, patch: 0 }
  build = Build { header: Header { compiler, extent: :complete, trigger: :manual }, uses: Set() }
  var before = State {}
  _ = before.record(id, build, 0, catalog.parse(Map()))

  var after = copy before, tx = saved_state.fake_tx("", Moment.epoch())
  after.projects.remove(id)
  saved_state.run_rules(before, after, edit tx)
  expect tx.broken_rule is not none
}
