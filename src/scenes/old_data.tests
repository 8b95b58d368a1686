// Data folders that earlier releases of the server wrote.
import server/scenarios
import ../main { with_server }
import ./helpers { ask, complete, report, start_with_flags }

with scenarios

// Restarts the server on a data folder that holds these files.
fn start_on_old_data(files: [(Str, [u8])]) {
  for (name, contents) in files { scenarios.write_file("old/{name}", contents) }
  start_with_flags(["--data", "old"])
}

// A data folder from the last release without configurations, less its padding. In it, project 1
// uses goto and octal.
const before_configurations = embed "before_configurations/"

test "uses that were saved before there were configurations belong to the unnamed one" {
  with_server(() => {
    start_on_old_data(before_configurations)
    expect report(1, "2.1.0 partial manual", []) == "OK uses=2"
    expect report(1, "{complete} linux", ["goto"]) == "OK uses=1"
    expect report(1, complete, []) == "OK uses=1"
    expect report(1, "{complete} linux", []) == "OK uses=0"
  })
}

// A data folder from the last release without versions, less its padding. In it, project 1 uses
// goto in json, and project 2's `linux` configuration uses octal in xml.
const before_versions = embed "before_versions/"

test "uses that were saved before there were versions have an unknown one, and keep their names" {
  with_server(() => {
    start_on_old_data(before_versions)
    expect report(1, "2.1.0 partial manual", ["goto IN json"]) == "OK uses=1"
    expect report(2, complete, ["octal IN xml 1.0.0"]) == "OK uses=2"
    expect report(2, "{complete} linux", ["octal IN xml 1.0.0"]) == "OK uses=1"
  })
}

test "a use that was saved without a version isn't covered, until a complete build replaces it" {
  with_server(() => {
    start_on_old_data(before_versions)
    expect ask("FIXED json 1.4.0 goto") == "OK records=1"
    expect report(1, "2.1.0 partial manual", ["goto IN json 1.2.0", "goto IN json 1.3.0"])
      == "OK uses=3"
    expect ask("UPGRADED BREAKS goto") == "OK broken=1 own=0 library_only=1 unsure=0 repeating=0"
    expect ask("RELEASES")
      == "OK rows=1\nlibrary=json from=1.4.0 feature=goto behind=1 contradicted=0"

    expect report(1, complete, ["goto IN json 1.3.0"]) == "OK uses=1"
    expect ask("UPGRADED BREAKS goto") == "OK broken=0 own=0 library_only=0 unsure=0 repeating=0"
    expect report(1, complete, ["goto IN json 1.3"]) == "OK uses=1"
    expect ask("UPGRADED BREAKS goto") == "OK broken=1 own=0 library_only=1 unsure=0 repeating=0"
  })
}
