// What the scenes in this folder share. A helper that only one subject needs is in its file.
import server/scenarios { close, set_disk_fault, start, wait, write_bytes }
import ../main { secret }

with scenarios

// ## Requests

// Sends a request on the named connection, which stays open. Returns the reply, which is empty if
// there wasn't one.
pub fn send(connection: Str, request: Str) -> Text {
  write_bytes(connection, "{request}\n", 10s).bytes().utf8_lossy().trim_end()
}

// Sends each report while the ones before it are still waiting for the disk, and returns the
// replies.
pub fn send_overlapping(reports: [Text]) -> List<Text> {
  set_disk_fault(:slow(2s))
  for at, text in reports { _ = write_bytes("overlap-{at}", "{text}\n", 0s) }
  wait(20s)
  set_disk_fault(:ok)
  List.filled_by(reports.size, at => {
    Text(write_bytes("overlap-{at}", "", 1s).bytes().utf8_lossy().trim_end())
  })
}

// Logs in on a new connection, and returns the reply to a query.
pub fn ask(query: Str) -> Text {
  expect send("maintainer", "LOGIN {secret}") == "OK"
  reply = send("maintainer", query)
  close("maintainer")
  reply
}

// ## Reports

pub fn token(project: Int) -> Text { project.hex(32) }

// The words after the token, for the build that most tests send. A configuration's name can follow.
pub const complete = "2.1.0 complete manual"

pub fn report_text(project: Int, build: Str, uses: [Text]) -> Text {
  "BUILD {token(project)} {build}\n{uses.map(use => "USE {use}\n").join("")}END"
}

// Sends a report on a connection of its own, as a compiler would.
pub fn report(project: Int, build: Str, uses: [Text]) -> Text {
  reply = send("project-{project}", report_text(project, build, uses))
  close("project-{project}")
  reply
}

// Returns this many different uses.
pub fn goto_in_libraries(count: Size) -> List<Text> { List.filled_by(count, i => "goto IN lib{i}") }

// Two projects use both goto and octal, and one uses tabs through a library.
pub fn report_a_small_world() {
  for project in 1..=2 {
    expect report(project, "2.0.0 complete manual", ["goto", "octal"]) == "OK uses=2"
  }

  expect report(3, "2.0.0 complete manual", ["tabs IN json"]) == "OK uses=1"
}

// With only a few features, generated reports often share them.
pub type Old = goto | octal | tabs

// ## Restarts

// Restarts the server with more flags than its address and its list.
pub fn start_with_flags(flags: [Text], host: Str = "127.0.0.1") {
  usual: List<Text> = ["--listen", "{host}:8090", "--features", "features.json"]
  start(usual + flags)
}

// Restarts the server with this as its file of features.
pub fn start_with_list(list: Str) {
  scenarios.write_file("features.json", list)
  start([])
}

// Restarts the server with these features listed from 1.0.0, and no others.
pub fn start_with_features(listed: [Text]) {
  entries = listed.map(feature => `"` + feature + `": "1.0.0"`)
  start_with_list("\{{entries.join(", ")}}")
}
