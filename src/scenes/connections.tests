// Requests that are malformed, and connections that are slow.
import server/scenarios { close, write_bytes }
import ../main { secret, with_server }
import ./helpers { ask, report, report_text, send, token }

with scenarios

test "a bad request is told why, changes nothing, and ends the connection" {
  with_server(() => {
    expect report(1, "2.0.0 complete manual", ["goto", "octal"]) == "OK uses=2"
    for (request, reason) in [
      ("HELLO", "bad_request"),
      ("", "bad_request"),
      ("END", "bad_request"),
      ("BUILD abcd 2.0.0 complete manual\nEND", "bad_token"),
      ("BUILD {"x".repeat(32)} 2.0.0 complete manual\nEND", "bad_token"),
      (report_text(1, "2.0 complete manual", []), "bad_version"),
      (report_text(1, "2.0.0 complete robot", []), "bad_request"),
      (report_text(1, "2.0.0 most manual", []), "bad_request"),
      (report_text(1, "2.0.0 complete manual", ["goto IN"]), "bad_request"),
      (report_text(1, "2.0.0 complete manual", ["a,b"]), "bad_name"),
      (report_text(1, "2.0.0 complete manual", ["x".repeat(65)]), "bad_name"),
      (report_text(1, "2.0.0 complete manual", ["\u{1b}[2J IN json"]), "bad_name"),
      (report_text(1, "2.0.0 complete manual", ["goto IN {"x".repeat(300)}"]), "too_long"),
      (report_text(1, "2.0.0 complete manual", ["x".repeat(300)]), "too_long"),
    ] {
      reply = write_bytes("bad", "{request}\n{report_text(1, "2.0.0 complete manual", [])}\n", 5s)
      expect reply.bytes() == "ERR {reason}\n"
      expect reply.is_closed()
      close("bad")
    }

    expect report(1, "2.0.0 partial manual", []) == "OK uses=2"
  })
}

test "a report has 30 seconds to arrive, however steadily its lines come" {
  with_server(() => {
    (seconds, is_in_time) = each((25, true), (35, false))
    _ = write_bytes("slow", "BUILD {token(1)} 2.0.0 complete manual\n", 5s)
    var is_closed = false
    for _ in 1..seconds / 5 {
      is_closed = is_closed or write_bytes("slow", "USE goto\n", 5s).is_closed()
    }

    expect is_closed == not is_in_time
    if is_in_time { expect send("slow", "END") == "OK uses=1" }
    expect ask("SUMMARY") == "OK active={Int(is_in_time)} repeating=0 dormant=0"
  })
}

test "a connection that's silent for a minute is closed" {
  with_server(() => {
    expect send("ann", "LOGIN {secret}") == "OK"
    expect not write_bytes("ann", "", 58s).is_closed()
    expect write_bytes("ann", "", 4s).is_closed()
  })
}
