// That a report is saved whole or not at all, and only written when it changes something.
import server/scenarios {
  close, count_writes_containing, power_loss, set_disk_fault, start, write_bytes,
}
import ../main { with_server }
import ./helpers { ask, complete, report, report_text }

with scenarios

// ## Failures

test "a report that's cut off changes nothing" {
  with_server(() => {
    expect report(1, "2.0.0 complete manual", ["goto", "octal"]) == "OK uses=2"
    whole = report_text(1, "2.0.0 complete manual", ["goto"])
    for size in 1..=whole.size {
      expect write_bytes("cut", whole[..size], 1s).bytes() == ""
      close("cut")
    }

    expect report(1, "2.0.0 partial manual", []) == "OK uses=2"
  })
}

// This runs many times, each with a different fault inside `simulate`: a crash, a power loss, a
// full disk or a failed sync.
test "whatever fails, a report is saved whole or not at all, and an acknowledged one is kept" {
  with_server(() => {
    expect report(1, "2.0.0 complete manual", ["goto"]) == "OK uses=1"
    reply = simulate(() => report(1, "2.0.0 complete manual", ["octal", "tabs"]))

    held = report(1, "2.0.0 partial manual", [])
    expect held == "OK uses=2" or (held == "OK uses=1" and reply != "OK uses=2")

    // A repeat writes nothing if the first try seems to have been saved, so it had better be.
    expect report(1, "2.0.0 complete manual", ["octal", "tabs"]) == "OK uses=2"
    power_loss()
    start([])
    expect ask("BREAKS goto") == "OK broken=0 own=0 library_only=0 unsure=0 repeating=0"
    expect ask("BREAKS tabs") == "OK broken=1 own=1 library_only=0 unsure=0 repeating=0"
  })
}

test "a full disk refuses reports, and queries go on" {
  with_server(() => {
    set_disk_fault(:full)
    expect report(1, "2.0.0 complete manual", ["goto"]) == "ERR try_later"
    expect ask("SUMMARY") == "OK active=0 repeating=0 dormant=0"

    set_disk_fault(:ok)
    expect report(1, "2.0.0 complete manual", ["goto"]) == "OK uses=1"
  })
}

// ## Reports that change nothing

test "a report that changes nothing writes nothing" {
  with_server(() => {
    expect report(1, "2.0.0 complete automated", ["goto IN left-pad"]) == "OK uses=1"
    writes = count_writes_containing("left-pad")
    expect report(1, "2.0.0 complete manual", ["goto IN left-pad"]) == "OK uses=1"
    expect report(1, "2.0.0 complete automated", ["goto IN left-pad"]) == "OK uses=1"
    expect report(1, "1.0.0 partial manual", []) == "OK uses=1"
    expect writes > 0 and count_writes_containing("left-pad") == writes
  })
}

test "configurations that take turns, or have no uses, write nothing" {
  with_server(() => {
    for name in ["linux", "windows"] {
      expect report(1, "{complete} {name}", ["goto IN left-pad"]) == "OK uses=1"
    }

    writes = count_writes_containing("left-pad")
    for name in ["linux", "windows"] {
      expect report(1, "{complete} {name}", ["goto IN left-pad"]) == "OK uses=1"
    }

    expect report(1, "{complete} mac", []) == "OK uses=1"
    expect writes > 0 and count_writes_containing("left-pad") == writes
  })
}
