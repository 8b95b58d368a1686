// Tests how the server starts. The tests of what it then does are in scenes/, by subject.
import file_details
import io
import server/scenarios
import ./scenes/helpers { ask, report, start_with_flags }

with scenarios

// The token of the one maintainer.
pub const secret = "5d41402abc4b2a76b9719d911017c592"
const features = `{"goto": "1.0.0", "octal": "1.0.0", "tabs": "1.0.0", "with": "2.0.0"}`

// Runs a scene against the real main, on a simulated network, disk and clock.
pub fn with_server(scenario: fn()) {
  scenarios.run(
    main,
    settings: [
      "--listen",
      "127.0.0.1:8090",
      "--features",
      "features.json",
      "MAINTAINERS=ann:{secret}",
    ],
    files: [("features.json", features)],
    scenario,
  )
}

test "reports are kept in the folder that --data names" {
  with_server(() => {
    expect report(1, "2.0.0 complete manual", []) == "OK uses=0"
    for (folder, active) in [("elsewhere", 0), ("data", 1)] {
      start_with_flags(["--data", folder])
      expect ask("SUMMARY") == "OK active={active} repeating=0 dormant=0"
    }
  })
}

test "a server that can't start says why by its exit code" {
  with_server(() => {
    scenarios.write_file("bad.json", `{"goto": "1.0"}`)
    for (arguments, exit_code) in [
      ("--listen 127.0.0.1:8090 --features features.json --data other", 1),
      ("--listen 127.0.0.1:9000 --features bad.json --data other", 2),
      ("--listen 127.0.0.1:9000 --features features.json", 3),
    ] {
      expect scenarios.run_command(arguments).exit_code == exit_code
    }
  })
}

fn main_then_export() -> u8 {
  _ = main()  // It's given no settings, so it stops early.
  io.make_folders("data") catch _ { return 1 }
  io.save("data/export.txt", "left-pad") catch _ { return 1 }
  0
}

// The store makes its own files private in any case, so this saves one in another way.
test "any file that the server's process saves is private to its user" {
  scenarios.run(main_then_export, autostart: false, () => {
    expect scenarios.run_command("").exit_code == 0
    expect file_details.metadata("data/export.txt", follow: true)?.mode == 0o600
  })
}
