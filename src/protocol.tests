test "a name is made of letters, digits and seven marks" {
  for byte in 0..=255 {
    c = u8(byte)
    is_allowed = c.is_letter() or c.is_digit() or "_-./:@+".bytes.has(c)
    for prefix in ["USE a", "USE goto IN a"] {
      line = concat([prefix, [c], "z"])
      if is_allowed {
        expect parse_report_line(line) is :use(_)
      } else if prefix != "USE a" and " \t\n\r\u{c}".bytes.has(c) {
        // The name ends at the space, and the rest is an odd version.
        expect parse_report_line(line) == :use(Use { feature: "goto", source: :library("a") })
      } else if prefix != "USE a" {
        expect parse_report_line(line) == :skipped("goto")
      } else {
        expect parse_report_line(line) fails _
      }
    }
  }
}

test "a feature's name may have 64 bytes, and a library's 128" {
  expect parse_report_line("USE {"f".repeat(64)} IN {"l".repeat(128)}") is :use(_)
  expect parse_report_line("USE {"f".repeat(65)} IN json") fails :bad_name
  expect parse_report_line("USE goto IN {"l".repeat(129)}") == :skipped("goto")
}

fn configuration_of(name: Str) -> Configuration {
  request = parse_request("BUILD {"0".repeat(32)} 2.1.0 complete manual {name}")
  :report(_, header) = request else panic("it's a report")
  header.configuration
}

test "a configuration's name is optional, and follows the rules for a feature's" {
  expect configuration_of("") == :unnamed
  expect configuration_of("unnamed") is :named(_)
  expect configuration_of("linux") != configuration_of("Linux")
  expect configuration_of("{"c".repeat(63)}1") != configuration_of("{"c".repeat(63)}2")
  expect configuration_of("c".repeat(65)) fails :bad_name
  expect configuration_of("a,b") fails :bad_name
  expect configuration_of("a b") fails :bad_request
}

expect parse_report_line("USE GoTo IN JSON")
  == :use(Use { feature: "GoTo", source: :library("JSON") })

test "only a library's use can have a version, which is written as a compiler's is" {
  expect parse_report_line("USE goto IN json 1.02.3") is :use(use)
    and use.version == Version { major: 1, minor: 2, patch: 3 }
  expect parse_report_line("USE goto 1.2.3") fails :bad_request
  expect parse_report_line("USE goto IN json 1.2.3 1.2.4") == :skipped("goto")
}

test "a library's version that isn't three numbers is unknown" {
  version = each("1.3", "1.2.3-rc", "unknown", "1.2.3.4", "4294967296.0.0", "β")
  expect parse_report_line(concat([
    "USE goto IN json {version}",
    List.filled(each(0, 1), u8(0xe9)),
  ])) == :use(Use { feature: "goto", source: :library("json"), version: none })
}

test "a line with an odd library is skipped whatever its version, if the rest of it is right" {
  library = "{each("café", "a~b")} {each("", "1.2.0", "9f2c1ab")}"
  expect parse_report_line("USE goto IN {library}") == :skipped("goto")
  expect parse_report_line("USE go~to IN {library}") fails :bad_name
  expect parse_report_line("USE goto in {library}") fails :bad_request
  expect parse_report_line("USE goto IN {library} 1.2.0 beta") == :skipped("goto")
  expect parse_report_line("USE go~to IN {library} 1.2.0 beta") fails :bad_request
  expect parse_report_line(concat(["USE goto IN {library}", [0xff]])) == :skipped("goto")
  expect parse_report_line(concat(["USE goto", [0xff], " IN {library}"])) fails :bad_request
}

expect parse_request([0xff]) fails :bad_request
expect parse_request("BEST {Int.max_value()}") fails :bad_count
