// The words that reports are made of. Each is checked once, where it's read.

pub type Feature = Text where is_name(it, 64)
pub type Library = Text where is_name(it, 128)
pub type ConfigurationName = Text where is_name(it, 64)

// Replies separate names with spaces, commas and `=`, so a name can't hold those.
fn is_name(text: Str, max_size: Int) -> Bool {
  1 <= text.size <= max_size
    and text.bytes.all(
      c => c is 'a'..='z' | 'A'..='Z' | '0'..='9' | '_' | '-' | '.' | '/' | ':' | '@' | '+'
    )
}

// A compiler's or a library's version.
pub data Version { major: u32, minor: u32, patch: u32 }
pub Version is Ordered

pub fn Version.text(self) -> Text { "{@major}.{@minor}.{@patch}" }

pub fn parse_version(text: Str) -> Version? {
  [major, minor, patch] = text.split('.').list() else return none
  Version {
    major: try parse_part(major),
    minor: try parse_part(minor),
    patch: try parse_part(patch),
  }
}

fn parse_part(text: Str) -> u32? { u32.of(try text.parse_digits(10)) }

expect parse_version("1.20.3") == Version { major: 1, minor: 20, patch: 3 }

expect parse_version(each("", "1.2", "1.2.3.4", "1..3", "1.2.-3", "1.2.3-rc", "4294967296.0.0"))
  is none

expect Version { major: 1, minor: 9, patch: 9 } < Version { major: 1, minor: 10, patch: 0 }
