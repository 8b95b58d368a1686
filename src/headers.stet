// What the first line of a report says about its build.
import ./configurations { Configuration }
import ./names { Version }

// A complete build compiled the whole project and all of its libraries.
pub type Extent = complete | partial

// A manual build follows from something that a person did. An automated one would run anyway.
pub type Trigger = manual | automated

pub data Header {
  compiler: Version,
  extent: Extent,
  trigger: Trigger,
  configuration: Configuration = :unnamed,
}

pub fn Header.complete_compiler(self) -> Version? {
  if @extent is :complete { @compiler } else { none }
}
