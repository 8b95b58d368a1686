// What's known about one project, and how a build changes that.
import ./names { Feature, Library, Version }

// The most uses that a report may list, or a project may have.
pub const max_uses = 2_000

pub type Source = own | library(Library)
pub data Use { feature: Feature, source: Source }

// A complete build compiled the whole project and all of its libraries.
pub type Extent = complete | partial

pub data Build { compiler: Version, extent: Extent, uses: Set<Use> }

pub data Project { uses: Set<Use> }

// Returns what's known after the first build of a project.
pub fn first_seen(build: Build) -> Project { Project { uses: build.uses } }

pub fn Project.after(self, build: Build) -> Project {
  match build.extent {
    :complete => Project { uses: build.uses }
    :partial => Project { uses: @uses.union(build.uses) }
  }
}
