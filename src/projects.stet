// What's known about one project, and how a build changes that.
import server/store
import ./catalog { Catalog }
import ./names { Feature, Library, Version }

// The most uses that a report may list, or a project may have.
pub const max_uses = 2_000

pub type Source = own | library(Library)
pub data Use { feature: Feature, source: Source }

// A complete build compiled the whole project and all of its libraries.
pub type Extent = complete | partial

pub data Build { compiler: Version, extent: Extent, uses: Set<Use> }

pub type Project { pub readonly uses: Set<Use>, pub readonly newest_compiler: Version }

pub Project is store.Row

// Returns what's known after the first build of a project.
pub fn first_seen(build: Build) -> Project {
  claim result.uses == build.uses

  Project { uses: build.uses, newest_compiler: build.compiler }
}

pub fn Project.after(self, build: Build, catalog: Catalog) -> Project {
  // A project has the uses that the build reported, and those that the build couldn't rule out.
  claim every use: Use {
    result.uses.has(use)
      == (build.uses.has(use)
        or (@uses.has(use) and not @would_report(build, use.feature, catalog)))
  }

  // Nothing is dropped by a partial build, or by a compiler that's too old to report it.
  claim every use in @uses {
    if build.extent is :partial { result.uses.has(use) }
  }

  claim every use in @uses {
    if catalog.first_compiler(use.feature) is some(first) and build.compiler < first {
      result.uses.has(use)
    }
  }

  // An up-to-date complete build leaves nothing stale.
  claim every use in result.uses {
    if build.extent is :complete
        and catalog.first_compiler(use.feature) is some(first)
        and build.compiler >= first {
      build.uses.has(use)
    }
  }

  kept = @uses.filter(use => not @would_report(build, use.feature, catalog))
  Project { uses: kept.union(build.uses), newest_compiler: max(@newest_compiler, build.compiler) }
}

// Returns whether a build would have reported every use of a feature. One that isn't in the catalog
// may be listed later, so it takes a compiler as new as any that could have reported it here.
fn Project.would_report(self, build: Build, feature: Feature, catalog: Catalog) -> Bool {
  build.extent is :complete
    and build.compiler >= (catalog.first_compiler(feature) else @newest_compiler)
}
