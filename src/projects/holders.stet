// Which configurations have each of a project's uses, and how a build changes that.
part of projects

// Returns the configurations that have a use.
pub fn Project.holders_of(self, use: Use) -> Holders {
  // A project's uses are just those that some configuration has.
  claim result.is_empty() == not @uses.has(use)

  if @holders.get(use) is some(held) { return held }
  if @uses.has(use) { [:unnamed] } else { [] }
}

// Returns the named configurations that have any uses.
pub fn Project.named_configurations(self) -> Set<Configuration> {
  claim every configuration: Configuration {
    result.has(configuration)
      == (configuration is :named(_) and any use in @uses { @holders_of(use).has(configuration) })
  }

  var found = Set<Configuration>()
  for _, held in @holders { found.extend(held) }
  found.swap_remove(:unnamed)
  found
}

fn Project.set_holders(edit self, use: Use, take held: Holders) {
  claim every other: Use {
    @holders_of(other) == if other == use { old held } else { (old self).holders_of(other) }
  }

  claim identical(self, Project { ..old self, uses: @uses, holders: @holders })

  if held.is_empty() { @uses.swap_remove(use) } else { @uses.add(use) }
  if held is [] | [:unnamed] { @holders.swap_remove(use) } else { @holders[use] = held }
}

fn Project.merge_uses(edit self, build: Build, catalog: Catalog) {
  claim @is_merge_of(old self, build, catalog)
  claim if every use in build.uses { (old self).holders_of(use).has(build.header.configuration) } {
    identical(self, old self) or not @has_all_uses_of(old self)
  }

  configuration = build.header.configuration
  touched = @uses.filter(use => @would_report(build, use.feature, catalog)).union(build.uses)
  for use in touched {
    invariant every other: Use {
      if touched.has(other) and not _rest.has(other) {
        @is_merged_at(other, old self, build, catalog)
      } else {
        @holders_of(other) == (old self).holders_of(other)
      }
    }

    invariant if every other in build.uses {
      (old self).holders_of(other).has(build.header.configuration)
    } {
      identical(self, old self) or not @has_all_uses_of(old self)
    }

    held = @holders_of(use)
    if build.uses.has(use) {
      if not held.has(configuration) { @set_holders(use, held + [configuration]) }
    } else if held.any(it => configuration.speaks_for(it)) {
      @set_holders(use, held.filter(it => not configuration.speaks_for(it)))
    }
  }
}

// ## Terms for claims

pub spec fn Project.has_under_another_name(self, use: Use, configuration: Configuration) -> Bool {
  any holder in @holders_of(use) { holder is :named(_) and holder != configuration }
}

// Whether each configuration has all the uses that it has in `other`.
pub spec fn Project.has_all_uses_of(self, other: Project) -> Bool {
  every use: Use {
    every configuration: Configuration {
      if other.holders_of(use).has(configuration) { @holders_of(use).has(configuration) }
    }
  }
}

// Whether each configuration has the uses that its own build reported, and those that the build
// couldn't rule out. A build only speaks for its own configuration and the unnamed one.
pub spec fn Project.is_merge_of(self, before: Project, build: Build, catalog: Catalog) -> Bool {
  every use: Use { @is_merged_at(use, before, build, catalog) }
}

spec fn Project.is_merged_at(
  self,
  use: Use,
  before: Project,
  build: Build,
  catalog: Catalog,
) -> Bool {
  every holder: Configuration {
    @holders_of(use).has(holder)
      == if build.uses.has(use) {
        holder == build.header.configuration or before.holders_of(use).has(holder)
      } else {
        before.holders_of(use).has(holder)
          and not (before.would_report(build, use.feature, catalog)
            and (holder == build.header.configuration or holder is :unnamed))
      }
  }
}

proof fn uses_of_merge(merged: Project, before: Project, build: Build, catalog: Catalog, use: Use) {
  require merged.is_merged_at(use, before, build, catalog)

  claim merged.uses.has(use)
    == (build.uses.has(use)
      or (before.uses.has(use) and not before.would_report(build, use.feature, catalog))
      or before.has_under_another_name(use, build.header.configuration))

  if merged.holders_of(use).first() is some(holder) { prove merged.holders_of(use).has(holder) }
}
