// Counts the projects for the questions that aren't about what a removal would break.
import ./catalog { Catalog, Removals }
import ./names { Feature, Library, Version }
import ./projects { Day, Project }
import ./releases { Relation, Releases }
import ./state { Projects }

pub data Standings { active: Int = 0, repeating: Int = 0, dormant: Int = 0 }

pub fn by_standing(projects: Projects, today: Day) -> Standings {
  var count = Standings {}
  for row in projects.all() {
    match row.value().standing(today) {
      :active => count.active += 1
      :repeating => count.repeating += 1
      :dormant => count.dormant += 1
    }
  }

  count
}

// Returns the number of active projects that have each key.
fn count_active<K: Key + Copy + Owned>(
  projects: Projects,
  today: Day,
  keys_of: fn(Project) -> Set<K>,
) -> Map<K, Int> {
  var counts = Map<K, Int>()
  for row in projects.all() {
    project = row.value()
    if project.standing(today) is not :active { continue }
    for key in keys_of(project) { counts.increment(key) }
  }

  counts
}

// The most used come first, and then they go by name.
pub fn by_unlisted_feature(
  projects: Projects,
  catalog: Catalog,
  today: Day,
) -> List<MapEntry<Feature, Int>> {
  users = count_active(projects, today, project => {
    var unlisted = Set<Feature>()
    for use in project.uses {
      if catalog.id_of(use.feature) is none { unlisted.add(use.feature) }
    }

    unlisted
  })

  users.entry_list().sorted_by(entry => (-entry.value, entry.key[..]))
}

// Counts the active projects with a use that each record covers, or that contradicts it.
pub fn by_relation(projects: Projects, recorded: Releases, today: Day) -> Map<Relation, Int> {
  count_active(projects, today, project => {
    var related = Set<Relation>()
    for use in project.uses {
      relation = recorded.relation_of(use)
      if relation is not :unrelated { related.add(relation) }
    }

    related
  })
}

// Counts the active projects that use any of the removed features in each version of a library. The
// most used come first, and then the newest.
pub fn by_version(
  projects: Projects,
  library: Library,
  removals: Removals,
  catalog: Catalog,
  today: Day,
) -> List<MapEntry<Version?, Int>> {
  users = count_active(projects, today, project => {
    var used = Set<Version?>()
    for use in project.uses {
      if use.source is :library(name)
          and name == library
          and catalog.id_of(use.feature) is some(id)
          and removals.has(id) {
        used.add(use.version)
      }
    }

    used
  })

  var ranked = users.entry_list()
  ranked.sort_with((a, b) => if a.value == b.value {
    is_newer(a.key, b.key)
  } else {
    a.value > b.value
  })

  ranked
}

// An unknown version counts as the oldest.
fn is_newer(a: Version?, b: Version?) -> Bool { (a else return false) > (b else return true) }
