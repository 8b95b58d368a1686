// Counts the projects that a set of removals would break.
import ./catalog { FeatureId, Removals }
import ./names { Version }
import ./projects { Day, Project, Standing }
import ./scope { Scope }
import ./state { Projects }

// What the counts need to know about one project.
pub data Exposure {
  standing: Standing,
  // The features of its uses that are in scope, and its skipped ones, each once.
  used: List<FeatureId>,
  own: List<FeatureId>,  // Those of them that its own code uses.
  newest_complete: Version?,
}

// Returns an entry for each project, in the order of their rows.
pub fn of(projects: Projects, scope: Scope, today: Day) -> List<Exposure> {
  claim result.size == projects.entries().size
  claim every at, exposure in result { describes(exposure, projects.entries()[at].1, scope, today) }

  // This goes by key, since a list of the rows would be a second copy of all the data.
  projects.all().keys().map(id => {
    project = projects.get(id) else panic("the key came from this table")
    exposure_of(project, scope, today)
  })
}

spec fn describes(exposure: Exposure, project: Project, scope: Scope, today: Day) -> Bool {
  exposure.standing == project.standing(today)
    and exposure.newest_complete == project.newest_complete
    and every id: FeatureId {
      exposure.used.has(id)
          == ((any use in project.uses { scope.feature_of(use) == id })
            or any feature in project.skipped.list() { scope.catalog.id_of(feature) == id })
        and exposure.own.has(id)
          == any use in project.uses { use.source is :own and scope.feature_of(use) == id }
    }
}

fn exposure_of(project: Project, scope: Scope, today: Day) -> Exposure {
  claim describes(result, project, scope, today)

  var used = List<FeatureId>(), own = List<FeatureId>()
  for use in project.uses {
    id = scope.feature_of(use) else continue
    used.push_unique(id)
    if use.source is :own { own.push_unique(id) }
  }

  // No release can be recorded for a skipped line's library, so these are always in scope.
  for feature in project.skipped.list() {
    if scope.catalog.id_of(feature) is some(id) { used.push_unique(id) }
  }

  Exposure {
    standing: project.standing(today),
    used,
    own,
    newest_complete: project.newest_complete,
  }
}

pub data Impact {
  own: Size = 0,  // Active projects whose own code would break.
  library_only: Size = 0,  // Active projects that would break only because of their libraries.
  unsure: Size = 0,  // Other active projects, if no build could have ruled all of the features out.
  repeating: Size = 0,  // Projects that would break, but whose recent builds are all repetition.
}

pub fn Impact.broken(self) -> Int { @own + @library_only }

spec fn breaks(exposure: Exposure, removals: Removals) -> Bool {
  exposure.standing is :active and any id in exposure.used { removals.has(id) }
}

pub fn impact(survey: [Exposure], removals: Removals) -> Impact {
  // Each affected project counts exactly once, however many of the features it uses, and wherever.
  claim result.broken() == survey.count(exposure => breaks(exposure, removals))
  claim result.own == survey.count(
    exposure => breaks(exposure, removals) and any id in exposure.own { removals.has(id) }
  )
  claim result.broken() + result.unsure <= survey.count(exposure => exposure.standing is :active)
  claim result.unsure == survey.count(exposure => {
    exposure.standing is :active
      and not breaks(exposure, removals)
      and not removals.are_reported_by(exposure.newest_complete)
  })

  claim result.repeating == survey.count(
    exposure => exposure.standing is :repeating and any id in exposure.used { removals.has(id) }
  )

  var total = Impact {}
  for exposure in survey {
    is_hit = removals.has_any(exposure.used)
    match exposure.standing {
      :active if is_hit and removals.has_any(exposure.own) => total.own += 1
      :active if is_hit => total.library_only += 1
      :active => if not removals.are_reported_by(exposure.newest_complete) { total.unsure += 1 }
      :repeating => if is_hit { total.repeating += 1 }
      :dormant => {}
    }
  }

  total
}

// Removing two sets together never looks safer than either alone, or worse than both added up.
pub proof fn removals_combine(survey: [Exposure], a: Removals, b: Removals, both: Removals) {
  require every id: FeatureId { both.has(id) == (a.has(id) or b.has(id)) }

  claim impact(survey, both).broken() >= max(impact(survey, a).broken(), impact(survey, b).broken())
  claim impact(survey, both).broken() <= impact(survey, a).broken() + impact(survey, b).broken()
}
