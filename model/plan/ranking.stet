// Puts a plan's courses in order of urgency.

part of plan

// The steps, with their chains and what they unlock. A corequisite adds no term to a chain.
fn LinkedDraft.steps_with_chains(self) -> List<Step> {
  proved require every id, step in @draft.steps { step.course == id }
  claim every step in result { @draft.steps.has(step.course) }
  claim every id, _ in @draft.steps {
    any step in result { step.course == id }
  }

  var steps = copy @draft.steps
  for link in @links {
    if not link.is_corequisite { steps[link.needed].unlocks += 1 }
  }

  // The links of later courses are first, so one pass settles all but a cluster.
  var is_settled = false
  while not is_settled {
    is_settled = true
    for link in @links {
      chain = steps[link.course].chain + Int(not link.is_corequisite)
      edit step = steps[link.needed]
      if chain <= step.chain { continue }
      step.chain = chain
      is_settled = false
    }
  }

  steps.values()
}

fn LinkedDraft.ranked(self, catalog: Catalog) -> List<Step> {
  proved require every id, step in @draft.steps { step.course == id }
  claim every step in result { @draft.steps.has(step.course) }
  claim every id, _ in @draft.steps {
    any step in result { step.course == id }
  }

  // Among equals, a course that's offered in fewer seasons can't wait as well.
  var steps = @steps_with_chains()
  steps.sort_by(step => {
    (-step.chain, -step.unlocks, step.is_elective, catalog.season_count(step.course))
  })

  // A corequisite that would come later moves up to just after the course that needs it.
  if @links.any(link => link.is_corequisite) {
    var places = Map<CourseId, Int>()
    for at, step in steps {
      for id in @with_linked_corequisites(step.course) { _ = places.get_or_insert(id, at) }
    }

    steps.sort_by(step => places[step.course])
  }

  steps
}
