// Works out how hard each course is for a student to reach.

part of plan

// For each course, how hard it is for the student to get through it from here. That's at least as
// hard as the easiest in each group of its corequisites. Each course on the way adds its `weight`
// to the chain, and one that has none is no way through.
fn efforts(
  catalog: Catalog,
  student: Student,
  weight: fn(CourseId) -> Size?,
  is_blocked: fn(CourseId) -> Bool,
) -> List<Effort> {
  var efforts = List.filled(catalog.courses.size, unknown_effort), first = 0
  loop {
    var is_settled = true
    for id in first..efforts.size {
      if catalog.courses[id].cluster is some(at) {
        cluster = catalog.clusters[at]
        if id != cluster.courses[0] { continue }
        alone =
          cluster.courses.map(it => effort_alone(catalog, student, it, efforts, weight, is_blocked))
        if lower_efforts(catalog, student, cluster, alone, edit efforts) { is_settled = false }
        continue
      }

      var effort = effort_alone(catalog, student, id, efforts, weight, is_blocked)
      if effort != no_effort {
        effort = max(effort, effort_to_meet(catalog.courses[id].corequisites, efforts))
      }

      if effort < efforts[id] { is_settled = false }
      efforts[id] = effort
    }

    if is_settled { return efforts }

    // In a circle, the easiest way to a course may be through one that's later in the catalog.
    first = catalog.circles_start
  }
}

// A course's effort if it had no corequisites.
fn effort_alone(
  catalog: Catalog,
  student: Student,
  id: CourseId,
  efforts: [Effort],
  weight: fn(CourseId) -> Size?,
  is_blocked: fn(CourseId) -> Bool,
) -> Effort {
  if student.transcript.has_passed(id) { return no_effort }

  courses = weight(id) else return unknown_effort
  course = catalog.courses[id]
  before = effort_to_meet(course.prerequisites, efforts)
  if before == unknown_effort { return unknown_effort }

  has_seats = course.sections.any(section => catalog.sections[section].capacity > 0)
  effort = before.plus_courses(courses)
  if not has_seats or course.credits > student.cohort.max_credits {
    effort.made_impossible()
  } else if before == no_effort and is_blocked(id) {
    effort.plus_wait()
  } else {
    effort
  }
}

fn effort_to_meet(groups: [List<CourseId>], efforts: [Effort]) -> Effort {
  var effort = no_effort
  for group in groups { effort = max(effort, efforts[easiest(group, efforts)]) }
  effort
}

// A cluster's courses can't wait for each other's efforts. So each gets the lowest level at which
// it could be taken along with some of the others. That's impossible if they couldn't share a term.
// Returns whether any effort went down.
fn lower_efforts(
  catalog: Catalog,
  student: Student,
  cluster: Cluster,
  alone: [Effort],
  edit efforts: List<Effort>,
) -> Bool {
  if not cluster.has_choice and not alone.has(no_effort) {
    return lower_as_one(catalog, student, cluster, alone, edit efforts)
  }

  first = cluster.courses[0]
  var levels = copy alone
  for id in cluster.courses {
    for group in catalog.courses[id].corequisites {
      for option in group {
        levels.push_unique(effort_beside(catalog, efforts, first, option))
      }
    }
  }

  var is_lower = false
  for at, id in cluster.courses {
    if alone[at] != no_effort or efforts[id] == no_effort { continue }
    efforts[id] = no_effort
    is_lower = true
  }

  for level in levels.sorted() {
    if level == unknown_effort { break }

    var easy = List<CourseId>()
    for at, id in cluster.courses {
      if no_effort < alone[at] <= level { easy.push(id) }
    }

    ready =
      keeping_corequisites(catalog, easy, it => effort_beside(catalog, efforts, first, it) <= level)
    for id in ready {
      if efforts[id] <= level { continue }
      together = taken_together(
        catalog,
        id,
        student.cohort.max_credits,
        it => effort_beside(catalog, efforts, first, it) <= level,
        it => ready.find(it),
        courses => catalog.could_share_term(courses, student.cohort.max_credits),
      )

      effort = if together is none { level.made_impossible() } else { level }
      if effort >= efforts[id] { continue }
      efforts[id] = effort
      is_lower = true
    }
  }

  is_lower
}

// A cluster that has no choice, and no passed course, can only be taken whole.
fn lower_as_one(
  catalog: Catalog,
  student: Student,
  cluster: Cluster,
  alone: [Effort],
  edit efforts: List<Effort>,
) -> Bool {
  var effort = no_effort
  for at, id in cluster.courses {
    effort = max(effort, alone[at])
    for group in catalog.courses[id].corequisites {
      if not catalog.share_cluster(id, group[0]) { effort = max(effort, efforts[group[0]]) }
    }
  }

  if effort >= efforts[cluster.courses[0]] { return false }
  if not catalog.could_share_term(cluster.courses, student.cohort.max_credits) {
    effort = effort.made_impossible()
  }

  if effort >= efforts[cluster.courses[0]] { return false }
  for id in cluster.courses { efforts[id] = effort }
  true
}

// What a corequisite of this course costs, if it's left to find its own way. In the course's own
// cluster, that means taking it a term ahead.
fn effort_beside(
  catalog: Catalog,
  efforts: [Effort],
  course: CourseId,
  option: CourseId,
) -> Effort {
  effort = efforts[option]
  if effort < unknown_effort and catalog.share_cluster(course, option) {
    effort.plus_courses(1)
  } else {
    effort
  }
}

// How many courses this one counts as in a chain. A student repeats it once without looking for
// another.
fn weight_of(student: Student, course: CourseId) -> Size { max(1, student.times_thwarted(course)) }

fn is_put_off_by(student: Student, course: CourseId) -> Bool { weight_of(student, course) > 1 }

fn easiest(group: [CourseId], efforts: [Effort]) -> CourseId {
  group.min_by(option => efforts[option]) else panic("a group of courses isn't empty")
}

// A course only waits for one with an earlier place, and only goes with one whose place is no
// later. So a plan has no circle but of corequisites. The easiest of a group always has such a
// place.
fn place_of(catalog: Catalog, efforts: [Effort], course: CourseId) -> (Effort, Int) {
  if course < catalog.circles_start { return (no_effort, course) }
  has_corequisites = not catalog.courses[course].corequisites.is_empty()
  (efforts[course], if has_corequisites { catalog.courses.size } else { course })
}
