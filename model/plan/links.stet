// Works out which of the planned courses each one is waiting for.

part of plan

// A planned course, and the planned prerequisite or corequisite that it has `needed`.
type Link { course: CourseId, needed: CourseId, is_corequisite: Bool }

// How soon each course could be finished by way of the planned courses alone, on the scale of
// efforts. Failures make no difference to that. Returns none if no group has two planned courses to
// compare.
fn Draft.finishing_times(self, catalog: Catalog, student: Student) -> List<Effort>? {
  has_choice = @steps.any((id, _) => {
    course = catalog.courses[id]
    course.prerequisites.any(group => @has_choice_in(group))
      or course.corequisites.any(group => @has_choice_in(group))
  })

  if not has_choice { return none }
  efforts(
    catalog,
    student,
    id => if @is_covered[id] { 1 } else { none },
    id => @efforts[id].has_wait(),
  )
}

fn Draft.has_choice_in(self, group: [CourseId]) -> Bool {
  group.count(id => @is_covered[id]) > 1 and not group.any(id => @is_passed[id])
}

// A course is linked as soon as it's planned, and a later choice may meet the same group sooner.
fn Draft.has_late_link(self, catalog: Catalog, student: Student) -> Bool {
  times = @finishing_times(catalog, student) else return false
  @links.any(link => link.groups(catalog).any(group => {
    @has_choice_in(group) and group.any(id => times[id] < times[link.needed])
  }))
}

// Works out afresh which of the planned courses each one is waiting for.
fn Draft.relink(edit self, catalog: Catalog, student: Student) {
  proved require @is_in_step(catalog, student.transcript)
  claim @is_in_step(catalog, student.transcript)

  @links.clear()
  times = @finishing_times(catalog, student) else @efforts
  stages = in_order_of_taking(catalog, @is_passed, covered_courses(@is_covered))
  for course in reverse stages.keys() {
    if not @steps.has(course) { continue }
    for group in catalog.courses[course].prerequisites {
      @link(times, course, group, is_corequisite: false)
    }

    for group in catalog.courses[course].corequisites {
      @link(times, course, group, is_corequisite: true)
    }
  }
}

// Links a course to the one of a group that could be finished soonest, and then to the easiest,
// unless one has been passed.
fn Draft.link(
  edit self,
  times: [Effort],
  course: CourseId,
  group: [CourseId],
  is_corequisite: Bool,
) {
  if group.any(id => @is_passed[id]) { return }
  needed = group.filter(id => @is_covered[id]).min_by(id => (times[id], @efforts[id]))
    else panic("a plan has the prerequisites and corequisites of its courses")
  if not @steps[course].is_elective { @steps[needed].is_elective = false }
  @links.push(Link { course, needed, is_corequisite })
}

// The groups of the link's course that it meets.
fn Link.groups(self, catalog: Catalog) -> List<List<CourseId>> {
  course = catalog.courses[@course]
  groups = if @is_corequisite { course.corequisites } else { course.prerequisites }
  groups.filter(group => group.has(@needed))
}

// The course, and the planned courses that it depends on, directly or not.
fn Draft.leading_to(self, last: CourseId) -> Set<CourseId> {
  var found = Set.of([last])
  loop {
    before = found.size
    for link in @links {
      if found.has(link.course) { found.add(link.needed) }
    }

    if found.size == before { return found }
  }
}

// The planned courses that depend on this one, each after those that it waits for.
fn Draft.following(self, first: CourseId) -> List<CourseId> {
  var found = Set<CourseId>()
  loop {
    before = found.size
    for link in reverse @links {
      if link.needed == first or found.has(link.needed) { found.add(link.course) }
    }

    if found.size == before { return found.keys() }
  }
}

// The course, and the corequisites that are planned for it, directly or not.
fn Draft.going_with(self, course: CourseId) -> Set<CourseId> {
  graph.reachable([course], id => {
    @links.filter(link => link.is_corequisite and link.course == id).map(link => link.needed)
  })
}
