// Works out which of the planned courses each one is waiting for.

part of plan

// A planned course, and the planned prerequisite or corequisite that it has `needed`.
type Link { course: CourseId, needed: CourseId, is_corequisite: Bool }

// The groups of the link's course that it meets.
fn Link.groups(self, catalog: Catalog) -> List<List<CourseId>> {
  course = catalog.courses[@course]
  groups = if @is_corequisite { course.corequisites } else { course.prerequisites }
  groups.filter(group => group.has(@needed))
}

// A Draft has no links, since any change to its courses could make them wrong. This has the right
// ones for its courses, and is never edited. To change it, copy its draft and link that again.
type LinkedDraft {
  draft: Draft,
  // Those of later courses come first.
  links: List<Link>,
  // The courses that the student could do without, all of which they've already passed.
  spare: List<CourseId>,
}

spec fn LinkedDraft.is_trim(self, catalog: Catalog, student: Student) -> Bool {
  @draft.is_in_step(catalog, student.transcript) and @draft.has_none_to_spare(catalog, student)
}

// Drops the draft's spare courses, and links the rest. If it has `first_links` from being filled,
// those stand unless a course was dropped or one of them is late.
fn LinkedDraft.new(
  catalog: Catalog,
  student: Student,
  take draft: Draft,
  take first_links: List<Link>?,
) -> LinkedDraft {
  proved require draft.is_in_step(catalog, student.transcript)
  claim result.is_trim(catalog, student)

  planned = draft.steps.size
  spare = draft.drop_spare_courses(catalog, student, requirements_of(catalog, student))
  has_dropped = draft.steps.size < planned
  was_filled = first_links is not none
  if not has_dropped
      and take first_links is some(links)
      and not draft.has_late_link(catalog, student, links) {
    return LinkedDraft { draft, links, spare }
  }

  links = draft.soonest_links(catalog, student)
  draft.mark_required(links)

  // In a circle a second pass can mark more, which changes how ties are ranked. There's no rule
  // behind which drafts get one, but answers depend on it, and plan.tests has an example.
  if has_dropped and (not was_filled or draft.has_late_link(catalog, student, links)) {
    draft.mark_required(links)
  }

  LinkedDraft { draft, links, spare }
}

// A link is late if another planned course could meet one of the same groups sooner.
fn Draft.has_late_link(self, catalog: Catalog, student: Student, links: [Link]) -> Bool {
  times = @finishing_times(catalog, student) else return false
  links.any(link => link.groups(catalog).any(group => {
    @has_choice_in(group) and group.any(id => times[id] < times[link.needed])
  }))
}

// A link for each group of each planned course, unless one of the group has been passed.
fn Draft.soonest_links(self, catalog: Catalog, student: Student) -> List<Link> {
  times = @finishing_times(catalog, student) else @efforts
  stages = in_order_of_taking(catalog, @is_passed, covered_courses(@is_covered))
  var links = List<Link>()
  for course in reverse stages.keys() {
    if not @steps.has(course) { continue }
    for group in catalog.courses[course].prerequisites {
      needed = @soonest_in(group, times) else continue
      links.push(Link { course, needed, is_corequisite: false })
    }

    for group in catalog.courses[course].corequisites {
      needed = @soonest_in(group, times) else continue
      links.push(Link { course, needed, is_corequisite: true })
    }
  }

  links
}

// The planned course of a group that could be finished soonest, and then the easiest. Returns none
// if one has been passed.
fn Draft.soonest_in(self, group: [CourseId], times: [Effort]) -> CourseId? {
  if group.any(id => @is_passed[id]) { return none }
  soonest = group.filter(id => @is_covered[id]).min_by(id => (times[id], @efforts[id]))
    else panic("a plan has the prerequisites and corequisites of its courses")
  soonest
}

// What a required course needs is no elective either. This goes through the links once, in order.
fn Draft.mark_required(edit self, links: [Link]) {
  for link in links {
    if not @steps[link.course].is_elective { @steps[link.needed].is_elective = false }
  }
}

// How soon each course could be finished by way of the planned courses alone, on the scale of
// efforts. Failures make no difference to that. Returns none if no group has two planned courses to
// compare.
fn Draft.finishing_times(self, catalog: Catalog, student: Student) -> List<Effort>? {
  has_choice = @steps.any((id, _) => {
    course = catalog.courses[id]
    course.prerequisites.any(group => @has_choice_in(group))
      or course.corequisites.any(group => @has_choice_in(group))
  })

  if not has_choice { return none }
  efforts(
    catalog,
    student,
    id => if @is_covered[id] { 1 } else { none },
    id => @efforts[id].has_wait(),
  )
}

fn Draft.has_choice_in(self, group: [CourseId]) -> Bool {
  group.count(id => @is_covered[id]) > 1 and not group.any(id => @is_passed[id])
}

// The course, and the planned courses that it depends on, directly or not.
fn LinkedDraft.leading_to(self, last: CourseId) -> Set<CourseId> {
  var found = Set.of([last])
  loop {
    before = found.size
    for link in @links {
      if found.has(link.course) { found.add(link.needed) }
    }

    if found.size == before { return found }
  }
}

// The planned courses that depend on this one, each after those that it waits for.
fn LinkedDraft.following(self, first: CourseId) -> List<CourseId> {
  var found = Set<CourseId>()
  loop {
    before = found.size
    for link in reverse @links {
      if link.needed == first or found.has(link.needed) { found.add(link.course) }
    }

    if found.size == before { return found.keys() }
  }
}

// The course, and the corequisites that are planned for it, directly or not.
fn LinkedDraft.with_linked_corequisites(self, course: CourseId) -> Set<CourseId> {
  graph.reachable([course], id => {
    @links.filter(link => link.is_corequisite and link.course == id).map(link => link.needed)
  })
}
