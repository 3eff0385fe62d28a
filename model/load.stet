// Checks a scenario's courses and degrees, and turns their names into positions.

import graph
import ./catalog {
  Catalog, Cluster, Course, CourseId, Degree, MajorChange, Meeting, Requirement, Section,
}
import ./route { in_order_of_taking }
import ./scenario { Scenario }

// A scenario that can't be simulated. `place` says which part of it is wrong.
pub data Invalid { place: Text, reason: Text }

pub Invalid is Shown {
  fn text(self) -> Text { "{@place}: {@reason}" }
}

// The positions of one kind of thing, by name.
pub type Names { kind: Text, positions: Map<Text, Size> }

pub spec fn Names.are_from(self, names: [Text]) -> Bool {
  every name, position in @positions { position < names.size and names[position] == name }
}

pub fn Names.of(kind: Str, names: [Text]) -> Names {
  claim if succeeds { result.are_from(names) }

  var positions = Map<Text, Size>()
  for position, name in names {
    if positions.has(name) {
      fail Invalid { place: "{kind} {name}", reason: "is listed twice" }
    }

    positions[name] = position
  }

  Names { kind, positions }
}

pub fn Names.find(self, name: Str, place: Str) -> Size {
  @positions.get(name) else fail Invalid { place, reason: "there is no {@kind} {name}" }
}

// Every course is checked, but one of no use is left out, so that it can't change a run.
pub fn read_catalog(input: Scenario) -> Catalog {
  whole = read_whole_catalog(input)
  useful = useful_courses(input)
  if useful.size == input.courses.size { return whole }

  read_whole_catalog(Scenario { ..input, courses: input.courses.filter(it => useful.has(it.id)) })
}

// The courses that count toward some degree, and the prerequisites and corequisites that they lead
// to. The scenario's names have been checked.
fn useful_courses(input: Scenario) -> Set<Text> {
  var counted = input.degrees.flat_map(degree => degree.requirements.flat_map(it => it.courses))
  if input.degrees.any(degree => degree.total_credits > 0) {
    counted += input.courses.filter(course => course.credits > 0).map(course => course.id)
  }

  groups = Map.of(input.courses, course => (course.id, course.prerequisites + course.corequisites))
  graph.reachable(counted, name => groups[name].flat_map(group => group))
}

// The order of these steps decides which fault is reported, if a scenario has several.
fn read_whole_catalog(input: Scenario) -> Catalog {
  seasons = Names.of("season", input.seasons)
  var sections = List<Section>()
  var courses = read_courses(input.courses, seasons, edit sections)
  mark_corequisites(edit courses)
  clusters = form_clusters(edit courses)

  majors = Set.of(input.degrees.map(degree => degree.major)).keys()
  major_names = Names.of("major", majors)
  degrees = read_degrees(input.degrees, courses, major_names)
  major_changes = input.major_changes.map(change => read_major_change(change, major_names))
  circles_start = first_in_circle(courses) else courses.size
  offered = Catalog {
    seasons: input.seasons,
    majors,
    courses,
    sections,
    degrees,
    major_changes,
    circles_start,
    clusters,
  }

  refuse_dead_ends(offered)
  offered
}

// In the result, each course comes after enough others to meet its prerequisites. Their classes are
// added to `sections`.
fn read_courses(
  listed: [scenario.Course],
  seasons: Names,
  edit sections: List<Section>,
) -> List<Course> {
  names = Names.of("course", listed.map(course => course.id))
  prerequisites = listed.map(course => read_prerequisites(course, names))
  corequisites = listed.map(course => read_corequisites(course, names))

  order = prerequisites_first(listed, prerequisites, corequisites)
  var ids: List<CourseId> = List.filled(listed.size, 0)
  for id, at in order { ids[at] = id }

  var courses = List<Course>()
  for id, at in order {
    course = listed[at]
    first = sections.size
    sections.append(read_sections(course, id, seasons))
    courses.push(Course {
      name: course.id,
      credits: course.credits,
      prerequisites: renumbered(prerequisites[at], ids),
      corequisites: renumbered(corequisites[at], ids),
      pass_rate: course.pass_rate,
      sections: List.filled_by(course.sections.size, number => first + number),
    })
  }

  courses
}

// Courses by their positions in the scenario's list. A student needs one of each group.
type Groups = List<List<Size>>

fn renumbered(groups: Groups, ids: [CourseId]) -> List<List<CourseId>> {
  groups.map(group => group.map(at => ids[at]))
}

fn read_prerequisites(course: scenario.Course, names: Names) -> Groups {
  place = "course {course.id}"
  if course.prerequisites.any(group => group.is_empty()) {
    fail Invalid { place, reason: "has an empty group of prerequisites" }
  }

  course.prerequisites.map(group => group.map(name => names.find(name, place)))
}

fn read_corequisites(course: scenario.Course, names: Names) -> Groups {
  place = "course {course.id}"
  course.corequisites.map(group => {
    if group.is_empty() {
      fail Invalid { place, reason: "has an empty group of corequisites" }
    }

    if group.has(course.id) {
      fail Invalid { place, reason: "lists itself as a corequisite" }
    }

    Set.of(group.map(name => names.find(name, place))).keys()
  })
}

// Puts each course after all that it names as prerequisites or corequisites. Where those form a
// circle, as when either of two courses can lead to the other, one of them goes first. Returns
// their positions in the list.
fn prerequisites_first(
  courses: [scenario.Course],
  prerequisites: [Groups],
  corequisites: [Groups],
) -> List<Size> {
  named =
    List.filled_by(courses.size, at => (prerequisites[at] + corequisites[at]).flat_map(ids => ids))

  var ordered = List<Size>(), is_placed = List.filled(courses.size, false)
  var waiting = List.filled_by(courses.size, at => at)
  while waiting.first() is some(first) {
    decreases waiting.size

    next = waiting.find_where(at => named[at].all(id => is_placed[id]))
      else waiting.find_where(at => prerequisites[at].all(group => group.all(id => is_placed[id])))
      else waiting.find_where(at => prerequisites[at].all(group => group.any(id => is_placed[id])))
      else fail Invalid {
        place: "course {courses[first].id}",
        reason: "can never be taken, since its prerequisites lead to a circle",
      }

    at = waiting.remove(next)
    is_placed[at] = true
    ordered.push(at)
  }

  ordered
}

fn mark_corequisites(edit courses: List<Course>) {
  for id in courses.flat_map(course => course.corequisites.flat_map(group => group)) {
    courses[id].is_corequisite = true
  }
}

// Finds the clusters, and tells each of their courses which it's in.
fn form_clusters(edit courses: List<Course>) -> List<Cluster> {
  var edges = List<(CourseId, CourseId)>()
  for id, course in courses {
    for option in course.corequisites.flat_map(group => group) { edges.push((id, option)) }
  }

  components = graph.strongly_connected_components(edges.map(edge => edge.0), edges)
  clusters = components.filter(ids => ids.size > 1).map(ids => {
    has_choice = ids.any(id => courses[id].corequisites.any(group => group.size > 1))
    Cluster { courses: ids.sorted(), has_choice }
  })

  for at, cluster in clusters {
    for id in cluster.courses { courses[id].cluster = at }
  }

  clusters
}

// Prerequisites that can be met by themselves may still form a circle with corequisites.
fn refuse_dead_ends(offered: Catalog) fails Invalid {
  count = offered.courses.size
  taken = in_order_of_taking(offered, List.filled(count, false), List.filled_by(count, id => id))
  for id, course in offered.courses {
    if taken.has(id) { continue }
    fail Invalid {
      place: "course {course.name}",
      reason: "can never be taken, since its corequisites and prerequisites lead to a circle",
    }
  }
}

// The first course that names itself, or a later one, as a prerequisite or a corequisite.
fn first_in_circle(courses: [Course]) -> CourseId? {
  for id, course in courses {
    groups = course.prerequisites + course.corequisites
    if groups.any(group => group.any(option => option >= id)) { return id }
  }

  none
}

fn read_sections(course: scenario.Course, id: CourseId, seasons: Names) -> List<Section> {
  _ = Names.of("{course.id} section", course.sections.map(section => section.id))
  course.sections.map(section => {
    place = "{course.id} section {section.id}"
    if section.min_enrollment > section.capacity {
      fail Invalid { place, reason: "min_enrollment is more than capacity" }
    }

    Section {
      name: section.id,
      course: id,
      season: seasons.find(section.season, place),
      capacity: section.capacity,
      min_enrollment: section.min_enrollment,
      meetings: section.meetings.flat_map(meeting => read_meeting(meeting, place)),
    }
  })
}

const minutes_per_day = 24 * 60

fn read_meeting(meeting: scenario.Meeting, place: Str) -> List<Meeting> {
  start = read_time(meeting.start, place)
  end = read_time(meeting.end, place)
  if end <= start {
    fail Invalid { place, reason: "a meeting has to end after it starts" }
  }

  if meeting.days.is_empty() { fail Invalid { place, reason: "a meeting needs a day" } }

  meeting.days.map(day => {
    midnight = Int(day) * minutes_per_day
    Meeting { start: midnight + start, end: midnight + end }
  })
}

fn read_time(text: Str, place: Str) -> Int {
  parse_time(text) else fail Invalid { place, reason: "\"{text}\" isn't a time such as 13:30" }
}

// Returns the minutes since midnight, up to 24:00.
fn parse_time(text: Str) -> Int? {
  (before, rest) = text.cut(':')
  after = try rest
  if before.size > 2 or after.size != 2 { return none }
  hours = Int(try before.to_u64())
  minutes = Int(try after.to_u64())
  total = hours * 60 + minutes
  if minutes < 60 and total <= minutes_per_day { total } else { none }
}

fn read_degrees(degrees: [scenario.Degree], courses: [Course], majors: Names) -> List<Degree> {
  _ = Names.of("degree", degrees.map(degree => "{degree.major} {degree.catalog_year}"))
  course_names = Names.of("course", courses.map(course => course.name))
  degrees.map(degree => {
    place = "degree {degree.major} {degree.catalog_year}"
    Degree {
      major: majors.find(degree.major, place),
      year: degree.catalog_year,
      requirements: read_requirements(degree, courses, course_names, place),
    }
  })
}

// The degree's total becomes one more requirement, which any course counts toward.
fn read_requirements(
  degree: scenario.Degree,
  courses: [Course],
  names: Names,
  place: Str,
) -> List<Requirement> {
  var requirements = List<Requirement>()
  for at, requirement in degree.requirements {
    requirement_place = "{place}, requirement {at + 1}"
    requirements.push(read_requirement(requirement, courses, names, requirement_place))
  }

  if degree.total_credits > 0 {
    all = courses.map(course => course.name)
    total = scenario.Requirement { courses: all, min_credits: degree.total_credits }
    requirements.push(read_requirement(total, courses, names, place))
  }

  if requirements.is_empty() { fail Invalid { place, reason: "requires nothing" } }

  // Students plan in this order, so that a narrow choice can count toward a wide one.
  requirements.sort_by(requirement => requirement.courses.size)
  requirements
}

fn read_requirement(
  input: scenario.Requirement,
  courses: [Course],
  names: Names,
  place: Str,
) -> Requirement {
  var ids: List<CourseId> = input.courses.map(name => names.find(name, place))
  ids.sort()
  ids.dedup()

  credits = ids.sum(id => Int(courses[id].credits))
  if ids.is_empty() { fail Invalid { place, reason: "has no courses" } }
  if input.min_courses > ids.size {
    fail Invalid { place, reason: "needs {input.min_courses} courses, but has only {ids.size}" }
  }

  if input.min_credits > credits {
    fail Invalid { place, reason: "needs {input.min_credits} credits, but has only {credits}" }
  }

  needs_all = input.min_courses == 0 and input.min_credits == 0
  min_courses: Size = if needs_all { ids.size } else { input.min_courses }
  Requirement { courses: ids, min_courses, min_credits: input.min_credits }
}

fn read_major_change(change: scenario.MajorChange, majors: Names) -> MajorChange {
  place = "change from {change.from} to {change.to}"
  if change.from == change.to { fail Invalid { place, reason: "the majors are the same" } }
  MajorChange {
    from: majors.find(change.from, place),
    to: majors.find(change.to, place),
    rate: change.rate,
    only_after_failing: change.only_after_failing,
    within_terms: change.within_terms.map(terms => Int(terms)),
  }
}
