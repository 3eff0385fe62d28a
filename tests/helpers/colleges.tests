// Makes up small, crowded colleges.

import random { Rng }
import ./reach { can_all_be_taken }
import /model/scenario {
  Cohort, Course, Degree, MajorChange, Meeting, Requirement, Scenario, Section,
}

pub fn random_college(seed: u64) -> Scenario {
  var rng = random.new(seed)
  var seasons: List<Text> = ["fall", "spring", "summer"]
  seasons.truncate(rng.between(1, 3))
  names = List.filled_by(rng.between(2, 12), at => "C{at}")

  var courses = List<Course>()
  for at, name in names {
    courses.push(random_course(edit rng, name, names[..at], seasons))
  }

  courses[0].credits = 3

  // Any other course is a fair alternative, even one that leads back to this one.
  for edit course in courses {
    for edit group in course.prerequisites {
      if rng.chance(0.2) { group.push(pick(edit rng, names)) }
    }
  }

  rng.shuffle(edit courses)

  var degrees = List<Degree>()
  for (major, year) in [("art", 2027), ("art", 2020), ("law", 2026), ("law", 2028)] {
    degrees.push(random_degree(edit rng, major, u16(year), courses))
  }

  var cohorts = List<Cohort>()
  for at in 0..rng.between(1, 4) {
    cohorts.push(Cohort {
      name: "cohort {at}",
      size: u32(rng.between(1, 8)),
      major: pick(edit rng, ["art", "law"]),
      year: u16(rng.between(2026, 2028)),
      season: pick(edit rng, seasons),
      max_credits: u16(rng.between(3, 12)),
      planned_terms: u16(rng.between(1, 5)),
      max_terms: u16(rng.between(5, 14)),
      priority: i32(rng.between(-1, 1)),
    })
  }

  Scenario { seasons, courses, degrees, cohorts, seed }
}

// The same college, where some students change major.
pub fn with_major_changes(input: Scenario) -> Scenario {
  major_changes: List<MajorChange> = [
    MajorChange { from: "art", to: "law", rate: 0.3, only_after_failing: true },
    MajorChange { from: "law", to: "art", rate: 0.1, within_terms: 4 },
  ]

  Scenario { ..input, major_changes }
}

// The same college, where students have more ways to graduate, and more often have to replace one.
pub fn with_more_choice(input: Scenario) -> Scenario {
  var rng = random.stream(input.seed, 1), changed = copy input
  for edit course in changed.courses {
    if rng.chance(0.6) { course.prerequisites.clear() }
  }

  for edit degree in changed.degrees {
    degree.total_credits /= 2
    for edit requirement in degree.requirements {
      listed = rng.sample(input.courses, rng.between(3, 8))
      credits = listed.sum(course => Int(course.credits))
      requirement = Requirement {
        courses: listed.map(course => course.id),
        min_courses: u32(rng.between(0, 1)),
        min_credits: u32(rng.between(0, credits * 2 / 3)),
      }
    }
  }

  changed
}

// The same college, where most prerequisites have another choice, which may lead round in a circle.
pub fn with_more_circles(college: Scenario) -> Scenario {
  var rng = random.stream(college.seed, 3), input = copy college
  for edit course in input.courses {
    for edit group in course.prerequisites {
      if rng.chance(0.7) {
        group.push(college.courses[rng.below(college.courses.size)].id)
      }
    }
  }

  input
}

// The same college, where each degree has a compulsory core, and choices among the other courses.
// Most courses have one prerequisite, which may or may not be in the core.
pub fn with_core(college: Scenario) -> Scenario {
  var rng = random.stream(college.seed, 5), input = copy college
  names = college.courses.map(course => course.id)
  for at, edit course in input.courses {
    course.prerequisites.clear()
    if at == 0 or rng.chance(0.2) { continue }
    for _ in 0..if rng.chance(0.8) { 1 } else { 2 } {
      course.prerequisites.push(rng.sample(names[..at], if rng.chance(0.75) { 1 } else { 2 }))
    }
  }

  for edit degree in input.degrees {
    degree.total_credits /= 4
    degree.requirements = [Requirement { courses: rng.sample(names, rng.between(1, 3)) }]
    for _ in 0..rng.between(1, 2) {
      courses = rng.sample(names[names.size / 2..], rng.between(2, 4))
      min_courses = u32(rng.between(1, max(1, courses.size / 2)))
      degree.requirements.push(Requirement { courses, min_courses })
    }
  }

  input
}

// The same college, where each degree requires about half of the courses, so that students often
// plan several that would meet one prerequisite.
pub fn with_long_core(college: Scenario) -> Scenario {
  var rng = random.stream(college.seed, 9), input = copy college
  names = college.courses.map(course => course.id)
  for edit degree in input.degrees {
    degree.requirements.push(Requirement { courses: rng.sample(names, names.size / 2 + 1) })
  }

  input
}

// The same college, where each degree also needs one of two new courses. One has many prerequisites
// side by side, and the other has a chain, so either may be the quicker.
pub fn with_wide_route(college: Scenario) -> Scenario {
  var rng = random.stream(college.seed, 6), input = copy college
  wide = List.filled_by(rng.between(2, 6), at => "W{at}")
  deep = List.filled_by(rng.between(1, 3), at => "D{at}")
  var added = wide.map(id => random_course(edit rng, id, [], college.seasons))
  var last = pick(edit rng, college.courses.map(course => course.id))
  for id in deep + ["Deep"] {
    added.push(Course {
      ..random_course(edit rng, id, [], college.seasons),
      prerequisites: [[last]],
    })

    last = id
  }

  prerequisites = wide.map(id => List.filled(1, id))
  added.push(Course { ..random_course(edit rng, "Wide", [], college.seasons), prerequisites })
  input.courses += added
  for edit degree in input.degrees {
    degree.total_credits = 0
    degree.requirements.push(Requirement { courses: ["Wide", "Deep"], min_courses: 1 })
  }

  input
}

// The same college, where each course has up to three sections a season, all in these few hours of
// a Monday. Some run over into the next hour.
pub fn with_busy_day(college: Scenario, hours: Int) -> Scenario {
  var rng = random.stream(college.seed, 4), input = copy college
  for edit course in input.courses {
    course.sections.clear()
    for season in college.seasons {
      for at in 0..rng.between(1, 3) {
        hour = 10 + rng.below(hours)
        end = if rng.chance(0.1) { "{hour + 1}:15" } else { "{hour}:50" }
        meetings: List<Meeting> = [Meeting { days: [:mon], start: "{hour}:00", end }]
        capacity = u32(rng.below(9))
        course.sections.push(Section { id: "{season} {at}", season, capacity, meetings })
      }
    }
  }

  input
}

// The same college with one more group of corequisites. Often they list their course in return.
pub fn with_one_more_group(college: Scenario, edit rng: Rng) -> Scenario {
  var input = copy college
  at = rng.below(input.courses.size)
  name = college.courses[at].id
  others = college.courses.map(course => course.id).filter(id => id != name)
  group = rng.sample(others, if rng.chance(0.6) { 1 } else { rng.between(2, 3) })
  input.courses[at].corequisites.push(group)
  if rng.chance(0.5) { return input }

  for edit course in input.courses {
    if group.has(course.id) and rng.chance(0.8) { course.corequisites.push([name]) }
  }

  input
}

// The same college, where some courses have corequisites.
pub fn with_corequisites(college: Scenario) -> Scenario {
  var rng = random.stream(college.seed, 7), input = copy college
  for _ in 0..rng.between(1, college.courses.size * 2 / 3 + 1) {
    next = with_one_more_group(input, edit rng)
    if can_all_be_taken(next) { input = next }
  }

  input
}

// The same college, where many sections have a minimum.
pub fn with_minimums(college: Scenario) -> Scenario {
  var rng = random.stream(college.seed, 8), input = copy college
  for edit course in input.courses {
    for edit section in course.sections {
      if rng.chance(0.5) {
        section.min_enrollment = min(section.capacity, u32(rng.between(1, 5)))
      }
    }
  }

  input
}

fn pick(edit rng: Rng, names: [Text]) -> Text { names[rng.below(names.size)] }

fn random_course(edit rng: Rng, id: Str, earlier: [Text], seasons: [Text]) -> Course {
  var course = Course { id, credits: u16(rng.below(5)), pass_rate: min(1.0, 0.5 + rng.float()) }
  for _ in 0..min(earlier.size, rng.below(3)) {
    course.prerequisites.push(rng.sample(earlier, rng.between(1, 2)))
  }

  for at in 0..if rng.chance(0.05) { 0 } else { rng.between(1, 4) } {
    var section = Section {
      id: "{at}",
      season: pick(edit rng, seasons),
      capacity: u32(rng.below(7)),
    }

    for _ in 0..rng.below(3) {
      hour = rng.between(10, 12)
      section.meetings.push(Meeting {
        days: rng.sample([scenario.Day.mon, :tue, :sun], rng.between(1, 2)),
        start: "{hour}:00",
        end: "{hour + 1}:{pick(edit rng, ["00", "01"])}",
      })
    }

    course.sections.push(section)
  }

  course
}

fn random_degree(edit rng: Rng, major: Str, catalog_year: u16, courses: [Course]) -> Degree {
  total_credits = u32(rng.below(courses.sum(course => Int(course.credits)) + 1))
  var degree = Degree { major, catalog_year, total_credits }
  for _ in 0..rng.between(1, 3) {
    listed = rng.sample(courses, rng.between(1, 5))
    credits = listed.sum(course => Int(course.credits))
    degree.requirements.push(Requirement {
      courses: listed.map(course => course.id),
      min_courses: u32(if rng.chance(0.5) { 0 } else { rng.between(1, listed.size) }),
      min_credits: u32(if rng.chance(0.6) { 0 } else { rng.between(0, credits) }),
    })
  }

  degree
}

// The same college, where every course is always open and nobody fails.
pub fn with_nothing_in_the_way(college: Scenario) -> Scenario {
  var input = copy college
  for edit course in input.courses {
    course.pass_rate = 1.0
    course.sections = input.seasons.map(season => Section { id: season, season, capacity: 99 })
  }

  for edit cohort in input.cohorts {
    cohort.max_credits = max(cohort.max_credits, 4)
    cohort.max_terms = 12
  }

  input
}

// The test runs once with each kind of college below.
pub fn any_college(seed: u64) -> Scenario {
  if each(false, true) { college_with_minimums(seed) } else { college_without_minimums(seed) }
}

pub fn college_with_minimums(seed: u64) -> Scenario {
  input = with_major_changes(with_more_choice(random_college(seed)))
  with_minimums(
    if each(false, true) { with_corequisites(with_busy_day(input, hours: 8)) } else { input }
  )
}

pub fn college_without_minimums(seed: u64) -> Scenario {
  if each(false, true) { college_with_corequisites(seed) } else { plain_college(seed) }
}

pub fn college_with_corequisites(seed: u64) -> Scenario {
  input = random_college(seed)
  with_corequisites(
    each(
      input,
      with_major_changes(with_more_choice(input)),
      with_busy_day(with_more_choice(input), hours: 4),
    )
  )
}

// One that has no corequisites.
pub fn plain_college(seed: u64) -> Scenario {
  input = random_college(seed)
  each(
    input,
    with_major_changes(input),
    with_major_changes(with_more_choice(input)),
    with_major_changes(with_more_circles(input)),
    with_busy_day(with_more_choice(input), hours: 4),
    with_core(input),
  )
}
