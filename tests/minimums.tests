// Checks which classes are cancelled in random colleges, against a slow model that goes by names.

import ./helpers/colleges { college_with_minimums }
import ./helpers/reach { meets }
import ./helpers/records { course_named, passed_in_first, section_of }
import ./helpers/turns { as_registered }
import /curriculum { simulate_scenario }
import /model/campus { watch_run }
import /model/load
import /model/report { ClassRecord, StudentRecord }
import /model/scenario { Scenario }

// One student's place in one class. `at` is the position of the term among theirs.
type Seat { student: Size, at: Size, year: Int, class: ClassRecord }

fn seats_of(students: [StudentRecord]) -> List<Seat> {
  var seats = List<Seat>()
  for student, record in students {
    for at, term in record.terms {
      for class in term.classes { seats.push(Seat { student, at, year: term.year, class }) }
    }
  }

  seats
}

fn may_stay(input: Scenario, students: [StudentRecord], seats: [Seat], seat: Seat) -> Bool {
  size = seats.count(it => {
    it.year == seat.year
      and it.class.course == seat.class.course
      and it.class.section == seat.class.section
  })

  own = seats.filter(it => it.student == seat.student and it.at == seat.at)
  had = passed_in_first(students[seat.student], seat.at)
    .union(Set.of(own.map(it => it.class.course)))
  size >= section_of(input, seat.class).min_enrollment
    and meets(course_named(input, seat.class.course).corequisites, had)
}

test "a student loses a class just if it's too small, or they've lost its corequisite" (seed: u64) {
  input = college_with_minimums(seed)
  offered = load.read_catalog(input)
  students = simulate_scenario(input).students
  turns = watch_run(offered, input)
  var seats =
    seats_of(List.filled_by(students.size, at => as_registered(offered, students[at], turns[at])))

  loop {
    left = seats.filter(seat => may_stay(input, students, seats, seat))
    if left.size == seats.size { break }
    seats = left
  }

  expect seats_of(students) == seats
}

test "a minimum of one student changes nothing" (seed: u64) {
  var without = college_with_minimums(seed), with_one = copy without
  for at, edit course in without.courses {
    for place, edit section in course.sections {
      section.min_enrollment = 0
      with_one.courses[at].sections[place].min_enrollment = min(section.capacity, 1)
    }
  }

  expect simulate_scenario(with_one) == simulate_scenario(without)
}
