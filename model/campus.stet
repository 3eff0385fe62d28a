// Runs every student through every term.

import ./cancel { Registration, are_valid, cancel_small_classes, enrollment, has_seat }
import ./catalog { Catalog, CourseId }
import ./choose { Choice, choose_classes }
import ./delays { TermOutcome }
import ./load { Invalid, Names }
import ./luck { Luck }
import ./obstacle { Obstacle }
import ./plan { is_just_enough, outlook }
import ./scenario { Cohort, Scenario }
import ./student { Student }
import ./timetable { Seats, seats_offered }
import ./transcript { Term, Transcript }

spec fn is_in_order(catalog: Catalog, student: Student) -> Bool {
  student.transcript.follows_rules(catalog)
    and entered_with_cohort(catalog, student)
    and keeps_to_credit_limit(catalog, student)
    and takes_no_spare_course(catalog, student.cohort.max_credits, student.transcript.terms)
    and has_plan(catalog, student)
    and student.transcript.terms.size <= student.cohort.max_terms
    and (not student.has_left() or is_explained(student))
}

// Whether the student's record starts in their cohort's year, season and major.
spec fn entered_with_cohort(catalog: Catalog, student: Student) -> Bool {
  season = student.first_term - student.cohort.year * catalog.seasons.size
  degree = catalog.degrees.get(student.transcript.first_degree()) else return false
  student.transcript.catalog_year == student.cohort.year
    and catalog.seasons.get(season) == student.cohort.season
    and catalog.majors.get(degree.major) == student.cohort.major
}

spec fn keeps_to_credit_limit(catalog: Catalog, student: Student) -> Bool {
  every term in student.transcript.terms {
    catalog.section_credit_sum(term.sections) <= student.cohort.max_credits
  }
}

// Whether each term's classes were part of a plan that was just enough for the degree of the time.
spec fn takes_no_spare_course(catalog: Catalog, max_credits: Int, terms: [Term]) -> Bool {
  every at, term in terms { is_planned(catalog, max_credits, terms[..at], term) }
}

spec fn is_planned(catalog: Catalog, max_credits: Int, past: [Term], term: Term) -> Bool {
  any planned: List<CourseId> {
    is_just_enough(catalog, term.degree, max_credits, past, planned)
      and catalog.are_classes_of(term.sections, planned)
  }
}

// A student has a plan from their first term until they graduate.
spec fn has_plan(catalog: Catalog, student: Student) -> Bool {
  student.transcript.terms.is_empty()
    or student.transcript.is_graduated
    or student.plan.suits(catalog, student)
}

// This doesn't use `has_left`, so that a slip there can't change what's claimed.
spec fn stayed_to_the_end(student: Student) -> Bool {
  student.transcript.is_graduated or student.transcript.terms.size == student.cohort.max_terms
}

// Each cohort, once for each of its students.
spec fn roll(cohorts: [Cohort]) -> [Cohort] {
  cohorts.flat_map(cohort => range_list(0, cohort.size).map(_ => cohort))
}

spec fn cohorts_of(students: [Student]) -> [Cohort] { students.map(student => student.cohort) }

// Whether each term that the student attended beyond their planned ones has one obstacle.
spec fn is_explained(student: Student) -> Bool {
  terms = student.transcript.terms.size
  student.delays.extra_terms.size == max(0, terms - student.cohort.planned_terms)
}

spec fn class_size(students: [Student], term: Int, section: Int) -> Int {
  students.count(student => student.sits_in(term, section))
}

// Whether every class of that term has a seat for each of its students.
spec fn has_seats_for_all(catalog: Catalog, students: [Student], term: Int) -> Bool {
  catalog.seasons.size > 0 and every section in 0..catalog.sections.size {
    class_size(students, term, section)
      <= seats_offered(catalog, term % catalog.seasons.size, section)
  }
}

// Whether every class of that term has at least its minimum of students, or else none at all.
spec fn has_no_small_class(catalog: Catalog, students: [Student], term: Int) -> Bool {
  every id, section in catalog.sections {
    class_size(students, term, id) == 0 or class_size(students, term, id) >= section.min_enrollment
  }
}

// Returns the scenario's students, cohort by cohort, once they have all graduated or left.
pub fn run(catalog: Catalog, input: Scenario) -> List<Student> {
  claim if succeeds { result.size == input.cohorts.sum(cohort => Int(cohort.size)) }
  claim if succeeds { cohorts_of(result) == roll(input.cohorts) }
  claim if succeeds {
    every student in result {
      is_in_order(catalog, student) and stayed_to_the_end(student) and is_explained(student)
    }
  }

  claim if succeeds and not result.is_empty() {
    every term: Int { has_seats_for_all(catalog, result, term) }
  }

  claim if succeeds {
    every term: Int { has_no_small_class(catalog, result, term) }
  }

  var students = admit(catalog, input)
  var term = students.map(student => student.first_term).min() else return students
  while not students.all(student => student.has_left()) {
    // Nobody has attended this term yet, so all of its seats are free.
    invariant every student in students {
      is_in_order(catalog, student) and is_before(student, term)
    }

    hold_term(catalog, edit students, term)
    term += 1
  }

  students
}

fn admit(catalog: Catalog, input: Scenario) -> List<Student> {
  claim if succeeds { result.size == input.cohorts.sum(cohort => Int(cohort.size)) }
  claim if succeeds { cohorts_of(result) == roll(input.cohorts) }
  claim if succeeds {
    every student in result {
      is_in_order(catalog, student) and student.transcript.terms.is_empty()
    }
  }

  claim if succeeds { catalog.seasons.size > 0 }

  if catalog.seasons.is_empty() { fail Invalid { place: "seasons", reason: "there are none" } }
  seasons = Names.of("season", catalog.seasons)
  majors = Names.of("major", catalog.majors)
  _ = Names.of("cohort", input.cohorts.map(cohort => cohort.name))

  var students = List<Student>()
  for at, cohort in input.cohorts {
    invariant cohorts_of(students) == roll(input.cohorts[..at])

    place = "cohort {cohort.name}"
    if cohort.max_terms < cohort.planned_terms {
      fail Invalid { place, reason: "max_terms is less than planned_terms" }
    }

    first_term = Int(cohort.year) * catalog.seasons.size + seasons.find(cohort.season, place)
    transcript = Transcript.start(catalog, majors.find(cohort.major, place), cohort.year)
      else fail Invalid { place, reason: "{cohort.major} has no catalog for {cohort.year}" }

    shared_cohort = Frozen.of(cohort)
    for number in 0..Int(cohort.size) {
      invariant cohorts_of(students)
        == roll(input.cohorts[..at]) + range_list(0, number).map(_ => cohort)
      invariant every student in students {
        is_in_order(catalog, student) and student.transcript.terms.is_empty()
      }

      luck = Luck(input.seed, cohort.name, number)
      students.push(Student { cohort: shared_cohort, first_term, transcript, luck })
    }
  }

  students
}

// Whether the student has attended nothing from that term on.
spec fn is_before(student: Student, term: Int) -> Bool {
  terms = student.transcript.terms
  terms.is_empty() or student.first_term + terms.size <= term
}

fn hold_term(catalog: Catalog, edit students: List<Student>, term: Int) {
  proved require every student in students {
    is_in_order(catalog, student) and is_before(student, term)
  }

  claim every student in students {
    is_in_order(catalog, student) and is_before(student, term + 1)
  }

  claim students.size == old students.size
  claim cohorts_of(students) == cohorts_of(old students)
  claim has_seats_for_all(catalog, students, term) and has_no_small_class(catalog, students, term)
  claim every other: Int, section: Int {
    other == term
      or class_size(students, other, section) == class_size(old students, other, section)
  }

  var registrations = hold_registration(catalog, edit students, term)
  cancel_small_classes(catalog, students, edit registrations)
  spec registered = students
  for at, registration in registrations {
    invariant every i in at..students.size { identical(students[i], registered[i]) }
    invariant every section: Int {
      class_size(students, term, section) == enrollment(registrations[..at], section)
    }

    if registration is some(own) { attend(catalog, edit students[at], own, term) }
  }
}

// Returns what each student registered for, or none if they aren't on campus this term.
fn hold_registration(
  catalog: Catalog,
  edit students: List<Student>,
  term: Int,
) -> List<Registration?> {
  proved require every student in students {
    is_in_order(catalog, student) and is_before(student, term)
  }

  claim every student in students { is_in_order(catalog, student) and is_before(student, term) }
  claim cohorts_of(students) == cohorts_of(old students)
  claim every other: Int, section: Int {
    class_size(students, other, section) == class_size(old students, other, section)
  }

  claim are_valid(catalog, students, result)
  claim every at, it in result { it is none or students[at].registers_in(term) }
  claim catalog.seasons.size > 0 and every section in 0..catalog.sections.size {
    enrollment(result, section) <= seats_offered(catalog, term % catalog.seasons.size, section)
  }

  var seats = Seats(catalog, term % catalog.seasons.size)
  var registrations: List<Registration?> = List.filled(students.size, none)
  for at in registration_order(catalog, students, term) {
    invariant every student in students {
      is_in_order(catalog, student) and is_before(student, term)
    }

    invariant are_valid(catalog, students, registrations)

    // Each seat that a student has registered for has been taken out of `seats`.
    invariant every section, left in seats.left {
      enrollment(registrations, section) + left
        <= seats_offered(catalog, term % catalog.seasons.size, section)
    }

    if not students[at].registers_in(term) { continue }
    choice = register(catalog, edit students[at], edit seats)
    registrations[at] = Registration { classes: choice.timetable, choice }
  }

  registrations
}

// The positions of the students who register this term: by priority, then by most credits, and then
// by lottery.
fn registration_order(catalog: Catalog, students: [Student], term: Int) -> List<Size> {
  proved require every student in students { is_in_order(catalog, student) }

  var queue = List<(Int, Int, u64, Size)>()
  for at, student in students {
    if not student.registers_in(term) { continue }
    credits = student.transcript.credits(catalog)
    queue.push((-Int(student.cohort.priority), -credits, student.luck.lottery_number(term), at))
  }

  queue.sort()
  queue.map(place => place.3)
}

fn register(catalog: Catalog, edit student: Student, edit seats: Seats) -> Choice {
  proved require is_in_order(catalog, student) and not student.has_left()
  claim is_in_order(catalog, student)
  claim student.cohort == (old student).cohort and student.first_term == (old student).first_term
  claim identical(student.transcript, (old student).transcript)
  claim Registration { choice: result, classes: result.timetable }.is_valid(catalog, student)
  claim seats.left.size == (old seats).left.size
  claim every section, left in seats.left {
    left + Int(result.timetable.sections.has(section)) <= (old seats).left[section]
  }

  if student.transcript.terms.is_empty() {
    student.plan = outlook(catalog, student)
    student.delays.start(student.cohort, student.plan)
  }

  choice = choose_classes(catalog, student, seats)
  seats.occupy(choice.timetable.sections)

  // One obstacle may have kept out several courses that go together.
  var obstacles = List<Obstacle>()
  for _, refusal in choice.refusals {
    if refusal.obstacle is not :credit_limit { obstacles.push_unique(refusal.obstacle) }
  }

  student.turned_away_by.append(obstacles)
  choice
}

// Plays out the rest of a student's term, once everyone has registered.
fn attend(catalog: Catalog, edit student: Student, registration: Registration, term: Int) {
  proved require is_in_order(catalog, student) and student.registers_in(term)
  proved require registration.is_valid(catalog, student)
  claim is_in_order(catalog, student) and is_before(student, term + 1)
  claim student.cohort == (old student).cohort
  claim every section: Int {
    student.sits_in(term, section) == has_seat(registration, section)
  }

  claim every other: Int, section: Int {
    other == term or student.sits_in(other, section) == (old student).sits_in(other, section)
  }

  choice = registration.choice
  courses = registration.classes.courses(catalog)
  passed = courses.filter(id => student.luck.passes(catalog.courses[id], student.times_failed(id)))
  student.failures.extend(courses.filter(id => not passed.has(id)))
  student.cancellations.extend(registration.cancellations(catalog))
  student.lost_seats.extend(registration.lost_sections().map(id => (term, id)))
  degree = student.transcript.degree
  has_failed = passed.size < courses.size
  new_major = student.wanted_major(catalog, has_failed)
  student.transcript.add_term(catalog, registration.classes.sections, passed, new_major)

  old_plan = student.plan
  if not student.transcript.is_graduated {
    has_changed_major = student.transcript.degree != degree
    had_setback = has_failed or has_changed_major or not registration.lost.is_empty()
    student.plan = choice.plan.after_term(catalog, student, had_setback)
  }

  outcome = TermOutcome.of(catalog, student, registration, old_plan)
  student.delays.update(student.cohort, outcome)
}
