// Lets a test see the plans behind a run, which its result doesn't keep.

import ./choose { Choice }

// A student as they came to register, the seats that they found, what they chose, and which of
// those courses they then lost.
pub data Turn {
  student: Student,
  seats: Seats,
  choice: Choice,
  lost: Map<CourseId, Obstacle> = Map(),
}

fn Turn.attended(self, catalog: Catalog) -> List<Size> {
  @choice.timetable.sections.filter(id => not @lost.has(catalog.sections[id].course))
}

// Each student's turns, in the order of `run`'s result.
pub fn watch_run(catalog: Catalog, input: Scenario) -> List<List<Turn>> {
  var students = admit(catalog, input), turns = List.filled(students.size, List<Turn>())
  var term = students.map(student => student.first_term).min() else return turns
  while not students.all(student => student.has_left()) {
    var seats = Seats(catalog, term % catalog.seasons.size)
    var registrations: List<Registration?> = List.filled(students.size, none)
    for at in registration_order(catalog, students, term) {
      turns[at].push(next_turn(catalog, students[at], seats))
      choice = register(catalog, edit students[at], edit seats)
      registrations[at] = Registration { classes: choice.timetable, choice }
    }

    cancel_small_classes(catalog, students, edit registrations)
    for at, registration in registrations {
      own = registration else continue
      turns[at][students[at].transcript.terms.size].lost = own.lost
      attend(catalog, edit students[at], own, term)
    }

    term += 1
  }

  // What was watched has to be what really happens.
  expect turns.map(own => own.map(turn => turn.attended(catalog)))
    == run(catalog, input).map(student => student.transcript.terms.map(it => it.sections))
  turns
}

fn next_turn(catalog: Catalog, before: Student, seats: Seats) -> Turn {
  var student = before
  if student.transcript.terms.is_empty() { student.plan = outlook(catalog, student) }
  Turn { choice: choose_classes(catalog, student, seats), student, seats }
}
