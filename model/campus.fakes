// Lets a test see the plans behind a run, which its result doesn't keep.

import ./choose { Choice }

// A student as they came to register, the seats that they found, and what they chose.
pub data Turn { student: Student, seats: Seats, choice: Choice }

// Each student's turns, in the order of `run`'s result.
pub fn watch_run(catalog: Catalog, input: Scenario) -> List<List<Turn>> {
  var students = admit(catalog, input), turns = List.filled(students.size, List<Turn>())
  var term = students.map(student => student.first_term).min() else return turns
  while not students.all(student => student.has_left()) {
    var seats = Seats(catalog, term % catalog.seasons.size)
    for at in registration_order(catalog, students, term) {
      turn = next_turn(catalog, students[at], seats)
      seats.occupy(turn.choice.timetable.sections)
      turns[at].push(turn)
    }

    hold_term(catalog, edit students, term)
    term += 1
  }

  // What was watched has to be what really happens.
  expect turns.map(own => own.map(turn => turn.choice.timetable.sections))
    == run(catalog, input).map(student => student.transcript.terms.map(it => it.sections))
  turns
}

fn next_turn(catalog: Catalog, before: Student, seats: Seats) -> Turn {
  var student = before
  if student.transcript.terms.is_empty() { student.plan = outlook(catalog, student) }
  Turn { choice: choose_classes(catalog, student, seats), student, seats }
}
