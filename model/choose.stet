// One student's turn at registration.

import ./catalog { Catalog, CourseId }
import ./obstacle { Obstacle }
import ./plan { Plan, Step }
import ./student { Student }
import ./timetable { Seats, Timetable }

pub data Refusal { step: Step, obstacle: Obstacle }

pub data Choice {
  timetable: Timetable,
  plan: Plan,
  // Why the student didn't get each of the other courses that they tried for.
  refusals: Map<CourseId, Refusal>,
  // The credits that the student would still have had room for.
  room: Int,
}

// The student goes down their plan and takes what they can. If a course is refused, they plan
// again, since another elective may do instead.
pub fn choose_classes(catalog: Catalog, student: Student, seats: Seats) -> Choice {
  proved require student.transcript.follows_rules(catalog)
  claim result.timetable.can_be_booked(catalog, student.transcript.terms, seats)

  var timetable = Timetable(), refusals = Map<CourseId, Refusal>()
  var room = Int(student.cohort.max_credits)
  loop {
    enrolled = timetable.courses(catalog)
    plan = Plan(catalog, student, enrolled, id => {
      // They start with the plan that they had, so that every change to it has a refusal behind it.
      if refusals.is_empty() { return false }
      course = catalog.courses[id]
      course.credits > room or refusals.has(id) or course.sections.all(it => seats.left[it] == 0)
    })

    refused_before = refusals.size
    for step in plan.steps {
      id = step.course
      if enrolled.has(id) or refusals.has(id) { continue }
      if not student.transcript.is_eligible(catalog, id) { continue }

      credits = catalog.courses[id].credits
      if credits > room {
        refusals[id] = Refusal { step, obstacle: :credit_limit }
      } else if timetable.add(catalog, student.transcript, seats, id) is some(obstacle) {
        refusals[id] = Refusal { step, obstacle }
      } else {
        room -= credits
      }
    }

    if room == 0 or refusals.size == refused_before {
      return Choice { timetable, plan, refusals, room }
    }
  }
}
