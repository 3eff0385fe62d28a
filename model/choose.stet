// One student's turn at registration.

import ./catalog { Catalog, CourseId }
import ./obstacle { Obstacle }
import ./plan { Plan, Step }
import ./student { Student }
import ./timetable { Seats, Timetable }

pub data Refusal { step: Step, obstacle: Obstacle }

pub data Choice {
  timetable: Timetable,
  plan: Plan,
  // Why the student didn't get each of the other courses that they tried for.
  refusals: Map<CourseId, Refusal>,
  // The credits that the student would still have had room for.
  room: Int,
}

// The student goes down their plan and takes what they can. If a course is refused, they plan
// again, since another elective may do instead, and give up any class that this makes spare.
pub fn choose_classes(catalog: Catalog, student: Student, seats: Seats) -> Choice {
  proved require student.transcript.follows_rules(catalog)
  claim result.timetable.can_be_booked(catalog, student.transcript.terms, seats)

  var timetable = Timetable(), refusals = Map<CourseId, Refusal>()
  var room = Int(student.cohort.max_credits)

  // A refusal can be lifted and a class taken back. These only grow, which is why the loop ends.
  var ever_refused = Set<CourseId>(), ever_dropped = Set<CourseId>()
  loop {
    changes_before = ever_refused.size + ever_dropped.size
    plan = Plan(catalog, student, timetable.courses(catalog), id => {
      // They start with the plan that they had, so that every change to it has a refusal behind it.
      if ever_refused.is_empty() { return false }
      course = catalog.courses[id]
      course.credits > room or refusals.has(id) or course.sections.all(it => seats.left[it] == 0)
    })

    for id in timetable.courses(catalog) {
      if plan.has(id) { continue }
      timetable.remove(catalog, id)
      room += catalog.courses[id].credits
      ever_dropped.add(id)
    }

    enrolled = timetable.courses(catalog)
    refusals.retain((id, refusal) => match refusal.obstacle {
      :credit_limit => catalog.courses[id].credits > room
      :clash(_, other, _) => enrolled.has(other)
      else => true
    })

    for step in plan.steps {
      id = step.course
      if enrolled.has(id) or not student.transcript.is_eligible(catalog, id) { continue }

      // A course is only worth another try once they've given up a class.
      if refusals.has(id) and ever_dropped.is_empty() { continue }

      credits = catalog.courses[id].credits
      found: Obstacle? = if credits > room {
        :credit_limit
      } else {
        timetable.add(catalog, student.transcript, seats, id)
      }

      if found is some(obstacle) {
        if not refusals.has(id) { refusals[id] = Refusal { step, obstacle } }
        ever_refused.add(id)
      } else {
        room -= credits
        refusals.swap_remove(id)
      }
    }

    if room == 0 or ever_refused.size + ever_dropped.size == changes_before {
      return Choice { timetable, plan, refusals, room }
    }
  }
}
