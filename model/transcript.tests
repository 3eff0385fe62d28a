import ./catalog { Course, Degree, Section }

const drawing = 0
const logic = 1
const ethics = 2
const thesis = 3

const art = 0
const law = 1
const music = 2

fn requiring(courses: [CourseId]) -> Requirement {
  Requirement { courses, min_courses: courses.size, min_credits: 0 }
}

// Each course has one section, with the same id.
fn four_courses() -> Catalog {
  prerequisites: List<List<List<CourseId>>> = [[], [], [], [[drawing], [logic, ethics]]]
  six_credits = Requirement { courses: [drawing, logic, ethics], min_courses: 0, min_credits: 6 }
  Catalog {
    seasons: ["fall"],
    majors: ["art", "law", "music"],
    courses: List.filled_by(4, id => {
      Course {
        name: "{id}",
        credits: 3,
        prerequisites: prerequisites[id],
        pass_rate: 1.0,
        sections: [id],
      }
    }),
    sections: List.filled_by(4, course => {
      Section { name: "1", course, season: 0, capacity: 9, meetings: [] }
    }),
    degrees: [
      Degree { major: art, year: 2026, requirements: [requiring([drawing]), six_credits] },
      Degree { major: art, year: 2028, requirements: [requiring([thesis])] },
      Degree { major: law, year: 2026, requirements: [requiring([logic])] },
      Degree { major: music, year: 2030, requirements: [requiring([ethics])] },
    ],
  }
}

fn art_transcript(year: Int) -> Transcript {
  Transcript.start(four_courses(), art, year) else panic("art has a catalog")
}

test "a course needs one course from each group of prerequisites" {
  var student = art_transcript(2028)
  student.add_term(four_courses(), [drawing, logic], [drawing], none)
  expect not student.is_eligible(four_courses(), thesis)
  student.add_term(four_courses(), [ethics], [ethics], none)
  expect student.is_eligible(four_courses(), thesis)
}

test "a failed course can be repeated, and earns its credits once" {
  var student = art_transcript(2026)
  student.add_term(four_courses(), [drawing], [], none)
  expect student.is_eligible(four_courses(), drawing) and student.credits(four_courses()) == 0
  student.add_term(four_courses(), [drawing], [drawing], none)
  expect not student.is_eligible(four_courses(), drawing) and student.credits(four_courses()) == 3
  expect not student.is_graduated
}

test "students are held to their own catalog year" {
  year = each(2027, 2028)
  var student = art_transcript(year)
  student.add_term(four_courses(), [drawing, logic], [drawing, logic], none)
  expect student.is_graduated == (year == 2027)
  expect Transcript.start(four_courses(), art, 2025) is none
}

test "a student who has finished doesn't change major" {
  var student = art_transcript(2026)
  student.add_term(four_courses(), [drawing, ethics], [drawing, ethics], law)
  expect student.is_graduated and student.degree == 0
}

test "a student who has already met the new major's requirements graduates at once" {
  var student = art_transcript(2026)
  student.add_term(four_courses(), [logic], [logic], law)
  expect student.is_graduated and student.degree == 2
}

test "a major that's newer than the student's catalog is closed to them" {
  var student = art_transcript(2026)
  student.add_term(four_courses(), [ethics], [ethics], music)
  expect not student.is_graduated and student.degree == 0
}
