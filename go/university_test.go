package curriculum

import (
	"fmt"
	"testing"
)

// university has 25 courses in each department, in five levels. Each department has a major, which
// needs 14 of those courses and 120 credits in all, and takes in students for four years.
func university(departments int, intake uint32) Scenario {
	scenario := Scenario{Seasons: []string{"fall", "spring"}}
	name := func(department, number int) string { return fmt.Sprintf("D%d-%d", department, number) }
	for department := range departments {
		var ids []string
		for number := range 25 {
			course := Course{ID: name(department, number), Credits: uint16(3 + number%4/3), PassRate: 0.92}
			if number >= 5 {
				course.Prerequisites = [][]string{{name(department, number-5)}}
			}
			for section := range 4 {
				if number%7 == 6 && section%2 == 0 {
					continue
				}
				slot := (department*5 + number*3 + section*7) % 18
				course.Sections = append(course.Sections, Section{
					ID: fmt.Sprint(section), Season: scenario.Seasons[section%2], Capacity: intake * uint32(8-number/5) / 8,
					Meetings: []Meeting{{
						Days:  [][]string{{"mon", "wed", "fri"}, {"tue", "thu"}}[slot%2],
						Start: fmt.Sprintf("%d:00", 8+slot/2), End: fmt.Sprintf("%d:50", 8+slot/2),
					}},
				})
			}
			ids = append(ids, course.ID)
			scenario.Courses = append(scenario.Courses, course)
		}

		major := fmt.Sprint("major ", department)
		scenario.Degrees = append(scenario.Degrees, Degree{
			Major: major, CatalogYear: 2026, TotalCredits: 120,
			Requirements: []Requirement{{Courses: ids[:10]}, {Courses: ids[15:], MinCourses: 4}},
		})
		scenario.MajorChanges = append(scenario.MajorChanges, MajorChange{
			From: major, To: fmt.Sprint("major ", (department+1)%departments), Rate: 0.03, WithinTerms: 4,
		})
		for year := uint16(2026); year < 2030; year++ {
			scenario.Cohorts = append(scenario.Cohorts, Cohort{
				Name: fmt.Sprint(major, " ", year), Size: intake, Major: major, Year: year, Season: "fall",
				MaxCredits: 18, PlannedTerms: 8, MaxTerms: 16,
			})
		}
	}
	return scenario
}

func TestWholeUniversity(t *testing.T) {
	report := simulate(t, university(40, 125))
	expectEqual(t, len(report.Students), 20_000)
	graduated, onTime := 0, 0
	for _, cohort := range report.Cohorts {
		graduated += cohort.Graduated
		onTime += cohort.OnTime
	}
	t.Logf("%d graduated, %d on time", graduated, onTime)
	if graduated < 19_900 || onTime < 5_000 {
		t.Errorf("only %d graduated, and %d on time", graduated, onTime)
	}
}
