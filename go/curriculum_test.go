package curriculum

import (
	"errors"
	"math"
	"reflect"
	"strings"
	"sync"
	"testing"
)

// springOnly has two courses, of which the first is offered only in spring.
func springOnly() Scenario {
	nine := []Meeting{{Days: []string{"mon", "wed"}, Start: "9:00", End: "9:50"}}
	fall := Section{ID: "F1", Season: "fall", Capacity: 100, Meetings: nine}
	spring := Section{ID: "S1", Season: "spring", Capacity: 100, Meetings: nine}
	return Scenario{
		Seasons: []string{"fall", "spring"},
		Courses: []Course{
			{ID: "Étude", Credits: 3, PassRate: 1, Sections: []Section{spring}},
			{ID: "Recital", Credits: 4, PassRate: 1, Prerequisites: [][]string{{"Étude"}}, Sections: []Section{fall, spring}},
		},
		Degrees: []Degree{{Major: "music", CatalogYear: 2020, TotalCredits: 7, Requirements: []Requirement{
			{Courses: []string{"Recital"}},
			{Courses: []string{"Étude", "Recital"}, MinCourses: 1, MinCredits: 3},
		}}},
		Cohorts: []Cohort{{
			Name: "new", Size: 40, Major: "music", Year: 2026, Season: "fall",
			MaxCredits: 15, PlannedTerms: 2, MaxTerms: 12, Priority: -1,
		}},
		Seed: math.MaxUint64,
	}
}

func simulate(t *testing.T, scenario Scenario) Report {
	t.Helper()
	report, err := Simulate(scenario)
	if err != nil {
		t.Fatal(err)
	}
	return report
}

func expectEqual[T any](t *testing.T, got, want T) {
	t.Helper()
	if !reflect.DeepEqual(got, want) {
		t.Errorf("got  %+v\nwant %+v", got, want)
	}
}

func TestReportReachesGo(t *testing.T) {
	report := simulate(t, springOnly())
	expectEqual(t, report.Cohorts, []CohortSummary{
		{Name: "new", Size: 40, Graduated: 40, OnTime: 0, GraduationTimes: []GraduationTime{{Terms: 3, Students: 40}}},
	})
	wait := Obstacle{Cause: NotOffered, Course: "Étude", Season: "fall"}
	expectEqual(t, report.Obstacles, []ObstacleTotal{{Obstacle: wait, ExtraTerms: 40, Students: 40}})
	expectEqual(t, report.Students[39], Student{
		Cohort: "new", CatalogYear: 2026, Major: "music", Graduated: true, Credits: 7,
		Terms: []Term{
			{Year: 2026, Season: "fall", Major: "music", Classes: []Class{}},
			{Year: 2026, Season: "spring", Major: "music", Classes: []Class{{"Étude", "S1", true}}},
			{Year: 2027, Season: "fall", Major: "music", Classes: []Class{{"Recital", "F1", true}}},
		},
		ExtraTerms: []ExtraTerm{{LostInTerm: 1, Obstacle: wait}},
	})
}

func TestRankingReachesGo(t *testing.T) {
	scenario := springOnly()
	scenario.Cohorts[0].MaxTerms = 2
	ranking, err := RankFixes(scenario, 0)
	expectEqual(t, err, nil)
	expectEqual(t, ranking, Ranking{Fixes: []Fix{}, Untried: 1})

	scenario.Cohorts[0].PlannedTerms = 1
	ranking, _ = RankFixes(scenario, 5)
	expectEqual(t, ranking.Fixes[0].MoreGraduated, 40)

	ranking, _ = RankFixes(springOnly(), 5)
	expectEqual(t, ranking, Ranking{ExtraTerms: 40, Fixes: []Fix{
		{Remedy: Offer, Course: "Étude", Season: "fall", ExtraTermsSaved: 40, MoreOnTime: 40, PeakEnrollment: 40},
	}})
}

func TestCorequisitesReachGo(t *testing.T) {
	scenario, err := ParseScenario([]byte(`{
		"seasons": ["fall", "spring"],
		"courses": [
			{"id": "Lec", "credits": 3, "pass_rate": 1, "corequisites": [["Lab"]],
			 "sections": [{"id": "1", "season": "spring", "capacity": 1000}]},
			{"id": "Lab", "credits": 1, "pass_rate": 1, "corequisites": [["Lec"]],
			 "sections": [{"id": "1", "season": "spring", "capacity": 1000}]}],
		"degrees": [{"major": "science", "catalog_year": 2026, "requirements": [{"courses": ["Lec", "Lab"]}]}],
		"cohorts": [{"name": "new", "size": 100, "major": "science", "year": 2026, "season": "fall",
		             "max_credits": 15, "planned_terms": 1, "max_terms": 8}]}`))
	expectEqual(t, err, nil)
	expectEqual(t, scenario.Courses[1].Corequisites, [][]string{{"Lec"}})

	ranking, _ := RankFixes(scenario, 5)
	expectEqual(t, ranking, Ranking{ExtraTerms: 100, Fixes: []Fix{{
		Remedy: Offer, Course: "Lab", Season: "fall", With: []string{"Lec"},
		ExtraTermsSaved: 100, MoreOnTime: 100, PeakEnrollment: 100,
	}}})
	expectEqual(t, ranking.Fixes[0].String(), "offer Lab in fall, with Lec")
}

func TestCancellationReachesGo(t *testing.T) {
	scenario, err := ParseScenario([]byte(`{
		"seasons": ["fall", "spring"],
		"courses": [{"id": "A", "credits": 3, "pass_rate": 1, "sections": [
			{"id": "F", "season": "fall", "capacity": 1000, "min_enrollment": 101},
			{"id": "S", "season": "spring", "capacity": 1000}]}],
		"degrees": [{"major": "art", "catalog_year": 2026, "requirements": [{"courses": ["A"]}]}],
		"cohorts": [{"name": "new", "size": 100, "major": "art", "year": 2026, "season": "fall",
		             "max_credits": 15, "planned_terms": 1, "max_terms": 8}]}`))
	expectEqual(t, err, nil)
	expectEqual(t, scenario.Courses[0].Sections[0].MinEnrollment, 101)

	cancelled := Obstacle{Cause: Cancelled, Course: "A", Season: "fall"}
	expectEqual(t, simulate(t, scenario).Obstacles, []ObstacleTotal{{Obstacle: cancelled, ExtraTerms: 100, Students: 100}})
	expectEqual(t, cancelled.String(), "A was cancelled in fall")
}

func TestMajorChangeReachesGo(t *testing.T) {
	scenario := springOnly()
	scenario.Degrees = append(scenario.Degrees, Degree{Major: "undeclared", CatalogYear: 2020, TotalCredits: 3})
	scenario.Cohorts[0].Major = "undeclared"
	scenario.MajorChanges = []MajorChange{
		{From: "undeclared", To: "music", Rate: 1, WithinTerms: 1},
		{From: "music", To: "undeclared", Rate: 1, OnlyAfterFailing: true},
	}
	student := simulate(t, scenario).Students[0]
	expectEqual(t, []string{student.Terms[0].Major, student.Major}, []string{"undeclared", "music"})
	expectEqual(t, student.ExtraTerms, []ExtraTerm{{LostInTerm: 1, Obstacle: Obstacle{Cause: ChangedMajor, Major: "music"}}})
}

func TestInvalidScenarios(t *testing.T) {
	for want, spoil := range map[string]func(*Scenario){
		"course Recital: there is no course Scales": func(s *Scenario) { s.Courses[1].Prerequisites[0][0] = "Scales" },
		"course Recital: lists itself":              func(s *Scenario) { s.Courses[1].Corequisites = [][]string{{"Recital"}} },
		"Recital section F1: min_enrollment":        func(s *Scenario) { s.Courses[1].Sections[0].MinEnrollment = 101 },
		"courses[0].pass_rate":                      func(s *Scenario) { s.Courses[0].PassRate = 85 },
		"NaN":                                       func(s *Scenario) { s.Courses[0].PassRate = math.NaN() },
		"cohorts[0].max_terms":                      func(s *Scenario) { s.Cohorts[0].MaxTerms = 0 },
		"days[0]":                                   func(s *Scenario) { s.Courses[0].Sections[0].Meetings[0].Days[0] = "Monday" },
		"seasons":                                   func(s *Scenario) { *s = Scenario{} },
	} {
		scenario := springOnly()
		spoil(&scenario)
		_, err := Simulate(scenario)
		var invalid *InvalidError
		if !errors.As(err, &invalid) || !strings.Contains(invalid.Message, want) {
			t.Errorf("got %v, want an InvalidError about %s", err, want)
		}
	}
}

func TestRunningOutOfMemoryEndsOnlyTheCall(t *testing.T) {
	scenario := springOnly()
	scenario.Cohorts[0].Size = math.MaxUint32
	scenario.MemoryLimit = 16 << 20
	if _, err := Simulate(scenario); err == nil || !strings.Contains(err.Error(), "MemoryLimit") {
		t.Errorf("got %v, want an error about MemoryLimit", err)
	}
	simulate(t, springOnly())
}

func TestCallsAtTheSameTimeRepeatExactly(t *testing.T) {
	scenario := springOnly()
	scenario.Courses[0].PassRate = 0.5
	want := simulate(t, scenario)

	var group sync.WaitGroup
	for range 16 {
		group.Add(1)
		go func() {
			defer group.Done()
			got, err := Simulate(scenario)
			expectEqual(t, err, nil)
			expectEqual(t, got, want)
		}()
	}
	group.Wait()

	scenario.Seed = 1
	if reflect.DeepEqual(simulate(t, scenario), want) {
		t.Error("another seed gave the same students")
	}
}
