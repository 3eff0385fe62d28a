# Students Through a Curriculum

A library for Go that moves invented students through prerequisites, corequisites, full or cancelled classes and failed courses, term by term, and shows which scheduling decisions delay graduation most.

## Try it
It needs Stet, Go 1.24 or later, and a C compiler for cgo.

```sh
stet release curriculum.stet --lib c -o go/lib
cd go
go run ./cmd/planner -fixes 5 cmd/planner/college.json
```

The sample is a two-year college with two majors:

```text
Cohort            Students  On time  Unfinished  Graduates by terms taken
engineering 2026  70        32       0           32 in 4, 21 in 5, 12 in 6, 2 in 7, 2 in 8, 1 in 9
business 2026     50        18       0           18 in 4, 10 in 5, 21 in 6, 1 in 8
engineering 2027  70        24       0           24 in 4, 20 in 5, 14 in 6, 4 in 7, 6 in 8, 2 in 9
business 2027     50        18       0           18 in 4, 10 in 5, 21 in 6, 1 in 8

Obstacle                         Extra terms  Students
Finance isn't offered in spring  50           48
changed major to business        37           19
Statics isn't offered in fall    36           28
failed Accounting I              25           21
failed Finance                   15           15
failed Accounting II             14           14
failed Statics                   12           9
failed Calculus I                11           11
failed Physics I                 9            9
failed Dynamics                  8            8
and 19 more

Fix                                     Saves, of 270 extra terms  On time  Peak enrollment
offer Finance in spring                 55                         +4       22
offer Statics in fall                   26                         +6       20
add seats to Business Plan in spring    4                          +4       56
move Circuits to a free hour in spring  3                          +3       48
move Circuits to a free hour in fall    -3                         +0       27
and 35 not tried
```

## A lecture with its lab
A course's `corequisites` are in groups, like its prerequisites. A student needs one course from each group, either passed earlier or taken in the same term.

```json
{"id": "Lec", "credits": 3, "pass_rate": 0.9, "corequisites": [["Lab"]],
 "sections": [{"id": "S1", "season": "spring", "capacity": 100}]},
{"id": "Lab", "credits": 1, "pass_rate": 0.95, "corequisites": [["Lec"]],
 "sections": [{"id": "S1", "season": "spring", "capacity": 100}]}
```

These two list each other, so a student gets both or neither, and one who fails just one of them can repeat it alone. If only Lab lists Lec, the lecture may also be taken first. Either way, the fix for Lab's missing season is "offer Lab in fall, with Lec", and its `With` lists the lecture.

## A class that's too small
A section may have a `min_enrollment`, which is 0 if it's left out, and can't be more than its capacity.

```json
{"id": "F1", "season": "fall", "capacity": 40, "min_enrollment": 10}
```

Students register without knowing what will run. Once they all have, a class with fewer students than its minimum is cancelled for that term. All cohorts count together, and each section counts separately.

- Its students go without it, and get nothing in its place. It isn't on their record. They also lose any class that needed it as a corequisite, which may leave that one too small in turn.
- They then choose courses as if they'd failed it, so a second cancellation puts them off an elective. It isn't a failure for a change of major.
- Next time, they try first the course's sections that have been cancelled on them least often. Sections with the same minimum count as one, whatever their season, and ties keep the listed order. They still take any section rather than none.
- Students don't spread out or gather to save a class. Each takes the first section in their own order that has a seat and fits, so one may be cancelled though there were enough students for all.
- A term that it costs them is blamed on the cause `cancelled`, which reads "Statics was cancelled in fall".
- A section that a fix changes or repeats keeps its minimum. If none of the classes that a fix changes ever runs, counting those in its `With`, it saves nothing and costs nothing. Peak enrollment counts only classes that ran.

Only the scenario's cohorts count toward a minimum. So the last few students to need a course may never get it, unless you add later cohorts. The sample has no minimums.

## Call it from Go
Build the library as above, and then point your module at the folder go/:

```sh
go mod edit -require curriculum@v0.0.0 -replace curriculum=PATH/TO/go
```

```go
package main

import (
	"fmt"
	"log"

	"curriculum"
)

func main() {
	scenario := curriculum.Scenario{
		Seasons: []string{"fall", "spring"},
		Courses: []curriculum.Course{{
			ID: "Statics", Credits: 3, PassRate: 0.8,
			Sections: []curriculum.Section{{ID: "1", Season: "spring", Capacity: 40}},
		}},
		Degrees: []curriculum.Degree{{
			Major: "engineering", CatalogYear: 2026,
			Requirements: []curriculum.Requirement{{Courses: []string{"Statics"}}},
		}},
		Cohorts: []curriculum.Cohort{{
			Name: "new", Size: 30, Major: "engineering", Year: 2026, Season: "fall",
			MaxCredits: 15, PlannedTerms: 2, MaxTerms: 8,
		}},
	}

	report, err := curriculum.Simulate(scenario)
	if err != nil {
		log.Fatal(err)
	}
	for _, student := range report.Students {
		for _, extra := range student.ExtraTerms {
			fmt.Printf("lost in term %d: %v\n", extra.LostInTerm, extra.Obstacle)
		}
	}

	ranking, err := curriculum.RankFixes(scenario, 3)
	if err != nil {
		log.Fatal(err)
	}
	for _, fix := range ranking.Fixes {
		fmt.Printf("%v: saves %d terms\n", fix, fix.ExtraTermsSaved)
	}
}
```

- `Simulate` gives graduation times, each student's record, and one obstacle for each extra term. That's the obstacle that tipped the student over, though earlier ones may have used up their spare time.
- A term that's lost in term 0 speaks of a student's first plan, which was already too long. The degree may have a shorter one. If their choice of classes makes that term up, it's taken back, and a failure, a cancellation or a change of major that costs it again takes the blame.
- `RankFixes` measures what a scheduling decision costs, by running the same students again with it reversed. Savings don't add up, since each fix is tried alone, and a small one may be noise, so try another `Seed`. Added seats are unlimited and draw students who want electives too, so read that saving beside its `PeakEnrollment`.
- A student plans no course that they could do without, but doesn't search for the shortest way to graduate. So their plan may be longer than the best one.
- A student who's refused a course nearly always finds an open substitute, but one is missed on rare occasions. That happens when replacing one course makes another class spare, and their plans go round in a circle.
- A student moves as many classes as it takes to get around a clash. That search is exact if they'd end up with at most eight classes. With more, it tries every move of one class and then up to 1,000 sections, so it may miss a timetable. Eight classes that each have many overlapping sections, and don't quite fit, can take milliseconds for each student, or over a second if it's their later meetings that don't fit, as with a lab that's listed after its lecture.
- `ParseScenario` reads a scenario from JSON, such as [the sample](go/cmd/planner/college.json).

[go/scenario.go](go/scenario.go) describes the input, which has no place for a real student's record. [NOTES.md](NOTES.md) says how the students behave. A run of 20,000 students through 1,000 courses takes about 10 seconds and 450 MB, and each fix is one more run.

Corequisites cost more. In that university, with a lab for every fifth course, a student takes about 4 times as long, or 10 times if lectures and labs list each other, and 20 if each lecture has a choice of two. The search among choices of corequisite is exact, so 40 courses that all lead to each other by such choices can take a second for each student.

## What's proved, and what's tested
These are proved of every simulated student's record, in each run that returns:
- Nobody enrolls in a course without having passed its prerequisites in an earlier term.
- Nobody is in a class unless each group of its corequisites has a course that they passed earlier or are taking that term.
- Nobody is in two classes that share a minute.
- No class has more students than seats, or any outside its season.
- No class runs with fewer students than its minimum.
- Nobody takes more credits in a term than their cohort's limit.
- Nobody takes a course that they've passed, and their credits count each passed course once.
- A student only takes classes that are in their plan, and no one course could be left out of that plan and still earn their degree. The second part has a gap, which is given below.
- A student graduates in exactly the first term when they meet every requirement that's in force for their catalog year. A change of major never takes a finished degree away.
- The run has just the students of the scenario's cohorts. Each starts in their cohort's year, season and major, and is followed until they graduate or reach their last allowed term.
- Each extra term is blamed on just one obstacle. That it's the right one is only tested.

The proofs cover the simulation itself, and not reading your scenario, making a fix's change or writing the report. They don't say that a student gets the classes that they could have, so they'd hold even if nobody were ever given a class. The compiler sees to it that a run uses no clock, file or outside source of chance.

The gap comes up where courses list each other as corequisites and offer a choice, such as a lecture with either of two labs. Those that a student has passed or planned may add up to more than a term's credits, or have seats in no common season. For that student, it's only tested that their plan has no spare course of any kind.

These are only tested, mostly over small random colleges:
- Reading a scenario and writing a report, with its dates and summaries. An audit that shares no code with the library checks the rules above again, from the names in the report.
- That a student only loses a class if it's too small, or they've lost its corequisite. A slow model says which classes are left. What they choose after a cancellation is mostly tested by examples.
- That a student registers for each planned course that they can, and, where there are no minimums, graduates if there's a way around the courses that are closed to them. A search of every set of courses says whether there is. Courses that can only be taken together and always clash aren't closed, so they may keep a student from graduating.
- That courses which only each other depend on are left out of a plan, and that a scenario is refused just if it has a course that nobody could take.
- That a student takes another choice of corequisite if one fits. A search of every choice says whether one does, where the degree needs just the one course.
- That a student of up to eight classes is only turned away for a clash if no choice of open sections would fit. A search of every choice says whether one would.
- That a fresh plan has no prerequisite or corequisite just for an elective, or for a choice of either, where another needs nothing extra and takes no longer. Every other course is tried in its place.
- That a student who's refused a course takes an open one that would do as well, ahead of less urgent classes. This is tested where each course has one exact substitute.
- That, where nothing clashes, a student tries first the sections that were cancelled on them least often, and isn't stuck while each course has a section that can't be cancelled. Which section a class moves to is tested by examples.
- That a chain runs through the planned choices that could be finished soonest. A slow model takes each plan term by term, unless it has a course that's closed to the student.
- That a term which a student's classes would have made up is blamed on what went wrong with them, against a run of the same students where nothing does.
- That adding a course of no use, as NOTES.md defines it, changes no report or ranking.
- That each obstacle is one that its student really met, given what they were planning, and that a refusal that cost them nothing isn't blamed ahead of a failed course. Nor is a refusal or a chain blamed where the credit limit left no room for it. Beyond that, which of several gets the blame is mostly tested by examples.
- A fix's figures, against a run of the scenario with that change made, that they're 0 if its classes never run, which corequisites it changes too, and that the most blamed decisions are tried first.
- That between terms, a student with no setback wastes a passed course just when their fresh plan is shorter for it.
- Which courses students prefer, when else they may waste one, the order of registration, and the rates of passing and changing major.
- The Go package, and that a run repeats exactly.

These are checked at run time, and a fault in one ends the call with an error: indexes, arithmetic, that each new plan is enough to graduate, that a rearranged timetable has a section of each course, that a class that's lost for want of a corequisite has a cancellation behind it, that no requirement counts a course twice, and that the catalog's courses list only their own sections.
