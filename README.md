# Students Through a Curriculum

This is a library for Go that shows a registrar which scheduling decisions delay graduation most. Offering one required course only in spring, for example, can cost some students a whole year.

You give it a *scenario*, which describes your courses, class times, seats, pass rates and degrees, and the *cohorts* of students who enter together. The students are invented, so it needs no real student's record. Each term they choose courses, register in order of priority, and then pass, fail or change major. The library tells you when they graduate, what held them up, and which changes to the schedule would help.

This page uses five more words in a sense of its own.
- A student's *plan* is the list of courses that they still mean to take. They make it again each term, and when a course turns them away.
- A course is *spare* if the student could leave it out of their plan and still graduate.
- An *extra term* is one that a student attends beyond the number that was planned for their cohort.
- An *obstacle* is what an extra term is blamed on, such as a full class or a failed course.
- A *fix* is one change to the schedule. It offers a course in another season, adds seats to it, or moves it to a free hour.

## Run the sample
You need Stet, Go 1.24 or later, and a C compiler for cgo. These commands build the library, run [a two-year college with two majors](go/cmd/planner/college.json), and try five fixes.

```sh
stet release curriculum.stet --lib c -o go/lib
cd go
go run ./cmd/planner -fixes 5 cmd/planner/college.json
```

```text
Cohort            Students  On time  Unfinished  Graduates by terms taken
engineering 2026  70        32       0           32 in 4, 21 in 5, 12 in 6, 2 in 7, 2 in 8, 1 in 9
business 2026     50        18       0           18 in 4, 10 in 5, 21 in 6, 1 in 8
engineering 2027  70        24       0           24 in 4, 20 in 5, 14 in 6, 4 in 7, 6 in 8, 2 in 9
business 2027     50        18       0           18 in 4, 10 in 5, 21 in 6, 1 in 8

Obstacle                         Extra terms  Students
Finance isn't offered in spring  50           48
changed major to business        37           19
Statics isn't offered in fall    36           28
failed Accounting I              25           21
failed Finance                   15           15
failed Accounting II             14           14
failed Statics                   12           9
failed Calculus I                11           11
failed Physics I                 9            9
failed Dynamics                  8            8
and 19 more

Fix                                     Saves, of 270 extra terms  On time  Peak enrollment
offer Finance in spring                 55                         +4       22
offer Statics in fall                   26                         +6       20
add seats to Business Plan in spring    4                          +4       56
move Circuits to a free hour in spring  3                          +3       48
move Circuits to a free hour in fall    -3                         +0       27
and 35 not tried
```

**The first table says when each cohort graduated.** Of the 70 engineering students who entered in 2026, 32 finished in the four terms that were planned, and 21 needed five. A student is unfinished if they reached their cohort's `max_terms` and left without a degree.

**The second table says what the extra terms were blamed on.** Finance's missing season was blamed for 50 extra terms, which fell on 48 students. Each extra term has just one obstacle. That's the one that tipped the student over, though earlier ones may have used up the time that they had in hand.

**The third table ranks the fixes, and it's the one to decide by.** Each row comes from running the same students again with that one change. Offering Finance in spring saves 55 of the 270 extra terms, and puts 4 more students on time. The peak enrollment says that at most 22 students would take it in any one spring. A negative saving means that the fix made things worse. Raise `-fixes` to try more of them.

To run your own college, copy the sample and edit it. [go/scenario.go](go/scenario.go) describes every field, and [NOTES.md](NOTES.md) says in detail how the students behave. Read [the limits](#limits) before you trust a figure.

## Call it from Go
Build the library as above, and then point your module at the folder go/:

```sh
go mod edit -require curriculum@v0.0.0 -replace curriculum=PATH/TO/go
```

```go
package main

import (
	"fmt"
	"log"

	"curriculum"
)

func main() {
	scenario := curriculum.Scenario{
		Seasons: []string{"fall", "spring"},
		Courses: []curriculum.Course{{
			ID: "Statics", Credits: 3, PassRate: 0.8,
			Sections: []curriculum.Section{{ID: "1", Season: "spring", Capacity: 40}},
		}},
		Degrees: []curriculum.Degree{{
			Major: "engineering", CatalogYear: 2026,
			Requirements: []curriculum.Requirement{{Courses: []string{"Statics"}}},
		}},
		Cohorts: []curriculum.Cohort{{
			Name: "new", Size: 30, Major: "engineering", Year: 2026, Season: "fall",
			MaxCredits: 15, PlannedTerms: 2, MaxTerms: 8,
		}},
	}

	report, err := curriculum.Simulate(scenario)
	if err != nil {
		log.Fatal(err)
	}
	for _, student := range report.Students {
		for _, extra := range student.ExtraTerms {
			fmt.Printf("lost in term %d: %v\n", extra.LostInTerm, extra.Obstacle)
		}
	}

	ranking, err := curriculum.RankFixes(scenario, 3)
	if err != nil {
		log.Fatal(err)
	}
	for _, fix := range ranking.Fixes {
		fmt.Printf("%v: saves %d terms\n", fix, fix.ExtraTermsSaved)
	}
}
```

`Simulate` returns the first two tables and each student's record, and `RankFixes` returns the third table. `ParseScenario` reads a scenario from JSON.

An extra term's `LostInTerm` counts the student's terms from 1. It's 0 if their first plan was already too long.

## Courses that are taken together
A course's `corequisites` are in groups, like its prerequisites. A student needs one course from each group, either passed earlier or taken in the same term.

```json
{"id": "Lec", "credits": 3, "pass_rate": 0.9, "corequisites": [["Lab"]],
 "sections": [{"id": "S1", "season": "spring", "capacity": 100}]},
{"id": "Lab", "credits": 1, "pass_rate": 0.95, "corequisites": [["Lec"]],
 "sections": [{"id": "S1", "season": "spring", "capacity": 100}]}
```

These two list each other, so a student gets both or neither, and one who fails just one of them can repeat it alone. If only Lab lists Lec, the lecture may also be taken first. Either way, the fix for Lab's missing season is "offer Lab in fall, with Lec", and its `With` lists the lecture.

## Classes that are cancelled
A section may have a `min_enrollment`, which is 0 if it's left out, and can't be more than its capacity. The sample has no minimums.

```json
{"id": "F1", "season": "fall", "capacity": 40, "min_enrollment": 10}
```

Students register without knowing what will run. Once they all have, a class with fewer students than its minimum is cancelled for that term. All cohorts count together, and each section counts separately.

- Its students go without it, and it isn't on their record. Nobody gets another class, or a seat that was freed, in its place.
- They also lose any class that needed it as a corequisite. That may leave the other class too small in turn, so one cancelled lab can cancel its lecture for everyone.
- They then choose courses as if they'd failed it, so a second cancellation puts them off an elective. It isn't a failure for a change of major.
- Next time, they try first the course's sections that have been cancelled on them least often. Sections with the same minimum count as one, whatever their season, and ties keep the listed order. They still take any section rather than none.
- A term that it costs them is blamed on the cause `cancelled`, which reads "Statics was cancelled in fall".
- No fix undoes a cancellation, and a section that a fix changes or repeats keeps its minimum. If none of the classes that a fix changes ever runs, counting those in its `With`, it saves nothing and costs nothing. Peak enrollment counts only classes that ran.

## Limits
### The students are simpler than real ones
- **They don't pack their terms or look ahead to seasons, so the order of the course list can make a cohort late.** Say that a degree needs six courses of 4 credits and two of 3, at up to 15 credits a term. Everyone finishes in two terms if the small courses are listed last, and in three if they're listed first.
- **They attend every season, and enter with no credits.** If you list a summer, everyone takes it as a full term. Nobody takes leave, or drops out before `max_terms`.
- **They don't search for the shortest way to graduate.** A plan has no spare course, but it may be longer than the best one, and the credit limit or a chain of prerequisites is then blamed.
- **They keep trying for a pair that always clashes.** If a lecture and a lab list each other and always meet at the same hour, students try for them every term, even when there's a longer way to graduate. The clash is blamed.
- **A small course of another major can change what they take.** During registration, they only plan again while they have room for the smallest course that's of use to any degree. So adding a one-credit course to one major can change the figures of another.
- **They don't spread out or gather to save a class.** Each takes the first section in their own order that has a seat and fits. If 50 students need a course with two sections of 40 seats and minimums of 15, the last 10 never get a class. Two groups can also keep trading electives that are each too small.
- **Only your cohorts take seats and count toward a minimum.** Give several years of cohorts to see a steady state. Even then, the last few students to need a course may never get it.
- **They can miss a way around a refusal.** On rare occasions they miss an open substitute, when replacing one course makes another class spare and their plans go round in a circle. A student with more than eight classes in a term may also miss a timetable that fits, since they only try each move of one class and then up to 1,000 sections.

### Blame can point away from the best fix, so decide by the ranking
- **A change of major takes the blame for any time that's lost in its term,** even if it added nothing to what the student needed.
- **An obstacle outlasts its major.** A term that was lost to one major's chain of prerequisites is still blamed on that chain after the student has moved to another major.
- **A missing season may show as the credit limit.** That happens when a student's other classes would have left no room for the course, though they'd have chosen differently had it been offered.
- **A missing season may show as a chain.** Say that Calc2 needs Calc1, Stats needs Calc2 or Logic, all four are required in two terms, and Logic runs only in spring. The blame is "a chain of prerequisites from Logic". With Logic listed before Calc2 in that group, it's the missing season.
- **If `max_terms` equals `planned_terms`, those who never finish have no obstacle.** Extra terms are only counted up to `max_terms`, so they have none. A fix then saves 0 terms even if it lets everyone graduate, which shows in its `MoreOnTime` and `MoreGraduated`.

### Each fix is measured alone
- Savings don't add up, since each fix is tried by itself.
- A small saving may be chance, so try another `Seed`.
- Added seats are unlimited, and also draw students who want an elective. Read that saving beside its peak enrollment.

### Some scenarios are slow
- A run of 20,000 students through 1,000 courses takes about 10 seconds and 450 MB, and each fix is one more run.
- Corequisites cost more. In that university, with a lab for every fifth course, a student takes about 4 times as long. It's 10 times if lectures and labs list each other, and 20 if each lecture has a choice of two. If 40 courses all lead to each other by such choices, a student can take a second.
- The search for a timetable can be slow with labs. Eight classes that each have many overlapping sections, and don't quite fit, usually take milliseconds for each student. They can take over a second if it's their later meetings that don't fit, as with a lab that's listed after its lecture in a section's `meetings`. It helps to list the lab first.

## What's proved, and what's only tested
`stet prove` checks the proofs, which hold for every scenario. `stet test --scripts` runs the tests, which only try some.

### Proved
These are proved of every simulated student's record, in each run that returns:
- Nobody enrolls in a course without having passed its prerequisites in an earlier term.
- Nobody is in a class unless each group of its corequisites has a course that they passed earlier or are taking that term.
- Nobody is in two classes that share a minute.
- No class has more students than seats, or any outside its season.
- No class runs with fewer students than its minimum.
- Nobody takes more credits in a term than their cohort's limit.
- Nobody takes a course that they've passed, and their credits count each passed course once.
- Each term's classes are part of a plan that would earn the student's degree, and that has no spare course. The second part has a gap, which is given below.
- A student graduates in exactly the first term when they meet every requirement that's in force for their catalog year. A change of major never takes a finished degree away.
- The run has just the students of the scenario's cohorts. Each starts in their cohort's year, season and major, and is followed until they graduate or reach their last allowed term.
- Each extra term is blamed on just one obstacle. That it's the right one is only tested.

The proofs cover the simulation itself, and not reading your scenario, making a fix's change or writing the report. They don't say that a student gets the classes that they could have, so they'd hold even if nobody were ever given a class. The compiler sees to it that a run uses no clock, file or outside source of chance.

The gap comes up where courses list each other as corequisites and offer a choice, such as a lecture with either of two labs. Those that a student has passed or planned may add up to more than a term's credits, or have seats in no common season. For that student, it's only tested that their plan has no spare course.

### Only tested
Most of these are tried on many small, random colleges, and compared with a slower and simpler way of finding the answer.
- **The report is faithful to the scenario.** A separate audit reads the two as a registrar would, and checks the proved rules again, along with the dates and the totals.
- **A scenario is refused if it has a course that nobody could ever take,** and a course that no degree could use changes no answer.
- **Students get the classes that they could have.** They register for each planned course that fits, and one with up to eight classes is only turned away for a clash if no choice of sections would do. In simple cases, it's also tested that they find a substitute for a refused course or corequisite.
- **Students graduate if there's a way to.** This is tested where no class has a minimum, and no pair of courses always clashes.
- **Students don't take courses for nothing.** They plan no extra prerequisite or corequisite where another choice needs none and is as quick, and keep no lecture and lab that only need each other. If nothing goes wrong, they only give up the use of a passed course to save a term.
- **The right classes are cancelled.** Where no classes clash, it's also tested that students then try the sections that were cancelled least, and aren't stuck if some section can't be cancelled.
- **Each obstacle is one that the student really met.** A chain of prerequisites is measured by the quickest way through the student's plan. A refusal that cost nothing isn't blamed ahead of a failed course, and a student who would have caught up has the term blamed on what stopped them.
- **A fix's figures are what you'd get by making that change yourself,** or 0 if its classes never run. It changes the right corequisites, and the decisions with the most blame are tried first.

The rest is tested mostly by examples. That covers which courses students prefer, what they choose after a setback, which of several obstacles gets the blame, the order of registration, the rates of passing and changing major, the Go package, and that a run repeats exactly.

### Checked as it runs
A few things are checked on every call, and a fault in one ends that call with an error. They include indexes and arithmetic, that each new plan is enough to graduate, that a rearranged timetable still has every course, that each lost class has a cancellation behind it, that no requirement counts a course twice, and that each course lists only its own sections.
