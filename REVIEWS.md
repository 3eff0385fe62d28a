# Reviews
Each review describes the program at its commit. Of the bugs below, only the slow search for a timetable (the second review's bug 4) is still open. The owner has settled the questions, and NOTES.md has the rules.

## 2027-01-09, at f7a3cc8 (minimum enrollment)
One bug was found. The cases below use the defaults under "Cases" in TICKET.md, and seed 0.

### Bug: a fix promises savings from a class that never runs
**Input.** The degree needs P or Q, and Q needs Z first. P is offered only in spring, with a minimum that the 100 students can't reach. Run `planner` on this:

```json
{"seasons": ["fall", "spring"],
 "courses": [
  {"id": "P", "credits": 3, "pass_rate": 1, "sections": [
    {"id": "S", "season": "spring", "capacity": 1000, "min_enrollment": 101}]},
  {"id": "Q", "credits": 3, "pass_rate": 1, "prerequisites": [["Z"]], "sections": [
    {"id": "F", "season": "fall", "capacity": 1000}, {"id": "S", "season": "spring", "capacity": 1000}]},
  {"id": "Z", "credits": 3, "pass_rate": 1, "sections": [
    {"id": "F", "season": "fall", "capacity": 1000}, {"id": "S", "season": "spring", "capacity": 1000}]}],
 "degrees": [{"major": "m", "catalog_year": 2026, "requirements": [{"courses": ["P", "Q"], "min_courses": 1}]}],
 "cohorts": [{"name": "new", "size": 100, "major": "m", "year": 2026, "season": "fall",
              "max_credits": 15, "planned_terms": 2, "max_terms": 8}]}
```

**Right answer.** "offer P in fall" saves nothing, since that class is cancelled every time. README.md says "a new class that wouldn't run saves nothing", and the ticket was written because "a fix may promise savings from a class that we'd never run".

**What the program did.** It ranks that fix first, as saving over a third of the extra terms, with nobody in the class:

```text
Fix              Saves, of 400 extra terms  On time  Peak enrollment
offer P in fall  147                        +0       0
```

Seeds 1 and 2 give 156 and 148. It happens in the sample too, though rarely. With a minimum of 20 on every section and seed 8, "offer Finance in spring" saves 76 of 848, with a peak enrollment of 0. With seed 2, "move Accounting II to a free hour in fall" saves 32 of 764, also with a peak of 0. Minimums of 10 and 15 showed none in eight seeds.

These figures do match a run with the change made by hand, so README.md's promise and the rule that a fix is measured by such a run disagree here.

### For the owner to decide
Each of these follows README.md or NOTES.md, but could mislead a planner.
1. **The last cohorts look far worse than they are.** With a minimum of 10 on every section of the sample, 64 of its 240 students never finish, against none without. 60 of them are in the last year's cohorts, which nobody follows. Their terms count in the obstacles and the fixes, and the report gives no warning. Should there be a way to add cohorts that fill seats but aren't reported?
2. **Students never try another section after a cancellation.** A is required, and each season has a section with a minimum of 20 and then one with no minimum. All 15 students pick the first, eight terms running, and none graduates, though the second would have run. Likewise 50 students, with two sections of 40 seats and minimums of 15, leave 10 who never graduate. No fix is offered for either. This goes with the second open question in NOTES.md.
3. **One small lab can cancel the lecture for everyone.** Lec has a minimum of 15 and needs Lab, which has two sections of 12 seats with minimums of 10. Of 20 students, nobody ever gets Lec. This is the first open question in NOTES.md.
4. **Two groups can swap electives for ever.** The degree needs P or Q, each with a minimum of 60. The 100 students split 53 to 47, are put off at the same moments, and trade places. Nobody takes a class in eight terms.
5. **A class that wouldn't run can also rank as harmful.** The degree needs P or Q, P is only in spring with a minimum of 101, and the limit is 3 credits. "offer P in fall" costs 106 terms, with a peak enrollment of 0. Is that the answer wanted, or 0?
6. **Students keep trying a lecture and a lab that always clash.** The degree needs Lec or Q, and Q needs Z first. Lec and Lab list each other, and meet only at one hour in fall. Nobody graduates, though Z and then Q would do. The fixes do point to the clash.
7. **A longer plan than needed is blamed on the credit limit.** The degree needs P or Q, and P or R, at 3 credits a term. 32 students take Q and R, and their extra term is put down to the limit, though P alone would do.

### What else was tried, and held
All of it went through the Go package, from a caller that isn't committed.
- About 217,000 random colleges, with minimums, corequisites, circles, courses of no credits and changes of major, against a new audit of the records. No rule that it checks was broken, and no run panicked or took a second.
- 15,000 pairs of colleges without corequisites, where a course is always cancelled in one and always failed in the other. The students' choices and blame were the same.
- About 17,000 fixes, each against a run with that change made by hand. Every figure agreed.
- 160,000 lone students, half of them with some courses always cancelled, against a search for any way to graduate. Each graduated if there was one.
- 1,500 timetables of 8 to 12 classes, built from a known answer. None was missed.
- Minimums that are negative, fractional, null, too large or the largest allowed, odd names, an empty cohort, JSON that's empty, cut short or doubled, and 64 goroutines at once, half of them short of memory.
- 20,000 students through 1,000 courses took 12 seconds with no minimums, and 15 with minimums of 30. A cohort year mistyped as 20260, and a `max_terms` of 4,000, each took under 5.

## 2027-01-09, at 951a117 (a second look: blame, unused courses and speed)
Four more bugs were found, and none needs a minimum. The one above is still open. The cases use the defaults under "Cases" in TICKET.md, and seed 0.

### Bug 1: a missing season, a full class or a failure is blamed on a chain that doesn't exist
**Input.** The degree needs Calc2 and Stats, in 2 planned terms. Calc2 needs Calc1, and Stats needs Calc1 or Calc2. Calc1 is offered only in spring. Run `planner` on this:

```json
{"seasons": ["fall", "spring"],
 "courses": [
  {"id": "Calc1", "credits": 3, "pass_rate": 1, "sections": [
    {"id": "S", "season": "spring", "capacity": 1000}]},
  {"id": "Calc2", "credits": 3, "pass_rate": 1, "prerequisites": [["Calc1"]], "sections": [
    {"id": "F", "season": "fall", "capacity": 1000}, {"id": "S", "season": "spring", "capacity": 1000}]},
  {"id": "Stats", "credits": 3, "pass_rate": 1, "prerequisites": [["Calc1", "Calc2"]], "sections": [
    {"id": "F", "season": "fall", "capacity": 1000}, {"id": "S", "season": "spring", "capacity": 1000}]}],
 "degrees": [{"major": "m", "catalog_year": 2026, "requirements": [{"courses": ["Calc2", "Stats"]}]}],
 "cohorts": [{"name": "new", "size": 100, "major": "m", "year": 2026, "season": "fall",
              "max_credits": 15, "planned_terms": 2, "max_terms": 8}]}
```

**Right answer.** All 100 extra terms are blamed on "Calc1 isn't offered in fall", in term 1. That's the very case that SPEC.md opens with. Everyone takes nothing, then Calc1, and then Calc2 and Stats together. So their longest chain is two courses, which fits their planned terms, and rule 6 in NOTES.md allows only an obstacle that they really met.

**What the program did.** It blames all 100 on the chain, in term 0, while its own fix shows that the season cost them all:

```text
Obstacle                             Extra terms  Students
a chain of prerequisites from Calc1  100          100

Fix                  Saves, of 100 extra terms  On time  Peak enrollment
offer Calc1 in fall  100                        +100     100
```

The blame is right if Stats lists only Calc1, or if the requirement names Calc1 too, though the records are the same. Other obstacles are hidden likewise. Give Calc1 a fall section of 60 seats, and the chain gets all 40 extra terms. Give it one of 1,000 seats and a pass rate of 0.5, and the chain gets 47 of 93, ahead of "failed Calc1".

### Bug 2: a course that nobody needs or takes changes when students graduate
**Input.** A and C are offered only in fall, and B in both seasons. D has 4 credits, and is offered only in spring. They're listed from A to D. The degree needs one of C and D, and two of A, B and D. The limit is 4 credits, with 2 planned terms. Run it, and then add `{"id": "PE", "credits": 1, "pass_rate": 1}` to the end of the courses. PE has no sections, nothing names it, and the degree has no total of credits.

**Right answer.** The two runs agree, since nobody could take PE or has any use for it.

**What the program did.** The same students choose other classes in their first term, and the top fix is worth a tenth as much:

| | On time | Extra terms | "offer D in fall" saves |
|-|-|-|-|
| Without PE | 4 | 96 | 80 |
| With PE | 76 | 24 | 8 |

With seed 1, 12 are on time without it and 66 with it. The sample shows it slightly: add a course with no credits and no sections, and "business 2026" has 17 on time in place of 18. Such an unused course changed someone's graduation term in 55 of about 23,000 random colleges.

### Bug 3: a failed course is blamed on the credit limit
**Input.** The degree needs A, B, C and D, and one of P and Q. P has 4 credits, and A has a pass rate of 0.5.

**Right answer.** All 108 extra terms are blamed on "failed A". Everyone takes A, B, C, D and Q in their first term, which is the whole degree, and so the limit held nobody back. With a pass rate of 1, the same students take the same classes and all are on time.

**What the program did.** It blames 27 on "the limit on a term's credits", in term 0. Of the 27 students who fail A just once, 14 have the limit as their only obstacle and 13 have "failed A", with identical records. go/report.go allows term 0 for a first plan that's too long, but these students had a seat in every course of a plan that fitted before they failed anything.

### Bug 4: the order of a section's meetings turns milliseconds into minutes
This takes a large timetable, so it's the least likely to be met.

**Input.** The degree needs eight courses of 2 credits, numbered c from 0 to 7, and the limit is 16 credits. Each section has a lecture and then a lab in its `meetings`.
- Lecture hours h from 0 to 4 are Monday, Wednesday and Friday at 8:00, 9:00, 10:00, 11:00 and 12:00, for 50 minutes. Those from 5 to 9 are the same on Tuesday and Thursday.
- Lab times t from 0 to 4 are 14:00 to 17:00 on each weekday. 5 and 6 are 18:00 to 21:00 on Monday and Tuesday.
- In each season, course c has a section for each h and t where (c + h + t) % 8 < 5, which makes about 44.

**Right answer.** Eight labs don't fit in seven times, so everyone takes two terms. README.md says that eight such classes "can take milliseconds for each student".

**What the program did.** `Simulate` gave that answer after 145 seconds for the 100 students, and each fix is one more run. With each section's lab listed ahead of its lecture, it gave an identical report in 0.008 seconds. Seven courses with six lab times take 0.17 seconds a student.

### For the owner to decide
Each of these follows README.md or NOTES.md, but could mislead a planner.
1. **The order of the course list can make a whole cohort late.** The degree needs six courses of 4 credits and two of 3, in 2 planned terms. With the small ones listed last, all 100 are on time. With them listed first, nobody is, and the credit limit is blamed. Should students pack their terms, or break such ties by their own taste?
2. **A required course that's only in spring can be blamed on the credit limit.** The degree needs A, which is only in spring, and 6 credits in all. P has 4 credits, Q has 3, and the limit is 6. The 53 students who take P in fall blame the limit, though "offer A in fall" puts all 100 on time.
3. **A change of major takes the blame even if it adds nothing.** Two majors both need just A, which has a pass rate of 0.5, and everyone changes after their first term. With `max_terms` of 2, all 54 extra terms go to the change, and none to failing A.
4. **Blame outlasts the major that it came from.** The first major needs a chain of three courses, and the second a chain of two others. Everyone changes after one of their 2 planned terms, and finishes in three. All 100 extra terms go to the first major's chain, which they gave up.
5. **Students who never finish may have no obstacle.** If `max_terms` equals `planned_terms`, there are no extra terms. With both at 1 and A only in spring, nobody graduates, no obstacle is listed, and "offer A in fall" saves 0 terms, though it puts all 100 on time.

### What else was tried
All of it went through the Go package, from a caller that isn't committed.
- About 470,000 lone students who were just on time, each then given one obstacle: a course to fail, a missing season or a full class. All graduated. Of the 137,000 who were late, 3% had a term blamed on a chain or the credit limit. Those that I read were like bugs 1 and 3, or followed the rules of blame in NOTES.md.
- About 10,000 random colleges of up to 45 courses and four seasons, with many corequisites. None panicked. 30 took from 3 to 21 seconds for at most 24 students, and I didn't look into why. README.md warns of such times for tangled choices of corequisite.
- 23,000 colleges with their cohorts and degrees reversed, earlier and later catalogs added, all credits multiplied by 7, and meetings, corequisites and requirements' courses listed twice. No record changed.
- 200,000 lone students with no setback, against a search of what could share a term. 19,000 of them had many corequisites, for README.md's gap about spare courses. Each graduated if they could. 49 ended with a course that they didn't need, just one of them among the 19,000. NOTES.md allows that for a shorter plan, and I didn't check that each had one.
- Pass rates, tastes and the independence of seeds over 100,000 students, seeds up to 2^64 - 1, a catalog of 10,000 courses, a JSON key that's doubled or in the wrong case, a byte order mark, memory over 1,200 runs and refusals, and README.md's Go example. All held.
