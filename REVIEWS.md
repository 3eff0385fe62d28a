# Reviews

## 2027-01-09, at f7a3cc8 (minimum enrollment)
One bug was found. The cases below use the defaults under "Cases" in TICKET.md, and seed 0.

### Bug: a fix promises savings from a class that never runs
**Input.** The degree needs P or Q, and Q needs Z first. P is offered only in spring, with a minimum that the 100 students can't reach. Run `planner` on this:

```json
{"seasons": ["fall", "spring"],
 "courses": [
  {"id": "P", "credits": 3, "pass_rate": 1, "sections": [
    {"id": "S", "season": "spring", "capacity": 1000, "min_enrollment": 101}]},
  {"id": "Q", "credits": 3, "pass_rate": 1, "prerequisites": [["Z"]], "sections": [
    {"id": "F", "season": "fall", "capacity": 1000}, {"id": "S", "season": "spring", "capacity": 1000}]},
  {"id": "Z", "credits": 3, "pass_rate": 1, "sections": [
    {"id": "F", "season": "fall", "capacity": 1000}, {"id": "S", "season": "spring", "capacity": 1000}]}],
 "degrees": [{"major": "m", "catalog_year": 2026, "requirements": [{"courses": ["P", "Q"], "min_courses": 1}]}],
 "cohorts": [{"name": "new", "size": 100, "major": "m", "year": 2026, "season": "fall",
              "max_credits": 15, "planned_terms": 2, "max_terms": 8}]}
```

**Right answer.** "offer P in fall" saves nothing, since that class is cancelled every time. README.md says "a new class that wouldn't run saves nothing", and the ticket was written because "a fix may promise savings from a class that we'd never run".

**What the program did.** It ranks that fix first, as saving over a third of the extra terms, with nobody in the class:

```text
Fix              Saves, of 400 extra terms  On time  Peak enrollment
offer P in fall  147                        +0       0
```

Seeds 1 and 2 give 156 and 148. It happens in the sample too, though rarely. With a minimum of 20 on every section and seed 8, "offer Finance in spring" saves 76 of 848, with a peak enrollment of 0. With seed 2, "move Accounting II to a free hour in fall" saves 32 of 764, also with a peak of 0. Minimums of 10 and 15 showed none in eight seeds.

These figures do match a run with the change made by hand, so README.md's promise and the rule that a fix is measured by such a run disagree here.

### For the owner to decide
Each of these follows README.md or NOTES.md, but could mislead a planner.
1. **The last cohorts look far worse than they are.** With a minimum of 10 on every section of the sample, 64 of its 240 students never finish, against none without. 60 of them are in the last year's cohorts, which nobody follows. Their terms count in the obstacles and the fixes, and the report gives no warning. Should there be a way to add cohorts that fill seats but aren't reported?
2. **Students never try another section after a cancellation.** A is required, and each season has a section with a minimum of 20 and then one with no minimum. All 15 students pick the first, eight terms running, and none graduates, though the second would have run. Likewise 50 students, with two sections of 40 seats and minimums of 15, leave 10 who never graduate. No fix is offered for either. This goes with the second open question in NOTES.md.
3. **One small lab can cancel the lecture for everyone.** Lec has a minimum of 15 and needs Lab, which has two sections of 12 seats with minimums of 10. Of 20 students, nobody ever gets Lec. This is the first open question in NOTES.md.
4. **Two groups can swap electives for ever.** The degree needs P or Q, each with a minimum of 60. The 100 students split 53 to 47, are put off at the same moments, and trade places. Nobody takes a class in eight terms.
5. **A class that wouldn't run can also rank as harmful.** The degree needs P or Q, P is only in spring with a minimum of 101, and the limit is 3 credits. "offer P in fall" costs 106 terms, with a peak enrollment of 0. Is that the answer wanted, or 0?
6. **Students keep trying a lecture and a lab that always clash.** The degree needs Lec or Q, and Q needs Z first. Lec and Lab list each other, and meet only at one hour in fall. Nobody graduates, though Z and then Q would do. The fixes do point to the clash.
7. **A longer plan than needed is blamed on the credit limit.** The degree needs P or Q, and P or R, at 3 credits a term. 32 students take Q and R, and their extra term is put down to the limit, though P alone would do.

### What else was tried, and held
All of it went through the Go package, from a caller that isn't committed.
- About 217,000 random colleges, with minimums, corequisites, circles, courses of no credits and changes of major, against a new audit of the records. No rule that it checks was broken, and no run panicked or took a second.
- 15,000 pairs of colleges without corequisites, where a course is always cancelled in one and always failed in the other. The students' choices and blame were the same.
- About 17,000 fixes, each against a run with that change made by hand. Every figure agreed.
- 160,000 lone students, half of them with some courses always cancelled, against a search for any way to graduate. Each graduated if there was one.
- 1,500 timetables of 8 to 12 classes, built from a known answer. None was missed.
- Minimums that are negative, fractional, null, too large or the largest allowed, odd names, an empty cohort, JSON that's empty, cut short or doubled, and 64 goroutines at once, half of them short of memory.
- 20,000 students through 1,000 courses took 12 seconds with no minimums, and 15 with minimums of 30. A cohort year mistyped as 20260, and a `max_terms` of 4,000, each took under 5.
