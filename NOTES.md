# Notes

## Open questions
SPEC.md is silent on these. Each has the answer that the library gives today.
- Does a student who changes major move to a newer catalog? No. They keep the year in which they entered.
- What if a major has no catalog for a student's year? The latest earlier one is still in force.
- May one course count toward two requirements? Yes. Its credits still count once toward the degree's total.
- May a course be taken in the same term as its prerequisite? No. There are no corequisites.

## Rules that must always hold
1. Nobody enrolls in a course before they have passed its prerequisites.
2. Nobody is in two classes that meet at the same time.
3. No class has more students than seats.
4. A repeated course earns its credits only once.
5. A student graduates in the first term when every requirement of their own catalog year is met, and not before.
6. Each extra term has one obstacle, which that student really met.
7. The same scenario always gives the same report.
