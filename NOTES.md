# Notes

## Rules that must always hold
1. Several small reductions never add up to more than the allowance for that period.
2. The client gets all of the reduction that's shown as available. If nothing else is entered, it
   stays available up to the next cutoff shown.
3. The guarantee never rises above a number that the client asked for.
4. No count waits up to the time shown for consent.
5. A late increase binds the kitchen only after it accepts, and only to the request that it
   accepted. If it accepts a part, the guarantee is exactly the number that it named, and a part
   that's taken for all of the guests does just what `accept` does. A part that the request's meal
   choices outnumber is refused, even if the overset would cover them.
6. Meal choices and unassigned meals always add up exactly to the number being prepared, which is
   never less than the client pays for.
7. A count that leaves out `meals` never changes what the client has chosen.
8. While a count waits, or once it's declined or has lapsed, it has cost the client no agreed meal
   beyond those that had to go to fit the guests expected.
9. Every change to the numbers stays on a department's list until that department acknowledges it.
   An acknowledgment that gives `cook_for` is never taken for a revision with another number.
10. An entry that's refused changes nothing. Every refused entry is reported, and no other.
11. Once a cutoff has passed, none that's listed before it comes into force again.
12. Adding a holiday never makes a deadline later.
13. A function that gives its original start has exactly the deadlines that it had before it was
    moved.
14. No answer depends on the machine's own time zone.

## Other rules
These are the rules that neither SPEC.md nor README.md gives.

### Numbers
- An allowance is rounded down, and the overset is rounded up.
- What one period leaves of its allowance doesn't carry over to the next.
- If a count cuts more than the allowance, the guarantee doesn't fall again at the next cutoff
  unless the client sends another count.
- A function with no count has a guarantee of 0. So a first count that comes after a cutoff has no
  allowance in that period, and one that comes late needs the kitchen's consent.
- Meals that came off to fit the guests expected don't come back when the request is replaced.
  Asking for them again is a late increase.
- A request that's accepted in part counts as accepted, and not as declined under rule 8. So a meal
  that it lowers is lowered all the way, however few of its guests are accepted.

### Times
- A count or an answer that's dated before its function's latest one is refused, since it would
  rewrite revisions that departments may have acknowledged. Ties go in the log's order.
- An entry that's dated exactly at the function's start is still in time.
- The whole log decides which entries are refused, whatever time the report is for. So a count
  that's dated in the future is taken, but until then the report leaves it out, even from the
  reduction shown for after the next cutoff.
- A deadline that falls after `starts` never applies. That can happen when a function is brought
  forward, or when the clocks skip the deadline's time.
- Postponing a function lets a request that had lapsed wait again, and bringing one forward refuses
  the counts and answers that are dated after `starts`.
- A time in a refusal's message is in UTC, even with a calendar, since it isn't part of the report.

### Input
- Names, ids, zones and weekdays are compared exactly, so "Beef" isn't "beef".
- A `null` calendar, `original_start`, `cook_for`, function's terms or part of a deadline counts as
  left out. But `"meals": null` is invalid, since it could mean either to keep the choices or to
  clear them.
- A wrong `cook_for` is refused even if the department has already acknowledged that revision.
- A `Function` that's used directly has no list of departments, so it takes any department's name.
