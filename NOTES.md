# Notes

## Rules that must always hold
1. Several small reductions never add up to more than the allowance for that period.
2. The client gets all of the reduction that's shown as available, and the guarantee never rises
   above a number that they asked for.
3. A late increase binds the kitchen only after it accepts, and only to the request that it accepted,
   or to the part of it that it named.
4. Meal choices and unassigned meals always add up exactly to the number being prepared.
5. The kitchen never cooks for fewer guests than the client pays for.
6. Every change to the numbers stays on a department's list until that department acknowledges it.
7. An entry that's refused changes nothing.
8. A count that leaves out `meals` never changes what the client has chosen.
9. While a count waits, or once it's declined or has lapsed, it has cost the client no agreed meal
   beyond those that had to go to fit the guests expected.
10. Every refused entry is reported, and no other.
11. Once a cutoff has passed, none that's listed before it comes into force again.
12. If nothing else is entered, the reduction shown stays available up to the next cutoff shown, and
    no count waits up to the time shown for consent.
13. Adding a holiday never makes a deadline later.
14. No answer depends on the machine's own time zone.
15. Once a part is accepted, the guarantee is exactly the number that the kitchen named.
16. A part that's taken, and names all of the guests that were asked for, does just what `accept`
    does.
17. A function that gives its original start has exactly the deadlines that it had before it was
    moved.
18. An acknowledgment that gives `cook_for` is never taken for a revision with another number.
19. A part that the request's meal choices outnumber is refused, even if the overset would cover
    them.

## Other rules
- A count takes effect when it's dated, and the date is trusted. So one that's dated before the
  cutoffs can cut or raise the guarantee freely, unless the function has a later count or answer.
- A count that's dated in the future is taken, and blocks the function's counts and answers that are
  dated before it. Until its date, the report doesn't mention it, and still shows a reduction.
- A deadline is whole hours of elapsed time before its function's original start, or a local time
  some business days before the local date of that. Of a time that the clocks show twice it's the
  second, and one that they skip moves forward by the length of the jump, even past the start.
- A deadline that falls after `starts`, as when a function is brought forward, never applies.
- `original_start` keeps only the deadlines. So postponing a function lets a request that had lapsed
  wait again, and bringing one forward refuses the counts and answers that are dated after `starts`.
- For each function, a cutoff is ignored if one that's listed after it falls no later.
- The reduction shown for after the next cutoff leaves out entries that are dated after the report.
- A function's own terms replace the plan's altogether.
- A `null` calendar, `original_start`, `cook_for`, function's terms or part of a deadline counts as
  left out.
- Zones and weekdays are spelled exactly, as in "America/New_York" and "saturday".
- A time in a refusal's message is in UTC, even with a calendar, since it isn't part of the report.
- An allowance is a percentage of the guarantee that stood at the cutoff, rounded down. What one
  period leaves unused doesn't carry over to the next.
- Every fall uses allowance, even one that only undoes a rise.
- A count that cuts more than the allowance is taken, and the guarantee falls as far as it may. It
  doesn't fall again at the next cutoff unless the client sends another count.
- The kitchen cooks for the guarantee, even if fewer guests are expected, plus the overset, which is
  rounded up.
- An entry dated exactly at a deadline, or at the function's start, is still in time.
- Meals that came off to fit the guests expected don't come back if the request is declined or
  replaced. Asking for them again is a late increase.
- A request that's accepted in part counts as accepted, and not as declined under rule 9. So a meal
  that it lowers is lowered all the way, however few of its guests are accepted.
- `"meals": null` is invalid input, since it could mean either to keep the choices or to clear them.
- A function with no count has a guarantee of 0. So a first count that comes after a cutoff has no
  allowance in that period, and one that comes late needs the kitchen's consent.
- A count or an answer that's dated before its function's latest one is refused, since it would
  rewrite revisions that departments may have acknowledged. Ties go in the log's order.
- A revision bears the time of the count or the acceptance that made it. An acknowledgment that's
  dated before then, or that comes earlier in the log, is refused.
- A wrong `cook_for` is refused even if the department has already acknowledged that revision.
- A `Function` that's used directly has no list of departments, so it takes any department's name.
- The whole log decides which entries are refused, whatever time the report is for.
- Names and ids are compared exactly, so "Beef" isn't "beef".
