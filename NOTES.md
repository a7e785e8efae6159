# Notes

## Open questions for the owner
SPEC.md doesn't settle these. Each has the answer that the program gives today.

- **What is an allowance a share of?** It's a percentage of the guarantee that stood at the cutoff,
  rounded down. What one period leaves unused doesn't carry over to the next.
- **Does a rise give back allowance that was used?** No. Every fall counts, even one that only undoes
  a rise.
- **What if the client cuts more than the allowance?** The count is taken, and the guarantee falls
  as far as it may. It doesn't fall again at the next cutoff unless the client sends another count.
- **What does the kitchen cook for?** The guarantee, even if fewer guests are expected, plus the
  hotel's overset: a percentage of spare meals, rounded up.
- **Is more of one meal a late increase, if the total doesn't rise?** Yes, since the kitchen has to
  find the food.
- **What if a late count both lowers and raises numbers?** What it lowers applies at once, so a slow
  answer can't cost the client an allowance. So if the kitchen declines a swap from beef to fish,
  those guests are left with unassigned meals.
- **Are cutoffs in business days?** No. They're whole hours of elapsed time before each function.

## Rules that must always hold
1. Several small reductions never add up to more than the allowance for that period.
2. The client gets all of the reduction that's shown as available, and the guarantee never rises
   above a number that they asked for.
3. A late increase binds the kitchen only after it accepts, and only to the request that it accepted.
4. Meal choices and unassigned meals always add up exactly to the number being prepared.
5. The kitchen never cooks for fewer guests than the client pays for.
6. Every change to the numbers stays on a department's list until that department acknowledges it.
7. An entry that's refused changes nothing.

## Other rules
- An entry dated exactly at a cutoff, or at the function's start, is still in time.
- A function with no count has a guarantee of 0. So a first count that comes after a cutoff has no
  allowance in that period, and one that comes late needs the kitchen's consent.
- A count or an answer that's dated before its function's latest one is refused, since it would
  rewrite revisions that departments may have acknowledged. Ties go in the log's order.
- A `Function` shows no reduction as available at a time when it would refuse a count.
- A revision bears the time of the count or the acceptance that made it. An acknowledgment that's
  dated before then is refused.
- The whole log decides which entries are refused, whatever time the report is for.
- Names and ids are compared exactly, so "Beef" isn't "beef".
