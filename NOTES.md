# Notes

## Open questions for the owner
SPEC.md doesn't settle these. Each has the answer that the program gives today.

- **Does a count take effect when it's dated, or when it's received?** When it's dated, and the date
  is trusted. A count that arrives on the day, dated before the cutoffs, can cut or raise the
  guarantee freely, with no consent, unless the function has a later count or answer. So the hotel
  should write the dates, and not the client. The alternative is to refuse a count or an answer that's
  dated before any earlier entry of the log, but then one wrong date would block every function.
- **What if a count is dated in the future by mistake?** It's taken, and every count or answer for
  that function that's dated before it is refused until the log is corrected. Until its date, the
  report doesn't mention it, and still shows a reduction as available. The alternative is to warn of
  any entry that's later than the present.
- **What is an allowance a share of?** It's a percentage of the guarantee that stood at the cutoff,
  rounded down. What one period leaves unused doesn't carry over to the next.
- **Does a rise give back allowance that was used?** No. Every fall counts, even one that only undoes
  a rise. So a client with 100 guests and a 10% allowance, who types 1,100 and corrects it to 110 at
  once, is left paying for 1,090. The alternative is to let a rise be undone within its period.
- **What if the client cuts more than the allowance?** The count is taken, and the guarantee falls
  as far as it may. It doesn't fall again at the next cutoff unless the client sends another count.
- **What does the kitchen cook for?** The guarantee, even if fewer guests are expected, plus the
  hotel's overset: a percentage of spare meals, rounded up.
- **Is more of one meal a late increase, if the total doesn't rise?** Yes, since the kitchen has to
  find the food.
- **What if a late count both lowers and raises numbers?** What it lowers applies at once, so a slow
  answer can't cost the client an allowance. So if the kitchen declines a swap from beef to fish,
  those guests are left with unassigned meals. And a late count that leaves out `meals` cancels every
  choice, which then needs consent to restore. The alternative is for the whole count to wait.
- **Are cutoffs in business days?** No. They're whole hours of elapsed time before each function.

## Rules that must always hold
1. Several small reductions never add up to more than the allowance for that period.
2. The client gets all of the reduction that's shown as available, and the guarantee never rises
   above a number that they asked for.
3. A late increase binds the kitchen only after it accepts, and only to the request that it accepted.
4. Meal choices and unassigned meals always add up exactly to the number being prepared.
5. The kitchen never cooks for fewer guests than the client pays for.
6. Every change to the numbers stays on a department's list until that department acknowledges it.
7. An entry that's refused changes nothing.

## Other rules
- An entry dated exactly at a cutoff, or at the function's start, is still in time.
- A function with no count has a guarantee of 0. So a first count that comes after a cutoff has no
  allowance in that period, and one that comes late needs the kitchen's consent.
- A count or an answer that's dated before its function's latest one is refused, since it would
  rewrite revisions that departments may have acknowledged. Ties go in the log's order.
- A revision bears the time of the count or the acceptance that made it. An acknowledgment that's
  dated before then, or that comes earlier in the log, is refused.
- A `Function` that's used directly has no list of departments, so it takes any department's name.
- The whole log decides which entries are refused, whatever time the report is for.
- Names and ids are compared exactly, so "Beef" isn't "beef".
