# Reviews

## 2027-01-08, after `accept_part` (a0a1bbe)

No bug found.

### What was tried
- 12,000 random events were run through the built command, and each whole report, list of refused
  entries and exit code was compared with a model written apart from the project's. They had parts
  at and past both limits, entries tied or exactly at a deadline, mixed cutoffs, and zones drawn from
  597, in months when clocks change. All agreed, once the model had Stet's newer rules for Cuba,
  Morocco, Western Sahara and parts of Canada.
- About 100 odd inputs: malformed parts, repeated keys, extreme numbers and years, control characters
  and other scripts in names. Also a file cut short, doubled or linked, and the report piped back in.
- From another project: a plan and log written as JSON and read back, a part accepted twice, and a
  `Function` asked about times long before and after its entries.
- 500,000 entries, 10,000 functions with 365 business days, and a menu of 500 each took under 1 s.

### For the owner to decide
These follow from rules in README.md or NOTES.md, but could hurt someone. Each example is a dinner at
2027-06-12T18:00Z, with cutoffs of 10% at 336 hours and 0% at 72, and consent from 72 hours.

1. **Correcting the log keeps the old acknowledgments.** A count of 210 is mistyped as 120, and the
   kitchen acknowledges revision 1. The entry is then corrected, as README.md advises. The report
   says to cook for 210, with "Unacknowledged: nothing", though the kitchen only ever saw 120.
   Should README.md say to take out that function's later acknowledgments too, or should an
   acknowledgment name the numbers that were seen?
2. **The kitchen can't take part of a request in which every guest has chosen a meal.** From 200
   (120 beef, 80 fish), the client asks late for 230 (130 beef, 100 fish). A part of 210 is refused,
   as is any below 230. So for such a dinner the ticket's "we can do 210" still needs another count.
   This is the open question in NOTES.md.
3. **A part grants the whole change of meals.** From the same 200, the client asks late for 230
   (20 beef, 180 fish). A part of 201 binds the kitchen to 100 more fish, and drops 100 beef.
4. **A count that's dated in the future blocks the reduction that's shown.** After a count of 200,
   another is misdated June 9. On June 1 the report doesn't mention it, shows "Reduction available:
   20" and exits 0. A count of 185 sent then is refused. Should the report warn of later entries?
5. **A backdated count gets around the cutoffs.** After a count of 200 on May 1, a count of 50 that
   comes on June 11, but is dated May 11, cuts the guarantee to 50 with no warning. The owner has
   already ruled that dates are trusted, so this and 4 need only a look.
6. **A declined request can raise the guests expected.** With 200 guaranteed and 150 expected, the
   client asks late for 230 and the kitchen declines. The report then says 200 expected, a number
   that's in neither of those counts, in a new revision. What's paid for and cooked doesn't change.

## 2027-01-08, a second review of the same code (9f0aa4a)

No bug found.

### What was tried
- 2,000 random events gave the same output and exit code as the build from before `accept_part`. The
  1,000 with no calendar also matched the build from before business days. No report changed when
  the log was grouped by function, had each entry twice, or lost its refused entries.
- Changing the plan under an existing log, and correcting or withdrawing a request.
- Other spellings of times, dates, zones, percentages and actions, entries a microsecond late, other
  encodings, names that look like the report's own words, and closed, full or slow streams.
- From another project: a copied `Function`, a calendar built in code, and the earliest and latest
  starts that a `Moment` can hold.
- 1,000 departments with 10,000 revisions, 5,000 cutoffs, ten years of holidays in a row, and a menu
  of 5,000 each took under 3 s.

### For the owner to decide
These use the same dinner and terms as the six above, unless they say otherwise. In 7 and 8 the plan
is edited, which neither README.md nor NOTES.md mentions. Each answer is right for the file as it
then stands.

7. **Postponing a function grants requests that the kitchen never accepted.** After a count of 200,
   the client asks for 230 at 2027-06-10T10:00Z, and it waits. The dinner's `starts` is then moved
   a day later. The report says "Guaranteed: 230" and exits 0. If the kitchen had declined, it's
   still 230, and the decline is refused with exit code 1. Cutoffs that had passed come undone too:
   a count of 150 on June 1 left the guarantee at 180, but it's 150 once the dinner is moved a week
   later. Should a change of start be an entry in the log, so that earlier decisions stand?
8. **Changing the terms or the holidays changes the numbers, and no department is told.** The kitchen
   has acknowledged a count of 200, and then `overset_percent` is set to 10. The report says to cook
   for 220, with "Unacknowledged: nothing". Or take one cutoff of 0%, by noon in New York three
   business days before. A cut from 200 to 150 at 2027-06-09T10:00Z is in time, and the kitchen
   acknowledges it. Adding June 11 as a holiday puts the guarantee and the number to cook for back
   to 200, again with nothing unacknowledged. Should README.md warn of this?
9. **Correcting a request keeps the kitchen's acceptance.** A late request for 320 is mistyped as 230,
   and the kitchen accepts. The entry is corrected, as README.md advises, and the kitchen is now bound
   to 320, with exit code 0. Should README.md say to take out the answer too?
10. **A request that the client took back can still be accepted.** From 200 (120 beef, 80 fish), the
    client asks late for 230 (120 beef, 110 fish), and then rings to say "back to 200". That count,
    entered with no `meals`, repeats the 230 choices and is refused, with exit code 1. The kitchen
    then accepts, and the client pays for 230. Only standard error mentions the refused count.
    Should the report show it too?
11. **An error in a function's plan doesn't say which function.** With `"starts": "x"`, the message
    names `"plan.functions.*.starts"`, and gives no line. A bad deadline in a function's own terms is
    reported in the same way. In a conference with many functions, each has to be checked by hand.
