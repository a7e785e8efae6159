# Banquet Guest Guarantees

Wedding and conference clients change their guest counts right up to the day, and a hotel's contract
limits how far they may. This program reads the contract's terms and a log of the changes. It
reports how many guests the client has to pay for, how many meals to cook, and what still needs an
answer. It's a small command, and a [library](#the-library) for other Stet programs.

## A first example

A client books a dinner for 200. In the last week (168 hours), the number that they pay for can fall
by only 5%. In the last three days (72 hours), any increase needs the kitchen's consent. The kitchen
cooks 3% extra. The client drops to 192 with five days to go, and then asks for 205 with two to go.
[demo/dinner.json](demo/dinner.json) says all of that:

```json
{
  "plan": {
    "terms": {
      "cutoffs": [{"hours_before": 168, "allowance_percent": 5}],
      "consent_hours_before": 72,
      "overset_percent": 3
    },
    "departments": ["kitchen"],
    "functions": {
      "Dinner": {"starts": "2027-06-12T18:00:00Z", "menu": ["beef", "fish"]}
    }
  },
  "log": [
    {"at": "2027-05-01T10:00:00Z", "function": "Dinner",
     "action": {"count": {"id": "a", "guests": 200, "meals": {"beef": 120, "fish": 60}}}},
    {"at": "2027-05-02T09:00:00Z", "function": "Dinner",
     "action": {"acknowledge": {"department": "kitchen", "revision": 1}}},
    {"at": "2027-06-07T10:00:00Z", "function": "Dinner",
     "action": {"count": {"id": "b", "guests": 192}}},
    {"at": "2027-06-10T10:00:00Z", "function": "Dinner",
     "action": {"count": {"id": "c", "guests": 205}}}
  ]
}
```

From this folder, build the command, and ask how things stand on the day before the dinner:

```sh
stet build
tmp/main demo/dinner.json --at 2027-06-11T12:00:00Z
```

This is the whole report:

```text
As of 2027-06-11T12:00:00Z

Dinner, starting 2027-06-12T18:00:00Z
  Guaranteed: 192 (192 expected)
  Cook for: 198 (120 beef, 60 fish, 18 unassigned)
  Reduction available: 2
  Awaiting consent: guarantee 192 to 205 (count c, sent 2027-06-10T10:00:00Z)
  Unacknowledged: kitchen (revision 2)
    Revision                Issued  Expected  Guaranteed  Cook for  beef  fish
           1  2027-05-01T10:00:00Z       200         200       206   120    60
           2  2027-06-07T10:00:00Z       192         192       198   120    60
```

The client pays for 192. They could drop 10 guests in the last week and have dropped 8, so 2 are
left. The 205 binds nobody until the kitchen accepts it. The kitchen has seen the numbers for 200,
but not yet those for 192.

## The words that it uses

- A **function** is one gathering at an event, such as a lunch or a dinner. Each has its own
  numbers.
- A **count** is the client's number of guests for a function, with the meals that they have chosen.
- The **guarantee** is the least number of guests that the client pays for.
- A **cutoff** is a deadline after which the guarantee can fall only a little, or not at all. A
  **period** runs from one cutoff to the next.
- The **allowance** is how far the guarantee can fall in a period, in all. It's a percentage of the
  guarantee that stood at the cutoff, and what's left of it is the **reduction available**. A count
  that cuts more is still taken, but the guarantee falls only as far as it may, so fewer guests are
  then **expected** than are guaranteed.
- The **overset** is the spare meals. The number to **cook for** is the guarantee plus the overset,
  however few guests are expected. The meals that nobody has chosen are **unassigned**.
- A count is **late** once the deadline for consent has passed. If it would raise the guarantee or
  any meal, it's a **request**, which waits for the kitchen's answer.
- A **revision** is a numbered version of a function's numbers. Each **department**, such as the
  kitchen or billing, **acknowledges** the revisions that it has seen.

## The command

    tmp/main [FILE] [--at TIME]

With no file it reads standard input, and with no `--at` it reports as of now. An entry of the log
that breaks a rule is refused. It's named on standard error, as in `log[0]` for the first, and the
report is made without it. The exit code is then 1. It's 2 for input that can't be used, and 3 if
the report couldn't be written. The message about a mistake in a function's plan names that
function.

## The input

The file has a `plan` and a `log`. [demo/wedding.json](demo/wedding.json) is a longer example, with
two functions and three cutoffs, and [NOTES.md](NOTES.md) has the finer rules that this page leaves
out. Times are RFC 3339, with any offset, and are printed in UTC unless there's a
[calendar](#business-days).

### The plan

The `plan` has the departments, the functions with their menus, and these terms:

| Term | Meaning |
|-|-|
| `cutoffs` | From `hours_before` a function, its guarantee can fall by `allowance_percent` in all, or at 0 only rise. Each cutoff is later than the last, and allows no more. |
| `consent_hours_before` | From then on, a higher guarantee or more of any meal needs the kitchen's consent. With 0, nothing does, unless the function is postponed. |
| `overset_percent` | The spare meals to cook on top of the guarantee, which is 0 if it's left out. |

An entry that's dated exactly at a deadline is still in time.

A function may have its own `terms`. They replace the plan's altogether, so an overset that they
leave out is 0. All terms have to be valid, even those that no function uses.

The command doesn't take a menu on which a meal's name is empty or "unassigned", ignoring capitals
and any spaces around it, since the report would be unclear. The library takes any name.

### The log

The `log` lists what happened, in the order it was received. Each entry gives its time as `at`, its
`function`, and one of these as its `action`:

| Action | Meaning |
|-|-|
| `count` | The client's whole count, with an `id` that's new to the function. It replaces any request that's waiting. |
| `accept`, `decline` | The kitchen's answer to the count with that id. A request lapses if the function starts first. |
| `accept_part` | The kitchen accepts some of a request's guests, as in `{"accept_part": {"id": "b", "guests": 210}}`. `guests` is the new total, not the number added. |
| `acknowledge` | A department has seen that revision, which covers the earlier ones. Each change to a function's numbers is a revision, counting from 1. Accepting a request doesn't acknowledge it. |

A count that leaves out `meals` repeats the choices of the request that's waiting, or the agreed
choices if none is. Like any count, it's refused if they outnumber its guests. When `meals` is
given, a meal that's left out of it is 0, so `"meals": {}` clears the choices.

To take a request back, send the agreed count with its meals. Without `meals`, it would repeat the
request's choices.

A count that needs no consent applies in full. When one has to wait, any fall in the guests expected
and the guarantee applies at once, but the meals that it lowers wait too. If the agreed choices
would then outnumber the guests expected, just enough come off to fit. They come off the meals that
the count lowers, in the menu's order, each no further than it asks. Accepting grants the whole
count, and after a decline or a lapse the meals stay as they stood while it waited. The report lists
the guarantee if accepting would raise it, and then every meal that would change, up or down.

Accepting a part makes its number both the guests expected and the guarantee, with the overset on
top, and grants the request's meal choices. The other guests are declined, so nothing is left to
wait or lapse, and the client may ask for them again. It's refused wherever `accept` would be, and
unless the number is above the guarantee and no more than was asked for, so a request that only
changes meals has no part to accept. It's also refused if the request's meal choices outnumber it,
even if the overset would cover them, since only the client can say which would go. After a refusal,
the request goes on waiting.

An acknowledgment may give `cook_for`, the number that the department saw, as in
`{"acknowledge": {"department": "kitchen", "revision": 1, "cook_for": 210}}`. It's refused if that
revision has another number to cook for.

Only acknowledgments are taken once a function has started.

## Changing the file

The hotel dates each entry when it receives it. Those dates are trusted, and a count takes effect at
its date. A mistyped date or number is put right by correcting that entry in the log. A second count
wouldn't undo it, since every fall uses allowance, even one that undoes a rise.

After an edit to an entry, the terms or the calendar, every revision is worked out afresh. An
acknowledgment that gives `cook_for` is refused if its revision's number to cook for has changed.
**Nothing else notices an edit.** If you correct an accepted request from 230 to 320, the kitchen is
bound to 320. If you correct only the meals, every acknowledgment stands. So take out the
acknowledgments and answers that an edit affects, and ask for them again.

To move a function, earlier or later, change its `starts`, and give the time that it first had as
`original_start`. Every deadline then counts back from that, in hours (even 0) or business days.
Everything else goes by `starts`: the heading, how long entries are taken, and when a request lapses.
Moving `starts` alone judges the whole log afresh, which can undo a cutoff that had passed, or grant
a request that the kitchen declined.

## Business days

[demo/conference.json](demo/conference.json) wants the final count "by noon, three business days
before":

```json
{
  "plan": {
    "calendar": {"zone": "America/New_York", "holidays": ["2027-05-31"]},
    "terms": {
      "cutoffs": [
        {"business_days_before": 10, "by": "17:00", "allowance_percent": 10},
        {"business_days_before": 3, "by": "12:00", "allowance_percent": 0}
      ],
      "consent_business_days_before": 3,
      "consent_by": "12:00"
    },
    "departments": ["kitchen"],
    "functions": {
      "Lunch": {"starts": "2027-06-14T12:00:00-04:00"},
      "Coffee": {"starts": "2027-06-14T15:00:00-04:00", "terms": {
        "cutoffs": [{"hours_before": 48, "allowance_percent": 20}], "consent_hours_before": 4
      }}
    }
  },
  "log": [
    {"at": "2027-03-01T10:00:00-05:00", "function": "Lunch",
     "action": {"count": {"id": "a", "guests": 200}}},
    {"at": "2027-05-29T10:00:00-04:00", "function": "Lunch",
     "action": {"count": {"id": "b", "guests": 185}}}
  ]
}
```

With `--at 2027-06-01T13:00:00Z`, its report begins:

    As of 2027-06-01T09:00:00-04:00

    Lunch, starting 2027-06-14T12:00:00-04:00
      Guaranteed: 185 (185 expected)
      Cook for: 185 (185 unassigned)
      Reduction available: 5
      Next cutoff: 2027-06-09T12:00:00-04:00, then 0 available
      Consent needed: after 2027-06-09T12:00:00-04:00

| In the `calendar` | Meaning |
|-|-|
| `zone` | The hotel's IANA time zone. |
| `weekend` | Up to six weekdays, which are `["saturday", "sunday"]` if it's left out. |
| `holidays` | Local dates, if there are any. Every other date that's not on the weekend is a business day. |

- With a calendar, a cutoff may give `business_days_before`, from 1 to 365, and `by`, as HH:MM, in
  place of `hours_before`. The deadline for consent has the same two forms.
- The days count back from the local date of the start, which itself never counts. If the clocks
  show the time twice, it's the second. If they skip it, it moves forward by the length of the jump.
  Hours are still elapsed hours.
- A list may mix both kinds of cutoff. Each allows no more than the one before it, and is later than
  the last of its own kind. For each function, a cutoff is ignored if one that's listed after it
  falls at the same moment or earlier.
- The report's times are local. Until a function has started, it shows the next cutoff, with the
  reduction that would be available just after it, and when consent is needed, which may be `now`.
  A deadline that isn't before the start gets no line.

The zones' rules are built into the program, from Stet's `tzdata`, and the machine's own are never
used. So if a country changes its clocks, build it again with a Stet that has the new rules.

## The library

Add it to your project with `stet add DIR hotel/banquet`, where DIR is this folder, and start at
`replay` in [banquet.stet](banquet.stet). To follow one function as its entries arrive, use
[`Function`](src/function.stet). Neither reads the clock or any file. A `Count` and a call of
`Function.submit` can both leave out `meals`. To accept a part, log
`:accept_part(Part { id, guests })`, or call `Function.accept_part(at, id, guests)`. An
`Acknowledgment` and a call of `Function.acknowledge` can both give `cook_for`. In `Numbers`, the
number to cook for is called `prepare`.

A `Status` has the deadlines ahead as `next_cutoff` and `consent_needed`, with or without a calendar,
and a `Function` has methods of those names. `Function.new` takes the calendar after the terms, and
then `original_start`, which is also a field of `FunctionPlan`.

Building a plan or a function from invalid parts panics, so check what you don't trust with
`Cutoffs.of`, `Weekend.of` and `Terms.needs_calendar`, or read the plan from JSON.

```stet
import hotel/banquet {
  Calendar, ClockTime, Count, Cutoff, Entry, FunctionPlan, Plan, Terms, TimeZone,
}

fn main() {
  now = Clock.now()
  zone = TimeZone.read("America/New_York") else panic("that's a zone")
  plan = Plan {
    calendar: Calendar { zone },
    terms: Terms {
      cutoffs: [Cutoff { hours_before: 168, allowance_percent: 5 }],
      consent_business_days_before: 10,
      consent_by: ClockTime { hour: 12 },
    },
    departments: Set.of(["kitchen"]),
    functions: Map.of_pairs([("Lunch", FunctionPlan { starts: now + 100h })]),
  }

  log = [
    Entry { at: now - 500h, function: "Lunch", action: :count(Count { id: "a", guests: 200 }) },
    Entry { at: now, function: "Lunch", action: :count(Count { id: "b", guests: 150 }) },
  ]

  // This stops at a refused entry. To carry on without the entry, return from the closure.
  for status in banquet.replay(plan, log, now, (_, reason) => fail reason) {
    Console.print("{status.name}: {status.numbers.guarantee}")  // Lunch: 190
    if status.consent_needed is some(:now) { Console.print("An increase needs consent.") }
  }
}
```

## What's proved and what's tested

What's proved has been checked by Stet for every plan and log that there could be. What's only
tested has been tried on many examples, so a mistake there is unlikely, but possible.

It's proved that:

- Several small reductions never add up to more than the allowance, and the client gets all of the
  reduction that's available.
- A late increase binds the kitchen only after it accepts, and only to what it accepted.
- The chosen and unassigned meals add up exactly to the number to cook for, which is never less than
  the client pays for.
- A change to the numbers stays on a department's list until that department acknowledges it.
- An entry that's refused changes nothing, and is always reported.

Reading the file and writing the report are only tested. So is most of the work of turning "by noon,
three business days before" into an exact time.

**Every proof takes the log on trust.** So a backdated count can get around a cutoff or the
kitchen's consent. A count that's dated after the report can block a reduction that the report
shows. And if you [change the file](#changing-the-file), the acknowledgments and answers stay, so a
department can seem to have acknowledged or accepted numbers that it never saw.

The rest of this section gives the details.

### Each function

These are proved of each function, for any counts, answers and acknowledgments.
[src/rules.stet](src/rules.stet) says exactly which entries are taken, and what each one does, and
[src/promises.stet](src/promises.stet) checks much of that a second way.

- The falls of the guarantee in one period never add up to more than that period's allowance.
- Of the cutoffs that have passed, the last one listed is in force, so an earlier one never comes
  back. A cutoff is ignored exactly when one that's listed after it falls no later.
- The next cutoff shown is the first that hasn't passed and isn't ignored, if that's before the
  start. If nothing else is entered, the reduction shown stays available until then, and the one
  shown for afterward is what's available just after it.
- The time shown for consent is its deadline, and a count that's sent by then never has to wait.
- A valid count that's in time is always taken, and can use all of the reduction that's available.
  It never raises the guarantee above the number that it asks for.
- A count that leaves out `meals` never changes what the client has chosen: the choices of the
  request that's waiting, or the agreed ones if none is.
- A count waits exactly when it's late and would raise the guarantee or a meal. Meanwhile the guests
  expected are the lesser of what's asked for and what was guaranteed. Only the agreed meals that no
  longer fit those guests come off, in the menu's order and each no further than the count asks.
  A decline or a lapse changes no number.
- Once consent is needed, only an acceptance raises the guarantee, the number to cook for or the
  count of any chosen meal. It has to name the request that's waiting, and grants just that one, in
  whole or in part.
- The kitchen can accept part of a request whenever it could accept all of it. The number has to be
  above the guarantee, no more than was asked for, and enough for the request's meal choices. Any
  other part is refused.
- Once a part is accepted, the guarantee and the guests expected are exactly its number, the meal
  choices are the request's, and nothing waits. It issues one revision, and neither uses nor adds to
  the current period's allowance. Later allowances are a share of the higher guarantee.
- A part that's taken, and names all of the guests that were asked for, does just what `accept` does.
- Meal choices and unassigned meals add up exactly to the number to cook for, which is never less
  than the guarantee.
- An entry issues one revision if it changes the numbers, and otherwise none. That revision holds the
  new numbers and bears the entry's time, and no later entry rewrites it.
- Only a department's own acknowledgment takes a revision off its list. An acknowledgment is taken
  exactly when the revision that it names comes earlier in the log, is dated no later, and has the
  number to cook for that it gives, if it gives one.
- A `Function` shows no reduction as available at a time when it would refuse any count.
- An entry that's refused changes nothing, and no entry changes another function.

### Deadlines

The rules above hold wherever the deadlines fall. These are proved of finding a deadline:

- Counting back from a date ends on a business day, just that many business days earlier, and adding
  holidays never makes it end on a later date.
- A function that gives its original start has the same cutoff in force, and needs consent, at just
  the times that it did before it was moved. That leaves out the very first microsecond that a
  `Moment` can hold, some 18,000 years ago.

The rest is only tested: taking the hours, days and time from the terms, the start's local date,
which dates are business days, and the moment that a local time stands for. That includes a test
around every zone's clock changes from 1800 to 2059.

### A whole event

These are proved of `replay`, for any plan, log and time:

- Each function starts with no count, with the plan's start, original start, menu and calendar, and
  with its own terms or else the plan's. Each entry is passed to its function unchanged, unless it
  names a function or a department that isn't in the plan.
- There's a status for each function, in the plan's order. It shows the numbers, the reduction
  available, the deadlines ahead, the waiting or lapsed request, the revisions and each department's
  list, after just the entries that are dated by that time and aren't refused.
- A revision stays on a department's list until the log has that department's acknowledgment of it,
  or of a later one.
- No late revision gives the kitchen more to cook, unless the log has an acceptance for that function
  at that very time. If it's of a part, the guarantee is the number that it names. See
  [src/harms.stet](src/harms.stet).
- It finds every entry that the rules refuse, and no other.
- It never panics, though it could run out of memory.

`replay` does all of that before it calls your `on_refusal`, so those proofs don't depend on it.

### The command's own work

It's proved that the command, once it has read its input, writes a line to standard error for every
refused entry, and names no other as refused. That proof also covers the loop in `replay` that calls
`on_refusal`, though only as the command uses it. The reasons, the order of the lines, and that none
is repeated are only tested.

Reading the JSON and the options, naming the function that has a mistake, writing the report and the
exit codes are only tested, and no proof rules out a panic there. Ranges, the form of each deadline,
the order of cutoffs, the meals' names and that business days have a calendar are checked at run
time.

### The tests

The tests also compare replays with a plain model, on random logs, calendars, terms, functions, menus
and departments. They run the built command on 200,000 counts and as many refusals, and under several
machine zones. They also run this page's first example, and the library's from another project.
