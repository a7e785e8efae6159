#!/bin/sh
# Adds the library to a new project, as its users do, and runs programs there that call it.
set -eu

library=$(cd "$(dirname "$0")/.." && pwd)

stet new caller tool empty > /dev/null
cd caller
stet add "$library" hotel/banquet

# Runs the program that's on standard input, and expects it to print a line for each argument.
expect_lines() {
  cat > src/main.stet
  printed=$(stet run)
  expected=$(printf '%s\n' "$@")
  [ "$printed" = "$expected" ] || { echo "expected '$expected', but got '$printed'"; exit 1; }
}

# README.md's example works as it's shown.
awk '/^```/ { inside = ($0 == "```stet"); next } inside' "$library/README.md" |
  expect_lines "Lunch: 190" "An increase needs consent."

# A caller can also accept a part, both in a log and when it follows one function.
expect_lines "210 210" <<'END'
import hotel/banquet { Count, Entry, Function, FunctionPlan, Part, Plan, Terms }

fn main() {
  at = Clock.now()
  terms = Terms { cutoffs: [], consent_hours_before: 72 }
  var lunch = Function(at + 1h, Set(), terms)
  lunch.submit(at, "a", 230)
  lunch.accept_part(at, "a", 210)

  functions: Map<Text, FunctionPlan> = Map.of_pairs([("Lunch", FunctionPlan { starts: at + 1h })])
  log = [
    Entry { at, function: "Lunch", action: :count(Count { id: "a", guests: 230 }) },
    Entry { at, function: "Lunch", action: :accept_part(Part { id: "a", guests: 210 }) },
  ]

  plan = Plan { terms, departments: Set(), functions }
  statuses = banquet.replay(plan, log, at, (_, reason) => fail reason)
  Console.print("{lunch.numbers().guarantee} {statuses[0].numbers.guarantee}")
}
END

# It can give an original start and the number that a department saw, in both ways too.
expect_lines "revision 1 says to cook for 230, not 200" \
  "revision 1 says to cook for 230, not 320" <<'END'
import hotel/banquet { Acknowledgment, Count, Entry, Function, FunctionPlan, Plan, Terms }

fn main() {
  at = Clock.now()
  terms = Terms { cutoffs: [], consent_hours_before: 72 }
  var lunch = Function(at + 100h, Set(), terms, original_start: at + 1h)
  lunch.submit(at, "a", 230)
  lunch.accept(at, "a")
  lunch.acknowledge(at, "kitchen", 1, cook_for: 200) catch reason { Console.print("{reason}") }

  moved = FunctionPlan { starts: at + 100h, original_start: at + 1h }
  seen = Acknowledgment { department: "kitchen", revision: 1, cook_for: 320 }
  log = [
    Entry { at, function: "Lunch", action: :count(Count { id: "a", guests: 230 }) },
    Entry { at, function: "Lunch", action: :accept("a") },
    Entry { at, function: "Lunch", action: :acknowledge(seen) },
  ]

  functions: Map<Text, FunctionPlan> = Map.of_pairs([("Lunch", moved)])
  plan = Plan { terms, departments: Set.of(["kitchen"]), functions }
  _ = banquet.replay(plan, log, at, (_, reason) => Console.print("{reason}"))
}
END
