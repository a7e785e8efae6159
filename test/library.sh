#!/bin/sh
# Adds the library to a new project, as its users do, and runs README.md's example there.
set -eu

library=$(cd "$(dirname "$0")/.." && pwd)

stet new caller tool empty > /dev/null
cd caller
stet add "$library" hotel/banquet
awk '/^```/ { inside = ($0 == "```stet"); next } inside' "$library/README.md" > src/main.stet

printed=$(stet run)
expected="Lunch: 190
An increase needs consent."
[ "$printed" = "$expected" ] || { echo "expected '$expected', but got '$printed'"; exit 1; }

# A caller can also accept a part, both in a log and when it follows one function.
cat > src/main.stet <<'END'
import hotel/banquet { Count, Entry, Function, FunctionPlan, Part, Plan, Terms }

fn main() {
  at = Clock.now()
  terms = Terms { cutoffs: [], consent_hours_before: 72 }
  var lunch = Function(at + 1h, Set(), terms)
  lunch.submit(at, "a", 230)
  lunch.accept_part(at, "a", 210)

  functions: Map<Text, FunctionPlan> = Map.of_pairs([("Lunch", FunctionPlan { starts: at + 1h })])
  log = [
    Entry { at, function: "Lunch", action: :count(Count { id: "a", guests: 230 }) },
    Entry { at, function: "Lunch", action: :accept_part(Part { id: "a", guests: 210 }) },
  ]

  plan = Plan { terms, departments: Set(), functions }
  statuses = banquet.replay(plan, log, at, (_, reason) => fail reason)
  Console.print("{lunch.numbers().guarantee} {statuses[0].numbers.guarantee}")
}
END

printed=$(stet run)
[ "$printed" = "210 210" ] || { echo "expected '210 210', but got '$printed'"; exit 1; }

# It can give an original start and the number that a department saw, in both ways too.
cat > src/main.stet <<'END'
import hotel/banquet { Acknowledgment, Count, Entry, Function, FunctionPlan, Plan, Terms }

fn main() {
  at = Clock.now()
  terms = Terms { cutoffs: [], consent_hours_before: 72 }
  var lunch = Function(at + 100h, Set(), terms, original_start: at + 1h)
  lunch.submit(at, "a", 230)
  lunch.accept(at, "a")
  lunch.acknowledge(at, "kitchen", 1, cook_for: 200) catch reason { Console.print("{reason}") }

  moved = FunctionPlan { starts: at + 100h, original_start: at + 1h }
  seen = Acknowledgment { department: "kitchen", revision: 1, cook_for: 320 }
  log = [
    Entry { at, function: "Lunch", action: :count(Count { id: "a", guests: 230 }) },
    Entry { at, function: "Lunch", action: :accept("a") },
    Entry { at, function: "Lunch", action: :acknowledge(seen) },
  ]

  functions: Map<Text, FunctionPlan> = Map.of_pairs([("Lunch", moved)])
  plan = Plan { terms, departments: Set.of(["kitchen"]), functions }
  _ = banquet.replay(plan, log, at, (_, reason) => Console.print("{reason}"))
}
END

printed=$(stet run)
expected="revision 1 says to cook for 230, not 200
revision 1 says to cook for 230, not 320"
[ "$printed" = "$expected" ] || { echo "expected '$expected', but got '$printed'"; exit 1; }
