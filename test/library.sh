#!/bin/sh
# Adds the library to a new project, as its users do, and runs README.md's example there.
set -eu

library=$(cd "$(dirname "$0")/.." && pwd)

stet new caller tool empty > /dev/null
cd caller
stet add "$library" hotel/banquet
awk '/^```/ { inside = ($0 == "```stet"); next } inside' "$library/README.md" > src/main.stet

printed=$(stet run)
expected="Lunch: 190
An increase needs consent."
[ "$printed" = "$expected" ] || { echo "expected '$expected', but got '$printed'"; exit 1; }
