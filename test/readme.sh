#!/bin/sh
# Checks that README.md's first example shows the demo's file, and all of the report on it.
set -eu

project=$(cd "$(dirname "$0")/.." && pwd)

# Prints the first block of code that's in this language.
block() {
  awk -v fence="\`\`\`$1" '
    inside && /^```/ { exit }
    inside { print }
    $0 == fence { inside = 1 }
  ' "$project/README.md"
}

block json | diff - "$project/demo/dinner.json"

arguments=$(block sh | sed -n 's|^tmp/main ||p')
(cd "$project" && "$PROGRAM" $arguments) > report
block text | diff - report
