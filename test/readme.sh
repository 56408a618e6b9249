#!/bin/sh
# Runs the first example in README.md with the built program, $PROGRAM, and checks what it prints.
set -eu

project=$(cd "$(dirname "$0")/.." && pwd)
arguments=$(sed -n 's|^    tmp/main ||p' "$project/README.md")
awk '/^```json/ { is_output = 1; next } /^```/ && is_output { exit } is_output' \
  "$project/README.md" > shown

(cd "$project" && "$PROGRAM" $arguments) > printed
diff shown printed
