#!/bin/sh
# Tries the built program, $PROGRAM, in an empty folder.
set -eu

"$PROGRAM" --seed 7 < /dev/null > first
"$PROGRAM" --seed 7 < /dev/null > second
cmp first second
grep -q 'on slope 7$' first

"$PROGRAM" --help > help
grep -q -- '--seed N' help
grep -q -- '--cup N' help
grep -q -- '--easy .*eases off' help
test -z "$(awk 'length > 80' help)"

# Input that can't be read ends a race or a cup at its first prompt, with one line that says why.
for options in '' '--cup 2'; do
  code=0
  "$PROGRAM" --seed 7 $options < . > output 2> errors || code=$?
  test "$code" -eq 1
  test "$(grep -c '^Your move?' output)" -eq 1
  tail -n 1 output | grep -q '^Your move?'
  test "$(grep -c 'Finishing order' output)" -eq 0
  test "$(wc -l < errors)" -eq 1
  grep -q '^belly-race: ' errors
done
