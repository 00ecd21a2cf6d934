#!/bin/sh
# Tries the built program, $PROGRAM, in an empty folder.
set -eu

"$PROGRAM" --seed 7 < /dev/null > first
"$PROGRAM" --seed 7 < /dev/null > second
cmp first second
grep -q 'on slope 7$' first

"$PROGRAM" --help > help
grep -q -- '--seed N' help
grep -q -- '--cup N' help
grep -q -- '--easy .*eases off' help
test -z "$(awk 'length > 80' help)"
