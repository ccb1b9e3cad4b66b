#!/bin/sh
# Tries the built program, $PROGRAM, in an empty folder.
set -eu

# A random neighborhood can be played again by its number.
"$PROGRAM" < /dev/null > first
seed=$(sed -n '1s/.*neighborhood //p' first)
"$PROGRAM" "$seed" < /dev/null > second
diff first second

# Input that isn't text is only an unknown trick.
printf '\377\033[2J\n' | "$PROGRAM" 1 > out
grep -q 'You do not know that trick' out
