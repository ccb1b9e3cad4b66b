#!/bin/sh
# Checks that a random neighborhood can be played again by its number.
set -eu

"$PROGRAM" < /dev/null > first
seed=$(sed -n '1s/.*neighborhood //p' first)
"$PROGRAM" "$seed" < /dev/null > second
diff first second
