#!/bin/sh
# Checks that input that isn't text is only an unknown trick.
set -eu

printf '\377\033[2J\n' | "$PROGRAM" 1 > out
grep -q 'You do not know that trick' out
