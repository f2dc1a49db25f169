#!/bin/sh
set -eu
# Plays the built program, $PROGRAM, in an empty folder.

printf 'help\ncast\nfacts\nstory\nreaders\ndesk\n' | "$PROGRAM" --seed 1 > out
grep -q 'Never answered' out
awk 'length > 80 { print "too wide: " $0; exit 1 }' out

# A line of ten million bytes is just a mistake.
head -c 10000000 /dev/zero | tr '\0' x | "$PROGRAM" > out
grep -q "That isn't a command" out
