#!/bin/sh
set -eu
# Plays the built program, $PROGRAM, in an empty folder.

printf 'help\ncast\nfacts\nstory\nreaders\ndesk\n' | "$PROGRAM" --seed 1 > out
grep -q 'Never answered' out
awk 'length > 80 { print "too wide: " $0; exit 1 }' out

# A line of ten million bytes is just a mistake.
head -c 10000000 /dev/zero | tr '\0' x | "$PROGRAM" > out
grep -q "That isn't a command" out

# Input that can't be read is an error, and not a walk-out.
status=0
"$PROGRAM" < . > out 2> errors || status=$?
test "$status" = 1
grep -q '^serial: ' errors

# A whole career, with a cut from the editor, after a hundred thousand changes of mind.
awk 'BEGIN { for (i = 0; i < 100000; i++) print "murder Flora\nundo" }' > moves
cat "$(dirname "$0")/career.txt" >> moves
"$PROGRAM" --seed 4 < moves | tail -n 100 > last
grep -q 'Chapter 16, THE LAST' last
tail -n 20 last > out
grep -q 'concludes with chapter 16' out
grep -q 'Circulation  4,555' out
grep -q '5 opened, 5 answered, 5 of them fairly' out
grep -q 'Every question has its answer' out

# The fullest house, and a hundred thousand arrests that are thought better of.
awk 'BEGIN {
  for (i = 0; i < 3; i++) print "arrive\narrive\narrive\nprint"
  for (i = 0; i < 100000; i++) print "reveal Georgiana 1\nundo"
  print "arrive\ncast"
}' | "$PROGRAM" --seed 1 | tail -n 45 > out
grep -q 'All 9 newcomers have arrived' out
test "$(grep -c ', the .*, who ' out)" = 16
grep -q 'Georgiana Dunmore, the housekeeper, who' out

# A hundred thousand weddings that are called off, and then a surname of ten million bytes.
{
  awk 'BEGIN {
    for (i = 0; i < 3; i++) print "arrive\narrive\narrive\nprint"
    for (i = 0; i < 100000; i++) print "wedding Nettleship Marchmont\nundo"
    printf "wedding Lovelace Nettleship\nhaunt Nettleship\nhaunt "
  }'
  head -c 10000000 /dev/zero | tr '\0' x
} | "$PROGRAM" --seed 1 | tail -n 45 > out
grep -q 'Which Nettleship? Judith or Lydia\.' out
grep -q 'Who? The cast are' out

# Half a million full names on a line are just a mistake, and one of them is a person.
awk 'BEGIN {
  printf "wedding Judith Digby\nhaunt"
  for (i = 0; i < 500000; i++) printf " Judith Marchmont"
  print "\nhaunt Judith Marchmont"
}' | "$PROGRAM" --seed 1 > out
grep -q 'Write it as `haunt NAME`' out
grep -q 'Who is the Grey Nun that haunts Judith?' out
