#!/bin/sh
# Plays the built program, $PROGRAM, in an empty folder.
set -eu

# Does whatever the coach says, a line at a time over pipes, so each answer has to arrive before the
# next command is sent.
follow_coach() {
  rm -f to_game from_game
  mkfifo to_game from_game
  "$PROGRAM" --level "$1" --field "$2" < to_game > from_game &
  exec 3> to_game 4< from_game
  echo hint >&3
  while IFS= read -r line <&4; do
    printf '%s\n' "$line"
    case $line in
      *"Try: shoot "*) echo "${line##*Try: }" >&3 ;;
      *"Try: "*) printf '%s\nhint\n' "${line##*Try: }" >&3 ;;
    esac
  done > out
  exec 3>&- 4<&-
  wait $!
  grep -q '^GOAL!' out || { echo "no goal on $1 field $2:"; cat out; exit 1; }
}

for level in small medium large; do
  for field in 0 1 2 3 4 18446744073709551615; do follow_coach "$level" "$field"; done
done

# A long game, with a very long line and one that isn't UTF-8.
{
  head -c 200000 /dev/zero | tr '\0' x
  printf '\n\377\376\n'
  yes 'kick a2 e' | head -n 2000
  printf 'hint\nmap\nreplay 2000\ncheck\nquit\n'
} | "$PROGRAM" --level large --field 1 > out
[ "$(grep -c "^I don't know that command" out)" = 2 ]
[ "$(grep -c '^Kick 2000, a2 e' out)" = 3 ]
[ "$(grep -c '^Kick [0-9]* is open at gold' out)" = 2001 ]
grep -q '^The joins were:' out
grep -q '^  Kick 2000, a2 e: gold to ' out

# A kick between two posts rules nothing out, so every set of joins is tried on each of these. That
# takes a second or two, where doing it again for each kick that's dropped would take minutes.
{
  yes 'kick a1 se' | head -n 198
  printf 'kick a1 n\nkick b1 n\njoin red blue\nhint\n'
} | timeout 30 "$PROGRAM" --level large --field 1 > out
grep -q '^Coach: Kick 199 rules out red and blue, plain' out

# Following stays quick after many such kicks, even when it takes a later kick to show the direction.
{
  yes 'kick a1 se' | head -n 2000
  printf 'kick a1 w\nfollow 2001\nkick l1 n\nfollow 2001\n'
  seq -f 'follow %g' 2003 2102
  printf 'follow 1\n'
} | timeout 30 "$PROGRAM" --level large --field 3 > out
[ "$(grep -c "^Your kicks don't show yet which way kick 2001 " out)" = 1 ]
grep -q '^Kick 2104, ' out

# Input that can't be read, here a folder, exits with 2 and reveals nothing.
code=0
"$PROGRAM" --level small --field 1 < . > out 2> err || code=$?
[ "$code" = 2 ]
grep -q '^football: ' err
[ "$(grep -c '^The joins were:' out)" = 0 ]
