#!/bin/sh
# Tries the built program, $PROGRAM, on links, and on names for the results that are already taken.
# It starts in an empty folder.
set -eu

mkdir work
cd work
mkdir in rigs outside
printf '500 1000 1\n' > tolerance.txt
printf 'Rig: East\n500 1\n1000 1\n' > rigs/east.txt
printf 'Serial: 1\nRig: East\n500 0 0\n1000 0 0\n' > in/1.txt
printf 'Serial: 2\nRig: East\n500 0 0\n1000 0 0\n' > outside/2.txt
printf 'Rig: West\n500 1\n1000 1\n' > west.txt

run() { "$PROGRAM" -t tolerance.txt -c rigs "$@"; }

snapshot() {
  find . -type l -print -exec readlink {} \; -o -type f -exec cksum {} \; -o -print | sort
}

# Takes an exit code, a message and the arguments of a run that has to leave everything as it was.
expect_refusal() {
  expected_code=$1 message=$2 code=0
  shift 2
  snapshot > ../before
  run "$@" 2> ../errors || code=$?
  test "$code" = "$expected_code"
  test "$(tail -n 1 ../errors)" = "micpair: $message"
  snapshot | diff ../before -
}

# A link that leads out of a folder stops the run, even if it leads to another input.
for target in ../outside/2.txt "$PWD/outside/2.txt" ../outside ../rigs/east.txt; do
  ln -s "$target" in/link
  expect_refusal 2 'in/link: access is denied' -o out in
  expect_refusal 2 'in/link: access is denied' -o out in outside
  rm in/link
done

ln -s ../west.txt rigs/link
expect_refusal 2 'rigs/link: access is denied' -o out in
rm rigs/link

# The results replace nothing, and never go through a link.
mkdir hidden
echo kept > hidden/.note
ln -s outside to-folder
ln -s missing to-nothing
for out in tolerance.txt hidden to-folder to-nothing; do
  expect_refusal 3 "$out already exists; name a new folder" -o "$out" in
done

# A link is followed if it stays in its folder, or if the command line names it. A hidden one is
# skipped.
mkdir in/old
mv in/1.txt in/old
ln -s old/1.txt in/link
ln -s ../west.txt in/.link
ln -s outside/2.txt named
snapshot > ../before
summary=$(run -o out in named)
test "$summary" = '1 pair, 0 microphones unpaired, 0 files set aside'

# A run that succeeds changes nothing but its own folder.
rm -r out
snapshot | diff ../before -
