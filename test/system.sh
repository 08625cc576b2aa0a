#!/bin/sh
# Tries the built program, $PROGRAM, against the real kernel: modes, locks, links and refused writes.
set -eu

# Runs the keeper, saves what it prints in the file `printed`, and checks its exit code.
expect_exit() {
  expected=$1
  shift
  code=0
  "$PROGRAM" "$@" > printed 2>&1 || code=$?
  [ "$code" = "$expected" ] || { echo "$*: exit code $code, not $expected: $(cat printed)"; exit 1; }
}

expect_printed() {
  grep -qF -- "$1" printed || { echo "expected '$1', but got: $(cat printed)"; exit 1; }
}

mkdir live
printf 'id,issued\nV7,2024-03-01\nV8,2024-04-12\n' > live/volunteers.csv
printf 'volunteer,former_id,issued\n' > live/former_ids.csv
printf 'volunteer,stimulus,color\nV7,A,teal\nV8,A,red\n' > live/answers.csv
printf 'family,parent,child\nF1,V7,V8\n' > live/families.csv
printf 'measure,stimulus,color,count\nanswers,,,2\n' > live/totals.csv

# The files are private, whatever the umask.
umask 000
expect_exit 0 init vault
for _ in 1 2 3; do expect_exit 0 backup vault live; done
expect_exit 0 restore vault 1 before
diff live before
[ "$(stat -c %a vault before | sort -u)" = 700 ]
[ "$(stat -c %a vault/* before/* | sort -u)" = 600 ]

# Nothing is acknowledged while a reader, such as a restore, holds the vault.
code=0
flock --shared vault timeout 1 "$PROGRAM" withdraw vault V7 2024-03-01 > printed || code=$?
[ "$code" = 124 ]
[ ! -s printed ]

# Nor is a notice that the kernel won't let us write. The pipe keeps the output clear of the limit.
without_writes() {
  (trap '' XFSZ; ulimit -f 0; "$PROGRAM" "$@" 2>&1 || echo "exit code $?") | cat > printed
}

without_writes withdraw vault V7 2024-03-01
expect_printed 'exit code 1'
if grep acknowledged printed; then exit 1; fi

expect_exit 0 withdraw vault V7 2024-03-01 --no-sweep
without_writes sweep vault
expect_printed "generation 3 couldn't be written"
expect_printed 'exit code 3'

# A link of either kind would leave the rows outside the vault.
ln vault/000001.generation twin
mv vault/000002.generation moved
ln -s ../moved vault/000002.generation
expect_exit 3 sweep vault
expect_printed "generation 1 couldn't be written"
expect_printed "generation 2 couldn't be read"
expect_printed 'finished generations: 3'
expect_exit 1 discard vault 1
expect_exit 1 discard vault 2
expect_printed '--for-good'
expect_exit 1 discard vault 2 --for-good
expect_printed "isn't a regular file"

expect_exit 0 restore vault 1 halfway
printf 'volunteer,stimulus,color\nV8,A,red\n' | diff - halfway/answers.csv

rm twin
mv moved vault/000002.generation
expect_exit 0 sweep vault
expect_printed 'FINAL RECEIPT'
if grep -l teal vault/*; then exit 1; fi

# A mirror is private too, and is found from another working folder.
expect_exit 0 mirror vault spare
[ "$(stat -c %a spare)" = 700 ]
[ "$(stat -c %a vault/* spare/* | sort -u)" = 600 ]
expect_exit 0 mirror vault "$PWD/live/../spare/"
expect_printed 'Mirror 1 is up to date, with 3 generations.'

# A plain discard that can't be saved deletes nothing.
expect_exit 0 discard vault 1
without_writes discard vault 2
expect_printed 'exit code 1'
expect_exit 0 list vault
expect_printed 'Generation 2: taken'
expect_printed 'Set aside: generation 1.'

# Nothing is acknowledged while a reader holds the mirror.
code=0
flock --shared spare timeout 1 "$PROGRAM" withdraw vault V8 2024-04-12 > printed || code=$?
[ "$code" = 124 ]
[ ! -s printed ]

(cd halfway && expect_exit 0 withdraw ../vault V8 2024-04-12 && expect_printed 'mirror 1: finished')
if grep -l V8,A vault/* spare/*; then exit 1; fi

# The withdrawal has reached the generation that was set aside.
expect_exit 0 undiscard vault 1
expect_exit 0 restore vault 1 back
echo volunteer,stimulus,color | diff - back/answers.csv

# A link to a disk that's away doesn't become a new mirror.
ln -s spare link
mv spare away
expect_exit 1 mirror vault link
expect_exit 1 mirror vault spare
[ ! -e spare ]
mv away spare

# A receipt runs beside a reader, unless it has a finding to record.
flock --shared vault timeout 60 "$PROGRAM" receipt vault > printed
touch spare/stray
without_writes receipt vault
expect_printed "the progress of mirror 1 wasn't recorded"
expect_printed 'exit code 3'
expect_exit 3 receipt vault
mv spare away
expect_exit 3 receipt vault
expect_printed "mirror 1: not finished: it's away"
