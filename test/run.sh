#!/bin/sh
# Tests the output and exit codes of the built program, $PROGRAM. It runs in an empty folder.
set -eu
. "$(dirname "$0")/helpers.sh"

cat > town <<END
groups park
calendar base layer 1
  12:00 to 01:30 at 80%
  01:30 to 12:00 at 30%
END
printf 'offset +01:00\n2027-10-31 02:00 back 1h\n' > clocks
night='--clocks clocks --from 2027-10-30 --to 2027-10-30'

expect_exit 0 town $night
diff - out <<END
program park Sat 2027-10-30
  2027-10-30T12:00+01:00 80%
  2027-10-31T01:30+01:00 30%
  2027-10-31T12:00+00:00 end
END

mv out printed
expect_exit 0 town $night --out saved
diff printed saved
expect_exit 3 town $night --out missing/saved

# An input is still an input under another name.
ln -s town link
ln clocks hard-link
expect_exit 2 town $night --out link
grep -q 'one of the inputs' err
expect_exit 2 town $night --out hard-link
grep -q 'one of the inputs' err

printf 'calendar other layer 1\n01:00 to 01:30 at 5%%\n' > other
expect_exit 1 town other $night
grep -q 'town:3: calendar base' err
grep -q 'other:2: calendar other' err
test ! -s out

# A calendar that the run doesn't read is safe too, even through a link. Programs are replaced.
cp other kept
ln -s other to-other
expect_exit 2 town $night --out to-other
grep -q "to-other isn't a file of programs" err
cmp other kept
echo 'program old' > saved
ln -s saved to-saved
expect_exit 0 town $night --out to-saved
diff printed saved

# Devices, pipes and folders aren't read first.
expect_exit 0 town $night --out /dev/null
mkdir folder
expect_exit 3 town $night --out folder
mkfifo pipe
timeout 30 cat pipe > piped &
expect_exit 0 town $night --out pipe
wait $!
diff printed piped

# Nor is a standard stream, even if the shell is adding it to a log.
ln -s /dev/stdout to-stdout
for stream in /dev/stdout /dev/stderr /dev/fd/1 /dev/fd/2 /proc/self/fd/1 /proc/self/fd/2 to-stdout; do
  echo started > log
  "$PROGRAM" town $night --out $stream >> log 2>&1
  { echo started; cat printed; } | diff - log
done

expect_exit 2 missing $night
expect_exit 0 --help
grep -q usage out
