# What the scripts share. Each starts in an empty folder, with the built program in $PROGRAM.

year='--clocks clocks --from 2027-01-01 --to 2027-12-31'

# The seconds that expect_exit gives each run. A script may set fewer.
time_limit=60

fail() {
  echo "$*"
  exit 1
}

write_uk_clocks() {
  printf 'offset +00:00\n2027-03-28 01:00 forward 1h\n2027-10-31 02:00 back 1h\n' > clocks
}

# expect_exit CODE ARGUMENT...
# Runs the program, saves what it prints in the files out and err, and checks its exit code.
expect_exit() {
  expected_code=$1
  shift
  code=0
  timeout "$time_limit" "$PROGRAM" "$@" > out 2> err || code=$?
  [ "$code" = "$expected_code" ] || fail "$*: expected exit code $expected_code, but got $code: $(head err)"
}

# expect_year FILE CODE PROGRAMS ERRORS
# Compiles a file's year, and checks the exit code and how many programs and errors are printed.
expect_year() {
  expect_exit "$2" "$1" $year
  expected="$3 programs and $4 errors"
  found="$(grep -c '^program' out || true) programs and $(grep -c '^error' err || true) errors"
  [ "$found" = "$expected" ] || fail "$1: expected $expected, but got $found"
}
