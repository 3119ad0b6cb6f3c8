# The checks that the scripts share. Each script runs in an empty folder, with the built program's
# path in $PROGRAM.
set -eu

fail() {
  echo "$*" >&2
  exit 1
}

# Runs the command after $1, saves what it prints in the files out and err, and checks that its exit
# code is $1. To give it a time limit, begin the command with `timeout SECONDS`.
expect_exit() {
  expected_code=$1
  shift
  code=0
  "$@" > out 2> err || code=$?
  [ "$code" != 124 ] || fail "$*: ran out of time"
  [ "$code" = "$expected_code" ] ||
    fail "$*: expected exit code $expected_code, but got $code: $(cat err)"
}

# Checks that the file $1 has the text $2.
expect_text() {
  grep -qF -- "$2" "$1" || fail "expected '$2' in $1, which ends: $(tail "$1")"
}

# Checks that $1 lines of the file out match the pattern $2 as a whole.
expect_lines() {
  count=$(grep -cx -- "$2" out) || true
  [ "$count" = "$1" ] || fail "expected $1 lines like '$2', but got $count: $(head out)"
}

# Checks that the text $1 is $2.
expect_equal() {
  [ "$1" = "$2" ] || fail "expected '$2', but got '$1'"
}
