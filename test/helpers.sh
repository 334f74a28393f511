# What the scripts here share. Each runs in an empty folder, with the built program in $PROGRAM.
# This file has no #! line, so it isn't run as a test.
set -eu

fail() {
  echo "$(basename "$0"): $*"
  exit 1
}

# Writes the file "log" by the awk program on standard input, which may use entries.awk.
write_log() {
  awk "$(cat "$(dirname "$0")/entries.awk" -)" > log
}

# Runs a command, saves what it prints in the files out and err, and checks its exit code.
expect_exit() {
  expected_code=$1
  shift
  code=0
  "$@" > out 2> err || code=$?
  [ "$code" = "$expected_code" ] ||
    fail "$*: expected exit code $expected_code, but got $code: $(tail -n 5 err)"
}

# expect_text FILE TEXT checks that the file has that text somewhere.
expect_text() {
  grep -qF -- "$2" "$1" || fail "expected '$2' in $1, but got: $(head -n 5 "$1")"
}

# expect_count FILE PATTERN COUNT checks how many of the file's lines match.
expect_count() {
  count=$(grep -c -- "$2" "$1" || true)
  [ "$count" = "$3" ] || fail "expected $3 lines with '$2' in $1, but got $count"
}

# expect_same ACTUAL EXPECTED
expect_same() {
  [ "$1" = "$2" ] || fail "expected '$2', but got: $(echo "$1" | head -n 5)"
}
