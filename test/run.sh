#!/bin/sh
# Tests the output and exit codes of the built program, $PROGRAM. It runs in an empty folder.
set -eu

# Runs a command, saves what it prints in the files out and err, and checks its exit code.
expect_exit() {
  expected_code=$1
  shift
  code=0
  "$@" > out 2> err || code=$?
  if [ "$code" != "$expected_code" ]; then
    echo "$*: expected exit code $expected_code, but got $code: $(cat err)"
    exit 1
  fi
}

expect_text() {
  grep -qF -- "$2" "$1" || { echo "expected '$2' in $1, but got: $(cat "$1")"; exit 1; }
}

export PROCESSOR_URL="$URL" PROCESSOR_TOKEN=secret
printf 'id,attempts,cap\na,1,4\nb,2,2\n' > items.csv
printf 'start,end\n2000-01-01T00:00:00Z,2999-01-01T00:00:00Z\n' > blackouts.csv
cat > expected <<END
Settled: 0
Still due: 1
  a  1 of 4 attempts  next at 2999-01-01T00:00:00.000Z, after a blackout
Given up: 1
  b  2 of 2 attempts  reached its cap
END
expect_exit 0 "$PROGRAM" items.csv --blackouts blackouts.csv --state state
diff expected out

expect_exit 2 "$PROGRAM" missing.csv --blackouts blackouts.csv --state state
expect_text err 'no such file or folder'

expect_exit 2 env -u PROCESSOR_URL "$PROGRAM" items.csv --blackouts blackouts.csv --state state
expect_text err PROCESSOR_URL

expect_exit 0 env -u PROCESSOR_URL -u PROCESSOR_TOKEN \
  "$PROGRAM" items.csv --blackouts blackouts.csv --state state --for 0s
diff expected out

# The program's limits let it read each of the files, and not just the last.
printf 'start,end\n' > none.csv
printf 'id,finding,key,attempts\na,closed,,\n' > first.csv
printf 'id,finding,key,attempts\n' > second.csv
expect_exit 0 "$PROGRAM" items.csv --blackouts blackouts.csv --blackouts none.csv \
  --findings first.csv --findings=second.csv --state state --for 0s
expect_text out 'a  1 of 4 attempts  closed'

expect_exit 0 "$PROGRAM" --help
expect_text out usage
