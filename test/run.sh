#!/bin/sh
# Tests the output and exit codes of the built program, $PROGRAM. It runs in an empty folder.
set -eu

# Runs a command, saves what it prints in the files out and err, and checks its exit code.
expect_exit() {
  expected_code=$1
  shift
  code=0
  "$@" > out 2> err || code=$?
  if [ "$code" != "$expected_code" ]; then
    echo "$*: expected exit code $expected_code, but got $code: $(cat err)"
    exit 1
  fi
}

expect_text() {
  grep -qF -- "$2" "$1" || { echo "expected '$2' in $1, but got: $(cat "$1")"; exit 1; }
}

echo 'procedure "Ute" step chock critical step oil step sign do { chock oil sign }' > ute
expect_exit 0 "$PROGRAM" check ute
expect_text out 'ok: 3 steps'

printf 'chock\nsign\n' > log
expect_exit 1 "$PROGRAM" mark ute log
expect_text out 'missed     oil: due before action 2 (sign)'

# follow has to answer each action before the next one arrives.
mkfifo actions advice
"$PROGRAM" follow ute < actions > advice &
exec 3> actions 4< advice
read -r _ <&4
for action in chock oil sign; do
  echo "$action" >&3
  read -r remark <&4
  read -r _ <&4
  [ "${remark#*. }" = "$action: ok" ] || { echo "unexpected advice: $remark"; exit 1; }
done
exec 3>&-
cat <&4 > out
wait $!
expect_text out PASS

expect_exit 2 "$PROGRAM" check missing
expect_text err 'no such file or folder'

expect_exit 0 "$PROGRAM" --help
expect_text out usage
