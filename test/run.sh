#!/bin/sh
# Tests the output and exit codes of the built program, $PROGRAM. It runs in an empty folder.
set -e
set -u

# Runs a command, saves what it prints in the files out and err, and checks its exit code.
expect_exit() {
  expected_code=$1
  shift
  code=0
  "$@" > out 2> err || code=$?
  if [ "$code" != "$expected_code" ]; then
    echo "$*: expected exit code $expected_code, but got $code: $(cat err)"
    exit 1
  fi
}

expect_text() {
  grep -qF -- "$2" "$1" || { echo "expected '$2' in $1, but got: $(cat "$1")"; exit 1; }
}

cp "$(dirname "$0")"/../examples/*.txt .
now='2027-01-07 09:00'

expect_exit 0 "$PROGRAM" diary workbook.txt --now "$now"
expect_text out 'Thu 2027-01-07  18:00-18:20  Mr Harris, tweed jacket: fitting 1'

expect_exit 0 "$PROGRAM" book workbook.txt order.txt --now "$now"
expect_text out 'Everything can be collected before the flight.'
expect_text workbook.txt 'order Mr Okafor'
expect_exit 0 "$PROGRAM" check workbook.txt --now "$now"

# The README's changed flight, and its sick day.
cp "$(dirname "$0")"/../examples/workbook.txt .
expect_exit 0 "$PROGRAM" requote workbook.txt change.txt --now "$now"
expect_text out 'tweed jacket  collect  Sat 2027-01-09 09:00'
awk '{ print } /^craftsperson Chan/ { print "away 2027-01-07" }' workbook.txt > ill.txt
expect_exit 1 "$PROGRAM" replan ill.txt --now "$now"
expect_text err 'Rebook: Mr Harris'
expect_exit 0 "$PROGRAM" rebook ill.txt later-fitting.txt --now "$now"
expect_text out 'Fri 2027-01-08  18:00-18:20  tweed jacket: fitting 1'

# Runs the program with its output going to a full disk.
unable_to_print() {
  "$PROGRAM" "$@" --now "$now" > /dev/full
}

cp "$(dirname "$0")"/../examples/workbook.txt .
expect_exit 3 unable_to_print book workbook.txt order.txt
expect_text workbook.txt 'order Mr Okafor'
expect_text err 'the workbook was saved'

# Whichever command loses its output says that the workbook was saved just if it has changed it.
# Only replan is given unbooked work, since check would refuse that.
for command in diary check quote requote replan book rebook; do
  cp "$(dirname "$0")"/../examples/workbook.txt .
  set -- "$command" workbook.txt
  case $command in
    quote | book) set -- "$@" order.txt ;;
    requote | rebook) set -- "$@" change.txt ;;
    replan) echo 'stage press, 15m, pressing' >> workbook.txt ;;
  esac

  cp workbook.txt before.txt
  expect_exit 3 unable_to_print "$@"
  expect_text err 'the output is incomplete'
  changed=$(cmp -s workbook.txt before.txt && echo no || echo yes)
  said=$(grep -qF 'the workbook was saved' err && echo yes || echo no)
  [ "$said" = "$changed" ] || { echo "$command: changed: $changed, but said: $(cat err)"; exit 1; }
done

expect_exit 2 "$PROGRAM" diary missing
expect_text err 'no such file or folder'

expect_exit 0 "$PROGRAM" --help
expect_text out usage
