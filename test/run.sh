#!/bin/sh
# Tests the output and exit codes of the built program, $PROGRAM. It runs in an empty folder.
set -eu
examples=$(dirname "$0")/../examples

# Runs a command, saves what it prints in the files out and err, and checks its exit code.
expect_exit() {
  expected_code=$1
  shift
  code=0
  "$@" > out 2> err || code=$?
  if [ "$code" != "$expected_code" ]; then
    echo "$*: expected exit code $expected_code, but got $code: $(cat err)"
    exit 1
  fi
}

expect_text() {
  grep -qF -- "$2" "$1" || { echo "expected '$2' in $1, but got: $(cat "$1")"; exit 1; }
}

print_addresses() {
  "$PROGRAM" print "$examples/addresses.csv" --layout "$examples/address-layout.json" \
    --sheet "$examples/a4-21.json" --out pages "$@"
}

expect_exit 0 print_addresses --used 1-13,15 --copies-column Copies
expect_text out 'page-001.svg: 7 labels at 14,16-21'
expect_text out 'Next time, give it as --used 1-3'
expect_text pages/page-002.svg '<title>Jürgen Weiß</title>'

expect_exit 2 print_addresses
expect_text err 'from an earlier run'

# A link, a folder or a pipe with a page's name isn't a page, and nothing is removed around it.
for make in 'ln -s page-001.svg' mkdir mkfifo; do
  $make pages/page-003.svg
  expect_exit 2 print_addresses --replace
  expect_text err "page-003.svg, which this program didn't write"
  expect_text pages/page-002.svg '<title>Jürgen Weiß</title>'
  rm -r pages/page-003.svg
done

expect_exit 0 "$PROGRAM" --help
expect_text out usage
