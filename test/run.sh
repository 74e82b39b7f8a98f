#!/bin/sh
# Tests the output and exit codes of the built program, $PROGRAM. It runs in an empty folder.
set -eu
examples=$(dirname "$0")/../examples

# Runs a command, saves what it prints in the files out and err, and checks its exit code.
expect_exit() {
  expected_code=$1
  shift
  code=0
  "$@" > out 2> err || code=$?
  if [ "$code" != "$expected_code" ]; then
    echo "$*: expected exit code $expected_code, but got $code: $(cat err)"
    exit 1
  fi
}

expect_text() {
  grep -qF -- "$2" "$1" || { echo "expected '$2' in $1, but got: $(cat "$1")"; exit 1; }
}

print_addresses() {
  "$PROGRAM" print "$examples/addresses.csv" --layout "$examples/address-layout.json" \
    --sheet "$examples/a4-21.json" --out pages "$@"
}

expect_exit 0 print_addresses --used 1-13,15 --copies-column Copies
expect_text out 'page-001.svg: 7 labels at 14,16-21'
expect_text out 'Next time, give it as --used 1-3'
expect_text pages/page-002.svg '<title>Jürgen Weiß</title>'

expect_exit 2 print_addresses
expect_text err 'from an earlier run'

# A link, a folder or a pipe with a page's name isn't a page, and nothing is removed around it.
for make in 'ln -s page-001.svg' mkdir mkfifo; do
  $make pages/page-003.svg
  expect_exit 2 print_addresses --replace
  expect_text err "page-003.svg, which this program didn't write"
  expect_text pages/page-002.svg '<title>Jürgen Weiß</title>'
  rm -r pages/page-003.svg
done

test_page() { "$PROGRAM" test-page --sheet "$examples/a4-21.json" "$@"; }

# The test page writes over no ordinary file of anyone else's, however it's reached.
cp "$examples/addresses.csv" list.csv
: > empty
ln -s list.csv link
ln -s link link-to-link
ln list.csv hard-link
for file in list.csv empty link link-to-link hard-link "/dev/..$PWD/list.csv"; do
  expect_exit 2 test_page --out "$file"
  expect_text err "which this program didn't write"
done
cmp list.csv "$examples/addresses.csv"
cmp list.csv hard-link
test ! -s empty

# It follows a link to a new file, and then to its own page.
test_page > expected
ln -s test.svg link-to-page
expect_exit 0 test_page --out link-to-page --measured 21,20,21,20
expect_exit 0 test_page --out link-to-page
cmp test.svg expected

# It writes to devices and pipes, and to a stream that the shell has sent to a file.
expect_exit 0 test_page --out /dev/null
mkfifo pipe
timeout 20 cat pipe > piped &
expect_exit 0 test_page --out pipe
wait $!
cmp piped expected
test_page --out /dev/stdout | cmp - expected
for stream in /dev/stdout /dev/stderr /dev/fd/1 /dev/fd/3 /proc/self/fd/1; do
  test_page --out "$stream" > sent 2>&1 3>&1
  cmp sent expected
done

expect_exit 0 "$PROGRAM" --help
expect_text out usage
