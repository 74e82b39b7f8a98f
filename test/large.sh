#!/bin/sh
# Runs a long list, and a record that's far too long, through the built program.
set -eu
examples=$(dirname "$0")/../examples

print_list() {
  "$PROGRAM" print list.csv --layout "$examples/address-layout.json" --out pages "$@"
}

echo 'Name,Company,Street,Town,Postcode' > header
seq 10000 | sed 's/.*/Customer &,,& Upper Church Lane,Stratford-upon-Avon,CV37 6QB/' |
  cat header - > list.csv
print_list --sheet "$examples/a4-21.json" --used 1-20 --measured 21,19.5,22.5,20.5 > out
grep -qF '10,000 labels on 478 sheets.' out
test "$(cat pages/* | grep -c '<title>Customer ')" = 10000
grep -qF '<title>Customer 10000</title>' pages/page-478.svg

{ cat header; seq 100000 | tr '\n' ' '; echo ',,,,'; } > list.csv
code=0
print_list --sheet "$examples/a4-round-12.json" 2> err || code=$?
test "$code" = 1
grep -qF "the text doesn't fit even at 7 pt" err
