#!/bin/sh
# Runs a long list, over a thousand pages, and a record that's far too long, through the built program.
set -eu
examples=$(dirname "$0")/../examples

print_list() {
  "$PROGRAM" print list.csv --layout "$examples/address-layout.json" --out pages "$@"
}

echo 'Name,Company,Street,Town,Postcode' > header
seq 10000 | sed 's/.*/Customer &,,& Upper Church Lane,Stratford-upon-Avon,CV37 6QB/' |
  cat header - > list.csv
print_list --sheet "$examples/a4-21.json" --used 1-20 --measured 21,19.5,22.5,20.5 > out
grep -qF '10,000 labels on 478 sheets.' out
test "$(cat pages/* | grep -c '<title>Customer ')" = 10000
grep -qF '<title>Customer 10000</title>' pages/page-478.svg

# The pages' numbers grow a digit, and the next run still knows them for its own.
{ cat header; echo 'Ann,,,,'; } > list.csv
print_list --sheet "$examples/a4-round-12.json" --copies 12001 --replace > out
test "$(ls pages | wc -l)" = 1001
test "$(cat pages/* | grep -c '<title>Ann<')" = 12001
test "$(grep -c '<title>Ann<' pages/page-1001.svg)" = 1
print_list --sheet "$examples/a4-round-12.json" --replace > out
test "$(ls pages)" = page-001.svg

{ cat header; seq 100000 | tr '\n' ' '; echo ',,,,'; } > list.csv
code=0
print_list --sheet "$examples/a4-round-12.json" 2> err || code=$?
test "$code" = 1
grep -qF "the text doesn't fit even at 7 pt" err

# Round labels with three sizes.
{
  echo 'Preserve,Note,Made'
  seq 5000 | sed 's/.*/Green Tomato Chutney &,Keep in the fridge once it is open and eat within six weeks,October 2026/'
} > list.csv
"$PROGRAM" print list.csv --layout "$examples/jar-layout.json" --sheet "$examples/a4-round-12.json" \
  --out pages --replace > out
grep -qF '5,000 labels on 417 sheets.' out
test "$(cat pages/* | grep -c '<title>Made October 2026<')" = 5000

# Many lines that can each be broken in several ways, above one that's too wide for the bottom of a
# round label at the larger sizes. Trying every mix of their line counts would never end.
lines=$(for percent in 60 45 35 60 45 35 60 45 35 60 45 35; do
  printf '{"text": "a b c d e f", "size_percent": %s}, ' "$percent"
done)
cat > layout.json <<END
{"lines": [$lines {"text": "Made by hand in {Made}", "wrap": false}], "largest_size": 24, "smallest_size": 3}
END
"$PROGRAM" print list.csv --layout layout.json --sheet "$examples/a4-round-12.json" --out pages \
  --replace > out
test "$(cat pages/* | grep -c '<title>Made by hand in October 2026<')" = 5000

# The numbers run on over hundreds of sheets, in order and without commas.
printf 'Room\nAttic\n' > list.csv
echo '{"lines": ["{Room}", "Box {#copy} of {#copies}"]}' > layout.json
"$PROGRAM" print list.csv --layout layout.json --sheet "$examples/a4-21.json" --out pages --replace \
  --copies 5000 --used 1-20 --used 1-21 --used 2,4 > out
seq 5000 | sed 's/.*/<title>Box & of 5000</' > expected
cat pages/* | grep -o '<title>Box [^<]*<' | cmp - expected

# Of the most labels that a record may have, only the last is too wide.
echo '{"lines": ["WWWWWWWWWWWW{#copy}"], "smallest_size": 12}' > layout.json
code=0
"$PROGRAM" print list.csv --layout layout.json --sheet "$examples/a4-21.json" --out none \
  --copies 1000000 2> err || code=$?
test "$code" = 1
grep -qF '"WWWWWWWWWWWW1000000" is too wide even at 12 pt' err
test ! -e none

# A column of ZIP codes is taken for the counts. That's refused before any label is fitted.
echo '{"lines": ["{Name}", "Box {#copy} of {#copies}"]}' > layout.json
for records in 12:1,080,078 200:18,020,100; do
  { echo Name,Zip; seq 90001 $((90000 + ${records%:*})) | sed 's/^/Customer,/'; } > list.csv
  code=0
  timeout 5 "$PROGRAM" print list.csv --layout layout.json --sheet "$examples/a4-21.json" --out none \
    --copies-column Zip 2> err || code=$?
  test "$code" = 2
  grep -qF "asks for ${records#*:} labels" err
  test ! -e none
done
