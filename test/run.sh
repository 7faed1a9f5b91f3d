#!/bin/sh
# Tests the output and exit codes of the built program, $PROGRAM. It runs in an empty folder.
set -eu

# Runs the program, saves what it prints in the files out and err, and checks its exit code.
expect_exit() {
  expected_code=$1
  shift
  code=0
  "$PROGRAM" "$@" > out 2> err || code=$?
  if [ "$code" != "$expected_code" ]; then
    echo "$*: expected exit code $expected_code, but got $code: $(cat err)"
    exit 1
  fi
}

expect_text() {
  grep -qF -- "$2" "$1" || { echo "expected '$2' in $1, but got: $(cat "$1")"; exit 1; }
}

# 200,000 made-up rows: 20,000 products with 10 bands each.
awk 'BEGIN {
  print "product,pack,jar,altitude_from,altitude_to,minutes,pressure,source"
  for (p = 0; p < 20000; p++) for (b = 0; b < 10; b++)
    printf "food %d,raw,pint,%d ft,below %d ft,%d,none,made up\n", p, b * 1000, (b + 1) * 1000, b + 1
}' > large.csv

expect_exit 0 check large.csv
expect_text out '200,000 rows, with no conflicts'

expect_exit 0 lookup large.csv --product 'food 19999' --pack raw --jar pint --altitude 9000ft
expect_text out 'Time:     10 minutes'
expect_text out 'large.csv line 200001 ('

expect_exit 1 lookup large.csv --product 'food 19999' --pack raw --jar pint --altitude 10000ft
expect_text err "the altitude 10000 ft isn't listed"
[ ! -s out ]

echo 'Food 0,raw,pint,no limit,0 m,5,none,made up' >> large.csv
expect_exit 3 check large.csv
expect_text err 'large.csv line 2 ('
expect_text err 'large.csv line 200002 ('

# Two rows of 50,000 jars each, for both packs and both gauges. They share just one jar.
wide_row() {
  awk -v first="$1" 'BEGIN {
    printf "food,raw or hot,jar %d", first
    for (j = 1; j < 50000; j++) printf " or jar %d", first + j
    print ",dial gauge or weighted gauge,0 ft,1000 ft,41,9 psi,made up"
  }'
}

echo 'product,pack,jar,canner,altitude_from,altitude_to,minutes,pressure,source' > wide.csv
wide_row 1 >> wide.csv
expect_exit 0 lookup wide.csv --product food --pack hot --jar 'jar 50000' \
  --canner 'weighted gauge' --altitude 0ft
expect_text out 'Canner:   weighted gauge'

expect_exit 1 lookup wide.csv --product food --pack hot --jar 'jar 0' --altitude 0ft
expect_text err '(listed: jar 1; jar 2; '

wide_row 50000 >> wide.csv
expect_exit 3 check wide.csv
expect_text err 'wide.csv line 2 ('
expect_text err 'wide.csv line 3 ('

# A product of 200,000 punctuated words, and a jar whose number has 200,000 commas.
long_row() {
  awk -v word="$1" -v group="$2" 'BEGIN {
    printf "\""
    for (w = 0; w < 200000; w++) printf "%s", word
    printf "\",raw,\"1"
    for (g = 0; g < 200000; g++) printf "%s", group
    print " mL\",0 ft,1000 ft,41,none,made up"
  }'
}

head -n 1 large.csv > long.csv
long_row 'Moon-berry, ' ',000' >> long.csv
expect_exit 0 check long.csv

long_row 'moonberry' '000' >> long.csv
expect_exit 3 check long.csv
expect_text err 'long.csv line 2 ('
expect_text err 'long.csv line 3 ('

# What's unclear is found at the very end of those names, and of a list of 50,000 jars.
expect_unclear() {
  expect_exit 3 check unclear.csv
  expect_text err 'unclear.csv line 2: '
  expect_text err "$1"
}

head -n 2 long.csv | sed 's/ ",raw/ .5",raw/' > unclear.csv
expect_unclear 'a period or comma straight before a digit is unclear'

head -n 2 long.csv | sed 's/,000 mL/ 000 mL/' > unclear.csv
expect_unclear 'between a digit and three more is unclear'

head -n 2 wide.csv | sed 's/ or jar 50000/or jar 50000/' > unclear.csv
expect_unclear 'the word "or" is unclear'
