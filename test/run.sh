#!/bin/sh
# Tests the output and exit codes of the built program, $PROGRAM. It runs in an empty folder.
set -eu

# Runs a command, saves what it prints in the files out and err, and checks its exit code.
expect_exit() {
  expected_code=$1
  shift
  code=0
  "$@" > out 2> err || code=$?
  if [ "$code" != "$expected_code" ]; then
    echo "$*: expected exit code $expected_code, but got $code: $(cat err)"
    exit 1
  fi
}

expect_text() {
  grep -qF -- "$2" "$1" || { echo "expected '$2' in $1, but got: $(cat "$1")"; exit 1; }
}

# Checks that README.md shows the paragraph of out that starts with $1, and that it has $2.
expect_shown() {
  sed -n "/^    $1/,/^\$/s/^    //p" "$(dirname "$0")/../README.md" > shown
  expect_text shown "$2"
  sed -n "/^$1/,/^\$/{/./p;}" out | diff shown -
}

example="$(dirname "$0")/../examples/coast.json"

expect_exit 0 "$PROGRAM" compare "$example"
expect_text out '10,000 years from seed 2027'
mv out first
expect_exit 0 "$PROGRAM" compare "$example"
diff first out

# The seed gives the figures that README.md shows, so a change to the draws can't go unnoticed.
expect_shown 'Lowest funds' Tower

# So does the year that it replays.
expect_exit 0 "$PROGRAM" replay "$example" 35 --plan Tower
expect_shown 'Date  ' 'Hurricane 3'
expect_shown 'Funds are lowest' 'run short'

# With so few years, the example can't tell any plan from its rival.
expect_exit 0 "$PROGRAM" compare "$example" --years 200 --seed 1
diff - out <<REPORT
200 years from seed 1. Claims average 25,957,162 a year.

Cost in an average year
Plan        Premium  Reinstatements  Recovered   Net cost  Claims kept
No cover          0               0          0          0   25,957,162
One shot  3,200,000               0  2,420,512    779,488   23,536,650
Low only  4,400,000       1,376,500  3,228,410  2,548,091   22,728,752
Tower     5,200,000         435,461  3,949,556  1,685,905   22,007,606

Lowest funds (they open at 35,000,000, and are short below 0)
Plan      Runs short       95% range  By 31 Dec  Ends short     1 in 10     1 in 100     1 in 200        Worst  In year
No cover       3.00%  1.38% to 6.39%      1.50%       3.00%  21,725,040  -27,869,209  -62,150,715  -62,150,715      163
One shot       1.00%  0.27% to 3.57%      0.50%       1.00%  23,481,338     -886,488  -36,835,800  -36,835,800      163
Low only       2.50%  1.07% to 5.72%      1.50%       2.50%  21,929,834  -26,669,209  -45,350,715  -45,350,715      163
Tower          0.50%  0.09% to 2.78%      0.50%       0.50%  23,978,286    7,951,452  -37,484,338  -37,484,338      163

When protection runs out
Plan      Layer    Average paid     Hit  Used up  Median date  First in year
One shot  Main        2,420,512  15.00%    1.50%        6 Sep             30
Low only  Working     3,228,410  45.50%    1.00%       19 Sep             22
Tower     First       2,375,753  25.50%    0.50%       19 Sep            163
Tower     Second      1,411,608   8.50%    0.00%            -              -
Tower     Top           162,195   1.50%    0.00%            -              -

From cheapest to dearest
No cover  costs least
One shot  costs 779,488 a year more than No cover, and cuts short years from 3.00% to 1.00% (too close to call)
Tower     costs 906,418 a year more than One shot, and cuts short years from 1.00% to 0.50% (too close to call)
Low only  costs 862,185 a year more than Tower, and runs short no less often (too close to call)
REPORT

# README.md quotes the second example's years that end short.
expect_exit 0 "$PROGRAM" compare "$(dirname "$0")/../examples/programme.json"
expect_text out 'Tower           1.19%  1.00% to 1.42%      1.11%       0.21%'
expect_text out 'Programme       1.15%  0.96% to 1.38%      1.11%       0.03%'

# It also quotes what a deadline on every layer is worth there.
expect_with_deadline() {
  sed "s/\"recovery_days\"/\"settle_within_days\": $1, &/" "$(dirname "$0")/../examples/programme.json" > deadline.json
  expect_exit 0 "$PROGRAM" compare deadline.json
  expect_text out "$2"
}

expect_with_deadline 30 'Programme       0.05%  0.02% to 0.12%      0.04%       0.03%'
expect_with_deadline 60 'Programme       1.04%  0.86% to 1.26%      1.02%       0.03%'

expect_exit 2 "$PROGRAM" compare missing
expect_text err 'no such file or folder'

expect_exit 0 "$PROGRAM" --help
expect_text out usage
