#!/bin/bash
# 100 packages have 100 documents each, with 40 quarterly editions. Each of 300 customers has 10
# packages, by a lasting license for each of ten years.
set -eu

# Deliveries to all of them would load the machine under crowded.sh, which runs beside this and is
# timed. slow/renewals.sh makes those.
tree_count=${TREE_COUNT:-50}

mkdir -p catalog/files deliveries
awk 'BEGIN {
  print "document,edition,published,status,file" > "catalog/editions.csv"
  print "package,document,start,end" > "catalog/packages.csv"
  for (n = 0; n < 10000; n++) {
    document = "volume-" int(n / 100) "/" n ".txt"
    print "Package " int(n / 100) "," document ",," > "catalog/packages.csv"
    for (edition = 1; edition <= 40; edition++) {
      date = sprintf("%d-%02d-15", 2017 + int((edition - 1) / 4), (edition - 1) % 4 * 3 + 1)
      print document "," edition "," date ",valid,files/" n "-" edition > "catalog/editions.csv"
    }

    print "document " n > ("catalog/files/" n "-40")
    close("catalog/files/" n "-40")
  }
}'

# Takes the number of years that each row is for, and the number of customers.
write_licenses() {
  awk -v years="$1" -v count="$2" 'BEGIN {
    print "license,customer,package,start,end,terms"
    for (year = 2017; year <= 2026; year += years) {
      for (n = 0; n < count * 10; n++) {
        printf "L-%d-%d,c%d,Package %d,%d-01-01,%d-12-31,lasting\n",
          n % 100, year, int(n / 10), n % 100, year, year + years - 1
      }
    }
  }' > catalog/licenses.csv
}

# Every tenth customer has the same packages, so their folders can be links to the same files.
write_licenses 1 10
for n in $(seq 0 $((tree_count - 1))); do
  if [ "$n" -lt 10 ]; then
    "$PROGRAM" deliver catalog deliveries --on 2026-12-01 --customer "c$n" > out
  else
    cp -Rl "deliveries/c$((n % 10))" "deliveries/c$n"
  fi
done

# Saves a command's output in out, and prints its milliseconds of processor time. Other scripts run
# beside this one, so the time on the clock would say less.
TIMEFORMAT=%3U
cost() {
  seconds=$({ time timeout 60 "$PROGRAM" "$@" > out; } 2>&1) || return 1
  echo $((10#${seconds//[.,]/}))
}

# A run of under a second can take half as long again by chance, so it's tried a few times.
least_cost() {
  least=$(cost "$@") || return 1
  for _ in 1 2 3; do
    if [ "$least" -gt 2000 ]; then break; fi
    next=$(cost "$@") || return 1
    least=$((next < least ? next : least))
  done
  echo "$least"
}

# Renewals add little, and change nothing that's printed but the year in a license's name.
# Takes the number of customers, and then the command.
compare() {
  count=$1
  shift
  write_licenses 10 "$count"
  single=$(least_cost "$@")
  sed 's/-2017 (/-2026 (/' out > expected
  write_licenses 1 "$count"
  renewed=$(least_cost "$@")
  echo "$*: $single ms with one row, and $renewed ms with ten"
  cmp out expected
  test "$renewed" -lt 20000
  test "$renewed" -lt $((single * 2))
}

# The licenses are in force, and then have all ended.
for day in 2026-12-02 2027-06-01; do
  compare "$tree_count" deliver catalog deliveries --on $day
  test ! -s out
  compare 300 rights catalog --on $day
  test "$(grep -c 'Edition 40 is the newest that you may .*license L-[0-9]*-2026 ' out)" = 300000
done
