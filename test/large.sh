#!/bin/sh
# Delivers 5,000 documents, and rolls them back in runs that are killed at different times. Then
# adopts them likewise, and pins them all.
set -eu

count=5000
mkdir -p catalog/files deliveries
awk -v count=$count 'BEGIN {
  print "document,edition,published,status,file" > "catalog/editions.csv"
  print "package,document,start,end" > "catalog/packages.csv"
  for (n = 0; n < count; n++) {
    document = "volume-" n % 50 "/" n ".txt"
    print "Tax," document ",," > "catalog/packages.csv"
    for (edition = 1; edition <= 2; edition++) {
      file = "files/" n "-" edition
      print document "," edition ",202" edition "-03-01,valid," file > "catalog/editions.csv"
      print "edition " edition > ("catalog/" file)
      close("catalog/" file)
    }
  }
}'
cat > catalog/licenses.csv <<END
license,customer,package,start,end,terms
A,acme,Tax,2021-01-01,2021-12-31,lasting
B,acme,Tax,2022-01-01,2022-12-31,temporary
END

count_holding() { cat deliveries/acme/tree/*/* | grep -c "$1"; }

"$PROGRAM" deliver catalog deliveries --on 2022-06-01 > out
test "$(count_holding 'edition 2')" = $count

for seconds in 0.1 0.2 0.3 0.4 0.5 0.6 0.8; do
  code=0
  timeout -s KILL $seconds "$PROGRAM" deliver catalog deliveries --on 2023-01-01 > out || code=$?
  test $code = 0 || test $code = 137
  test "$(count_holding 'edition [12]')" = $count
done

"$PROGRAM" deliver catalog deliveries --on 2023-01-01 > out
test "$(count_holding 'edition 1')" = $count
test "$(cat deliveries/acme/statements/* | grep -c 'rolled back')" = $count
test -z "$(ls deliveries/acme/work)"

# The ledger is lost, and the files are adopted in runs that are killed at different times.
rm deliveries/acme/ledger.json
for seconds in 0.02 0.04 0.06 0.08 0.1 0.12 0.14 0.16 0.2 0.3; do
  code=0
  timeout -s KILL $seconds "$PROGRAM" adopt catalog deliveries --on 2023-01-01 > out || code=$?
  test $code = 0 || test $code = 137
done

"$PROGRAM" adopt catalog deliveries --on 2023-01-01 > out
test "$(cat deliveries/acme/statements/* | grep -c 'adopted edition 1')" = $count
"$PROGRAM" deliver catalog deliveries --on 2023-01-01 > out
test ! -s out

# Each document is pinned at the older edition for the first half of every month in a year.
awk -v count=$count 'BEGIN {
  print "customer,document,edition,start,end"
  for (month = 1; month <= 12; month++) {
    for (n = 0; n < count; n++) {
      printf "acme,volume-%d/%d.txt,1,2022-%02d-01,2022-%02d-15\n", n % 50, n, month, month
    }
  }
}' > catalog/pins.csv

# These don't deliver. That would sync the disk under crowded.sh, which runs beside this and is timed.
timeout 20 "$PROGRAM" plan catalog deliveries --on 2022-06-16 > out
test "$(grep -c 'updated from edition 1 to edition 2$' out)" = $count
timeout 20 "$PROGRAM" plan catalog deliveries --on 2022-07-01 > out
test ! -s out
timeout 20 "$PROGRAM" rights catalog --on 2022-07-01 > out
test "$(grep -c 'Edition 1 is pinned for you until 2022-07-15.$' out)" = $count
