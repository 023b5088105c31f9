#!/bin/sh
# A run holds the lock for everyone, so its time mustn't grow faster than what it's given.
set -eu

cp -R "$(dirname "$0")/../example" catalog
mkdir deliveries
tree=deliveries/acme/tree
deliver() { timeout 20 "$PROGRAM" deliver catalog deliveries --on 2026-06-01 > out; }

# The customer takes the document's name, and those of its first 200,000 clean copies.
mkdir -p $tree/tax
echo mine > $tree/tax/vat.txt
awk -v folder=$tree/tax 'BEGIN {
  for (n = 1; n <= 200000; n++) {
    file = folder "/vat.clean-copy-" n ".txt"
    printf "" > file
    close(file)
  }
}'
deliver
cmp $tree/tax/vat.clean-copy-200001.txt catalog/files/vat-3.txt
rm -r deliveries/acme

# One document has 5,000 editions, and one customer 2,000 licenses.
awk 'BEGIN {
  for (n = 2; n <= 5000; n++) {
    file = "files/duty-" n ".txt"
    print "trade/duty.txt," n ",2025-01-01,valid," file >> "catalog/editions.csv"
    print "edition " n > ("catalog/" file)
    close("catalog/" file)
  }

  for (n = 1; n <= 2000; n++) {
    print "M-" n ",baker,Trade,2020-01-01,2020-12-31,lasting" >> "catalog/licenses.csv"
  }
}'
deliver
grep -q 'trade/duty.txt: added edition 5000' out

# The other customer, who may hold none of those editions, has 100,000 copies of one.
tree=deliveries/baker/tree
mkdir $tree/trade
grep -v '^M-' catalog/licenses.csv > licenses.csv
mv licenses.csv catalog/licenses.csv
awk -v folder=$tree/trade 'BEGIN {
  for (n = 0; n < 100000; n++) {
    file = folder (n ? "/duty.clean-copy-" n ".txt" : "/duty.txt")
    print "edition 4000" > file
    close(file)
  }
}'
code=0
deliver || code=$?
test $code = 1
test "$(grep -c 'unrecorded copy of edition 4000,' out)" = 100000

# Those are adopted, and then removed.
timeout 20 "$PROGRAM" adopt catalog deliveries --on 2026-06-01 > out
test "$(grep -c 'adopted edition 4000$' out)" = 100000
deliver
test "$(grep -c 'removed edition 4000$' out)" = 100000
test ! -e $tree/trade
