#!/bin/sh
# On disks of many sizes, 100 documents are new, each in a new folder, and an edition is withdrawn.
set -eu

here=$(dirname "$0")
if ! { cc -O -o small_disk "$here/small_disk.c" && ./small_disk . 1000 true; } 2> err; then
  echo "this needs a C compiler and ptrace, on x86-64" > "$SKIP_FILE"
  exit 0
fi

cp -R "$here/../example" catalog
mkdir before
"$PROGRAM" deliver catalog before --on 2026-06-01 > out
for n in $(seq 100); do
  echo "new/$n/text.txt,1,2026-06-02,valid,files/n$n" >> catalog/editions.csv
  echo "Trade,new/$n/text.txt,," >> catalog/packages.csv
  printf '%020000d' "$n" > "catalog/files/n$n"
done
sed -i '/vat-3/s/valid/withdrawn/' catalog/editions.csv

for free in 6 10 16 30 60 100 150 200 300 400 500 600 700; do
  echo "With $free free blocks:"
  rm -rf d
  cp -R before d
  limit=$(($(./small_disk d) + free))
  for day in 02 03; do
    code=0
    ./small_disk d $limit "$PROGRAM" deliver catalog d --on 2026-06-$day > out 2> err || code=$?
    cat err
    test ! -s err
    for customer in acme baker; do
      cmp d/$customer/tree/tax/vat.txt catalog/files/vat-2.txt
      test "$(cat d/$customer/statements/* | grep -c 'rolled back from edition 3 to edition 2$')" = 1
      test -z "$(ls -A d/$customer/work)"
    done

    # Each takes six blocks, and some are left for the records.
    added=$(find d/acme/tree -name text.txt | wc -l)
    test "$added" -ge $(((free - 30) * 9 / 60)) || test "$added" = 100
    test "$(cat d/acme/statements/* | grep -c '^new/.*: added edition 1$')" = "$added"
    test "$(grep -c '^new/.*: NEEDS ATTENTION$' out)" = $((100 - added))
    test $code = $((added < 100))
    test "$(ls -A d)" = "$(ls -A before)"
    test -z "$(find d/acme/tree -type d -empty)"
  done
done
