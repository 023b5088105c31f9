#!/bin/sh
# Tries the built program, $PROGRAM, on what only a real disk shows: links, pipes and open files.
set -eu

# Runs a command, saves what it prints in the files out and err, and checks its exit code.
expect_exit() {
  expected_code=$1
  shift
  code=0
  "$@" > out 2> err || code=$?
  if [ "$code" != "$expected_code" ]; then
    echo "$*: expected exit code $expected_code, but got $code: $(cat err)"
    exit 1
  fi
}

expect_text() {
  grep -qF -- "$2" "$1" || { echo "expected '$2' in $1, but got: $(cat "$1")"; exit 1; }
}

cp -R "$(dirname "$0")/../example" catalog

expect_exit 0 "$PROGRAM" rights catalog --customer baker
expect_text out 'baker: tax/vat.txt: Edition 3 is the newest'

expect_exit 2 "$PROGRAM" rights missing
expect_text err 'no such file or folder'

expect_exit 0 "$PROGRAM" --help
expect_text out usage

mkdir deliveries

# These zones are 25 hours apart, so at any time one of them has another date than UTC.
for zone in Pacific/Kiritimati Pacific/Pago_Pago; do
  test -f /usr/share/zoneinfo/$zone || continue
  date_before=$(TZ=$zone date +%F)
  expect_exit 0 env TZ=$zone "$PROGRAM" plan catalog deliveries --customer baker
  grep -q "baker, $date_before" out || expect_text out "baker, $(TZ=$zone date +%F)"
done

tree=deliveries/acme/tree
deliver() { expect_exit "$1" "$PROGRAM" deliver catalog deliveries --on "$2"; }

deliver 0 2026-06-01
cmp $tree/tax/vat.txt catalog/files/vat-3.txt
cmp deliveries/baker/tree/tax/vat.txt catalog/files/vat-3.txt

# A file that's open for writing waits for a later run, and holds up no other.
exec 7>> $tree/trade/duty.txt
deliver 1 2027-01-01
exec 7>&-
expect_text out "Should have removed edition 1, but couldn't"
cmp $tree/tax/vat.txt catalog/files/vat-2.txt
deliver 0 2027-01-01
test ! -e $tree/trade

# So does one that Linux won't say is closed. Root is told as little as others without CAP_LEASE.
if [ "$(id -u)" = 0 ] && setpriv --bounding-set -lease true 2> err; then
  mkdir owned
  expect_exit 0 "$PROGRAM" deliver catalog owned --on 2026-06-01
  chown 2000 owned/acme/tree/tax/vat.txt
  exec 7>> owned/acme/tree/tax/vat.txt
  expect_exit 1 setpriv --bounding-set -lease "$PROGRAM" deliver catalog owned --on 2027-01-01
  echo 'my note' >&7
  exec 7>&-
  expect_text out "Run as root or as the file's owner."
  expect_text owned/acme/tree/tax/vat.txt 'my note'
fi

# A link in place of a folder isn't followed.
mkdir outside
ln -s "$PWD/outside" $tree/trade
deliver 1 2026-06-01
expect_text out 'trade/duty.txt: NEEDS ATTENTION'
test -z "$(ls outside)"
rm $tree/trade

# Nor is one in place of a document, and a pipe isn't opened.
mv $tree/tax/vat.txt outside/vat.txt
ln -s "$PWD/outside/vat.txt" $tree/tax/vat.txt
mkfifo $tree/tax/vat.clean-copy-1.txt
deliver 1 2027-01-01
test -L $tree/tax/vat.txt
test -p $tree/tax/vat.clean-copy-1.txt
cmp outside/vat.txt catalog/files/vat-3.txt
cmp $tree/tax/vat.clean-copy-2.txt catalog/files/vat-2.txt

# Adopting follows no link and opens no pipe either, and finds a copy past a free path.
mkdir -p taken/gone/tree/tax
cp catalog/files/duty-1.txt outside/duty.txt
ln -s "$PWD/outside" taken/gone/tree/trade
ln -s "$PWD/outside/vat.txt" taken/gone/tree/tax/vat.txt
mkfifo taken/gone/tree/tax/vat.clean-copy-1.txt
cp catalog/files/vat-1.txt taken/gone/tree/tax/vat.clean-copy-3.txt
for command in 'plan --adopt' adopt; do
  expect_exit 0 "$PROGRAM" $command catalog taken --customer gone --on 2026-06-01
  test "$(grep adopted out)" = 'tax/vat.clean-copy-3.txt: adopted edition 1'
done

# A file in place of a folder is left alone.
echo mine > $tree/trade
deliver 1 2026-06-01
expect_text out "Should have added edition 1, but couldn't"
expect_text $tree/trade mine

# A document that the customer has deleted comes back, and the statement says so.
rm $tree/trade deliveries/baker/tree/tax/vat.txt
deliver 0 2026-06-01
expect_text deliveries/baker/statements/0002-2026-06-01.txt 'The file was missing from your tree.'

# A pins.csv that's a link to nothing isn't taken for a missing one.
ln -s lost.csv catalog/pins.csv
deliver 2 2026-06-01
expect_text err pins.csv
rm catalog/pins.csv

# Output that nobody reads holds up no customer. The pipe's only reader is closed before the run.
mkdir unread
mkfifo pipe
exec 7<> pipe 8> pipe 7<&-
expect_exit 1 sh -c '"$PROGRAM" deliver catalog unread --on 2026-06-01 >&8'
expect_text err 'output was lost'
cmp unread/baker/tree/tax/vat.txt catalog/files/vat-3.txt

# Nor does an error that nobody reads.
echo damaged > unread/acme/ledger.json
rm unread/baker/tree/tax/vat.txt
expect_exit 1 sh -c '"$PROGRAM" deliver catalog unread --on 2026-06-01 >&8 2>&8'
cmp unread/baker/tree/tax/vat.txt catalog/files/vat-3.txt
exec 8>&-

# A name that's too long for the disk is reported, and doesn't hold up the customer's later runs.
long=new/$(printf '%0300d' 0)
echo "$long,1,2024-01-01,valid,files/duty-1.txt" >> catalog/editions.csv
echo "Trade,$long,," >> catalog/packages.csv
deliver 1 2026-06-01
expect_text out "$long: NEEDS ATTENTION"
deliver 1 2027-01-01
test ! -s err
test ! -e $tree/trade
