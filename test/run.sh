#!/bin/sh
# Runs the built command, $PROGRAM, on the README's example and on large loads.
set -eu

work=$(mktemp -d)
trap 'rm -r "$work"' EXIT
cp examples/table.csv examples/load.csv "$work"
cd "$work"

# Runs the command, saves what it prints in the files out and err, and checks its exit code.
expect_exit() {
  expected_code=$1
  shift
  code=0
  "$PROGRAM" "$@" > out 2> err || code=$?
  if [ "$code" != "$expected_code" ]; then
    echo "$*: expected exit code $expected_code, but got $code: $(cat err)"
    exit 1
  fi
}

expect_exit 1 table.csv load.csv
diff - out <<'END'
Pallet 1: ok
Pallet 2: REFUSED
  unlisted: fuel (flammable) with etchant (corrosive)
  forbidden: fuel (flammable) with etchant (oxidizer)
Pallet 3: REFUSED
  unlisted: pesticide (toxic) with herbicide (toxic)
3 units checked, 2 refused
END

expect_exit 2 table.csv
expect_exit 2 table.csv missing.csv

# A report that can't be written mustn't look like a verdict.
if [ -w /dev/full ]; then
  code=0
  "$PROGRAM" table.csv load.csv > /dev/full 2> err || code=$?
  [ "$code" = 3 ] || { echo "a full disk gave exit code $code"; exit 1; }
fi

# Prints a load of $1 flammable items, which are dealt out to $2 units.
flammables() {
  awk -v items="$1" -v units="$2" 'BEGIN {
    print "unit,item,primary,subsidiary"
    for (i = 0; i < items; i++) print "U" (i % units) ",item " i ",flammable,"
  }'
}

flammables 200000 10000 > many.csv
expect_exit 0 table.csv many.csv
[ "$(tail -n 1 out)" = "10,000 units checked, 0 refused" ]

# The last item of a crowded unit clashes with each of the others.
{ flammables 3000 1; echo "U0,bleach,toxic,oxidizer"; } > crowded.csv
expect_exit 1 table.csv crowded.csv
[ "$(grep -c '^  forbidden: item [0-9]* (flammable) with bleach (oxidizer)$' out)" = 3000 ]
[ "$(wc -l < out)" -eq 3002 ]
