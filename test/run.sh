#!/bin/sh
# Runs the built command, $PROGRAM, on the README's examples and on large loads.
set -eu

work=$(mktemp -d)
trap 'rm -r "$work"' EXIT
cp examples/*.csv "$work"
cd "$work"

# Runs the command, saves what it prints in the files out and err, and checks its exit code.
expect_exit() {
  expected_code=$1
  shift
  code=0
  "$PROGRAM" "$@" > out 2> err || code=$?
  if [ "$code" != "$expected_code" ]; then
    echo "$*: expected exit code $expected_code, but got $code: $(cat err)"
    exit 1
  fi
}

expect_exit 1 table.csv load.csv
diff - out <<'END'
Pallet 1: ok
Pallet 2: REFUSED
  unlisted: fuel (flammable) with etchant (corrosive)
  forbidden: fuel (flammable) with etchant (oxidizer)
Pallet 3: REFUSED
  unlisted: pesticide (toxic) with herbicide (toxic)
3 units checked, 2 refused
END

expect_exit 1 --units units.csv table.csv two_pallets.csv
diff - out <<'END'
Container A: REFUSED
  forbidden: fuel (flammable) in Pallet 1 with bleach (oxidizer) in Pallet 2
  Pallet 1: ok
  Pallet 2: ok
Container B: ok (empty)
  Pallet 3: ok (empty)
  Pallet 4: ok (empty)
6 units checked, 1 refused
END

expect_exit 1 --units units.csv table.csv load.csv
diff - out <<'END'
Container A: REFUSED
  unlisted: paint (flammable) in Pallet 1 with etchant (corrosive) in Pallet 2
  forbidden: paint (flammable) in Pallet 1 with etchant (oxidizer) in Pallet 2
  unlisted: thinner (flammable) in Pallet 1 with etchant (corrosive) in Pallet 2
  forbidden: thinner (flammable) in Pallet 1 with etchant (oxidizer) in Pallet 2
  unlisted: thinner (toxic) in Pallet 1 with etchant (oxidizer) in Pallet 2
  unlisted: thinner (toxic) in Pallet 1 with etchant (toxic) in Pallet 2
  Pallet 1: ok
  Pallet 2: REFUSED
    unlisted: fuel (flammable) with etchant (corrosive)
    forbidden: fuel (flammable) with etchant (oxidizer)
Container B: REFUSED
  Pallet 3: REFUSED
    unlisted: pesticide (toxic) with herbicide (toxic)
  Pallet 4: ok (empty)
6 units checked, 4 refused
END

expect_exit 2 table.csv
expect_exit 2 table.csv missing.csv

# A report that can't be written mustn't look like a verdict.
if [ -w /dev/full ]; then
  for option in "" --units=units.csv; do
    code=0
    "$PROGRAM" $option table.csv load.csv > /dev/full 2> err || code=$?
    [ "$code" = 3 ] || { echo "a full disk gave exit code $code"; exit 1; }
  done
fi

# Prints a load of $1 flammable items, which are dealt out to $2 units.
flammables() {
  awk -v items="$1" -v units="$2" 'BEGIN {
    print "unit,item,primary,subsidiary"
    for (i = 0; i < items; i++) print "U" (i % units) ",item " i ",flammable,"
  }'
}

flammables 200000 10000 > many.csv
expect_exit 0 table.csv many.csv
[ "$(tail -n 1 out)" = "10,000 units checked, 0 refused" ]

# The last item of a crowded unit clashes with each of the others.
{ flammables 3000 1; echo "U0,bleach,toxic,oxidizer"; } > crowded.csv
expect_exit 1 table.csv crowded.csv
[ "$(grep -c '^  forbidden: item [0-9]* (flammable) with bleach (oxidizer)$' out)" = 3000 ]
[ "$(wc -l < out)" -eq 3002 ]

# The 10,000 units of the large load stand in pairs in containers, which are listed last.
awk 'BEGIN {
  print "unit,inside"
  for (i = 0; i < 10000; i++) print "U" i ",C" (i % 5000)
  for (i = 0; i < 5000; i++) print "C" i ","
}' > pairs.csv
expect_exit 0 --units pairs.csv table.csv many.csv
[ "$(tail -n 1 out)" = "15,000 units checked, 0 refused" ]

# Each of 3,000 units holds an item and the next unit, and the innermost also holds the bleach.
awk 'BEGIN {
  print "unit,inside\nU0,"
  for (i = 1; i < 3000; i++) print "U" i ",U" (i - 1)
}' > chain.csv
{ flammables 3000 3000; echo "U2999,bleach,toxic,oxidizer"; } > deep.csv
expect_exit 1 --units chain.csv table.csv deep.csv
[ "$(grep -c '^ *forbidden: item [0-9]* (flammable) with bleach (oxidizer) in U2999$' out)" = 2999 ]
[ "$(tail -n 1 out)" = "3,000 units checked, 3,000 refused" ]
[ "$(wc -l < out)" -eq 6001 ]

# One * row covers 50,000 classes that are named after it, but not one that's never named.
awk 'BEGIN {
  print "first,second,ruling\ngeneral,*,allowed"
  for (i = 0; i < 50000; i++) print "class " i ",class " i ",forbidden"
}' > starred.csv
awk 'BEGIN {
  print "unit,item,primary,subsidiary"
  for (i = 0; i <= 50000; i++) print "U" i ",towels,general,\nU" i ",drum,class " i ","
}' > mixed.csv
expect_exit 1 starred.csv mixed.csv
tail -n 3 out > end
diff - end <<'END'
U50000: REFUSED
  unlisted: towels (general) with drum (class 50000)
50,001 units checked, 1 refused
END
