# segregation

A library that checks whether dangerous goods may share a unit, meaning one container or pallet, and
a small command that runs it on files. You supply the table of which hazard classes may travel
together. Any pair that it doesn't list is refused. No real regulations are built in.

## The command

    stet build src/segregate/main.stet -o tmp/segregate
    tmp/segregate examples/table.csv examples/load.csv

That prints:

    Pallet 1: ok
    Pallet 2: REFUSED
      unlisted: fuel (flammable) with etchant (corrosive)
      forbidden: fuel (flammable) with etchant (oxidizer)
    Pallet 3: REFUSED
      unlisted: pesticide (toxic) with herbicide (toxic)
    3 units checked, 2 refused

It exits with 0 if every unit passes, 1 if any is refused, 2 for bad input and 3 if the report
couldn't be written.

Both files are UTF-8 CSV, with exactly the headers below. Each row of the table covers a pair in both
orders. **A table that both allows and forbids a pair is rejected.**

    first,second,ruling
    flammable,toxic,allowed
    flammable,oxidizer,forbidden

The load has a row for each item. Semicolons separate its subsidiary classes, if it has any.

    unit,item,primary,subsidiary
    Pallet 2,fuel,flammable,
    Pallet 2,etchant,corrosive,oxidizer;toxic

[NOTES.md](NOTES.md) has the finer rules.

## The library

Add it to your project with `stet add PATH_TO_THIS_FOLDER freight/segregation`.

    import freight/segregation { Item, Load, Table }

    fn main() {
      var rules = Table.new(), load = Load.new()
      rules.add("flammable", "oxidizer", :forbidden)
      load.add("Pallet 1", Item { name: "paint", primary: "flammable" })
      load.add("Pallet 1", Item { name: "bleach", primary: "oxidizer" })
      for verdict in segregation.check(rules, load) {
        Console.print("{verdict.unit} passes: {verdict.passes()}")
      }
    }

A verdict's `refusals` each give two items, their classes and a reason, as
[examples/basic.stet](examples/basic.stet) shows. `check_unit(rules, items)` tries out a single list of
items. To read the CSV formats, import `freight/segregation/formats`, and call `read_table` and
`read_load`.

A million items in units of 20 take about 2 seconds and 500 MB. The time for one unit grows with the
square of its items, to about 5 seconds for 10,000. Refusals are held in memory, at about 150 bytes
each.

## What's proved, and what's tested

These are proved for every table and load, in each call that returns:
- A unit passes exactly when the table allows every hazard of each of its items, primary or
  subsidiary, with every hazard of each other one. So an unlisted pair never passes, even if both
  classes are the same.
- A unit's refusals include every clash and nothing else, each with the right items, classes and
  reason.
- Each unit gets one verdict, on its own items. Adding an item puts it in the unit that you name, and
  loses or moves no other.
- A table lists just the pairs that were added, and reads the same both ways round. Adding a pair fails
  exactly when it contradicts an earlier ruling, and then leaves that pair forbidden for good.

These are only tested: reading the CSV files, noticing repeated or look-alike names, listing each
clash just once and in order, and the command's report and exit codes.
