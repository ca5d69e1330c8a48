# segregation

This program tells a load planner whether dangerous goods may share a unit, meaning one container or
pallet. You supply a table of which hazard classes may travel together, and a load that says which items
are in each unit. Every hazard of each item is checked against every hazard of the others in its unit, and
a pair is refused if your table forbids it or doesn't list it. No real regulations are built in.

You can run it as a command on CSV files, or call it as a library from Stet. Before you rely on a verdict,
read [how a clash can pass unnoticed](#how-a-clash-can-pass-unnoticed).

## Checking a load

From this folder, build the command, and give it a table and a load:

    stet build src/segregate/main.stet -o tmp/segregate
    tmp/segregate examples/table.csv examples/load.csv

That prints:

    Pallet 1: ok
    Pallet 2: REFUSED
      unlisted: fuel (flammable) with etchant (corrosive)
      forbidden: fuel (flammable) with etchant (oxidizer)
    Pallet 3: REFUSED
      unlisted: pesticide (toxic) with herbicide (toxic)
    3 units checked, 2 refused

It exits with 0 if every unit passes, 1 if any is refused, 2 for bad input and 3 if the report
couldn't be written.

The files are UTF-8 CSV, with exactly the headers below. This is the table, examples/table.csv. Each row
covers a pair in both orders, and a table that both allows and forbids a pair is rejected.

    first,second,ruling
    flammable,flammable,allowed
    flammable,toxic,allowed
    flammable,oxidizer,forbidden
    corrosive,toxic,allowed

The load, examples/load.csv, has a row for each item. An item has a primary class, and may have subsidiary
ones for its further dangers, with semicolons between them. Items may share a name, unless they're assigned
to the same unit. They're still separate items, and are checked against each other like any two.

    unit,item,primary,subsidiary
    Pallet 1,paint,flammable,
    Pallet 1,thinner,flammable,toxic
    Pallet 2,fuel,flammable,
    Pallet 2,etchant,corrosive,oxidizer;toxic
    Pallet 3,pesticide,toxic,
    Pallet 3,herbicide,toxic,

## Checking pallets in containers

To check units that are inside others, give `--units` a list that has a row for each unit, in any order.
`inside` is blank, or names the unit that directly holds this one. Units nest to any depth, and any of them
may hold loose items too. This is examples/units.csv:

    unit,inside
    Container A,
    Pallet 1,Container A
    Pallet 2,Container A
    Container B,
    Pallet 3,Container B
    Pallet 4,Container B

The load in examples/two_pallets.csv has fuel on `Pallet 1` and bleach on `Pallet 2`. Check it with that list:

    tmp/segregate --units examples/units.csv examples/table.csv examples/two_pallets.csv

That prints:

    Container A: REFUSED
      forbidden: fuel (flammable) in Pallet 1 with bleach (oxidizer) in Pallet 2
      Pallet 1: ok
      Pallet 2: ok
    Container B: ok (empty)
      Pallet 3: ok (empty)
      Pallet 4: ok (empty)
    6 units checked, 1 refused

A unit is refused if any two items inside it clash, at any depth. Each clash is listed once, under the
innermost unit that holds both items. It's bad input if a unit is listed twice or is inside itself, or
if an `inside` or a row of the load names a unit that isn't listed.

## How a clash can pass unnoticed

- **A unit that's spelled in two ways may become two units.** `P1` beside `p 1` is rejected as a likely
  slip, but `P1` and `P01` are two units, whose items aren't checked against each other. Spell each unit the
  same way on every row. A list of the units catches a spelling that isn't in it.
- **Some names that look the same are taken for two.** A Latin and a Cyrillic letter aren't caught, and nor
  are marks that only look like quotes or dashes, such as `ˈ`, `❝` and `˗`. That can split a unit, or hide a
  contradiction in the table.
- **Two pallets are only checked together if the list says that they share a unit.** Without `--units`, or
  if its `inside` was left blank, a pallet isn't checked against the rest of its container.
- **A file that's cut short, even within a row, may pass.** Nothing in a file shows that it's complete, so
  what's left is checked as it stands. A load that's cut just before a subsidiary class loses that hazard,
  and a list that's cut just before an `inside` takes that pallet out of its container.
- **An item isn't checked against itself.** So one that's alone passes, even if the table forbids its own
  two classes together, or has never heard of its class.
- **A `*` row covers every class that the table names,** as the next section explains. If it allows general
  cargo with `*`, then any row that names a new class also lets that class travel with general cargo.
- **An item that your program failed to add isn't checked.** In the library, `load.add` fails with
  `DuplicateItem` if the unit already has an item of that name. If you catch that and carry on, the unit may
  pass without the item.
- **Names that your program gives in code are taken exactly.** There, even `P1` and `p 1` are two units.

## More about the files

### One row for every class

A `*` in place of either class of a table stands for every class that the file names, in any row.

    first,second,ruling
    flammable,toxic,allowed
    flammable,oxidizer,forbidden
    general,*,allowed

That last row lets general cargo travel with `flammable`, `toxic`, `oxidizer` and `general`. A class that
the file never names, such as a mistyped one in a load, is still refused as unlisted.

No row overrides a `*` row. `*,explosive,forbidden` keeps explosives from everything, but a table with
both it and `general,*,allowed` is rejected, since they disagree about general cargo with explosives. Keep
one of the two, and give the other class a row for each class.

### Comments

A table has no comments. It's rejected if a class, first or second, begins with `#`, so delete a row that
you don't want. A `#` is ordinary later in a class, anywhere in a load or a list, and in code.

### Names that are too alike

A file is rejected if two units of a load or a list, or two classes of a table, differ only in case, spaces,
invisible characters, the style of a dash or a quote, or Unicode form.

When spellings are compared, every quote and apostrophe is the same mark, single or double, and several in
a row count as one. So `“A”` beside `«A»` is rejected, and so is `20'` beside `20"`, but `A` and `A'` are two
names.

[NOTES.md](NOTES.md) has the finer rules.

## The library

Add it to your project with `stet add PATH_TO_THIS_FOLDER freight/segregation`.

    import freight/segregation { Item, Load, Table }

    fn main() {
      var rules = Table.new(), load = Load.new()
      rules.add("flammable", "oxidizer", :forbidden)
      load.add("Pallet 1", Item { name: "paint", primary: "flammable" })
      load.add("Pallet 1", Item { name: "bleach", primary: "oxidizer" })
      for verdict in segregation.check(rules, load) {
        Console.print("{verdict.unit} passes: {verdict.passes()}")
      }
    }

A verdict's `refusals` each give two items, their classes and a reason, as
[examples/basic.stet](examples/basic.stet) shows. `check_unit(rules, items)` tries out a single list of
items. To read the CSV formats, import `freight/segregation/formats`, and call `read_table` and
`read_load`. A `*` is only special in a table's text. In code it's a class like any other, and a class that
you add after reading the table isn't covered by its `*` rows.

For units inside units, build the list with `Units.of`, and call `check_nested(rules, units, load)`, as
[examples/containers.stet](examples/containers.stet) shows. They fail with `BadUnitList` and
`UnlistedUnit`. Each item in a refusal has its `unit`. **Ask a verdict whether it `passes()`,** since a
container whose only clash is within one pallet has no refusals of its own. `formats.read_units` reads a
list, and `read_load_in(text, units)` reads a load and gives the line of a unit that isn't listed.

## Time and memory

These are the command's times on one machine, where they vary by a third or more from run to run. Unless a
row says otherwise, each item has one class that's drawn at random from 18, and the table allows every pair.

| Load | Seconds | Memory |
|-|-|-|
| A million items on pallets of 20, without a list | about 2 | 500 MB |
| The same, with a list that puts the pallets in containers of 400 items | 9 to 12 | 500 MB |
| The same containers, when a third of the items have a subsidiary class | 12 to 19 | 600 MB |
| 10,000 items in one unit | 2 to 3 | 100 MB |
| The same 10,000 with an empty table, so that they all clash, and the report is thrown away | 10 to 11 | 8.5 GB |
| No items, and a table of 3,000 classes that each have a `*` row | about 5 | 900 MB |

The time for a unit grows with the square of all the items inside it, at any depth. Refusals are held in
memory, at about 170 bytes each without a list, and 250 with one. A `*` row is stored as a pair for each class.

## What's proved, and what's tested

The proofs cover every input, but they don't rule out a crash, such as running out of memory. They take
names exactly as they're spelled, so they don't show that two different names really mean two different
units or classes.

**Proved of the library:**
- A unit passes exactly when the table allows every hazard of each of its items, primary or
  subsidiary, with every hazard of each other one. So an unlisted pair never passes, even if both
  classes are the same. An item that's alone always passes, whatever its classes.
- A unit's refusals include every clash and nothing else, each with the right items, classes and
  reason. They follow the order of the items, and then of their classes, with primary ones first.
- No refusal is listed twice. If you call `check_unit`, that's proved only when the items' names differ.
- Each unit gets one verdict, on its own items, in the order that the units were first named. Adding an
  item puts it last in the unit that you name, and loses or moves no other.
- No two items that are assigned to the same unit have the same name. Adding one fails exactly when its
  unit has an item of that name, and then changes nothing.
- A table lists just the pairs that were added, and reads the same both ways round. Adding a pair fails
  exactly when it contradicts an earlier ruling. A pair that has ever been added as forbidden stays
  forbidden, even if that call failed and you carried on.

**Proved of units inside units:**
- A list that's accepted has each of its units once, inside the unit that it names, and no others. None
  is inside itself, and in the report's order each is followed by all that's inside it.
- The check fails exactly when the load has a unit that isn't listed. Otherwise each listed unit gets one
  verdict, in the report's order. The verdict says how deeply the unit is nested.
- A unit passes exactly when the table allows every hazard of each item inside it, at any depth, with
  every hazard of each other one. It's marked as empty exactly when there's no such item.
- Each clash is listed once, under the innermost unit that holds both items, with the right items, units,
  classes and reason. Nothing else is listed. Refusals follow the order of the items, by unit and then as
  in the load, and then the order of their classes.

**Proved of a file that's accepted:**
- It has the right header, and each row has a cell for each column. No row that the CSV has is skipped,
  apart from blank ones.
- The table has every row's ruling, and no pair that no row covers. A `*` row covers its other class with
  each class that's in any row, and no row has `*` for both.
- The table has no ruling for a class that the file doesn't name, nor for `*` itself.
- No class in a table's rows begins with `#`.
- The load has one item for each row and no others, each with its row's unit, name and classes. A unit's
  items keep the rows' order. If the load was read with a list, each of its units is listed.
- The list has one unit for each row and no others, each inside the unit that its row names.

In these rules, a name is its cell without the spaces around it. Removing those spaces is only tested.

**Proved of the command, once its arguments are accepted:**
- It checks the table and the load as they were read, with the list if `--units` was given. Only that
  check's verdicts go to the code that prints the report.
- If the printing succeeds, it exits with 0 when every unit passes, and otherwise with 1. If the printing
  fails, it exits with 3.
- If reading a file fails, or the file is rejected, it exits with 2 and prints no report.

**What the printed report says is only tested,** even whether a unit is shown as `ok` or `REFUSED`. So are
reading the right files in full, and noticing that a read or a write has failed.

**Only tested:**
- A good file is accepted. The readers are compared with a plain one, on a sample with each one-byte
  change in ASCII, and with each pair of stray quotes, and on every table of three rows that can be made
  of three classes and `*`.
- A good list is accepted, and a bad one's failure names the right entry. The outermost units, and those
  directly inside each unit, keep the list's order. Every way to nest five units is compared with a plain
  version.
- A file is rejected if it repeats its header, if stray quotes have swallowed a row, if a cell has a
  line break, or if a name is unprintable or has no letter or digit, as with a `*` in a load or a list.
- A file is rejected if two of its units, or two of a table's classes, are spelled too alike.
- A file is rejected if it isn't UTF-8. Each error has the right wording and line number.
- The command takes its arguments, reads its files and prints its report as this page says. The whole
  report and the exit code are compared with a model's, on generated files, with and without a list.

To check the proofs, run `stet prove --thorough`. To run the tests, run `stet test --thorough --scripts`.
