# Notes

## Open questions about the spec
- **Is an item checked against itself?** The spec compares each item with each *other* item. So an
  item's own hazards never clash, and an item that's alone in its unit passes, even if the table has
  never heard of its class. Refusing such a class would catch typos, but the table would then have to
  name even the classes that always travel alone.
- **Can one item be spread over several units?** We take it that it can't, and that an item's name
  identifies it in the whole load. Two drums of the same paint need two names.
- **Should the units be listed in advance?** Any new name starts a new unit. So fuel in `P1` and bleach
  in `P01`, `P-1`, `Р1` with a Cyrillic Р, or `ditto` both pass, as they do in `Étage 1` and `ETAGE 1`.
  Those could be real units, and only a list of the real ones would tell.
- **Should the library refuse a second spelling, as the files do?** In code, `Pallet 1` and `pallet 1`
  are two units, and `acid` and `Acid` are two classes, so a clash can pass. We take it that a program
  passes exact ids, which may differ only in case. Otherwise `Load.add` and `Table.add` should fail.
- **Should a file have to show that it's complete?** A load that's cut off after a row, or just before
  a subsidiary class, is checked as it stands and may pass. So does one with only its header. A closing
  row with a count would catch that, but a plain export from a spreadsheet would no longer be accepted.
- **Should a huge report be cut short?** The spec has each refusal name its items, so we list them all.
  A unit of 10,000 items that all clash has 50 million refusals, which take 8 GB of memory.

## Rules that must always hold
1. A unit never passes if two of its items have hazards that the table doesn't allow together.
   Subsidiary hazards count as fully as primary ones.
2. A pair that the table doesn't list is refused, even when both classes are the same.
3. I'm told of every clash, with the right items, classes and reason, and of none that isn't there.
4. Every unit gets a verdict, on all of its own items and on no others.
5. It doesn't matter which way round I write a pair, and a table that contradicts itself never lets
   the pair through.
6. A row or a column that can't be understood is never skipped. I get an error, and no verdicts.

## Other rules
- Names are compared exactly. An item whose class is `Toxic` isn't covered by a row for `toxic`, and
  there are no wildcards or families of classes.
- A file is rejected if two units of a load, or two classes of a table, differ only in case, spaces,
  invisible characters, the style of a dash or a quote, or Unicode form, since that could hide a clash.
  The Turkish ı and İ count as cases of i. A table or a load that's built in code isn't checked for this.
- In code, adding a ruling that contradicts an earlier one fails, and leaves the pair forbidden,
  whichever ruling came first. The rest of the table can still be used.
- A table may repeat a ruling. A class that an item repeats counts once.
- In a file, spaces around a name, blank rows and a byte-order mark are ignored, and so is the case of
  the header and of a ruling.
- In a file, each name needs a letter or a digit, of any script. So a ditto mark, a dash or a cell
  that only looks empty is an error, even as a subsidiary class.
- In a file, no name may have a control character, and no class may have a semicolon.
  A line break in a cell is refused even at its start or end, since stray quotes, such as ditto marks,
  may have swallowed a row.
- Only the first problem that's found in the files is reported, with its line.
- A table with only its header lists no pairs. A load with only its header has no units, and exits
  with 0. A file with no header is an error, and so is one that repeats its header, even with the
  columns in another order.
- Units are reported in the order that they first appear, and their rows needn't be together. Refusals
  follow the order of the items, with primary classes before subsidiary ones.
