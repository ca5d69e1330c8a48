# Notes

## Open questions about the spec
- **Is an item checked against itself?** The spec compares each item with each *other* item. So an
  item's own hazards never clash, and an item that's alone in its unit passes, even if the table has
  never heard of its class.
- **Can one item be spread over several units?** We take it that it can't, and that an item's name
  identifies it in the whole load. Two drums of the same paint need two names.

## Rules that must always hold
1. A unit never passes if two of its items have hazards that the table doesn't allow together.
   Subsidiary hazards count as fully as primary ones.
2. A pair that the table doesn't list is refused, even when both classes are the same.
3. I'm told of every clash, with the right items, classes and reason, and of none that isn't there.
4. Every unit gets a verdict, on all of its own items and on no others.
5. It doesn't matter which way round I write a pair, and a table that contradicts itself never lets
   the pair through.
6. A row or a column that can't be understood is never skipped. I get an error, and no verdicts.

## Other rules
- Names are compared exactly. An item whose class is `Toxic` isn't covered by a row for `toxic`, and
  there are no wildcards or families of classes.
- A file is rejected if two units of a load, or two classes of a table, differ only in case, spaces,
  invisible characters, the style of a dash or a quote, or Unicode form, since that could hide a clash.
  The Turkish ı and İ count as cases of i. A table or a load that's built in code isn't checked for this.
- In code, adding a ruling that contradicts an earlier one fails, and leaves the pair forbidden,
  whichever ruling came first. The rest of the table can still be used.
- A table may repeat a ruling. A class that an item repeats counts once.
- In a file, spaces around a name, blank rows and a byte-order mark are ignored, and so is the case of
  the header and of a ruling.
- In a file, each name needs a letter or a digit, of any script. So a ditto mark, a dash or a cell
  that only looks empty is an error, even as a subsidiary class.
- In a file, no name may have a control character, and no class may have a semicolon.
  A line break in a cell is refused even at its start or end, since stray quotes, such as ditto marks,
  may have swallowed a row.
- Only the first problem that's found in the files is reported, with its line.
- A table with only its header lists no pairs. A load with only its header has no units, and exits
  with 0. A file with no header is an error, and so is one that repeats its header, even with the
  columns in another order.
- Units are reported in the order that they first appear, and their rows needn't be together. Refusals
  follow the order of the items, with primary classes before subsidiary ones.
