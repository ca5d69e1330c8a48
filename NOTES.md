# Notes

## Open questions about the spec
None.

## Rules that must always hold
1. A unit never passes if two items anywhere inside it have hazards that the table doesn't allow
   together. Subsidiary hazards count as fully as primary ones.
2. A pair that the table doesn't list is refused, even when both classes are the same.
3. I'm told of each clash exactly once, under the innermost unit that holds both items, with the right
   items, classes and reason. I'm never told of one that isn't there, or of items that share no unit.
4. Every unit gets a verdict, on all the items inside it, at any depth, and on no others.
5. It doesn't matter which way round I write a pair, and a table that contradicts itself never lets
   the pair through.
6. A row or a column that can't be understood is never skipped. I get an error, and no verdicts.
7. No item drops out of the check. If the list of units leaves its place unclear, I get an error and no
   verdicts.
8. A `*` row never lets through a class that my table doesn't name.
9. A table that has no `*` row lists just the pairs in its rows, as it did before there were such rows.
10. Two units, or two classes of a table, that differ only in their style of quote or their Unicode form
    are never taken for two names. I get an error and no verdicts.
11. Every error in a file's contents gives its line.

## Other rules
- An item isn't checked against itself. So one that's alone passes, even if the table has never heard of
  its class.
- An item's name only has to be unique among the items that are assigned to the same unit. Items that
  share a name are separate items, and are checked against each other like any two.
- Names are compared exactly. An item whose class is `Toxic` isn't covered by a row for `toxic`, and
  there are no families of classes.
- In a table file, a `*` that's alone in its cell stands for each class that's in any row of the file,
  earlier or later, including the row's other class. `5.*` is an ordinary name. A row with `*` for both
  classes is an error, and so is a `*` in a load or a list of units.
- A `*` row counts as if its pairs were written out in its place. So a contradiction is reported at the
  later of the two rows, and names two real classes. No row gives way to another.
- In code, `*` is a class like any other, and a file's `*` row doesn't cover a class that's added later.
- A file is rejected if two units of a load or a list, or two classes of a table, differ only in case,
  spaces, invisible characters, the style of a dash or a quote, or Unicode form, since that could hide a
  clash. The Turkish ı and İ count as cases of i. Names that are given in code are taken exactly.
- The quotes are the characters with Unicode's Quotation_Mark property, the backtick, U+00B4, U+02B9 to
  U+02BC, U+0384, U+05F3, U+05F4 and U+2032, and their other forms. Spaces and invisible characters
  don't end a run of them.
- A space with a combining acute accent is how Unicode also writes `´`, so it counts as an apostrophe. It's
  also too like the accent on the letter before. But `Café` and `Cafe'` are two names.
- In code, adding a ruling that contradicts an earlier one fails, and leaves the pair forbidden,
  whichever ruling came first. The rest of the table can still be used.
- A table may repeat a ruling. A class that an item repeats counts once.
- In a file, spaces and tabs around a name, blank rows and a byte-order mark are ignored, and so is the
  case of the header and of a ruling.
- In a file, each name needs a letter or a digit, of any script. So a ditto mark, a dash or a cell
  that only looks empty is an error, even as a subsidiary class or an `inside`. A table's `*` isn't a name.
- In a file, no name may have a control character, and no class may have a semicolon.
  A line break in a cell is refused even at its start or end, since stray quotes, such as ditto marks,
  may have swallowed a row. U+2028, U+2029, U+0085, a vertical tab and a form feed count as line breaks,
  in the header and in a ruling too, and a row that has only one of them isn't blank.
- Only the first problem that's found in the files is reported, with its line. The table is read first,
  then any list of units, and then the load. A file's first byte that isn't UTF-8 comes ahead of its other
  problems. Lines are counted by their LFs.
- A list of units is bad if it has a unit twice (reported at the second row), an `inside` that isn't
  listed, or a unit that's inside itself (at the first row that's part of any loop). They're looked for
  in that order. With a list, a row of the load is bad if its unit isn't listed, in just that spelling.
- Giving `--units` twice is an error, since one of the lists would be ignored.
- A table with only its header lists no pairs, and a list with only its header has no units. A load with
  only its header has no items, and exits with 0. A file with no header is an error, and so is one that
  repeats its header, even with the columns in another order.
- Without a list, units are reported in the order that they first appear, and their rows needn't be
  together. With one, each is followed by the units inside it, and otherwise they keep the list's order.
- Refusals follow the order of the items, with primary classes before subsidiary ones. A unit's loose
  items come first, and then those of each inner unit in the report's order, each unit's in the load's.
- A report is never cut short.
