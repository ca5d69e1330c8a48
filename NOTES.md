# Notes

## Open questions about the spec
None.

## Rules that must always hold
1. A unit never passes if two items anywhere inside it have hazards that the table doesn't allow
   together. Subsidiary hazards count as fully as primary ones.
2. A pair that the table doesn't list is refused, even when both classes are the same. A `*` row never
   lets through a class that my table doesn't name.
3. I'm told of each clash exactly once, under the innermost unit that holds both items, with the right
   items, classes and reason, however long that makes the report. I'm never told of one that isn't
   there, or of items that share no unit.
4. Every unit gets a verdict, on all the items inside it, at any depth, and on no others.
5. It doesn't matter which way round I write a pair, and a table that contradicts itself never lets
   the pair through.
6. A row or a column that can't be understood is never skipped. I get an error, and no verdicts.
7. No item drops out of the check. If the list of units leaves its place unclear, I get an error and no
   verdicts.
8. Two units of a load or a list, or two classes of a table, that a file spells too alike are never taken
   for two names. I get an error and no verdicts. README.md says what's too alike, apart from these details:
   - The Turkish ı and İ count as cases of i.
   - The quotes are the characters with Unicode's Quotation_Mark property, the backtick, U+00B4, U+02B9 to
     U+02BC, U+0384, U+05F3, U+05F4 and U+2032, and their other forms. Spaces and invisible characters
     don't end a run of them.
   - A space with a combining acute accent is how Unicode also writes `´`, so it counts as an apostrophe.
     It's also too like the accent on the letter before. But `Café` and `Cafe'` are two names.
9. Every error in a file's contents gives its line.

## Other rules

### Names
- Apart from rule 8, names are compared exactly. An item whose class is `Toxic` isn't covered by a row for
  `toxic`, `Drum 1` and `drum1` are two items, and a load has to spell a unit just as the list does.
- There are no families of classes. A `*` that isn't alone in its cell, as in `5.*`, is part of a name.
- In a file, each name needs a letter or a digit, of any script. So a ditto mark, a dash or a cell
  that only looks empty is an error, even as a subsidiary class or an `inside`. A table's `*` isn't a name.
- In a file, no name may have a control character, and no class may have a semicolon.

### Files
- Spaces and tabs around a name, blank rows and a byte-order mark are ignored, and so is the case of the
  header and of a ruling.
- A line break in a cell is refused even at its start or end, since stray quotes, such as ditto marks,
  may have swallowed a row. U+2028, U+2029, U+0085, a vertical tab and a form feed count as line breaks,
  in the header and in a ruling too, and a row that has only one of them isn't blank.
- A table with only its header lists no pairs, and a list with only its header has no units. A load with
  only its header has no items, and exits with 0. A file with no header is an error, and so is one that
  repeats its header, even with the columns in another order.
- A table may repeat a ruling. A class that an item repeats counts once.

### Errors
- Only the first problem that's found in the files is reported. The table is read first, then any list of
  units, and then the load. A file's first byte that isn't UTF-8 comes ahead of its other problems, and a
  row with the wrong number of cells comes ahead of any bad name. Lines are counted by their LFs.
- A `*` row counts as if its pairs were written out in its place. So a contradiction is reported at the
  later of the two rows, and names two real classes.
- In a list, a unit that's listed twice is looked for first, and is reported at its second row. Next is an
  `inside` that isn't listed, and last a unit that's inside itself, at the first row that's part of any loop.
- Giving `--units` twice is an error, since one of the lists would be ignored.

### The report's order
- Without a list, units are reported in the order that they first appear, and their rows needn't be
  together. With one, each is followed by the units inside it, and otherwise they keep the list's order.
- Among a unit's refusals, its loose items come first, and then those of each inner unit in the report's
  order.
