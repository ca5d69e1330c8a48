# Reviews

## 2027-01-06, at 49c8fcc

One bug was found, and none in the `*` rows or in the check itself.

### Bug: a name that's written with two styles of quote is taken for two names

The table is `flammable,oxidizer,forbidden`, under its header, and the load is:

    unit,item,primary,subsidiary
    Pallet “A”,fuel,flammable,
    Pallet «A»,bleach,oxidizer,

**The right answer** is exit code 2, an error at line 3 and no report. NOTES.md and README.md both say that a
file is rejected if two units differ only in "the style of a dash or a quote", since that could hide a clash.
That's what happens with `Pallet "A"` beside `Pallet “A”`. And « » are the usual quotes in French and Russian.

**The program** passes the fuel and the bleach, and exits with 0:

    Pallet “A”: ok
    Pallet «A»: ok
    2 units checked, 0 refused

- The same happens with `"A"` beside `«A»`, `„A“` beside `»A«`, `‘A’` beside `‹A›`, `“A”` beside `「A」` and
  `'A'` beside `“A”`. A list of units that has both spellings is accepted too.
- In a table it hides a contradiction. `class “A”,toxic,allowed` with `class «A»,toxic,forbidden` should be
  rejected. It's accepted, and an item of `class “A”` passes with a toxic one.

### Gaps for the owner to decide

README.md or NOTES.md names each of these, so they aren't counted as bugs. Each was tried, and could hurt a user.

1. **A file that's cut short can pass.** `P1,fuel,flammable,` with `P1,etchant,toxic,oxidizer` is refused, by a
   table that allows flammable with toxic but not with oxidizer. Cut the file just before `oxidizer`, and it
   prints `P1: ok` and exits with 0. NOTES.md only mentions a cut after a row. A load that's cut down to its
   header exits with 0 too.
2. **Without `--units`, a mistyped unit hides a clash.** Fuel in `P1` passes, with exit code 0, if the bleach is
   in `P01`, `P-1`, `P1.`, `ditto` or `Р1` with a Cyrillic Р. So does `A-1` beside `A˗1` or `A⁃1`, whose signs
   only look like dashes. With a list, a pallet whose `inside` was left blank isn't checked against its container.
3. **An item that's alone always passes.** `P1,bomb,explosiv,` gets `P1: ok`, though the table has never heard of
   its class. So does a lone item whose own two classes are a forbidden pair.
4. **Any row that names a new class puts it under an allowing `*` row.** With `general,*,allowed`, adding
   `radioactive,toxic,forbidden` also lets general cargo travel with radioactive goods. The ticket asks for that,
   but no exception can then be written, as the next point says.
5. **The ticket's two sample rows can't share a table.** `general,*,allowed` with `*,explosive,forbidden` exits
   with 2. That's safe, and is the open question in NOTES.md.
6. **Refusals can fill the memory.** 3,000 items that all clash in one unit took 730 MB, and that grows with the
   square of the items. Choosing the wrong table is enough to make them all clash.

### What was tried

- 6,000 random tables and loads, with and without `*` rows and `--units`, against a separate model. Every report
  and exit code matched, as did the line of each rejected table.
- `*` in each cell of a table and a load, and in a list; `*` quoted, padded, doubled and as a look-alike; `5.*`;
  and `*` rows that repeat or disagree.
- About 50 pairs of like names, and every Unicode dash and space. Ditto marks, stray quotes, joined files, repeated
  rows, CR and CRLF, a byte-order mark, UTF-16 and Latin-1.
- Swapped, missing and repeated arguments, a link, pipes, the report as input, and a full or closed output.
- From a program: adding to a table that was read with a `*` row, a class called `*`, and a caught contradiction.
- A million items, classes or units, a chain of 20,000 units and a loop of 500,000. None took over 6 seconds.
