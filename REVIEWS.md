# Reviews

## 2027-01-06, a second look, at f382dff

Four small bugs were found, all in reading the files. The first two can hide a clash, but need unusual text. The
code hasn't changed since the review below, so its bug and its gaps still stand.

Here the table is `flammable,oxidizer,forbidden`, and the files' headers are left out.

### Bug 1: the usual apostrophes and quotes of Uzbek and Hebrew make a second name

This is the last review's bug, with marks that it didn't list. The first row has U+2018, and the second U+02BB:

    Qo‘qon 1,fuel,flammable,
    Qoʻqon 1,bleach,oxidizer,

**The right answer** is exit code 2 and an error at line 3, since the names differ only in the style of a quote.
That's what happens with `Qoʼqon 1` (U+02BC) in the second row. **The program** prints `ok` for both, and exits with 0.

- The same happens with `'` beside `ʻ`, the Hebrew `׳` (U+05F3) or the Greek `΄` (U+0384), and with `"` beside the
  Hebrew `״` (U+05F4).
- A table with `o‘yuvchi,zaharli,allowed` and `oʻyuvchi,zaharli,forbidden` is accepted, and lets the pair through.
- For whoever fixes these: the last review wants `'A'` beside `“A”` rejected, but a test in formats.tests wants
  `20'` and `20"`, feet and inches, told apart.

### Bug 2: a name with `´` is taken for two names, if it's in two Unicode forms

The first row has U+00B4. The second has U+1FFD, which Unicode defines as the same character:

    D´Or 1,fuel,flammable,
    D´Or 1,bleach,oxidizer,

**The right answer** is exit code 2 and an error at line 3. NOTES.md and README.md say that a file is rejected if two
units differ only in Unicode form. **The program** prints two `ok` lines that look the same, and exits with 0. It does
so too for the first name beside its own NFKC form, which has a space and U+0301. No other character failed this way.

### Bug 3: a byte that isn't UTF-8 is reported without its line

The load is `P1,fuel,flammable,` and then `P2,café syrup,toxic,`, saved as Windows-1252, as Excel often does.

**The right answer** names line 3, since NOTES.md says that the first problem is reported "with its line". **The
program** rightly exits with 2, but says only `load.csv: it isn't UTF-8 text`. That leaves one byte to find in a load
that's otherwise ASCII.

### Bug 4: some line breaks are accepted at the edge of a cell

The load is `P1,"fuel<U+2028>",flammable,`, where `<U+2028>` stands for Unicode's line separator.

**The right answer** is exit code 2, since NOTES.md says that "a line break in a cell is refused even at its start or
end". That's what happens with a newline there, or with U+2028 inside the name. **The program** prints `P1: ok`, and
exits with 0. U+2029 and U+0085 do the same. I found no likely file in which this loses an item.

### More gaps for the owner to decide

README.md or NOTES.md names the rule behind each, so they aren't counted as bugs. Each was tried.

1. **A list of units that's cut short can pass.** Take `C1,` / `P1,C1` / `P2,C1`, with fuel on `P1` and bleach on
   `P2`. If the last `C1` is lost, `P2` travels alone and the command exits with 0. A last row that's cut from `C12`
   to `C1` moves its pallet to another container, if both are listed.
2. **A row that's "commented out" still counts.** With `general,*,allowed`, the row `#flammable,explosive,allowed`
   names `explosive`, so towels pass with flares. Without that row they're refused as unlisted.
3. **A program that catches `DuplicateItem` and carries on loses the item.** Add a flammable `drum` and an oxidizer
   `drum` to `P1`, catch the failure, and `P1` passes. A caught `Contradiction` errs on the safe side, but this doesn't.
4. **One unit around everything makes the check slow.** 50,000 items in 50 containers take 1 second. Listed inside
   one ship, they take 58 seconds, though nothing clashes and there are only 18 classes. And 10,000 items in one unit
   take five times as long if each has two subsidiary classes.

### What was tried

- About 14,000 pairs of names: characters beside their other Unicode forms and cases, each format and control
  character, and random mixes of case, form, spaces and invisible characters, in several scripts.
- 4,000 random lists of units, most of them bad, with blank rows, quotes, padding and mixed line endings. Each gave
  the problem and the line that NOTES.md asks for.
- Six signals, each while reading, checking and printing. Non-blocking pipes that stall for 35 seconds, a limit on the
  output's size, a full or closed standard error, and file names that aren't UTF-8. None gave a wrong verdict or code.
- The library from another project, added as README.md says: its sample, each kind of failure, empty names, equal
  items, a copied table, and adding to a load that was read.
- A full table of 2,000 classes, an item with 50,000 classes, a 40 MB name, 600,000 combining marks and a million
  blank rows. None took over 4 seconds.

## 2027-01-06, at 49c8fcc

One bug was found, and none in the `*` rows or in the check itself.

### Bug: a name that's written with two styles of quote is taken for two names

The table is `flammable,oxidizer,forbidden`, under its header, and the load is:

    unit,item,primary,subsidiary
    Pallet “A”,fuel,flammable,
    Pallet «A»,bleach,oxidizer,

**The right answer** is exit code 2, an error at line 3 and no report. NOTES.md and README.md both say that a
file is rejected if two units differ only in "the style of a dash or a quote", since that could hide a clash.
That's what happens with `Pallet "A"` beside `Pallet “A”`. And « » are the usual quotes in French and Russian.

**The program** passes the fuel and the bleach, and exits with 0:

    Pallet “A”: ok
    Pallet «A»: ok
    2 units checked, 0 refused

- The same happens with `"A"` beside `«A»`, `„A“` beside `»A«`, `‘A’` beside `‹A›`, `“A”` beside `「A」` and
  `'A'` beside `“A”`. A list of units that has both spellings is accepted too.
- In a table it hides a contradiction. `class “A”,toxic,allowed` with `class «A»,toxic,forbidden` should be
  rejected. It's accepted, and an item of `class “A”` passes with a toxic one.

### Gaps for the owner to decide

README.md or NOTES.md names each of these, so they aren't counted as bugs. Each was tried, and could hurt a user.

1. **A file that's cut short can pass.** `P1,fuel,flammable,` with `P1,etchant,toxic,oxidizer` is refused, by a
   table that allows flammable with toxic but not with oxidizer. Cut the file just before `oxidizer`, and it
   prints `P1: ok` and exits with 0. NOTES.md only mentions a cut after a row. A load that's cut down to its
   header exits with 0 too.
2. **Without `--units`, a mistyped unit hides a clash.** Fuel in `P1` passes, with exit code 0, if the bleach is
   in `P01`, `P-1`, `P1.`, `ditto` or `Р1` with a Cyrillic Р. So does `A-1` beside `A˗1` or `A⁃1`, whose signs
   only look like dashes. With a list, a pallet whose `inside` was left blank isn't checked against its container.
3. **An item that's alone always passes.** `P1,bomb,explosiv,` gets `P1: ok`, though the table has never heard of
   its class. So does a lone item whose own two classes are a forbidden pair.
4. **Any row that names a new class puts it under an allowing `*` row.** With `general,*,allowed`, adding
   `radioactive,toxic,forbidden` also lets general cargo travel with radioactive goods. The ticket asks for that,
   but no exception can then be written, as the next point says.
5. **The ticket's two sample rows can't share a table.** `general,*,allowed` with `*,explosive,forbidden` exits
   with 2. That's safe, and is the open question in NOTES.md.
6. **Refusals can fill the memory.** 3,000 items that all clash in one unit took 730 MB, and that grows with the
   square of the items. Choosing the wrong table is enough to make them all clash.

### What was tried

- 6,000 random tables and loads, with and without `*` rows and `--units`, against a separate model. Every report
  and exit code matched, as did the line of each rejected table.
- `*` in each cell of a table and a load, and in a list; `*` quoted, padded, doubled and as a look-alike; `5.*`;
  and `*` rows that repeat or disagree.
- About 50 pairs of like names, and every Unicode dash and space. Ditto marks, stray quotes, joined files, repeated
  rows, CR and CRLF, a byte-order mark, UTF-16 and Latin-1.
- Swapped, missing and repeated arguments, a link, pipes, the report as input, and a full or closed output.
- From a program: adding to a table that was read with a `*` row, a class called `*`, and a caught contradiction.
- A million items, classes or units, a chain of 20,000 units and a loop of 500,000. None took over 6 seconds.
