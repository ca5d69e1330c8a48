# Notes

## Open questions about the spec
- **Is an item checked against itself?** The spec compares each item with each *other* item. So an
  item's own hazards never clash, and an item that's alone in its unit passes, even if the table has
  never heard of its class.
- **Can one item be spread over several units?** We take it that it can't, and that an item's name
  identifies it in the whole load. Two drums of the same paint need two names.

## Rules that must always hold
1. A unit never passes if two of its items have hazards that the table doesn't allow together.
   Subsidiary hazards count as fully as primary ones.
2. A pair that the table doesn't list is refused, even when both classes are the same.
3. I'm told of every clash, with the right items, classes and reason, and of none that isn't there.
4. Every unit gets a verdict, on all of its own items and on no others.
5. It doesn't matter which way round I write a pair, and a table that contradicts itself never lets
   the pair through.
6. A mistake in a file never makes an item or a hazard vanish. I get an error, and no verdicts.
