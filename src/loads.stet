// The items of a load, and the units that they're assigned to.

// One item of dangerous goods, with the names of its hazard classes.
pub data Item { name: Text, primary: Text, subsidiary: List<Text> = [] }

// Returns each of the item's classes once, with the primary one first.
pub fn Item.hazards(self) -> List<Text> {
  claim every class: Text {
    result.has(class) == (class == @primary or @subsidiary.has(class))
  }

  claim result == without_repeats([@primary] + @subsidiary)

  var classes: List<Text> = [@primary]
  for i, class in @subsidiary {
    invariant classes == without_repeats([@primary] + @subsidiary[..i])

    classes.push_unique(class)
  }

  classes
}

// Each name once, where it first appears. It gives the order of an item's classes, and of a load's
// units.
pub spec fn without_repeats(names: [Text]) -> [Text] {
  claim every name: Text { result.has(name) == names.has(name) }
  claim result.all_distinct(name => name)

  last = names.last() else return []
  earlier = without_repeats(names[..names.size - 1])
  if earlier.has(last) { earlier } else { earlier + [last] }
}

// The failure for a name that's given to two items of the same unit, since a refusal couldn't say
// which it meant.
pub data DuplicateItem { name: Text }

DuplicateItem is Shown {
  fn text(self) -> Text { "there's already an item called \"{@name}\"" }
}

// Units are in the order that they were first named, and items in the order that they were added.
pub type Load { pub readonly units: Map<Text, List<Item>>, item_names: Set<(Text, Text)> }
  claim every unit: Text, name: Text {
    @item_names.has((unit, name)) == has_item_called(@units, unit, name)
  }

  claim every _, items in @units { not items.is_empty() }

  // Within a unit, a name belongs to one item.
  claim every _, items in @units { items.all_distinct(item => item.name) }

pub spec fn has_item_called(units: Map<Text, List<Item>>, unit: Text, name: Text) -> Bool {
  units.get(unit) is some(items) and any item in items { item.name == name }
}

// Returns a load with no units.
pub fn Load.new() -> Load {
  claim result.units.is_empty()

  Load { units: Map(), item_names: Set() }
}

// Assigns an item to the unit with that name, which is created if it's new.
pub fn Load.add(edit self, unit: Str, take item: Item) fails DuplicateItem {
  claim fails == has_item_called(old @units, unit, (old item).name)
  claim if fails { identical(self, old self) }

  // The item joins its own unit, and no item that was added earlier is lost or moved.
  claim if succeeds {
    @units.get(unit) is some(items) and items == ((old @units).get(unit) else []) + [old item]
  }

  claim every other: Text {
    other == unit or @units.get(other) == (old @units).get(other)
  }

  // A new unit goes last, and the others keep their order.
  claim if succeeds {
    @units.keys() == (old @units).keys() + if (old @units).has(unit) { [] } else { [unit] }
  }

  key: (Text, Text) = (unit, item.name)
  if @item_names.has(key) { fail DuplicateItem { name: item.name } }
  @item_names.put(key)
  @units.get_or_insert(unit, []).push(item)
}
