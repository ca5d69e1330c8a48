// Notices a name that has been typed in two ways, such as "Pallet 1" and "pallet1".
//
// Names are compared exactly, so two spellings of a unit would split it and hide a clash, and two
// spellings of a class could hide a contradiction in the table.
import unicode

pub data Respelled { name: Text, earlier: Text }

Respelled is Shown {
  fn text(self) -> Text {
    "\"{@name}\" and \"{@earlier}\" are too alike: spell them the same, or rename one"
  }
}

pub type Spellings { by_key: Map<Text, Text> }

pub fn Spellings.new() -> Spellings { Spellings { by_key: Map() } }

// Remembers a name. Fails if it differs from an earlier one only in case, spaces, invisible
// characters or Unicode form.
pub fn Spellings.add(edit self, name: Str) fails Respelled {
  earlier = @by_key.get_or_insert(key_of(name), name)
  if earlier != name { fail Respelled { name, earlier } }
}

fn key_of(name: Str) -> Text {
  var visible = ""
  for c in unicode.nfkc(name).chars {
    if not c.is_space() and not unicode.is_default_ignorable(c) { visible.push_char(c) }
  }

  unicode.name_key(visible)
}
