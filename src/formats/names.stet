// The rules for a good name in a file. `what` is what an error calls the name's cell.

part of formats

fn Row.check_name(self, what: Str, name: Str) fails InvalidInput {
  if name.is_empty() { fail @invalid("{what} is blank") }

  // A line break may mean that stray quotes have swallowed other rows.
  if name.char_list().any(c => c.is_unsafe_to_print()) {
    fail @invalid("{what} has a line break or another control character")
  }

  // A ditto mark, a dash or a cell that only looks empty would become a unit or a class of its own.
  if not name.chars.any(is_letter_or_digit) { fail @invalid("{what} has no letter or digit") }
}

// Unicode also counts some ditto marks and invisible fillers as letters, which this doesn't.
fn is_letter_or_digit(c: Char) -> Bool {
  match unicode.category(c) {
    :uppercase_letter | :lowercase_letter | :titlecase_letter => true
    :other_letter => not unicode.is_default_ignorable(c)
    :decimal_number | :letter_number | :other_number => true
    else => false
  }
}

fn Row.check_class(self, what: Str, class: Str) fails InvalidInput {
  @check_name(what, class)

  // A list of subsidiary classes would read such a name as two others.
  if class.has(';') {
    fail @invalid("{what} has a semicolon, but has to be a single class")
  }
}

fn Row.check_table_class(self, what: Str, class: Str) fails InvalidInput {
  // A row that was meant as a comment would still name its classes for a `*` row.
  if class.starts_with("#") {
    fail @invalid("{what} begins with #, but a table has no comments")
  }

  @check_class(what, class)
}
