// Reads a list such as "C1 P1<C1", in which P1 is inside C1.
fn list_of(written: Str) -> List<Unit> {
  written.words().map(word => {
    (name, inside) = word.cut('<')
    Unit { name, inside }
  })
}

// Writes the units in the same way, in the order of their places.
fn outline(units: Units) -> Text {
  written = units.places.map(place => match place.holder {
    some(holder) => "{place.name}<{units.places[holder].name}"
    none => place.name
  })

  written.join(" ")
}

test "a unit is followed by what's inside it, and otherwise the list's order is kept" {
  units = Units.of(list_of("P2<C2 C2 C1 P3<C1 Box<P3 P1<C1"))
  expect outline(units) == "C2 P2<C2 C1 P3<C1 Box<P3 P1<C1"
  expect units.has("Box") and not units.has("box")
}

test "a bad list fails, with the entry that's at fault" {
  (written, position, message) = each(
    ("C1 P1<C1 P1<C1", 2, `"P1" is listed twice`),
    ("C1 P1<C9", 1, `"C9" isn't listed as a unit`),
    ("C1 P1<", 1, `"" isn't listed as a unit`),
    ("P1<C1 C1<C2 C2<C1", 1, `"C1" is inside itself`),
    ("P1 C1<C1", 1, `"C1" is inside itself`),
    // The first entry leads to the later of two loops.
    ("P1<D1 C2<C1 D1<D1 C1<C2", 1, `"C2" is inside itself`),
  )
  _ = Units.of(list_of(written)) catch e {
    expect (e.position, "{e}") == (position, message)
    return
  }

  panic("the list was accepted")
}

test "units nest to any depth, and a loop may be as long" {
  depth = 100_000
  var listed = List.filled_by(depth, i => Unit { name: "{i}", inside: "{i + 1}" })
  listed[depth - 1].inside = none
  expect Units.of(listed).places[depth - 1]
    == Place { name: "0", holder: depth - 2, depth: depth - 1 }
  listed[depth - 1].inside = "1"
  expect Units.of(listed) fails BadUnitList { position: 1, unit: "1", problem: :inside_itself }
}

// A plain version of `Units.of`, written from the rules for a list in README.md and NOTES.md.

fn plain_failure(listed: [Unit]) -> BadUnitList? {
  for position, unit in listed {
    if listed[..position].any(earlier => earlier.name == unit.name) {
      return BadUnitList { position, unit: unit.name, problem: :listed_twice }
    }
  }

  for position, unit in listed {
    if unit.inside is some(inside) and not listed.any(other => other.name == inside) {
      return BadUnitList { position, unit: inside, problem: :not_listed }
    }
  }

  for position, unit in listed {
    var around = unit.inside
    for _ in listed {
      if around == unit.name {
        return BadUnitList { position, unit: unit.name, problem: :inside_itself }
      }

      around = listed.first_where(other => around == other.name)?.inside
    }
  }

  none
}

fn plain_order(listed: [Unit], inside: Text?) -> List<Unit> {
  listed
    .filter(unit => unit.inside == inside)
    .flat_map(unit => { [unit] + plain_order(listed, unit.name) })
}

fn expect_plain_result(listed: [Unit]) {
  units = Units.of(listed) catch e {
    expect plain_failure(listed) == e
    return
  }

  expect plain_failure(listed) is none
  expect list_of(outline(units)) == plain_order(listed, none)
}

test "each way to nest five units, or to get it wrong, is treated as the plain version treats it" {
  names = ["e", "b", "d", "a", each("c", "b")]
  insides = ["", "<a", "<b", "<c", "<d", "<e"]
  for choice in 0..insides.size.pow(5) {
    words = List.filled_by(5, i => "{names[i]}{insides[choice / 6.pow(i) % 6]}")
    expect_plain_result(list_of(words.join(" ")))
    expect_plain_result(list_of(words[..4].join(" ")))
  }
}
