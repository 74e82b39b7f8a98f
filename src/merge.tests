import ./font

fn outcomes(list: Str, quantity: Quantity = Quantity {}) -> List<Outcome> {
  label = Shape { half_width: 30_000, half_height: 15_000, radius: 0 }
  merge(records.parse(list), Layout { lines: [:plain(`{name}`)] }, label, quantity)
}

test "a record's own count comes before the usual one" {
  list = "Name,Count\nAnn, 3 \nBo,\nCy,0"
  expect outcomes(list).map(each => each.copies()) == [1, 1, 1]
  expect outcomes(list, Quantity { usual: 2, column: "count" }).map(each => each.copies())
    == [3, 2, 0]
}

test "a count that isn't one is a problem" {
  count = each("-1", "1.5", "two", "1000001", "07700900123", "99999999999999999999")
  expect outcomes("Name,Count\nAnn,{count}", Quantity { column: "Count" })
    == [:rejected(:bad_copies(count))]
}

test "a record that gets no labels doesn't have to fit" {
  expect outcomes("Name,Count\n東京,0", Quantity { column: "Count" }) == [:not_wanted]
}

test "each bad record has its own problem, and the rest are unharmed" {
  found = outcomes("Name,Town\nLee, Ann,Ely\nBo\n,Ely\nCy,Ely")
  expect found[..3]
    == [:rejected(:cell_count(3, 2)), :rejected(:cell_count(1, 2)), :rejected(:unset(:blank))]
  expect found[3] is :labels(block, 1) and block.paragraphs[0].lines[0].text == "Cy"
}

test "a column that the list lacks stops the whole merge" {
  expect outcomes("Town\nEly") fails records.Error.no_column("name", _)
  expect outcomes("Name\nAnn", Quantity { column: "n" }) fails records.Error.no_column("n", _)
}

test "a record may have up to a million labels" {
  expect outcomes("Name,Count\nAnn,1000000", Quantity { column: "Count" })[0].copies() == 1_000_000
}

test "the layout's alignment and padding place every line" {
  // At 7.2 points, the 50.8 mm inside the padding are 20,000 font units.
  label = Shape { half_width: 30_000, half_height: 15_000, radius: 0 }
  align = each(fit.Align.all)
  file = `{"lines": ["{Name}", "{Town}"], "largest_size": 7.2, "padding_mm": 4.6, "align": "WAY"}`
  wanted = layout.parse(file.replace("WAY", align.name))
  expect merge(records.parse("Name,Town\nAnn Lee,Ely"), wanted, label, Quantity {})
      is [:labels(block, 1)]
    and block.paragraphs[0].lines.map(line => line.left)
      == ["Ann Lee", "Ely"].map(text => match align {
        :left => -10_000
        :center => -font.width(text, :regular) / 2
        :right => 10_000 - font.width(text, :regular)
      })
}

test "a merge needs the layout's columns, and the one with the counts" {
  wanted = Layout {
    lines: [:plain(`{Name} {{and}}`), :styled(layout.StyledLine { text: `{Town}, {Postcode}` })],
  }

  expect needed_columns(wanted, Quantity {}) == ["Name", "Town", "Postcode"]
  expect needed_columns(wanted, Quantity { column: "N" }) == ["Name", "Town", "Postcode", "N"]
}

test "a record is set only once, unless its labels show their numbers" {
  label = Shape { half_width: 30_000, half_height: 15_000, radius: 0 }
  (list, line) = each(("Name\nAnn", `{Name}`), ("Name\nAnn", `{#copies}`), ("#copy\nA", `{#copy}`))
  expect merge(records.parse(list), Layout { lines: [:plain(line)] }, label, Quantity {
    usual: 1_000_000,
  }) is [:labels(_, 1_000_000)]
}
