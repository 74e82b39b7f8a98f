fn outcomes(list: Str, quantity: Quantity = Quantity {}) -> List<Outcome> {
  label = Shape { half_width: 30_000, half_height: 15_000, radius: 0 }
  merge(records.parse(list), Layout { lines: [`{name}`] }, label, quantity)
}

test "a record's own count comes before the usual one" {
  list = "Name,Count\nAnn, 3 \nBo,\nCy,0"
  expect outcomes(list).map(each => each.copies()) == [1, 1, 1]
  expect outcomes(list, Quantity { usual: 2, column: "count" }).map(each => each.copies())
    == [3, 2, 0]
}

test "a count that isn't one is a problem" {
  count = each("-1", "1.5", "two", "1000001", "07700900123", "99999999999999999999")
  expect outcomes("Name,Count\nAnn,{count}", Quantity { column: "Count" })
    == [:rejected(:bad_copies(count))]
}

test "a record that gets no labels doesn't have to fit" {
  expect outcomes("Name,Count\n東京,0", Quantity { column: "Count" }) == [:not_wanted]
}

test "each bad record has its own problem, and the rest are unharmed" {
  found = outcomes("Name,Town\nLee, Ann,Ely\nBo\n,Ely\nCy,Ely")
  expect found[..3]
    == [:rejected(:cell_count(3, 2)), :rejected(:cell_count(1, 2)), :rejected(:unset(:blank))]
  expect found[3] is :labels(block, 1) and block.lines[0].text == "Cy"
}

test "a column that the list lacks stops the whole merge" {
  expect outcomes("Town\nEly") fails records.Error.no_column("name", _)
  expect outcomes("Name\nAnn", Quantity { column: "n" }) fails records.Error.no_column("n", _)
}
