import ./rates { table_of }

fn price(rows: Str, fields: List<(Text, Text)>) -> Annual {
  var tally = Tally.new()
  tally.apply(Map.of(fields, ((field, value)) => (field, Edit.set(value))), table_of(rows).as_of(0))
  tally.annual_premium()
}

test "the charges are added up, and then multiplied by every factor" {
  rows = "CAR1,SEDAN,600,\nCAR2, SUV, 800.50, 1.1\nAREA,CITY,,1.5\n"
  expect price(rows, []) == 0
  expect price(rows, [("CAR1", "SEDAN")]) == 600_00
  expect price(rows, [("AREA", "CITY"), ("CAR1", "SEDAN"), ("CAR2", "SUV")]) == 2310_83
}

test "the premium is rounded once, after all of the factors" {
  rows = "A,*,0.01,\nB,*,,0.4\nC,*,,2.5\nD,*,,0.5\n"
  expect price(rows, [("A", "x"), ("B", "x"), ("C", "x")]) == 1
  expect price(rows, [("A", "x"), ("B", "x")]) == 0
  expect price(rows, [("A", "x"), ("D", "x")]) == 1
}

test "a rate that's replaced or removed leaves no trace, even if its factor is 0" {
  rate_table =
    table_of("A,*,100,1.1337\nB,zero,7,0\nB,one,7,1\nB,tiny,7,0.0003\nB,free,,\nB,double,1,2\n")
  rates = rate_table.as_of(0)
  var tally = Tally.new()
  first = each("zero", "one", "tiny", "free")
  tally.apply(Map.of_pairs([("B", Edit.set(first)), ("A", Edit.set("x"))]), rates)
  (made, annual) = each((Edit.remove, 113_37), (Edit.set("double"), 229_01), (Edit.set("zero"), 0))
  tally.apply(Map.of_pairs([("B", made)]), rates)
  expect tally.annual_premium() == annual
}

test "a value's own row comes before the row for any value" {
  rows = "CAR1,*,900,\nCAR1,SEDAN,600,\n"
  expect price(rows, [("CAR1", "SEDAN")]) == 600_00
  expect price(rows, [("CAR1", "TRACTOR")]) == 900_00
}

test "a field or a value that has no row isn't given away for nothing" {
  expect price("CAR1,SEDAN,600,\n", [("CAR1", "SUV")]) fails :no_rate("CAR1", "SUV")
  expect price("CAR1,SEDAN,600,\n", [("CARI", "SEDAN")]) fails :no_rate("CARI", "SEDAN")
}

test "a premium has to fit the records" {
  rows = "A,*,99999999.99,\nB,*,0.01,\nC,*,,900000000000000\n"
  expect price(rows, [("A", "x")]) == money.max_annual
  expect price(rows, [("A", "x"), (each("B", "C"), "x")]) fails :too_large
}
