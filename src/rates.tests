pub fn table_of(rows: Str) -> RateTable { RateTable.read("field,value,charge,factor\n{rows}") }

test "a table with a doubtful row is refused" {
  rows =
    each("A,x,1,\nA,x,2,", "A,x,-1,", "A,x,1.005,", "A,x,,-1", "A,x,,1.00005", ",x,1,", "A,x,1")
  expect table_of(rows) fails _
}

test "the first misspelled field on the form is named, and a * that's given isn't misspelled" {
  rate_table = table_of("A,*,1,\nA,X,2,\nB,*,1,\nB,X,2,\nC,*,1,\n")
  edits: Edits = Map.of_pairs([("C", Edit.set("*")), ("B", Edit.set("x")), ("A", Edit.set("x"))])
  expect rate_table.as_of(0).misspelled_field(edits) == "B"
}
