import ./samples { table_of }

test "a call is followed to the line that rings" {
  table = table_of([("400", "201"), ("201", "202"), ("401", "204"), ("204", "401")])
  expect table.end_of("400") == "202" and table.end_of("100") == "100"
  expect table.end_of("401") is none
  expect table_of([("1", "2"), ("2", "3")]).end_of("1") == "3"
}
