test "a table's name and values are found, whichever of them share the keyword's cell" {
  line = each("table dx 30 0", "table,dx,30,0", "table dx, 30, 0", "table dx 30; 0")
  expect split_table(line) == TableLine { name: "dx", values: ["30", "0"] }
}

expect split_table("table") == TableLine { name: "", values: [] }
expect split_table("table dx 1\t2,5") == TableLine { name: "dx", values: ["1 2", "5"] }
