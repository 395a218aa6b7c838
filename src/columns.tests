test "cells are found by name, and a free text keeps its bars" {
  header = Header("Id|Name|Size", ["Size", "Name"])
  name = each("", "a", "a|b", "|é||")
  line = "1|{name}|5"
  row = header.row(line, free_text: "Name")
  expect row.text("Name") == name
  expect row.parse("Size", text => text.to_int()) == 5
}

test "a refusal says what's wrong" {
  expect Header("Id", ["Id", "Size"]) fails BadLine { message: "the header lacks Size" }

  header = Header("Id|Size", ["Size"])
  expect header.row("1") fails BadLine { message: "expected 2 cells, but found 1" }
  expect header.row("1|2|3") fails BadLine { message: "expected 2 cells, but found 3" }
  expect header.row("1|x").parse("Size", text => text.to_int()) fails BadLine {
    message: "can't read \"x\" as Size",
  }
}
