import ./samples { Line, records_of }

test "numbers, hashes and UUIDs in a name are ignored" {
  expect name_pattern("align_007") == "align_#"
  expect name_pattern("é2026-01-31é") == "é#-#-#é"
  expect name_pattern("ci-a1b2c3d.sh") == "ci-#.sh"
  expect name_pattern("x_f47ac10b-abcd-4372-a567-0e02b2c3d479") == "x_#"
}

test "words are kept, even if they look like hex" {
  expect name_pattern("defaced") == "defaced"
  expect name_pattern("sample1234567") == "sample#"
  expect name_pattern("") == ""
}

test "a hash has seven or more hex digits, in lowercase" {
  expect name_pattern("face99") == "face#" and name_pattern("face100") == "#"
  expect name_pattern("ci-A1B2C3D") != name_pattern("ci-9F8E7DA")
}

fn group_sizes(other: Line) -> List<Int> {
  group(runs.assemble(records_of([Line { id: "0", name: "align1" }, other])))
    .map(workload => workload.runs.size)
}

test "a different number, limit or node is the same workload" {
  other = Line { name: "align22", limit: "01:00:00", tres: "cpu=8,mem=1G,node=1", nodes: "n2" }
  expect group_sizes(other) == [2]
}

test "a different owner, name or shape is another workload" {
  same = Line { name: "align1" }
  other = each(
    Line { ..same, user: "bob" },
    Line { ..same, lab: "chem" },
    Line { ..same, name: "sort1" },
    Line { ..same, partition: "long" },
    Line { ..same, tres: "cpu=9,mem=16G,node=1" },
    Line { ..same, tres: "cpu=8,mem=16G,node=2", nodes: "n[1-2]" },
    Line { ..same, tres: "cpu=8,gres/gpu=1,mem=16G,node=1", nodes: "n2" },
  )
  expect group_sizes(other) == [1, 1]
}
