expect expand("n1", 1).join(" ") == "n1"
expect expand("gpu1,n[008-010,12]", 5).join(" ") == "gpu1 n008 n009 n010 n12"
expect expand("r[1-2]n[9-10]x", 4).join(" ") == "r1n9x r1n10x r2n9x r2n10x"

test "a malformed list is refused" {
  expect expand(each("", "a,", "n[1", "n[]", "n[2-1]", "n[a-b]", "n[[1]]"), 9) fails :malformed
}

test "a huge list is refused without being built" {
  expect expand(each("a,b,c,d", "n[1-4]", "n[0-4000000000]", "r[1-2]n[1-2]"), 3) fails :too_many
}
