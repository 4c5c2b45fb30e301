fn fits(shape: Str, line: Str) -> Bool { parse(shape).fits(line) }

test "a line fits word by word, whatever its case and spacing" {
  expect fits(`FLT {flight} GATE #`, "flt  BA117\tGate 12 ")
  expect not fits(`FLT {flight} GATE #`, "FLT BA117 GATE 12A")
  expect not fits(`FLT {flight} GATE #`, "FLT BA117 GATE")
  expect not fits(`FLT {flight} GATE #`, "FLT BA117 GATE 12 CLOSED")
  expect not fits("FLT *", "FLTS BA117")
}

test "three dots stand for any number of words" {
  expect fits("NOTICE ...", each("NOTICE", "NOTICE A", "NOTICE A B C"))
  expect not fits("NOTICE * ...", "NOTICE")
}

test "a line that's blank or has a control byte fits nothing" {
  expect not fits(each("...", "A *", "A ..."), each("", " ", "A\rB", "A B\0", "A\nB"))
  expect not parse("A *").fits(concat(["A B", [u8(127)]]))
}

test "a line needn't be UTF-8" {
  expect parse("PAX *").fits(concat(["PAX M", [u8(0xdc)], "LLER"]))
}

test "a shape that's probably a slip is refused" {
  shape = each("", " ", "A ... B", `A {x`, `A {}`, `A{x}`, `{x} {x}`, "A\nB")
  expect parse(shape) fails BadShape { .. }
}
