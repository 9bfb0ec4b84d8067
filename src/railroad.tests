test "a name can be read aloud and put in a path" {
  expect Name.of(each("ATSF 1234", "B&O-7", "Köln", "x".repeat(40))) is not none
  expect Name.of(each("", " a", "a ", "a/b", ".", "..", "a\nb", "x".repeat(41))) is none
}
