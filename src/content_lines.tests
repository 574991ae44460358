test "a line is folded only once it passes 75 bytes" {
  expect write(["x".repeat(75)]) == "x".repeat(75) + "\r\n"
  expect write(["x".repeat(76)]) == "x".repeat(75) + "\r\n x\r\n"
  expect fold("x".repeat(150)) == ["x".repeat(75), " " + "x".repeat(74), " x"]
}

test "a character is never split" {
  expect fold("x".repeat(74) + "å") == ["x".repeat(74), " å"]
  expect fold("x".repeat(72) + "🧺") == ["x".repeat(72), " 🧺"]
}

test "long lines fit, and read back" {
  line = "X:" + "x".repeat(each(0..5)) + each("ä", "–", "🧺", " ", "ö \t").repeat(100)
  text = write([line, "Y:y"])
  expect text.split_text("\r\n").all(piece => piece.size <= 75)
  expect text.replace("\r\n ", "") == "{line}\r\nY:y\r\n"
  expect parse(text) == [line, "Y:y"]
}

expect escape("a;b,c\\n\nd:e") == `a\;b\,c\\n\nd:e`
expect unescape(each(`a\`, `a\x`)) == none

test "any text reads back" (text: Text) { expect unescape(escape(text)) == text }
