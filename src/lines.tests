table Token | characters: Str {
  cr        | "\r"
  lf        | "\n"
  letter    | "a"
  mark      | "\u{feff}"
  others    | "\u{b}\u{c}\u{85}\u{2028}"
}

test "any input has the lines of its LF twin, wherever it's cut into pieces" (
  tokens: List<Token>,
  piece_size: u8,
) {
  text = tokens.map(token => token.characters).join("") + each("z", "\r", "\n")
  var splitter = Splitter.new(), found = List<(Size, Text)>()
  for piece in text.bytes.chunks(1 + piece_size % 9) {
    splitter.add(piece, (number, line) => found.push((number, as_text(line))))
  }

  splitter.finish((number, line) => found.push((number, as_text(line))))

  twin = text.replace("\r\n", "\n").replace("\r", "\n")
  var expected = List<(Size, Text)>()
  for index, line in twin.lines() { expected.push((index + 1, line)) }
  expect found == expected
}

test "words are parted by spaces and tabs, and a comment has none" {
  expect words_of(" 3\t1K  1d#small # files") == ["3", "1K", "1d"]
  expect words_of(each("", " \t", "# 3 1K 1d")).is_empty()
}
