// Returns each entry that ends, with a bar between its words.
fn entries_in(lines: [Str]) -> List<Text> {
  var scanner = Scanner {}, entries = List<Text>()
  for at, line in lines {
    for entry in scanner.add_line(line, at + 1) {
      entries.push(entry.map(word => copy word.text).join("|"))
    }
  }

  entries
}

expect entries_in(["000100 01 A. 05  B", "", "0002", "#é'. *     PIC X ."])
  == ["01|A", "05|B|PIC|X"]

expect entries_in(["000100* DON'T. \t", "000200/ 01 A."]) == []
expect entries_in(["       05 A, PIC 9.9; VALUE 1,5."]) == ["05|A|PIC|9.9|VALUE|1,5"]

test "a period in quotes ends nothing" {
  literal = each(`'A. B'`, `"A. B"`, `'IT''S. '`, `"IT'S. "`, `'". '`, `X'4B'`, `'A, '`)
  expect entries_in(["       VALUE {literal}."]) == ["VALUE|{literal}"]
}

test "column 72 is the last, however many bytes a character takes" {
  letter = each("A", "é", "€")
  word = "'{letter.repeat(62)}'"
  expect entries_in(["000100 {word}.GLREC'\t."]) == [word]
  expect entries_in(["000100  {word}."]) == []
}

test "a line whose words would be a guess is refused" {
  (line, reason) = each(
    ("\t01 A.", "a tab isn't understood"),
    ("\t", "a tab isn't understood"),
    ("00\t100* A COMMENT", "a tab isn't understood"),
    ("       01\tA.", "a tab isn't understood"),
    ("      -    'A'.", "- in column 7 isn't understood"),
    ("      D01 A.", "D in column 7 isn't understood"),
    ("      \r01 A.", "U+000D in column 7 isn't understood"),
    ("       VALUE 'A.", "a quote isn't closed by column 72"),
    ("       01 A. .", "a period ends no entry"),
  )

  expect (entries_in([line]) catch e { [e.reason] }) == [reason]
}

test "a word is refused on its own line, and can't break the ERROR's" {
  var scanner = Scanner {}
  _ = scanner.add_line("       A\rB", 3)
  expect scanner.add_line("       C.", 4)[0][0].not_understood()
    == Refusal { reason: "AU+000DB isn't understood", line: 3 }
}
