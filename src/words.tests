table Piece | text: Str  | is_letter_or_digit: Bool {
  letter    | "a"        | true
  accented  | "e\u{301}" | true
  han       | "红"       | true
  hindi     | "की"       | true  // It ends with a mark, which is part of its letter.
  digit     | "4"        | true
  arabic    | "٤"        | true
  symbol    | "🔴"       | false
  space     | " "        | false
  dash      | "_"        | false
  bracketed | "(2)"      | false
  plus      | "+"        | false
}

// Follows the README's words.
fn spell_out_pluses(pieces: [Piece]) -> Text {
  var text = ""
  for at, piece in pieces {
    before_pluses = pieces[..at].last_where(other => other != :plus)
    is_word =
      before_pluses?.is_letter_or_digit == true and pieces.get(at + 1)?.is_letter_or_digit != true
    text.add(if piece != :plus { piece.text } else if is_word { " plus " } else { " " })
  }

  text
}

test "a + is the word plus just where it ends a word or follows one that does, and otherwise a space" {
  pieces = [each(Piece.all), each(Piece.all), Piece.plus, each(Piece.all)][each(0..3)..each(3..5)]
  text = pieces.map(piece => piece.text).join("")
  expect split(text) == split(spell_out_pluses(pieces))
  expect split_keeping_brackets(text) == split_keeping_brackets(spell_out_pluses(pieces))
}
