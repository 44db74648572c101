// Splits names into words, in the same way for photos, the catalog and the synonym list.
import unicode

// Words in lower case, with one space between them. "KM-01", "km_01" and "Km01" are all "km 01".
pub type Phrase = Text

// A symbol such as 🔴 is a word and not a separator, because it may stand for a color.
fn is_separator(c: Char) -> Bool {
  if Int(c) < 128 { return c is not 'a'..='z' | '0'..='9' }
  category = unicode.category(c)
  category.label.starts_with("P") or category.label.starts_with("Z") or category is :format
}

// A mark, such as an accent, is part of its letter.
fn is_letter_or_digit(c: Char) -> Bool {
  unicode.is_letter(c) or unicode.is_digit(c) or unicode.category(c).label.starts_with("M")
}

// The + of "S24+" is part of what it names, but downloads also write one for a space: "KM01+merah".
fn is_final_plus(chars: [Char], at: Size, follows_final_plus: Bool) -> Bool {
  chars[at] == '+'
    and (follows_final_plus or chars.get(at - 1).map(is_letter_or_digit) == true)
    and chars.get(at + 1).map(is_letter_or_digit) != true
}

// A word ends at a separator, and wherever digits begin or end. A final + is the word "plus".
pub fn split(text: Str) -> List<Text> {
  var found = List<Text>()
  var previous: Char? = none, is_plus = false
  chars = unicode.fold_full(unicode.nfkc(text)).char_list()
  for at, c in chars {
    is_plus = is_final_plus(chars, at, follows_final_plus: is_plus)
    if is_plus { found.push("plus") }
    if is_separator(c) {
      previous = none
      continue
    }

    continues_word = previous is some(before) and before.is_digit() == c.is_digit()
    if not continues_word { found.push("") }
    found[found.size - 1].push_char(c)
    previous = c
  }

  found
}

// Splits in the same way, but keeps the brackets around a number as words. That's how a second copy
// of a file is named, so "KM01 (2)" mustn't be read as KM01-2.
pub fn split_keeping_brackets(text: Str) -> List<Text> {
  var found = List<Text>(), start = 0
  for at, byte in text.bytes {
    if byte == '(' and text[at + 1..].cut(')') is (number, some(_)) and is_number(number) {
      found.append(split(text[start..at]) + ["(", number, ")"])
      start = at + number.size + 2
    }
  }

  found + split(text[start..])
}

// Returns none if the text has no words.
pub fn phrase(text: Str) -> Phrase? {
  found = split(text)
  if found.is_empty() { none } else { found.join(" ") }
}

pub fn count(phrase: Str) -> Size { phrase.words().count() }

pub fn is_number(text: Str) -> Bool { not text.is_empty() and text.bytes.all(b => b.is_digit()) }

pub fn has_number(phrase: Str) -> Bool { phrase.words().any(is_number) }

const extensions: List<Text> = ["jpg", "jpeg", "jfif", "png", "gif", "webp"]

pub fn without_extension(path: Str) -> Str {
  var stem = path
  while stem.cut_last('.') is (before, some(extension))
      and extensions.has(extension.lower_ascii()) {
    stem = before
  }

  stem
}

expect phrase("KM01merah_Muda (2)") == "km 01 merah muda 2"
expect phrase("ＫＭ０１–Cafe\u{301}") == "km 01 café"
expect phrase("KM01 🔴") == "km 01 🔴"
expect phrase("CS1+S24+ + merah") == "cs 1 s 24 plus merah"
expect phrase("A+++ B++C ++") == "a plus plus plus b plus c"
expect phrase(" - ") is none
expect split_keeping_brackets("(a) ((2)(3 é") == ["a", "(", "2", ")", "3", "é"]
