// The doubts about words and numbers. One that nothing lists may be a color or a size, so a name
// that has one is set aside.
import ./vocabulary { Name, boundary, counter }
import ./words

// Returns what staff would have to add to the synonym list.
pub fn unknown_words(name: Name) -> List<Text> {
  var unknown = List<Text>()
  product = name.product
  for at, word in name.outside_codes {
    if is_mark(word) { continue }
    is_known = name.settled.any(span => span.covers(at, at + 1))
    if not words.is_number(word) {
      if not is_known { unknown.push_unique(word) }
    } else if not name.settled.any(span => span.gives_meaning_to_number(at)) {
      // A leftover number just counts shots, unless it could be a shade, a size or part of one.
      if longer_size(name, at) is some(size) {
        unknown.push_unique(size)
      } else if not is_known and (product.has_numbered_colors or product.could_be_size(word)) {
        unknown.push_unique(word)
      }
    }
  }

  for number in fractions(name) { unknown.push_unique(number) }
  unknown
}

fn is_mark(word: Str) -> Bool {
  word == boundary or word == counter or word == "(" or word == ")"
}

// Returns the words of the size that the number at `at` may be part of, as 5 is of 5XL and of 41.5.
fn longer_size(name: Name, at: Size) -> Text? {
  written = name.written
  if name.settled.any(span => span.start == at + 1 and span.meaning is :size(_)) {
    return "{written[at]} {written[at + 1]}"
  }

  // The size before it may be the end of a SKU, so it's sought among the words as written.
  follows_size = at > 0
    and words.is_number(written[at - 1])
    and name.written_spans_over(at - 1).any(span => span.end == at and span.meaning is :size(_))
  if follows_size { "{written[at - 1]} {written[at]}" } else { none }
}

// Returns the numbers whose two halves each mean something, and don't contradict each other, as
// with 7.7 and the color 7, or 41.5 and the color 5.
fn fractions(name: Name) -> List<Text> {
  var found = List<Text>()
  written = name.written
  for span in name.visible {
    at = span.start
    digit = written[at]
    if at == 0 or span.end > at + 1 or digit.size > 1 or not words.is_number(digit) { continue }
    if not words.is_number(written[at - 1]) { continue }
    for whole in name.written_spans_over(at - 1) {
      // The 7 that ends the code HD7 isn't a color, but the 5 that ends the SKU RG-5 is its size.
      counts = name.visible.has(whole) or name.codes.any(code => code.meanings.has(whole.meaning))
      if whole.end > at or not counts { continue }
      is_repeat = whole.meaning is :color(_) | :size(_) and whole.meaning == span.meaning
      is_half = whole.meaning is :size(_) and digit == "5"
      if is_repeat or is_half { found.push("{written[at - 1]} {digit}") }
    }
  }

  found
}
