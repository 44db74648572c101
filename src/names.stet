// Works out which product, color, size and view a photo's name describes. It doesn't guess, since a
// color that it missed would put the photo under every color.
import ./catalog { Catalog }
import ./reading { Reading }
import ./synonyms { has_slot }
import ./vocabulary { Name, Vocabulary, boundary, counter }
import ./words

// `path` is relative to the photo folder.
pub fn read_name(vocabulary: Vocabulary, path: Str) -> Reading {
  claim every meaning in result.meanings { has_slot(meaning, vocabulary.synonyms.views.size) }

  name = vocabulary.look_up(path)
  var reading = Reading {
    has_sku: name.codes.any(code => code.is_sku),
    unknown_words: unknown_words(name),
    unknown_code: unknown_code(name) else partial_sku(name),
    code_or_copy: code_or_copy(name),
    color_or_counter: color_or_counter(name),
  }

  for code in name.codes {
    reading.products.push_unique(code.subject.product)
    reading.meanings.extend(code.meanings)
  }

  for span in name.visible { reading.meanings.push(span.meaning) }
  if not name.has_color() {
    for color in implied_colors(reading, vocabulary.catalog) {
      reading.meanings.push(:color(color))
    }
  }

  reading
}

// If KM01 is also the red variant's SKU, it makes a name with no color red, unless that has another
// SKU. An unknown word or code could be a color or a SKU, so "KM01 marun" mustn't let its copies
// appear under red.
fn implied_colors(reading: Reading, catalog: Catalog) -> List<Text> {
  may_say_otherwise = reading.has_sku
    or not reading.unknown_words.is_empty()
    or reading.unknown_code is not none
    or reading.color_or_counter is not none
  if may_say_otherwise { return [] }
  reading.products.filter_map(code => catalog.products[code].implied_color())
}

// Returns the words and the numbers that may be a color or a size which nothing lists.
fn unknown_words(name: Name) -> List<Text> {
  var unknown = List<Text>()
  product = name.product
  for at, word in name.outside_codes {
    if is_mark(word) { continue }
    is_known = name.settled.any(span => span.covers(at, at + 1))
    if not words.is_number(word) {
      if not is_known { unknown.push_unique(word) }
    } else if not name.settled.any(span => span.gives_meaning_to_number(at)) {
      // A leftover number just counts shots, unless it could be a shade, a size or part of one.
      if longer_size(name, at) is some(size) {
        unknown.push_unique(size)
      } else if not is_known and (product.has_numbered_colors or product.could_be_size(word)) {
        unknown.push_unique(word)
      }
    }
  }

  for number in fractions(name) { unknown.push_unique(number) }
  unknown
}

fn is_mark(word: Str) -> Bool {
  word == boundary or word == counter or word == "(" or word == ")"
}

// Returns the words of the size that the number at `at` may be part of, as 5 is of 5XL and of 41.5.
fn longer_size(name: Name, at: Size) -> Text? {
  written = name.written
  if name.settled.any(span => span.start == at + 1 and span.meaning is :size(_)) {
    return "{written[at]} {written[at + 1]}"
  }

  // The size before it may be the end of a SKU, so it's sought among the words as written.
  follows_size = at > 0
    and words.is_number(written[at - 1])
    and name.written_spans_over(at - 1).any(span => span.end == at and span.meaning is :size(_))
  if follows_size { "{written[at - 1]} {written[at]}" } else { none }
}

// Returns the numbers whose two halves each mean something, and don't contradict each other, as
// with 7.7 and the color 7, or 41.5 and the color 5.
fn fractions(name: Name) -> List<Text> {
  var found = List<Text>()
  written = name.written
  for span in name.visible {
    at = span.start
    digit = written[at]
    if at == 0 or span.end > at + 1 or digit.size > 1 or not words.is_number(digit) { continue }
    if not words.is_number(written[at - 1]) { continue }
    for whole in name.written_spans_over(at - 1) {
      // The 7 that ends the code HD7 isn't a color, but the 5 that ends the SKU RG-5 is its size.
      counts = name.visible.has(whole) or name.codes.any(code => code.meanings.has(whole.meaning))
      if whole.end > at or not counts { continue }
      is_repeat = whole.meaning is :color(_) | :size(_) and whole.meaning == span.meaning
      is_half = whole.meaning is :size(_) and digit == "5"
      if is_repeat or is_half { found.push("{written[at - 1]} {digit}") }
    }
  }

  found
}

// With the SKUs KM01-1 and KM01-2, the 3 of "KM01-3" or "KM01/3" may stand for a third color.
fn unknown_code(name: Name) -> Text? {
  for at, word in name.outside_codes {
    if not words.is_number(word) { continue }
    if name.spans.any(span => span.gives_meaning_to_number(at)) { continue }
    if name.product.sku_digits.has(word.size) and not may_number_a_copy(name, at) { return word }
    stem = sku_stem(name, at) else product_stem(name, at)
    if stem is some(start) { return quote(name, start, at + 1) }
  }

  none
}

// Returns the start of the SKU that the number at `at` may continue. The last M of "M01-R-M_1"
// can't start one, but the R of "K1-R-2" can even if K1-R is a SKU, since K1 is a code by itself.
fn sku_stem(name: Name, at: Size) -> Size? {
  find_suffixes(name, at, name.product.sku_stems).first_where(start => {
    name.codes.all(code => {
      not code.is_sku
        or code.end <= start
        or name.vocabulary.is_code_or_nothing(name.written, code.start, start)
    })
  })
}

// With the products KM2 and KM2-3, "KM2-4" may be a third, but "KM2/4" is a shot in KM2's folder.
// Returns the start of the code that the number at `at` may continue. That's never partway through
// a code, so the product M200 doesn't make "KM01-R-M_1" end in a product M1.
fn product_stem(name: Name, at: Size) -> Size? {
  if name.written.get(at - 1) == boundary { return none }
  find_suffixes(name, at, name.vocabulary.catalog.product_stems)
    .first_where(start => name.codes.any(code => code.start == start))
}

// With the SKU K-M-XL, the M of "K-M" may stand for merah, unless the name has a color already.
fn partial_sku(name: Name) -> Text? {
  if name.has_color() { return none }
  for span in name.visible {
    if span.end - span.start > 1 or span.meaning is :ignored { continue }
    starts = find_suffixes(name, span.end, name.product.sku_starts)
    if starts.first_where(start => not may_number_a_copy(name, start)) is some(start) {
      return quote(name, start, span.end)
    }
  }

  none
}

// With the red SKU K1-DSC-1001, the counter of "K1-DSC-1001" may be all that gives it a color.
fn color_or_counter(name: Name) -> Text? {
  if name.product.colors.size < 2 or name.has_color() { return none }
  for at, word in name.written {
    if word != counter { continue }
    if find_suffixes(name, at, name.product.counter_stems).first() is some(start) {
      return quote(name, start, at)
    }
  }

  none
}

// With the SKU 2, the 2 of "KM01 (2)" may be that SKU or a second copy. In "2 (2)" it only repeats
// the SKU. Returns the last such number.
fn code_or_copy(name: Name) -> Text? {
  for at, code in reverse name.codes {
    if may_number_a_copy(name, code.start)
        and name.codes[..at].all(earlier => earlier.subject != code.subject) {
      return name.written[code.start]
    }
  }

  none
}

// A longer number in brackets is likelier to be a SKU, such as a barcode.
fn may_number_a_copy(name: Name, at: Size) -> Bool {
  name.written.get(at - 1) == "(" and name.written[at].size <= 2
}

// Of these parts of codes, finds those that the name has just before `end`. Returns their starts,
// last first.
fn find_suffixes(name: Name, end: Size, parts: Set<Text>) -> List<Size> {
  var starts = List<Size>()

  // A folder may end after each word.
  for start in reverse max(end - 2 * name.vocabulary.most_words(), 0)..end {
    phrase = name.written[start..end].filter(word => word != boundary).join(" ")
    if parts.has(phrase) { starts.push(start) }
  }

  starts
}

// Writes part of a name for a reason, without a bracket that it doesn't close.
fn quote(name: Name, start: Size, end: Size) -> Text {
  name.written[start..end].filter(word => word != "(").join(" ")
}
