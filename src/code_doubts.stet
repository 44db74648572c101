// The doubts about codes. A name that spells only the beginning of a code may be meant for one
// color, or for a product that the catalog lacks, so it's set aside. For each doubt there's a type
// that the catalog adds its codes to, and a function that looks for their beginnings in a name.
import ./synonyms { Synonyms }
import ./vocabulary { Name, boundary, counter }
import ./words { Phrase }

// Returns the part of the name that looks like a code which isn't in the catalog.
pub fn unknown_code(name: Name) -> Text? {
  for at, word in name.outside_codes {
    if not words.is_number(word) { continue }
    if name.spans.any(span => span.gives_meaning_to_number(at)) { continue }
    start = unlisted_sku(name, at) else unlisted_product(name, at)
    if start is some(first) { return quote(name, first, at + 1) }
  }

  partial_sku(name)
}

// An unlisted SKU. With the SKUs KM01-1 and KM01-2, the 3 of "KM01-3" or "KM01/3" may stand for a
// third color. This has the numbers that tell one product's SKUs apart.
pub type NumberedSkus {
  before_numbers: Set<Phrase> = Set(),  // What comes before each, as "km 01" does in KM01-1.
  leading_digits: Set<Int> = Set(),     // The length of each that begins a SKU, as a barcode does.
}

pub fn NumberedSkus.new() -> NumberedSkus { NumberedSkus {} }

// Leaves out the numbers of the product's code and of the size, which have rules of their own, so
// that "SP1 2" still counts shots beside the SKU SP1-40. PartialSkus.add says why it tells those
// apart in other ways.
pub fn NumberedSkus.add(edit self, sku: Str, product_codes: [Phrase], size_cell: Str) {
  own_code = product_codes.first_where(code => sku.starts_with("{code} "))
  code_words = own_code?.words().count() else 0
  first = sku.cut(' ').0
  if tells_skus_apart(first, 0, code_words, size_cell) { @leading_digits.add(first.size) }
  add_words_before(edit @before_numbers, sku, (at, word) => {
    tells_skus_apart(word, at, code_words, size_cell)
  })
}

fn tells_skus_apart(word: Str, at: Size, code_words: Size, size_cell: Str) -> Bool {
  at >= code_words and words.is_number(word) and not words.split(size_cell).has(word)
}

// Returns the start of the SKU that the number at `at` may be, or may continue. The last M of
// "M01-R-M_1" can't start one, but the R of "K1-R-2" can even if K1-R is a SKU, since K1 is a code
// by itself.
fn unlisted_sku(name: Name, at: Size) -> Size? {
  skus = name.product.numbered_skus
  if skus.leading_digits.has(name.written[at].size) and not may_number_a_copy(name, at) {
    return at
  }

  find_before(name, at, skus.before_numbers).first_where(start => {
    name.codes.all(code => {
      not code.is_sku
        or code.end <= start
        or name.vocabulary.is_code_or_nothing(name.written, code.start, start)
    })
  })
}

// An unlisted product. With the products KM2 and KM2-3, "KM2-4" may be a third, but "KM2/4" is a
// shot in KM2's folder. This has what comes before each number in any product's code.
pub type NumberedProducts { before_numbers: Set<Phrase> = Set() }

pub fn NumberedProducts.new() -> NumberedProducts { NumberedProducts {} }

pub fn NumberedProducts.add(edit self, code: Str) {
  add_words_before(edit @before_numbers, code, (_, word) => words.is_number(word))
}

// Returns the start of the code that the number at `at` may continue. That's never partway through
// a code, so the product M200 doesn't make "KM01-R-M_1" end in a product M1.
fn unlisted_product(name: Name, at: Size) -> Size? {
  if name.written.get(at - 1) == boundary { return none }
  find_before(name, at, name.vocabulary.catalog.numbered_products.before_numbers)
    .first_where(start => name.codes.any(code => code.start == start))
}

// A SKU that's cut short. With the SKU K-M-XL, the M of "K-M" may stand for merah, and not for a
// size. This has one product's SKUs, up to and including each word that may stand for a color.
pub type PartialSkus { beginnings: Set<Phrase> = Set() }

pub fn PartialSkus.new() -> PartialSkus { PartialSkus {} }

// Leaves out the words of the product's code and of the size. So does NumberedSkus.add, but in
// other ways, and sharing either test would change which photos are used.
//
// The product's code: for the product S01, this leaves out the S of the SKU S01002, so that "S01 S"
// is size S. NumberedSkus.add needs the code to end with a word, since 01002 tells that SKU apart.
//
// The size: this asks whether a name may read the word as the SKU's size, so it goes by the word's
// place and by the synonyms. NumberedSkus.add only asks whether the row's size cell has the number.
// So the first 2 of K1-2-2XL is the size there and not here, and with `size,L,38`, the 38 of an L's
// SKU K-38-R is the size here and not there.
pub fn PartialSkus.add(
  edit self,
  sku: Str,
  product_codes: [Phrase],
  size: Phrase?,
  synonyms: Synonyms,
) {
  parts = sku.words().list()
  for at in 0..parts.size {
    beginning = parts[..at + 1].join(" ")
    if product_codes.any(code => sku.starts_with(code) and code.starts_with(beginning)) { continue }
    if size is some(own) and spells_size(parts, at, own, synonyms) { continue }
    @beginnings.add(beginning)
  }
}

// Whether the word at `at` is the size, or a number in it, as 40 is in SP1-40.5-R.
fn spells_size(parts: [Str], at: Size, size: Phrase, synonyms: Synonyms) -> Bool {
  if not words.is_number(parts[at]) {
    return parts[at] == size or synonyms.size_of(parts[at]) == size
  }

  for phrase in [size] + synonyms.numbered_phrases(:size(size)) {
    count = words.count(phrase)
    for start in max(at + 1 - count, 0)..=min(at, parts.size - count) {
      if parts[start..start + count].join(" ") == phrase { return true }
    }
  }

  false
}

// Returns the beginning of a SKU whose last word would otherwise be read as a size or a view.
fn partial_sku(name: Name) -> Text? {
  if name.has_color() { return none }
  for span in name.visible {
    if span.end - span.start > 1 or span.meaning is :ignored { continue }
    starts = find_before(name, span.end, name.product.partial_skus.beginnings)
    if starts.first_where(start => not may_number_a_copy(name, start)) is some(start) {
      return quote(name, start, span.end)
    }
  }

  none
}

// A color or a counter. With the red SKU K1-DSC-1001, the counter of "K1-DSC-1001" may be all that
// gives it a color. This has what comes before each number that passes for a camera's counter, in
// one product's colors and their SKUs.
pub type CounterLookalikes { before_counters: Set<Phrase> = Set() }

pub fn CounterLookalikes.new() -> CounterLookalikes { CounterLookalikes {} }

pub fn CounterLookalikes.add(edit self, sku_or_color: Str, synonyms: Synonyms) {
  parts = sku_or_color.words().map(word => Text(word))
  add_words_before(edit @before_counters, sku_or_color, (at, _) => synonyms.is_counter(parts, at))
}

// Returns the words before such a counter.
pub fn color_or_counter(name: Name) -> Text? {
  if name.product.colors.size < 2 or name.has_color() { return none }
  for at, word in name.written {
    if word != counter { continue }
    starts = find_before(name, at, name.product.counter_lookalikes.before_counters)
    if starts.first() is some(start) { return quote(name, start, at) }
  }

  none
}

// A code or a copy. With the SKU 2, the 2 of "KM01 (2)" may be that SKU or a second copy, though in
// "2 (2)" it only repeats the SKU. Returns the last such number. It's a whole code, so this doubt
// needs no beginnings.
pub fn code_or_copy(name: Name) -> Text? {
  for at, code in reverse name.codes {
    if may_number_a_copy(name, code.start)
        and name.codes[..at].all(earlier => earlier.subject != code.subject) {
      return name.written[code.start]
    }
  }

  none
}

// A longer number in brackets is likelier to be a SKU, such as a barcode.
fn may_number_a_copy(name: Name, at: Size) -> Bool {
  name.written.get(at - 1) == "(" and name.written[at].size <= 2
}

// Adds all that comes before each word that passes the test, which is given the word's position
// too.
fn add_words_before(edit beginnings: Set<Phrase>, phrase: Str, passes: fn(Size, Str) -> Bool) {
  var offset = 0
  for at, word in phrase.words() {
    if at > 0 and passes(at, word) { beginnings.add(phrase[..offset - 1]) }
    offset += word.size + 1
  }
}

// Finds the beginnings that the name has just before `end`. Returns their starts, last first.
fn find_before(name: Name, end: Size, beginnings: Set<Phrase>) -> List<Size> {
  var starts = List<Size>()

  // A folder may end after each word.
  for start in reverse max(end - 2 * name.vocabulary.most_words(), 0)..end {
    phrase = name.written[start..end].filter(word => word != boundary).join(" ")
    if beginnings.has(phrase) { starts.push(start) }
  }

  starts
}

// Writes part of a name for a reason, without a bracket that it doesn't close.
fn quote(name: Name, start: Size, end: Size) -> Text {
  name.written[start..end].filter(word => word != "(").join(" ")
}
