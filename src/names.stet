// Works out which product, color, size and view a photo's name describes. It doesn't guess, since a
// color that it missed would put the photo under every color.
import ./catalog { Catalog, Product }
import ./gallery { Subject }
import ./reading { Reading }
import ./synonyms { Meaning, Synonyms, has_slot }
import ./words

pub data Vocabulary { catalog: read Catalog, synonyms: read Synonyms }

// A run of a name's words that means something.
data Span { start: Size, end: Size, meaning: Meaning }

// A run of a name's words that was taken for a product's code or a SKU.
data Code { start: Size, end: Size, is_sku: Bool }

// Stands among a name's words wherever a phrase can't continue, as between two folders.
const boundary = "/"

// Takes the place of a camera's counter before a name is read, so that no rule can see its digits.
const counter = "#"

fn is_mark(word: Str) -> Bool {
  word == boundary or word == counter or word == "(" or word == ")"
}

// A longer number in brackets is likelier to be a SKU, such as a barcode.
fn may_number_a_copy(name: [Text], at: Size) -> Bool {
  name.get(at - 1) == "(" and name[at].size <= 2
}

// A name with no product can still give its copies a color.
const no_product = Product {}

// `path` is relative to the photo folder, and its folders count as part of the name.
pub fn Vocabulary.read_name(self, path: Str) -> Reading {
  claim every meaning in result.meanings { has_slot(meaning, @synonyms.views.size) }

  written = @mask_counters(split_path(path))
  var name = copy written
  var codes = List<Code>()
  var reading = @take_codes(edit name, edit codes)
  product = if reading.products.first() is some(code) {
    @catalog.products[code]
  } else {
    no_product
  }

  spans = @find_spans(name, 0, name.size, product)
  settled = spans.filter(span => not spans.any(other => other.contests(span)))
  visible = spans.filter(span => not settled.any(other => other.hides(span)))
  reading.unknown_words = @unknown_words(written, name, settled, product)
  for number in @fractions(written, visible, reading.meanings, product) {
    reading.unknown_words.push_unique(number)
  }

  for span in visible { reading.meanings.push(span.meaning) }
  reading.unknown_code = @unknown_code(written, name, codes, spans, product)
    else @partial_sku(written, visible, reading.meanings, product)
  reading.color_or_counter = @color_or_counter(written, reading.meanings, product)
  for color in @implied_colors(reading) { reading.meanings.push(:color(color)) }
  reading
}

// If KM01 is also the red variant's SKU, it names red, unless the name has a color or another SKU.
// An unknown word or code could be one, so "KM01 marun" mustn't let its copies appear under red.
fn Vocabulary.implied_colors(self, reading: Reading) -> List<Text> {
  may_say_otherwise = reading.meanings.any(meaning => meaning is :color(_))
    or reading.has_sku
    or not reading.unknown_words.is_empty()
    or reading.unknown_code is not none
    or reading.color_or_counter is not none
  if may_say_otherwise { return [] }
  reading.products.filter_map(code => @catalog.products[code].implied_color())
}

fn split_path(path: Str) -> List<Text> {
  parts = words.without_extension(path).split('/').list()
  parts.flat_map(part => words.split_keeping_brackets(part) + [boundary])
}

fn Vocabulary.mask_counters(self, take name: List<Text>) -> List<Text> {
  for at in 0..name.size {
    if @synonyms.is_counter(name, at) { name[at] = counter }
  }

  name
}

// Returns what the name's product codes and SKUs stand for, and moves them from it to `codes`.
fn Vocabulary.take_codes(self, edit name: List<Text>, edit codes: List<Code>) -> Reading {
  claim every meaning in result.meanings { meaning is not :view(_) }

  var reading = Reading {}, taken = List<Subject>()
  for start in 0..name.size {
    (end, code) = @longest_code(name, start) else continue

    // In "1001-42", 42 is a size even if it's also a product.
    if reading.products.first() is some(first) and @is_attribute(name, start, end, first) {
      continue
    }

    if may_number_a_copy(name, start) and not taken.has(code) { reading.code_or_copy = name[start] }
    taken.push_unique(code)
    reading.products.push_unique(code.product)
    is_sku = not @catalog.products[code.product].codes.has(name[start..end].join(" "))
    codes.push(Code { start, end, is_sku })
    if is_sku { reading.has_sku = true }
    if code.color is some(color) { reading.meanings.push(:color(color)) }
    if code.size is some(size) { reading.meanings.push(:size(size)) }
    for span in @spans_cut_by(name, start, end, code) {
      if span.meaning is :color(_) | :size(_) { reading.meanings.push(span.meaning) }
    }

    for at in start..end { name[at] = boundary }
  }

  reading
}

// Returns the phrases that the code in `start..end` may have taken words from. "KM2 3XL" may name
// that size even if KM2-3 is a code, but "KM2 XL" can't name 2XL, since KM alone isn't one.
fn Vocabulary.spans_cut_by(
  self,
  name: [Text],
  start: Size,
  end: Size,
  code: Subject,
) -> List<Span> {
  product = @catalog.products[code.product]
  is_sku = code.color is not none or code.size is not none
  before = @spans_over(name, start, product)
    .filter(span => span.crosses(start) and @is_code_or_nothing(name, span.end, end))
  after = @spans_over(name, end - 1, product)
    .filter(span => span.crosses(end) and (is_sku or @is_code_or_nothing(name, start, span.start)))
  before + after
}

fn Vocabulary.is_code_or_nothing(self, name: [Text], start: Size, end: Size) -> Bool {
  start >= end or @catalog.codes.has(name[start..end].join(" "))
}

// Returns the end of the longest code that begins at `start`, and what it stands for.
fn Vocabulary.longest_code(self, name: [Text], start: Size) -> (Size, Subject)? {
  for (end, phrase) in reverse @phrases_from(name, start) {
    code = @catalog.codes.get(phrase) else continue

    // "KM01 merah muda" is pink, and not the SKU KM01-MERAH.
    cuts_a_color = code.color is not none
      and @spans_over(name, end - 1, @catalog.products[code.product])
        .any(span => span.meaning is :color(_) and span.crosses(end))
    if not cuts_a_color { return (end, code) }
  }

  none
}

fn Vocabulary.is_attribute(self, name: [Text], start: Size, end: Size, product: Str) -> Bool {
  @spans_over(name, start, @catalog.products[product])
    .any(span => span.meaning is :color(_) | :size(_) and span.covers(start, end))
}

// No longer run of words means anything. Trying them all would let one long name stall the run.
fn Vocabulary.most_words(self) -> Size { max(@catalog.most_words, @synonyms.most_words) }

// Returns each phrase that begins at `start`, with its end, shortest first.
fn Vocabulary.phrases_from(self, name: [Text], start: Size) -> List<(Size, Text)> {
  var phrases = List<(Size, Text)>()
  for last in start..min(name.size, start + @most_words()) {
    if name[last] == boundary { break }
    phrases.push((last + 1, name[start..last + 1].join(" ")))
  }

  phrases
}

// Returns the spans that begin in `from..to`.
fn Vocabulary.find_spans(self, name: [Text], from: Size, to: Size, product: Product) -> List<Span> {
  claim every span in result { has_slot(span.meaning, @synonyms.views.size) }

  var spans = List<Span>()
  for start in from..to {
    for (end, phrase) in @phrases_from(name, start) {
      if @meaning_of(phrase, product) is some(meaning) { spans.push(Span { start, end, meaning }) }
    }
  }

  spans
}

// Returns the spans that include the word at `at`.
fn Vocabulary.spans_over(self, name: [Text], at: Size, product: Product) -> List<Span> {
  @find_spans(name, max(at - @most_words(), 0), at + 1, product).filter(span => span.end > at)
}

fn Vocabulary.meaning_of(self, phrase: Str, product: Product) -> Meaning? {
  // Green is a color even if this product doesn't come in it, but 2 is a size only if it does.
  is_word = not words.is_number(phrase)
  is_color = product.colors.has(phrase) or (is_word and @catalog.colors.has(phrase))
  is_size = product.sizes.has(phrase) or (is_word and @catalog.sizes.has(phrase))
  color: Text? = @synonyms.color_of(phrase) else if is_color { phrase } else { none }
  size: Text? = @synonyms.size_of(phrase) else if is_size { phrase } else { none }
  match (color, size) {
    // "Medium" may be a shade of one product and a size of another.
    (some(shade), some(own)) if product.sizes.has(own) and not product.colors.has(shade) =>
      :size(own)
    (some(named), _) => :color(named)
    (none, some(named)) => :size(named)
    (none, none) => @synonyms.meanings.get(phrase)
  }
}

fn Span.covers(self, start: Int, end: Int) -> Bool { @start <= start and end <= @end }

fn Span.crosses(self, edge: Int) -> Bool { @start < edge < @end }

// The 2 of "detail 2 XL" may belong to the view, so the size could be XL as well as 2XL.
fn Span.contests(self, size: Span) -> Bool {
  size.meaning is :size(_)
    and @meaning is not :size(_)
    and @start < size.end
    and size.start < @end
    and not size.hides(self)
}

// A phrase hides the shorter ones inside it, so "merah muda" is pink and not also red. A size never
// hides a color, since "2 XL" may be color 2.
fn Span.hides(self, inner: Span) -> Bool {
  if @meaning is :size(_) and inner.meaning is :color(_) { return false }
  @covers(inner.start, inner.end) and self != inner
}

// `name` is `written` with its codes blanked out.
fn Vocabulary.unknown_words(
  self,
  written: [Text],
  name: [Text],
  spans: [Span],
  product: Product,
) -> List<Text> {
  var unknown = List<Text>()
  for at, word in name {
    if is_mark(word) { continue }
    is_known = spans.any(span => span.covers(at, at + 1))
    if not words.is_number(word) {
      if not is_known { unknown.push_unique(word) }
    } else if not spans.any(span => span.gives_meaning_to_number(at)) {
      // A leftover number just counts shots, unless it could be a shade, a size or part of one.
      if @longer_size(written, at, spans, product) is some(size) {
        unknown.push_unique(size)
      } else if not is_known and (product.has_numbered_colors or product.could_be_size(word)) {
        unknown.push_unique(word)
      }
    }
  }

  unknown
}

// With the SKUs KM01-1 and KM01-2, the 3 of "KM01-3" or "KM01/3" may stand for a third color.
fn Vocabulary.unknown_code(
  self,
  written: [Text],
  name: [Text],
  codes: [Code],
  spans: [Span],
  product: Product,
) -> Text? {
  for at, word in name {
    if not words.is_number(word) or spans.any(span => span.gives_meaning_to_number(at)) { continue }
    if product.sku_digits.has(word.size) and not may_number_a_copy(name, at) { return word }
    stem = @sku_stem(written, codes, at, product) else @product_stem(written, codes, at)
    if stem is some(start) { return quote(written[start..at + 1]) }
  }

  none
}

// Returns the start of the SKU that the number at `at` may continue. The last M of "M01-R-M_1"
// can't start one, but the R of "K1-R-2" can even if K1-R is a SKU, since K1 is a code by itself.
fn Vocabulary.sku_stem(self, written: [Text], codes: [Code], at: Size, product: Product) -> Size? {
  @find_suffixes(written[..at], product.sku_stems).first_where(start => {
    codes.all(code => {
      not code.is_sku or code.end <= start or @is_code_or_nothing(written, code.start, start)
    })
  })
}

// With the products KM2 and KM2-3, "KM2-4" may be a third, but "KM2/4" is a shot in KM2's folder.
// Returns the start of the code that the number at `at` may continue. That's never partway through
// a code, so the product M200 doesn't make "KM01-R-M_1" end in a product M1.
fn Vocabulary.product_stem(self, written: [Text], codes: [Code], at: Size) -> Size? {
  if written.get(at - 1) == boundary { return none }
  @find_suffixes(written[..at], @catalog.product_stems)
    .first_where(start => codes.any(code => code.start == start))
}

// With the SKU K-M-XL, the M of "K-M" may stand for merah, unless the name has a color already.
fn Vocabulary.partial_sku(
  self,
  written: [Text],
  spans: [Span],
  meanings: [Meaning],
  product: Product,
) -> Text? {
  if meanings.any(meaning => meaning is :color(_)) { return none }
  for span in spans {
    if span.end - span.start > 1 or span.meaning is :ignored { continue }
    starts = @find_suffixes(written[..span.end], product.sku_starts)
    if starts.first_where(start => not may_number_a_copy(written, start)) is some(start) {
      return quote(written[start..span.end])
    }
  }

  none
}

// With the red SKU K1-DSC-1001, the counter of "K1-DSC-1001" may be all that gives it a color.
fn Vocabulary.color_or_counter(
  self,
  written: [Text],
  meanings: [Meaning],
  product: Product,
) -> Text? {
  if product.colors.size < 2 or meanings.any(meaning => meaning is :color(_)) { return none }
  for at, word in written {
    if word != counter { continue }
    if @find_suffixes(written[..at], product.counter_stems).first() is some(start) {
      return quote(written[start..at])
    }
  }

  none
}

// Of these parts of codes, finds those that the words end with. Returns their starts, last first.
fn Vocabulary.find_suffixes(self, written: [Text], parts: Set<Text>) -> List<Size> {
  var starts = List<Size>()

  // A folder may end after each word.
  for start in reverse max(written.size - 2 * @most_words(), 0)..written.size {
    if parts.has(written[start..].filter(each => each != boundary).join(" ")) { starts.push(start) }
  }

  starts
}

// Writes part of a name for a reason, without a bracket that it doesn't close.
fn quote(written: [Text]) -> Text { written.filter(word => word != "(").join(" ") }

// Ignoring the number 5 by itself mustn't turn 5XL into XL.
fn Span.gives_meaning_to_number(self, at: Size) -> Bool {
  @covers(at, at + 1) and (@meaning is not :ignored or @end - @start > 1)
}

// Returns the words of the size that the number at `at` may be part of, as 5 is of 5XL and of 41.5.
fn Vocabulary.longer_size(
  self,
  written: [Text],
  at: Size,
  spans: [Span],
  product: Product,
) -> Text? {
  if spans.any(span => span.start == at + 1 and span.meaning is :size(_)) {
    return "{written[at]} {written[at + 1]}"
  }

  // The size before it may be the end of a SKU, so it's sought among the words as written.
  follows_size = at > 0
    and words.is_number(written[at - 1])
    and @spans_over(written, at - 1, product)
      .any(span => span.end == at and span.meaning is :size(_))
  if follows_size { "{written[at - 1]} {written[at]}" } else { none }
}

// Returns the numbers whose two halves each mean something, and don't contradict each other, as
// with 7.7 and the color 7, or 41.5 and the color 5. `in_skus` is what the name's SKUs stand for.
fn Vocabulary.fractions(
  self,
  written: [Text],
  spans: [Span],
  in_skus: [Meaning],
  product: Product,
) -> List<Text> {
  var found = List<Text>()
  for span in spans {
    at = span.start
    digit = written[at]
    if at == 0 or span.end > at + 1 or digit.size > 1 or not words.is_number(digit) { continue }
    if not words.is_number(written[at - 1]) { continue }
    for whole in @spans_over(written, at - 1, product) {
      // The 7 that ends the code HD7 isn't a color.
      if whole.end > at or not (spans.has(whole) or in_skus.has(whole.meaning)) { continue }
      is_repeat = whole.meaning is :color(_) | :size(_) and whole.meaning == span.meaning
      is_half = whole.meaning is :size(_) and digit == "5"
      if is_repeat or is_half { found.push("{written[at - 1]} {digit}") }
    }
  }

  found
}
