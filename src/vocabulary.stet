// Finds the codes and the phrases that the catalog and the synonym list know in a photo's name.
import ./catalog { Catalog, Product }
import ./gallery { Subject }
import ./synonyms { Meaning, Synonyms, has_slot }
import ./words

pub data Vocabulary { catalog: read Catalog, synonyms: read Synonyms }

// A name's words, and all that was found in them. Every position is an index into `written`.
pub data Name {
  vocabulary: read Vocabulary,
  product: read Product,  // The first that it names, whose colors and sizes it's read with.
  written: List<Text>,
  // The same words, with a boundary in place of each one that a code took.
  outside_codes: List<Text>,
  codes: List<Code>,
  spans: List<Span>,    // Every phrase outside the codes.
  settled: List<Span>,  // Those, without the sizes that another span contests.
  visible: List<Span>,  // The spans that count, since no settled one hides them.
}

// A run of a name's words that was taken for a product's code or a SKU.
pub data Code {
  start: Size,
  end: Size,
  subject: read Subject,
  is_sku: Bool,  // It isn't just the product's own code, though it may have no color or size.
  // Its color and size, and any that it may have taken words from.
  meanings: List<Meaning>,
}

// A run of a name's words that means something.
pub data Span { start: Size, end: Size, meaning: Meaning }

// Stands among a name's words wherever a phrase can't continue, as between two folders.
pub const boundary = "/"

// Takes the place of a camera's counter before a name is read, so that no rule can see its digits.
pub const counter = "#"

// A name with no product can still give its copies a color.
const no_product = Product {}

// `path` is relative to the photo folder, and its folders count as part of the name.
pub fn Vocabulary.look_up(self, path: Str) -> Name {
  claim every code in result.codes { has_no_view(code.meanings) }
  claim every span in result.visible { has_slot(span.meaning, @synonyms.views.size) }

  written = @mask_counters(split_path(path))
  var outside_codes = copy written
  codes = @take_codes(edit outside_codes)
  product = if codes.first() is some(code) { @product_of(code.subject) } else { no_product }
  spans = @find_spans(outside_codes, 0, outside_codes.size, product)
  settled = spans.filter(span => not spans.any(other => other.contests(span)))
  visible = spans.filter(span => not settled.any(other => other.hides(span)))
  Name { vocabulary: self, product, written, outside_codes, codes, spans, settled, visible }
}

pub spec fn has_no_view(meanings: [Meaning]) -> Bool {
  every meaning in meanings { meaning is not :view(_) }
}

// Whether a SKU or a phrase gives the name a color.
pub fn Name.has_color(self) -> Bool {
  @codes.any(code => code.meanings.any(meaning => meaning is :color(_)))
    or @visible.any(span => span.meaning is :color(_))
}

// Returns the spans that include the word at `at`, even if a code took some of their words.
pub fn Name.written_spans_over(self, at: Size) -> List<Span> {
  @vocabulary.spans_over(@written, at, @product)
}

fn split_path(path: Str) -> List<Text> {
  parts = words.without_extension(path).split('/').list()
  parts.flat_map(part => words.split_keeping_brackets(part) + [boundary])
}

fn Vocabulary.mask_counters(self, take name: List<Text>) -> List<Text> {
  for at in 0..name.size {
    if @synonyms.is_counter(name, at) { name[at] = counter }
  }

  name
}

fn Vocabulary.product_of(self, subject: Subject) -> read Product {
  @catalog.products[subject.product]
}

// Returns the name's product codes and SKUs, and leaves boundaries in their place.
fn Vocabulary.take_codes(self, edit name: List<Text>) -> List<Code> {
  claim every code in result { has_no_view(code.meanings) }

  var codes = List<Code>()
  for start in 0..name.size {
    (end, subject) = @longest_code(name, start) else continue

    // In "1001-42", 42 is a size even if it's also a product.
    if codes.first() is some(first) and @is_attribute(name, start, end, first.subject) { continue }
    is_sku = not @product_of(subject).codes.has(name[start..end].join(" "))
    meanings = @code_meanings(name, start, end, subject)
    codes.push(Code { start, end, subject, is_sku, meanings })
    for at in start..end { name[at] = boundary }
  }

  codes
}

fn Vocabulary.code_meanings(
  self,
  name: [Text],
  start: Size,
  end: Size,
  code: Subject,
) -> List<Meaning> {
  claim has_no_view(result)

  var meanings = List<Meaning>()
  if code.color is some(color) { meanings.push(:color(color)) }
  if code.size is some(size) { meanings.push(:size(size)) }
  for span in @spans_cut_by(name, start, end, code) {
    if span.meaning is :color(_) | :size(_) { meanings.push(span.meaning) }
  }

  meanings
}

// Returns the phrases that the code in `start..end` may have taken words from. "KM2 3XL" may name
// that size even if KM2-3 is a code, but "KM2 XL" can't name 2XL, since KM alone isn't one.
fn Vocabulary.spans_cut_by(
  self,
  name: [Text],
  start: Size,
  end: Size,
  code: Subject,
) -> List<Span> {
  product = @product_of(code)
  names_attribute = code.color is not none or code.size is not none
  before = @spans_over(name, start, product)
    .filter(span => span.crosses(start) and @is_code_or_nothing(name, span.end, end))
  after = @spans_over(name, end - 1, product).filter(span => {
    span.crosses(end) and (names_attribute or @is_code_or_nothing(name, start, span.start))
  })

  before + after
}

pub fn Vocabulary.is_code_or_nothing(self, name: [Text], start: Size, end: Size) -> Bool {
  start >= end or @catalog.codes.has(name[start..end].join(" "))
}

// Returns the end of the longest code that begins at `start`, and what it stands for.
fn Vocabulary.longest_code(self, name: [Text], start: Size) -> (Size, read Subject)? {
  for (end, phrase) in reverse @phrases_from(name, start) {
    code = @catalog.codes.get(phrase) else continue

    // "KM01 merah muda" is pink, and not the SKU KM01-MERAH.
    cuts_a_color = code.color is not none
      and @spans_over(name, end - 1, @product_of(code))
        .any(span => span.meaning is :color(_) and span.crosses(end))
    if not cuts_a_color { return (end, code) }
  }

  none
}

fn Vocabulary.is_attribute(self, name: [Text], start: Size, end: Size, code: Subject) -> Bool {
  @spans_over(name, start, @product_of(code))
    .any(span => span.meaning is :color(_) | :size(_) and span.covers(start, end))
}

// No longer run of words means anything. Trying them all would let one long name stall the run.
pub fn Vocabulary.most_words(self) -> Size { max(@catalog.most_words, @synonyms.most_words) }

// Returns each phrase that begins at `start`, with its end, shortest first.
fn Vocabulary.phrases_from(self, name: [Text], start: Size) -> List<(Size, Text)> {
  var phrases = List<(Size, Text)>()
  for last in start..min(name.size, start + @most_words()) {
    if name[last] == boundary { break }
    phrases.push((last + 1, name[start..last + 1].join(" ")))
  }

  phrases
}

// Returns the spans that begin in `from..to`.
fn Vocabulary.find_spans(self, name: [Text], from: Size, to: Size, product: Product) -> List<Span> {
  claim every span in result { has_slot(span.meaning, @synonyms.views.size) }

  var spans = List<Span>()
  for start in from..to {
    for (end, phrase) in @phrases_from(name, start) {
      if @meaning_of(phrase, product) is some(meaning) { spans.push(Span { start, end, meaning }) }
    }
  }

  spans
}

// Returns the spans that include the word at `at`.
fn Vocabulary.spans_over(self, name: [Text], at: Size, product: Product) -> List<Span> {
  @find_spans(name, max(at - @most_words(), 0), at + 1, product).filter(span => span.end > at)
}

fn Vocabulary.meaning_of(self, phrase: Str, product: Product) -> Meaning? {
  // Green is a color even if this product doesn't come in it, but 2 is a size only if it does.
  is_word = not words.is_number(phrase)
  is_color = product.colors.has(phrase) or (is_word and @catalog.colors.has(phrase))
  is_size = product.sizes.has(phrase) or (is_word and @catalog.sizes.has(phrase))
  color: Text? = @synonyms.color_of(phrase) else if is_color { phrase } else { none }
  size: Text? = @synonyms.size_of(phrase) else if is_size { phrase } else { none }
  match (color, size) {
    // "Medium" may be a shade of one product and a size of another.
    (some(shade), some(own)) if product.sizes.has(own) and not product.colors.has(shade) =>
      :size(own)
    (some(named), _) => :color(named)
    (none, some(named)) => :size(named)
    (none, none) => @synonyms.meanings.get(phrase)
  }
}

pub fn Span.covers(self, start: Int, end: Int) -> Bool { @start <= start and end <= @end }

fn Span.crosses(self, edge: Int) -> Bool { @start < edge < @end }

// The 2 of "detail 2 XL" may belong to the view, so the size could be XL as well as 2XL.
fn Span.contests(self, size: Span) -> Bool {
  size.meaning is :size(_)
    and @meaning is not :size(_)
    and @start < size.end
    and size.start < @end
    and not size.hides(self)
}

// A phrase hides the shorter ones inside it, so "merah muda" is pink and not also red. A size never
// hides a color, since "2 XL" may be color 2.
fn Span.hides(self, inner: Span) -> Bool {
  if @meaning is :size(_) and inner.meaning is :color(_) { return false }
  @covers(inner.start, inner.end) and self != inner
}

// Ignoring the number 5 by itself mustn't turn 5XL into XL.
pub fn Span.gives_meaning_to_number(self, at: Size) -> Bool {
  @covers(at, at + 1) and (@meaning is not :ignored or @end - @start > 1)
}
