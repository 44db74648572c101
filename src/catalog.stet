// The catalog, which has a row for each variant.
import ./code_doubts { CounterLookalikes, NumberedProducts, NumberedSkus, PartialSkus }
import ./gallery { Subject, Variant }
import ./sheet { Problem, Row }
import ./synonyms { Synonyms }
import ./words { Phrase }

pub data Product {
  codes: List<Phrase> = [],    // The ways to write its own code.
  code_color: Phrase? = none,  // The color of the variant that has that code as its SKU.
  colors: Set<Phrase> = Set(),
  sizes: Set<Phrase> = Set(),
  has_numbered_colors: Bool = false,  // As a lipstick has shades 01 and 02.
  size_numbers: List<Int> = [],       // As a shoe has 40 and 41.
  // What code_doubts.stet needs to know of its SKUs and colors.
  numbered_skus: NumberedSkus = NumberedSkus(),
  partial_skus: PartialSkus = PartialSkus(),
  counter_lookalikes: CounterLookalikes = CounterLookalikes(),
}

// Returns the color that the product's code names by itself, if there's another to tell it from.
pub fn Product.implied_color(self) -> Phrase? {
  if @colors.size > 1 { @code_color } else { none }
}

// Whether a number that isn't one of the product's sizes could be a size that it lacks. One that's
// far smaller counts shots, and one that's far larger is a camera's counter or a date.
pub fn Product.could_be_size(self, word: Str) -> Bool {
  number = word.to_int() else return false
  @size_numbers.any(size => number >= min(10, size.ceil_div(2)) and number.ceil_div(10) <= size)
}

pub type Catalog {
  pub readonly variants: List<Variant> = [],
  pub readonly products: Map<Text, Product> = Map(),
  // What each product code and SKU stands for in a photo's name.
  pub readonly codes: Map<Phrase, Subject> = Map(),
  pub readonly numbered_products: NumberedProducts = NumberedProducts(),
  // The colors and sizes of all the products.
  pub readonly colors: Set<Phrase> = Set(),
  pub readonly sizes: Set<Phrase> = Set(),
  pub readonly most_words: Size = 0,  // In any one code, color or size.
}

// One row's cells, as they're written.
type Entry { row: read Row, sku: Str, product: Str, color: Str, size: Str }

// No two variants share an upload folder, and no variant's is inside another's.
spec fn have_own_folders(variants: [Variant]) -> Bool {
  every later, variant in variants {
    not variant.sku.has('/') and every earlier in 0..later { variants[earlier].sku != variant.sku }
  }
}

pub fn parse(text: Str, synonyms: Synonyms) -> Catalog {
  claim if succeeds { have_own_folders(result.variants) }

  rows = sheet.rows(text)
  header = rows.first() else fail Problem { line: 1, message: "the catalog is empty" }
  (sku, product) = (find_column(header, "sku"), find_column(header, "product"))
  (color, size) = (find_column(header, "color"), find_column(header, "size"))
  var catalog = Catalog {}, seen = Seen {}
  for row in rows[1..] {
    invariant have_own_folders(catalog.variants)
    invariant every variant in catalog.variants { seen.skus.has(words.phrase(variant.sku)) }

    cells = row.cells
    if cells.size != header.cells.size {
      fail row.problem("expected {header.cells.size} cells, but found {cells.size}")
    }

    entry = Entry {
      row,
      sku: cells[sku],
      product: cells[product],
      color: cells[color],
      size: cells[size],
    }

    variant = variant_of(entry, synonyms)
    seen.add(variant, row)
    catalog.add(variant, entry, synonyms)
  }

  catalog
}

fn find_column(header: Row, name: Str) -> Size {
  names = header.cells.map(cell => cell.lower_ascii())
  if names.count(each => each == name) > 1 { fail header.problem("there are two {name} columns") }
  names.find(name) else fail header.problem("there's no {name} column")
}

fn variant_of(entry: Entry, synonyms: Synonyms) -> Variant {
  claim if succeeds { not result.sku.has('/') }

  if not is_folder_name(entry.sku) {
    fail entry.row.problem("the SKU \"{entry.sku}\" can't be the name of a folder")
  }

  color = attribute_phrase(entry.color, entry.row, synonyms)
  size = attribute_phrase(entry.size, entry.row, synonyms)
  Variant {
    sku: entry.sku,
    product: entry.product.upper_ascii(),
    color: color.map(phrase => synonyms.color_of(phrase) else phrase),
    size: size.map(phrase => synonyms.size_of(phrase) else phrase),
    label: [entry.color, entry.size].filter(cell => words.phrase(cell) is not none).join(", "),
  }
}

// If a color could also be a view or a word to ignore, its photos would go to every other color.
fn attribute_phrase(cell: Str, row: Row, synonyms: Synonyms) -> Phrase? {
  phrase = try words.phrase(cell)
  if synonyms.meanings.get(phrase) is some(meaning) and meaning is :view(_) | :ignored {
    fail row.problem("the synonym list has \"{phrase}\" as {synonyms.describe(meaning)}")
  }

  phrase
}

fn is_folder_name(sku: Str) -> Bool {
  not sku.starts_with(".")
    and not sku.has('/')
    and not sku.has('\\')
    and sku.chars.all(c => not c.is_unsafe_to_print())
}

fn Catalog.add(edit self, variant: Variant, entry: Entry, synonyms: Synonyms) {
  claim if succeeds { @variants == old @variants + [variant] }

  codes = codes_of(variant, entry.row)
  @add_codes(codes, variant, entry.row)
  @add_attributes(variant)
  edit product = @products.get_or_insert(variant.product, Product { codes: codes.product })
  product.add(variant, codes.sku, entry.size, synonyms)
  @variants.push(variant)
}

// The ways to write a row's two codes. A SKU that's just the product's code has none of its own.
type Codes { product: List<Phrase>, sku: List<Phrase> }

fn codes_of(variant: Variant, row: Row) -> Codes {
  product = words.phrase(variant.product) else fail row.problem("there's no product code")
  sku = words.phrase(variant.sku) else fail row.problem("there's no SKU")
  Codes {
    product: spellings(variant.product, product),
    sku: if sku == product { [] } else { spellings(variant.sku, sku) },
  }
}

// A name can put a code's number in brackets only if the catalog does.
fn spellings(cell: Str, code: Phrase) -> List<Phrase> {
  if cell.has('(') { [code, words.split_keeping_brackets(cell).join(" ")] } else { [code] }
}

fn Catalog.add_codes(edit self, codes: Codes, variant: Variant, row: Row) {
  for code in codes.product {
    @add_code(code, Subject { product: variant.product }, row)
    @numbered_products.add(code)
  }

  for code in codes.sku {
    subject = Subject { product: variant.product, color: variant.color, size: variant.size }
    @add_code(code, subject, row)
  }
}

fn Catalog.add_code(edit self, code: Str, subject: Subject, row: Row) {
  if @codes.get(code) is some(earlier) and earlier != subject {
    fail row.problem(
      "in a photo's name, \"{code}\" already stands for something in {earlier.product}"
    )
  }

  @codes[code] = subject
  @most_words = max(@most_words, words.count(code))
}

fn Catalog.add_attributes(edit self, variant: Variant) {
  if variant.color is some(color) {
    @colors.add(color)
    @most_words = max(@most_words, words.count(color))
  }

  if variant.size is some(size) {
    @sizes.add(size)
    @most_words = max(@most_words, words.count(size))
  }
}

fn Product.add(
  edit self,
  variant: Variant,
  sku_codes: [Phrase],
  size_cell: Str,
  synonyms: Synonyms,
) {
  if sku_codes.is_empty() { @code_color = variant.color }
  for code in sku_codes {
    @numbered_skus.add(code, @codes, size_cell)
    @partial_skus.add(code, @codes, variant.size, synonyms)
  }

  if variant.color is some(color) { @add_color(color, sku_codes, synonyms) }
  if variant.size is some(size) { @add_size(size, synonyms) }
}

fn Product.add_color(edit self, color: Phrase, sku_codes: [Phrase], synonyms: Synonyms) {
  @colors.add(color)
  phrases = [color] + synonyms.numbered_phrases(:color(color))
  if phrases.any(phrase => words.has_number(phrase)) { @has_numbered_colors = true }
  for phrase in sku_codes + phrases { @counter_lookalikes.add(phrase, synonyms) }
}

fn Product.add_size(edit self, size: Phrase, synonyms: Synonyms) {
  @sizes.add(size)
  @add_size_numbers(size)
  for phrase in synonyms.numbered_phrases(:size(size)) { @add_size_numbers(phrase) }
}

fn Product.add_size_numbers(edit self, size: Str) {
  // The 2 of 2XL only counts Xs, and nobody calls that size 2.
  if size.ends_with(" xl") or size.ends_with(" xs") { return }
  for word in size.words() {
    if word.to_int() is some(number) { @size_numbers.push_unique(number) }
  }
}

// Finds the variants that no photo's name could tell apart.
type Seen { skus: Map<Phrase?, Text> = Map(), attributes: Map<(Text, Text?, Text?), Text> = Map() }

fn Seen.add(edit self, variant: Variant, row: Row) {
  spec code = words.phrase(variant.sku)
  claim if succeeds { not (old @skus).has(code) and @skus.has(code) }
  claim every earlier, _ in old @skus { @skus.has(earlier) }

  if @skus.put(words.phrase(variant.sku), variant.sku) is some(earlier) {
    fail row.problem("the SKU {variant.sku} repeats {earlier}")
  }

  if @attributes.put((variant.product, variant.color, variant.size), variant.sku) is some(earlier) {
    fail row.problem("{variant.sku} has the same product, color and size as {earlier}")
  }
}
