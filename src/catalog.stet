// The catalog, which has a row for each variant.
import ./gallery { Subject, Variant }
import ./sheet { Problem, Row }
import ./synonyms { Synonyms }
import ./words { Phrase }

pub data Product {
  codes: List<Phrase> = [],    // The ways to write its own code.
  code_color: Phrase? = none,  // The color of the variant that has that code as its SKU.
  colors: Set<Phrase> = Set(),
  sizes: Set<Phrase> = Set(),
  has_numbered_colors: Bool = false,  // As a lipstick has shades 01 and 02.
  size_numbers: List<Int> = [],       // As a shoe has 40 and 41.
  // What comes before each number that tells its SKUs apart, as "km 01" does in KM01-1.
  sku_stems: Set<Phrase> = Set(),
  // How many digits such a number has where it begins a SKU, as a barcode does.
  sku_digits: Set<Int> = Set(),
  // Its SKUs up to each word that's neither its code nor their size, as "k m" is of K-M-XL.
  sku_starts: Set<Phrase> = Set(),
  // What comes before each number in its colors and their SKUs that passes for a camera's counter.
  counter_stems: Set<Phrase> = Set(),
}

// Returns the color that the product's code names by itself, if there's another to tell it from.
pub fn Product.implied_color(self) -> Phrase? {
  if @colors.size > 1 { @code_color } else { none }
}

// Whether a number that isn't one of the product's sizes could be a size that it lacks. One that's
// far smaller counts shots, and one that's far larger is a camera's counter or a date.
pub fn Product.could_be_size(self, word: Str) -> Bool {
  number = word.to_int() else return false
  @size_numbers.any(size => number >= min(10, size.ceil_div(2)) and number.ceil_div(10) <= size)
}

pub type Catalog {
  pub readonly variants: List<Variant> = [],
  pub readonly products: Map<Text, Product> = Map(),
  // What each product code and SKU stands for in a photo's name.
  pub readonly codes: Map<Phrase, Subject> = Map(),
  // What comes before each number in a product's code, as "km 2" does in KM2-3.
  pub readonly product_stems: Set<Phrase> = Set(),
  // The colors and sizes of all the products.
  pub readonly colors: Set<Phrase> = Set(),
  pub readonly sizes: Set<Phrase> = Set(),
  pub readonly most_words: Size = 0,  // In any one code, color or size.
}

// One row's cells, as they're written.
type Entry { row: read Row, sku: Str, product: Str, color: Str, size: Str }

// No two variants share an upload folder, and no variant's is inside another's.
spec fn have_own_folders(variants: [Variant]) -> Bool {
  every later, variant in variants {
    not variant.sku.has('/') and every earlier in 0..later { variants[earlier].sku != variant.sku }
  }
}

pub fn parse(text: Str, synonyms: Synonyms) -> Catalog {
  claim if succeeds { have_own_folders(result.variants) }

  rows = sheet.rows(text)
  header = rows.first() else fail Problem { line: 1, message: "the catalog is empty" }
  (sku, product) = (find_column(header, "sku"), find_column(header, "product"))
  (color, size) = (find_column(header, "color"), find_column(header, "size"))
  var catalog = Catalog {}, seen = Seen {}
  for row in rows[1..] {
    invariant have_own_folders(catalog.variants)
    invariant every variant in catalog.variants { seen.skus.has(words.phrase(variant.sku)) }

    cells = row.cells
    if cells.size != header.cells.size {
      fail row.problem("expected {header.cells.size} cells, but found {cells.size}")
    }

    entry = Entry {
      row,
      sku: cells[sku],
      product: cells[product],
      color: cells[color],
      size: cells[size],
    }

    variant = variant_of(entry, synonyms)
    seen.add(variant, row)
    catalog.add(variant, entry, synonyms)
  }

  catalog
}

fn find_column(header: Row, name: Str) -> Size {
  names = header.cells.map(cell => cell.lower_ascii())
  if names.count(each => each == name) > 1 { fail header.problem("there are two {name} columns") }
  names.find(name) else fail header.problem("there's no {name} column")
}

fn variant_of(entry: Entry, synonyms: Synonyms) -> Variant {
  claim if succeeds { not result.sku.has('/') }

  if not is_folder_name(entry.sku) {
    fail entry.row.problem("the SKU \"{entry.sku}\" can't be the name of a folder")
  }

  color = attribute_phrase(entry.color, entry.row, synonyms)
  size = attribute_phrase(entry.size, entry.row, synonyms)
  Variant {
    sku: entry.sku,
    product: entry.product.upper_ascii(),
    color: color.map(phrase => synonyms.color_of(phrase) else phrase),
    size: size.map(phrase => synonyms.size_of(phrase) else phrase),
    label: [entry.color, entry.size].filter(cell => words.phrase(cell) is not none).join(", "),
  }
}

// If a color could also be a view or a word to ignore, its photos would go to every other color.
fn attribute_phrase(cell: Str, row: Row, synonyms: Synonyms) -> Phrase? {
  phrase = try words.phrase(cell)
  if synonyms.meanings.get(phrase) is some(meaning) and meaning is :view(_) | :ignored {
    fail row.problem("the synonym list has \"{phrase}\" as {synonyms.describe(meaning)}")
  }

  phrase
}

fn is_folder_name(sku: Str) -> Bool {
  not sku.starts_with(".")
    and not sku.has('/')
    and not sku.has('\\')
    and sku.chars.all(c => not c.is_unsafe_to_print())
}

fn Catalog.add(edit self, variant: Variant, entry: Entry, synonyms: Synonyms) {
  claim if succeeds { @variants == old @variants + [variant] }

  product_code =
    words.phrase(variant.product) else fail entry.row.problem("there's no product code")
  sku_code = words.phrase(variant.sku) else fail entry.row.problem("there's no SKU")
  product_codes = spellings(variant.product, product_code)
  sku_codes = if sku_code == product_code {
    List<Phrase>()
  } else {
    spellings(variant.sku, sku_code)
  }

  for code in product_codes {
    @add_code(code, Subject { product: variant.product }, entry.row)
    parts = code.words().list()
    for at in 1..parts.size {
      if words.is_number(parts[at]) { @product_stems.add(parts[..at].join(" ")) }
    }
  }

  for code in sku_codes {
    subject = Subject { product: variant.product, color: variant.color, size: variant.size }
    @add_code(code, subject, entry.row)
  }

  edit product = @products.get_or_insert(variant.product, Product { codes: product_codes })
  if sku_code == product_code { product.code_color = variant.color }
  for code in sku_codes {
    product.add_sku_numbers(code, product_codes, entry.size)
    product.add_sku_starts(code, variant.size, synonyms)
  }

  if variant.color is some(color) {
    product.colors.add(color)
    @colors.add(color)
    @most_words = max(@most_words, words.count(color))
    phrases = [color] + synonyms.numbered_phrases(:color(color))
    if phrases.any(phrase => words.has_number(phrase)) { product.has_numbered_colors = true }
    for phrase in sku_codes + phrases { product.add_counter_stems(phrase, synonyms) }
  }

  if variant.size is some(size) {
    product.sizes.add(size)
    @sizes.add(size)
    @most_words = max(@most_words, words.count(size))
    product.add_size_numbers(size)
    for phrase in synonyms.numbered_phrases(:size(size)) { product.add_size_numbers(phrase) }
  }

  @variants.push(variant)
}

// A name can put a code's number in brackets only if the catalog does.
fn spellings(cell: Str, code: Phrase) -> List<Phrase> {
  if cell.has('(') { [code, words.split_keeping_brackets(cell).join(" ")] } else { [code] }
}

fn Product.add_sku_numbers(edit self, sku: Str, product_codes: [Phrase], size: Str) {
  parts = sku.words().list()
  prefix = product_codes.first_where(code => sku.starts_with("{code} "))
  first = prefix?.words().count() else 0
  for at in first..parts.size {
    // The 40 of SP1-40 is the size, which has its own rule, so "SP1 2" still counts shots.
    if not words.is_number(parts[at]) or words.split(size).has(parts[at]) { continue }
    if at == 0 { @sku_digits.add(parts[0].size) } else { @sku_stems.add(parts[..at].join(" ")) }
  }
}

fn Product.add_sku_starts(edit self, sku: Str, size: Phrase?, synonyms: Synonyms) {
  parts = sku.words().list()
  for at in 0..parts.size {
    start = parts[..at + 1].join(" ")

    // The first S of S01-R-S only spells the product's code, so it can't stand for a color.
    if @codes.any(code => sku.starts_with(code) and code.starts_with(start)) { continue }
    if size is some(own) and spells_size(parts, at, own, synonyms) { continue }
    @sku_starts.add(start)
  }
}

// Whether the word at `at` is the size, or a number in it, as 40 is in SP1-40.5-R. The first 2 of
// K1-2-2XL is neither.
fn spells_size(parts: [Str], at: Size, size: Phrase, synonyms: Synonyms) -> Bool {
  if not words.is_number(parts[at]) {
    return parts[at] == size or synonyms.size_of(parts[at]) == size
  }

  for phrase in [size] + synonyms.numbered_phrases(:size(size)) {
    count = words.count(phrase)
    for start in max(at + 1 - count, 0)..=min(at, parts.size - count) {
      if parts[start..start + count].join(" ") == phrase { return true }
    }
  }

  false
}

fn Product.add_counter_stems(edit self, phrase: Str, synonyms: Synonyms) {
  parts = phrase.words().map(word => Text(word))
  for at in 0..parts.size {
    if synonyms.is_counter(parts, at) { @counter_stems.add(parts[..at].join(" ")) }
  }
}

fn Product.add_size_numbers(edit self, size: Str) {
  // The 2 of 2XL only counts Xs, and nobody calls that size 2.
  if size.ends_with(" xl") or size.ends_with(" xs") { return }
  for word in size.words() {
    if word.to_int() is some(number) { @size_numbers.push_unique(number) }
  }
}

fn Catalog.add_code(edit self, code: Str, subject: Subject, row: Row) {
  if @codes.get(code) is some(earlier) and earlier != subject {
    fail row.problem(
      "in a photo's name, \"{code}\" already stands for something in {earlier.product}"
    )
  }

  @codes[code] = subject
  @most_words = max(@most_words, words.count(code))
}

// Finds the variants that no photo's name could tell apart.
type Seen { skus: Map<Phrase?, Text> = Map(), attributes: Map<(Text, Text?, Text?), Text> = Map() }

fn Seen.add(edit self, variant: Variant, row: Row) {
  spec code = words.phrase(variant.sku)
  claim if succeeds { not (old @skus).has(code) and @skus.has(code) }
  claim every earlier, _ in old @skus { @skus.has(earlier) }

  if @skus.put(words.phrase(variant.sku), variant.sku) is some(earlier) {
    fail row.problem("the SKU {variant.sku} repeats {earlier}")
  }

  if @attributes.put((variant.product, variant.color, variant.size), variant.sku) is some(earlier) {
    fail row.problem("{variant.sku} has the same product, color and size as {earlier}")
  }
}
