// What was found in a photo's name, and whether that's clear enough to use the photo.
import ./gallery { Subject }
import ./synonyms { Meaning, Synonyms }

// Everything that a name mentions, even if it contradicts itself. A SKU mentions its product, its
// color and its size.
pub data Reading {
  products: List<Text> = [],
  meanings: List<Meaning> = [],
  has_sku: Bool = false,  // Other than one that's just its product's code.
  unknown_words: List<Text> = [],
  unknown_code: Text? = none,
  code_or_copy: Text? = none,      // A code that may just be the number of a copy.
  color_or_counter: Text? = none,  // The words before a counter that may stand for a color.
}

pub type Unclear =
  | no_product
  | two_products(Text, Text)
  | conflict(Meaning, Meaning)
  | unknown_words(List<Text>)
  | unknown_code(Text)
  | code_or_copy(Text)
  | color_or_counter(Text)

spec fn contradict(first: Meaning, second: Meaning) -> Bool {
  match (first, second) {
    (:color(a), :color(b)) => a != b
    (:size(a), :size(b)) => a != b
    (:view(a), :view(b)) => a != b
    else => false
  }
}

// The name has one product, nothing unknown or doubtful, and at most one color, size and view.
pub spec fn Reading.is_clear(self) -> Bool {
  @products.size > 0
    and (every product in @products { product == @products[0] })
    and @unknown_words.is_empty()
    and @unknown_code is none
    and @code_or_copy is none
    and @color_or_counter is none
    and every first in @meanings {
      every second in @meanings { not contradict(first, second) }
    }
}

pub spec fn includes(subject: Subject, meaning: Meaning) -> Bool {
  match meaning {
    :color(color) => subject.color == color
    :size(size) => subject.size == size
    :view(slot) => subject.view == slot
    :ignored => true
  }
}

// The subject has all of these meanings, and no others.
pub spec fn sums_up(subject: Subject, meanings: [Meaning]) -> Bool {
  (every meaning in meanings { includes(subject, meaning) })
    and (if subject.color is some(color) { meanings.has(:color(color)) })
    and (if subject.size is some(size) { meanings.has(:size(size)) })
    and (if subject.view is some(slot) { meanings.has(:view(slot)) })
}

pub spec fn Reading.describes(self, subject: Subject) -> Bool {
  @products.has(subject.product)
    and (every product in @products { product == subject.product })
    and sums_up(subject, @meanings)
}

pub fn Reading.subject(self) -> Subject {
  claim succeeds == @is_clear()
  claim if succeeds { @describes(result) }

  product = @products.first() else fail Unclear.no_product
  if @products.first_where(other => other != product) is some(other) {
    fail Unclear.two_products(product, other)
  }

  if not @unknown_words.is_empty() { fail Unclear.unknown_words(@unknown_words) }
  if @unknown_code is some(code) { fail Unclear.unknown_code(code) }
  if @code_or_copy is some(number) { fail Unclear.code_or_copy(number) }
  if @color_or_counter is some(stem) { fail Unclear.color_or_counter(stem) }
  var subject = Subject { product }
  for at, meaning in @meanings {
    invariant subject.product == product and sums_up(subject, @meanings[..at])

    add_meaning(edit subject, meaning)
  }

  subject
}

// The name has a color other than this one, and isn't just about other products.
pub spec fn Reading.names_other_color(self, product: Str, color: Text?) -> Bool {
  (@products.is_empty() or @products.has(product))
    and any meaning in @meanings { meaning is :color(named) and color != named }
}

// Whether a picture with this unclear name may be of another color than a copy's subject says. An
// unknown word could be a color, so only naming the same color, and no other, settles it.
pub spec fn Reading.may_overrule(self, subject: Subject) -> Bool {
  @names_other_color(subject.product, subject.color) or match subject.color {
    none => @products.size > 0
    some(color) => @products.has(subject.product) and not @meanings.has(:color(color))
  }
}

pub fn Reading.casts_doubt_on(self, subject: Subject) -> Bool {
  claim result == @may_overrule(subject)

  has_other_color = @meanings.any(meaning => meaning is :color(other) and subject.color != other)

  // With no product, only a known color counts, or a camera's DSC_2041 would stop its renamed copy.
  if @products.is_empty() { return has_other_color }
  color = subject.color else return true
  @products.has(subject.product) and (has_other_color or not @meanings.has(:color(color)))
}

fn add_meaning(edit subject: Subject, meaning: Meaning) {
  // A color that has been named is never dropped or replaced.
  claim if old subject.color is not none { subject.color == old subject.color }
  claim if succeeds and meaning is :color(color) { subject.color == color }

  earlier: Meaning? = match meaning {
    :color(_) => subject.color.map(color => Meaning.color(color))
    :size(_) => subject.size.map(size => Meaning.size(size))
    :view(_) => subject.view.map(slot => Meaning.view(slot))
    :ignored => none
  }

  if earlier is some(other) and other != meaning { fail Unclear.conflict(other, meaning) }
  match meaning {
    :color(color) => subject.color = color
    :size(size) => subject.size = size
    :view(slot) => subject.view = slot
    :ignored => {}
  }
}

pub fn Unclear.explain(self, synonyms: Synonyms) -> Text {
  match self {
    :no_product => "names no product in the catalog"
    :two_products(first, second) => "names both {first} and {second}"
    :conflict(first, second) =>
      "names both {synonyms.describe(first)} and {synonyms.describe(second)}"
    :unknown_words(unknown) => "not in the synonym list: {unknown.join(", ")}"
    :unknown_code(code) => "looks like a code that isn't in the catalog: {code}"
    :code_or_copy(number) => "({number}) may be a code, or the number of a copy"
    :color_or_counter(stem) => "the number after {stem} may give a color, or be a camera's counter"
  }
}
