// A slow, plain model of which pictures each gallery shows. It's written from README.md and
// NOTES.md, and shares no code with the program.

pub type Color = red | blue | green
pub type Fit = m | l
pub type View = main | back | side
pub type Image = a | b | c | d | e | f
pub type Flaw = unknown_word | two_sizes | also_green

// One photo, as its seller means it.
pub data Shot {
  is_other_product: Bool,
  color: Color?,
  size: Fit?,
  view: View?,
  image: Image,
  flaw: Flaw?,
  is_skipped: Bool,
}

pub fn Shot.name(self, index: Int) -> Text {
  product = if @is_other_product { "K2" } else { "K1" }
  attributes = "{@color?.name else ""} {@size?.name else ""} {@view?.name else ""}"
  flaw = match @flaw {
    none => ""
    some(:unknown_word) => "baru"
    some(:two_sizes) => "m l"
    some(:also_green) => "green baru"
  }

  "{index.zero_pad(6)}/{product} {attributes} {flaw}"
}

pub fn Shot.slot(self) -> View { @view else View.main }

fn Shot.colors(self) -> Set<Color> {
  var colors = Set<Color>()
  if @color is some(color) { colors.add(color) }
  if @flaw == :also_green { colors.add(:green) }
  colors
}

// What the name counts as if K1 is also a red variant's SKU. An unknown word could be its color.
pub fn Shot.with_red_code(self) -> Shot {
  has_no_color = @colors().is_empty() and @flaw != :unknown_word
  if has_no_color and not @is_other_product { Shot { ..self, color: :red } } else { self }
}

// Follows the rule in NOTES.md about copies with unclear names, which count even if they're
// skipped.
fn Shot.is_usable(self, shots: [Shot]) -> Bool {
  unclear = shots.filter(other => other.flaw is not none and other.image == @image)
  not @is_skipped and @flaw is none and unclear.all(other => {
    @color is not none
      and (other.is_other_product != @is_other_product or other.colors() == @colors())
  })
}

data Variant { is_other_product: Bool, color: Color?, size: Fit? }

// The same as usual_catalog in plan.tests.
const variants: List<Variant> = [
  Variant { is_other_product: false, color: :red, size: :m },
  Variant { is_other_product: false, color: :red, size: :l },
  Variant { is_other_product: false, color: :blue, size: :m },
  Variant { is_other_product: true, color: none, size: none },
]

// The color and the size that a name can have and still fit, from the most specific down.
fn Variant.levels(self) -> List<(Color?, Fit?)> {
  [(@color, @size), (@color, none), (none, @size), (none, none)]
}

// The images that some shot of the product names with another color, even if that one is skipped.
fn of_other_colors(shots: [Shot], variant: Variant) -> List<Image> {
  own = shots.filter(shot => shot.is_other_product == variant.is_other_product)
  own.filter(shot => shot.colors().any(named => named != variant.color)).map(shot => shot.image)
}

// Follows "How pictures are chosen" in README.md: for each view, tries each kind of name from the
// most specific down. Returns the positions of the shots that are shown.
fn model_gallery(shots: [Shot], variant: Variant) -> List<Int> {
  var barred = of_other_colors(shots, variant)
  var shown = List<Int>()
  for view in View.all {
    var wanted = List<(Color?, Fit?, View?)>()
    for (color, size) in variant.levels() {
      wanted.push((color, size, view))
      if view == :main { wanted.push((color, size, none)) }
    }

    matches = wanted.filter_map(kind => shots.find_where(shot => {
      shot.is_other_product == variant.is_other_product
        and (shot.color, shot.size, shot.view) == kind
        and not barred.has(shot.image)
        and shot.is_usable(shots)
    }))

    index = matches.first() else continue
    barred.push(shots[index].image)
    shown.push(index)
  }

  shown
}

// Follows "Extra pictures" in README.md. `filled` and the result are positions of shots.
fn model_extras(shots: [Shot], filled: [Int], variant: Variant) -> List<Int> {
  var barred = filled.map(index => shots[index].image) + of_other_colors(shots, variant)
  var extras = List<Int>()
  for level in variant.levels() {
    for view in View.all {
      has_level =
        filled.any(at => shots[at].slot() == view and (shots[at].color, shots[at].size) == level)
      for index, shot in shots {
        if shot.is_other_product == variant.is_other_product
            and (shot.color, shot.size) == level
            and shot.slot() == view
            and (shot.view is none or has_level)
            and not barred.has(shot.image)
            and shot.is_usable(shots) {
          barred.push(shot.image)
          extras.push(index)
        }
      }
    }
  }

  extras
}

// Returns the positions of the shots that each variant shows. `room` can be more than a limit can.
pub fn model_plan(shots: [Shot], room: Size?) -> List<List<Int>> {
  variants.map(variant => {
    filled = model_gallery(shots, variant)
    most = room else return filled
    taken = filled + model_extras(shots, filled, variant)
    View.all.flat_map(view => taken.first_items(most).filter(index => shots[index].slot() == view))
  })
}
