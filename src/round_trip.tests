// Draws what a seller means, writes it as a name, and reads that back.
import random
import ./lists { catalog_of }
import ./names { lists_with }

type SkuStyle = counted | barcode | spelled

table Shade | word: Str    | color: Str | is_stocked: Bool {
  red       | "merah"      | "red"      | true
  pink      | "merah muda" | "pink"     | true
  blue      | "blue"       | "blue"     | false
}

table Fit   | word: Str | size: Str | is_shoe: Bool | is_stocked: Bool {
  xl        | "XL"      | "xl"      | false         | true
  double_xl | "2XL"     | "2 xl"    | false         | true
  five_xl   | "5XL"     | "5 xl"    | false         | false
  forty     | "40"      | "40"      | true          | true
  half_up   | "40.5"    | "40 5"    | true          | true
  forty_one | "41"      | "41"      | true          | true
  half_more | "41.5"    | "41 5"    | true          | false
  forty_two | "42"      | "42"      | true          | false
}

table View | word: Str  | slot: Int {
  main     | "depan"    | 0
  back     | "belakang" | 1
  detail   | "detail 2" | 2
}

table Noise   | word: Str     | is_number: Bool {
  background  | "latar putih" | false
  copy_number | "(2)"         | false
  shot        | "3"           | true  // No variant in stock has the SKU KM01-3.
  camera      | "IMG_2041"    | true
}

table Separator | text: Str {
  space         | " "
  dash          | "-"
  dot           | "."
  folder        | "/"
}

data Naming {
  style: SkuStyle,
  shade: Shade?,
  fit: Fit?,
  view: View?,
  noise: Noise?,
  uses_sku: Bool,
  separator: Separator,
  seed: u32,
}

fn Naming.fits(self) -> List<Fit> {
  Fit.all.filter(fit => fit.is_shoe == (@fit?.is_shoe == true))
}

// Variants that aren't stocked have SKUs too, but aren't in the catalog.
fn Naming.sku(self, shade: Shade, fit: Fit) -> Text {
  number = 1 + Int(shade) + Shade.all.size * (@fits().find(fit) else panic("the fit is listed"))
  match @style {
    :counted => "KM01-{number}"
    :barcode => "{8990000 + number}"
    :spelled => "KM01-{shade.word}-{fit.word}"
  }
}

fn Naming.catalog(self) -> Text {
  var rows = List<Text>()
  for shade in Shade.all.filter(shade => shade.is_stocked) {
    for fit in @fits().filter(fit => fit.is_stocked) {
      rows.push("{@sku(shade, fit)},KM01,{shade.color},{fit.word}")
    }
  }

  catalog_of(rows)
}

fn Naming.path(self, order: Int) -> Text {
  var parts: List<Text> = if @uses_sku and @shade is some(shade) and @fit is some(fit) {
    ["KM01", @sku(shade, fit)]
  } else {
    ["KM01", @shade?.word else "", @fit?.word else ""]
  }

  parts.append([@view?.word else "", @noise?.word else ""])
  parts.retain(part => not part.is_empty())
  var rng = random.new(u64(order))
  rng.shuffle(edit parts)
  "{parts.join(@separator.text)}.jpg"
}

fn check_round_trip(naming: Naming, path: Str) {
  found = lists_with(naming.catalog()).reading_of(path)
  subject = found.subject() catch _ {
    // A name may be set aside only if it has something unlisted, or a number that reads two ways.
    expect naming.shade?.is_stocked == false and naming.uses_sku
      or naming.fit?.is_stocked == false
      or naming.noise?.is_number == true
      or (naming.fit == :xl and naming.view == :detail)
      or (naming.fit == :double_xl and naming.style == :counted)
    return
  }

  expect subject.product == "KM01"
  expect subject.color == naming.shade?.color
  expect subject.size == naming.fit?.size
  expect subject.view == naming.view?.slot
}

test "a name is read as the seller meant it, or else is set aside" (naming: Naming) {
  // Most mistakes need two particular parts side by side, so each draw tries several orders.
  for order in 0..12 {
    check_round_trip(naming, naming.path(Int(naming.seed) + order))
  }
}
