import ./lists { Lists, catalog_of }
import ./plan_model { Color, Image, Shot, model_plan }

const synonym_list = "color,red,merah\ncolor,green\nview,main,depan\nview,back\nview,side\n"

const usual_catalog = catalog_of(["A,K1,red,M", "B,K1,red,L", "C,K1,blue,M", "D,K2,,"])

// Each picture is a name, and a number that stands for its contents.
fn plan_of(
  pictures: [(Text, u8)],
  shop: Str = usual_catalog,
  more_synonyms: Str = "",
  limit: Limit? = none,
  skipped: [Text] = [],
) -> Plan {
  lists = Lists(shop, "{synonym_list}{more_synonyms}")
  files =
    pictures.map(((name, contents)) => File { name, contents: :picture(:jpg, [contents; 32]) })
  Plan(lists.vocabulary(), files, limit, Set.of(skipped))
}

fn names_shown(plan: Plan) -> List<List<Text>> {
  plan.galleries.map(gallery => gallery.photos.map(photo => photo.name))
}

fn reasons_of(plan: Plan) -> List<Text> {
  plan.unused.map(file => "{file.name}: {plan.explain(file.reason)}")
}

// Reasons.

test "every photo that isn't shown has a reason" {
  plan = plan_of([
    ("K1 red 2", 2),
    ("K1 red 1", 1),
    ("K1 red side", 1),
    ("K1 blue", 3),
    ("K1", 4),
    ("K1 blue L", 5),
    ("K1 blue back", 6),
    ("K1 green back", 6),
    ("K1 tua marun", 7),
    ("K2 tua", 8),
  ])
  expect reasons_of(plan) == [
    "K1: less specific than K1 red 1",
    "K1 blue L: the product has no variant of that color and size",
    "K1 blue back: the same picture as K1 green back, which names another color",
    "K1 green back: the product has no variant of that color and size",
    "K1 red 2: tied with K1 red 1, which comes first by name",
    "K1 red side: the same picture as K1 red 1",
    "K1 tua marun: not in the synonym list: tua, marun",
    "K2 tua: not in the synonym list: tua",
  ]
  expect plan.unknown_words() == [("tua", 2), ("marun", 1)]
  expect plan.gaps(plan.galleries[0]) == ["back", "side"]
}

test "a picture that has no room under one variant says so, even if another has a better one" {
  plan = plan_of([("K1", 1), ("K1 red back", 2), ("K1 back", 3), ("K1 side", 3)], limit: 1)
  expect reasons_of(plan) == [
    "K1 back: no room in the gallery",
    "K1 red back: no room in the gallery",
    "K1 side: no room in the gallery",
  ]
  expect plan.galleries[..3].map(gallery => plan.gaps(gallery).join(" ")) == ["", "", "side"]
}

test "a picture that even the largest limit leaves out has no room" {
  var pictures = List<(Text, u8)>()
  for shot in 1..=100 { pictures.push(("K2 {shot}", u8(shot))) }
  expect plan_of(pictures, limit: 99).unused == [Unused { name: "K2 100", reason: :no_room }]
}

test "a tie goes by name order, but the unused files are in byte order" {
  plan = plan_of([("K1 red 10", 1), ("K1 red 9", 2), ("k1 red 2", 3)])
  expect names_shown(plan)[0] == ["k1 red 2"]
  expect plan.unused.map(file => file.name) == ["K1 red 10", "K1 red 9"]
}

// Copies.

test "a copy with no color doesn't carry a blue picture into a red gallery" {
  expect names_shown(plan_of([("K1 1", 1), ("K1 blue", 1), ("K1 2", 2)]))[1] == ["K1 2"]
  expect names_shown(plan_of([("K1 red", 1), ("K1 blue", 1)])) == [[], [], [], []]
}

test "a copy with no color isn't shared while its other name is unclear" {
  other = each("K1 marun", "K1 red baru", "K1 red blue", "K1 K2 red")
  plan = plan_of([("K1", 1), (other, 1)])
  expect plan.galleries.all(gallery => gallery.photos.is_empty())
  expect plan.explain(plan.unused[0].reason)
    == "the same picture as {other}, which may name a color"
}

test "a copy with a color isn't used while its unclear name has another, or may have" {
  other = each("K1 merah baru", "A baru", "K1 marun", "K1 red blue", "K2 K1 red", "K1 red M L")
  plan = plan_of([("K1 blue", 1), (other, 1)])
  expect plan.galleries.all(gallery => gallery.photos.is_empty())
  expect plan.unused.has(Unused { name: "K1 blue", reason: :copy_of_unclear(other) })
}

test "a copy that names a color counts even if it names no product" {
  other = each("merah/IMG_2041", "K01 merah")
  name = each("K1", "K1 blue")
  plan = plan_of([(name, 1), (other, 1)])
  expect plan.galleries.all(gallery => gallery.photos.is_empty())
  expect plan.unused.has(Unused { name, reason: :copy_of_unclear(other) })
  expect plan_of([("K1 red", 1), (other, 1)]).galleries[0].is_ready()
}

test "a photo that's set aside still keeps its copies from other colors" {
  plan = plan_of([("K1 blue", 1), ("K1 red", 1), ("K1 red baru", 1)])
  expect plan.galleries.all(gallery => gallery.photos.is_empty())
}

test "a copy with an unknown word or SKU isn't red just because its code is the red SKU" {
  (name, other) = (each("K1", "K1 red"), each("K1 marun", "K1-3"))
  plan = plan_of([(name, 1), (other, 1)], catalog_of(["K1,K1,red,", "K1-2,K1,blue,"]))
  expect plan.unused.has(Unused { name, reason: :copy_of_unclear(other) })
}

test "a stray copy doesn't stop a photo that was named properly" {
  expect plan_of([("K1", 1), ("IMG_2041", 1)]).galleries[0].is_ready()
  expect plan_of([("K1 red", 1), ("K1 red salinan", 1)]).galleries[0].is_ready()
  expect plan_of([("K1 red", 1), ("K2 green baru", 1)]).galleries[0].is_ready()
}

test "whatever else its names say, a picture is never under a color that one of them rules out" {
  names = ["K1", "K1 red", "K1 blue", "K1 baru", "K1 red baru", "K1 blue back baru", "K1 red blue"]
  var copies = List<Text>()
  for name in names {
    if each(false, true) { copies.push(name) }
  }

  colored = copies.filter(name => name.contains("red") or name.contains("blue"))
  var skips: List<List<Text>> = [[], colored]
  for name in copies { skips.push([name]) }
  for skipped in skips {
    for gallery in plan_of(copies.map(name => (name, 1)), skipped: skipped).galleries {
      other_color = if gallery.variant.color == "red" { "blue" } else { "red" }
      if copies.any(name => name.contains(other_color)) { expect gallery.photos.is_empty() }
    }
  }
}

// Skipping.

test "the next best picture takes a skipped one's slot, and the next extra its room" {
  pictures: List<(Text, u8)> = [("K1 red 1", 1), ("K1 red 2", 2), ("K1 red 3", 3), ("K1", 4)]
  plan = plan_of(pictures, limit: 2, skipped: ["K1 red 1", "K1 red 3"])
  expect names_shown(plan) == [["K1 red 2", "K1"], ["K1 red 2", "K1"], ["K1"], []]
  expect reasons_of(plan) == ["K1 red 1: skipped", "K1 red 3: skipped"]
}

test "a skipped file has no other reason, and its unknown words don't count" {
  name = each("K1 red baru", "K1 red blue", "IMG_2041", "K1 green", "K1 red 2", "K1 red M")
  plan = plan_of([("K1 red", 1), ("K2 baru", 2), (name, 3)], skipped: [name])
  expect reasons_of(plan) == ["{name}: skipped", "K2 baru: not in the synonym list: baru"]
  expect plan.unknown_words() == [("baru", 1)]
}

test "a skipped name that's unclear stops its copies, for the same reason as before the skip" {
  name = each("K1", "K1 blue")
  other = each(
    "K1 buram",
    "K1 M L",
    "K1 K2",
    "K1 merah baru",
    "K1 red M L",
    "merah/IMG_2041",
    "K2 K1 red",
  )
  plan = plan_of([(name, 1), (other, 1)], skipped: [other])
  expect names_shown(plan) == [[], [], [], []]
  expect plan.unused.has(Unused { name, reason: :copy_of_unclear(other) })
}

test "a skipped name that can't hold a color doesn't stop its copies" {
  (name, other) = (each("K1", "K1 blue"), each("K1 1", "K1 M back", "IMG_2041"))
  plan = plan_of([(name, 1), (other, 1)], skipped: [other])
  expect plan.galleries == plan_of([(name, 1)]).galleries and plan.galleries[2].is_ready()
}

test "a clear skipped name keeps its copies from the other colors, and only from those" {
  other = each("K1 red", "A")
  plan = plan_of([("K1", 1), (other, 1)], skipped: [other])
  expect names_shown(plan) == [["K1"], ["K1"], [], []]

  misnamed = plan_of([("K1 blue", 1), (other, 1)], skipped: [other])
  expect names_shown(misnamed) == [[], [], [], []]
  expect misnamed.unused.has(Unused { name: "K1 blue", reason: :copy_of_other_color(other) })
}

test "a skipped name that's unclear lets through a copy with its one color" {
  other = each("K1 merah baru", "K1 red M L", "merah/IMG_2041", "K2 K1 red")
  plan = plan_of([("K1 red", 1), (other, 1)], skipped: [other])
  expect names_shown(plan) == [["K1 red"], ["K1 red"], [], []]
}

test "a skipped name's color doesn't restrict a copy under another product" {
  expect plan_of([("K2", 1), ("K1 red", 1)], skipped: ["K1 red"]).galleries[3].is_ready()
}

test "a reason names the first copy of another color, and a skipped one last" {
  skipped: List<Text> = ["K1 blue 1", "K1 green 10", "K1 green 9"]
  copies: List<(Text, u8)> = [("K1 blue", 1)] + skipped.map(name => (name, u8(1)))
  expect plan_of(copies, skipped: skipped).unused[0].reason == :copy_of_other_color("K1 green 9")
  expect plan_of(copies + [("K1 red", 1)], skipped: skipped).unused[0].reason
    == :copy_of_other_color("K1 red")
}

// One name of each kind: clear, with each sort of doubt, and with no product.
const copy_names: List<Text> = [
  "K1", "K1 red", "K1 blue back", "K1 M", "K1-1", "LP1", "LP1 01", "K1 marun", "K1 red baru",
  "K1-3", "K1 (7)", "K1-DSC-1001", "K1 red blue", "K1 M L", "K1 back side", "K1/LP1 02",
  "LP1 02 K1", "LP1 03", "merah/DSC_2041", "DSC_2041",
]

test "whatever its copies are called, skipping some puts a picture under no more variants" {
  shop =
    catalog_of(["K1-1,K1,red,M", "K1-DSC-1001,K1,red,L", "7,K1,blue,M", "A,LP1,01,", "B,LP1,02,"])
  names = Set.of([each(copy_names), each(copy_names), each(copy_names)]).keys()
  copies = names.map(name => (name, u8(1)))
  unskipped = names_shown(plan_of(copies, shop, "counter,dsc"))
  for count in 1..names.size {
    for at, shown in names_shown(plan_of(copies, shop, "counter,dsc", skipped: names[..count])) {
      if unskipped[at].is_empty() { expect shown.is_empty() }
    }
  }
}

// Pictures that are named after a SKU.

test "whatever a SKU is, a picture named after it is under its variant and no other color" {
  variants: List<Text> = ["red,M", "red,L", "blue,M", "green,"]
  (own, sku) = (each(0..variants.size), each("K1", "k-1", "K1-X", "K1-2", "X-K1", "8990001"))
  var rows: List<Text> = ["PLAIN,K1,,"]
  for at, variant in variants {
    rows.push("{if at == own { sku } else { "V{at}" }},K1,{variant}")
  }

  shop = catalog_of(rows)
  name = each("{sku}", "{sku} back", "K1/{sku}", "side/{sku} (3)")
  galleries = plan_of([(name, 1)], shop).galleries
  named = galleries[own + 1]
  expect named.photos.size == 1
  for gallery in galleries {
    if gallery.variant.color != named.variant.color { expect gallery.photos.is_empty() }
  }

  other = each("K1", "K1 M", "PLAIN", "K1 red", "K1 blue back", "K1 green")
  skipped: List<Text> = if each(false, true) { [name] } else { [] }
  for gallery in plan_of([(name, 1), (other, 1)], shop, skipped: skipped).galleries {
    if gallery.variant.color != named.variant.color { expect gallery.photos.is_empty() }
  }
}

test "a SKU or a color that holds a camera's word and a long number is under no other color" {
  (red, blue, synonym, name) = each(
    ("K1-DSC-1001,K1,red", "K1-DSC-1002,K1,blue", "", "K1-DSC-1001"),
    ("K1-DSC-1001,K1,red", "K1,K1,blue", "", "K1-DSC-1001 back"),
    ("K1-DSC(1001),K1,red", "B,K1,blue", "", "K1-DSC(1001)"),
    ("DSC1001-K1,K1,red", "B,K1,blue", "", "DSC1001-K1"),
    ("A,K1,DSC 1001", "B,K1,blue", "", "K1 DSC 1001"),
    ("A,K1,red", "B,K1,blue", "color,red,dsc 1001", "K1/DSC_1001"),
  )
  shop = catalog_of(["{red},", "{blue},"])
  copies: List<(Text, u8)> = [(name, 1), (each("K1 side", "K1 blue"), 1)]
  skipped: List<Text> = if each(false, true) { [name] } else { [] }
  plan = plan_of(copies, shop, "counter,dsc\n{synonym}", skipped: skipped)
  expect plan.galleries[1].photos.is_empty()
}

// A final +.

test "sizes, colors and codes that differ by a final + each get just their own picture" {
  base = each("S24", "XL", "Pro Max", "41", "Café")
  listed = "{base}{each("+", " Plus")}"

  // The two variants, what else a name needs to be one's photo, and a row for the synonym list.
  (first, second, product, synonym) = each(
    ("V1,K1,,{base}", "V2,K1,,{listed}", "K1", ""),
    ("V1,K1,{base},", "V2,K1,{listed},", "K1", ""),
    ("V1,{base},,", "V2,{listed},,", "", ""),
    ("{base},K1,red,", "{listed},K1,blue,", "", ""),
    ("K1-{base},K1,,{base}", "K1-{listed},K1,,{listed}", "K1", ""),
    ("V1,K1,,small", "V2,K1,,big", "K1", "size,small,{base}\nsize,big,{listed}"),
    ("V1,K1,red,", "V2,K1,blue,", "K1", "color,red,{base}\ncolor,blue,{listed}"),
  )
  (before, after) = each(
    ("{product} ", ".jpg"),
    ("{product}+", "_back"),
    ("{product}-", "(back)"),
    ("", "/{product}"),
  )
  names = ["{before}{base}{after}", "{before}{base}{each("+", "＋", "-plus")}{after}"]
  plan = plan_of([(names[0], 0), (names[1], 1)], catalog_of([first, second]), synonym)
  expect names_shown(plan) == [[names[0]], [names[1]]]
}

test "A+, A++ and A+++ each get just their own picture" {
  grades: List<Text> = ["A+", "A++", "A+++"]
  (before, after, product) = each(("K1,,", "", "K1 "), ("K1,", ",", "K1/"), ("", ",,", ""))
  var rows = List<Text>(), pictures = List<(Text, u8)>()
  ending = each(".jpg", " back", "+back")
  for at, grade in grades {
    rows.push("V{at},{before}{grade}{after}")
    pictures.push(("{product}{grade}{ending}", u8(at)))
  }

  for at, shown in names_shown(plan_of(pictures, catalog_of(rows))) {
    expect shown == [pictures[at].0]
  }
}

test "a picture isn't used for a size, a color or a code that it differs from by a final +" {
  (listed, named) = each(
    ("S24", "S24+"),
    ("S24+", "S24"),
    ("Pro", "Pro+"),
    ("41+", "41"),
    ("A+", "A++"),
    ("A++", "A+"),
  )
  (row, name) = each(
    ("V1,K1,,{listed}", "K1 {named}"),
    ("V1,K1,{listed},", "K1 {named}"),
    ("V1,{listed},,", "{named}"),
    ("{listed},K1,red,", "{named}"),
    ("K1-{listed},K1,red,", "K1-{named}"),
  )
  plan = plan_of([("{name}{each(".jpg", " back")}", 1)], catalog_of([row]))
  expect plan.galleries[0].photos.is_empty()
}

// Drawn shots, and the model in plan_model.tests.

fn plan_of_shots(shots: [Shot], limit: Limit?, shop: Str = usual_catalog) -> Plan {
  var pictures = List<(Text, u8)>(), skipped = List<Text>()
  for index, shot in reverse shots {
    pictures.push((shot.name(index), u8(Int(shot.image))))
    if shot.is_skipped { skipped.push(shot.name(index)) }
  }

  plan_of(pictures, shop, limit: limit, skipped: skipped)
}

// There are six images, so these cover every limit that can leave one out, and one that can't.
const limits: List<Limit> = [1, 2, 3, 4, 5, 99]

fn check_against_model(shots: [Shot], code_is_red_sku: Bool, limit: Limit?) {
  shop = usual_catalog.replace("A,", if code_is_red_sku { "K1," } else { "A," })
  plan = plan_of_shots(shots, limit, shop)
  meant = shots.map(shot => if code_is_red_sku { shot.with_red_code() } else { shot })
  shown = names_shown(plan)
  expect shown == model_plan(meant, limit.map(n => Size(n)))
    .map(gallery => gallery.map(index => shots[index].name(index)))
  with_room = model_plan(meant, limit.map(_ => shots.size))
  for index, shot in shots {
    name = shot.name(index)
    reasons = plan.unused.filter(file => file.name == name).map(file => file.reason)
    expect reasons.size == if shown.any(gallery => gallery.has(name)) { 0 } else { 1 }
    reason = reasons.first() else continue
    expect (reason == :no_room) == with_room.any(gallery => gallery.has(index))
    expect (reason == :skipped) == shot.is_skipped
    check_reason(meant, index, reason)
  }
}

// What a reason says about another shot has to be true.
fn check_reason(shots: [Shot], index: Int, reason: Reason) {
  :copy_of(name) | :tied_with(name) | :beaten_by(name) = reason else return
  at = name.cut('/').0.to_int() else panic("a shot's folder is its position")
  (shot, other) = (shots[index], shots[at])
  expect at != index and other.is_other_product == shot.is_other_product and not other.is_skipped
  if reason is :copy_of(_) {
    expect other.image == shot.image
    return
  }

  expect other.slot() == shot.slot()
  if reason is :tied_with(_) {
    expect other.parts_named() == shot.parts_named() and at < index
  } else {
    expect other.parts_named() > shot.parts_named()
  }
}

fn Shot.parts_named(self) -> (Bool, Bool, Bool) {
  (@color is not none, @size is not none, @view is not none)
}

// About half of the drawn shots are skipped, which would leave few full galleries.
fn with_and_without_skips(shots: [Shot]) -> List<List<Shot>> {
  [shots, shots.map(shot => Shot { ..shot, is_skipped: false })]
}

test "the galleries match a plain model, and each photo is either shown or unused" (
  shots: List<Shot>,
  code_is_red_sku: Bool,
) {
  for heap in with_and_without_skips(shots) {
    check_against_model(heap, code_is_red_sku, none)
    for limit in limits { check_against_model(heap, code_is_red_sku, limit) }
  }
}

// Most drawn shots are unclear, or copies under two colors, which would leave few extras.
fn Shot.made_usable(self) -> Shot {
  Shot { ..self, is_other_product: false, color: @color.map(_ => Color.red), flaw: none }
}

test "crowded galleries match the model too" (shots: List<Shot>) {
  for heap in with_and_without_skips(shots.map(shot => shot.made_usable())) {
    for limit in limits { check_against_model(heap, false, limit) }
  }
}

test "skipping files is the same as not sending them, unless they may give a copy its color" (
  shots: List<Shot>,
) {
  var pictures = List<(Text, u8)>(), skipped = List<Text>()
  for index, shot in shots {
    // A skipped shot with a color or an unclear name gets contents that no other kind has.
    may_stop_copies = shot.color is not none or shot.flaw is not none
    offset = if shot.is_skipped and may_stop_copies { Image.all.size } else { 0 }
    pictures.push((shot.name(index), u8(Int(shot.image) + offset)))
    if shot.is_skipped { skipped.push(shot.name(index)) }
  }

  rest = pictures.filter(((name, _)) => not skipped.has(name))
  limit: Limit? = each(none, 2, 99)
  (plan, unsent) = (plan_of(pictures, limit: limit, skipped: skipped), plan_of(rest, limit: limit))
  expect plan.galleries == unsent.galleries
  expect plan.unused.filter(file => not skipped.has(file.name)) == unsent.unused
}

test "raising the limit only adds pictures, and holds back the same variants" (shots: List<Shot>) {
  for heap in with_and_without_skips(shots.map(shot => shot.made_usable())) {
    check_raising_the_limit(heap)
  }
}

fn check_raising_the_limit(usable: [Shot]) {
  plain = plan_of_shots(usable, none)
  var before = names_shown(plain).map(_ => List<Text>())
  for limit in limits {
    plan = plan_of_shots(usable, limit)
    after = names_shown(plan)
    for at, gallery in plan.galleries {
      expect after[at].filter(name => before[at].has(name)) == before[at]
      expect plain.galleries[at].photos.first_items(limit).all(photo => gallery.photos.has(photo))
      expect gallery.is_ready() == plain.galleries[at].is_ready()
      expect plan.gaps(gallery) == plain.gaps(plain.galleries[at])
    }

    before = after
  }
}
