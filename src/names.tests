import ./gallery { Subject }
import ./lists { Lists, catalog_of }

const synonym_list = """
  color,red,merah
  color,pink,merah muda
  color,blue,biru
  color,white,putih
  size,M,medium
  view,main,depan
  view,back,belakang
  view,detail 2
  ignore,img,latar putih,9
  color,gold,701
  size,L,38
  """

const usual_catalog = catalog_of([
  "KM2-MERAH,KM2,Red,XL",
  "8990001,KM2,Pink,2XL",
  "8990002,KM2,Dark Olive,M",
  "KM2-3,KM2-3,,",
  "SHOE-A,1001,Green,42",
  "42,42,,",
  "OLIVE-A,Olive,Olive,",
  "LIP-A,LP1,2,XL",
  "LIP-B,LP1,Medium,2XL",
  "SP1-40,SP1,Black,40",
  "SP1-41,SP1,Black,41",
  "BABY-A,BB,Red,2",
  "SANDAL-A,SD,Red,EU 40",
  "ROBE-A,RB,Red,L",
  "RING-A,RG,Gold,",
  "KM01-1,KM01,Red,",
  "KM01-2,KM01,Blue,",
  "TS(1),TS,Red,",
  "TS(2),TS,Blue,",
  "JK-1-M,JK,Red,M",
  "JK-2-M,JK,Blue,M",
])

pub fn lists_with(shop: Str = usual_catalog, more_synonyms: Str = "") -> Lists {
  Lists(shop, "{synonym_list}\n{more_synonyms}")
}

// Returns "product|color|size|slot", or why the name is unclear.
pub fn summary_of(path: Str, shop: Str = usual_catalog, more_synonyms: Str = "") -> Text {
  lists = lists_with(shop, more_synonyms)
  subject = lists.reading_of(path).subject() catch e { return e.explain(lists.synonyms) }
  "{subject.product}|{subject.color else ""}|{subject.size else ""}|{subject.slot()}"
}

pub fn is_read_or_set_aside(path: Str, shop: Str, meant: Str, more_synonyms: Str = "") -> Bool {
  answer = summary_of(path, shop, more_synonyms)
  answer.starts_with(meant) or not answer.contains("|")
}

test "language, case, order, separators and folders make no difference" {
  path = each(
    "KM2-red-back.jpg",
    "Belakang_MERAH km-2.JPG.jpeg",
    "km2red.belakang",
    "KM2/merah/KM2 back2.png",
    "IMG_2041 KM2 red merah back (1).webp",
  )
  expect summary_of(path) == "KM2|red||1"
}

test "the longest phrase wins" {
  expect summary_of("KM2 merah muda.jpg") == "KM2|pink||0"
  expect summary_of("KM2 latar putih.jpg") == "KM2|||0"
  expect summary_of("KM2 2XL.jpg") == "KM2||2 xl|0"
  expect summary_of("KM2-3.jpg") == "KM2-3|||0"
}

test "a product's code doesn't run into what follows it" {
  expect summary_of("KM2-XL.jpg") == "KM2||xl|0"
  expect summary_of(each("KM2 (3).jpg", "KM2/3.jpg")) == "KM2|||0"
  expect summary_of(each("KM20.jpg", "merah.jpg", "")) == "names no product in the catalog"
}

test "a SKU names its color and size" {
  expect summary_of("8990001 back.jpg") == "KM2|pink|2 xl|1"
  expect summary_of("KM2/KM2-MERAH.jpg") == "KM2|red|xl|0"
  expect summary_of("8990001 biru.jpg") == "names both the color pink and the color blue"
}

test "a product's code that's a SKU too names that color, unless the name says otherwise" {
  shop = catalog_of(["k-1,K1,Red,M", "K1-B,K1,Blue,XL", "K1-ANY,K1,,", "K1-BIG,K1,,XL"])
  expect summary_of(each("K1", "K1/K1 (2)"), shop) == "K1|red||0"
  expect summary_of("K1 XL back", shop) == "K1|red|xl|1"
  expect summary_of("biru/K1", shop) == "K1|blue||0"
  expect summary_of("K1/K1-B", shop) == "K1|blue|xl|0"
  expect summary_of(each("K1-ANY", "K1/K1-ANY", "K1-ANY/K1"), shop) == "K1|||0"
  expect summary_of("K1/K1-BIG", shop) == "K1||xl|0"
}

test "that code names no color if the product has just one, or the variant has none" {
  expect summary_of("K1", catalog_of(["K1,K1,Red,M", "A,K1,{each("Merah", "")},XL"])) == "K1|||0"
  expect summary_of("K1", catalog_of(["K1,K1,,M", "A,K1,Red,M", "B,K1,Blue,M"])) == "K1|||0"
}

test "a color counts even if the product doesn't come in it" {
  expect summary_of("KM2 green.jpg") == "KM2|green||0"
  expect summary_of("KM2 biru.jpg") == "KM2|blue||0"
}

test "a word with two meanings is read for its product" {
  expect summary_of("KM2 medium.jpg") == "KM2||m|0"
  expect summary_of("LP1 medium.jpg") == "LP1|medium||0"
  expect summary_of("1001-42.jpg") == "1001||42|0"
  expect summary_of("olive olive.jpg") == "OLIVE|olive||0"
  expect summary_of("KM2 dark olive.jpg") == "KM2|dark olive||0"
}

test "a number in brackets is part of a code only if the catalog writes it so" {
  expect summary_of(each("TS (2).jpg", "TS-2.jpg", "TS(2) (1).jpg")) == "TS|blue||0"
  expect summary_of("TS (3).jpg") == "looks like a code that isn't in the catalog: ts 3"
  expect summary_of(each("KM01 (2).jpg", "KM01 (1) (2).jpg", "KM01(2)/(1).jpg")) == "KM01|||0"
  expect summary_of(each("KM01 (2) belakang.jpg", "KM01 (3)/belakang.jpg")) == "KM01|||1"
  expect summary_of("KM2 (3) back.jpg") == "KM2|||1"
  expect summary_of("KM01 (merah) ((2).jpg") == "KM01|red||0"
}

test "square brackets don't number a copy" { expect summary_of("KM01 [2].jpg") == "KM01|blue||0" }

test "a number that's part of a size, or of what's before it, isn't guessed at" {
  expect summary_of(each("LP1-2-XL.jpg", "KM2 detail 2 XL.jpg", "KM01 2XL.jpg"))
    == "names both the size 2 xl and the size xl"
  expect summary_of("KM2 detail 2 2XL.jpg") == "KM2||2 xl|2"
  expect summary_of("LP1 2/XL.jpg") == "LP1|2|xl|0"
}

test "a code doesn't take a word from a color or a size unnoticed" {
  expect summary_of("rose gold/Rose depan.jpg", catalog_of(["A,Rose,Gold,", "B,Rose,Rose Gold,"]))
    == "names both the color rose gold and the color gold"
  expect summary_of("medium blue K1.jpg", catalog_of(["BLUE-K1,K1,Blue,M", "B,K1,Medium Blue,M"]))
    == "names both the color blue and the color medium blue"
  expect summary_of("KM2 3XL merah.jpg", catalog_of(["A,KM2,Red,3XL", "B,KM2-3,Red,XL"]))
    == "names both the size 3 xl and the size xl"
}

fn orders_of(parts: [Text]) -> List<List<Text>> {
  if parts.is_empty() { return [[]] }
  var orders = List<List<Text>>()
  for rest in orders_of(parts[1..]) {
    for at in 0..=rest.size { orders.push(rest[..at] + [parts[0]] + rest[at..]) }
  }

  orders
}

test "where codes, colors, sizes and views share words, a name is read as meant or set aside" {
  products: List<Text> = ["ROSE", "DENIM", "GAMIS", "GAMIS ROSE", "KM2", "KM2-3"]
  colors: List<Text> = ["gold", "rose gold", "blue", "blue denim"]
  sizes: List<Text> = each(["XL", "2XL", "3XL"], ["2XL", "3XL"])
  var rows = List<Text>()
  for product in products {
    for color in colors {
      for size in sizes { rows.push("V{rows.size},{product},{color},{size}") }
    }
  }

  lists = lists_with(catalog_of(rows))
  (product, color, size) = (each(products), each(colors), each("xl", "2 xl", "3 xl"))
  meant = Subject { product, color, size, view: 2 }
  parts: List<Text> = [product, color, size, "detail 2"]
  for order in orders_of(parts) {
    for separator in [" ", "/"] {
      subject = lists.reading_of(order.join(separator)).subject() catch _ { continue }
      expect subject == meant
    }
  }

  // Folders keep the parts apart, so there's always a way to name a variant.
  if lists.catalog.sizes.has(size) { expect lists.reading_of(parts.join("/")).subject() == meant }
}

test "an unknown or contradictory name isn't guessed at" {
  expect summary_of("KM2 marun tua depan.jpg") == "not in the synonym list: marun, tua"
  expect summary_of("KM2 red biru.jpg") == "names both the color red and the color blue"
  expect summary_of("KM2 M XL.jpg") == "names both the size m and the size xl"
  expect summary_of("KM2 depan back.jpg") == "names both the view main and the view back"
  expect summary_of("KM2 LP1.jpg") == "names both KM2 and LP1"
}

table Word    | text: Str {
  product     | "KM2"
  sku         | "8990001"
  other       | "Olive"
  red         | "merah"
  light       | "muda"
  size        | "XL"
  number      | "2"
  copy_number | "(3)"
  view        | "back"
  ignored     | "img"
  folder      | "/"
  extension   | ".jpg"
}

test "whatever surrounds biru, the photo is blue or isn't used" (before: Word?, after: [Word?; 3]) {
  rest = after.filter_map(word => word?.text).join(" ")
  answer = summary_of("{before?.text else "KM2"} biru {rest}")
  expect answer.contains("|blue|") or not answer.contains("|")
}

test "whatever surrounds biru, blue is found, with or without a product" (around: [Word?; 3]) {
  name = "{around[0]?.text else ""} biru {around[1..].filter_map(word => word?.text).join(" ")}"
  expect lists_with().reading_of(name).meanings.has(:color("blue"))
}

test "a very long name is read in good time" {
  set_time_limit(20s)
  expect summary_of("KM2/{each("KM2 ", "1 ", "merah ", "KM2-MERAH ").repeat(1000)}")
    .starts_with("KM2|")
}

test "any text can be a name" (name: Text) { expect not summary_of("KM2 {name}").is_empty() }

// Long numbers are codes, colors, sizes and views here, or parts of them.
const numbered_catalog = catalog_of([
  "2041-R,2041,Red,XL",
  "8990001,KM2,Red,XL",
  "8990002,KM2,Blue,2XL",
  "KM2-1000,KM2-1000,,",
  "LAMP-A,LAMP,3000,1200",
  "LAMP-B,LAMP,4000 K,5000 mAh",
  "KM01,KM01,Red,M",
  "KM01-1001,KM01,Blue,M",
])

// Lists the camera's words in a row of this kind, which is counter or ignore.
fn lists_with_camera_words(kind: Str) -> Lists {
  lists_with(numbered_catalog, "view,2024\nview,2025 promo\ncolor,gold,7001\n{kind},dsc,wa image")
}

test "whatever a camera's counter is, a name says what it would without one" {
  before = each("", "KM2 ", "KM2/merah/", "2041 ", "LAMP 1200 ", "LAMP/", "KM01-", "8990001_")
  after = each(".jpg", "-R", " K", " mAh", " promo", " XL", "_5", " (2)", "_2041", "/KM2 back")
  (opening, closing) = each(("DSC", ""), ("dsc_", ""), ("DSC (", ")"), ("WA-Image ", ""))
  counters: List<Text> = [
    "0000", "1000", "1001", "1200", "2024", "2025", "2041", "3000", "4000", "5000", "7001",
  ] + ["8990001", "8990003", "２０４１", "9".repeat(30)]
  without = lists_with_camera_words("ignore").reading_of("{before}{opening} {closing}{after}")
  counting = lists_with_camera_words("counter")
  for number in counters {
    expect counting.reading_of("{before}{opening}{number}{closing}{after}") == without
  }
}

test "any other number is read as it is after an ignored word" {
  number = each("2", "999", "1200", "2024", "2041", "3000", "8990001", "8990003")
  var ends: List<Text> = [
    "dsc/{number}",
    "{number} dsc",
    "dsc 1 {number}",
    "img {number}",
    "image {number}",
  ] + ["dsc (1) {number}", "dsc back {number}", "wa/image {number}"]
  if number.size < 4 {
    ends.append(["dsc{number}", "dsc ({number})", "wa image {number}"])
  }

  before = each("", "KM2 ", "LAMP/", "KM01 ")
  (counting, ignoring) = (lists_with_camera_words("counter"), lists_with_camera_words("ignore"))
  for end in ends {
    expect counting.reading_of("{before}{end}") == ignoring.reading_of("{before}{end}")
  }
}
