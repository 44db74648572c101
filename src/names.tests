import random
import ./gallery { Subject }
import ./lists { Lists, catalog_of }
import ./words

const synonym_list = """
  color,red,merah
  color,pink,merah muda
  color,blue,biru
  color,white,putih
  size,M,medium
  view,main,depan
  view,back,belakang
  view,detail 2
  ignore,img,latar putih,9
  color,gold,701
  size,L,38
  """

const usual_catalog = catalog_of([
  "KM2-MERAH,KM2,Red,XL",
  "8990001,KM2,Pink,2XL",
  "8990002,KM2,Dark Olive,M",
  "KM2-3,KM2-3,,",
  "SHOE-A,1001,Green,42",
  "42,42,,",
  "OLIVE-A,Olive,Olive,",
  "LIP-A,LP1,2,XL",
  "LIP-B,LP1,Medium,2XL",
  "SP1-40,SP1,Black,40",
  "SP1-41,SP1,Black,41",
  "BABY-A,BB,Red,2",
  "SANDAL-A,SD,Red,EU 40",
  "ROBE-A,RB,Red,L",
  "RING-A,RG,Gold,",
  "KM01-1,KM01,Red,",
  "KM01-2,KM01,Blue,",
  "TS(1),TS,Red,",
  "TS(2),TS,Blue,",
  "JK-1-M,JK,Red,M",
  "JK-2-M,JK,Blue,M",
])

fn lists_with(shop: Str = usual_catalog, more_synonyms: Str = "") -> Lists {
  Lists(shop, "{synonym_list}\n{more_synonyms}")
}

// Returns "product|color|size|slot", or why the name is unclear.
fn summary_of(path: Str, shop: Str = usual_catalog, more_synonyms: Str = "") -> Text {
  lists = lists_with(shop, more_synonyms)
  subject = lists.reading_of(path).subject() catch e { return e.explain(lists.synonyms) }
  "{subject.product}|{subject.color else ""}|{subject.size else ""}|{subject.slot()}"
}

fn is_read_or_set_aside(path: Str, shop: Str, meant: Str, more_synonyms: Str = "") -> Bool {
  answer = summary_of(path, shop, more_synonyms)
  answer.starts_with(meant) or not answer.contains("|")
}

test "language, case, order, separators and folders make no difference" {
  path = each(
    "KM2-red-back.jpg",
    "Belakang_MERAH km-2.JPG.jpeg",
    "km2red.belakang",
    "KM2/merah/KM2 back2.png",
    "IMG_2041 KM2 red merah back (1).webp",
  )
  expect summary_of(path) == "KM2|red||1"
}

test "the longest phrase wins" {
  expect summary_of("KM2 merah muda.jpg") == "KM2|pink||0"
  expect summary_of("KM2 latar putih.jpg") == "KM2|||0"
  expect summary_of("KM2 2XL.jpg") == "KM2||2 xl|0"
  expect summary_of("KM2-3.jpg") == "KM2-3|||0"
}

test "a product's code doesn't run into what follows it" {
  expect summary_of("KM2-XL.jpg") == "KM2||xl|0"
  expect summary_of(each("KM2 (3).jpg", "KM2/3.jpg")) == "KM2|||0"
  expect summary_of(each("KM20.jpg", "merah.jpg", "")) == "names no product in the catalog"
}

test "a SKU names its color and size" {
  expect summary_of("8990001 back.jpg") == "KM2|pink|2 xl|1"
  expect summary_of("KM2/KM2-MERAH.jpg") == "KM2|red|xl|0"
  expect summary_of("8990001 biru.jpg") == "names both the color pink and the color blue"
}

test "a product's code that's a SKU too names that color, unless the name says otherwise" {
  shop = catalog_of(["k-1,K1,Red,M", "K1-B,K1,Blue,XL", "K1-ANY,K1,,", "K1-BIG,K1,,XL"])
  expect summary_of(each("K1", "K1/K1 (2)"), shop) == "K1|red||0"
  expect summary_of("K1 XL back", shop) == "K1|red|xl|1"
  expect summary_of("biru/K1", shop) == "K1|blue||0"
  expect summary_of("K1/K1-B", shop) == "K1|blue|xl|0"
  expect summary_of(each("K1-ANY", "K1/K1-ANY", "K1-ANY/K1"), shop) == "K1|||0"
  expect summary_of("K1/K1-BIG", shop) == "K1||xl|0"
}

test "that code names no color if the product has just one, or the variant has none" {
  expect summary_of("K1", catalog_of(["K1,K1,Red,M", "A,K1,{each("Merah", "")},XL"])) == "K1|||0"
  expect summary_of("K1", catalog_of(["K1,K1,,M", "A,K1,Red,M", "B,K1,Blue,M"])) == "K1|||0"
}

test "that code's color doesn't settle the start of another SKU" {
  expect summary_of("K-M", catalog_of(["K,K,Biru,M", "K-M-XL,K,Merah,XL"]))
    == "looks like a code that isn't in the catalog: k m"
}

test "a color counts even if the product doesn't come in it" {
  expect summary_of("KM2 green.jpg") == "KM2|green||0"
  expect summary_of("KM2 biru.jpg") == "KM2|blue||0"
}

test "a word with two meanings is read for its product" {
  expect summary_of("KM2 medium.jpg") == "KM2||m|0"
  expect summary_of("LP1 medium.jpg") == "LP1|medium||0"
  expect summary_of("1001-42.jpg") == "1001||42|0"
  expect summary_of("olive olive.jpg") == "OLIVE|olive||0"
  expect summary_of("KM2 dark olive.jpg") == "KM2|dark olive||0"
}

test "a number counts shots only if it can't be a color or a size" {
  expect summary_of("KM2 2.jpg", catalog_of(["A,KM2,Red,2XL", "B,LP1,2,2"])) == "KM2|||0"
  expect summary_of(each("LP1 2.jpg", "LP1 (2).jpg")) == "LP1|2||0"
  expect summary_of("LP1 7.jpg") == "not in the synonym list: 7"
  expect summary_of("KM2 5XL.jpg") == "not in the synonym list: 5 xl"
}

test "a number that could be a size which the product lacks isn't skipped" {
  number = each("43", "39", "041", "10", "410")
  expect summary_of(each("SP1 black {number}.jpg", "SP1/{number}/back.jpg", "SP1 ({number}).jpg"))
    == "not in the synonym list: {number}"
  expect summary_of("BB 3.jpg") == "not in the synonym list: 3"
  expect summary_of("SD 40.jpg") == "not in the synonym list: 40"
}

test "a number far from a product's sizes still counts shots" {
  name = each("SP1 black 1", "SP1 black (8)", "IMG_2041 SP1 black", "SP1 black {"9".repeat(30)}")
  expect summary_of(name) == "SP1|black||0"
  expect summary_of(each("SP1 black 41 (2).jpg", "SP1/black/41/2.jpg")) == "SP1|black|41|0"
}

test "a fraction isn't dropped from a size" {
  name = each("SP1 black 41.5.jpg", "SP1 black 41,5.jpg", "SP1_black_41_5.jpg", "SP1-41.5.jpg")
  expect summary_of(name) == "not in the synonym list: 41 5"
}

test "a fraction isn't dropped because it's a color or a size too" {
  expect summary_of("RG 5.5.jpg", catalog_of(["{each("A", "RG-5")},RG,Red,5"]))
    == "not in the synonym list: 5 5"
  expect summary_of("HD 7.7.jpg", catalog_of(["A,HD,7,"])) == "not in the synonym list: 7 7"
  expect summary_of("SP 41.5.jpg", catalog_of(["A,SP,5,41"])) == "not in the synonym list: 41 5"
}

test "a number after a product's code, or after a color, needn't be a fraction" {
  shop = catalog_of(["A,HD7,7,5", "B,HD7,7,41"])
  expect summary_of("HD7 7.jpg", shop) == "HD7|7||0"
  expect summary_of("HD7 7 5.jpg", shop) == "HD7|7|5|0"
  expect summary_of("HD7 41 7.jpg", shop) == "HD7|7|41|0"
}

test "a number with a fraction is read whole if it's listed, and otherwise set aside" {
  is_color = each(true, false)
  listed: List<Text> = ["1", "2", "3", "4", "5", "6", "7", "8", "4.4", "6.5"]
  shop = catalog_of(listed.map(own => if is_color { "V{own},K,{own}," } else { "V{own},K,,{own}" }))
  (whole, fraction) = (each(1..9), each(1..9))
  answer = summary_of("K {whole}.{fraction}.jpg", shop)
  if listed.has("{whole}.{fraction}") {
    expect answer == if is_color { "K|{whole} {fraction}||0" } else { "K||{whole} {fraction}|0" }
  } else {
    expect not answer.contains("|")
  }
}

test "an ignored number isn't dropped from a size" {
  expect summary_of(each("BB 9.jpg", "BB (9).jpg")) == "BB|||0"
  expect summary_of("SP1 black 41.9.jpg") == "not in the synonym list: 41 9"
  expect summary_of("KM2 9XL.jpg") == "not in the synonym list: 9 xl"
}

test "the synonym list can give a product numbered colors and sizes" {
  expect summary_of("RG 701.jpg") == "RG|gold||0"
  expect summary_of("RG 702.jpg") == "not in the synonym list: 702"
  expect summary_of("RB 38.jpg") == "RB||l|0"
  expect summary_of("RB 40.jpg") == "not in the synonym list: 40"
}

test "a shade's number isn't skipped if the catalog has it in full-width digits" {
  expect summary_of("LP1 02.jpg", catalog_of(["LP1-N,LP1,０１ Nude,", "LP1-R,LP1,０２ Rose,"]))
    == "not in the synonym list: 02"
}

test "wherever and however a shade is numbered, no number passes for a shot of its product" {
  (before, after) = each(("", ""), ("shade ", ""), ("", " matte"), ("No.", ""), ("R", "x"))
  shade = "{before}{each("02", "2", "120", "０２", "②")}{after}"

  // The catalog's color, and the synonym list's row for it.
  (color, row) = each(
    (shade, ""),
    (shade, "color,rose,{shade}"),
    ("Rose", "color,rose,{shade}"),
    ("Rose", "color,{shade},rose"),
    ("Mawar", "color,rose,mawar\ncolor,rose,{shade}"),
  )
  shop = catalog_of(["A,LP1,Nude,", "B,LP1,{color},", "C,K1,Nude,"])
  rose = summary_of("B", shop, row)
  for number in ["02", "2", "120", "03"] {
    for name in ["LP1 {number}", "{number}/LP1", "LP1 ({number})"] {
      answer = summary_of(name, shop, row)
      expect answer == rose or answer == "not in the synonym list: {number}"
    }
  }

  // Another product still counts shots, and the list can say that a number means something else.
  expect summary_of("K1 03", shop, row) == "K1|||0"
  expect summary_of("LP1 03", shop, "{row}\nignore,03") == "LP1|||0"
  expect summary_of("LP1 03", shop, "{row}\nview,back,03") == "LP1|||1"
}

test "a number that could make a SKU isn't skipped" {
  unlisted = "looks like a code that isn't in the catalog:"
  expect summary_of(each("KM01-3.jpg", "KM01 3 back.jpg", "KM01/KM01_3 (2).jpg"))
    == "{unlisted} km 01 3"
  expect summary_of("KM01-9.jpg") == "{unlisted} km 01 9"
  expect summary_of("KM01/1.jpg") == "{unlisted} km 01 / 1"
  expect summary_of("JK-1.jpg") == "{unlisted} jk 1"
  expect summary_of("KM2 8990003.jpg") == "{unlisted} 8990003"
}

test "a letter that stands for a color in a SKU isn't taken for a size" {
  shop = catalog_of(["K-M-XL,K,Merah,XL", "K-B-M,K,Biru,M"])
  expect summary_of(each("K-M.jpg", "K-M-M.jpg"), shop)
    == "looks like a code that isn't in the catalog: k m"
  expect summary_of("M K.jpg", shop) == "K||m|0"
  expect summary_of("K M biru.jpg", shop) == "K|blue|m|0"
  expect summary_of("K-M.jpg", catalog_of(["K-M-B,K,Biru,{each("M", "Medium")}"])) == "K||m|0"
}

test "a + in a SKU is read as the word is, so a size that only starts that SKU is set aside" {
  plus = each("+", "-Plus")
  shop = catalog_of(["K-XL,K,,XL", "K-XL{plus},K,,XL{plus}"])
  expect summary_of("K/XL+", shop) == "K||xl plus|0"
  expect summary_of(each("K-XL", "XL/K"), shop) == "K||xl|0"
  expect summary_of("K/XL", shop) == "looks like a code that isn't in the catalog: k / xl"
}

test "however SKUs write a color, the start of one is read as that color or is set aside" {
  // Of the numbers, 40 is a size, 38 is a size's synonym, and 2 is a view and part of 2XL.
  tag = each("merah", "R", "M", "L", "back", "1", "40", "38", "2")
  size = each("XL", "2XL", "41")
  parts: List<Text> = each(
    ["K", tag, size],
    ["K", size, tag, "A"],
    ["S", tag, "K", size],
    [tag, "K", size],
    ["K", tag],
  )
  shop = catalog_of(["{parts.join("-")},K,Merah,{size}", "OTHER,K,Biru,M", "THIRD,K,Biru,40"])
  shortest = 1 + (parts.find(tag) else panic("the SKU has its tag"))
  separator = each("-", "/")
  for count in shortest..=parts.size {
    start = parts[..count].join(separator)
    for name in [start, "K/{start}"] {
      expect is_read_or_set_aside(name, shop, "K|red|", "view,side,2")
    }
  }
}

test "a number that spells a SKU's own size, or part of it, is shared across colors" {
  (in_sku, size) = each(("40", "40"), ("40", "EU 40"), ("40.5", "40.5"), ("40-Wide", "40W"))
  sku = each("K-{in_sku}-B", "K-{in_sku}-7", "{in_sku}-K-B")
  shop = catalog_of(["A,K,Merah,40", "{sku},K,Biru,{size}"])
  expect summary_of(each("K-40", "K/40", "40-K"), shop, "size,40,EU 40\nsize,40W,40 wide")
    == "K||40|0"
}

test "where a SKU runs on from its product's code, the letter is the code's, but not the number" {
  shop = catalog_of(["S01001,S01,Merah,S", "S01002,S01,Biru,S"])
  expect summary_of("S01 S", shop) == "S01||s|0"
  expect summary_of("S01/S01003", shop) == "looks like a code that isn't in the catalog: s 01003"
}

test "a number can be a SKU's size for one doubt, and not for the other" {
  twice = catalog_of(["K1-2-2XL,K1,Biru,2XL", "K1-R,K1,Merah,2XL"])
  expect summary_of("K1-3", twice) == "K1|||0"
  expect summary_of("K1-2", twice, "view,back,2")
    == "looks like a code that isn't in the catalog: k 1 2"

  // The synonym list has 38 for L.
  by_synonym = catalog_of(["K-38-R,K,Merah,L", "K-38-B,K,Biru,L"])
  expect summary_of("K-2", by_synonym) == "looks like a code that isn't in the catalog: k 2"
  expect summary_of("K-38", by_synonym) == "K||l|0"
}

test "a number in brackets starts a SKU only if the catalog writes it so" {
  view = "view,back,2"
  expect summary_of("K (2)", catalog_of(["{each("K-2-M", "2-K-M")},K,Biru,M"]), view) == "K|||1"
  expect summary_of("K (2)", catalog_of(["K(2)M,K,Biru,M"]), view)
    == "looks like a code that isn't in the catalog: k 2"
  expect summary_of("(2) K", catalog_of(["(2)K-M,K,Biru,M"]), view)
    == "looks like a code that isn't in the catalog: 2"
}

test "a product's sizes and views are read the same, whatever its code starts with" {
  (word, rest) = (each("S", "M", "XL", "back", "40"), each("-01", "-Kaos", "-L-5"))
  skus: List<Text> = each(
    ["@-R-S", "@-R-M", "@-B-XL", "@-B-40"],
    ["@-R-S", "@-R-M", "@-M-XL", "@-M-40"],
    ["R-@-S", "R-@-M", "M-@-XL", "M-@-40"],
    ["@001", "@002", "@003", "@004"],
  )
  variants: List<Text> = ["Red,S", "Red,M", "Blue,XL", "Blue,40"]
  var rows = List<Text>()
  for at, sku in skus { rows.push("{sku},@,{variants[at]}") }
  name = each("@ {word}", "@/{word}", "{word}/@", "@ depan/{word}")
  answers = ["{word}{rest}", "T{rest}"].map(code => {
    summary_of(name.replace("@", code), catalog_of(rows).replace("@", code))
      .replace(code.upper_ascii(), "@")
      .replace(words.split(code).join(" "), "@")
  })

  expect answers[0] == answers[1]
}

test "an unlisted product isn't taken for a shot of a listed one" {
  expect summary_of("KM2-4 merah.jpg") == "looks like a code that isn't in the catalog: km 2 4"
  expect summary_of("K M 2.jpg", catalog_of(["A,K,Red,M", "B,M100,Red,M"])) == "K||m|0"
}

test "in a numbered family of products, a photo goes to its own product or to none" {
  base = each("KM2", "GAMIS", "1001")
  (opening, closing) = each(("-", ""), (" 0", ""), (" (", ")"), (" 2-", ""))
  family = [3, 4, 9, 15].map(number => "{base}{opening}{number}{closing}")
  shop = catalog_of(["A,{base},Red,", "B,{family[0]},Red,"])
  code = each(family)
  name = each("{code} merah", "merah/{code}")
  expect is_read_or_set_aside(name, shop, "{code}|")
  expect summary_of("{base} merah 2", shop) == "{base}|red||0"
}

test "the end of a SKU isn't taken for the start of its product's others" {
  expect summary_of("M01-R-M_1.jpg", catalog_of(["M01-R-M,Kemeja,Red,M"])) == "KEMEJA|red|m|0"
}

test "a product that starts like the end of a code doesn't change how that code's photos are read" {
  (sku, product) = each(
    ("KM01-R-M", "KM01"),
    ("KM01-B", "KM01"),
    ("KM01-R-7", "KM01"),
    ("R-KM01", "KM01"),
    ("M01-R-M", "Kemeja"),
    ("HIJAB-A", "HIJAB-A"),
    ("V", "HIJAB-A"),
  )
  code = if sku == "V" { product } else { Text(sku) }
  parts = words.split(code)
  rows: List<Text> = ["{sku},{product},Red,M"]
  meant = summary_of(code, catalog_of(rows))
  expect meant.contains("|")
  number = each("200", "12", "(12)")
  for from in 1..parts.size {
    shop = catalog_of(rows + ["OTHER,{parts[from..].join("-")}-{number},Blue,"])
    for folder in ["", "{product}/"] {
      for shot in ["_1", " 2", "-12", " (1)", "/1", "_1 (2)"] {
        expect summary_of("{folder}{code}{shot}.jpg", shop) == meant
      }
    }
  }
}

test "whatever other products there are, an unlisted one of a family is set aside" {
  (base, other) = (each("KM2", "KM2-M"), each("M200", "2-5", "2-M-5", "KM20"))
  shop = catalog_of(["{each("A", base)},{base},Red,", "B,{base}-3,Red,", "C,{other},Red,"])
  expect summary_of("{each("", "{base}/", "{base} ")}{base}-4", shop)
    == "looks like a code that isn't in the catalog: {words.split(base).join(" ")} 4"
}

test "a number is still set aside if it may make a SKU that overlaps the code before it" {
  unlisted = "looks like a code that isn't in the catalog:"
  expect summary_of("K1 R-2", catalog_of(["K1-R,K1,Red,", "R-2,K1,Blue,"])) == "{unlisted} r 2"
  expect summary_of("Gamis Rose 2", catalog_of([
    "ROSE-1,Gamis Rose,Red,",
    "ROSE-2,Gamis Rose,Blue,",
  ])) == "{unlisted} rose 2"
}

test "a number that can't make a SKU still counts shots" {
  expect summary_of(each("KM01-1 2.jpg", "KM01 merah 2.jpg", "3 KM01-1 (2).jpg")) == "KM01|red||0"
  expect summary_of("SP1 2.jpg") == "SP1|||0"
}

test "a number in brackets is part of a code only if the catalog writes it so" {
  expect summary_of(each("TS (2).jpg", "TS-2.jpg", "TS(2) (1).jpg")) == "TS|blue||0"
  expect summary_of("TS (3).jpg") == "looks like a code that isn't in the catalog: ts 3"
  expect summary_of(each("KM01 (2).jpg", "KM01 (1) (2).jpg", "KM01(2)/(1).jpg")) == "KM01|||0"
  expect summary_of(each("KM01 (2) belakang.jpg", "KM01 (3)/belakang.jpg")) == "KM01|||1"
  expect summary_of("KM2 (3) back.jpg") == "KM2|||1"
  expect summary_of("KM01 (merah) ((2).jpg") == "KM01|red||0"
}

test "square brackets don't number a copy" { expect summary_of("KM01 [2].jpg") == "KM01|blue||0" }

test "an unlisted barcode in brackets isn't taken for a copy's number" {
  expect summary_of("KM2 (8990003).jpg") == "looks like a code that isn't in the catalog: 8990003"
  expect summary_of("KM2 (8990001).jpg") == "KM2|pink|2 xl|0"
}

test "a copy's number isn't taken for a whole code" {
  shop = catalog_of(["1,KM01,Red,", "2,KM01,Blue,"])
  expect summary_of(each("KM01 (2) belakang.jpg", "img (2).jpg"), shop)
    == "(2) may be a code, or the number of a copy"
  expect summary_of(each("2.jpg", "2 (3).jpg", "2 (2).jpg"), shop) == "KM01|blue||0"
}

test "whatever the SKUs are, a copy's number never chooses one" {
  (prefix, suffix) = each(("", ""), ("KM01-", ""), ("", "-KM01"), ("899000", ""))
  shop = catalog_of(["{prefix}2{suffix},KM01,Red,", "{prefix}12{suffix},KM01,Blue,"])
  number = each(1..14)
  name = each("KM01 ({number}) back", "({number}) KM01 back", "KM01/back ({number})")
  expect is_read_or_set_aside(name, shop, "KM01|||1")
}

test "brackets make no difference to a SKU of three digits or more, listed or not" {
  first = each(101, 1001, 8990001, 8991234567890)
  shop = catalog_of(["{first},KM01,Red,", "{first + 1},KM01,Blue,"])
  sku = first + each(0..4)
  expect summary_of("KM01 ({sku})", shop) == summary_of("KM01 {sku}", shop)
}

test "a number that's part of a size, or of what's before it, isn't guessed at" {
  expect summary_of(each("LP1-2-XL.jpg", "KM2 detail 2 XL.jpg", "KM01 2XL.jpg"))
    == "names both the size 2 xl and the size xl"
  expect summary_of("KM2 detail 2 2XL.jpg") == "KM2||2 xl|2"
  expect summary_of("LP1 2/XL.jpg") == "LP1|2|xl|0"
}

test "a code doesn't take a word from a color or a size unnoticed" {
  expect summary_of("rose gold/Rose depan.jpg", catalog_of(["A,Rose,Gold,", "B,Rose,Rose Gold,"]))
    == "names both the color rose gold and the color gold"
  expect summary_of("medium blue K1.jpg", catalog_of(["BLUE-K1,K1,Blue,M", "B,K1,Medium Blue,M"]))
    == "names both the color blue and the color medium blue"
  expect summary_of("KM2 3XL merah.jpg", catalog_of(["A,KM2,Red,3XL", "B,KM2-3,Red,XL"]))
    == "names both the size 3 xl and the size xl"
}

test "a number isn't read twice in a shop that has no XL" {
  expect summary_of("K detail 2 XL.jpg", catalog_of(["A,K,Red,2XL"]))
    == "not in the synonym list: xl"
  expect summary_of("K-2-XL.jpg", catalog_of(["A,K,2,2XL"])) == "not in the synonym list: xl"
}

fn orders_of(parts: [Text]) -> List<List<Text>> {
  if parts.is_empty() { return [[]] }
  var orders = List<List<Text>>()
  for rest in orders_of(parts[1..]) {
    for at in 0..=rest.size { orders.push(rest[..at] + [parts[0]] + rest[at..]) }
  }

  orders
}

test "where codes, colors, sizes and views share words, a name is read as meant or set aside" {
  products: List<Text> = ["ROSE", "DENIM", "GAMIS", "GAMIS ROSE", "KM2", "KM2-3"]
  colors: List<Text> = ["gold", "rose gold", "blue", "blue denim"]
  sizes: List<Text> = each(["XL", "2XL", "3XL"], ["2XL", "3XL"])
  var rows = List<Text>()
  for product in products {
    for color in colors {
      for size in sizes { rows.push("V{rows.size},{product},{color},{size}") }
    }
  }

  lists = lists_with(catalog_of(rows))
  (product, color, size) = (each(products), each(colors), each("xl", "2 xl", "3 xl"))
  meant = Subject { product, color, size, view: 2 }
  parts: List<Text> = [product, color, size, "detail 2"]
  for order in orders_of(parts) {
    for separator in [" ", "/"] {
      subject = lists.reading_of(order.join(separator)).subject() catch _ { continue }
      expect subject == meant
    }
  }

  // Folders keep the parts apart, so there's always a way to name a variant.
  if lists.catalog.sizes.has(size) { expect lists.reading_of(parts.join("/")).subject() == meant }
}

test "an unknown or contradictory name isn't guessed at" {
  expect summary_of("KM2 marun tua depan.jpg") == "not in the synonym list: marun, tua"
  expect summary_of("KM2 red biru.jpg") == "names both the color red and the color blue"
  expect summary_of("KM2 M XL.jpg") == "names both the size m and the size xl"
  expect summary_of("KM2 depan back.jpg") == "names both the view main and the view back"
  expect summary_of("KM2 LP1.jpg") == "names both KM2 and LP1"
}

table Word    | text: Str {
  product     | "KM2"
  sku         | "8990001"
  other       | "Olive"
  red         | "merah"
  light       | "muda"
  size        | "XL"
  number      | "2"
  copy_number | "(3)"
  view        | "back"
  ignored     | "img"
  folder      | "/"
  extension   | ".jpg"
}

test "whatever surrounds biru, the photo is blue or isn't used" (before: Word?, after: [Word?; 3]) {
  rest = after.filter_map(word => word?.text).join(" ")
  answer = summary_of("{before?.text else "KM2"} biru {rest}")
  expect answer.contains("|blue|") or not answer.contains("|")
}

test "whatever surrounds biru, blue is found, with or without a product" (around: [Word?; 3]) {
  name = "{around[0]?.text else ""} biru {around[1..].filter_map(word => word?.text).join(" ")}"
  expect lists_with().reading_of(name).meanings.has(:color("blue"))
}

test "a very long name is read in good time" {
  set_time_limit(20s)
  expect summary_of("KM2/{each("KM2 ", "1 ", "merah ", "KM2-MERAH ").repeat(1000)}")
    .starts_with("KM2|")
}

test "any text can be a name" (name: Text) { expect not summary_of("KM2 {name}").is_empty() }

// Long numbers are codes, colors, sizes and views here, or parts of them.
const numbered_catalog = catalog_of([
  "2041-R,2041,Red,XL",
  "8990001,KM2,Red,XL",
  "8990002,KM2,Blue,2XL",
  "KM2-1000,KM2-1000,,",
  "LAMP-A,LAMP,3000,1200",
  "LAMP-B,LAMP,4000 K,5000 mAh",
  "KM01,KM01,Red,M",
  "KM01-1001,KM01,Blue,M",
])

// Lists the camera's words in a row of this kind, which is counter or ignore.
fn lists_with_camera_words(kind: Str) -> Lists {
  lists_with(numbered_catalog, "view,2024\nview,2025 promo\ncolor,gold,7001\n{kind},dsc,wa image")
}

test "whatever a camera's counter is, a name says what it would without one" {
  before = each("", "KM2 ", "KM2/merah/", "2041 ", "LAMP 1200 ", "LAMP/", "KM01-", "8990001_")
  after = each(".jpg", "-R", " K", " mAh", " promo", " XL", "_5", " (2)", "_2041", "/KM2 back")
  (opening, closing) = each(("DSC", ""), ("dsc_", ""), ("DSC (", ")"), ("WA-Image ", ""))
  counters: List<Text> = [
    "0000", "1000", "1001", "1200", "2024", "2025", "2041", "3000", "4000", "5000", "7001",
  ] + ["8990001", "8990003", "２０４１", "9".repeat(30)]
  without = lists_with_camera_words("ignore").reading_of("{before}{opening} {closing}{after}")
  counting = lists_with_camera_words("counter")
  for number in counters {
    expect counting.reading_of("{before}{opening}{number}{closing}{after}") == without
  }
}

test "any other number is read as it is after an ignored word" {
  number = each("2", "999", "1200", "2024", "2041", "3000", "8990001", "8990003")
  var ends: List<Text> = [
    "dsc/{number}",
    "{number} dsc",
    "dsc 1 {number}",
    "img {number}",
    "image {number}",
  ] + ["dsc (1) {number}", "dsc back {number}", "wa/image {number}"]
  if number.size < 4 {
    ends.append(["dsc{number}", "dsc ({number})", "wa image {number}"])
  }

  before = each("", "KM2 ", "LAMP/", "KM01 ")
  (counting, ignoring) = (lists_with_camera_words("counter"), lists_with_camera_words("ignore"))
  for end in ends {
    expect counting.reading_of("{before}{end}") == ignoring.reading_of("{before}{end}")
  }
}

test "a counter sets a name aside only where it could be all that tells two colors apart" {
  shop = catalog_of([
    "K-DSC-1001,K,Red,", "K-B,K,Blue,", "T-DSC-1001,T,Red,", "S-DSC-1,S,Red,", "S-B,S,Blue,",
  ])
  (number, row) = (each("1001", "5555"), "counter,dsc")
  expect summary_of("K-DSC-{number}", shop, row)
    == "the number after k dsc may give a color, or be a camera's counter"
  expect summary_of("K-DSC-{number} merah", shop, row) == "K|red||0"
  expect summary_of("DSC-{number} K", shop, row) == "K|||0"
  expect summary_of("T-DSC-{number}", shop, row) == "T|||0"
  expect summary_of("S-DSC-{number}", shop, row) == "S|||0"
}

// The rest of this file draws what a seller means, writes it as a name, and reads that back.

type SkuStyle = counted | barcode | spelled

table Shade | word: Str    | color: Str | is_stocked: Bool {
  red       | "merah"      | "red"      | true
  pink      | "merah muda" | "pink"     | true
  blue      | "blue"       | "blue"     | false
}

table Fit   | word: Str | size: Str | is_shoe: Bool | is_stocked: Bool {
  xl        | "XL"      | "xl"      | false         | true
  double_xl | "2XL"     | "2 xl"    | false         | true
  five_xl   | "5XL"     | "5 xl"    | false         | false
  forty     | "40"      | "40"      | true          | true
  half_up   | "40.5"    | "40 5"    | true          | true
  forty_one | "41"      | "41"      | true          | true
  half_more | "41.5"    | "41 5"    | true          | false
  forty_two | "42"      | "42"      | true          | false
}

table View | word: Str  | slot: Int {
  main     | "depan"    | 0
  back     | "belakang" | 1
  detail   | "detail 2" | 2
}

table Noise   | word: Str     | is_number: Bool {
  background  | "latar putih" | false
  copy_number | "(2)"         | false
  shot        | "3"           | true  // No variant in stock has the SKU KM01-3.
  camera      | "IMG_2041"    | true
}

table Separator | text: Str {
  space         | " "
  dash          | "-"
  dot           | "."
  folder        | "/"
}

data Naming {
  style: SkuStyle,
  shade: Shade?,
  fit: Fit?,
  view: View?,
  noise: Noise?,
  uses_sku: Bool,
  separator: Separator,
  seed: u32,
}

fn Naming.fits(self) -> List<Fit> {
  Fit.all.filter(fit => fit.is_shoe == (@fit?.is_shoe == true))
}

// Variants that aren't stocked have SKUs too, but aren't in the catalog.
fn Naming.sku(self, shade: Shade, fit: Fit) -> Text {
  number = 1 + Int(shade) + Shade.all.size * (@fits().find(fit) else panic("the fit is listed"))
  match @style {
    :counted => "KM01-{number}"
    :barcode => "{8990000 + number}"
    :spelled => "KM01-{shade.word}-{fit.word}"
  }
}

fn Naming.catalog(self) -> Text {
  var rows = List<Text>()
  for shade in Shade.all.filter(shade => shade.is_stocked) {
    for fit in @fits().filter(fit => fit.is_stocked) {
      rows.push("{@sku(shade, fit)},KM01,{shade.color},{fit.word}")
    }
  }

  catalog_of(rows)
}

fn Naming.path(self, order: Int) -> Text {
  var parts: List<Text> = if @uses_sku and @shade is some(shade) and @fit is some(fit) {
    ["KM01", @sku(shade, fit)]
  } else {
    ["KM01", @shade?.word else "", @fit?.word else ""]
  }

  parts.append([@view?.word else "", @noise?.word else ""])
  parts.retain(part => not part.is_empty())
  var rng = random.new(u64(order))
  rng.shuffle(edit parts)
  "{parts.join(@separator.text)}.jpg"
}

fn check_round_trip(naming: Naming, path: Str) {
  found = lists_with(naming.catalog()).reading_of(path)
  subject = found.subject() catch _ {
    // A name may be set aside only if it has something unlisted, or a number that reads two ways.
    expect naming.shade?.is_stocked == false and naming.uses_sku
      or naming.fit?.is_stocked == false
      or naming.noise?.is_number == true
      or (naming.fit == :xl and naming.view == :detail)
      or (naming.fit == :double_xl and naming.style == :counted)
    return
  }

  expect subject.product == "KM01"
  expect subject.color == naming.shade?.color
  expect subject.size == naming.fit?.size
  expect subject.view == naming.view?.slot
}

test "a name is read as the seller meant it, or else is set aside" (naming: Naming) {
  // Most mistakes need two particular parts side by side, so each draw tries several orders.
  for order in 0..12 {
    check_round_trip(naming, naming.path(Int(naming.seed) + order))
  }
}
