import ./lists { catalog_of }
import ./names { is_read_or_set_aside, summary_of }

// An unlisted SKU.

test "a number that could make a SKU isn't skipped" {
  unlisted = "looks like a code that isn't in the catalog:"
  expect summary_of(each("KM01-3.jpg", "KM01 3 back.jpg", "KM01/KM01_3 (2).jpg"))
    == "{unlisted} km 01 3"
  expect summary_of("KM01-9.jpg") == "{unlisted} km 01 9"
  expect summary_of("KM01/1.jpg") == "{unlisted} km 01 / 1"
  expect summary_of("JK-1.jpg") == "{unlisted} jk 1"
  expect summary_of("KM2 8990003.jpg") == "{unlisted} 8990003"
}

test "a number that can't make a SKU still counts shots" {
  expect summary_of(each("KM01-1 2.jpg", "KM01 merah 2.jpg", "3 KM01-1 (2).jpg")) == "KM01|red||0"
  expect summary_of("SP1 2.jpg") == "SP1|||0"
}

test "an unlisted barcode in brackets isn't taken for a copy's number" {
  expect summary_of("KM2 (8990003).jpg") == "looks like a code that isn't in the catalog: 8990003"
  expect summary_of("KM2 (8990001).jpg") == "KM2|pink|2 xl|0"
}

test "brackets make no difference to a SKU of three digits or more, listed or not" {
  first = each(101, 1001, 8990001, 8991234567890)
  shop = catalog_of(["{first},KM01,Red,", "{first + 1},KM01,Blue,"])
  sku = first + each(0..4)
  expect summary_of("KM01 ({sku})", shop) == summary_of("KM01 {sku}", shop)
}

test "the end of a SKU isn't taken for the start of its product's others" {
  expect summary_of("M01-R-M_1.jpg", catalog_of(["M01-R-M,Kemeja,Red,M"])) == "KEMEJA|red|m|0"
}

test "a number is still set aside if it may make a SKU that overlaps the code before it" {
  unlisted = "looks like a code that isn't in the catalog:"
  expect summary_of("K1 R-2", catalog_of(["K1-R,K1,Red,", "R-2,K1,Blue,"])) == "{unlisted} r 2"
  expect summary_of("Gamis Rose 2", catalog_of([
    "ROSE-1,Gamis Rose,Red,",
    "ROSE-2,Gamis Rose,Blue,",
  ])) == "{unlisted} rose 2"
}

// An unlisted product.

test "an unlisted product isn't taken for a shot of a listed one" {
  expect summary_of("KM2-4 merah.jpg") == "looks like a code that isn't in the catalog: km 2 4"
  expect summary_of("K M 2.jpg", catalog_of(["A,K,Red,M", "B,M100,Red,M"])) == "K||m|0"
}

test "in a numbered family of products, a photo goes to its own product or to none" {
  base = each("KM2", "GAMIS", "1001")
  (opening, closing) = each(("-", ""), (" 0", ""), (" (", ")"), (" 2-", ""))
  family = [3, 4, 9, 15].map(number => "{base}{opening}{number}{closing}")
  shop = catalog_of(["A,{base},Red,", "B,{family[0]},Red,"])
  code = each(family)
  name = each("{code} merah", "merah/{code}")
  expect is_read_or_set_aside(name, shop, "{code}|")
  expect summary_of("{base} merah 2", shop) == "{base}|red||0"
}

test "whatever other products there are, an unlisted one of a family is set aside" {
  (base, other) = (each("KM2", "KM2-M"), each("M200", "2-5", "2-M-5", "KM20"))
  shop = catalog_of(["{each("A", base)},{base},Red,", "B,{base}-3,Red,", "C,{other},Red,"])
  expect summary_of("{each("", "{base}/", "{base} ")}{base}-4", shop)
    == "looks like a code that isn't in the catalog: {words.split(base).join(" ")} 4"
}

test "a product that starts like the end of a code doesn't change how that code's photos are read" {
  (sku, product) = each(
    ("KM01-R-M", "KM01"),
    ("KM01-B", "KM01"),
    ("KM01-R-7", "KM01"),
    ("R-KM01", "KM01"),
    ("M01-R-M", "Kemeja"),
    ("HIJAB-A", "HIJAB-A"),
    ("V", "HIJAB-A"),
  )
  code = if sku == "V" { product } else { Text(sku) }
  parts = words.split(code)
  rows: List<Text> = ["{sku},{product},Red,M"]
  meant = summary_of(code, catalog_of(rows))
  expect meant.contains("|")
  number = each("200", "12", "(12)")
  for from in 1..parts.size {
    shop = catalog_of(rows + ["OTHER,{parts[from..].join("-")}-{number},Blue,"])
    for folder in ["", "{product}/"] {
      for shot in ["_1", " 2", "-12", " (1)", "/1", "_1 (2)"] {
        expect summary_of("{folder}{code}{shot}.jpg", shop) == meant
      }
    }
  }
}

// A SKU that's cut short.

test "a letter that stands for a color in a SKU isn't taken for a size" {
  shop = catalog_of(["K-M-XL,K,Merah,XL", "K-B-M,K,Biru,M"])
  expect summary_of(each("K-M.jpg", "K-M-M.jpg"), shop)
    == "looks like a code that isn't in the catalog: k m"
  expect summary_of("M K.jpg", shop) == "K||m|0"
  expect summary_of("K M biru.jpg", shop) == "K|blue|m|0"
  expect summary_of("K-M.jpg", catalog_of(["K-M-B,K,Biru,{each("M", "Medium")}"])) == "K||m|0"
}

test "that code's color doesn't settle the start of another SKU" {
  expect summary_of("K-M", catalog_of(["K,K,Biru,M", "K-M-XL,K,Merah,XL"]))
    == "looks like a code that isn't in the catalog: k m"
}

test "a + in a SKU is read as the word is, so a size that only starts that SKU is set aside" {
  plus = each("+", "-Plus")
  shop = catalog_of(["K-XL,K,,XL", "K-XL{plus},K,,XL{plus}"])
  expect summary_of("K/XL+", shop) == "K||xl plus|0"
  expect summary_of(each("K-XL", "XL/K"), shop) == "K||xl|0"
  expect summary_of("K/XL", shop) == "looks like a code that isn't in the catalog: k / xl"
}

test "however SKUs write a color, the start of one is read as that color or is set aside" {
  // Of the numbers, 40 is a size, 38 is a size's synonym, and 2 is a view and part of 2XL.
  tag = each("merah", "R", "M", "L", "back", "1", "40", "38", "2")
  size = each("XL", "2XL", "41")
  parts: List<Text> = each(
    ["K", tag, size],
    ["K", size, tag, "A"],
    ["S", tag, "K", size],
    [tag, "K", size],
    ["K", tag],
  )
  shop = catalog_of(["{parts.join("-")},K,Merah,{size}", "OTHER,K,Biru,M", "THIRD,K,Biru,40"])
  shortest = 1 + (parts.find(tag) else panic("the SKU has its tag"))
  separator = each("-", "/")
  for count in shortest..=parts.size {
    start = parts[..count].join(separator)
    for name in [start, "K/{start}"] {
      expect is_read_or_set_aside(name, shop, "K|red|", "view,side,2")
    }
  }
}

test "a number that spells a SKU's own size, or part of it, is shared across colors" {
  (in_sku, size) = each(("40", "40"), ("40", "EU 40"), ("40.5", "40.5"), ("40-Wide", "40W"))
  sku = each("K-{in_sku}-B", "K-{in_sku}-7", "{in_sku}-K-B")
  shop = catalog_of(["A,K,Merah,40", "{sku},K,Biru,{size}"])
  expect summary_of(each("K-40", "K/40", "40-K"), shop, "size,40,EU 40\nsize,40W,40 wide")
    == "K||40|0"
}

test "a number in brackets starts a SKU only if the catalog writes it so" {
  view = "view,back,2"
  expect summary_of("K (2)", catalog_of(["{each("K-2-M", "2-K-M")},K,Biru,M"]), view) == "K|||1"
  expect summary_of("K (2)", catalog_of(["K(2)M,K,Biru,M"]), view)
    == "looks like a code that isn't in the catalog: k 2"
  expect summary_of("(2) K", catalog_of(["(2)K-M,K,Biru,M"]), view)
    == "looks like a code that isn't in the catalog: 2"
}

test "a product's sizes and views are read the same, whatever its code starts with" {
  (word, rest) = (each("S", "M", "XL", "back", "40"), each("-01", "-Kaos", "-L-5"))
  skus: List<Text> = each(
    ["@-R-S", "@-R-M", "@-B-XL", "@-B-40"],
    ["@-R-S", "@-R-M", "@-M-XL", "@-M-40"],
    ["R-@-S", "R-@-M", "M-@-XL", "M-@-40"],
    ["@001", "@002", "@003", "@004"],
  )
  variants: List<Text> = ["Red,S", "Red,M", "Blue,XL", "Blue,40"]
  var rows = List<Text>()
  for at, sku in skus { rows.push("{sku},@,{variants[at]}") }
  name = each("@ {word}", "@/{word}", "{word}/@", "@ depan/{word}")
  answers = ["{word}{rest}", "T{rest}"].map(code => {
    summary_of(name.replace("@", code), catalog_of(rows).replace("@", code))
      .replace(code.upper_ascii(), "@")
      .replace(words.split(code).join(" "), "@")
  })

  expect answers[0] == answers[1]
}

// Where the doubts about a SKU disagree on what's its product's code, or its size.

test "where a SKU runs on from its product's code, the letter is the code's, but not the number" {
  shop = catalog_of(["S01001,S01,Merah,S", "S01002,S01,Biru,S"])
  expect summary_of("S01 S", shop) == "S01||s|0"
  expect summary_of("S01/S01003", shop) == "looks like a code that isn't in the catalog: s 01003"
}

test "a number can be a SKU's size for one doubt, and not for the other" {
  twice = catalog_of(["K1-2-2XL,K1,Biru,2XL", "K1-R,K1,Merah,2XL"])
  expect summary_of("K1-3", twice) == "K1|||0"
  expect summary_of("K1-2", twice, "view,back,2")
    == "looks like a code that isn't in the catalog: k 1 2"

  // The synonym list has 38 for L.
  by_synonym = catalog_of(["K-38-R,K,Merah,L", "K-38-B,K,Biru,L"])
  expect summary_of("K-2", by_synonym) == "looks like a code that isn't in the catalog: k 2"
  expect summary_of("K-38", by_synonym) == "K||l|0"
}

// A color or a counter.

test "a counter sets a name aside only where it could be all that tells two colors apart" {
  shop = catalog_of([
    "K-DSC-1001,K,Red,", "K-B,K,Blue,", "T-DSC-1001,T,Red,", "S-DSC-1,S,Red,", "S-B,S,Blue,",
  ])
  (number, row) = (each("1001", "5555"), "counter,dsc")
  expect summary_of("K-DSC-{number}", shop, row)
    == "the number after k dsc may give a color, or be a camera's counter"
  expect summary_of("K-DSC-{number} merah", shop, row) == "K|red||0"
  expect summary_of("DSC-{number} K", shop, row) == "K|||0"
  expect summary_of("T-DSC-{number}", shop, row) == "T|||0"
  expect summary_of("S-DSC-{number}", shop, row) == "S|||0"
}

// A code or a copy.

test "a copy's number isn't taken for a whole code" {
  shop = catalog_of(["1,KM01,Red,", "2,KM01,Blue,"])
  expect summary_of(each("KM01 (2) belakang.jpg", "img (2).jpg"), shop)
    == "(2) may be a code, or the number of a copy"
  expect summary_of(each("2.jpg", "2 (3).jpg", "2 (2).jpg"), shop) == "KM01|blue||0"
}

test "whatever the SKUs are, a copy's number never chooses one" {
  (prefix, suffix) = each(("", ""), ("KM01-", ""), ("", "-KM01"), ("899000", ""))
  shop = catalog_of(["{prefix}2{suffix},KM01,Red,", "{prefix}12{suffix},KM01,Blue,"])
  number = each(1..14)
  name = each("KM01 ({number}) back", "({number}) KM01 back", "KM01/back ({number})")
  expect is_read_or_set_aside(name, shop, "KM01|||1")
}
