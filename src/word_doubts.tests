import ./lists { catalog_of }
import ./names { summary_of }

test "a number counts shots only if it can't be a color or a size" {
  expect summary_of("KM2 2.jpg", catalog_of(["A,KM2,Red,2XL", "B,LP1,2,2"])) == "KM2|||0"
  expect summary_of(each("LP1 2.jpg", "LP1 (2).jpg")) == "LP1|2||0"
  expect summary_of("LP1 7.jpg") == "not in the synonym list: 7"
  expect summary_of("KM2 5XL.jpg") == "not in the synonym list: 5 xl"
}

test "a number that could be a size which the product lacks isn't skipped" {
  number = each("43", "39", "041", "10", "410")
  expect summary_of(each("SP1 black {number}.jpg", "SP1/{number}/back.jpg", "SP1 ({number}).jpg"))
    == "not in the synonym list: {number}"
  expect summary_of("BB 3.jpg") == "not in the synonym list: 3"
  expect summary_of("SD 40.jpg") == "not in the synonym list: 40"
}

test "a number far from a product's sizes still counts shots" {
  name = each("SP1 black 1", "SP1 black (8)", "IMG_2041 SP1 black", "SP1 black {"9".repeat(30)}")
  expect summary_of(name) == "SP1|black||0"
  expect summary_of(each("SP1 black 41 (2).jpg", "SP1/black/41/2.jpg")) == "SP1|black|41|0"
}

test "the synonym list can give a product numbered colors and sizes" {
  expect summary_of("RG 701.jpg") == "RG|gold||0"
  expect summary_of("RG 702.jpg") == "not in the synonym list: 702"
  expect summary_of("RB 38.jpg") == "RB||l|0"
  expect summary_of("RB 40.jpg") == "not in the synonym list: 40"
}

test "a shade's number isn't skipped if the catalog has it in full-width digits" {
  expect summary_of("LP1 02.jpg", catalog_of(["LP1-N,LP1,０１ Nude,", "LP1-R,LP1,０２ Rose,"]))
    == "not in the synonym list: 02"
}

test "wherever and however a shade is numbered, no number passes for a shot of its product" {
  (before, after) = each(("", ""), ("shade ", ""), ("", " matte"), ("No.", ""), ("R", "x"))
  shade = "{before}{each("02", "2", "120", "０２", "②")}{after}"

  // The catalog's color, and the synonym list's row for it.
  (color, row) = each(
    (shade, ""),
    (shade, "color,rose,{shade}"),
    ("Rose", "color,rose,{shade}"),
    ("Rose", "color,{shade},rose"),
    ("Mawar", "color,rose,mawar\ncolor,rose,{shade}"),
  )
  shop = catalog_of(["A,LP1,Nude,", "B,LP1,{color},", "C,K1,Nude,"])
  rose = summary_of("B", shop, row)
  for number in ["02", "2", "120", "03"] {
    for name in ["LP1 {number}", "{number}/LP1", "LP1 ({number})"] {
      answer = summary_of(name, shop, row)
      expect answer == rose or answer == "not in the synonym list: {number}"
    }
  }

  // Another product still counts shots, and the list can say that a number means something else.
  expect summary_of("K1 03", shop, row) == "K1|||0"
  expect summary_of("LP1 03", shop, "{row}\nignore,03") == "LP1|||0"
  expect summary_of("LP1 03", shop, "{row}\nview,back,03") == "LP1|||1"
}

test "a fraction isn't dropped from a size" {
  name = each("SP1 black 41.5.jpg", "SP1 black 41,5.jpg", "SP1_black_41_5.jpg", "SP1-41.5.jpg")
  expect summary_of(name) == "not in the synonym list: 41 5"
}

test "a fraction isn't dropped because it's a color or a size too" {
  expect summary_of("RG 5.5.jpg", catalog_of(["{each("A", "RG-5")},RG,Red,5"]))
    == "not in the synonym list: 5 5"
  expect summary_of("HD 7.7.jpg", catalog_of(["A,HD,7,"])) == "not in the synonym list: 7 7"
  expect summary_of("SP 41.5.jpg", catalog_of(["A,SP,5,41"])) == "not in the synonym list: 41 5"
}

test "a number after a product's code, or after a color, needn't be a fraction" {
  shop = catalog_of(["A,HD7,7,5", "B,HD7,7,41"])
  expect summary_of("HD7 7.jpg", shop) == "HD7|7||0"
  expect summary_of("HD7 7 5.jpg", shop) == "HD7|7|5|0"
  expect summary_of("HD7 41 7.jpg", shop) == "HD7|7|41|0"
}

test "a number with a fraction is read whole if it's listed, and otherwise set aside" {
  is_color = each(true, false)
  listed: List<Text> = ["1", "2", "3", "4", "5", "6", "7", "8", "4.4", "6.5"]
  shop = catalog_of(listed.map(own => if is_color { "V{own},K,{own}," } else { "V{own},K,,{own}" }))
  (whole, fraction) = (each(1..9), each(1..9))
  answer = summary_of("K {whole}.{fraction}.jpg", shop)
  if listed.has("{whole}.{fraction}") {
    expect answer == if is_color { "K|{whole} {fraction}||0" } else { "K||{whole} {fraction}|0" }
  } else {
    expect not answer.contains("|")
  }
}

test "an ignored number isn't dropped from a size" {
  expect summary_of(each("BB 9.jpg", "BB (9).jpg")) == "BB|||0"
  expect summary_of("SP1 black 41.9.jpg") == "not in the synonym list: 41 9"
  expect summary_of("KM2 9XL.jpg") == "not in the synonym list: 9 xl"
}

test "a number isn't read twice in a shop that has no XL" {
  expect summary_of("K detail 2 XL.jpg", catalog_of(["A,K,Red,2XL"]))
    == "not in the synonym list: xl"
  expect summary_of("K-2-XL.jpg", catalog_of(["A,K,2,2XL"])) == "not in the synonym list: xl"
}
