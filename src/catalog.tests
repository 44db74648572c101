fn read_catalog(text: Str) -> Catalog {
  parse(
    text,
    synonyms.parse("color,red,merah\nsize,L,besar\nview,back\nignore,polos\ncounter,img\n"),
  )
}

// Returns the message with which a catalog is refused, if this row follows a good one.
fn refusal(row: Str) -> Text {
  _ = read_catalog("sku,product,color,size\nK1-A,K1,Red,L\n{row}\n") catch e {
    return "{e.line}: {e.message}"
  }

  "accepted"
}

test "columns are found by name, and colors and sizes go through the synonym list" {
  catalog = read_catalog("Size;Price;SKU;Color;Product\nBesar;9,5;K1-A;Merah;k1\n;1;T1;-;T1\n")
  expect catalog.variants == [
    Variant { sku: "K1-A", product: "K1", color: "red", size: "l", label: "Merah, Besar" },
    Variant { sku: "T1", product: "T1", color: none, size: none },
  ]
  expect catalog.codes.keys() == ["k 1", "k 1 a", "t 1"]
}

test "each column has to be there once" {
  expect read_catalog("") fails Problem { message: "the catalog is empty", .. }
  expect read_catalog("sku,product,warna,size") fails Problem {
    message: "there's no color column",
    ..,
  }

  expect read_catalog("sku,product,color,size,SKU") fails Problem {
    message: "there are two sku columns",
    ..,
  }
}

test "a row has to be whole" {
  expect refusal("K1-B,K1,Blue,L") == "accepted"
  expect refusal("K1-B,K1,Blue") == "3: expected 4 cells, but found 3"
  expect refusal(",K1,Blue,L") == "3: there's no SKU"
  expect refusal("K1-B,,Blue,L") == "3: there's no product code"
}

test "a SKU can't lead out of the upload folder" {
  sku = each("..", "a/b", "a\\b", ".a")
  expect refusal("{sku},K1,Blue,L") == "3: the SKU \"{sku}\" can't be the name of a folder"
}

test "rows that a photo's name couldn't tell apart are refused" {
  expect refusal("k1_a,K1,Blue,L") == "3: the SKU k1_a repeats K1-A"
  expect refusal("K1-B,K1,Merah,L") == "3: K1-B has the same product, color and size as K1-A"
  expect refusal(each("K1,K2,Blue,L", "X,K+1,Blue,L"))
    == "3: in a photo's name, \"k 1\" already stands for something in K1"
  expect refusal("X,K1+,Blue,L") == "accepted"
}

test "a color can't be ignored or taken for a view" {
  expect refusal("K1-B,K1,Polos,L") == "3: the synonym list has \"polos\" as a word to ignore"
  expect refusal("K1-B,K1,Img,L") == "3: the synonym list has \"img\" as a word to ignore"
  expect refusal("K1-B,K1,Back,L") == "3: the synonym list has \"back\" as the view back"
}

test "a damaged catalog is read or refused, without a panic" (position: u8, new_byte: u8?) {
  var input = copy "sku,product,color,size\r\n\"K1-A\",K1,Merah,L\r\nT1,T1,,\r\n".bytes
  index = Int(position) % input.size
  if new_byte is some(byte) { input[index] = byte } else { input.truncate(index) }
  _ = read_catalog(input.utf8_lossy()) catch e { expect e.line >= 1 }
}
