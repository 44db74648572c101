test "name order goes word by word, with numbers first and by value" {
  in_order: List<Text> = [
    "2 K.jpg",
    "K.png",  // It runs out of words first, and its extension isn't one.
    "K 0.jpg",
    "K 00.jpg",
    "K (2).jpg",  // These four have the same words, so their bytes settle it.
    "K 002.jpg",
    "K/2.JPG.png",
    "k_2.gif",
    "K 2 1.jpg",
    "K 02 a.jpg",
    "K ９.jpg",
    "K 10.jpg",
    "K {"9".repeat(30)}.jpg",
    "K 1{"0".repeat(30)}.jpg",
    "K-a.jpg",
    "K/a/z.jpg",
    "K AB.jpg",
    "K/IMG_9999.jpg",
    "K/IMG_10000.jpg",
    "K+.jpg",
    "K z.jpg",
    "K é.jpg",
    "Ka.jpg",
  ]
  for later in 0..in_order.size {
    for earlier in 0..later {
      expect sort_key(in_order[earlier]) < sort_key(in_order[later])
    }
  }
}

test "numbers sort by value, whatever zeros they start with" (
  first: u32,
  second: u32,
  first_width: u8,
  second_width: u8,
) {
  a = sort_key("K {Int(first).zero_pad(first_width)} a")
  b = sort_key("K {Int(second).zero_pad(second_width)} b")
  expect (a < b) == (first <= second)
}
