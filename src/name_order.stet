// Name order, which settles ties between photos.
import ./words

// Whether it's anything but a number, how many digits a number has, and its bytes.
pub type WordKey = (Bool, Size, Text)

// Sorts paths word by word, and then by their bytes.
pub fn sort_key(path: Str) -> (List<WordKey>, Str) {
  (words.split(words.without_extension(path)).map(word => word_key(word)), path)
}

// Numbers come first, by value. They stay as digits, since one may be too long for an Int.
fn word_key(word: Str) -> WordKey {
  if not words.is_number(word) { return (true, 0, word) }
  digits = word[word.skip(0, "0")..]
  (false, digits.size, digits)
}
