// Works out which product, color, size and view a photo's name describes. It doesn't guess, since a
// color that it missed would put the photo under every color. vocabulary.stet finds what the name
// has, and code_doubts.stet and word_doubts.stet find the reasons not to trust that.
import ./catalog { Catalog }
import ./code_doubts
import ./reading { Reading }
import ./synonyms { has_slot }
import ./vocabulary { Vocabulary }
import ./word_doubts

// `path` is relative to the photo folder.
pub fn read_name(vocabulary: Vocabulary, path: Str) -> Reading {
  claim every meaning in result.meanings { has_slot(meaning, vocabulary.synonyms.views.size) }

  name = vocabulary.look_up(path)
  var reading = Reading {
    has_sku: name.codes.any(code => code.is_sku),
    unknown_words: word_doubts.unknown_words(name),
    unknown_code: code_doubts.unknown_code(name),
    code_or_copy: code_doubts.code_or_copy(name),
    color_or_counter: code_doubts.color_or_counter(name),
  }

  for code in name.codes {
    reading.products.push_unique(code.subject.product)
    reading.meanings.extend(code.meanings)
  }

  for span in name.visible { reading.meanings.push(span.meaning) }
  if not name.has_color() {
    for color in implied_colors(reading, vocabulary.catalog) {
      reading.meanings.push(:color(color))
    }
  }

  reading
}

// If KM01 is also the red variant's SKU, it makes a name with no color red, unless that has another
// SKU. An unknown word or code could be a color or a SKU, so "KM01 marun" mustn't let its copies
// appear under red.
fn implied_colors(reading: Reading, catalog: Catalog) -> List<Text> {
  may_say_otherwise = reading.has_sku
    or not reading.unknown_words.is_empty()
    or reading.unknown_code is not none
    or reading.color_or_counter is not none
  if may_say_otherwise { return [] }
  reading.products.filter_map(code => catalog.products[code].implied_color())
}
