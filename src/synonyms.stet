// The synonym list. Each row has a kind, and then words that mean the same: `color,red,merah`.
import ./gallery { Slot, main_slot }
import ./sheet { Row }
import ./words { Phrase }

type Kind = color | size | view | ignore | counter

// A color or a size is known by the first phrase of its row.
pub type Meaning = color(Phrase) | size(Phrase) | view(Slot) | ignored

pub type Synonyms {
  pub readonly meanings: Map<Phrase, Meaning>,
  // The name of each slot's view: "main", and then the others as the list first mentions them.
  pub readonly views: List<Phrase>,
  pub readonly most_words: Size = 1,  // In any one phrase.
  numbered: Map<Meaning, List<Phrase>> = Map(),
  camera_words: Set<Phrase> = Set(),  // The ignored phrases that a camera's counter may follow.
}
  claim @views.size > 0
  claim every _, meaning in @meanings { has_slot(meaning, @views.size) }

// If the meaning is a view, a gallery with this many slots has a place for it.
pub spec fn has_slot(meaning: Meaning, slot_count: Int) -> Bool {
  if meaning is :view(slot) { slot < slot_count }
}

pub fn parse(text: Str) -> Synonyms {
  var synonyms = Synonyms { meanings: Map(), views: ["main"] }
  synonyms.meanings["main"] = :view(main_slot)
  rows = sheet.rows(text)
  main_names = rows.map(phrases_in).filter(each => each.has("main")).map(each => each[0])
  for row in rows { synonyms.add(row, main_names) }
  synonyms
}

fn phrases_in(row: Row) -> List<Phrase> { row.cells[1..].filter_map(cell => words.phrase(cell)) }

// A view's row is for the main view if it starts with one of `main_names`.
fn Synonyms.add(edit self, row: Row, main_names: [Phrase]) {
  kind = Kind.from_name(row.cells[0].lower_ascii()) else fail row.problem(
    "a row starts with color, size, view, ignore or counter, not \"{row.cells[0]}\""
  )
  phrases = phrases_in(row)
  first = phrases.first() else fail row.problem("there are no words after \"{kind.name}\"")
  meaning: Meaning = match kind {
    :color => :color(first)
    :size => :size(first)
    :view => :view(if main_names.has(first) { main_slot } else { @find_or_add_view(first) })
    :ignore | :counter => :ignored
  }

  for phrase in phrases {
    if @camera_words.has(phrase) {
      if kind == :counter { continue }
      fail row.problem("\"{phrase}\" is already a word before a camera's counter")
    }

    if @meanings.get(phrase) is some(earlier) and (earlier != meaning or kind == :counter) {
      fail row.problem("\"{phrase}\" is already {@describe(earlier)}")
    }

    if kind == :counter { @camera_words.add(phrase) }
    @meanings[phrase] = meaning
    @most_words = max(@most_words, words.count(phrase))
    if words.has_number(phrase) { @numbered.get_or_insert(meaning, []).push(phrase) }
  }
}

fn Synonyms.find_or_add_view(edit self, name: Str) -> Slot {
  if @views.find(name) is some(slot) { return slot }
  @views.push(name)
  @views.size - 1
}

pub fn Synonyms.describe(self, meaning: Meaning) -> Text {
  match meaning {
    :color(color) => "the color {color}"
    :size(size) => "the size {size}"
    :view(slot) => "the view {@views[slot]}"
    :ignored => "a word to ignore"
  }
}

pub fn Synonyms.color_of(self, phrase: Str) -> Phrase? {
  if @meanings.get(phrase) is some(:color(color)) { color } else { none }
}

pub fn Synonyms.size_of(self, phrase: Str) -> Phrase? {
  if @meanings.get(phrase) is some(:size(size)) { size } else { none }
}

// Returns the meaning's phrases that have a number in them, such as "eu 40" for the size L.
pub fn Synonyms.numbered_phrases(self, meaning: Meaning) -> [Phrase] {
  @numbered.get(meaning) else []
}

// Whether the word at `at` is a camera's counter, as 2041 is in IMG_2041 and in "IMG (2041)".
pub fn Synonyms.is_counter(self, name: [Text], at: Size) -> Bool {
  if name[at].size < 4 or not words.is_number(name[at]) { return false }
  end = if name.get(at - 1) == "(" { at - 1 } else { at }
  for start in max(end - @most_words, 0)..end {
    if @camera_words.has(name[start..end].join(" ")) { return true }
  }

  false
}
