// Turns the files that sellers sent into a gallery for each variant, and accounts for the rest.
part proofs/plan

import ./copies { are_photos_in, is_in_doubt, is_of_other_color, photos_in }
import ./gallery { Digest, Gallery, Limit, Photo, Variant, is_accounted_for, is_best_choice }
import ./picture { File, Picture, pictures_in }
import ./reading { Unclear }
import ./synonyms { Synonyms }
import ./vocabulary { Vocabulary }

// Why a file is in no gallery. Each Text is the name of another photo.
pub type Reason =
  | skipped
  | not_picture
  | not_file
  | unclear(Unclear)
  | no_variant
  | no_room
  | copy_of(Text)
  | copy_of_other_color(Text)
  | copy_of_unclear(Text)
  | tied_with(Text)
  | beaten_by(Text)

pub data Unused { name: Text, reason: Reason }

pub type Plan {
  pub readonly synonyms: Synonyms,
  pub readonly galleries: List<Gallery>,
  pub readonly unused: List<Unused>,
}

// Each picture shown is one that a seller sent, and its name is clear.
spec fn shows_only(gallery: Gallery, pictures: [Picture]) -> Bool {
  every photo in gallery.photos {
    any picture in pictures { picture.is_photo(photo) }
  }
}

spec fn shows_none_skipped(gallery: Gallery, skipped: Set<Text>) -> Bool {
  every photo in gallery.photos { not skipped.has(photo.name) }
}

spec fn shows_no_other_color(gallery: Gallery, pictures: [Picture]) -> Bool {
  every photo in gallery.photos {
    not is_of_other_color(photo.digest, gallery.variant.product, gallery.variant.color, pictures)
  }
}

spec fn shows_none_in_doubt(gallery: Gallery, pictures: [Picture]) -> Bool {
  every photo in gallery.photos { not is_in_doubt(photo.subject, photo.digest, pictures) }
}

// Each picture that could be shown is, unless its slot has one that's as specific, or an earlier
// slot has its contents.
spec fn overlooks_none(gallery: Gallery, pictures: [Picture], skipped: Set<Text>) -> Bool {
  every picture in pictures {
    if picture.verdict is :clear(subject)
        and not skipped.has(picture.name)
        and subject.fits(gallery.variant)
        and not is_of_other_color(picture.digest, subject.product, gallery.variant.color, pictures)
        and not is_in_doubt(subject, picture.digest, pictures) {
      is_accounted_for(subject, picture.digest, gallery.filled)
    }
  }
}

// `skipped` has the names of the files that staff want left out.
pub fn Plan.new(vocabulary: Vocabulary, files: [File], limit: Limit?, skipped: Set<Text>) -> Plan {
  spec sent = pictures_in(files, vocabulary)
  claim result.galleries.map(gallery => gallery.variant) == vocabulary.catalog.variants
  claim every gallery in result.galleries { gallery.limit == limit }
  claim result.synonyms.views == vocabulary.synonyms.views
  claim every gallery in result.galleries { shows_only(gallery, sent) }
  claim every gallery in result.galleries { shows_no_other_color(gallery, sent) }
  claim every gallery in result.galleries { shows_none_in_doubt(gallery, sent) }
  claim every gallery in result.galleries { overlooks_none(gallery, sent, skipped) }
  claim every gallery in result.galleries { shows_none_skipped(gallery, skipped) }

  pictures = pictures_in(files, vocabulary)
  photos = photos_in(pictures, skipped)
  slot_count = vocabulary.synonyms.views.size
  galleries = fill_galleries(vocabulary.catalog.variants, photos, slot_count, limit)
  prove every gallery in galleries {
    shows_only(gallery, pictures)
      and shows_no_other_color(gallery, pictures)
      and shows_none_in_doubt(gallery, pictures)
      and overlooks_none(gallery, pictures, skipped)
      and shows_none_skipped(gallery, skipped)
  } by {
    keeps_to_what_was_sent(gallery, photos, pictures, skipped, slot_count)
    keeps_colors_apart(gallery, photos, pictures, skipped, slot_count)
    keeps_the_best(gallery, photos, pictures, skipped, slot_count)
  }

  var unused = unusable(files, pictures, skipped) + passed_over(photos, galleries)
  unused.sort_by(file => file.name[..])
  Plan { synonyms: vocabulary.synonyms, galleries, unused }
}

spec fn is_filled_from(gallery: Gallery, photos: [Photo], slot_count: Int) -> Bool {
  own = photos.filter(photo => photo.subject.product == gallery.variant.product)
  is_best_choice(gallery, own, slot_count)
}

// Returns the files that are skipped or aren't pictures, and the pictures whose names are unclear.
fn unusable(files: [File], pictures: [Picture], skipped: Set<Text>) -> List<Unused> {
  var unused = List<Unused>()
  for file in files {
    match file.contents {
      _ if skipped.has(file.name) => unused.push(Unused { name: file.name, reason: :skipped })
      :not_picture => unused.push(Unused { name: file.name, reason: :not_picture })
      :not_file => unused.push(Unused { name: file.name, reason: :not_file })
      :picture(_, _) => {}
    }
  }

  for picture in pictures {
    if picture.verdict is :unclear(why) and not skipped.has(picture.name) {
      unused.push(Unused { name: picture.name, reason: :unclear(why) })
    }
  }

  unused
}

fn fill_galleries(
  variants: [Variant],
  photos: [Photo],
  slot_count: Size,
  limit: Limit?,
) -> List<Gallery> {
  claim result.size == variants.size
  claim every at, variant in variants {
    result[at].variant == variant
      and result[at].limit == limit
      and is_filled_from(result[at], photos, slot_count)
  }

  by_product = photos.group_by(photo => photo.subject.product)
  variants.map(
    variant => Gallery.fill(variant, by_product.get(variant.product) else [], slot_count, limit)
  )
}

fn passed_over(photos: [Photo], galleries: [Gallery]) -> List<Unused> {
  shown = Set.of(galleries.flat_map(gallery => gallery.photos.map(photo => photo.name)))
  var by_product = Map<Text, List<read Gallery>>()
  for gallery in galleries {
    by_product.get_or_insert(gallery.variant.product, []).push(gallery)
  }

  var unused = List<Unused>()
  for (product, _), copies in photos.group_by(photo => (photo.subject.product, photo.digest)) {
    if copies.all(photo => shown.has(photo.name)) { continue }
    choices = by_product[product].map(gallery => gallery.choice_among(copies))
    for photo in copies {
      if shown.has(photo.name) { continue }
      reason = why_passed_over(photo, by_product[product], choices)
      unused.push(Unused { name: photo.name, reason })
    }
  }

  unused
}

// Unless some gallery just lacks the room, says what took the photo's place in the first one that
// could have shown it. `choices` has each gallery's choice among its copies.
fn why_passed_over(photo: Photo, galleries: [read Gallery], choices: [Text?]) -> Reason {
  if photo.vetoes.first() is some(:unclear(other)) { return :copy_of_unclear(other) }
  if choices.has(photo.name) { return :no_room }
  var reason = Reason.no_variant
  for at, gallery in galleries {
    if not photo.subject.fits(gallery.variant) { continue }
    if photo.veto_for(gallery.variant) is some(:color(other, _)) {
      reason = :copy_of_other_color(other)
      continue
    }

    if choices[at] is some(other) { return :copy_of(other) }
    winner =
      gallery.photo_in(photo.subject.slot()) else panic("a slot that could be filled is filled")
    is_tie = winner.subject.specificity() == photo.subject.specificity()
    return if is_tie { :tied_with(winner.name) } else { :beaten_by(winner.name) }
  }

  reason
}

// One row of a gallery, in the printed preview and on the page.
pub data Row { view: Str, entry: Entry }

// Each Str is the name of a photo.
pub type Entry = picture(Str) | extra(Str) | gap | no_room

// Each slot has a row, even if it shows nothing, and its extras follow it.
pub fn Plan.rows(self, gallery: Gallery) -> List<Row> {
  var rows = List<Row>()
  for slot, view in @synonyms.views {
    shown = gallery.names_shown_in(slot)
    entry: Entry = match shown.first() {
      some(name) => :picture(name)
      none => if gallery.is_gap(slot) { :gap } else { :no_room }
    }

    rows.push(Row { view, entry })
    for at in 1..shown.size { rows.push(Row { view, entry: :extra(shown[at]) }) }
  }

  rows
}

// Returns the views that the gallery has no picture of.
pub fn Plan.gaps(self, gallery: Gallery) -> List<Text> {
  var gaps = List<Text>()
  for slot, view in @synonyms.views {
    if gallery.is_gap(slot) { gaps.push(view) }
  }

  gaps
}

// Returns each unknown word with the number of photos that have it, commonest first.
pub fn Plan.unknown_words(self) -> List<(Text, Int)> {
  var counts = Map<Text, Int>()
  for file in @unused {
    :unclear(:unknown_words(unknown)) = file.reason else continue
    for word in unknown { counts.increment(word) }
  }

  counts.map((word, count) => (word, count)).sorted_by(((word, count)) => (-count, word[..]))
}

pub fn Plan.explain(self, reason: Reason) -> Text {
  match reason {
    :skipped => "skipped"
    :not_picture => "not a JPEG, PNG, GIF or WebP picture"
    :not_file => "a link or a special file"
    :unclear(unclear) => unclear.explain(@synonyms)
    :no_variant => "the product has no variant of that color and size"
    :no_room => "no room in the gallery"
    :copy_of(other) => "the same picture as {other}"
    :copy_of_other_color(other) => "the same picture as {other}, which names another color"
    :copy_of_unclear(other) => "the same picture as {other}, which may name a color"
    :tied_with(other) => "tied with {other}, which comes first by name"
    :beaten_by(other) => "less specific than {other}"
  }
}
