// Turns the files that sellers sent into a gallery for each variant, and accounts for the rest.
import ./gallery { Digest, Format, Gallery, Photo, Variant, is_best_choice }
import ./names { Vocabulary }
import ./reading { Reading, Unclear }
import ./synonyms { Synonyms }

pub type Contents = picture(Format, Digest) | not_picture | not_file
pub data File { name: Text, contents: Contents }

// Why a file is in no gallery. Each Text is the name of another photo.
pub type Reason =
  | not_picture
  | not_file
  | unclear(Unclear)
  | no_variant
  | copy_of(Text)
  | copy_of_other_color(Text)
  | copy_of_unclear(Text)
  | tied_with(Text)
  | beaten_by(Text)

pub data Unused { name: Text, reason: Reason }

pub type Plan {
  pub readonly synonyms: Synonyms,
  pub readonly galleries: List<Gallery>,
  pub readonly unused: List<Unused>,
}

pub fn Plan.new(vocabulary: Vocabulary, files: [File]) -> Plan {
  var unused = List<Unused>()
  photos = identify(files.sorted_by(file => file.name[..]), vocabulary, edit unused)
  galleries = fill_galleries(vocabulary.catalog.variants, photos, vocabulary.synonyms.views.size)
  unused.append(passed_over(photos, galleries))
  unused.sort_by(file => file.name[..])
  Plan { synonyms: vocabulary.synonyms, galleries, unused }
}

data UnclearPicture { name: Text, digest: Digest, reading: Reading }

// Returns the pictures whose names are clear, and adds the other files to `unused`.
fn identify(files: [File], vocabulary: Vocabulary, edit unused: List<Unused>) -> List<Photo> {
  var photos = List<Photo>(), unclear = List<UnclearPicture>()
  for file in files {
    name = file.name
    match file.contents {
      :not_picture => unused.push(Unused { name, reason: :not_picture })
      :not_file => unused.push(Unused { name, reason: :not_file })
      :picture(format, digest) => {
        reading = vocabulary.read_name(name)
        photos.push(Photo { name, subject: reading.subject(), digest, format }) catch why {
          unused.push(Unused { name, reason: :unclear(why) })
          unclear.push(UnclearPicture { name, digest, reading })
        }
      }
    }
  }

  note_unclear_copies(photos, unclear)
}

// If "K1.jpg" is a copy of "K1 marun.jpg", sharing it would put maroon under every color.
fn note_unclear_copies(photos: [Photo], unclear: [UnclearPicture]) -> List<Photo> {
  by_digest = unclear.group_by(picture => picture.digest)
  photos.map(photo => {
    copies = by_digest.get(photo.digest) else []
    doubtful = copies.first_where(other => other.reading.casts_doubt_on(photo.subject))
    Photo { ..photo, unclear_copy: doubtful?.name }
  })
}

fn fill_galleries(variants: [Variant], photos: [Photo], slot_count: Size) -> List<Gallery> {
  claim result.size == variants.size
  claim every at, variant in variants {
    own = photos.filter(photo => photo.subject.product == variant.product)
    result[at].variant == variant and is_best_choice(result[at], own, slot_count)
  }

  by_product = photos.group_by(photo => photo.subject.product)
  variants.map(
    variant => Gallery.fill(variant, by_product.get(variant.product) else [], slot_count)
  )
}

fn passed_over(photos: [Photo], galleries: [Gallery]) -> List<Unused> {
  shown = Set.of(galleries.flat_map(gallery => gallery.photos.map(photo => photo.name)))
  by_product = galleries.group_by(gallery => gallery.variant.product)
  copies = photos.group_by(photo => (photo.subject.product, photo.digest))
  photos.filter(photo => not shown.has(photo.name)).map(photo => {
    product = photo.subject.product
    reason = why_passed_over(photo, copies[(product, photo.digest)], by_product[product])
    Unused { name: photo.name, reason }
  })
}

// Says what took the photo's place in the first gallery that could have shown it.
fn why_passed_over(photo: Photo, copies: [Photo], galleries: [Gallery]) -> Reason {
  if photo.unclear_copy is some(other) { return :copy_of_unclear(other) }
  var reason = Reason.no_variant
  for gallery in galleries {
    if not photo.subject.fits(gallery.variant) { continue }
    if copies.first_where(other => other.subject.names_other_color(gallery.variant))
        is some(other) {
      reason = :copy_of_other_color(other.name)
      continue
    }

    if gallery.photos.first_where(shown => shown.digest == photo.digest) is some(shown) {
      return :copy_of(shown.name)
    }

    winner =
      gallery.photo_in(photo.subject.slot()) else panic("a slot that could be filled is filled")
    is_tie = winner.subject.specificity() == photo.subject.specificity()
    return if is_tie { :tied_with(winner.name) } else { :beaten_by(winner.name) }
  }

  reason
}

// Returns the views that the gallery has no picture of.
pub fn Plan.gaps(self, gallery: Gallery) -> List<Text> {
  var gaps = List<Text>()
  for slot, view in @synonyms.views {
    if gallery.photo_in(slot) is none { gaps.push(view) }
  }

  gaps
}

// Returns each unknown word with the number of photos that have it, commonest first.
pub fn Plan.unknown_words(self) -> List<(Text, Int)> {
  var counts = Map<Text, Int>()
  for file in @unused {
    :unclear(:unknown_words(unknown)) = file.reason else continue
    for word in unknown { counts.increment(word) }
  }

  counts.map((word, count) => (word, count)).sorted_by(((word, count)) => (-count, word[..]))
}

pub fn Plan.explain(self, reason: Reason) -> Text {
  match reason {
    :not_picture => "not a JPEG, PNG, GIF or WebP picture"
    :not_file => "a link or a special file"
    :unclear(unclear) => unclear.explain(@synonyms)
    :no_variant => "the product has no variant of that color and size"
    :copy_of(other) => "the same picture as {other}"
    :copy_of_other_color(other) => "the same picture as {other}, which names another color"
    :copy_of_unclear(other) => "the same picture as {other}, which may name a color"
    :tied_with(other) => "tied with {other}, which comes first by name"
    :beaten_by(other) => "less specific than {other}"
  }
}
