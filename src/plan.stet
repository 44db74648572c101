// Turns the files that sellers sent into a gallery for each variant, and accounts for the rest.
import ./gallery { Digest, Format, Gallery, Photo, Variant, is_best_choice }
import ./names { Vocabulary }
import ./reading { Unclear }
import ./synonyms { Synonyms }

pub type Contents = picture(Format, Digest) | not_picture | not_file
pub data File { name: Text, contents: Contents }

// Why a file is in no gallery. Each Text is the name of another photo.
pub type Reason =
  | not_picture
  | not_file
  | unclear(Unclear)
  | no_variant
  | copy_of(Text)
  | copy_of_other_color(Text)
  | copy_of_unclear(Text)
  | tied_with(Text)
  | beaten_by(Text)

pub data Unused { name: Text, reason: Reason }

pub type Plan {
  pub readonly synonyms: Synonyms,
  pub readonly galleries: List<Gallery>,
  pub readonly unused: List<Unused>,
}

pub fn Plan.new(vocabulary: Vocabulary, files: [File]) -> Plan {
  var unused = List<Unused>()
  photos = identify(files.sorted_by(file => file.name[..]), vocabulary, edit unused)
  galleries = fill_galleries(vocabulary.catalog.variants, photos, vocabulary.synonyms.views.size)
  unused.append(passed_over(photos, galleries))
  unused.sort_by(file => file.name[..])
  Plan { synonyms: vocabulary.synonyms, galleries, unused }
}

// Returns the photos that are safe to choose from, and adds the other files to `unused`.
fn identify(files: [File], vocabulary: Vocabulary, edit unused: List<Unused>) -> List<Photo> {
  var photos = List<Photo>(), unclear = Map<Digest, Text>()
  for file in files {
    photos.push(photo_of(file, vocabulary)) catch reason {
      if may_name_a_color(reason) and file.contents is :picture(_, digest) {
        unclear[digest] = file.name
      }

      unused.push(Unused { name: file.name, reason })
    }
  }

  // If "K1.jpg" is a copy of "K1 marun.jpg", sharing it would put maroon under every color.
  var safe = List<Photo>()
  for photo in take photos {
    if photo.subject.color is none and unclear.get(photo.digest) is some(other) {
      unused.push(Unused { name: photo.name, reason: :copy_of_unclear(other) })
    } else {
      safe.push(photo)
    }
  }

  safe
}

// A name with no product, such as a camera's IMG_2041, says nothing about its renamed copies.
fn may_name_a_color(reason: Reason) -> Bool { reason is :unclear(why) and why is not :no_product }

fn photo_of(file: File, vocabulary: Vocabulary) -> Photo {
  match file.contents {
    :not_picture => fail Reason.not_picture
    :not_file => fail Reason.not_file
    :picture(format, digest) => {
      subject = vocabulary.read_name(file.name).subject() catch e { fail Reason.unclear(e) }
      Photo { name: file.name, subject, digest, format }
    }
  }
}

fn fill_galleries(variants: [Variant], photos: [Photo], slot_count: Size) -> List<Gallery> {
  claim result.size == variants.size
  claim every at, variant in variants {
    own = photos.filter(photo => photo.subject.product == variant.product)
    result[at].variant == variant and is_best_choice(result[at], own, slot_count)
  }

  by_product = photos.group_by(photo => photo.subject.product)
  variants.map(
    variant => Gallery.fill(variant, by_product.get(variant.product) else [], slot_count)
  )
}

fn passed_over(photos: [Photo], galleries: [Gallery]) -> List<Unused> {
  shown = Set.of(galleries.flat_map(gallery => gallery.photos.map(photo => photo.name)))
  by_product = galleries.group_by(gallery => gallery.variant.product)
  copies = photos.group_by(photo => (photo.subject.product, photo.digest))
  photos.filter(photo => not shown.has(photo.name)).map(photo => {
    product = photo.subject.product
    reason = why_passed_over(photo, copies[(product, photo.digest)], by_product[product])
    Unused { name: photo.name, reason }
  })
}

// Says what took the photo's place in the first gallery that could have shown it.
fn why_passed_over(photo: Photo, copies: [Photo], galleries: [Gallery]) -> Reason {
  var reason = Reason.no_variant
  for gallery in galleries {
    if not photo.subject.fits(gallery.variant) { continue }
    if copies.first_where(other => other.subject.names_other_color(gallery.variant))
        is some(other) {
      reason = :copy_of_other_color(other.name)
      continue
    }

    if gallery.photos.first_where(shown => shown.digest == photo.digest) is some(shown) {
      return :copy_of(shown.name)
    }

    winner =
      gallery.photo_in(photo.subject.slot()) else panic("a slot that could be filled is filled")
    is_tie = winner.subject.specificity() == photo.subject.specificity()
    return if is_tie { :tied_with(winner.name) } else { :beaten_by(winner.name) }
  }

  reason
}

// Returns the views that the gallery has no picture of.
pub fn Plan.gaps(self, gallery: Gallery) -> List<Text> {
  var gaps = List<Text>()
  for slot, view in @synonyms.views {
    if gallery.photo_in(slot) is none { gaps.push(view) }
  }

  gaps
}

pub fn Plan.view_of(self, photo: Photo) -> Str { @synonyms.views[photo.subject.slot()] }

// Returns each unknown word with the number of photos that have it, commonest first.
pub fn Plan.unknown_words(self) -> List<(Text, Int)> {
  var counts = Map<Text, Int>()
  for file in @unused {
    :unclear(:unknown_words(unknown)) = file.reason else continue
    for word in unknown { counts.increment(word) }
  }

  counts.map((word, count) => (word, count)).sorted_by(((word, count)) => (-count, word[..]))
}

pub fn Plan.explain(self, reason: Reason) -> Text {
  match reason {
    :not_picture => "not a JPEG, PNG, GIF or WebP picture"
    :not_file => "a link or a special file"
    :unclear(unclear) => unclear.explain(@synonyms)
    :no_variant => "the product has no variant of that color and size"
    :copy_of(other) => "the same picture as {other}"
    :copy_of_other_color(other) => "the same picture as {other}, which names another color"
    :copy_of_unclear(other) => "the same picture as {other}, which may name a color"
    :tied_with(other) => "tied with {other}, which comes first by name"
    :beaten_by(other) => "less specific than {other}"
  }
}
