// The rule about copies: a picture isn't shown under a color if any file with the same contents
// names another, or may do so. Skipping a file doesn't change what its copies show, so every
// picture counts here, skipped or not.
part proofs/copies

import ./gallery { Digest, Photo, Subject, Veto }
import ./picture { Picture }

// Some file with these contents names another color, with this product or with none. The rest of
// that name may be clear or not.
pub spec fn is_of_other_color(
  digest: Digest,
  product: Str,
  color: Text?,
  pictures: [Picture],
) -> Bool {
  any other in pictures {
    other.digest == digest and other.reading.names_other_color(product, color)
  }
}

// A copy has an unclear name, which may give the photo another color.
pub spec fn is_in_doubt(subject: Subject, digest: Digest, pictures: [Picture]) -> Bool {
  any other in pictures {
    other.digest == digest and other.verdict is :unclear(_) and other.reading.may_overrule(subject)
  }
}

// A photo that's in doubt says so first. Of the colors that its own name allows, the vetoes bar
// just those that the rule does.
spec fn follow_the_rule(
  vetoes: [Veto],
  subject: Subject,
  digest: Digest,
  pictures: [Picture],
) -> Bool {
  in_doubt = is_in_doubt(subject, digest, pictures)
  (vetoes.first() is some(:unclear(_))) == in_doubt and every color: Text? {
    if subject.color is none or subject.color == color {
      (any veto in vetoes { veto.bars(color) })
        == (in_doubt or is_of_other_color(digest, subject.product, color, pictures))
    }
  }
}

// The photos are just the pictures whose names are clear, and that aren't skipped.
pub spec fn are_photos_in(photos: [Photo], pictures: [Picture], skipped: Set<Text>) -> Bool {
  (every photo in photos {
    not skipped.has(photo.name) and any picture in pictures { picture.is_photo(photo) }
  })
    and (every picture in pictures {
      if picture.verdict is :clear(_) and not skipped.has(picture.name) {
        any photo in photos { picture.is_photo(photo) }
      }
    })
    and every photo in photos {
      follow_the_rule(photo.vetoes, photo.subject, photo.digest, pictures)
    }
}

pub fn photos_in(pictures: [Picture], skipped: Set<Text>) -> List<Photo> {
  claim are_photos_in(result, pictures, skipped)

  copies = Copies(pictures, skipped)
  pictures.filter_map(picture => {
    if skipped.has(picture.name) { none } else { photo_of(picture, copies) }
  })
}

fn photo_of(picture: Picture, copies: Copies) -> Photo? {
  :clear(subject) = picture.verdict else return none
  vetoes = copies.vetoes(subject, picture.digest)
  Photo { name: picture.name, subject, digest: picture.digest, format: picture.format, vetoes }
}

// The names that can stop a copy.
type Copies {
  unclear: Map<Digest, List<Picture>>,
  colors: Map<(Text, Digest), List<Veto>> = Map(),  // From each product's clear names.
}
  claim every _, vetoes in @colors { are_distinct_colors(vetoes) }

fn Copies.new(pictures: [Picture], skipped: Set<Text>) -> Copies {
  claim result.are_of(pictures)

  unclear =
    pictures.filter(picture => picture.verdict is :unclear(_)).group_by(picture => picture.digest)
  var copies = Copies { unclear }

  // Skipping only decides which file a reason names: one that isn't skipped, if there is one.
  copies.add_colors(pictures, skipped, are_skipped: false)
  copies.add_colors(pictures, skipped, are_skipped: true)
  copies
}

fn Copies.add_colors(edit self, pictures: [Picture], skipped: Set<Text>, are_skipped: Bool) {
  claim every digest: Digest, product: Text, color: Text? {
    @bar(digest, product, color)
      == ((old self).bar(digest, product, color) or any each in pictures {
        skipped.has(each.name) == are_skipped and clearly_bars(each, digest, product, color)
      })
  }

  for picture in pictures {
    if skipped.has(picture.name) == are_skipped { @add_color(picture) }
  }
}

fn Copies.add_color(edit self, picture: Picture) {
  claim every digest: Digest, product: Text, color: Text? {
    @bar(digest, product, color)
      == ((old self).bar(digest, product, color) or clearly_bars(picture, digest, product, color))
  }

  :clear(subject) = picture.verdict else return
  color = subject.color else return
  edit vetoes = @colors.get_or_insert((subject.product, picture.digest), [])

  // Two colors already bar every variant, however many shades a picture was copied for.
  if vetoes.size < 2 and vetoes.all(veto => veto.bars(color)) {
    vetoes.push(:color(picture.name, color))
  }
}

// Returns what the copies have against a photo of this subject, with these contents.
fn Copies.vetoes(self, subject: Subject, digest: Digest) -> List<Veto> {
  claim every pictures: List<Picture> {
    if @are_of(pictures) { follow_the_rule(result, subject, digest, pictures) }
  }

  // If "K1.jpg" is a copy of "K1 marun.jpg", sharing it would put maroon under every color.
  unclear = @unclear.get(digest) else []
  if unclear.first_where(other => other.reading.casts_doubt_on(subject)) is some(other) {
    return [:unclear(other.name)]
  }

  // A name with the photo's own color, such as its own name, says nothing new.
  colors = @colors.get((subject.product, digest)) else []
  colors.filter(veto => veto.bars(subject.color))
}
