// The files that sellers sent, and which of them can be chosen for a gallery.
import ./gallery { Digest, Format, NamedColor, Photo, Subject }
import ./name_order
import ./names { read_name }
import ./reading { Reading }
import ./vocabulary { Vocabulary }

pub type Contents = picture(Format, Digest) | not_picture | not_file
pub data File { name: Text, contents: Contents }

pub type Picture {
  pub readonly name: Text,
  pub readonly format: Format,
  pub readonly digest: Digest,
  pub readonly reading: Reading,
  pub readonly subject: Subject?,
  pub readonly is_skipped: Bool,
}
  claim (@subject is not none) == @reading.is_clear()
  claim if @subject is some(subject) { @reading.describes(subject) }

pub spec fn Picture.is_file(self, file: File) -> Bool {
  @name == file.name and file.contents == :picture(@format, @digest)
}

pub spec fn Picture.slot_is_below(self, slot_count: Int) -> Bool {
  if @subject is some(subject) { subject.slot() < slot_count }
}

// Returns the files that are pictures, in name order.
pub fn pictures_in(files: [File], vocabulary: Vocabulary, skipped: Set<Text>) -> List<Picture> {
  claim every picture in result {
    picture.reading == read_name(vocabulary, picture.name)
      and picture.is_skipped == skipped.has(picture.name)
      and any file in files { picture.is_file(file) }
  }

  claim every picture in result { picture.slot_is_below(vocabulary.synonyms.views.size) }
  claim every file in files {
    if file.contents is :picture(_, _) {
      any picture in result { picture.is_file(file) }
    }
  }

  files
    .sorted_by(file => name_order.sort_key(file.name))
    .filter_map(file => picture_of(file, vocabulary, skipped.has(file.name)))
}

fn picture_of(file: File, vocabulary: Vocabulary, is_skipped: Bool) -> Picture? {
  claim if result is some(picture) { picture.slot_is_below(vocabulary.synonyms.views.size) }

  :picture(format, digest) = file.contents else return none
  reading = read_name(vocabulary, file.name)
  subject: Subject? = reading.subject() catch _ { none }
  Picture { name: file.name, format, digest, reading, subject, is_skipped }
}

pub spec fn Picture.is_photo(self, photo: Photo) -> Bool {
  @name == photo.name
    and @format == photo.format
    and @digest == photo.digest
    and @subject == photo.subject
    and not @is_skipped
}

// A copy has an unclear name, which may give the photo another color. It may be skipped or not.
pub spec fn is_in_doubt(subject: Subject, digest: Digest, pictures: [Picture]) -> Bool {
  any other in pictures {
    other.digest == digest and other.subject is none and other.reading.may_overrule(subject)
  }
}

// The photo has just the colors that its skipped copies name, with its product or with none.
pub spec fn has_skipped_colors(photo: Photo, pictures: [Picture]) -> Bool {
  every color: Text? {
    (any named in photo.skipped_colors { named.color != color }) == any other in pictures {
      other.is_skipped
        and other.digest == photo.digest
        and other.reading.names_other_color(photo.subject.product, color)
    }
  }
}

// The photos are just the pictures whose names are clear, and that aren't skipped.
pub spec fn are_photos_in(photos: [Photo], pictures: [Picture]) -> Bool {
  (every photo in photos {
    any picture in pictures { picture.is_photo(photo) }
  })
    and (every picture in pictures {
      if picture.subject is not none and not picture.is_skipped {
        any photo in photos { picture.is_photo(photo) }
      }
    })
    and every photo in photos {
      (photo.unclear_copy is not none) == is_in_doubt(photo.subject, photo.digest, pictures)
        and has_skipped_colors(photo, pictures)
    }
}

pub fn photos_in(pictures: [Picture]) -> List<Photo> {
  claim are_photos_in(result, pictures)

  unclear = pictures.filter(picture => picture.subject is none).group_by(picture => picture.digest)
  skipped = pictures.filter(picture => picture.is_skipped).group_by(picture => picture.digest)
  var photos = List<Photo>()
  for at, picture in pictures {
    invariant every photo in photos {
      any each in pictures { each.is_photo(photo) }
    }

    invariant every each in pictures[..at] {
      if each.subject is not none and not each.is_skipped {
        any photo in photos { each.is_photo(photo) }
      }
    }

    invariant every photo in photos {
      (photo.unclear_copy is not none) == is_in_doubt(photo.subject, photo.digest, pictures)
    }

    invariant every photo in photos { has_skipped_colors(photo, pictures) }

    if picture.is_skipped { continue }
    subject = picture.subject else continue
    copies = unclear.get(picture.digest) else []
    prove copies
      == pictures.filter(each => each.subject is none).filter(each => each.digest == picture.digest)

    skipped_copies = skipped.get(picture.digest) else []
    prove skipped_copies
      == pictures.filter(each => each.is_skipped).filter(each => each.digest == picture.digest)

    photo = photo_of(picture, subject, copies, skipped_copies)
    prove (photo.unclear_copy is not none) == is_in_doubt(subject, picture.digest, pictures)
    prove has_skipped_colors(photo, pictures)
    photos.push(photo)
  }

  photos
}

// If "K1.jpg" is a copy of "K1 marun.jpg", sharing it would put maroon under every color.
fn photo_of(
  picture: Picture,
  subject: Subject,
  unclear_copies: [Picture],
  skipped_copies: [Picture],
) -> Photo {
  claim (result.unclear_copy is not none)
    == any other in unclear_copies { other.reading.may_overrule(subject) }
  claim every color: Text? {
    (any named in result.skipped_colors { named.color != color })
      == any other in skipped_copies { other.reading.names_other_color(subject.product, color) }
  }

  doubtful = unclear_copies.first_where(other => other.reading.casts_doubt_on(subject))
  Photo {
    name: picture.name,
    subject,
    digest: picture.digest,
    format: picture.format,
    unclear_copy: doubtful?.name,
    skipped_colors: colors_named(skipped_copies, subject.product),
  }
}

// Each color comes once, with the first of the pictures that names it.
fn colors_named(pictures: [Picture], product: Str) -> List<NamedColor> {
  claim every color: Text? {
    (any named in result { named.color != color })
      == any picture in pictures { picture.reading.names_other_color(product, color) }
  }

  first_of_each_color(pictures.flat_map(picture => {
    picture.reading.colors_for(product).map(color => NamedColor { file: picture.name, color })
  }))
}

fn first_of_each_color(all: [NamedColor]) -> List<NamedColor> {
  claim every named in result { all.has(named) }
  claim every named in all {
    any first in result { first.color == named.color }
  }

  var found = List<NamedColor>()
  for named in all {
    if found.all(first => first.color != named.color) { found.push(named) }
  }

  found
}
