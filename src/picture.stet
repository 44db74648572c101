// The files that sellers sent, and which of them can be chosen for a gallery.
import ./gallery { Digest, Format, Photo, Subject }
import ./name_order
import ./names { read_name }
import ./reading { Reading }
import ./vocabulary { Vocabulary }

pub type Contents = picture(Format, Digest) | not_picture | not_file
pub data File { name: Text, contents: Contents }

pub type Picture {
  pub readonly name: Text,
  pub readonly format: Format,
  pub readonly digest: Digest,
  pub readonly reading: Reading,
  pub readonly subject: Subject?,
  pub readonly is_skipped: Bool,
}
  claim (@subject is not none) == @reading.is_clear()
  claim if @subject is some(subject) { @reading.describes(subject) }

pub spec fn Picture.is_file(self, file: File) -> Bool {
  @name == file.name and file.contents == :picture(@format, @digest)
}

pub spec fn Picture.slot_is_below(self, slot_count: Int) -> Bool {
  if @subject is some(subject) { subject.slot() < slot_count }
}

// Returns the files that are pictures, in name order.
pub fn pictures_in(files: [File], vocabulary: Vocabulary, skipped: Set<Text>) -> List<Picture> {
  claim every picture in result {
    picture.reading == read_name(vocabulary, picture.name)
      and picture.is_skipped == skipped.has(picture.name)
      and any file in files { picture.is_file(file) }
  }

  claim every picture in result { picture.slot_is_below(vocabulary.synonyms.views.size) }
  claim every file in files {
    if file.contents is :picture(_, _) {
      any picture in result { picture.is_file(file) }
    }
  }

  files
    .sorted_by(file => name_order.sort_key(file.name))
    .filter_map(file => picture_of(file, vocabulary, skipped.has(file.name)))
}

fn picture_of(file: File, vocabulary: Vocabulary, is_skipped: Bool) -> Picture? {
  claim if result is some(picture) { picture.slot_is_below(vocabulary.synonyms.views.size) }

  :picture(format, digest) = file.contents else return none
  reading = read_name(vocabulary, file.name)
  subject: Subject? = reading.subject() catch _ { none }
  Picture { name: file.name, format, digest, reading, subject, is_skipped }
}

pub spec fn Picture.is_photo(self, photo: Photo) -> Bool {
  @name == photo.name
    and @format == photo.format
    and @digest == photo.digest
    and @subject == photo.subject
    and not @is_skipped
}
