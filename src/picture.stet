// The files that sellers sent. What's known of one grows in three steps:
// - A File is anything in the photo folder, before its name has been read.
// - A Picture is a file that holds an image, with what its name says. It may be unclear or skipped.
// - A Photo, in gallery.stet, is a picture that a gallery can choose, since it's neither.
import ./gallery { Digest, Format, Photo, Subject }
import ./name_order
import ./names { read_name }
import ./reading { Reading, Unclear }
import ./vocabulary { Vocabulary }

pub type Contents = picture(Format, Digest) | not_picture | not_file
pub data File { name: Text, contents: Contents }

// What a name describes, or why it can't be trusted.
pub type Verdict = clear(Subject) | unclear(Unclear)

pub type Picture {
  pub readonly name: Text,
  pub readonly format: Format,
  pub readonly digest: Digest,
  pub readonly reading: Reading,
  pub readonly verdict: Verdict,
}
  claim (@verdict is :clear(_)) == @reading.is_clear()
  claim if @verdict is :clear(subject) { @reading.describes(subject) }

pub spec fn Picture.is_file(self, file: File) -> Bool {
  @name == file.name and file.contents == :picture(@format, @digest)
}

pub spec fn Picture.slot_is_below(self, slot_count: Int) -> Bool {
  if @verdict is :clear(subject) { subject.slot() < slot_count }
}

// Returns the files that are pictures, in name order.
pub fn pictures_in(files: [File], vocabulary: Vocabulary) -> List<Picture> {
  claim every picture in result {
    picture.reading == read_name(vocabulary, picture.name)
      and any file in files { picture.is_file(file) }
  }

  claim every picture in result { picture.slot_is_below(vocabulary.synonyms.views.size) }
  claim every file in files {
    if file.contents is :picture(_, _) {
      any picture in result { picture.is_file(file) }
    }
  }

  files
    .sorted_by(file => name_order.sort_key(file.name))
    .filter_map(file => picture_of(file, vocabulary))
}

fn picture_of(file: File, vocabulary: Vocabulary) -> Picture? {
  claim if result is some(picture) { picture.slot_is_below(vocabulary.synonyms.views.size) }

  :picture(format, digest) = file.contents else return none
  reading = read_name(vocabulary, file.name)
  verdict = Verdict.clear(reading.subject()) catch why { Verdict.unclear(why) }
  Picture { name: file.name, format, digest, reading, verdict }
}

pub spec fn Picture.is_photo(self, photo: Photo) -> Bool {
  @name == photo.name
    and @format == photo.format
    and @digest == photo.digest
    and @verdict == :clear(photo.subject)
}
