// Reads the folder of sellers' photos.
import cores
import io
import sha256
import ./gallery { Format }
import ./picture { Contents, File }

// Fails if any file can't be read, since a less specific photo would quietly take its place.
pub fn scan(path: Path) -> List<File> {
  folder = io.Folder.open_to_read(path)
  entries = folder
    .walk(enter: below => not is_hidden(below))
    .filter(entry => entry.stat.kind is not :folder and not is_hidden(entry.name))
  cores.map(entries, entry => {
    contents: Contents = if entry.stat.kind is :file {
      examine(folder.open(entry.name))
    } else {
      :not_file
    }

    File { name: entry.name, contents }
  })
}

fn is_hidden(path: Str) -> Bool { path.starts_with(".") or path.contains("/.") }

fn examine(file: io.File) -> Contents {
  start = file.read_exact(0, signature_size) else return :not_picture
  format = format_of(start) else return :not_picture
  var hash = sha256.Sha256.new()
  file.read_with(chunk => hash.add(chunk))
  :picture(format, hash.digest())
}

const signature_size = 12

fn format_of(start: [u8]) -> Format? {
  match start {
    [0xff, 0xd8, 0xff, ..] => :jpg
    [0x89, 'P', 'N', 'G', '\r', '\n', 0x1a, '\n', ..] => :png
    ['G', 'I', 'F', '8', '7' | '9', 'a', ..] => :gif
    ['R', 'I', 'F', 'F', _, _, _, _, 'W', 'E', 'B', 'P', ..] => :webp
    else => none
  }
}

expect format_of([0xff, 0xd8, 0xff, 0xe0]) == :jpg
expect format_of("RIFF1234WEBP") == :webp
expect format_of("RIFF1234WAVE") is none
