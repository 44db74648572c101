// The upload folders: one for each variant that's ready, with its pictures numbered in order.
import codec
import file_trees
import io
import sha256
import system
import ./gallery { Gallery, Photo }

pub type Upload { pub readonly galleries: List<Gallery>, views: List<Text> }
  // No variant is uploaded unless its first picture is a main one.
  claim every gallery in @galleries {
    gallery.photos.size > 0 and gallery.photos[0].subject.slot() == 0
  }

pub fn Upload.new(galleries: [Gallery], views: [Text]) -> Upload {
  claim result.galleries == galleries.filter(gallery => gallery.is_ready())

  Upload { galleries: galleries.filter(gallery => gallery.is_ready()), views }
}

// One file to write, at a path such as KM01-R-L/01-main.jpg.
data Item { path: Text, photo: read Photo }

spec fn Item.is_from(self, gallery: Gallery) -> Bool {
  gallery.photos.has(@photo) and @path.starts_with("{gallery.variant.sku}/")
}

// The files are just the galleries' pictures, each under its own SKU.
fn Upload.items(self) -> List<Item> {
  claim result.size == @galleries.sum(gallery => gallery.photos.size)
  claim every item in result {
    any gallery in @galleries { item.is_from(gallery) }
  }

  claim every gallery in @galleries {
    every photo in gallery.photos {
      any item in result { item.photo == photo and item.is_from(gallery) }
    }
  }

  var items = List<Item>()
  for gallery in @galleries { items.append(@items_of(gallery)) }
  items
}

fn Upload.items_of(self, gallery: Gallery) -> List<Item> {
  claim result.size == gallery.photos.size
  claim every at, item in result { item.photo == gallery.photos[at] and item.is_from(gallery) }

  digits = max(2, "{@views.size}".size)
  var items = List<Item>()
  for index, photo in gallery.photos {
    view = @views[photo.subject.slot()].replace(" ", "-")
    name = "{(index + 1).zero_pad(digits)}-{view}.{photo.format.name}"
    items.push(Item { path: "{gallery.variant.sku}/{name}", photo })
  }

  items
}

// A fingerprint of every file's path and contents, short enough to type.
pub fn Upload.approval_code(self) -> Text {
  var hash = sha256.Sha256.new()
  for item in @items() { hash.add("{item.path}\n{codec.hex(item.photo.digest)}\n") }
  codec.hex(hash.digest()[..8])
}

// Creates the folder `out`, complete or not at all. Fails if it exists, so that a picture from an
// earlier run can't stay in a gallery.
pub fn Upload.write(self, photos: Path, out: Path) {
  claim before write_items(_, _, items) { items == @items() }
  claim if succeeds { write_items returned _ }

  source = io.Folder.open_to_read(photos)
  options = system.TreeOptions {
    max_total_bytes: Size.largest(),
    max_entries: Size.largest(),
    mode: 0o666,
  }

  file_trees.save_tree_with(out, options, tree => write_items(edit tree, source, @items()))
}

fn write_items(edit tree: file_trees.TreeWriter, source: io.Folder, items: [Item]) {
  // Each is written once, and nothing else is.
  claim before write_item(_, _, item) { items.get(write_item.calls.size) == item }
  claim if succeeds {
    write_item.calls.size == items.size and write_item never failed
  }

  claim never uses files except [write_item]

  for item in items { write_item(edit tree, source, item) }
}

fn write_item(edit tree: file_trees.TreeWriter, source: io.Folder, item: Item) {
  claim before file_trees.TreeWriter.add_file(_, path, _, _) { path == item.path }
  claim before copy_photo(_, photo, _) { photo == item.photo }
  claim if succeeds { file_trees.TreeWriter.add_file returned _ }

  tree.add_file(item.path, fill: add => copy_photo(source, item.photo, add))
}

// Fails if the photo has changed since it was chosen.
fn copy_photo<E>(source: io.Folder, photo: Photo, add: fn([u8]) fails E) {
  var hash = sha256.Sha256.new()
  source.open(photo.name).read_with(chunk => {
    hash.add(chunk)
    add(chunk)
  })

  if hash.digest() != photo.digest { fail source.error(photo.name, :changed) }
}
