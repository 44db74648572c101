// Generated sets of photos for the shirts in shop.tests.
import server/scenarios { read_file, remove_file, write_file }
import ./shop { picture }

pub table Shot | name: Str {
  any_color    | "K1.gif"
  red          | "K1 merah depan.jpg"
  blue         | "K1 blue.gif"
  side         | "K1 side.gif"
  back         | "K1/belakang.gif"
  blue_back    | "K1-B back.gif"
  unclear      | "K1 merah baru.gif"
}

pub type Image = a | b | c | d

// The contents of each shot, if it was sent.
pub type Heap = [Image?; 7]

pub fn send(heap: Heap) {
  for shot in Shot.all {
    path = "photos/{shot.name}"
    if heap[Int(shot)] is some(image) {
      write_file(path, picture(image.name))
    } else if read_file(path) is not none {
      remove_file(path)
    }
  }
}

// A heap has four images, so a larger limit would make no difference.
pub type SmallLimit = Int where 1 <= it <= 4

pub fn limit_option(limit: SmallLimit?) -> Text {
  if limit is some(most) { "--max-pictures {most}" } else { "" }
}
