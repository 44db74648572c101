const red_large = Variant { sku: "K-R-L", product: "K", color: "red", size: "l" }

fn sample(contents: u8, color: Text? = none, size: Text? = none, view: Slot? = none) -> Photo {
  subject = Subject { product: "K", color, size, view }
  Photo { name: "{contents}.jpg", subject, digest: [contents; 32], format: :jpg }
}

// Returns the contents of the red, large variant's gallery.
fn shown(photos: [Photo], limit: Limit? = none) -> List<u8> {
  Gallery.fill(red_large, photos, 3, limit).photos.map(photo => photo.digest[0])
}

test "color and size beat color, which beats size, which beats neither" {
  photos = [
    sample(1),
    sample(2, view: 0),
    sample(3, size: "l"),
    sample(4, "red"),
    sample(5, "red", "l"),
  ]
  count = each(1..6)
  expect shown(photos[..count]) == [u8(count)]
}

test "another color or size isn't used, even to fill a gap" {
  expect shown([sample(1, "blue"), sample(2, "red", "m")]).is_empty()
}

test "a photo isn't shown where a copy bars it, and the next best is" {
  (red, blue) = (Veto.color("red.jpg", "red"), Veto.color("blue.jpg", "blue"))
  expect shown([Photo { ..sample(1), vetoes: [red] }, sample(2)]) == [1]
  vetoes: List<Veto> = each([blue], [red, blue], [Veto.unclear("marun.jpg")])
  expect shown([Photo { ..sample(1), vetoes }, sample(2)]) == [2]
}

test "a slot whose best picture is already shown takes the next best" {
  expect shown([sample(1, "red", view: 1), sample(2, view: 1), sample(1, "red")]) == [1, 2]
}

test "a tie goes to the earlier photo" { expect shown([sample(2), sample(1)]) == [2] }

test "the first filled slots keep their pictures, and a gap takes no room" {
  photos = [sample(3, view: 2), sample(2, view: 1), sample(1)]
  expect shown(photos, 2) == [1, 2]
  expect shown(photos[..2], 2) == [2, 3]
}

test "extras are taken by color and size, then color, then size, then neither" {
  photos = [
    sample(5),
    sample(4, size: "l"),
    sample(3, "red"),
    sample(1, "red", "l"),
    sample(2, "red", "l"),
  ]
  in_order: List<u8> = [1, 2, 3, 4, 5]
  limit = each(1..6)
  expect shown(photos, limit) == in_order[..limit]
}

test "equal extras go by slot and then by name, even if one names the main view" {
  photos = [
    sample(4, view: 1),
    sample(5, view: 1),
    sample(2),
    sample(1, view: 0),
    sample(3, view: 0),
  ]
  expect shown(photos, 3) == [1, 2, 4]
  expect shown(photos, 4) == [1, 2, 3, 4]
  expect shown(photos, 5) == [1, 2, 3, 4, 5]
}

test "a general picture that names a view stays out once a specific one has its slot" {
  view: Slot = each(0, 1)
  expect shown([sample(1, view: view), sample(2, "red", view: view)], 9) == [2]
}

test "a gallery is ready only with a main picture" {
  expect not Gallery.fill(red_large, [], 3).is_ready()
  expect not Gallery.fill(red_large, [sample(1, view: 1)], 3).is_ready()
  expect Gallery.fill(red_large, [sample(1)], 3).is_ready()
}
