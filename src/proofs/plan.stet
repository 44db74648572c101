// Why the best choice among the photos keeps the rules about the pictures that were sent.
part of plan

proof fn keeps_to_what_was_sent(
  gallery: Gallery,
  photos: [Photo],
  pictures: [Picture],
  slot_count: Int,
) {
  require are_photos_in(photos, pictures), is_filled_from(gallery, photos, slot_count)
  claim shows_only(gallery, pictures)
}

proof fn keeps_colors_apart(
  gallery: Gallery,
  photos: [Photo],
  pictures: [Picture],
  slot_count: Int,
) {
  require are_photos_in(photos, pictures), is_filled_from(gallery, photos, slot_count)
  claim shows_no_other_color(gallery, pictures)
  claim shows_none_in_doubt(gallery, pictures)

  variant = gallery.variant
  own = photos.filter(photo => photo.subject.product == variant.product)
  prove every photo in gallery.photos {
    every other in pictures {
      if other.digest == photo.digest {
        not other.reading.names_other_color(variant.product, variant.color)
      }
    }
  } by {
    prove photos.has(photo) and is_compatible(photo, variant, own)

    // That rules out a copy with a clear name, and this rules out one with an unclear name.
    prove not is_in_doubt(photo.subject, photo.digest, pictures)
  }
}

proof fn keeps_the_best(gallery: Gallery, photos: [Photo], pictures: [Picture], slot_count: Int) {
  require are_photos_in(photos, pictures), is_filled_from(gallery, photos, slot_count)
  require every picture in pictures { picture.slot_is_below(slot_count) }
  claim overlooks_none(gallery, pictures)

  variant = gallery.variant
  own = photos.filter(photo => photo.subject.product == variant.product)
  prove every twin in own {
    if twin.subject.color is not none and twin.subject.color != variant.color {
      is_of_other_color(twin.digest, variant, pictures)
    }
  }
}
