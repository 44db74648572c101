// Why the best choice among the photos keeps the rules about the pictures that were sent.
part of plan

proof fn keeps_to_what_was_sent(
  gallery: Gallery,
  photos: [Photo],
  pictures: [Picture],
  slot_count: Int,
) {
  require are_photos_in(photos, pictures), is_filled_from(gallery, photos, slot_count)
  claim shows_only(gallery, pictures)

  prove every photo in gallery.photos { photos.has(photo) }
}

proof fn keeps_colors_apart(
  gallery: Gallery,
  photos: [Photo],
  pictures: [Picture],
  slot_count: Int,
) {
  require are_photos_in(photos, pictures), is_filled_from(gallery, photos, slot_count)
  claim shows_no_other_color(gallery, pictures)

  variant = gallery.variant
  own = photos.filter(photo => photo.subject.product == variant.product)
  prove every photo in gallery.photos {
    every other in pictures {
      if other.digest == photo.digest {
        not other.reading.names_other_color(variant.product, variant.color)
      }
    }
  } by {
    prove photos.has(photo) and is_compatible(photo, variant, own)
    prove not is_in_doubt(photo.subject, photo.digest, pictures)
    if photos.first_where(each => other.is_photo(each)) is some(twin) {
      prove other.reading.describes(twin.subject)
      prove if other.reading.products.has(variant.product) { own.has(twin) }
    } else {
      prove other.subject is none
      prove not other.reading.may_overrule(photo.subject)
    }
  }
}

proof fn keeps_the_best(gallery: Gallery, photos: [Photo], pictures: [Picture], slot_count: Int) {
  require are_photos_in(photos, pictures), is_filled_from(gallery, photos, slot_count)
  require every picture in pictures { picture.slot_is_below(slot_count) }
  claim overlooks_none(gallery, pictures)

  variant = gallery.variant
  own = photos.filter(photo => photo.subject.product == variant.product)
  prove every twin in own {
    if twin.subject.color is not none and twin.subject.color != variant.color {
      is_of_other_color(twin.digest, variant, pictures)
    }
  } by {
    prove photos.has(twin)
    if pictures.first_where(each => each.is_photo(twin)) is some(other) {
      prove other.reading.describes(twin.subject)
      prove other.reading.names_other_color(variant.product, variant.color)
    }
  }

  prove every photo in photos {
    if photo.subject.fits(variant)
        and photo.subject.slot() < slot_count
        and not is_of_other_color(photo.digest, variant, pictures)
        and not is_in_doubt(photo.subject, photo.digest, pictures) {
      is_accounted_for(photo.subject, photo.digest, gallery.photos)
    }
  } by {
    prove own.has(photo) and is_compatible(photo, variant, own)
  }
}
