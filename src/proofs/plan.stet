// Why the best choice among the photos keeps the rules about the pictures that were sent.
part of plan

proof fn keeps_to_what_was_sent(
  gallery: Gallery,
  photos: [Photo],
  pictures: [Picture],
  skipped: Set<Text>,
  slot_count: Int,
) {
  require are_photos_in(photos, pictures, skipped), is_filled_from(gallery, photos, slot_count)
  claim shows_only(gallery, pictures)
  claim shows_none_skipped(gallery, skipped)
}

proof fn keeps_colors_apart(
  gallery: Gallery,
  photos: [Photo],
  pictures: [Picture],
  skipped: Set<Text>,
  slot_count: Int,
) {
  require are_photos_in(photos, pictures, skipped), is_filled_from(gallery, photos, slot_count)
  claim shows_no_other_color(gallery, pictures)
  claim shows_none_in_doubt(gallery, pictures)
}

proof fn keeps_the_best(
  gallery: Gallery,
  photos: [Photo],
  pictures: [Picture],
  skipped: Set<Text>,
  slot_count: Int,
) {
  require are_photos_in(photos, pictures, skipped), is_filled_from(gallery, photos, slot_count)
  require every picture in pictures { picture.slot_is_below(slot_count) }
  claim overlooks_none(gallery, pictures, skipped)
}
