// Why raising the limit only adds pictures.
part of gallery

// The same pictures, in slot order, and within a slot in the order taken.
spec fn is_arranged(shown: [Photo], taken: [Photo]) -> Bool {
  is_permutation(shown, taken) and every later in 0..shown.size {
    every earlier in 0..later { goes_before(shown[earlier], shown[later], taken) }
  }
}

spec fn goes_before(first: Photo, second: Photo, taken: [Photo]) -> Bool {
  first.subject.slot() < second.subject.slot()
    or (first.subject.slot() == second.subject.slot() and appears_before(taken, first, second))
}

// The larger list has all of the smaller one's pictures, in the same order.
spec fn only_adds(smaller: [Photo], larger: [Photo]) -> Bool {
  (every photo in smaller { larger.has(photo) }) and every later in 0..smaller.size {
    every earlier in 0..later { appears_before(larger, smaller[earlier], smaller[later]) }
  }
}

proof fn taking_more_only_adds(smaller: [Photo], larger: [Photo], fewer: [Photo], more: [Photo]) {
  require is_arranged(smaller, fewer), is_arranged(larger, more)
  require fewer.is_prefix_of(more), all_differ(more)
  claim only_adds(smaller, larger)

  prove every later in 0..smaller.size {
    every earlier in 0..later {
      goes_before(smaller[earlier], smaller[later], more)
        and not goes_before(smaller[later], smaller[earlier], more)
    }
  }
}

pub proof fn raising_the_limit_only_adds(
  variant: Variant,
  photos: [Photo],
  slot_count: Size,
  low: Limit,
  high: Limit,
) {
  require low <= high

  spec smaller = Gallery.fill(variant, photos, slot_count, low)
  spec larger = Gallery.fill(variant, photos, slot_count, high)
  claim only_adds(smaller.photos, larger.photos)
  claim smaller.is_ready() == larger.is_ready()
  claim smaller.filled == Gallery.fill(variant, photos, slot_count, none).photos

  spec queue = smaller.filled + extras_among(compatible_photos(variant, photos), smaller.filled)
  taking_more_only_adds(
    smaller.photos,
    larger.photos,
    queue.first_items(low),
    queue.first_items(high),
  )
}
