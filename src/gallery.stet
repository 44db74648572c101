// Chooses the pictures for one variant's gallery.
part proofs/gallery

// A position in a gallery. Each view, such as the back, has one.
pub type Slot = Size
pub const main_slot: Slot = 0

// The most pictures that the marketplace takes for one variant.
pub type Limit = Int where 1 <= it <= 99

// The SHA-256 of a file's bytes.
pub type Digest = [u8; 32]

// Each case's name is also its file extension.
pub type Format = jpg | png | gif | webp

// Products, colors and sizes have one spelling each by the time they get here, so `==` is enough.
pub data Variant {
  sku: Text,
  product: Text,
  color: Text?,
  size: Text?,
  label: Text = "",  // The color and size as the catalog spells them.
}

// What a photo's name says that it shows. A part is none if the name doesn't mention it.
pub data Subject { product: Text, color: Text? = none, size: Text? = none, view: Slot? = none }

pub data Photo {
  name: Text,
  subject: Subject,
  digest: Digest,
  format: Format,
  vetoes: List<Veto> = [],  // copies.stet works these out.
}

// Another file with a photo's contents, whose name keeps the photo from some variants.
pub type Veto =
  | unclear(file: Text)             // It may hide any color, so it bars every variant.
  | color(file: Text, color: Text)  // It names this color, so it bars the others.

pub fn Veto.bars(self, color: Text?) -> Bool {
  match self {
    :unclear(_) => true
    :color(_, named) => color != named
  }
}

// Returns the first copy that keeps the photo from this variant.
pub fn Photo.veto_for(self, variant: Variant) -> read Veto? {
  @vetoes.first_where(veto => veto.bars(variant.color))
}

pub fn Subject.slot(self) -> Slot { @view else main_slot }

fn Subject.names_other_color(self, variant: Variant) -> Bool {
  @color is not none and @color != variant.color
}

pub fn Subject.fits(self, variant: Variant) -> Bool {
  claim result
    == (@product == variant.product
      and (@color is none or @color == variant.color)
      and (@size is none or @size == variant.size))

  @product == variant.product
    and not @names_other_color(variant)
    and (@size is none or @size == variant.size)
}

// How closely the name singles out a variant. A color outweighs a size.
pub fn Subject.closeness(self) -> Int {
  (if @color is none { 0 } else { 2 }) + (if @size is none { 0 } else { 1 })
}

// A color or a size outweighs saying that a main picture is one.
pub fn Subject.specificity(self) -> Int {
  2 * @closeness() + (if @view is none { 0 } else { 1 })
}

pub proof fn specific_beats_general(specific: Subject, general: Subject) {
  spec wins = specific.specificity() > general.specificity()
  claim if specific.color is not none and general.color is none { wins }
  claim if specific.color == general.color {
    if specific.size is not none and general.size is none { wins }
  }

  claim if specific.color == general.color and specific.size == general.size {
    if specific.view is not none and general.view is none { wins }
  }
}

pub type Gallery {
  pub readonly variant: Variant,
  pub readonly limit: Limit?,
  pub readonly filled: List<Photo>,  // Each filled slot's picture, even if there's no room for it.
  pub readonly photos: List<Photo>,  // What's shown and uploaded, in order.
}
  claim if @limit is some(limit) { @photos.size <= limit }
  // A picture naming one color never appears under another.
  claim every photo in @photos {
    if photo.subject.color is some(color) { @variant.color == color }
  }
  claim every photo in @photos { photo.subject.fits(@variant) }
  // The pictures are in slot order, and none repeats another's contents.
  claim every later in 0..@photos.size {
    every earlier in 0..later {
      @photos[earlier].subject.slot() <= @photos[later].subject.slot()
    }
  }
  claim all_differ(@photos)
  claim is_one_to_a_slot(@filled) and all_differ(@filled)
  // An extra never costs a slot its picture, and with no limit there are no extras.
  claim if @limit is some(limit) {
    every at, own in @filled {
      if at < limit { @photos.has(own) }
    }
  } else {
    @photos == @filled
  }
  // An extra comes after its slot's own picture.
  claim every at, photo in @photos {
    any own in @photos[..at + 1] {
      @filled.has(own) and own.subject.slot() == photo.subject.slot()
    }
  }

spec fn all_differ(photos: [Photo]) -> Bool {
  every later in 0..photos.size {
    every earlier in 0..later { photos[earlier].digest != photos[later].digest }
  }
}

spec fn is_one_to_a_slot(photos: [Photo]) -> Bool {
  every later in 0..photos.size {
    every earlier in 0..later {
      photos[earlier].subject.slot() < photos[later].subject.slot()
    }
  }
}

pub fn Gallery.photo_in(self, slot: Slot) -> read Photo? {
  @filled.first_where(photo => photo.subject.slot() == slot)
}

// A slot that shows nothing is either a gap, or filled with no room for its picture.
pub fn Gallery.is_gap(self, slot: Slot) -> Bool { @photo_in(slot) is none }

// Names the slot's own picture, and then its extras.
pub fn Gallery.names_shown_in(self, slot: Slot) -> List<Str> {
  @photos.filter_map(photo => if photo.subject.slot() == slot { photo.name[..] } else { none })
}

// A gallery that isn't ready is held back.
pub fn Gallery.is_ready(self) -> Bool {
  claim result == any photo in @photos { photo.subject.view is none or photo.subject.view == 0 }
  claim result == not @is_gap(main_slot)

  @photos.any(photo => photo.subject.slot() == main_slot)
}

// The photo fits the variant, and no copy keeps it from there.
pub spec fn is_compatible(photo: Photo, variant: Variant) -> Bool {
  photo.subject.fits(variant) and every veto in photo.vetoes { not veto.bars(variant.color) }
}

fn compatible_photos(variant: Variant, photos: [Photo]) -> List<Photo> {
  claim every photo in result { photos.has(photo) and is_compatible(photo, variant) }
  claim every photo in photos {
    if is_compatible(photo, variant) { result.has(photo) }
  }

  photos.filter(photo => photo.subject.fits(variant) and photo.veto_for(variant) is none)
}

// Either the photo's slot holds one that's at least as specific, or an earlier slot already shows
// its contents.
pub spec fn is_accounted_for(subject: Subject, digest: Digest, chosen: [Photo]) -> Bool {
  any shown in chosen {
    (shown.subject.slot() == subject.slot()
        and shown.subject.specificity() >= subject.specificity())
      or (shown.subject.slot() < subject.slot() and shown.digest == digest)
  }
}

fn can_fill(photo: Photo, slot: Slot, chosen: [Photo]) -> Bool {
  photo.subject.slot() == slot and chosen.all(shown => shown.digest != photo.digest)
}

fn best_for(slot: Slot, candidates: [Photo], chosen: [Photo]) -> Photo? {
  claim if result is some(best) { candidates.has(best) and can_fill(best, slot, chosen) }
  claim every photo in candidates {
    if can_fill(photo, slot, chosen) {
      result is some(best) and best.subject.specificity() >= photo.subject.specificity()
    }
  }

  candidates
    .filter(photo => can_fill(photo, slot, chosen))
    .min_by(photo => -photo.subject.specificity())
}

fn fill_slots(candidates: [Photo], slot_count: Size) -> List<Photo> {
  claim is_one_to_a_slot(result) and all_differ(result)
  claim every photo in result { candidates.has(photo) }
  claim every photo in candidates {
    if photo.subject.slot() < slot_count { is_accounted_for(photo.subject, photo.digest, result) }
  }

  var chosen = List<Photo>()
  for slot in 0..slot_count {
    invariant every photo in chosen { candidates.has(photo) and photo.subject.slot() < slot }

    // A slot is settled once it's passed, since later ones only add to what's chosen.
    invariant every photo in candidates {
      if photo.subject.slot() < slot { is_accounted_for(photo.subject, photo.digest, chosen) }
    }

    if best_for(slot, candidates, chosen) is some(best) { chosen.push(best) }
  }

  chosen
}

// A general back or size chart stays out once a specific one has replaced it.
fn may_be_extra(subject: Subject, filled: [Photo]) -> Bool {
  filled.any(own => {
    own.subject.slot() == subject.slot()
      and (subject.view is none or own.subject.specificity() == subject.specificity())
  })
}

spec fn has_contents(photos: [Photo], digest: Digest) -> Bool {
  any photo in photos { photo.digest == digest }
}

// Returns the extras in the order that they're taken, however many there are.
fn extras_among(candidates: [Photo], filled: [Photo]) -> List<Photo> {
  claim every photo in result {
    candidates.has(photo) and may_be_extra(photo.subject, filled)
  }

  claim if all_differ(filled) { all_differ(filled + result) }
  claim every photo in candidates {
    if may_be_extra(photo.subject, filled) { has_contents(filled + result, photo.digest) }
  }

  var eligible = candidates.filter(photo => may_be_extra(photo.subject, filled))
  eligible.sort_by(photo => (-photo.subject.closeness(), photo.subject.slot()))
  var taken = Set.of(filled.map(photo => photo.digest)), extras = List<Photo>()
  for at, photo in eligible {
    invariant every digest: Digest { taken.has(digest) == has_contents(filled + extras, digest) }
    invariant every earlier in eligible[..at] { taken.has(earlier.digest) }

    if taken.has(photo.digest) { continue }
    taken.add(photo.digest)
    extras.push(photo)
  }

  extras
}

// Of these photos with the same contents, names the one that the gallery shows, or would show with
// a large enough limit.
pub fn Gallery.choice_among(self, copies: [Photo]) -> Text? {
  if @filled.first_where(own => own.digest == copies[0].digest) is some(own) { return own.name }
  if @limit is none { return none }
  extras_among(compatible_photos(@variant, copies), @filled).first()?.name
}

// The gallery shows only compatible photos, and passes over none that would do better.
pub spec fn is_best_choice(gallery: Gallery, photos: [Photo], slot_count: Int) -> Bool {
  (every photo in gallery.filled + gallery.photos {
    photos.has(photo) and is_compatible(photo, gallery.variant)
  })
    and every photo in photos {
      if is_compatible(photo, gallery.variant) and photo.subject.slot() < slot_count {
        is_accounted_for(photo.subject, photo.digest, gallery.filled)
      }
    }
}

// The name has a view, whose slot a more specific picture has filled.
spec fn is_replaced(subject: Subject, filled: [Photo]) -> Bool {
  any own in filled {
    subject.view == own.subject.slot() and own.subject.specificity() > subject.specificity()
  }
}

// Fills the slots in order, from the photos of the variant's product, and then any room that a
// limit leaves. A tie goes to the photo that's earlier in the list.
pub fn Gallery.fill(
  variant: Variant,
  photos: [Photo],
  slot_count: Size,
  limit: Limit? = none,
) -> Gallery {
  claim result.variant == variant and result.limit == limit
  claim is_best_choice(result, photos, slot_count)

  claim every photo in result.photos { not is_replaced(photo.subject, result.filled) }

  // No room is left while a picture could take it.
  claim if limit is some(room) and result.photos.size < room {
    every photo in photos {
      if is_compatible(photo, variant)
          and photo.subject.slot() < slot_count
          and not is_replaced(photo.subject, result.filled) {
        has_contents(result.photos, photo.digest)
      }
    }
  }

  // The limit only decides how much of the queue is taken.
  spec compatible = compatible_photos(variant, photos)
  claim result.filled == fill_slots(compatible, slot_count)
  claim if limit is some(room) {
    is_arranged(
      result.photos,
      (result.filled + extras_among(compatible, result.filled)).first_items(room),
    )
  }

  candidates = compatible_photos(variant, photos)
  filled = fill_slots(candidates, slot_count)
  room = limit else return Gallery { variant, limit, filled, photos: filled }
  queue = filled + extras_among(candidates, filled)
  Gallery { variant, limit, filled, photos: in_slot_order(queue.first_items(room)) }
}

// The sort is stable, so each extra follows its slot's picture, in the order taken.
fn in_slot_order(taken: [Photo]) -> List<Photo> {
  claim is_arranged(result, taken)

  taken.sorted_by(photo => photo.subject.slot())
}
