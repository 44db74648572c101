# Notes

## Open questions
- **Should a photo with an unknown word in its name be used?** It isn't, since the word could be a color that the synonym list lacks. The preview lists such words, for staff to define or ignore.
- **Is a photo that names no view a main picture?** It is, so `KM01-merah.jpg` is enough to release the red variants.
- **What if the same contents arrive under two colors of a product?** One name may be wrong, so neither is used. That also stops a size chart that was copied for each color: keep one copy, with no color in its name.
- **Is a color or a size more specific?** A color, since it changes more of what a buyer sees.

## Rules that must always hold
1. A picture naming one color never appears under another, even through a copy whose name has no color.
2. A picture appears only under the product, size and view that it names.
3. A specific picture beats a general one for the same slot, and no slot is left empty that a picture could fill.
4. No gallery shows the same contents twice.
5. A variant without a main picture gets no upload folder, and every other variant gets one.
6. Upload folders hold just what staff previewed, and appear complete or not at all.
7. The sellers' photos, the catalog and the synonym list are never changed.
