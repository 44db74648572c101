# Notes

## Rules that must always hold
1. A picture naming one color never appears under another, even through a copy that names the same product or none, and even if it's skipped or the rest of its own name is unclear.
2. A picture appears only under the product, size and view that it names.
3. A specific picture beats a general one for the same slot, and no slot is left empty that a picture could fill, unless an earlier slot has that picture or the limit leaves no room. Skipped files don't count.
4. No gallery shows the same contents twice.
5. A variant without a main picture gets no upload folder, and every other variant gets one.
6. Upload folders hold just what staff previewed, and appear complete or not at all.
7. The sellers' photos, the catalog and the synonym list are never changed.
8. A picture named after one color's SKU never appears under another color, even if that SKU is also the product's code. The exception is README.md's limit, a SKU straight after a `counter` word.
9. Two sizes, colors or codes that differ by a final `+` never get each other's pictures, within README.md's limit.
10. Changing a camera's counter in a name never changes which variants and view the picture fits.
11. No gallery has more pictures than `--max-pictures`, and an extra never costs a slot its picture.
12. Raising the limit only adds pictures: those already there stay, in the same order, and the same variants are held back.
13. Extras keep the rules above: never under another product, color or size, and never the same contents twice in a gallery.
14. A skipped file is in no gallery, as a slot's picture or as an extra.
15. Skipping a file never lets a copy appear under a color that the file's name kept it from.
16. A number that may be one of a product's shades never passes for a shot's number, unless the synonym list says that it means something else.
17. A photo that's named with a SKU and a shot's number isn't set aside because another product's code starts like the end of that SKU.

## Other rules
- Case and punctuation don't count in names, apart from a final `+`, and a word ends where digits begin or end: `KM-01` is `km01`, but not `KM1`.
- A `+` is also `plus` directly after a `+` that is, unless a letter or a digit comes directly after it. So `A++` differs from `A+`.
- The `plus` that a `+` stands for is unknown until something defines it. Labels and upload folders keep the catalog's spelling.
- A photo with an unknown word isn't used, and the preview lists such words, for staff to define or ignore.
- A photo that names no view is a main picture, so `KM01-merah.jpg` is enough to release the red variants.
- The longest code wins. With the products `K1` and `K1-L`, `K1 L` is the second, and `K1/L` is the first in size L.
- A phrase hides the shorter ones inside it, so `merah muda` isn't red, and an ignored `latar putih` isn't white. A size never hides a color.
- A number that could belong to a size or to what's before it leaves the size unclear, as in `detail 2 XL`, or in `KM01 2XL` with the SKU `KM01-2` or the color 2. Otherwise, words that spell a SKU are that SKU, unless they begin a longer color.
- A name is set aside if a word could belong to a code, or to a longer color or size, as in `Rose gold` with the product Rose and the color rose gold, or `KM2 3XL` with the products KM2 and KM2-3. Folders settle it: `Rose/gold`.
- A word that's both a color and a size is the color, unless the product has only that size.
- A camera's counter, even in brackets, is never a code, a color, a size, a view or an unknown word, or part of one, so the rules about numbers here don't apply to it. Only the first number after a `counter` word can be one, and a shorter number is read as it is after an ignored word.
- If a product has several colors, and a name with no color spells one of them, or its SKU, as far as a counter, the name is set aside whatever the counter is. So with `counter,dsc` and the red SKU `K1-DSC-1001`, `K1-DSC-1001.jpg` isn't used.
- A number that isn't in the synonym list is a color or a size only if the product has it. Otherwise it counts shots and is skipped, unless the product has numbered colors or it could be a size, when it's an unknown word. Numbers in the synonyms of the product's colors and sizes count too, even beside a word, as in `shade 02`, and so do full-width digits.
- If a product has numbered sizes, another number could be a size unless it's one digit and under half of each size, or over ten times each. With the sizes 40 and 41, `SP1 42` is set aside, and `SP1 2` and `SP1 2041` are shared. So a US size 9 among European sizes passes for a shot.
- With the shade or size 2, `LP1 (2)` is that variant, and not a second copy. But `LP1 detail 2` is the view `detail 2`, if that's listed, for every shade.
- A leftover number just before a size (`5XL`), or just after a numbered one (`41.5`, and so also `41-2`), is an unknown word, even if that number is ignored. `41 (2)` is a second shot. A 5 just after a numbered size, or a repeated digit as in the shade `7.7`, is unknown even if it's also a color, a size or a view.
- A number isn't skipped, even if it's ignored, where one of the product's SKUs has a number that isn't its size. With the SKUs `KM01-1` and `KM01-2`, `KM01-3` and `KM01/1` are set aside, and so is a leftover number with as many digits as one that begins a SKU, such as a barcode. With a word between them, as in `KM01 warna 2`, the 2 counts shots, so the photo is shared across colors. The end of a SKU isn't taken for the start of another, so `M01-R-M_1` is a shot, unless what comes before that end is a code too, as in `K1-R-2` with the product `K1` and the SKUs `K1-R` and `R-2`.
- Nor is a number skipped where a product's code has one. With the products `KM2` and `KM2-3`, `KM2-4` and `KM2 1` are set aside, but `KM2/1`, `KM2 (1)` and `KM2 merah 1` count shots. That takes a whole code in the name, and not just its end. So the product `M200` doesn't affect `KM01-R-M_1`, but the product `KM01-R-M-2` does set it aside.
- A name with no color is set aside if it spells the start of a SKU, and the last word or number of that would by itself be read as a view, or as a size that isn't the SKU's. With the red SKU `K-M-XL`, `K-M` is set aside, and `K ukuran M` is shared. `SP1-40` is set aside with the SKU `SP1-40-38` in size 38, but not with `SP1-40-R` in size 40 or `SP1-40.5-R` in size 40.5, where the number spells the SKU's size or part of it. A start that's only part of the product's code doesn't count, so `S01 S` is size S, even with the SKU `S01-R-M`.
- A number in round brackets, anywhere in a name, isn't part of a longer phrase, or of a code unless the catalog has the brackets too: `KM01 (2) belakang` is the back of `KM01`. If that number is a whole code, and not a repeat, the name is set aside, since it may number a copy. With three digits or more it's taken for a code, listed or not.
- Square brackets are just punctuation, so `KM01 [2]` is the SKU `KM01-2`.
- A color is more specific than a size.
- A color that a name gets from a product's code, because that's also a SKU, counts for ranking and for copies as a written one does. A name with an unknown word or an unlisted SKU doesn't get it, so with the red SKU `KM01`, `KM01 marun.jpg` stops a copy called `KM01.jpg` or `KM01 merah.jpg`.
- Of two equally specific main pictures, one that names the view wins. Any other tie goes by name order, and so does the choice of which copy a reason names.
- Name order compares words, with the folders and without the extension. Case, punctuation and brackets don't count. Numbers go by value and come before other words, which go in byte order, and a name that runs out of words comes first. The byte order of the whole names settles what's left, and sorts the unused files.
- Slots are filled in order, and a picture isn't kept for the view that its copy names. If `K1 1.jpg` is a copy of `K1 belakang.jpg`, it's the main picture and the back is a gap, even though `K1 2.jpg` could have been main.
- With `--max-pictures N`, the first N filled slots keep their pictures, and each later one has no room, which isn't a gap. A slot that nothing fills is a gap wherever it is.
- Extras take the room that's left. An extra could have filled a slot, and either names no view or is as specific as its slot's picture. They're taken by color and size, then color, then size, then neither, and among equals by slot and name order. So naming the main view doesn't put one extra ahead of another. Each follows its slot's picture.
- With a limit, an unused picture has the reason `no room in the gallery` if a larger one would show it under any variant, even one above 99. The other reasons are the same for every limit, so one may name a picture that has no room itself.
- If the same contents arrive under two colors of a product, neither is used. That also stops a size chart that was copied for each color: keep one copy, with no color in its name.
- A color named under one product doesn't restrict a copy under another. If `KM01.jpg` is a copy of `KM02 merah.jpg`, it appears under the blue KM01.
- A copy that names no product counts only if it has a known color. So `merah/IMG_2041.jpg` stops a copy called `KM01.jpg` or `KM01 biru.jpg`, but `marun/IMG_2041.jpg` doesn't while `marun` is unknown.
- A photo with no color isn't used while a copy of it has an unknown word, an unlisted SKU or a contradictory name. Nor is a photo with a color, if that copy names its product, unless the copy also names that color and no other. So `KM01 baru.jpg` stops a copy called `KM01 biru.jpg`, but `KM01 biru baru.jpg` doesn't, and nor does `KM01 biru tua.jpg` until dark blue is listed.
- A skipped name stops its copies just as it does when it isn't skipped. So a copy with the wrong color or an unknown word in its name has to be renamed or removed, or its word listed, though a skipped file's words aren't among the words to add.
- A reason names a skipped file only if that's what stops a copy. For a copy under another color, a file that isn't skipped is named first. Among unclear copies, name order decides, skipped or not.
- `--skip` takes the next argument as the name, even if it starts with a dash. If several names aren't listed, the message has them all.
- Copies are files with the same bytes. A resized or re-saved photo is a different picture.
- Pictures are JPEG, PNG, GIF or WebP by their first bytes, which also decide the staged file's extension.
- Names that start with a dot are left out silently, so `--skip` refuses them. Links and special files are listed as unused. A file that can't be read stops the run, even if it's skipped.
- Staged pictures are numbered without holes. Only a gap at `main` holds a variant back, and `stage` refuses if every variant is held back.
- An output that's a broken link is refused.
- The approval code covers the staged paths and contents, so it outlasts changes that don't affect them.
- The page links to the photos by their full paths, so it works only where those paths do.
- A synonym list is refused if it gives a word two meanings, as a `counter` row and an `ignore` row would. Rows of one kind that start with the same word add up.
- A catalog is refused if two rows have the same SKU or the same product, color and size, if two codes read the same in a name, if a SKU starts with a dot or has a slash, a backslash or a control character, or if a color or a size is also a view or an ignored word.
- A SKU that's too long for a folder's name passes the preview. If its variant is ready, `stage` then fails with exit code 3, and creates nothing.
