# Notes
These are the rules that the program keeps. README.md explains its terms, and lists the known limits,
where a name is misread in spite of these rules.

## Rules that must always hold
1. A picture that names one color, by a word or by a SKU, never appears under another, in a slot or as an extra. That holds even if the SKU is also the product's code. It also holds for the picture's copies, if its name has their product or none, even if it's skipped or the rest of its name is unclear.
2. A picture appears only under the product, size and view that it names, in a slot or as an extra.
3. A specific picture beats a general one for the same slot, and no slot is left empty that a picture could fill, unless an earlier slot has that picture or the limit leaves no room. Skipped files don't count.
4. No gallery shows the same contents twice, or shows a skipped file.
5. No gallery has more pictures than `--max-pictures`, and an extra never costs a slot its picture. Raising the limit only adds pictures: those already there stay, in the same order, and the same variants are held back.
6. A variant without a main picture gets no upload folder, and every other variant gets one.
7. Upload folders hold just what staff previewed, and appear complete or not at all.
8. The sellers' photos, the catalog and the synonym list are never changed.
9. Two sizes, colors or codes that differ by a final `+` never get each other's pictures.
10. Changing a camera's counter in a name never changes which variants and view the picture fits.
11. A number that may be one of a product's shades never passes for a shot's number, unless the synonym list says that it means something else.
12. A photo that's named with a SKU and a shot's number isn't set aside because another product's code starts like the end of that SKU. If that code starts with the whole SKU, rule 2 comes first.

## Other rules

### Words and phrases
- Case and punctuation don't count in names, apart from a final `+` and round brackets around a number. A word ends where digits begin or end: `KM-01` is `km01`, but not `KM1`.
- The `plus` that a `+` stands for is unknown until something defines it. Labels and upload folders keep the catalog's spelling.
- A phrase hides the shorter ones inside it, so `merah muda` isn't red, and an ignored `latar putih` isn't white. A size never hides a color.
- A word that's both a color and a size is the color, unless the product has only that size.

### Codes
- The longest code wins. With the products `K1` and `K1-L`, `K1 L` is the second, and `K1/L` is the first in size L. Words that spell a SKU are that SKU, unless they begin a longer color.
- A name is set aside if a word could belong to a code, or to a longer color or size, as in `Rose gold` with the product Rose and the color rose gold, or `KM2 3XL` with the products KM2 and KM2-3. Folders settle it: `Rose/gold`.
- A color that a name gets from a product's code, because that's also a SKU, counts for ranking and for copies as a written one does. A name with an unknown word or an unlisted SKU doesn't get it, so with the red SKU `KM01`, `KM01 marun.jpg` stops a copy called `KM01.jpg` or `KM01 merah.jpg`.
- A number in round brackets, anywhere in a name, isn't part of a longer phrase, or of a code unless the catalog has the brackets too: `KM01 (2) belakang` is the back of `KM01`. If that number is a whole code, and not a repeat, the name is set aside, since it may number a copy. With three digits or more it's taken for a code, listed or not.

### Names that look like part of a code
- A number sets a name aside, even if it's ignored, where one of the product's SKUs has a number that isn't its size. With the SKUs `KM01-1` and `KM01-2`, `KM01-3` and `KM01/1` are set aside, and so is a leftover number with as many digits as one that begins a SKU, such as a barcode. The end of a SKU isn't taken for the start of another, so `M01-R-M_1` is a shot, unless what comes before that end is a code too, as in `K1-R-2` with the product `K1` and the SKUs `K1-R` and `R-2`.
- So does a number where a product's code has one. With the products `KM2` and `KM2-3`, `KM2-4` and `KM2 1` are set aside, but `KM2/1`, `KM2 (1)` and `KM2 merah 1` count shots. That takes a whole code in the name, and not just its end, so the product `M200` doesn't affect `KM01-R-M_1`.
- A name with no color is set aside if it spells the start of a SKU, and the last word or number of that would by itself be read as a view, or as a size that isn't the SKU's. With the red SKU `K-M-XL`, `K-M` is set aside, and `K ukuran M` is shared. `SP1-40` is set aside with the SKU `SP1-40-38` in size 38, but not with `SP1-40-R` in size 40 or `SP1-40.5-R` in size 40.5, where the number spells the SKU's size or part of it. A start that's only part of the product's code doesn't count, so `S01 S` is size S, even with the SKU `S01-R-M`.
- If a product has several colors, and a name with no color spells one of them, or its SKU, as far as a camera's counter, the name is set aside whatever the counter is. So with `counter,dsc` and the red SKU `K1-DSC-1001`, `K1-DSC-1001.jpg` isn't used.

### Numbers
- A number that isn't in the synonym list is a color or a size only if the product has it. Otherwise it counts shots, unless the product has numbered colors or it could be a size, when it's an unknown word. Numbers in the synonyms of the product's colors and sizes count too, even beside a word, as in `shade 02`, and so do full-width digits.
- If a product has numbered sizes, another number could be a size unless it's one digit and under half of each size, or over ten times each. With the sizes 40 and 41, `SP1 42` is set aside, and `SP1 2` and `SP1 2041` are shared.
- With the shade or size 2, `LP1 (2)` is that variant, and not a second copy. But `LP1 detail 2` is the view `detail 2`, if that's listed, for every shade.
- A number that could belong to a size or to what's before it leaves the size unclear, as in `detail 2 XL`, or in `KM01 2XL` with the SKU `KM01-2` or the color 2.
- A leftover number just before a size (`5XL`), or just after a numbered one (`41.5`, and so also `41-2`), is an unknown word, even if that number is ignored. `41 (2)` is a second shot. A 5 just after a numbered size, or a repeated digit as in the shade `7.7`, is unknown even if it's also a color, a size or a view.
- None of these rules applies to a camera's counter, even one in brackets. A shorter number after a `counter` word is read as it is after an ignored word.

### Copies
- Copies are files with the same bytes. A resized or re-saved photo is a different picture.
- If the same contents arrive under two colors of a product, neither is used. That also stops a size chart that was copied for each color: keep one copy, with no color in its name.
- A copy that names no product counts only if it has a known color. So `merah/IMG_2041.jpg` stops a copy called `KM01.jpg` or `KM01 biru.jpg`, but `IMG_2041.jpg` doesn't.
- A photo with no color isn't used while a copy of it has a product and an unclear name. Nor is a photo with a color, if that copy names its product, unless the copy also names that color and no other. So `KM01 baru.jpg` stops a copy called `KM01 biru.jpg`, but `KM01 biru baru.jpg` doesn't, and nor does `KM01 biru tua.jpg` until dark blue is listed.

### Order and reasons
- Of two equally specific main pictures, one that names the view wins the slot. That doesn't put one extra ahead of another.
- In name order, case, punctuation and brackets don't count, and numbers come before other words, which go in byte order. The byte order of the whole names settles what's left, and sorts the unused files.
- A reason names the first in name order of the copies that stop a photo, skipped or not. But among copies under another color, one that isn't skipped comes first.
- With a limit, an unused picture has the reason `no room in the gallery` if a larger one would show it under any variant, even one above 99. The other reasons are the same for every limit, so one may name a picture that has no room itself.
- A skipped file has no other reason, and its unknown words aren't among the words to add, though they still stop its copies.

### Files and options
- Pictures are JPEG, PNG, GIF or WebP by their first bytes, which also decide the staged file's extension.
- Names that start with a dot are left out silently, so `--skip` refuses them. Links and special files are listed as unused. A file that can't be read stops the run, even if it's skipped.
- `--skip` takes the next argument as the name, even if it starts with a dash. If several names aren't listed, the message has them all.
- A synonym list is refused if it gives a word two meanings, as a `counter` row and an `ignore` row would. Rows of one kind that start with the same word add up.
- A catalog is refused if two rows have the same SKU or the same product, color and size, if two codes read the same in a name, if a SKU starts with a dot or has a slash, a backslash or a control character, or if a color or a size is also a view or an ignored word.

### Outputs
- Staged pictures are numbered without holes. `stage` refuses, and creates no folder, if every variant is held back.
- The approval code covers the staged paths and contents, so it outlasts changes that don't affect them.
- An output that's a broken link is refused.
- The page links to the photos by their full paths, so it works only where those paths do.
- A SKU that's too long for a folder's name passes the preview. If its variant is ready, `stage` then fails with exit code 3, and creates nothing.
