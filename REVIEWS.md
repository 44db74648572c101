# Reviews

## 2027-01-07, at efb3925
Tried with the built program: the edges of the naming rules, odd file names and SKUs, both separators,
outputs reached through links, a piped catalog, and a photo cut short. Also a kill, a changed photo and
a second run during `stage`. In 1,200 random shops with skips and limits, nothing panicked, each file was
either shown or unused, and the staged files were the previewed ones. 95,000 photos previewed in 3 s, and
one product with 3,000 variants and 18,000 photos in 4 s. The page was read, but not seen in a browser.

Catalog rows below are `sku,product,color,size`. A list that isn't given is the example's.

### Bugs, worst first
Bugs 1 and 2 have since been fixed, and so has "Skipping a file with an unknown color" below.

1. **A shade's number is skipped if its synonym has a word too, so the photo goes under every shade.**
   - Input: the rows `LP1-N,LP1,Nude,` and `LP1-R,LP1,Rose,`, the synonyms `color,nude,shade 01` and
     `color,rose,shade 02`, and `LP1 02.jpg`.
   - Right: it's set aside, with 02 unknown. NOTES.md says "Numbers in the synonyms of the product's colors
     and sizes count too". It is set aside if the catalog says `Shade 02`, and so is `LP1 40.jpg` with
     `size,L,eu 40`.
   - Seen: Rose's photo is the main picture of both Nude and Rose, and both are ready, with no warning.
2. **The start of a SKU goes under another color if its last word is a number.**
   - Input: the rows `SP1-10-38,SP1,Merah,38`, `SP1-10-40,SP1,Merah,40` and `SP1-40-38,SP1,Biru,38`,
     where 40 is blue's number, the synonyms `view,back,belakang`, and `SP1-40.jpg`.
   - Right: it's set aside, as `K-M.jpg` is with `K-M-XL`. NOTES.md says so of a name that spells the start
     of a SKU, whose last word "would be read as a view, or as a size that isn't the SKU's".
   - Seen: it's the main picture of red size 40, and releases it, with no warning. Views do it too: with
     `K1-1-M,K1,Merah,M`, `K1-2-M,K1,Biru,M`, `view,main,1` and `view,back,2`, red's `K1-1.jpg` is the main
     picture of both colors, and blue's `K1-2.jpg` is the back of both.
3. **A copy's number chooses a color if its round brackets are full-width,** as Chinese keyboards type them.
   - Input: the rows `KM01-1,KM01,Merah,` and `KM01-2,KM01,Biru,`, the synonyms `view,back,belakang`,
     and `KM01（2）.jpg`.
   - Right: it's shared, like `KM01 (2).jpg`. NOTES.md says that a number in round brackets isn't part of
     a code, and the program reads other full-width characters as plain ones.
   - Seen: it's read as the SKU `KM01-2`, so blue is ready and red is held back. `KM01 (２).jpg` and
     `KM01 ( 2 ).jpg` are read that way too.
4. **A valid synonym list with semicolons and decimal commas is refused.**
   - Input: the three lines `size;1,5 L;1,5 liter`, `size;2,5 L;2,5 liter;2500 ml` and
     `view;back;belakang;blkg`.
   - Right: it's read, since README.md allows semicolons, and rows may differ in length.
   - Seen: exit code 2, with `line 1: a row starts with color, size, view, ignore or counter, not "size;1"`.
     Some other lists of this kind are read.
5. **`--skip` refuses the name that the preview prints, if the file's name has a direction mark.**
   - Input: a photo called `K1 merah<U+200E>.jpg`. The preview prints `K1 merah�.jpg`. Give that to `--skip`.
   - Right: the file is skipped, since README.md says that NAME is "the exact name that the preview lists".
   - Seen: exit code 2, with `the preview lists no file called "K1 merah�.jpg"`. Only the real, invisible
     character works. The same goes for a byte that isn't UTF-8, which also appears under "Words to add" as
     a `�` that `ignore,�` doesn't match.
6. **The page's pictures don't load if the photo folder's path isn't UTF-8.**
   - Input: `--html`, with a photo folder whose name is the bytes `caf\xE9`, as from an old zip file.
   - Right: the links have `caf%E9`, which is the photos' full path.
   - Seen: they have `caf%F4%8F%BB%A9`, which doesn't exist, and the exit code is 0.

### For the owner to decide
Each of these was seen, and follows the notes or looks deliberate. All but the last three can put a picture
under the wrong color with no warning.
- **A SKU with no color, in a product that has colors.** With `TS1-POLOS,TS1,,` and `TS1-R,TS1,Merah,`,
  `TS1-POLOS.jpg` is also red's main picture, and releases it.
- **A SKU that's also a size.** With `A4,PS1,Merah,A3` and `A5,PS1,Biru,A4`, `PS1/A4.jpg` goes under blue.
  Rule 8 in NOTES.md doesn't have this exception.
- **A SKU's number, set apart from the code.** With the SKUs `KM01-1` and `KM01-2`, `KM01 warna 2.jpg`
  ("color 2") goes under both. So does `KM01 (102).jpg`, with `KM01-101` and `KM01-102`.
- **A SKU after a camera's word.** `K1/IMG_8990001.jpg` goes under every color, though that's red's SKU.
- **Skipping a file with an unknown color.** Skipping `K1 marun.jpg` puts its copy `K1.jpg` under red and
  blue. So a skip can add a wrong picture, and release variants.
- **A copy whose color doesn't count.** `K1.jpg` goes under every color although it's a copy of
  `K2 merah.jpg` or `marun/IMG_2041.jpg`, or the target of a link called `K1 merah.jpg`. So does `LP1.jpg`,
  a copy of `02/IMG_2041.jpg`, though 02 is one of LP1's shades.
- **The wrong size.** `CS1 S24+merah.jpg` goes under S24 and not S24+. `CS1.jpg` goes under S24+ although
  it's a copy of `CS1 S24.jpg`. `SP1 9.jpg`, a US size, goes under both 40 and 41.
- **A back as the main picture.** If `K1 1.jpg` is a copy of `K1 belakang.jpg`, it's the main picture,
  the back is a gap, and `K1 2.jpg` is unused.
- **A photo that's cut short.** A JPEG of just 12 bytes is a main picture, and releases its variants.

## 2027-01-07, second review, at c5b6b13
The code is the same as above, so those bugs are still open. This review looked at how one product's rows
affect another's photos, with about 57,000 names built from known answers in 1,490 catalogs of three products.
It also tried skipped names that are unclear, and one picture copied many times. Nothing was wrong with
each ASCII punctuation or control character in a photo's name (its page link, `--skip` and `stage`), odd
SKUs as folders, photos 1,900 folders deep, outputs that are hard links or pipes, or odd option values.
The page still hasn't been seen in a browser. Rows and lists are given as above.

### Bugs, worst first
Bugs 1 to 4 have since been fixed.

1. **A skipped name's numbered color is lost if another product comes first, so its copy goes under every shade.**
   - Input: the rows `K1-R,K1,Merah,`, `LP1-A,LP1,01,` and `LP1-B,LP1,02,`, the misfiled `K1/LP1 02.jpg`,
     its copy `LP1.jpg`, and `--skip 'K1/LP1 02.jpg'`.
   - Right: the copy isn't under 01. Rule 1 in NOTES.md holds "even if it's skipped or the rest of its own
     name is unclear". It's kept from 01 if the skipped name is `LP1 02 K1.jpg`, or if nothing is skipped.
   - Seen: it's the main picture of both 01 and 02, and releases them, with no warning. A copy called
     `LP1 01.jpg` goes under 01.
2. **A shade's number is skipped if the catalog has it in full-width digits, so the photo goes under every shade.**
   - Input: the rows `LP1-N,LP1,０１ Nude,` and `LP1-R,LP1,０２ Rose,`, and `LP1 02.jpg`.
   - Right: it's set aside with 02 unknown, as it is with `01 Nude` and `02 Rose`. NOTES.md says so of a
     product with numbered colors, and full-width digits are otherwise read as plain ones.
   - Seen: it's the main picture of both, with no warning. So is `LP1 03.jpg`, with the colors `０１` and
     `０２`, and `LP1 ②.jpg`, with `①Nude` and `②Rose`.
3. **A SKU and a shot's number are set aside if an unrelated product's code starts with the SKU's last word.**
   This takes only ordinary input, so it's likelier than the two above.
   - Input: the rows `KM01-R-M,KM01,Merah,M` and `M200-H,M200,Hitam,`, and `KM01-R-M_1.jpg`.
   - Right: it's the main picture of `KM01-R-M`, as it is without the M200 row. NOTES.md says that words
     that spell a SKU are that SKU, and `KM01 merah M 1.jpg` is used.
   - Seen: `looks like a code that isn't in the catalog: m 1`. The variant is held back, or gets a general
     picture in place of its own. `ignore,1,m 1` doesn't help. The product `B12` does the same to
     `KM01-B_1.jpg`, with the SKU `KM01-B`.
4. **A size's photos are set aside if the product's code starts with that size's letter.**
   - Input: the rows `S01-R-S,S01,Merah,S` and `S01-R-M,S01,Merah,M`, with `S01 S.jpg` and `S01 M.jpg`.
   - Right: each is its size's main picture, as with the product `T01`. NOTES.md sets aside the start of a
     SKU, as `K-M` is of `K-M-XL`, but this lone S is only the product code's first letter, and gives no color.
   - Seen: size M is ready, and S is held back with `looks like a code that isn't in the catalog: s`. So is
     `S01/S.jpg` in a product with no colors. `M01 M.jpg` and `L5 L.jpg` are set aside too.
5. **The time grows with the square of a picture's copies, if some are for products that the catalog lacks.**
   This takes a very large shop.
   - Input: the rows `P0-R,P0,Merah,` to `P99999-R,P99999,Merah,`, and the same size chart as
     `P0/tabel ukuran.jpg` to `P199999/tabel ukuran.jpg`.
   - Right: about 5 s, which the preview takes if those files all differ.
   - Seen: 113 s. With 40,000 products it took 22 s, and with 20,000, 5.5 s.

### For the owner to decide
Each of these was seen, and follows the notes or looks deliberate. The first three can put a picture under
the wrong color with no warning.
- **A SKU that's written a little differently.** Each of these goes under every color: `KM01-02.jpg` with the
  SKUs `KM0101` and `KM0102`, `KM01-101.jpg` with `KM01-MRH-101` and `KM01-BR-102`, and `K1/012345678905.jpg`
  if a spreadsheet has dropped the first zero of that barcode in the catalog.
- **A shade's number that's listed as something else.** With the shades 01 and 02, the preview asks staff to
  add the 2 of `LP1 2.jpg` to the list. `ignore,2` then puts it under both shades, and `view,back,2` makes it
  the back of both.
- **Two numbers that run together.** `K2 2XL.jpg` goes under blue XL if that's the SKU `K2-2-XL`, though the
  product has a 2XL. The first shot of shade 7, `HD7_7_1.jpg`, goes under shade 7.1.
- **The wrong size.** `K1_merah_2_XL.jpg`, a second shot, goes under XXL and not XL. `SP1%2041.jpg`, as a
  download may call `SP1 41.jpg`, goes under both 40 and 41.
- **A size's sign.** A lens's `L1 +1.50.jpg` goes under the size `-1.50`, and a catalog with both is refused.
- **Another product's color can hold a variant back.** If any product has the color `A`, `P1 A4.jpg` isn't
  used for P1's size A4, and neither `ignore,4` nor `size,A4` helps. The color `Biru Medium` does the same
  to `K1 biru medium.jpg`, for K1 in blue and M.
