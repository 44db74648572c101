# Reviews

## 2027-01-07, at efb3925
Tried with the built program: the edges of the naming rules, odd file names and SKUs, both separators,
outputs reached through links, a piped catalog, and a photo cut short. Also a kill, a changed photo and
a second run during `stage`. In 1,200 random shops with skips and limits, nothing panicked, each file was
either shown or unused, and the staged files were the previewed ones. 95,000 photos previewed in 3 s, and
one product with 3,000 variants and 18,000 photos in 4 s. The page was read, but not seen in a browser.

Catalog rows below are `sku,product,color,size`. A list that isn't given is the example's.

### Bugs, worst first
1. **A shade's number is skipped if its synonym has a word too, so the photo goes under every shade.**
   - Input: the rows `LP1-N,LP1,Nude,` and `LP1-R,LP1,Rose,`, the synonyms `color,nude,shade 01` and
     `color,rose,shade 02`, and `LP1 02.jpg`.
   - Right: it's set aside, with 02 unknown. NOTES.md says "Numbers in the synonyms of the product's colors
     and sizes count too". It is set aside if the catalog says `Shade 02`, and so is `LP1 40.jpg` with
     `size,L,eu 40`.
   - Seen: Rose's photo is the main picture of both Nude and Rose, and both are ready, with no warning.
2. **The start of a SKU goes under another color if its last word is a number.**
   - Input: the rows `SP1-10-38,SP1,Merah,38`, `SP1-10-40,SP1,Merah,40` and `SP1-40-38,SP1,Biru,38`,
     where 40 is blue's number, the synonyms `view,back,belakang`, and `SP1-40.jpg`.
   - Right: it's set aside, as `K-M.jpg` is with `K-M-XL`. NOTES.md says so of a name that spells the start
     of a SKU, whose last word "would be read as a view, or as a size that isn't the SKU's".
   - Seen: it's the main picture of red size 40, and releases it, with no warning. Views do it too: with
     `K1-1-M,K1,Merah,M`, `K1-2-M,K1,Biru,M`, `view,main,1` and `view,back,2`, red's `K1-1.jpg` is the main
     picture of both colors, and blue's `K1-2.jpg` is the back of both.
3. **A copy's number chooses a color if its round brackets are full-width,** as Chinese keyboards type them.
   - Input: the rows `KM01-1,KM01,Merah,` and `KM01-2,KM01,Biru,`, the synonyms `view,back,belakang`,
     and `KM01（2）.jpg`.
   - Right: it's shared, like `KM01 (2).jpg`. NOTES.md says that a number in round brackets isn't part of
     a code, and the program reads other full-width characters as plain ones.
   - Seen: it's read as the SKU `KM01-2`, so blue is ready and red is held back. `KM01 (２).jpg` and
     `KM01 ( 2 ).jpg` are read that way too.
4. **A valid synonym list with semicolons and decimal commas is refused.**
   - Input: the three lines `size;1,5 L;1,5 liter`, `size;2,5 L;2,5 liter;2500 ml` and
     `view;back;belakang;blkg`.
   - Right: it's read, since README.md allows semicolons, and rows may differ in length.
   - Seen: exit code 2, with `line 1: a row starts with color, size, view, ignore or counter, not "size;1"`.
     Some other lists of this kind are read.
5. **`--skip` refuses the name that the preview prints, if the file's name has a direction mark.**
   - Input: a photo called `K1 merah<U+200E>.jpg`. The preview prints `K1 merah�.jpg`. Give that to `--skip`.
   - Right: the file is skipped, since README.md says that NAME is "the exact name that the preview lists".
   - Seen: exit code 2, with `the preview lists no file called "K1 merah�.jpg"`. Only the real, invisible
     character works. The same goes for a byte that isn't UTF-8, which also appears under "Words to add" as
     a `�` that `ignore,�` doesn't match.
6. **The page's pictures don't load if the photo folder's path isn't UTF-8.**
   - Input: `--html`, with a photo folder whose name is the bytes `caf\xE9`, as from an old zip file.
   - Right: the links have `caf%E9`, which is the photos' full path.
   - Seen: they have `caf%F4%8F%BB%A9`, which doesn't exist, and the exit code is 0.

### For the owner to decide
Each of these was seen, and follows the notes or looks deliberate. All but the last three can put a picture
under the wrong color with no warning.
- **A SKU with no color, in a product that has colors.** With `TS1-POLOS,TS1,,` and `TS1-R,TS1,Merah,`,
  `TS1-POLOS.jpg` is also red's main picture, and releases it.
- **A SKU that's also a size.** With `A4,PS1,Merah,A3` and `A5,PS1,Biru,A4`, `PS1/A4.jpg` goes under blue.
  Rule 8 in NOTES.md doesn't have this exception.
- **A SKU's number, set apart from the code.** With the SKUs `KM01-1` and `KM01-2`, `KM01 warna 2.jpg`
  ("color 2") goes under both. So does `KM01 (102).jpg`, with `KM01-101` and `KM01-102`.
- **A SKU after a camera's word.** `K1/IMG_8990001.jpg` goes under every color, though that's red's SKU.
- **Skipping a file with an unknown color.** Skipping `K1 marun.jpg` puts its copy `K1.jpg` under red and
  blue. So a skip can add a wrong picture, and release variants.
- **A copy whose color doesn't count.** `K1.jpg` goes under every color although it's a copy of
  `K2 merah.jpg` or `marun/IMG_2041.jpg`, or the target of a link called `K1 merah.jpg`. So does `LP1.jpg`,
  a copy of `02/IMG_2041.jpg`, though 02 is one of LP1's shades.
- **The wrong size.** `CS1 S24+merah.jpg` goes under S24 and not S24+. `CS1.jpg` goes under S24+ although
  it's a copy of `CS1 S24.jpg`. `SP1 9.jpg`, a US size, goes under both 40 and 41.
- **A back as the main picture.** If `K1 1.jpg` is a copy of `K1 belakang.jpg`, it's the main picture,
  the back is a gap, and `K1 2.jpg` is unused.
- **A photo that's cut short.** A JPEG of just 12 bytes is a main picture, and releases its variants.
