#!/bin/sh
# Runs the built program, $PROGRAM, on a real disk. It starts in an empty folder.
set -eu

galleries() { "$PROGRAM" "$@" --catalog catalog.csv --synonyms synonyms.csv --photos photos; }
jpeg() { printf '\377\330\377 a picture of %s' "$1" > "$1"; }
expect_text() {
  grep -qF -- "$2" "$1" || { echo "expected '$2' in $1, but got: $(cat "$1")"; exit 1; }
}

printf 'sku,product,color,size\nK1-R,K1,Red,M\nK1-B,K1,Blue,M\n' > catalog.csv
printf 'color,red,merah\nview,back,belakang\n' > synonyms.csv
mkdir photos
jpeg 'photos/K1 merah #1.jpg'
jpeg photos/K1-belakang.jpg
jpeg "$(printf 'photos/K1-\377.jpg')"

# A seller's link mustn't publish a file from elsewhere, and a pipe mustn't hang the run.
jpeg private.jpg
ln -s ../private.jpg photos/K1-blue.jpg
mkfifo photos/K1.jpg

galleries preview > preview.txt
expect_text preview.txt 'K1-blue.jpg: a link or a special file'
expect_text preview.txt '1 variant ready (0 with gaps), 1 held back, 3 files unused.'

galleries stage --approve "$(sed -n 's/^Approval code: //p' preview.txt)" --out upload > staged.txt
[ "$(echo upload/* upload/*/*)" = 'upload/K1-R upload/K1-R/01-main.jpg upload/K1-R/02-back.jpg' ]
cmp 'photos/K1 merah #1.jpg' upload/K1-R/01-main.jpg
cmp photos/K1-belakang.jpg upload/K1-R/02-back.jpg

# A link, a pipe and a name that isn't UTF-8 can all be skipped.
galleries preview --skip K1-blue.jpg --skip K1.jpg --skip "$(printf 'K1-\377.jpg')" > preview.txt
[ "$(grep -c ': skipped$' preview.txt)" = 3 ]
expect_text preview.txt '1 variant ready (0 with gaps), 1 held back, 3 files unused.'

# An output can't reach an input through a link.
ln -s photos linked
ln -s catalog.csv page.html
cp catalog.csv catalog.before
refused() {
  status=0
  galleries "$@" 2> refusal.txt || status=$?
  [ "$status" = 1 ]
  expect_text refusal.txt 'would change'
}
refused preview --html page.html
refused preview --html linked/page.html
refused stage --approve any --out linked/upload
cmp catalog.csv catalog.before
[ ! -e photos/page.html ]
[ ! -e photos/upload ]

# However a link leads there, and whether or not its target exists, the photos stay as they are.
ls -lAR photos > photos.before
ln -s photos/new.html hop
for target in photos/new.html "$PWD/photos/new.html" linked/new.html hop photos/K1-belakang.jpg; do
  ln -sfn "$target" output
  refused preview --html output
  refused stage --approve any --out output
done
ls -lAR photos | cmp - photos.before

# A SKU that's too long for a folder passes the preview, and then nothing is staged.
printf '%0300d,K1,Red,L\n' 0 >> catalog.csv
galleries preview > preview.txt
expect_text preview.txt '2 variants ready'
mkdir long
status=0
galleries stage --approve "$(sed -n 's/^Approval code: //p' preview.txt)" --out long/upload || status=$?
[ "$status" = 3 ]
[ -z "$(ls -A long)" ]
