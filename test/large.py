#!/usr/bin/env python3
"""Previews and stages a sale's worth of photos with $PROGRAM, and checks every staged file."""
import os
import subprocess
from pathlib import Path

PRODUCTS = int(os.environ.get("PRODUCTS", 300))
COLORS = {"red": "merah", "blue": "biru", "black": "hitam"}
SIZES = ["S", "M", "L", "XL"]


def jpeg(name):
    # One product's photos take many reads, and differ only at the end.
    padding = 3_000_000 if name.startswith("P0 ") else 100
    return b"\xff\xd8\xff" + bytes(padding) + name.encode()


def run(*arguments):
    inputs = ["--catalog", "catalog.csv", "--synonyms", "synonyms.csv", "--photos", "photos"]
    return subprocess.check_output([os.environ["PROGRAM"], *arguments, *inputs], text=True)


rows, expected, names = ["sku,product,color,size"], {}, set()
for number in range(PRODUCTS):
    product = f"P{number}"
    for color, word in COLORS.items():
        for size in SIZES:
            sku = f"{product}-{color}-{size}"
            rows.append(f"{sku},{product},{color},{size}")
            if color == "black":  # It has no main picture, so it's held back.
                names.add(f"{product} {word} belakang")
                continue
            main = f"{product} {word} XL" if size == "XL" else f"{product} {word}"
            back = f"{product} {word} belakang" if color == "red" else f"{product} belakang"
            expected[Path(f"upload/{sku}/01-main.jpg")] = main
            expected[Path(f"upload/{sku}/02-back.jpg")] = back

Path("catalog.csv").write_text("\n".join(rows))
synonyms = [f"color,{color},{word}" for color, word in COLORS.items()] + ["view,back,belakang"]
Path("synonyms.csv").write_text("\n".join(synonyms))
Path("photos").mkdir()
for name in names | set(expected.values()):
    Path(f"photos/{name}.jpg").write_bytes(jpeg(name))


def check_staging(out, files, *options):
    code = run("preview", "--html", "preview.html", *options).split()[-1]
    run("stage", "--approve", code, "--out", out, *options)
    assert set(Path(out).iterdir()) == {path.parent for path in files}
    assert set(Path(out).glob("*/*")) == set(files)
    for path, name in files.items():
        assert path.read_bytes() == jpeg(name), path


check_staging("upload", expected)

# A camera's folder has more shots than the largest limit, and its counter gains a digit.
shots = [f"P1/biru/IMG_{counter}" for counter in range(9950, 12000)]
Path("photos/P1/biru").mkdir(parents=True)
for name in shots:
    Path(f"photos/{name}.jpg").write_bytes(jpeg(name))
Path("synonyms.csv").write_text("\n".join(synonyms + ["counter,img"]))


def filled_with(shots, out):
    filled = {}
    for folder in {path.parent for path in expected}:
        mains = [expected[folder / "01-main.jpg"]]
        if folder.name.endswith("-XL"):  # Its color's picture is an extra.
            mains.append(mains[0].removesuffix(" XL"))
        if folder.name.startswith("P1-blue"):
            mains = (mains + shots)[:98]
        for number, name in enumerate(mains, 1):
            filled[Path(f"{out}/{folder.name}/{number:02}-main.jpg")] = name
        filled[Path(f"{out}/{folder.name}/{len(mains) + 1:02}-back.jpg")] = expected[folder / "02-back.jpg"]
    return filled


check_staging("filled", filled_with(shots, "filled"), "--max-pictures", "99")

# Staff keep one shot in 25, which is too few to fill the galleries.
kept = shots[::25]
skips = [f"--skip={name}.jpg" for name in shots if name not in kept]
check_staging("thinned", filled_with(kept, "thinned"), "--max-pictures", "99", *skips)
