#!/usr/bin/env python3
"""Previews and stages a sale's worth of photos with $PROGRAM, and checks every staged file."""
import os
import subprocess
from pathlib import Path

PRODUCTS = int(os.environ.get("PRODUCTS", 300))
COLORS = {"red": "merah", "blue": "biru", "black": "hitam"}
SIZES = ["S", "M", "L", "XL"]


def jpeg(name):
    # One product's photos take many reads, and differ only at the end.
    padding = 3_000_000 if name.startswith("P0 ") else 100
    return b"\xff\xd8\xff" + bytes(padding) + name.encode()


def run(*arguments):
    inputs = ["--catalog", "catalog.csv", "--synonyms", "synonyms.csv", "--photos", "photos"]
    return subprocess.check_output([os.environ["PROGRAM"], *arguments, *inputs], text=True)


rows, expected, names = ["sku,product,color,size"], {}, set()
for number in range(PRODUCTS):
    product = f"P{number}"
    for color, word in COLORS.items():
        for size in SIZES:
            sku = f"{product}-{color}-{size}"
            rows.append(f"{sku},{product},{color},{size}")
            if color == "black":  # It has no main picture, so it's held back.
                names.add(f"{product} {word} belakang")
                continue
            main = f"{product} {word} XL" if size == "XL" else f"{product} {word}"
            back = f"{product} {word} belakang" if color == "red" else f"{product} belakang"
            expected[Path(f"upload/{sku}/01-main.jpg")] = main
            expected[Path(f"upload/{sku}/02-back.jpg")] = back

Path("catalog.csv").write_text("\n".join(rows))
synonyms = [f"color,{color},{word}" for color, word in COLORS.items()] + ["view,back,belakang"]
Path("synonyms.csv").write_text("\n".join(synonyms))
Path("photos").mkdir()
for name in names | set(expected.values()):
    Path(f"photos/{name}.jpg").write_bytes(jpeg(name))

code = run("preview", "--html", "preview.html").split()[-1]
run("stage", "--approve", code, "--out", "upload")
assert set(Path("upload").iterdir()) == {path.parent for path in expected}
assert set(Path("upload").glob("*/*")) == set(expected)
for path, name in expected.items():
    assert path.read_bytes() == jpeg(name), path
