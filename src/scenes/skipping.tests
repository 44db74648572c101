// The option --skip.
import server/scenarios { read_file, run_command, write_file }
import ./shop {
  Shop, all_files, approval_code, inputs, not_approved, picture, preview_with, printed,
  red_and_blue, refusal, shirts, skipping, stage_with, usual_synonyms,
}

test "a skipped shot gives way to the next, and is staged only with the same skip" with scenarios {
  shop = Shop {
    rows: red_and_blue,
    synonyms: usual_synonyms + ["counter,img"],
    photos: [
      "KM01/merah/IMG_2041.jpg", "KM01/merah/IMG_2042.jpg", "KM01/merah/IMG_2043.jpg",
      "KM01/merah/IMG_2044.jpg", "KM01 biru.jpg",
    ],
  }

  expected = """
    KM01-R (merah): ready
      main  KM01/merah/IMG_2042.jpg
      +     KM01/merah/IMG_2043.jpg
      back  (gap)

    KM01-B (biru): ready
      main  KM01 biru.jpg
      back  (gap)

    Unused files
      KM01/merah/IMG_2041.jpg: skipped
      KM01/merah/IMG_2044.jpg: no room in the gallery

    2 variants ready (2 with gaps), 0 held back, 2 files unused.
    Approval code: 823fbc8730540770

    """
  shop.run(() => {
    skip = "--skip KM01/merah/IMG_2041.jpg"
    expect preview_with("--max-pictures 2 {skip}") == printed(expected)
    expect stage_with("823fbc8730540770", "--max-pictures 2") == not_approved()
    expect stage_with("823fbc8730540770", "--max-pictures 2 {skip}")
      == printed("Created 2 upload folders in upload.\n")
    expect all_files().keys().filter(path => path.starts_with("upload/KM01-R/")).sorted()
      == ["upload/KM01-R/01-main.gif", "upload/KM01-R/02-main.gif"]
    expect read_file("upload/KM01-R/01-main.gif") == shop.contents_of("KM01/merah/IMG_2042.jpg")
    expect read_file("upload/KM01-R/02-main.gif") == shop.contents_of("KM01/merah/IMG_2043.jpg")
  })
}

test "skipping can leave a general picture, a gap or a variant that's held back" with scenarios {
  shop = Shop {
    rows: red_and_blue + ["TS7-1,TS7,,"],
    photos: [
      "KM01 merah.jpg",
      "KM01 merah belakang.jpg",
      "KM01 belakang.jpg",
      "KM01 biru.jpg",
      "TS7.jpg",
      "TS7 belakang.jpg",
    ],
  }

  skips =
    skipping(["TS7 belakang.jpg", "KM01 merah belakang.jpg", "KM01 biru.jpg", "TS7 belakang.jpg"])
  expected = """
    KM01-R (merah): ready
      main  KM01 merah.jpg
      back  KM01 belakang.jpg

    KM01-B (biru): HELD BACK
      main  (gap)
      back  KM01 belakang.jpg

    TS7-1: ready
      main  TS7.jpg
      back  (gap)

    Unused files
      KM01 biru.jpg: skipped
      KM01 merah belakang.jpg: skipped
      TS7 belakang.jpg: skipped

    Held back, with no main picture
      KM01-B (biru)

    2 variants ready (1 with gaps), 1 held back, 3 files unused.
    Approval code: 5e64dec8317c595d

    """
  shop.check_preview(expected, skips)
}

test "any listed file can be skipped, and the page says so too" with scenarios {
  shop = Shop {
    rows: red_and_blue,
    photos: [
      "KM01 merah.jpg",
      "KM01 merah 2.jpg",
      "KM01 biru.jpg",
      "KM01 biru baru.jpg",
      "KM01 merah buram, baru.jpg",
    ],
    other_files: [("harga.txt", "KM01 Rp 50.000, semua warna\n")],
  }

  skipped: List<Text> = ["harga.txt", "KM01 merah buram, baru.jpg", "KM01 merah 2.jpg"]
  expected = """
    KM01-R (merah): ready
      main  KM01 merah.jpg
      back  (gap)

    KM01-B (biru): ready
      main  KM01 biru.jpg
      back  (gap)

    Unused files
      KM01 biru baru.jpg: not in the synonym list: baru
      KM01 merah 2.jpg: skipped
      KM01 merah buram, baru.jpg: skipped
      harga.txt: skipped

    Words to add to the synonym list
      baru (1 photo)

    2 variants ready (2 with gaps), 0 held back, 4 files unused.
    Approval code: 254d16c033baffdb

    """
  shop.run(() => {
    expect preview_with("{skipping(skipped)} --html page.html") == printed(expected)
    html = read_file("page.html") else panic("the page wasn't saved")
    expect html.contains("<h2>Unused files (4)</h2>") and html.contains("4 files unused.")
    expect skipped.all(name => html.contains("<li><b>{name}</b>: skipped</li>"))
    expect html.count("<img ") == 2
  })
}

test "skipping a file frees its copy for another slot" with scenarios {
  shop = Shop {
    rows: red_and_blue,
    photos: ["KM01 merah 1.jpg", "KM01 merah 2.jpg", "KM01 biru.jpg"],
    copies: [("KM01 merah belakang.jpg", "KM01 merah 1.jpg")],
  }

  expected = """
    KM01-R (merah): ready
      main  KM01 merah 2.jpg
      back  KM01 merah belakang.jpg

    KM01-B (biru): ready
      main  KM01 biru.jpg
      back  (gap)

    Unused files
      KM01 merah 1.jpg: skipped

    2 variants ready (1 with gaps), 0 held back, 1 file unused.
    Approval code: 79a9044bcc73f0c3

    """
  shop.check_preview(expected, "--skip 'KM01 merah 1.jpg'")
}

test "a skipped name still keeps its copy from the other colors" with scenarios {
  shop = Shop {
    rows: ["K1-R,K1,Merah,", "K1-B,K1,Biru,"],
    synonyms: usual_synonyms + ["color,green,hijau"],
    photos: ["K1 merah.jpg", "K1 2.jpg", "K1 hijau belakang.jpg"],
    copies: [("K1.jpg", "K1 merah.jpg"), ("K1 biru belakang.jpg", "K1 hijau belakang.jpg")],
  }

  expected = """
    K1-R (Merah): ready
      main  K1.jpg
      back  (gap)

    K1-B (Biru): ready
      main  K1 2.jpg
      back  (gap)

    Unused files
      K1 biru belakang.jpg: the same picture as K1 hijau belakang.jpg, which names another color
      K1 hijau belakang.jpg: skipped
      K1 merah.jpg: skipped

    2 variants ready (2 with gaps), 0 held back, 3 files unused.
    Approval code: 34c5a2acca1d1c66

    """
  skips = skipping(["K1 merah.jpg", "K1 hijau belakang.jpg"])
  shop.check_preview(expected, skips)
}

test "skipping a file that may name a color doesn't free its copy" with scenarios {
  shop = Shop {
    rows: ["K1-R,K1,Merah,", "K1-B,K1,Biru,"],
    photos: ["K1 marun.jpg", "K1-G.jpg", "K1 biru baru.jpg"],
    copies: [
      ("K1.jpg", "K1 marun.jpg"),
      ("K1 merah.jpg", "K1-G.jpg"),
      ("K1 biru.jpg", "K1 biru baru.jpg"),
    ],
  }

  expected = """
    K1-R (Merah): HELD BACK
      main  (gap)
      back  (gap)

    K1-B (Biru): ready
      main  K1 biru.jpg
      back  (gap)

    Unused files
      K1 biru baru.jpg: skipped
      K1 marun.jpg: skipped
      K1 merah.jpg: the same picture as K1-G.jpg, which may name a color
      K1-G.jpg: skipped
      K1.jpg: the same picture as K1 marun.jpg, which may name a color

    Held back, with no main picture
      K1-R (Merah)

    1 variant ready (1 with gaps), 1 held back, 5 files unused.
    Approval code: 7f93366bf430825f

    """
  skips = skipping(["K1 marun.jpg", "K1-G.jpg", "K1 biru baru.jpg"])
  shop.check_preview(expected, skips)
}

test "skipping a misfiled shade doesn't put its copy under the other" with scenarios {
  shop = Shop {
    rows: ["K1-R,K1,Merah,", "LP1-A,LP1,01,", "LP1-B,LP1,02,"],
    photos: ["K1/LP1 02.jpg", "K1 merah.jpg"],
    copies: [("LP1.jpg", "K1/LP1 02.jpg")],
  }

  expected = """
    K1-R (Merah): ready
      main  K1 merah.jpg
      back  (gap)

    LP1-A (01): HELD BACK
      main  (gap)
      back  (gap)

    LP1-B (02): HELD BACK
      main  (gap)
      back  (gap)

    Unused files
      K1/LP1 02.jpg: skipped
      LP1.jpg: the same picture as K1/LP1 02.jpg, which may name a color

    Held back, with no main picture
      LP1-A (01)
      LP1-B (02)

    1 variant ready (1 with gaps), 2 held back, 2 files unused.
    Approval code: c4f679f9bf1d3ca0

    """
  skips = skipping(["K1/LP1 02.jpg"])
  shop.check_preview(expected, skips)
}

test "a name that the preview doesn't list is a bad option, and nothing is written" with scenarios {
  name = each(
    "km01 biru.jpg",
    "KM01/merah",
    "KM01/merah/",
    "IMG_2041.jpg",
    "./KM01 biru.jpg",
    "photos/KM01 biru.jpg",
    "../catalog.csv",
    ".KM01.jpg",
    "",
  )
  shop = Shop {
    rows: red_and_blue,
    synonyms: usual_synonyms + ["counter,img"],
    photos: ["KM01/merah/IMG_2041.jpg", "KM01 biru.jpg", ".KM01.jpg"],
  }

  shop.run(() => {
    code = approval_code(preview_with("--skip KM01/merah/IMG_2041.jpg"))
    before = all_files()
    for command in ["preview", "preview --html page.html", "stage --approve {code} --out upload"] {
      for skips in [skipping([name]), skipping(["KM01/merah/IMG_2041.jpg", name])] {
        expect run_command("{command} {inputs} {skips}")
          == refusal(2, "--skip: the preview lists no file called \"{name}\"")
      }
    }

    expect all_files() == before
  })
}

test "each name that isn't listed is in the message, once" with scenarios {
  shirts.run(() => {
    expect preview_with(skipping(["b", "K1 marun.gif", "a", "b"]))
      == refusal(2, "--skip: the preview lists no file called \"a\" or \"b\"")
  })
}

test "a seller's name that looks like an option can be skipped" with scenarios {
  name = each("-K1 blue.gif", "--html")
  shirts.run(() => {
    write_file("photos/{name}", picture("blue"))
    expect preview_with("--skip '{name}'").stdout.contains("  {name}: skipped\n")
  })
}
