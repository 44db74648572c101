// The option --max-pictures.
import server/scenarios { read_file, run_command }
import ./shop {
  Shop, inputs, not_approved, preview_with, printed, red_and_blue, shirts, stage_shirts_to,
  stage_with, usual_synonyms,
}

test "numbered shots and a camera's folder become extras, after their slot's picture"
    with scenarios {
  shop = Shop {
    rows: red_and_blue,
    synonyms: usual_synonyms + ["counter,img", "view,size chart,tabel ukuran"],
    photos: [
      "KM01 merah 1.jpg",
      "KM01 merah 2.jpg",
      "KM01 merah 10.jpg",
      "KM01/biru/IMG_9999.jpg",
      "KM01/biru/IMG_10000.jpg",
      "KM01 1.jpg",
      "KM01 belakang.jpg",
      "KM01 belakang (2).jpg",
      "KM01 tabel ukuran.jpg",
    ],
  }

  expected = """
    KM01-R (merah): ready
      main        KM01 merah 1.jpg
      +           KM01 merah 2.jpg
      +           KM01 merah 10.jpg
      +           KM01 1.jpg
      back        KM01 belakang.jpg
      +           KM01 belakang (2).jpg
      size chart  KM01 tabel ukuran.jpg

    KM01-B (biru): ready
      main        KM01/biru/IMG_9999.jpg
      +           KM01/biru/IMG_10000.jpg
      +           KM01 1.jpg
      back        KM01 belakang.jpg
      +           KM01 belakang (2).jpg
      size chart  KM01 tabel ukuran.jpg

    2 variants ready (0 with gaps), 0 held back, 0 files unused.
    Approval code: c37a894968cfb635

    """
  shop.check_preview(expected, "--max-pictures 9")
}

test "the most specific extras take the room, and are staged only with the approved limit"
    with scenarios {
  shop = Shop {
    rows: ["KM01-R-M,KM01,merah,M", "KM01-R-XL,KM01,merah,XL"],
    synonyms: usual_synonyms + ["view,size chart,tabel ukuran"],
    photos: [
      "KM01 merah 1.jpg",
      "KM01 merah 2.jpg",
      "KM01 merah XL.jpg",
      "KM01 merah belakang 1.jpg",
      "KM01 merah belakang 2.jpg",
      "KM01 1.jpg",
      "KM01 tabel ukuran.jpg",
    ],
  }

  expected = """
    KM01-R-M (merah, M): ready
      main        KM01 merah 1.jpg
      +           KM01 merah 2.jpg
      back        KM01 merah belakang 1.jpg
      +           KM01 merah belakang 2.jpg
      size chart  KM01 tabel ukuran.jpg

    KM01-R-XL (merah, XL): ready
      main        KM01 merah XL.jpg
      +           KM01 merah 1.jpg
      +           KM01 merah 2.jpg
      back        KM01 merah belakang 1.jpg
      size chart  KM01 tabel ukuran.jpg

    Unused files
      KM01 1.jpg: no room in the gallery

    2 variants ready (0 with gaps), 0 held back, 1 file unused.
    Approval code: 68e77dec61946c4c

    """
  shop.run(() => {
    expect preview_with("--max-pictures 5") == printed(expected)
    expect stage_with("68e77dec61946c4c", "--max-pictures 4") == not_approved()
    expect stage_with("68e77dec61946c4c", "--max-pictures 5")
      == printed("Created 2 upload folders in upload.\n")
    staged: List<(Text, Text)> = [
      ("01-main", "KM01 merah 1.jpg"),
      ("02-main", "KM01 merah 2.jpg"),
      ("03-back", "KM01 merah belakang 1.jpg"),
      ("04-back", "KM01 merah belakang 2.jpg"),
      ("05-size-chart", "KM01 tabel ukuran.jpg"),
    ]
    for (name, photo) in staged {
      expect read_file("upload/KM01-R-M/{name}.gif") == shop.contents_of(photo)
    }
  })
}

test "an extra repeats no contents, and doesn't release a variant" with scenarios {
  shop = Shop {
    rows: red_and_blue,
    photos: [
      "KM01 merah 1.jpg",
      "KM01 merah 2.jpg",
      "KM01 merah 3.jpg",
      "KM01 belakang.jpg",
      "KM01 biru belakang 1.jpg",
      "KM01 biru belakang 2.jpg",
    ],
    copies: [
      ("KM01 merah 4.jpg", "KM01 merah 3.jpg"),
      ("KM01 merah belakang.jpg", "KM01 merah 2.jpg"),
      ("KM01 5.jpg", "KM01 merah 1.jpg"),
    ],
  }

  expected = """
    KM01-R (merah): ready
      main  KM01 merah 1.jpg
      +     KM01 merah 3.jpg
      back  KM01 merah belakang.jpg

    KM01-B (biru): HELD BACK
      main  (gap)
      back  KM01 biru belakang 1.jpg
      +     KM01 biru belakang 2.jpg

    Unused files
      KM01 5.jpg: the same picture as KM01 merah 1.jpg
      KM01 belakang.jpg: less specific than KM01 merah belakang.jpg
      KM01 merah 2.jpg: the same picture as KM01 merah belakang.jpg
      KM01 merah 4.jpg: the same picture as KM01 merah 3.jpg

    Held back, with no main picture
      KM01-B (biru)

    1 variant ready (0 with gaps), 1 held back, 4 files unused.
    Approval code: 4d77934e01611375

    """
  shop.check_preview(expected, "--max-pictures 9")
}

test "a filled slot past the limit has no room, which isn't a gap" with scenarios {
  shop = Shop {
    rows: red_and_blue,
    synonyms: usual_synonyms + ["view,detail", "view,size chart,tabel ukuran"],
    photos: [
      "KM01 merah 1.jpg",
      "KM01 merah 2.jpg",
      "KM01 merah belakang.jpg",
      "KM01 biru.jpg",
      "KM01 detail.jpg",
      "KM01 tabel ukuran.jpg",
    ],
  }

  expected = """
    KM01-R (merah): ready
      main        KM01 merah 1.jpg
      back        KM01 merah belakang.jpg
      detail      (no room)
      size chart  (no room)

    KM01-B (biru): ready
      main        KM01 biru.jpg
      back        (gap)
      detail      KM01 detail.jpg
      size chart  (no room)

    Unused files
      KM01 merah 2.jpg: no room in the gallery
      KM01 tabel ukuran.jpg: no room in the gallery

    2 variants ready (1 with gaps), 0 held back, 2 files unused.
    Approval code: ae7703ea256a8af1

    """
  shop.run(() => {
    expect preview_with("--max-pictures 2 --html page.html") == printed(expected)
    html = read_file("page.html") else panic("the page wasn't saved")
    expect (html.count("<img "), html.count("No room"), html.count("No picture")) == (4, 3, 1)
  })
}

test "the limit is a whole number from 1 to 99" with scenarios {
  command = each("preview {inputs}", "{stage_shirts_to} upload")
  shirts.run(() => {
    for limit in ["0", "100", "-1", "2.5", "two", "1e1", "0x10", "9".repeat(30)] {
      result = run_command("{command} --max-pictures {limit}")
      expect result.exit_code == 2
        and result.stdout == ""
        and result.stderr.contains("max-pictures")
    }

    expect run_command("{command} --max-pictures {each(2, 99)}").exit_code == 0
  })
}
