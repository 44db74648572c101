// Sizes and codes that end in a +.
import server/scenarios { read_file }
import ./shop { Shop, approval_code, preview_with, stage_with }

test "a photo of the S24+ goes to the size S24 Plus, and not to S24" with scenarios {
  shop = Shop {
    rows: ["CS1-A,CS1,,S24", "CS1-B,CS1,,S24 Plus"],
    photos: ["CS1 S24.jpg", "CS1 S24+.jpg", "CS1_S24+_belakang.jpg"],
  }

  expected = """
    CS1-A (S24): ready
      main  CS1 S24.jpg
      back  (gap)

    CS1-B (S24 Plus): ready
      main  CS1 S24+.jpg
      back  CS1_S24+_belakang.jpg

    2 variants ready (1 with gaps), 0 held back, 0 files unused.
    Approval code: 4d4c9f9ba6ecbc51

    """
  shop.check_preview(expected)
}

test "a catalog can have both S24 and S24+, and keeps its spelling" with scenarios {
  shop = Shop {
    rows: ["CS1-S24,CS1,,S24", "CS1-S24+,CS1,,S24+"],
    photos: ["CS1 S24.jpg", "CS1 S24+.jpg", "CS1/belakang S24 Plus.jpg"],
  }

  expected = """
    CS1-S24 (S24): ready
      main  CS1 S24.jpg
      back  (gap)

    CS1-S24+ (S24+): ready
      main  CS1 S24+.jpg
      back  CS1/belakang S24 Plus.jpg

    2 variants ready (1 with gaps), 0 held back, 0 files unused.
    Approval code: 14c76b626337de3d

    """
  shop.check_preview(expected)
}

test "a final + is unknown until it's defined, and any other separates words" with scenarios {
  shop = Shop {
    rows: ["CS1-A,CS1,,S24", "KM01-R,KM01,merah,", "KM01-B,KM01,biru,"],
    photos: ["CS1 S24+.jpg", "KM01+merah.jpg", "KM01 + biru.jpg"],
  }

  expected = """
    CS1-A (S24): HELD BACK
      main  (gap)
      back  (gap)

    KM01-R (merah): ready
      main  KM01+merah.jpg
      back  (gap)

    KM01-B (biru): ready
      main  KM01 + biru.jpg
      back  (gap)

    Unused files
      CS1 S24+.jpg: not in the synonym list: plus

    Words to add to the synonym list
      plus (1 photo)

    Held back, with no main picture
      CS1-A (S24)

    2 variants ready (2 with gaps), 1 held back, 1 file unused.
    Approval code: f3d85f91f11cd74c

    """
  shop.check_preview(expected)
}

test "upload folders keep a SKU's +" with scenarios {
  shop = Shop { rows: ["C-S24,C,,S24", "C-S24+,C,,S24+"], photos: ["C S24.gif", "C S24+.gif"] }
  shop.run(() => {
    expect stage_with(approval_code(preview_with())).exit_code == 0
    expect read_file("upload/C-S24/01-main.gif") == shop.contents_of("C S24.gif")
    expect read_file("upload/C-S24+/01-main.gif") == shop.contents_of("C S24+.gif")
  })
}
