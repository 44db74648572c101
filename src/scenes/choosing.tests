// Which picture takes a slot, and why the others are unused.
import server/scenarios
import ./shop { Shop, has_folder, preview_with, printed, refusal, stage_with, usual_synonyms }

test "the most specific photo wins, with lists as a spreadsheet saves them" with scenarios {
  shop = Shop {
    header: "Size;Harga;SKU;Color;Product",
    rows: [
      "M;49,5;K1-R-M;Merah;K1", "L;49,5;K1-R-L;Merah;K1", "M;49,5;K1-P-M;Pink;K1",
      "L;49,5;K1-P-L;Pink;K1",
    ],
    synonyms: [
      "view;main;depan",
      "view;back;belakang",
      "color;red;merah",
      "color;blue;biru",
      "color;pink;merah muda",
      "color;white;putih",
      "size;L;besar",
      "ignore;latar putih",
    ],
    photos: [
      "K1 merah besar.jpg",
      "K1 merah.jpg",
      "K1 L.jpg",
      "K1.jpg",
      "K1 2.jpg",
      "K1 merah muda belakang.jpg",
      "K1 latar putih belakang.jpg",
      "K1 putih.jpg",
    ],
  }

  expected = """
    K1-R-M (Merah, M): ready
      main  K1 merah.jpg
      back  K1 latar putih belakang.jpg

    K1-R-L (Merah, L): ready
      main  K1 merah besar.jpg
      back  K1 latar putih belakang.jpg

    K1-P-M (Pink, M): ready
      main  K1.jpg
      back  K1 merah muda belakang.jpg

    K1-P-L (Pink, L): ready
      main  K1 L.jpg
      back  K1 merah muda belakang.jpg

    Unused files
      K1 2.jpg: less specific than K1 merah.jpg
      K1 putih.jpg: the product has no variant of that color and size

    4 variants ready (0 with gaps), 0 held back, 2 files unused.
    Approval code: cde76bcb6422f029

    """
  shop.check_preview(expected)
}

test "a tie goes by name order, and A++ isn't A+" with scenarios {
  shop = Shop {
    rows: ["KM01-R,KM01,merah,", "KM01-B,KM01,biru,", "LP1-X,LP1,,A+", "LP1-Y,LP1,,A++"],
    photos: [
      "KM01 merah 10.jpg", "km-01_MERAH_2.jpg", "KM01 biru.jpg", "KM01 biru (2).jpg", "LP1 A++.jpg",
    ],
  }

  expected = """
    KM01-R (merah): ready
      main  km-01_MERAH_2.jpg
      back  (gap)

    KM01-B (biru): ready
      main  KM01 biru.jpg
      back  (gap)

    LP1-X (A+): HELD BACK
      main  (gap)
      back  (gap)

    LP1-Y (A++): ready
      main  LP1 A++.jpg
      back  (gap)

    Unused files
      KM01 biru (2).jpg: tied with KM01 biru.jpg, which comes first by name
      KM01 merah 10.jpg: tied with km-01_MERAH_2.jpg, which comes first by name

    Held back, with no main picture
      LP1-X (A+)

    3 variants ready (3 with gaps), 1 held back, 2 files unused.
    Approval code: 42b2fdd3c5ef1cc8

    """
  shop.check_preview(expected)
}

test "a copy stops a photo only if it names another color of the same product" with scenarios {
  shop = Shop {
    rows: ["K1-R,K1,Merah,", "K1-B,K1,Biru,", "K2-H,K2,Hitam,"],
    photos: ["K1/merah/belakang.jpg", "K1 merah.jpg", "K1.jpg", ".K1 biru.jpg"],
    copies: [
      ("K1/biru/belakang.jpg", "K1/merah/belakang.jpg"),
      ("merah/IMG_2041.jpg", "K1 merah.jpg"),
      ("K2 hitam.jpg", "K1.jpg"),
    ],
    other_files: [("K1 biru depan.jpg", "<html>Not found</html>\n")],
  }

  expected = """
    K1-R (Merah): ready
      main  K1 merah.jpg
      back  (gap)

    K1-B (Biru): ready
      main  K1.jpg
      back  (gap)

    K2-H (Hitam): ready
      main  K2 hitam.jpg
      back  (gap)

    Unused files
      K1 biru depan.jpg: not a JPEG, PNG, GIF or WebP picture
      K1/biru/belakang.jpg: the same picture as K1/merah/belakang.jpg, which names another color
      K1/merah/belakang.jpg: the same picture as K1/biru/belakang.jpg, which names another color
      merah/IMG_2041.jpg: names no product in the catalog

    3 variants ready (3 with gaps), 0 held back, 4 files unused.
    Approval code: 0b89b9b0d807b50a

    """
  shop.check_preview(expected)
}

test "each unclear name has its reason, and with nothing ready no folder is created"
    with scenarios {
  shop = Shop {
    rows: ["GAMIS-DSC-1001,GAMIS,Merah,", "GAMIS-B,GAMIS,Biru,", "1,KAOS,Merah,", "2,KAOS,Biru,"],
    synonyms: usual_synonyms + ["counter,dsc"],
    photos: [
      "GAMIS KAOS.jpg",
      "GAMIS merah biru.jpg",
      "GAMIS depan belakang.jpg",
      "GAMIS-DSC-1001.jpg",
      "KAOS (2).jpg",
    ],
  }

  expected = """
    GAMIS-DSC-1001 (Merah): HELD BACK
      main  (gap)
      back  (gap)

    GAMIS-B (Biru): HELD BACK
      main  (gap)
      back  (gap)

    1 (Merah): HELD BACK
      main  (gap)
      back  (gap)

    2 (Biru): HELD BACK
      main  (gap)
      back  (gap)

    Unused files
      GAMIS KAOS.jpg: names both GAMIS and KAOS
      GAMIS depan belakang.jpg: names both the view main and the view back
      GAMIS merah biru.jpg: names both the color red and the color blue
      GAMIS-DSC-1001.jpg: the number after gamis dsc may give a color, or be a camera's counter
      KAOS (2).jpg: (2) may be a code, or the number of a copy

    Held back, with no main picture
      GAMIS-DSC-1001 (Merah)
      GAMIS-B (Biru)
      1 (Merah)
      2 (Biru)

    0 variants ready (0 with gaps), 4 held back, 5 files unused.
    Approval code: e3b0c44298fc1c14

    """
  shop.run(() => {
    expect preview_with() == printed(expected)
    expect stage_with("e3b0c44298fc1c14") == refusal(1, "no variant has a main picture")
    expect not has_folder("upload")
  })
}
