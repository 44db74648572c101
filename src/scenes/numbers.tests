// Numbers that may be a shot's, a size, a shade or a camera's counter.
import server/scenarios
import ./shop { Shop, usual_synonyms }

test "a number counts shots unless it could be a size or a SKU" with scenarios {
  shop = Shop {
    rows: ["SP1-40,SP1,Hitam,40", "SP1-41,SP1,Hitam,41", "KM01-1,KM01,Merah,", "KM01-2,KM01,Biru,"],
    photos: [
      "SP1 2.jpg",
      "SP1 42.jpg",
      "SP1 41.5.jpg",
      "SP1 41 (2) belakang.jpg",
      "KM01 (2).jpg",
      "KM01-3.jpg",
      "KM01-2 belakang.jpg",
    ],
  }

  expected = """
    SP1-40 (Hitam, 40): ready
      main  SP1 2.jpg
      back  (gap)

    SP1-41 (Hitam, 41): ready
      main  SP1 2.jpg
      back  SP1 41 (2) belakang.jpg

    KM01-1 (Merah): ready
      main  KM01 (2).jpg
      back  (gap)

    KM01-2 (Biru): ready
      main  KM01 (2).jpg
      back  KM01-2 belakang.jpg

    Unused files
      KM01-3.jpg: looks like a code that isn't in the catalog: km 01 3
      SP1 41.5.jpg: not in the synonym list: 41 5
      SP1 42.jpg: not in the synonym list: 42

    Words to add to the synonym list
      41 5 (1 photo)
      42 (1 photo)

    4 variants ready (2 with gaps), 0 held back, 3 files unused.
    Approval code: a792921678d9b113

    """
  shop.check_preview(expected)
}

test "a shade's number isn't taken for a shot's if its synonym has a word too" with scenarios {
  shop = Shop {
    rows: ["LP1-N,LP1,Nude,", "LP1-R,LP1,Rose,", "K1-R,K1,Merah,"],
    synonyms: usual_synonyms + ["color,nude,shade 01", "color,rose,shade 02"],
    photos: ["LP1 02.jpg", "LP1 shade 01.jpg", "K1 02.jpg"],
  }

  expected = """
    LP1-N (Nude): ready
      main  LP1 shade 01.jpg
      back  (gap)

    LP1-R (Rose): HELD BACK
      main  (gap)
      back  (gap)

    K1-R (Merah): ready
      main  K1 02.jpg
      back  (gap)

    Unused files
      LP1 02.jpg: not in the synonym list: 02

    Words to add to the synonym list
      02 (1 photo)

    Held back, with no main picture
      LP1-R (Rose)

    2 variants ready (2 with gaps), 1 held back, 1 file unused.
    Approval code: 32e41908a234eaea

    """
  shop.check_preview(expected)
}

test "a camera's counter isn't taken for a product" with scenarios {
  shop = Shop {
    rows: ["2041-R,2041,merah,", "2041-B,2041,biru,", "KM01-R,KM01,merah,"],
    synonyms: usual_synonyms + ["counter,img,dsc", "ignore,foto"],
    photos: [
      "IMG_2041.jpg",
      "KM01 merah/IMG_2041.jpg",
      "2041 merah/DSC00012.jpg",
      "foto 2041 belakang.jpg",
    ],
  }

  expected = """
    2041-R (merah): ready
      main  2041 merah/DSC00012.jpg
      back  foto 2041 belakang.jpg

    2041-B (biru): HELD BACK
      main  (gap)
      back  foto 2041 belakang.jpg

    KM01-R (merah): ready
      main  KM01 merah/IMG_2041.jpg
      back  (gap)

    Unused files
      IMG_2041.jpg: names no product in the catalog

    Held back, with no main picture
      2041-B (biru)

    2 variants ready (1 with gaps), 1 held back, 1 file unused.
    Approval code: d331a7931f023d81

    """
  shop.check_preview(expected)
}

test "a short number, or one in the next folder or file, isn't a counter" with scenarios {
  shop = Shop {
    rows: ["LPA,LP1,01,", "LPB,LP1,02,", "2041-R,2041,merah,"],
    synonyms: usual_synonyms + ["counter,img"],
    photos: ["LP1 01/IMG_3000.jpg", "LP1/img 02.jpg", "img/2041.jpg"],
  }

  expected = """
    LPA (01): ready
      main  LP1 01/IMG_3000.jpg
      back  (gap)

    LPB (02): ready
      main  LP1/img 02.jpg
      back  (gap)

    2041-R (merah): ready
      main  img/2041.jpg
      back  (gap)

    3 variants ready (3 with gaps), 0 held back, 0 files unused.
    Approval code: 38ec54abaf0245c6

    """
  shop.check_preview(expected)
}
