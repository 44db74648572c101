// Product codes and SKUs in names, and names that only begin one.
import server/scenarios
import ./shop { Shop, usual_synonyms }

test "a red SKU that's also the product's code doesn't release blue" with scenarios {
  shop = Shop {
    rows: ["KM01,KM01,merah,M", "KM01-RL,KM01,merah,L", "KM01-B,KM01,biru,M"],
    photos: ["KM01.jpg"],
  }

  expected = """
    KM01 (merah, M): ready
      main  KM01.jpg
      back  (gap)

    KM01-RL (merah, L): ready
      main  KM01.jpg
      back  (gap)

    KM01-B (biru, M): HELD BACK
      main  (gap)
      back  (gap)

    Held back, with no main picture
      KM01-B (biru, M)

    2 variants ready (2 with gaps), 1 held back, 0 files unused.
    Approval code: 16ec6a9fd3d88cb8

    """
  shop.check_preview(expected)
}

test "such a code gives way to a color or another SKU, and other products still share"
    with scenarios {
  shop = Shop {
    rows: [
      "KM01,KM01,merah,", "KM01-B,KM01,biru,", "TS7,TS7,,", "TS7-R,TS7,merah,", "TS7-B,TS7,biru,",
    ],
    photos: [
      "KM01.jpg",
      "KM01 belakang.jpg",
      "KM01/KM01-B.jpg",
      "KM01 biru belakang.jpg",
      "TS7.jpg",
    ],
  }

  expected = """
    KM01 (merah): ready
      main  KM01.jpg
      back  KM01 belakang.jpg

    KM01-B (biru): ready
      main  KM01/KM01-B.jpg
      back  KM01 biru belakang.jpg

    TS7: ready
      main  TS7.jpg
      back  (gap)

    TS7-R (merah): ready
      main  TS7.jpg
      back  (gap)

    TS7-B (biru): ready
      main  TS7.jpg
      back  (gap)

    5 variants ready (3 with gaps), 0 held back, 0 files unused.
    Approval code: 9fbf6983def4d98b

    """
  shop.check_preview(expected)
}

test "size S isn't held back because its product's code starts with S" with scenarios {
  shop = Shop {
    rows: ["S01-R-S,S01,Merah,S", "S01-R-M,S01,Merah,M", "L5-A,L5,,L", "L5-B,L5,,XL"],
    photos: ["S01 S.jpg", "S01 M.jpg", "S01/S belakang.jpg", "L5/L.jpg"],
  }

  expected = """
    S01-R-S (Merah, S): ready
      main  S01 S.jpg
      back  S01/S belakang.jpg

    S01-R-M (Merah, M): ready
      main  S01 M.jpg
      back  (gap)

    L5-A (L): ready
      main  L5/L.jpg
      back  (gap)

    L5-B (XL): HELD BACK
      main  (gap)
      back  (gap)

    Held back, with no main picture
      L5-B (XL)

    3 variants ready (2 with gaps), 1 held back, 0 files unused.
    Approval code: 8a64e76746032f65

    """
  shop.check_preview(expected)
}

test "a size after such a code is still set aside if the two start another SKU" with scenarios {
  shop = Shop {
    rows: [
      "M01-R-M,M01,Merah,M", "M01-M-L,M01,Marun,L", "M02-R-M,M02,Merah,M", "M02-B-M,M02,Biru,M",
    ],
    photos: ["M01 M.jpg", "M02 M.jpg"],
  }

  expected = """
    M01-R-M (Merah, M): HELD BACK
      main  (gap)
      back  (gap)

    M01-M-L (Marun, L): HELD BACK
      main  (gap)
      back  (gap)

    M02-R-M (Merah, M): ready
      main  M02 M.jpg
      back  (gap)

    M02-B-M (Biru, M): ready
      main  M02 M.jpg
      back  (gap)

    Unused files
      M01 M.jpg: looks like a code that isn't in the catalog: m 01 m

    Held back, with no main picture
      M01-R-M (Merah, M)
      M01-M-L (Marun, L)

    2 variants ready (2 with gaps), 2 held back, 1 file unused.
    Approval code: 6ae71bc30ff0397e

    """
  shop.check_preview(expected)
}

test "the start of blue's SKU isn't taken for a numbered size" with scenarios {
  shop = Shop {
    rows: [
      "SP1-10-38,SP1,Merah,38", "SP1-10-40,SP1,Merah,40", "SP1-40-38,SP1,Biru,38",
      "SP2-40-R,SP2,Merah,40", "SP2-40-B,SP2,Biru,40",
    ],
    photos: ["SP1-40.jpg", "SP1 38.jpg", "SP1 merah 40 belakang.jpg", "SP2-40.jpg"],
  }

  expected = """
    SP1-10-38 (Merah, 38): ready
      main  SP1 38.jpg
      back  (gap)

    SP1-10-40 (Merah, 40): HELD BACK
      main  (gap)
      back  SP1 merah 40 belakang.jpg

    SP1-40-38 (Biru, 38): ready
      main  SP1 38.jpg
      back  (gap)

    SP2-40-R (Merah, 40): ready
      main  SP2-40.jpg
      back  (gap)

    SP2-40-B (Biru, 40): ready
      main  SP2-40.jpg
      back  (gap)

    Unused files
      SP1-40.jpg: looks like a code that isn't in the catalog: sp 1 40

    Held back, with no main picture
      SP1-10-40 (Merah, 40)

    4 variants ready (4 with gaps), 1 held back, 1 file unused.
    Approval code: ae565a687752fe31

    """
  shop.check_preview(expected)
}

test "the start of a SKU isn't taken for a numbered view" with scenarios {
  shop = Shop {
    rows: ["K1-1-M,K1,Merah,M", "K1-2-M,K1,Biru,M"],
    synonyms: usual_synonyms + ["view,main,1", "view,back,2"],
    photos: ["K1-1.jpg", "K1-2.jpg", "K1 merah 1.jpg", "K1 merah 2.jpg"],
  }

  expected = """
    K1-1-M (Merah, M): ready
      main  K1 merah 1.jpg
      back  K1 merah 2.jpg

    K1-2-M (Biru, M): HELD BACK
      main  (gap)
      back  (gap)

    Unused files
      K1-1.jpg: looks like a code that isn't in the catalog: k 1 1
      K1-2.jpg: looks like a code that isn't in the catalog: k 1 2

    Held back, with no main picture
      K1-2-M (Biru, M)

    1 variant ready (0 with gaps), 1 held back, 2 files unused.
    Approval code: 3e34adad5b7c78f0

    """
  shop.check_preview(expected)
}

test "a SKU and a shot's number aren't set aside because of an unrelated product" with scenarios {
  shop = Shop {
    rows: [
      "KM01-R-M,KM01,Merah,M", "KM01-B,KM01,Biru,", "M200-H,M200,Hitam,", "B12-H,B12,Hitam,",
      "KM2-H,KM2,Hitam,", "KM2-3-H,KM2-3,Hitam,",
    ],
    photos: [
      "KM01-R-M_1.jpg", "KM01-R-M_2.jpg", "KM01-B_1.jpg", "M200.jpg", "B12.jpg", "KM2-4.jpg",
    ],
  }

  expected = """
    KM01-R-M (Merah, M): ready
      main  KM01-R-M_1.jpg
      +     KM01-R-M_2.jpg
      back  (gap)

    KM01-B (Biru): ready
      main  KM01-B_1.jpg
      back  (gap)

    M200-H (Hitam): ready
      main  M200.jpg
      back  (gap)

    B12-H (Hitam): ready
      main  B12.jpg
      back  (gap)

    KM2-H (Hitam): HELD BACK
      main  (gap)
      back  (gap)

    KM2-3-H (Hitam): HELD BACK
      main  (gap)
      back  (gap)

    Unused files
      KM2-4.jpg: looks like a code that isn't in the catalog: km 2 4

    Held back, with no main picture
      KM2-H (Hitam)
      KM2-3-H (Hitam)

    4 variants ready (4 with gaps), 2 held back, 1 file unused.
    Approval code: 83d440e3dec4d553

    """
  shop.check_preview(expected, "--max-pictures 3")
}

test "a name that may be an unlisted product or barcode is set aside" with scenarios {
  shop = Shop {
    rows: [
      "KM01-B,KM01,Biru,", "KM01-B2-H,KM01-B2,Hitam,", "SP1-40-B,SP1,Biru,40",
      "SP1-40.5-R,SP1,Merah,40.5", "8990001,TAS,Merah,", "8990002,TAS,Biru,",
    ],
    photos: [
      "KM01-B_1.jpg", "KM01-B (1).jpg", "KM01-B2.jpg", "SP1 40.jpg", "SP1 40.5.jpg",
      "TAS 8990003.jpg", "TAS (8990001).jpg", "TAS 2.jpg",
    ],
  }

  expected = """
    KM01-B (Biru): ready
      main  KM01-B (1).jpg
      back  (gap)

    KM01-B2-H (Hitam): ready
      main  KM01-B2.jpg
      back  (gap)

    SP1-40-B (Biru, 40): ready
      main  SP1 40.jpg
      back  (gap)

    SP1-40.5-R (Merah, 40.5): ready
      main  SP1 40.5.jpg
      back  (gap)

    8990001 (Merah): ready
      main  TAS (8990001).jpg
      back  (gap)

    8990002 (Biru): ready
      main  TAS 2.jpg
      back  (gap)

    Unused files
      KM01-B_1.jpg: looks like a code that isn't in the catalog: km 01 b 1
      TAS 8990003.jpg: looks like a code that isn't in the catalog: 8990003

    6 variants ready (6 with gaps), 0 held back, 2 files unused.
    Approval code: cb083c86c19077ba

    """
  shop.check_preview(expected)
}
