// These tests run the real main on a simulated machine.
import server/scenarios {
  check_all_or_nothing, check_concurrent, read_file, read_file_bytes, remove_file, run_command,
  start_command, write_file,
}
import ./scenes/shop {
  Shop, all_files, approval_code, has_folder, inputs, not_approved, picture, preview_with, printed,
  red_and_blue, refusal, shirt_code, shirts, skipping, stage_shirts_to, stage_with, usual_synonyms,
}

test "the preview shows the galleries, the gaps and the unused files" with scenarios {
  expected = """
    K1-R (Red, M): ready
      main  K1 merah depan.jpg
      side  (gap)
      back  K1/belakang.gif

    K1-B (Blue, M): HELD BACK
      main  (gap)
      side  (gap)
      back  K1/belakang.gif

    Unused files
      K1 marun.gif: not in the synonym list: marun

    Words to add to the synonym list
      marun (1 photo)

    Held back, with no main picture
      K1-B (Blue, M)

    1 variant ready (1 with gaps), 1 held back, 1 file unused.
    Approval code: {shirt_code}

    """
  shirts.run(() => { expect preview_with() == printed(expected) })
}

test "a file that's hidden or isn't a picture doesn't release a variant" with scenarios {
  shirts.run(() => {
    write_file("photos/K1 blue.jpg", each("", "<html>Not found</html>"))
    write_file("photos/K1/.blue.gif", picture("blue"))
    output = preview_with().stdout
    expect output.contains("K1 blue.jpg: not a JPEG, PNG, GIF or WebP picture\n")
    expect output.contains("1 held back, 2 files unused.")
  })
}

test "a photo's name can't control the terminal" with scenarios {
  shirts.run(() => {
    write_file("photos/K1\u{1b}\nblue.gif", picture("blue"))
    expect preview_with().stdout.contains("main  K1\u{fffd}\u{fffd}blue.gif\n")
  })
}

test "a bad input is named" with scenarios {
  shirts.run(() => {
    expect run_command("preview {inputs}2") == refusal(2, "photos2: no such file or folder")
    write_file("catalog.csv", "sku,product,color\n")
    expect preview_with() == refusal(2, "catalog.csv, line 1: there's no size column")
    remove_file("synonyms.csv")
    expect preview_with() == refusal(2, "synonyms.csv: no such file or folder")
  })
}

test "a reader that goes away ends the tool with 141" with scenarios {
  shirts.run(() => {
    process = start_command("preview {inputs}")
    process.close_output()
    expect process.wait_for_exit(1m) == 141
  })
}

test "staging numbers each gallery's pictures, and holds back a variant with no main one"
    with scenarios {
  expected = """
    Held back, with no main picture
      K1-B (Blue, M)

    Created 1 upload folder in upload.

    """
  shirts.run(() => {
    expect stage_with(shirt_code) == printed(expected)
    expect read_file("upload/K1-R/01-main.gif") == shirts.contents_of("K1 merah depan.jpg")
    expect read_file("upload/K1-R/02-back.gif") == shirts.contents_of("K1/belakang.gif")
    expect read_file("upload/K1-B/01-back.gif") is none
    expect has_folder("upload") and not has_folder("upload/K1-B")
  })
}

test "nothing is staged if a gallery has changed since the preview" with scenarios {
  shirts.run(() => {
    write_file(each("photos/K1 merah depan.jpg", "photos/K1 blue.gif"), picture("something new"))
    expect stage_with(shirt_code) == not_approved()
    expect read_file("upload/K1-R/01-main.gif") is none
  })
}

test "nothing is staged if every variant is held back" with scenarios {
  shirts.run(() => {
    remove_file("photos/K1 merah depan.jpg")
    expect stage_with(shirt_code) == refusal(1, "no variant has a main picture")
  })
}

test "staging doesn't write among the photos or into a folder that exists" with scenarios {
  shirts.run(() => {
    expect run_command("{stage_shirts_to} photos/up")
      == refusal(1, "writing photos/up would change photos")
    write_file("upload/earlier", "kept")
    expect stage_with(shirt_code) == refusal(3, "upload: it already exists")
    expect read_file("upload/earlier") == "kept"
  })
}

test "whatever fails, the upload folders are complete or absent" with scenarios {
  shirts.run(() => check_all_or_nothing("{stage_shirts_to} upload"))
}

test "two commands at once act as if one ran after the other" with scenarios {
  second = each("{stage_shirts_to} upload", "preview {inputs}")
  shirts.run(() => check_concurrent("{stage_shirts_to} upload", second, busy: ["busy"]))
}

test "the web page shows the pictures and the gaps, and escapes sellers' names" with scenarios {
  shirts.run(() => {
    write_file("photos/K1 <side> #1.gif", picture("side"))
    plain = preview_with()
    code = approval_code(plain)
    expect preview_with("--html page.html") == plain
    html = read_file("page.html") else panic("the page wasn't saved")
    expect html.contains("/photos/K1%20%3Cside%3E%20%231.gif")
    expect html.contains("K1 &lt;side&gt; #1.gif") and not html.contains("<side>")
    expect html.count("<img ") == 5 and html.count("No picture") == 1
    expect html.contains("K1-B (Blue, M): HELD BACK") and html.contains("<code>{code}</code>")
    expect html.contains("not in the synonym list: marun")
  })
}

test "the web page can't replace an input" with scenarios {
  input = each("catalog.csv", "synonyms.csv", "photos/K1/belakang.gif")
  shirts.run(() => {
    contents = read_file(input)
    expect preview_with("--html ./{input}").exit_code == 1
    expect read_file(input) == contents
  })
}

table Shot  | name: Str {
  any_color | "K1.gif"
  red       | "K1 merah depan.jpg"
  blue      | "K1 blue.gif"
  side      | "K1 side.gif"
  back      | "K1/belakang.gif"
  blue_back | "K1-B back.gif"
  unclear   | "K1 merah baru.gif"
}

type Image = a | b | c | d

// The contents of each shot, if it was sent.
type Heap = [Image?; 7]

fn send(heap: Heap) {
  for shot in Shot.all {
    path = "photos/{shot.name}"
    if heap[Int(shot)] is some(image) {
      write_file(path, picture(image.name))
    } else if read_file(path) is not none {
      remove_file(path)
    }
  }
}

// A heap has four images, so a larger limit would make no difference.
type SmallLimit = Int where 1 <= it <= 4

fn limit_option(limit: SmallLimit?) -> Text {
  if limit is some(most) { "--max-pictures {most}" } else { "" }
}

// Returns the approval code, and the files that someone who read the preview would expect to be
// staged.
fn previewed(options: Str) -> (Text, Map<Text, List<u8>>) {
  output = preview_with(options)
  var files = Map<Text, List<u8>>()
  for section in output.stdout.split_text("\n\n") {
    lines = section.lines()
    if not lines[0].ends_with(": ready") { continue }
    var view = ""
    for index, line in lines[1..].filter(
      line => not line.ends_with("(gap)") and not line.ends_with("(no room)")
    ) {
      (label, some(name)) = line.trim().cut(' ') else panic("a slot has a view and a name")
      if label != "+" { view = label }
      contents = read_file_bytes("photos/{name.trim()}") else panic("the photo exists")
      files["upload/{lines[0].cut(' ').0}/0{index + 1}-{view}.gif"] = contents
    }
  }

  (approval_code(output), files)
}

test "staging adds just the files that the preview showed, and changes no other" (
  heap: Heap,
  limit: SmallLimit?,
  unwanted: Shot?,
) with scenarios {
  shirts.run(() => {
    send(heap)
    var expected = all_files(), options = limit_option(limit)
    if unwanted is some(shot) and heap[Int(shot)] is not none {
      options.add(" --skip '{shot.name}'")
    }

    (code, files) = previewed(options)
    staged = stage_with(code, options)
    expect staged.exit_code == if files.is_empty() { 1 } else { 0 }
    for path, contents in files { expected[path] = contents }
    expect all_files() == expected
  })
}

test "the approval code changes exactly when the files to upload do" (
  heap: Heap,
  first: Shot,
  second: Shot,
  limit: SmallLimit?,
  new_limit: SmallLimit?,
) with scenarios {
  shirts.run(() => {
    send(heap)
    (code, files) = previewed(limit_option(limit))

    // A swap can move a picture to another SKU or view, and leave the same contents in use.
    var swapped = heap
    swapped.swap(Int(first), Int(second))
    send(swapped)
    for each_limit in [limit, new_limit] {
      (new_code, new_files) = previewed(limit_option(each_limit))
      expect (new_code == code) == (new_files == files)
    }
  })
}

test "a picture's first bytes choose its extension, and its view's words are joined"
    with scenarios {
  shop = Shop { rows: shirts.rows, synonyms: ["view,size chart"], photos: [] }
  shop.run(() => {
    write_file("photos/K1 size chart.jpg", concat([[0x89], "PNG\r\n\u{1a}\n a chart"]))
    write_file("photos/K1 red.png", "RIFF1234WEBP red")
    expect stage_with(approval_code(preview_with())).exit_code == 0
    expect all_files().keys().filter(path => path.starts_with("upload/")).sorted()
      == ["upload/K1-R/01-main.webp", "upload/K1-R/02-size-chart.png"]
  })
}

test "the web page has each picture where the printed preview does" (heap: Heap, limit: SmallLimit?)
    with scenarios {
  shirts.run(() => {
    send(heap)
    output = preview_with("{limit_option(limit)} --html page.html").stdout
    html = read_file("page.html") else panic("the page wasn't saved")
    for section in output.split_text("\n\n").list()[..2] {
      lines = section.lines()
      (_, some(rest)) = html.cut_text("<h3>{lines[0]}</h3>") else panic("the variant is missing")
      figures = rest.cut_text("</section>").0.split_text("<figure>").list()
      expect figures.size == lines.size
      for slot in 1..lines.size {
        name = (lines[slot].trim().cut(' ').1 else panic("a slot has a name")).trim()
        source = match name {
          "(gap)" => "No picture"
          "(no room)" => "No room"
          else => "/photos/{name.replace(" ", "%20")}"
        }

        expect figures[slot].contains(source)
        expect figures[slot].contains("<b>+ extra") == lines[slot].starts_with("  +")
      }
    }
  })
}

test "a red SKU that's also the product's code doesn't release blue" with scenarios {
  shop = Shop {
    rows: ["KM01,KM01,merah,M", "KM01-RL,KM01,merah,L", "KM01-B,KM01,biru,M"],
    photos: ["KM01.jpg"],
  }

  expected = """
    KM01 (merah, M): ready
      main  KM01.jpg
      back  (gap)

    KM01-RL (merah, L): ready
      main  KM01.jpg
      back  (gap)

    KM01-B (biru, M): HELD BACK
      main  (gap)
      back  (gap)

    Held back, with no main picture
      KM01-B (biru, M)

    2 variants ready (2 with gaps), 1 held back, 0 files unused.
    Approval code: 16ec6a9fd3d88cb8

    """
  shop.check_preview(expected)
}

test "such a code gives way to a color or another SKU, and other products still share"
    with scenarios {
  shop = Shop {
    rows: [
      "KM01,KM01,merah,", "KM01-B,KM01,biru,", "TS7,TS7,,", "TS7-R,TS7,merah,", "TS7-B,TS7,biru,",
    ],
    photos: [
      "KM01.jpg",
      "KM01 belakang.jpg",
      "KM01/KM01-B.jpg",
      "KM01 biru belakang.jpg",
      "TS7.jpg",
    ],
  }

  expected = """
    KM01 (merah): ready
      main  KM01.jpg
      back  KM01 belakang.jpg

    KM01-B (biru): ready
      main  KM01/KM01-B.jpg
      back  KM01 biru belakang.jpg

    TS7: ready
      main  TS7.jpg
      back  (gap)

    TS7-R (merah): ready
      main  TS7.jpg
      back  (gap)

    TS7-B (biru): ready
      main  TS7.jpg
      back  (gap)

    5 variants ready (3 with gaps), 0 held back, 0 files unused.
    Approval code: 9fbf6983def4d98b

    """
  shop.check_preview(expected)
}

test "a photo of the S24+ goes to the size S24 Plus, and not to S24" with scenarios {
  shop = Shop {
    rows: ["CS1-A,CS1,,S24", "CS1-B,CS1,,S24 Plus"],
    photos: ["CS1 S24.jpg", "CS1 S24+.jpg", "CS1_S24+_belakang.jpg"],
  }

  expected = """
    CS1-A (S24): ready
      main  CS1 S24.jpg
      back  (gap)

    CS1-B (S24 Plus): ready
      main  CS1 S24+.jpg
      back  CS1_S24+_belakang.jpg

    2 variants ready (1 with gaps), 0 held back, 0 files unused.
    Approval code: 4d4c9f9ba6ecbc51

    """
  shop.check_preview(expected)
}

test "a catalog can have both S24 and S24+, and keeps its spelling" with scenarios {
  shop = Shop {
    rows: ["CS1-S24,CS1,,S24", "CS1-S24+,CS1,,S24+"],
    photos: ["CS1 S24.jpg", "CS1 S24+.jpg", "CS1/belakang S24 Plus.jpg"],
  }

  expected = """
    CS1-S24 (S24): ready
      main  CS1 S24.jpg
      back  (gap)

    CS1-S24+ (S24+): ready
      main  CS1 S24+.jpg
      back  CS1/belakang S24 Plus.jpg

    2 variants ready (1 with gaps), 0 held back, 0 files unused.
    Approval code: 14c76b626337de3d

    """
  shop.check_preview(expected)
}

test "a final + is unknown until it's defined, and any other separates words" with scenarios {
  shop = Shop {
    rows: ["CS1-A,CS1,,S24", "KM01-R,KM01,merah,", "KM01-B,KM01,biru,"],
    photos: ["CS1 S24+.jpg", "KM01+merah.jpg", "KM01 + biru.jpg"],
  }

  expected = """
    CS1-A (S24): HELD BACK
      main  (gap)
      back  (gap)

    KM01-R (merah): ready
      main  KM01+merah.jpg
      back  (gap)

    KM01-B (biru): ready
      main  KM01 + biru.jpg
      back  (gap)

    Unused files
      CS1 S24+.jpg: not in the synonym list: plus

    Words to add to the synonym list
      plus (1 photo)

    Held back, with no main picture
      CS1-A (S24)

    2 variants ready (2 with gaps), 1 held back, 1 file unused.
    Approval code: f3d85f91f11cd74c

    """
  shop.check_preview(expected)
}

test "upload folders keep a SKU's +" with scenarios {
  shop = Shop { rows: ["C-S24,C,,S24", "C-S24+,C,,S24+"], photos: ["C S24.gif", "C S24+.gif"] }
  shop.run(() => {
    expect stage_with(approval_code(preview_with())).exit_code == 0
    expect read_file("upload/C-S24/01-main.gif") == shop.contents_of("C S24.gif")
    expect read_file("upload/C-S24+/01-main.gif") == shop.contents_of("C S24+.gif")
  })
}

test "a camera's counter isn't taken for a product" with scenarios {
  shop = Shop {
    rows: ["2041-R,2041,merah,", "2041-B,2041,biru,", "KM01-R,KM01,merah,"],
    synonyms: usual_synonyms + ["counter,img,dsc", "ignore,foto"],
    photos: [
      "IMG_2041.jpg",
      "KM01 merah/IMG_2041.jpg",
      "2041 merah/DSC00012.jpg",
      "foto 2041 belakang.jpg",
    ],
  }

  expected = """
    2041-R (merah): ready
      main  2041 merah/DSC00012.jpg
      back  foto 2041 belakang.jpg

    2041-B (biru): HELD BACK
      main  (gap)
      back  foto 2041 belakang.jpg

    KM01-R (merah): ready
      main  KM01 merah/IMG_2041.jpg
      back  (gap)

    Unused files
      IMG_2041.jpg: names no product in the catalog

    Held back, with no main picture
      2041-B (biru)

    2 variants ready (1 with gaps), 1 held back, 1 file unused.
    Approval code: d331a7931f023d81

    """
  shop.check_preview(expected)
}

test "a short number, or one in the next folder or file, isn't a counter" with scenarios {
  shop = Shop {
    rows: ["LPA,LP1,01,", "LPB,LP1,02,", "2041-R,2041,merah,"],
    synonyms: usual_synonyms + ["counter,img"],
    photos: ["LP1 01/IMG_3000.jpg", "LP1/img 02.jpg", "img/2041.jpg"],
  }

  expected = """
    LPA (01): ready
      main  LP1 01/IMG_3000.jpg
      back  (gap)

    LPB (02): ready
      main  LP1/img 02.jpg
      back  (gap)

    2041-R (merah): ready
      main  img/2041.jpg
      back  (gap)

    3 variants ready (3 with gaps), 0 held back, 0 files unused.
    Approval code: 38ec54abaf0245c6

    """
  shop.check_preview(expected)
}

test "a color can't also come before a camera's counter" with scenarios {
  shop = Shop {
    rows: ["KM01-R,KM01,merah,"],
    synonyms: usual_synonyms + ["counter,img,merah"],
    photos: ["KM01.jpg"],
  }

  shop.run(() => {
    expect preview_with() == refusal(2, "synonyms.csv, line 5: \"merah\" is already the color red")
  })
}

test "a tie goes by name order, and A++ isn't A+" with scenarios {
  shop = Shop {
    rows: ["KM01-R,KM01,merah,", "KM01-B,KM01,biru,", "LP1-X,LP1,,A+", "LP1-Y,LP1,,A++"],
    photos: [
      "KM01 merah 10.jpg", "km-01_MERAH_2.jpg", "KM01 biru.jpg", "KM01 biru (2).jpg", "LP1 A++.jpg",
    ],
  }

  expected = """
    KM01-R (merah): ready
      main  km-01_MERAH_2.jpg
      back  (gap)

    KM01-B (biru): ready
      main  KM01 biru.jpg
      back  (gap)

    LP1-X (A+): HELD BACK
      main  (gap)
      back  (gap)

    LP1-Y (A++): ready
      main  LP1 A++.jpg
      back  (gap)

    Unused files
      KM01 biru (2).jpg: tied with KM01 biru.jpg, which comes first by name
      KM01 merah 10.jpg: tied with km-01_MERAH_2.jpg, which comes first by name

    Held back, with no main picture
      LP1-X (A+)

    3 variants ready (3 with gaps), 1 held back, 2 files unused.
    Approval code: 42b2fdd3c5ef1cc8

    """
  shop.check_preview(expected)
}

test "a filled slot past the limit has no room, which isn't a gap" with scenarios {
  shop = Shop {
    rows: red_and_blue,
    synonyms: usual_synonyms + ["view,detail", "view,size chart,tabel ukuran"],
    photos: [
      "KM01 merah 1.jpg",
      "KM01 merah 2.jpg",
      "KM01 merah belakang.jpg",
      "KM01 biru.jpg",
      "KM01 detail.jpg",
      "KM01 tabel ukuran.jpg",
    ],
  }

  expected = """
    KM01-R (merah): ready
      main        KM01 merah 1.jpg
      back        KM01 merah belakang.jpg
      detail      (no room)
      size chart  (no room)

    KM01-B (biru): ready
      main        KM01 biru.jpg
      back        (gap)
      detail      KM01 detail.jpg
      size chart  (no room)

    Unused files
      KM01 merah 2.jpg: no room in the gallery
      KM01 tabel ukuran.jpg: no room in the gallery

    2 variants ready (1 with gaps), 0 held back, 2 files unused.
    Approval code: ae7703ea256a8af1

    """
  shop.run(() => {
    expect preview_with("--max-pictures 2 --html page.html") == printed(expected)
    html = read_file("page.html") else panic("the page wasn't saved")
    expect (html.count("<img "), html.count("No room"), html.count("No picture")) == (4, 3, 1)
  })
}

test "the limit is a whole number from 1 to 99" with scenarios {
  command = each("preview {inputs}", "{stage_shirts_to} upload")
  shirts.run(() => {
    for limit in ["0", "100", "-1", "2.5", "two", "1e1", "0x10", "9".repeat(30)] {
      result = run_command("{command} --max-pictures {limit}")
      expect result.exit_code == 2
        and result.stdout == ""
        and result.stderr.contains("max-pictures")
    }

    expect run_command("{command} --max-pictures {each(2, 99)}").exit_code == 0
  })
}

test "numbered shots and a camera's folder become extras, after their slot's picture"
    with scenarios {
  shop = Shop {
    rows: red_and_blue,
    synonyms: usual_synonyms + ["counter,img", "view,size chart,tabel ukuran"],
    photos: [
      "KM01 merah 1.jpg",
      "KM01 merah 2.jpg",
      "KM01 merah 10.jpg",
      "KM01/biru/IMG_9999.jpg",
      "KM01/biru/IMG_10000.jpg",
      "KM01 1.jpg",
      "KM01 belakang.jpg",
      "KM01 belakang (2).jpg",
      "KM01 tabel ukuran.jpg",
    ],
  }

  expected = """
    KM01-R (merah): ready
      main        KM01 merah 1.jpg
      +           KM01 merah 2.jpg
      +           KM01 merah 10.jpg
      +           KM01 1.jpg
      back        KM01 belakang.jpg
      +           KM01 belakang (2).jpg
      size chart  KM01 tabel ukuran.jpg

    KM01-B (biru): ready
      main        KM01/biru/IMG_9999.jpg
      +           KM01/biru/IMG_10000.jpg
      +           KM01 1.jpg
      back        KM01 belakang.jpg
      +           KM01 belakang (2).jpg
      size chart  KM01 tabel ukuran.jpg

    2 variants ready (0 with gaps), 0 held back, 0 files unused.
    Approval code: c37a894968cfb635

    """
  shop.check_preview(expected, "--max-pictures 9")
}

test "the most specific extras take the room, and are staged only with the approved limit"
    with scenarios {
  shop = Shop {
    rows: ["KM01-R-M,KM01,merah,M", "KM01-R-XL,KM01,merah,XL"],
    synonyms: usual_synonyms + ["view,size chart,tabel ukuran"],
    photos: [
      "KM01 merah 1.jpg",
      "KM01 merah 2.jpg",
      "KM01 merah XL.jpg",
      "KM01 merah belakang 1.jpg",
      "KM01 merah belakang 2.jpg",
      "KM01 1.jpg",
      "KM01 tabel ukuran.jpg",
    ],
  }

  expected = """
    KM01-R-M (merah, M): ready
      main        KM01 merah 1.jpg
      +           KM01 merah 2.jpg
      back        KM01 merah belakang 1.jpg
      +           KM01 merah belakang 2.jpg
      size chart  KM01 tabel ukuran.jpg

    KM01-R-XL (merah, XL): ready
      main        KM01 merah XL.jpg
      +           KM01 merah 1.jpg
      +           KM01 merah 2.jpg
      back        KM01 merah belakang 1.jpg
      size chart  KM01 tabel ukuran.jpg

    Unused files
      KM01 1.jpg: no room in the gallery

    2 variants ready (0 with gaps), 0 held back, 1 file unused.
    Approval code: 68e77dec61946c4c

    """
  shop.run(() => {
    expect preview_with("--max-pictures 5") == printed(expected)
    expect stage_with("68e77dec61946c4c", "--max-pictures 4") == not_approved()
    expect stage_with("68e77dec61946c4c", "--max-pictures 5")
      == printed("Created 2 upload folders in upload.\n")
    staged: List<(Text, Text)> = [
      ("01-main", "KM01 merah 1.jpg"),
      ("02-main", "KM01 merah 2.jpg"),
      ("03-back", "KM01 merah belakang 1.jpg"),
      ("04-back", "KM01 merah belakang 2.jpg"),
      ("05-size-chart", "KM01 tabel ukuran.jpg"),
    ]
    for (name, photo) in staged {
      expect read_file("upload/KM01-R-M/{name}.gif") == shop.contents_of(photo)
    }
  })
}

test "an extra repeats no contents, and doesn't release a variant" with scenarios {
  shop = Shop {
    rows: red_and_blue,
    photos: [
      "KM01 merah 1.jpg",
      "KM01 merah 2.jpg",
      "KM01 merah 3.jpg",
      "KM01 belakang.jpg",
      "KM01 biru belakang 1.jpg",
      "KM01 biru belakang 2.jpg",
    ],
    copies: [
      ("KM01 merah 4.jpg", "KM01 merah 3.jpg"),
      ("KM01 merah belakang.jpg", "KM01 merah 2.jpg"),
      ("KM01 5.jpg", "KM01 merah 1.jpg"),
    ],
  }

  expected = """
    KM01-R (merah): ready
      main  KM01 merah 1.jpg
      +     KM01 merah 3.jpg
      back  KM01 merah belakang.jpg

    KM01-B (biru): HELD BACK
      main  (gap)
      back  KM01 biru belakang 1.jpg
      +     KM01 biru belakang 2.jpg

    Unused files
      KM01 5.jpg: the same picture as KM01 merah 1.jpg
      KM01 belakang.jpg: less specific than KM01 merah belakang.jpg
      KM01 merah 2.jpg: the same picture as KM01 merah belakang.jpg
      KM01 merah 4.jpg: the same picture as KM01 merah 3.jpg

    Held back, with no main picture
      KM01-B (biru)

    1 variant ready (0 with gaps), 1 held back, 4 files unused.
    Approval code: 4d77934e01611375

    """
  shop.check_preview(expected, "--max-pictures 9")
}

test "a skipped shot gives way to the next, and is staged only with the same skip" with scenarios {
  shop = Shop {
    rows: red_and_blue,
    synonyms: usual_synonyms + ["counter,img"],
    photos: [
      "KM01/merah/IMG_2041.jpg", "KM01/merah/IMG_2042.jpg", "KM01/merah/IMG_2043.jpg",
      "KM01/merah/IMG_2044.jpg", "KM01 biru.jpg",
    ],
  }

  expected = """
    KM01-R (merah): ready
      main  KM01/merah/IMG_2042.jpg
      +     KM01/merah/IMG_2043.jpg
      back  (gap)

    KM01-B (biru): ready
      main  KM01 biru.jpg
      back  (gap)

    Unused files
      KM01/merah/IMG_2041.jpg: skipped
      KM01/merah/IMG_2044.jpg: no room in the gallery

    2 variants ready (2 with gaps), 0 held back, 2 files unused.
    Approval code: 823fbc8730540770

    """
  shop.run(() => {
    skip = "--skip KM01/merah/IMG_2041.jpg"
    expect preview_with("--max-pictures 2 {skip}") == printed(expected)
    expect stage_with("823fbc8730540770", "--max-pictures 2") == not_approved()
    expect stage_with("823fbc8730540770", "--max-pictures 2 {skip}")
      == printed("Created 2 upload folders in upload.\n")
    expect all_files().keys().filter(path => path.starts_with("upload/KM01-R/")).sorted()
      == ["upload/KM01-R/01-main.gif", "upload/KM01-R/02-main.gif"]
    expect read_file("upload/KM01-R/01-main.gif") == shop.contents_of("KM01/merah/IMG_2042.jpg")
    expect read_file("upload/KM01-R/02-main.gif") == shop.contents_of("KM01/merah/IMG_2043.jpg")
  })
}

test "skipping can leave a general picture, a gap or a variant that's held back" with scenarios {
  shop = Shop {
    rows: red_and_blue + ["TS7-1,TS7,,"],
    photos: [
      "KM01 merah.jpg",
      "KM01 merah belakang.jpg",
      "KM01 belakang.jpg",
      "KM01 biru.jpg",
      "TS7.jpg",
      "TS7 belakang.jpg",
    ],
  }

  skips =
    skipping(["TS7 belakang.jpg", "KM01 merah belakang.jpg", "KM01 biru.jpg", "TS7 belakang.jpg"])
  expected = """
    KM01-R (merah): ready
      main  KM01 merah.jpg
      back  KM01 belakang.jpg

    KM01-B (biru): HELD BACK
      main  (gap)
      back  KM01 belakang.jpg

    TS7-1: ready
      main  TS7.jpg
      back  (gap)

    Unused files
      KM01 biru.jpg: skipped
      KM01 merah belakang.jpg: skipped
      TS7 belakang.jpg: skipped

    Held back, with no main picture
      KM01-B (biru)

    2 variants ready (1 with gaps), 1 held back, 3 files unused.
    Approval code: 5e64dec8317c595d

    """
  shop.check_preview(expected, skips)
}

test "skipping a file frees its copy for another slot" with scenarios {
  shop = Shop {
    rows: red_and_blue,
    photos: ["KM01 merah 1.jpg", "KM01 merah 2.jpg", "KM01 biru.jpg"],
    copies: [("KM01 merah belakang.jpg", "KM01 merah 1.jpg")],
  }

  expected = """
    KM01-R (merah): ready
      main  KM01 merah 2.jpg
      back  KM01 merah belakang.jpg

    KM01-B (biru): ready
      main  KM01 biru.jpg
      back  (gap)

    Unused files
      KM01 merah 1.jpg: skipped

    2 variants ready (1 with gaps), 0 held back, 1 file unused.
    Approval code: 79a9044bcc73f0c3

    """
  shop.check_preview(expected, "--skip 'KM01 merah 1.jpg'")
}

test "any listed file can be skipped, and the page says so too" with scenarios {
  shop = Shop {
    rows: red_and_blue,
    photos: [
      "KM01 merah.jpg",
      "KM01 merah 2.jpg",
      "KM01 biru.jpg",
      "KM01 biru baru.jpg",
      "KM01 merah buram, baru.jpg",
    ],
    other_files: [("harga.txt", "KM01 Rp 50.000, semua warna\n")],
  }

  skipped: List<Text> = ["harga.txt", "KM01 merah buram, baru.jpg", "KM01 merah 2.jpg"]
  expected = """
    KM01-R (merah): ready
      main  KM01 merah.jpg
      back  (gap)

    KM01-B (biru): ready
      main  KM01 biru.jpg
      back  (gap)

    Unused files
      KM01 biru baru.jpg: not in the synonym list: baru
      KM01 merah 2.jpg: skipped
      KM01 merah buram, baru.jpg: skipped
      harga.txt: skipped

    Words to add to the synonym list
      baru (1 photo)

    2 variants ready (2 with gaps), 0 held back, 4 files unused.
    Approval code: 254d16c033baffdb

    """
  shop.run(() => {
    expect preview_with("{skipping(skipped)} --html page.html") == printed(expected)
    html = read_file("page.html") else panic("the page wasn't saved")
    expect html.contains("<h2>Unused files (4)</h2>") and html.contains("4 files unused.")
    expect skipped.all(name => html.contains("<li><b>{name}</b>: skipped</li>"))
    expect html.count("<img ") == 2
  })
}

test "a name that the preview doesn't list is a bad option, and nothing is written" with scenarios {
  name = each(
    "km01 biru.jpg",
    "KM01/merah",
    "KM01/merah/",
    "IMG_2041.jpg",
    "./KM01 biru.jpg",
    "photos/KM01 biru.jpg",
    "../catalog.csv",
    ".KM01.jpg",
    "",
  )
  shop = Shop {
    rows: red_and_blue,
    synonyms: usual_synonyms + ["counter,img"],
    photos: ["KM01/merah/IMG_2041.jpg", "KM01 biru.jpg", ".KM01.jpg"],
  }

  shop.run(() => {
    code = approval_code(preview_with("--skip KM01/merah/IMG_2041.jpg"))
    before = all_files()
    for command in ["preview", "preview --html page.html", "stage --approve {code} --out upload"] {
      for skips in [skipping([name]), skipping(["KM01/merah/IMG_2041.jpg", name])] {
        expect run_command("{command} {inputs} {skips}")
          == refusal(2, "--skip: the preview lists no file called \"{name}\"")
      }
    }

    expect all_files() == before
  })
}

test "each name that isn't listed is in the message, once" with scenarios {
  shirts.run(() => {
    expect preview_with(skipping(["b", "K1 marun.gif", "a", "b"]))
      == refusal(2, "--skip: the preview lists no file called \"a\" or \"b\"")
  })
}

test "a seller's name that looks like an option can be skipped" with scenarios {
  name = each("-K1 blue.gif", "--html")
  shirts.run(() => {
    write_file("photos/{name}", picture("blue"))
    expect preview_with("--skip '{name}'").stdout.contains("  {name}: skipped\n")
  })
}

test "skipping a file that may name a color doesn't free its copy" with scenarios {
  shop = Shop {
    rows: ["K1-R,K1,Merah,", "K1-B,K1,Biru,"],
    photos: ["K1 marun.jpg", "K1-G.jpg", "K1 biru baru.jpg"],
    copies: [
      ("K1.jpg", "K1 marun.jpg"),
      ("K1 merah.jpg", "K1-G.jpg"),
      ("K1 biru.jpg", "K1 biru baru.jpg"),
    ],
  }

  expected = """
    K1-R (Merah): HELD BACK
      main  (gap)
      back  (gap)

    K1-B (Biru): ready
      main  K1 biru.jpg
      back  (gap)

    Unused files
      K1 biru baru.jpg: skipped
      K1 marun.jpg: skipped
      K1 merah.jpg: the same picture as K1-G.jpg, which may name a color
      K1-G.jpg: skipped
      K1.jpg: the same picture as K1 marun.jpg, which may name a color

    Held back, with no main picture
      K1-R (Merah)

    1 variant ready (1 with gaps), 1 held back, 5 files unused.
    Approval code: 7f93366bf430825f

    """
  skips = skipping(["K1 marun.jpg", "K1-G.jpg", "K1 biru baru.jpg"])
  shop.check_preview(expected, skips)
}

test "skipping a misfiled shade doesn't put its copy under the other" with scenarios {
  shop = Shop {
    rows: ["K1-R,K1,Merah,", "LP1-A,LP1,01,", "LP1-B,LP1,02,"],
    photos: ["K1/LP1 02.jpg", "K1 merah.jpg"],
    copies: [("LP1.jpg", "K1/LP1 02.jpg")],
  }

  expected = """
    K1-R (Merah): ready
      main  K1 merah.jpg
      back  (gap)

    LP1-A (01): HELD BACK
      main  (gap)
      back  (gap)

    LP1-B (02): HELD BACK
      main  (gap)
      back  (gap)

    Unused files
      K1/LP1 02.jpg: skipped
      LP1.jpg: the same picture as K1/LP1 02.jpg, which may name a color

    Held back, with no main picture
      LP1-A (01)
      LP1-B (02)

    1 variant ready (1 with gaps), 2 held back, 2 files unused.
    Approval code: c4f679f9bf1d3ca0

    """
  skips = skipping(["K1/LP1 02.jpg"])
  shop.check_preview(expected, skips)
}

test "a shade's number isn't taken for a shot's if its synonym has a word too" with scenarios {
  shop = Shop {
    rows: ["LP1-N,LP1,Nude,", "LP1-R,LP1,Rose,", "K1-R,K1,Merah,"],
    synonyms: usual_synonyms + ["color,nude,shade 01", "color,rose,shade 02"],
    photos: ["LP1 02.jpg", "LP1 shade 01.jpg", "K1 02.jpg"],
  }

  expected = """
    LP1-N (Nude): ready
      main  LP1 shade 01.jpg
      back  (gap)

    LP1-R (Rose): HELD BACK
      main  (gap)
      back  (gap)

    K1-R (Merah): ready
      main  K1 02.jpg
      back  (gap)

    Unused files
      LP1 02.jpg: not in the synonym list: 02

    Words to add to the synonym list
      02 (1 photo)

    Held back, with no main picture
      LP1-R (Rose)

    2 variants ready (2 with gaps), 1 held back, 1 file unused.
    Approval code: 32e41908a234eaea

    """
  shop.check_preview(expected)
}

test "size S isn't held back because its product's code starts with S" with scenarios {
  shop = Shop {
    rows: ["S01-R-S,S01,Merah,S", "S01-R-M,S01,Merah,M", "L5-A,L5,,L", "L5-B,L5,,XL"],
    photos: ["S01 S.jpg", "S01 M.jpg", "S01/S belakang.jpg", "L5/L.jpg"],
  }

  expected = """
    S01-R-S (Merah, S): ready
      main  S01 S.jpg
      back  S01/S belakang.jpg

    S01-R-M (Merah, M): ready
      main  S01 M.jpg
      back  (gap)

    L5-A (L): ready
      main  L5/L.jpg
      back  (gap)

    L5-B (XL): HELD BACK
      main  (gap)
      back  (gap)

    Held back, with no main picture
      L5-B (XL)

    3 variants ready (2 with gaps), 1 held back, 0 files unused.
    Approval code: 8a64e76746032f65

    """
  shop.check_preview(expected)
}

test "a size after such a code is still set aside if the two start another SKU" with scenarios {
  shop = Shop {
    rows: [
      "M01-R-M,M01,Merah,M", "M01-M-L,M01,Marun,L", "M02-R-M,M02,Merah,M", "M02-B-M,M02,Biru,M",
    ],
    photos: ["M01 M.jpg", "M02 M.jpg"],
  }

  expected = """
    M01-R-M (Merah, M): HELD BACK
      main  (gap)
      back  (gap)

    M01-M-L (Marun, L): HELD BACK
      main  (gap)
      back  (gap)

    M02-R-M (Merah, M): ready
      main  M02 M.jpg
      back  (gap)

    M02-B-M (Biru, M): ready
      main  M02 M.jpg
      back  (gap)

    Unused files
      M01 M.jpg: looks like a code that isn't in the catalog: m 01 m

    Held back, with no main picture
      M01-R-M (Merah, M)
      M01-M-L (Marun, L)

    2 variants ready (2 with gaps), 2 held back, 1 file unused.
    Approval code: 6ae71bc30ff0397e

    """
  shop.check_preview(expected)
}

test "the start of blue's SKU isn't taken for a numbered size" with scenarios {
  shop = Shop {
    rows: [
      "SP1-10-38,SP1,Merah,38", "SP1-10-40,SP1,Merah,40", "SP1-40-38,SP1,Biru,38",
      "SP2-40-R,SP2,Merah,40", "SP2-40-B,SP2,Biru,40",
    ],
    photos: ["SP1-40.jpg", "SP1 38.jpg", "SP1 merah 40 belakang.jpg", "SP2-40.jpg"],
  }

  expected = """
    SP1-10-38 (Merah, 38): ready
      main  SP1 38.jpg
      back  (gap)

    SP1-10-40 (Merah, 40): HELD BACK
      main  (gap)
      back  SP1 merah 40 belakang.jpg

    SP1-40-38 (Biru, 38): ready
      main  SP1 38.jpg
      back  (gap)

    SP2-40-R (Merah, 40): ready
      main  SP2-40.jpg
      back  (gap)

    SP2-40-B (Biru, 40): ready
      main  SP2-40.jpg
      back  (gap)

    Unused files
      SP1-40.jpg: looks like a code that isn't in the catalog: sp 1 40

    Held back, with no main picture
      SP1-10-40 (Merah, 40)

    4 variants ready (4 with gaps), 1 held back, 1 file unused.
    Approval code: ae565a687752fe31

    """
  shop.check_preview(expected)
}

test "the start of a SKU isn't taken for a numbered view" with scenarios {
  shop = Shop {
    rows: ["K1-1-M,K1,Merah,M", "K1-2-M,K1,Biru,M"],
    synonyms: usual_synonyms + ["view,main,1", "view,back,2"],
    photos: ["K1-1.jpg", "K1-2.jpg", "K1 merah 1.jpg", "K1 merah 2.jpg"],
  }

  expected = """
    K1-1-M (Merah, M): ready
      main  K1 merah 1.jpg
      back  K1 merah 2.jpg

    K1-2-M (Biru, M): HELD BACK
      main  (gap)
      back  (gap)

    Unused files
      K1-1.jpg: looks like a code that isn't in the catalog: k 1 1
      K1-2.jpg: looks like a code that isn't in the catalog: k 1 2

    Held back, with no main picture
      K1-2-M (Biru, M)

    1 variant ready (0 with gaps), 1 held back, 2 files unused.
    Approval code: 3e34adad5b7c78f0

    """
  shop.check_preview(expected)
}

test "a SKU and a shot's number aren't set aside because of an unrelated product" with scenarios {
  shop = Shop {
    rows: [
      "KM01-R-M,KM01,Merah,M", "KM01-B,KM01,Biru,", "M200-H,M200,Hitam,", "B12-H,B12,Hitam,",
      "KM2-H,KM2,Hitam,", "KM2-3-H,KM2-3,Hitam,",
    ],
    photos: [
      "KM01-R-M_1.jpg", "KM01-R-M_2.jpg", "KM01-B_1.jpg", "M200.jpg", "B12.jpg", "KM2-4.jpg",
    ],
  }

  expected = """
    KM01-R-M (Merah, M): ready
      main  KM01-R-M_1.jpg
      +     KM01-R-M_2.jpg
      back  (gap)

    KM01-B (Biru): ready
      main  KM01-B_1.jpg
      back  (gap)

    M200-H (Hitam): ready
      main  M200.jpg
      back  (gap)

    B12-H (Hitam): ready
      main  B12.jpg
      back  (gap)

    KM2-H (Hitam): HELD BACK
      main  (gap)
      back  (gap)

    KM2-3-H (Hitam): HELD BACK
      main  (gap)
      back  (gap)

    Unused files
      KM2-4.jpg: looks like a code that isn't in the catalog: km 2 4

    Held back, with no main picture
      KM2-H (Hitam)
      KM2-3-H (Hitam)

    4 variants ready (4 with gaps), 2 held back, 1 file unused.
    Approval code: 83d440e3dec4d553

    """
  shop.check_preview(expected, "--max-pictures 3")
}

test "the most specific photo wins, with lists as a spreadsheet saves them" with scenarios {
  shop = Shop {
    header: "Size;Harga;SKU;Color;Product",
    rows: [
      "M;49,5;K1-R-M;Merah;K1", "L;49,5;K1-R-L;Merah;K1", "M;49,5;K1-P-M;Pink;K1",
      "L;49,5;K1-P-L;Pink;K1",
    ],
    synonyms: [
      "view;main;depan",
      "view;back;belakang",
      "color;red;merah",
      "color;blue;biru",
      "color;pink;merah muda",
      "color;white;putih",
      "size;L;besar",
      "ignore;latar putih",
    ],
    photos: [
      "K1 merah besar.jpg",
      "K1 merah.jpg",
      "K1 L.jpg",
      "K1.jpg",
      "K1 2.jpg",
      "K1 merah muda belakang.jpg",
      "K1 latar putih belakang.jpg",
      "K1 putih.jpg",
    ],
  }

  expected = """
    K1-R-M (Merah, M): ready
      main  K1 merah.jpg
      back  K1 latar putih belakang.jpg

    K1-R-L (Merah, L): ready
      main  K1 merah besar.jpg
      back  K1 latar putih belakang.jpg

    K1-P-M (Pink, M): ready
      main  K1.jpg
      back  K1 merah muda belakang.jpg

    K1-P-L (Pink, L): ready
      main  K1 L.jpg
      back  K1 merah muda belakang.jpg

    Unused files
      K1 2.jpg: less specific than K1 merah.jpg
      K1 putih.jpg: the product has no variant of that color and size

    4 variants ready (0 with gaps), 0 held back, 2 files unused.
    Approval code: cde76bcb6422f029

    """
  shop.check_preview(expected)
}

test "a copy stops a photo only if it names another color of the same product" with scenarios {
  shop = Shop {
    rows: ["K1-R,K1,Merah,", "K1-B,K1,Biru,", "K2-H,K2,Hitam,"],
    photos: ["K1/merah/belakang.jpg", "K1 merah.jpg", "K1.jpg", ".K1 biru.jpg"],
    copies: [
      ("K1/biru/belakang.jpg", "K1/merah/belakang.jpg"),
      ("merah/IMG_2041.jpg", "K1 merah.jpg"),
      ("K2 hitam.jpg", "K1.jpg"),
    ],
    other_files: [("K1 biru depan.jpg", "<html>Not found</html>\n")],
  }

  expected = """
    K1-R (Merah): ready
      main  K1 merah.jpg
      back  (gap)

    K1-B (Biru): ready
      main  K1.jpg
      back  (gap)

    K2-H (Hitam): ready
      main  K2 hitam.jpg
      back  (gap)

    Unused files
      K1 biru depan.jpg: not a JPEG, PNG, GIF or WebP picture
      K1/biru/belakang.jpg: the same picture as K1/merah/belakang.jpg, which names another color
      K1/merah/belakang.jpg: the same picture as K1/biru/belakang.jpg, which names another color
      merah/IMG_2041.jpg: names no product in the catalog

    3 variants ready (3 with gaps), 0 held back, 4 files unused.
    Approval code: 0b89b9b0d807b50a

    """
  shop.check_preview(expected)
}

test "a skipped name still keeps its copy from the other colors" with scenarios {
  shop = Shop {
    rows: ["K1-R,K1,Merah,", "K1-B,K1,Biru,"],
    synonyms: usual_synonyms + ["color,green,hijau"],
    photos: ["K1 merah.jpg", "K1 2.jpg", "K1 hijau belakang.jpg"],
    copies: [("K1.jpg", "K1 merah.jpg"), ("K1 biru belakang.jpg", "K1 hijau belakang.jpg")],
  }

  expected = """
    K1-R (Merah): ready
      main  K1.jpg
      back  (gap)

    K1-B (Biru): ready
      main  K1 2.jpg
      back  (gap)

    Unused files
      K1 biru belakang.jpg: the same picture as K1 hijau belakang.jpg, which names another color
      K1 hijau belakang.jpg: skipped
      K1 merah.jpg: skipped

    2 variants ready (2 with gaps), 0 held back, 3 files unused.
    Approval code: 34c5a2acca1d1c66

    """
  skips = skipping(["K1 merah.jpg", "K1 hijau belakang.jpg"])
  shop.check_preview(expected, skips)
}

test "a number counts shots unless it could be a size or a SKU" with scenarios {
  shop = Shop {
    rows: ["SP1-40,SP1,Hitam,40", "SP1-41,SP1,Hitam,41", "KM01-1,KM01,Merah,", "KM01-2,KM01,Biru,"],
    photos: [
      "SP1 2.jpg",
      "SP1 42.jpg",
      "SP1 41.5.jpg",
      "SP1 41 (2) belakang.jpg",
      "KM01 (2).jpg",
      "KM01-3.jpg",
      "KM01-2 belakang.jpg",
    ],
  }

  expected = """
    SP1-40 (Hitam, 40): ready
      main  SP1 2.jpg
      back  (gap)

    SP1-41 (Hitam, 41): ready
      main  SP1 2.jpg
      back  SP1 41 (2) belakang.jpg

    KM01-1 (Merah): ready
      main  KM01 (2).jpg
      back  (gap)

    KM01-2 (Biru): ready
      main  KM01 (2).jpg
      back  KM01-2 belakang.jpg

    Unused files
      KM01-3.jpg: looks like a code that isn't in the catalog: km 01 3
      SP1 41.5.jpg: not in the synonym list: 41 5
      SP1 42.jpg: not in the synonym list: 42

    Words to add to the synonym list
      41 5 (1 photo)
      42 (1 photo)

    4 variants ready (2 with gaps), 0 held back, 3 files unused.
    Approval code: a792921678d9b113

    """
  shop.check_preview(expected)
}

test "a name that may be an unlisted product or barcode is set aside" with scenarios {
  shop = Shop {
    rows: [
      "KM01-B,KM01,Biru,", "KM01-B2-H,KM01-B2,Hitam,", "SP1-40-B,SP1,Biru,40",
      "SP1-40.5-R,SP1,Merah,40.5", "8990001,TAS,Merah,", "8990002,TAS,Biru,",
    ],
    photos: [
      "KM01-B_1.jpg", "KM01-B (1).jpg", "KM01-B2.jpg", "SP1 40.jpg", "SP1 40.5.jpg",
      "TAS 8990003.jpg", "TAS (8990001).jpg", "TAS 2.jpg",
    ],
  }

  expected = """
    KM01-B (Biru): ready
      main  KM01-B (1).jpg
      back  (gap)

    KM01-B2-H (Hitam): ready
      main  KM01-B2.jpg
      back  (gap)

    SP1-40-B (Biru, 40): ready
      main  SP1 40.jpg
      back  (gap)

    SP1-40.5-R (Merah, 40.5): ready
      main  SP1 40.5.jpg
      back  (gap)

    8990001 (Merah): ready
      main  TAS (8990001).jpg
      back  (gap)

    8990002 (Biru): ready
      main  TAS 2.jpg
      back  (gap)

    Unused files
      KM01-B_1.jpg: looks like a code that isn't in the catalog: km 01 b 1
      TAS 8990003.jpg: looks like a code that isn't in the catalog: 8990003

    6 variants ready (6 with gaps), 0 held back, 2 files unused.
    Approval code: cb083c86c19077ba

    """
  shop.check_preview(expected)
}

test "each unclear name has its reason, and with nothing ready no folder is created"
    with scenarios {
  shop = Shop {
    rows: ["GAMIS-DSC-1001,GAMIS,Merah,", "GAMIS-B,GAMIS,Biru,", "1,KAOS,Merah,", "2,KAOS,Biru,"],
    synonyms: usual_synonyms + ["counter,dsc"],
    photos: [
      "GAMIS KAOS.jpg",
      "GAMIS merah biru.jpg",
      "GAMIS depan belakang.jpg",
      "GAMIS-DSC-1001.jpg",
      "KAOS (2).jpg",
    ],
  }

  expected = """
    GAMIS-DSC-1001 (Merah): HELD BACK
      main  (gap)
      back  (gap)

    GAMIS-B (Biru): HELD BACK
      main  (gap)
      back  (gap)

    1 (Merah): HELD BACK
      main  (gap)
      back  (gap)

    2 (Biru): HELD BACK
      main  (gap)
      back  (gap)

    Unused files
      GAMIS KAOS.jpg: names both GAMIS and KAOS
      GAMIS depan belakang.jpg: names both the view main and the view back
      GAMIS merah biru.jpg: names both the color red and the color blue
      GAMIS-DSC-1001.jpg: the number after gamis dsc may give a color, or be a camera's counter
      KAOS (2).jpg: (2) may be a code, or the number of a copy

    Held back, with no main picture
      GAMIS-DSC-1001 (Merah)
      GAMIS-B (Biru)
      1 (Merah)
      2 (Biru)

    0 variants ready (0 with gaps), 4 held back, 5 files unused.
    Approval code: e3b0c44298fc1c14

    """
  shop.run(() => {
    expect preview_with() == printed(expected)
    expect stage_with("e3b0c44298fc1c14") == refusal(1, "no variant has a main picture")
    expect not has_folder("upload")
  })
}

test "two rows whose colors are synonyms are refused" with scenarios {
  shop = Shop { rows: ["K1-A,K1,Red,M", "K1-B,K1,Merah,M"], photos: ["K1.jpg"] }
  shop.run(() => {
    expect preview_with()
      == refusal(2, "catalog.csv, line 3: K1-B has the same product, color and size as K1-A")
  })
}
