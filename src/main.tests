// These tests run the real main on a simulated machine.
import server/scenarios {
  CommandResult, check_all_or_nothing, check_concurrent, main_host, read_file, read_file_bytes,
  remove_file, run_command, start_command, write_file,
}

const inputs = "--catalog catalog.csv --synonyms synonyms.csv --photos photos"
const shop_code = "af8342e2c1e13742"
const stage_to = "stage {inputs} --approve {shop_code} --out"

fn picture(of: Str) -> Text { "GIF89a picture of {of}" }

fn with_shop(scene: fn()) {
  scenarios.run(main, autostart: false, () => {
    write_file("catalog.csv", "sku,product,color,size\nK1-R,K1,Red,M\nK1-B,K1,Blue,M\n")
    write_file("synonyms.csv", "color,red,merah\nview,main,depan\nview,side\nview,back,belakang\n")
    write_file("photos/K1 merah depan.jpg", picture("red"))
    write_file("photos/K1/belakang.gif", picture("back"))
    write_file("photos/K1 marun.gif", picture("maroon"))
    scene()
  })
}

fn refusal(exit_code: Int, message: Str) -> CommandResult {
  CommandResult { exit_code, stderr: "galleries: {message}\n" }
}

test "the preview shows the galleries, the gaps and the unused files" with scenarios {
  expected = """
    K1-R (Red, M): ready
      main  K1 merah depan.jpg
      side  (gap)
      back  K1/belakang.gif

    K1-B (Blue, M): HELD BACK
      main  (gap)
      side  (gap)
      back  K1/belakang.gif

    Unused files
      K1 marun.gif: not in the synonym list: marun

    Words to add to the synonym list
      marun (1 photo)

    Held back, with no main picture
      K1-B (Blue, M)

    1 variant ready (1 with gaps), 1 held back, 1 file unused.
    Approval code: {shop_code}

    """
  with_shop(() => {
    expect run_command("preview {inputs}") == CommandResult { stdout: expected }
  })
}

test "a file that's hidden or isn't a picture doesn't release a variant" with scenarios {
  with_shop(() => {
    write_file("photos/K1 blue.jpg", each("", "<html>Not found</html>"))
    write_file("photos/K1/.blue.gif", picture("blue"))
    output = run_command("preview {inputs}").stdout
    expect output.contains("K1 blue.jpg: not a JPEG, PNG, GIF or WebP picture\n")
    expect output.contains("1 held back, 2 files unused.")
  })
}

test "a photo's name can't control the terminal" with scenarios {
  with_shop(() => {
    write_file("photos/K1\u{1b}\nblue.gif", picture("blue"))
    expect run_command("preview {inputs}").stdout.contains("main  K1\u{fffd}\u{fffd}blue.gif\n")
  })
}

test "a bad input is named" with scenarios {
  with_shop(() => {
    expect run_command("preview {inputs}2") == refusal(2, "photos2: no such file or folder")
    write_file("catalog.csv", "sku,product,color\n")
    expect run_command("preview {inputs}")
      == refusal(2, "catalog.csv, line 1: there's no size column")
    remove_file("synonyms.csv")
    expect run_command("preview {inputs}") == refusal(2, "synonyms.csv: no such file or folder")
  })
}

test "a reader that goes away ends the tool with 141" with scenarios {
  with_shop(() => {
    process = start_command("preview {inputs}")
    process.close_output()
    expect process.wait_for_exit(1m) == 141
  })
}

test "staging numbers each gallery's pictures, and holds back a variant with no main one"
    with scenarios {
  expected = """
    Held back, with no main picture
      K1-B (Blue, M)

    Created 1 upload folder in upload.

    """
  with_shop(() => {
    expect run_command("{stage_to} upload") == CommandResult { stdout: expected }
    expect read_file("upload/K1-R/01-main.gif") == picture("red")
    expect read_file("upload/K1-R/02-back.gif") == picture("back")
    expect read_file("upload/K1-B/01-back.gif") is none
    expect has_folder("upload") and not has_folder("upload/K1-B")
  })
}

test "nothing is staged if a gallery has changed since the preview" with scenarios {
  with_shop(() => {
    write_file(each("photos/K1 merah depan.jpg", "photos/K1 blue.gif"), picture("something new"))
    expect run_command("{stage_to} upload")
      == refusal(1, "these aren't the galleries that were approved, so preview them again")
    expect read_file("upload/K1-R/01-main.gif") is none
  })
}

test "nothing is staged if every variant is held back" with scenarios {
  with_shop(() => {
    remove_file("photos/K1 merah depan.jpg")
    expect run_command("{stage_to} upload") == refusal(1, "no variant has a main picture")
  })
}

test "staging doesn't write among the photos or into a folder that exists" with scenarios {
  with_shop(() => {
    expect run_command("{stage_to} photos/up")
      == refusal(1, "writing photos/up would change photos")
    write_file("upload/earlier", "kept")
    expect run_command("{stage_to} upload") == refusal(3, "upload: it already exists")
    expect read_file("upload/earlier") == "kept"
  })
}

test "whatever fails, the upload folders are complete or absent" with scenarios {
  with_shop(() => check_all_or_nothing("{stage_to} upload"))
}

test "two commands at once act as if one ran after the other" with scenarios {
  second = each("{stage_to} upload", "preview {inputs}")
  with_shop(() => check_concurrent("{stage_to} upload", second, busy: ["busy"]))
}

test "the web page shows the pictures and the gaps, and escapes sellers' names" with scenarios {
  with_shop(() => {
    write_file("photos/K1 <side> #1.gif", picture("side"))
    plain = run_command("preview {inputs}")
    code = plain.stdout.words().last() else panic("the preview ends with its code")
    expect run_command("preview {inputs} --html page.html") == plain
    html = read_file("page.html") else panic("the page wasn't saved")
    expect html.contains("/photos/K1%20%3Cside%3E%20%231.gif")
    expect html.contains("K1 &lt;side&gt; #1.gif") and not html.contains("<side>")
    expect html.count("<img ") == 5 and html.count("No picture") == 1
    expect html.contains("K1-B (Blue, M): HELD BACK") and html.contains("<code>{code}</code>")
    expect html.contains("not in the synonym list: marun")
  })
}

test "the web page can't replace an input" with scenarios {
  input = each("catalog.csv", "synonyms.csv", "photos/K1/belakang.gif")
  with_shop(() => {
    contents = read_file(input)
    expect run_command("preview {inputs} --html ./{input}").exit_code == 1
    expect read_file(input) == contents
  })
}

table Shot  | name: Str {
  any_color | "K1.gif"
  red       | "K1 merah depan.jpg"
  blue      | "K1 blue.gif"
  side      | "K1 side.gif"
  back      | "K1/belakang.gif"
  blue_back | "K1-B back.gif"
  unclear   | "K1 merah baru.gif"
}

type Image = a | b | c | d

// The contents of each shot, if it was sent.
type Heap = [Image?; 7]

fn send(heap: Heap) {
  for shot in Shot.all {
    path = "photos/{shot.name}"
    if heap[Int(shot)] is some(image) {
      write_file(path, picture(image.name))
    } else if read_file(path) is not none {
      remove_file(path)
    }
  }
}

// A heap has four images, so a larger limit would make no difference.
type SmallLimit = Int where 1 <= it <= 4

fn inputs_with(limit: SmallLimit?) -> Text {
  if limit is some(most) { "{inputs} --max-pictures {most}" } else { inputs }
}

fn all_files() -> Map<Text, List<u8>> { main_host().edit_disk(disk => copy disk.files) }

fn has_folder(path: Str) -> Bool { main_host().edit_disk(disk => disk.folders.has(path)) }

// Returns the approval code, and the files that someone who read the preview would expect in `out`.
fn previewed(out: Str, options: Str) -> (Text, Map<Text, List<u8>>) {
  output = run_command("preview {options}").stdout
  var files = Map<Text, List<u8>>()
  for section in output.split_text("\n\n") {
    lines = section.lines()
    if not lines[0].ends_with(": ready") { continue }
    var view = ""
    for index, line in lines[1..].filter(
      line => not line.ends_with("(gap)") and not line.ends_with("(no room)")
    ) {
      (label, some(name)) = line.trim().cut(' ') else panic("a slot has a view and a name")
      if label != "+" { view = label }
      contents = read_file_bytes("photos/{name.trim()}") else panic("the photo exists")
      files["{out}/{lines[0].cut(' ').0}/0{index + 1}-{view}.gif"] = contents
    }
  }

  (output.words().last() else panic("the preview ends with its code"), files)
}

test "staging adds just the files that the preview showed, and changes no other" (
  heap: Heap,
  limit: SmallLimit?,
  unwanted: Shot?,
) with scenarios {
  with_shop(() => {
    send(heap)
    var expected = all_files(), options = inputs_with(limit)
    if unwanted is some(shot) and heap[Int(shot)] is not none {
      options.add(" --skip '{shot.name}'")
    }

    (code, files) = previewed("upload", options)
    staged = run_command("stage {options} --approve {code} --out upload")
    expect staged.exit_code == if files.is_empty() { 1 } else { 0 }
    for path, contents in files { expected[path] = contents }
    expect all_files() == expected
  })
}

test "the approval code changes exactly when the files to upload do" (
  heap: Heap,
  first: Shot,
  second: Shot,
  limit: SmallLimit?,
  new_limit: SmallLimit?,
) with scenarios {
  with_shop(() => {
    send(heap)
    (code, files) = previewed("upload", inputs_with(limit))

    // A swap can move a picture to another SKU or view, and leave the same contents in use.
    var swapped = heap
    swapped.swap(Int(first), Int(second))
    send(swapped)
    for each_limit in [limit, new_limit] {
      (new_code, new_files) = previewed("upload", inputs_with(each_limit))
      expect (new_code == code) == (new_files == files)
    }
  })
}

test "a picture's first bytes choose its extension, and its view's words are joined"
    with scenarios {
  with_shop(() => {
    write_file("synonyms.csv", "view,size chart\n")
    write_file("photos/K1 size chart.jpg", concat([[0x89], "PNG\r\n\u{1a}\n a chart"]))
    write_file("photos/K1 red.png", "RIFF1234WEBP red")
    code = run_command("preview {inputs}").stdout.words().last() else panic("there's a code")
    expect run_command("stage {inputs} --approve {code} --out upload").exit_code == 0
    expect all_files().keys().filter(path => path.starts_with("upload/")).sorted()
      == ["upload/K1-R/01-main.webp", "upload/K1-R/02-size-chart.png"]
  })
}

test "the web page has each picture where the printed preview does" (heap: Heap, limit: SmallLimit?)
    with scenarios {
  with_shop(() => {
    send(heap)
    output = run_command("preview {inputs_with(limit)} --html page.html").stdout
    html = read_file("page.html") else panic("the page wasn't saved")
    for section in output.split_text("\n\n").list()[..2] {
      lines = section.lines()
      (_, some(rest)) = html.cut_text("<h3>{lines[0]}</h3>") else panic("the variant is missing")
      figures = rest.cut_text("</section>").0.split_text("<figure>").list()
      expect figures.size == lines.size
      for slot in 1..lines.size {
        name = (lines[slot].trim().cut(' ').1 else panic("a slot has a name")).trim()
        source = match name {
          "(gap)" => "No picture"
          "(no room)" => "No room"
          else => "/photos/{name.replace(" ", "%20")}"
        }

        expect figures[slot].contains(source)
        expect figures[slot].contains("<b>+ extra") == lines[slot].starts_with("  +")
      }
    }
  })
}

// Sends a catalog with these rows. No two of the photos have the same contents.
fn with_inputs(rows: [Text], photos: [Text], more_synonyms: Str, scene: fn()) {
  synonym_list = "view,main,depan\nview,back,belakang\ncolor,red,merah\ncolor,blue,biru\n"
  scenarios.run(main, autostart: false, () => {
    write_file("catalog.csv", "sku,product,color,size\n{rows.join("\n")}\n")
    write_file("synonyms.csv", "{synonym_list}{more_synonyms}")
    for index, name in photos {
      write_file("photos/{name}", "GIF89a picture number {index + 1}")
    }

    scene()
  })
}

fn check_preview(rows: [Text], photos: [Text], expected: CommandResult, more_synonyms: Str = "") {
  with_inputs(rows, photos, more_synonyms, () => {
    expect run_command("preview {inputs}") == expected
  })
}

test "a red SKU that's also the product's code doesn't release blue" with scenarios {
  rows: List<Text> = ["KM01,KM01,merah,M", "KM01-RL,KM01,merah,L", "KM01-B,KM01,biru,M"]
  photos: List<Text> = ["KM01.jpg"]
  expected = """
    KM01 (merah, M): ready
      main  KM01.jpg
      back  (gap)

    KM01-RL (merah, L): ready
      main  KM01.jpg
      back  (gap)

    KM01-B (biru, M): HELD BACK
      main  (gap)
      back  (gap)

    Held back, with no main picture
      KM01-B (biru, M)

    2 variants ready (2 with gaps), 1 held back, 0 files unused.
    Approval code: 16ec6a9fd3d88cb8

    """
  check_preview(rows, photos, CommandResult { stdout: expected })
}

test "such a code gives way to a color or another SKU, and other products still share"
    with scenarios {
  rows: List<Text> = [
    "KM01,KM01,merah,", "KM01-B,KM01,biru,", "TS7,TS7,,", "TS7-R,TS7,merah,", "TS7-B,TS7,biru,",
  ]
  photos: List<Text> = [
    "KM01.jpg",
    "KM01 belakang.jpg",
    "KM01/KM01-B.jpg",
    "KM01 biru belakang.jpg",
    "TS7.jpg",
  ]
  expected = """
    KM01 (merah): ready
      main  KM01.jpg
      back  KM01 belakang.jpg

    KM01-B (biru): ready
      main  KM01/KM01-B.jpg
      back  KM01 biru belakang.jpg

    TS7: ready
      main  TS7.jpg
      back  (gap)

    TS7-R (merah): ready
      main  TS7.jpg
      back  (gap)

    TS7-B (biru): ready
      main  TS7.jpg
      back  (gap)

    5 variants ready (3 with gaps), 0 held back, 0 files unused.
    Approval code: 9fbf6983def4d98b

    """
  check_preview(rows, photos, CommandResult { stdout: expected })
}

test "a photo of the S24+ goes to the size S24 Plus, and not to S24" with scenarios {
  rows: List<Text> = ["CS1-A,CS1,,S24", "CS1-B,CS1,,S24 Plus"]
  photos: List<Text> = ["CS1 S24.jpg", "CS1 S24+.jpg", "CS1_S24+_belakang.jpg"]
  expected = """
    CS1-A (S24): ready
      main  CS1 S24.jpg
      back  (gap)

    CS1-B (S24 Plus): ready
      main  CS1 S24+.jpg
      back  CS1_S24+_belakang.jpg

    2 variants ready (1 with gaps), 0 held back, 0 files unused.
    Approval code: 4d4c9f9ba6ecbc51

    """
  check_preview(rows, photos, CommandResult { stdout: expected })
}

test "a catalog can have both S24 and S24+, and keeps its spelling" with scenarios {
  rows: List<Text> = ["CS1-S24,CS1,,S24", "CS1-S24+,CS1,,S24+"]
  photos: List<Text> = ["CS1 S24.jpg", "CS1 S24+.jpg", "CS1/belakang S24 Plus.jpg"]
  expected = """
    CS1-S24 (S24): ready
      main  CS1 S24.jpg
      back  (gap)

    CS1-S24+ (S24+): ready
      main  CS1 S24+.jpg
      back  CS1/belakang S24 Plus.jpg

    2 variants ready (1 with gaps), 0 held back, 0 files unused.
    Approval code: 14c76b626337de3d

    """
  check_preview(rows, photos, CommandResult { stdout: expected })
}

test "a final + is unknown until it's defined, and any other separates words" with scenarios {
  rows: List<Text> = ["CS1-A,CS1,,S24", "KM01-R,KM01,merah,", "KM01-B,KM01,biru,"]
  photos: List<Text> = ["CS1 S24+.jpg", "KM01+merah.jpg", "KM01 + biru.jpg"]
  expected = """
    CS1-A (S24): HELD BACK
      main  (gap)
      back  (gap)

    KM01-R (merah): ready
      main  KM01+merah.jpg
      back  (gap)

    KM01-B (biru): ready
      main  KM01 + biru.jpg
      back  (gap)

    Unused files
      CS1 S24+.jpg: not in the synonym list: plus

    Words to add to the synonym list
      plus (1 photo)

    Held back, with no main picture
      CS1-A (S24)

    2 variants ready (2 with gaps), 1 held back, 1 file unused.
    Approval code: f3d85f91f11cd74c

    """
  check_preview(rows, photos, CommandResult { stdout: expected })
}

test "upload folders keep a SKU's +" with scenarios {
  with_shop(() => {
    write_file("catalog.csv", "sku,product,color,size\nC-S24,C,,S24\nC-S24+,C,,S24+\n")
    write_file("photos/C S24.gif", picture("small"))
    write_file("photos/C S24+.gif", picture("large"))
    code = run_command("preview {inputs}").stdout.words().last() else panic("there's a code")
    expect run_command("stage {inputs} --approve {code} --out upload").exit_code == 0
    expect read_file("upload/C-S24/01-main.gif") == picture("small")
    expect read_file("upload/C-S24+/01-main.gif") == picture("large")
  })
}

test "a camera's counter isn't taken for a product" with scenarios {
  rows: List<Text> = ["2041-R,2041,merah,", "2041-B,2041,biru,", "KM01-R,KM01,merah,"]
  photos: List<Text> = [
    "IMG_2041.jpg",
    "KM01 merah/IMG_2041.jpg",
    "2041 merah/DSC00012.jpg",
    "foto 2041 belakang.jpg",
  ]
  expected = """
    2041-R (merah): ready
      main  2041 merah/DSC00012.jpg
      back  foto 2041 belakang.jpg

    2041-B (biru): HELD BACK
      main  (gap)
      back  foto 2041 belakang.jpg

    KM01-R (merah): ready
      main  KM01 merah/IMG_2041.jpg
      back  (gap)

    Unused files
      IMG_2041.jpg: names no product in the catalog

    Held back, with no main picture
      2041-B (biru)

    2 variants ready (1 with gaps), 1 held back, 1 file unused.
    Approval code: d331a7931f023d81

    """
  check_preview(rows, photos, CommandResult { stdout: expected }, "counter,img,dsc\nignore,foto\n")
}

test "a short number, or one in the next folder or file, isn't a counter" with scenarios {
  rows: List<Text> = ["LPA,LP1,01,", "LPB,LP1,02,", "2041-R,2041,merah,"]
  photos: List<Text> = ["LP1 01/IMG_3000.jpg", "LP1/img 02.jpg", "img/2041.jpg"]
  expected = """
    LPA (01): ready
      main  LP1 01/IMG_3000.jpg
      back  (gap)

    LPB (02): ready
      main  LP1/img 02.jpg
      back  (gap)

    2041-R (merah): ready
      main  img/2041.jpg
      back  (gap)

    3 variants ready (3 with gaps), 0 held back, 0 files unused.
    Approval code: 38ec54abaf0245c6

    """
  check_preview(rows, photos, CommandResult { stdout: expected }, "counter,img\n")
}

test "a color can't also come before a camera's counter" with scenarios {
  expected = refusal(2, "synonyms.csv, line 5: \"merah\" is already the color red")
  check_preview(["KM01-R,KM01,merah,"], ["KM01.jpg"], expected, "counter,img,merah\n")
}

test "a tie goes by name order, and A++ isn't A+" with scenarios {
  rows: List<Text> = ["KM01-R,KM01,merah,", "KM01-B,KM01,biru,", "LP1-X,LP1,,A+", "LP1-Y,LP1,,A++"]
  photos: List<Text> = [
    "KM01 merah 10.jpg", "km-01_MERAH_2.jpg", "KM01 biru.jpg", "KM01 biru (2).jpg", "LP1 A++.jpg",
  ]
  expected = """
    KM01-R (merah): ready
      main  km-01_MERAH_2.jpg
      back  (gap)

    KM01-B (biru): ready
      main  KM01 biru.jpg
      back  (gap)

    LP1-X (A+): HELD BACK
      main  (gap)
      back  (gap)

    LP1-Y (A++): ready
      main  LP1 A++.jpg
      back  (gap)

    Unused files
      KM01 biru (2).jpg: tied with KM01 biru.jpg, which comes first by name
      KM01 merah 10.jpg: tied with km-01_MERAH_2.jpg, which comes first by name

    Held back, with no main picture
      LP1-X (A+)

    3 variants ready (3 with gaps), 1 held back, 2 files unused.
    Approval code: 42b2fdd3c5ef1cc8

    """
  check_preview(rows, photos, CommandResult { stdout: expected }, "counter,img\n")
}

const red_and_blue: List<Text> = ["KM01-R,KM01,merah,", "KM01-B,KM01,biru,"]

test "a filled slot past the limit has no room, which isn't a gap" with scenarios {
  photos: List<Text> = [
    "KM01 merah 1.jpg",
    "KM01 merah 2.jpg",
    "KM01 merah belakang.jpg",
    "KM01 biru.jpg",
    "KM01 detail.jpg",
    "KM01 tabel ukuran.jpg",
  ]
  expected = """
    KM01-R (merah): ready
      main        KM01 merah 1.jpg
      back        KM01 merah belakang.jpg
      detail      (no room)
      size chart  (no room)

    KM01-B (biru): ready
      main        KM01 biru.jpg
      back        (gap)
      detail      KM01 detail.jpg
      size chart  (no room)

    Unused files
      KM01 merah 2.jpg: no room in the gallery
      KM01 tabel ukuran.jpg: no room in the gallery

    2 variants ready (1 with gaps), 0 held back, 2 files unused.
    Approval code: ae7703ea256a8af1

    """
  with_inputs(
    red_and_blue,
    photos,
    "counter,img\nview,detail\nview,size chart,tabel ukuran\n",
    () => {
      expect run_command("preview {inputs} --max-pictures 2 --html page.html")
        == CommandResult { stdout: expected }
      html = read_file("page.html") else panic("the page wasn't saved")
      expect (html.count("<img "), html.count("No room"), html.count("No picture")) == (4, 3, 1)
    },
  )
}

test "the limit is a whole number from 1 to 99" with scenarios {
  command = each("preview {inputs}", "{stage_to} upload")
  with_shop(() => {
    for limit in ["0", "100", "-1", "2.5", "two", "1e1", "0x10", "9".repeat(30)] {
      result = run_command("{command} --max-pictures {limit}")
      expect result.exit_code == 2
        and result.stdout == ""
        and result.stderr.contains("max-pictures")
    }

    expect run_command("{command} --max-pictures {each(2, 99)}").exit_code == 0
  })
}

const counter_and_chart = "counter,img\nview,size chart,tabel ukuran\n"

test "numbered shots and a camera's folder become extras, after their slot's picture"
    with scenarios {
  photos: List<Text> = [
    "KM01 merah 1.jpg",
    "KM01 merah 2.jpg",
    "KM01 merah 10.jpg",
    "KM01/biru/IMG_9999.jpg",
    "KM01/biru/IMG_10000.jpg",
    "KM01 1.jpg",
    "KM01 belakang.jpg",
    "KM01 belakang (2).jpg",
    "KM01 tabel ukuran.jpg",
  ]
  expected = """
    KM01-R (merah): ready
      main        KM01 merah 1.jpg
      +           KM01 merah 2.jpg
      +           KM01 merah 10.jpg
      +           KM01 1.jpg
      back        KM01 belakang.jpg
      +           KM01 belakang (2).jpg
      size chart  KM01 tabel ukuran.jpg

    KM01-B (biru): ready
      main        KM01/biru/IMG_9999.jpg
      +           KM01/biru/IMG_10000.jpg
      +           KM01 1.jpg
      back        KM01 belakang.jpg
      +           KM01 belakang (2).jpg
      size chart  KM01 tabel ukuran.jpg

    2 variants ready (0 with gaps), 0 held back, 0 files unused.
    Approval code: c37a894968cfb635

    """
  with_inputs(red_and_blue, photos, counter_and_chart, () => {
    expect run_command("preview {inputs} --max-pictures 9") == CommandResult { stdout: expected }
  })
}

test "the most specific extras take the room, and are staged only with the approved limit"
    with scenarios {
  rows: List<Text> = ["KM01-R-M,KM01,merah,M", "KM01-R-XL,KM01,merah,XL"]
  photos: List<Text> = [
    "KM01 merah 1.jpg",
    "KM01 merah 2.jpg",
    "KM01 merah XL.jpg",
    "KM01 merah belakang 1.jpg",
    "KM01 merah belakang 2.jpg",
    "KM01 1.jpg",
    "KM01 tabel ukuran.jpg",
  ]
  expected = """
    KM01-R-M (merah, M): ready
      main        KM01 merah 1.jpg
      +           KM01 merah 2.jpg
      back        KM01 merah belakang 1.jpg
      +           KM01 merah belakang 2.jpg
      size chart  KM01 tabel ukuran.jpg

    KM01-R-XL (merah, XL): ready
      main        KM01 merah XL.jpg
      +           KM01 merah 1.jpg
      +           KM01 merah 2.jpg
      back        KM01 merah belakang 1.jpg
      size chart  KM01 tabel ukuran.jpg

    Unused files
      KM01 1.jpg: no room in the gallery

    2 variants ready (0 with gaps), 0 held back, 1 file unused.
    Approval code: 68e77dec61946c4c

    """
  with_inputs(rows, photos, counter_and_chart, () => {
    expect run_command("preview {inputs} --max-pictures 5") == CommandResult { stdout: expected }
    stage_with = "stage {inputs} --approve 68e77dec61946c4c --out upload --max-pictures"
    expect run_command("{stage_with} 4")
      == refusal(1, "these aren't the galleries that were approved, so preview them again")
    expect run_command("{stage_with} 5")
      == CommandResult { stdout: "Created 2 upload folders in upload.\n" }
    staged = [("01-main", 1), ("02-main", 2), ("03-back", 4), ("04-back", 5), ("05-size-chart", 7)]
    for (name, number) in staged {
      expect read_file("upload/KM01-R-M/{name}.gif") == "GIF89a picture number {number}"
    }
  })
}

test "an extra repeats no contents, and doesn't release a variant" with scenarios {
  photos: List<(Text, Int)> = [
    ("KM01 merah 1.jpg", 1),
    ("KM01 merah 2.jpg", 2),
    ("KM01 merah 3.jpg", 3),
    ("KM01 merah 4.jpg", 3),
    ("KM01 merah belakang.jpg", 2),
    ("KM01 5.jpg", 1),
    ("KM01 belakang.jpg", 4),
    ("KM01 biru belakang 1.jpg", 5),
    ("KM01 biru belakang 2.jpg", 6),
  ]
  expected = """
    KM01-R (merah): ready
      main  KM01 merah 1.jpg
      +     KM01 merah 3.jpg
      back  KM01 merah belakang.jpg

    KM01-B (biru): HELD BACK
      main  (gap)
      back  KM01 biru belakang 1.jpg
      +     KM01 biru belakang 2.jpg

    Unused files
      KM01 5.jpg: the same picture as KM01 merah 1.jpg
      KM01 belakang.jpg: less specific than KM01 merah belakang.jpg
      KM01 merah 2.jpg: the same picture as KM01 merah belakang.jpg
      KM01 merah 4.jpg: the same picture as KM01 merah 3.jpg

    Held back, with no main picture
      KM01-B (biru)

    1 variant ready (0 with gaps), 1 held back, 4 files unused.
    Approval code: 4d77934e01611375

    """
  with_inputs(red_and_blue, [], "counter,img\n", () => {
    for (name, number) in photos {
      write_file("photos/{name}", "GIF89a picture number {number}")
    }

    expect run_command("preview {inputs} --max-pictures 9") == CommandResult { stdout: expected }
  })
}

fn skipping(names: [Text]) -> Text { names.map(name => "--skip '{name}'").join(" ") }

test "a skipped shot gives way to the next, and is staged only with the same skip" with scenarios {
  photos: List<Text> = [
    "KM01/merah/IMG_2041.jpg",
    "KM01/merah/IMG_2042.jpg",
    "KM01/merah/IMG_2043.jpg",
    "KM01/merah/IMG_2044.jpg",
    "KM01 biru.jpg",
  ]
  expected = """
    KM01-R (merah): ready
      main  KM01/merah/IMG_2042.jpg
      +     KM01/merah/IMG_2043.jpg
      back  (gap)

    KM01-B (biru): ready
      main  KM01 biru.jpg
      back  (gap)

    Unused files
      KM01/merah/IMG_2041.jpg: skipped
      KM01/merah/IMG_2044.jpg: no room in the gallery

    2 variants ready (2 with gaps), 0 held back, 2 files unused.
    Approval code: 823fbc8730540770

    """
  with_inputs(red_and_blue, photos, "counter,img\n", () => {
    skip = "--skip KM01/merah/IMG_2041.jpg"
    expect run_command("preview {inputs} --max-pictures 2 {skip}")
      == CommandResult { stdout: expected }
    stage_two = "stage {inputs} --max-pictures 2 --approve 823fbc8730540770 --out upload"
    expect run_command(stage_two)
      == refusal(1, "these aren't the galleries that were approved, so preview them again")
    expect run_command("{stage_two} {skip}")
      == CommandResult { stdout: "Created 2 upload folders in upload.\n" }
    expect all_files().keys().filter(path => path.starts_with("upload/KM01-R/")).sorted()
      == ["upload/KM01-R/01-main.gif", "upload/KM01-R/02-main.gif"]
    expect read_file("upload/KM01-R/01-main.gif") == "GIF89a picture number 2"
    expect read_file("upload/KM01-R/02-main.gif") == "GIF89a picture number 3"
  })
}

test "skipping can leave a general picture, a gap or a variant that's held back" with scenarios {
  photos: List<Text> = [
    "KM01 merah.jpg",
    "KM01 merah belakang.jpg",
    "KM01 belakang.jpg",
    "KM01 biru.jpg",
    "TS7.jpg",
    "TS7 belakang.jpg",
  ]
  skips =
    skipping(["TS7 belakang.jpg", "KM01 merah belakang.jpg", "KM01 biru.jpg", "TS7 belakang.jpg"])
  expected = """
    KM01-R (merah): ready
      main  KM01 merah.jpg
      back  KM01 belakang.jpg

    KM01-B (biru): HELD BACK
      main  (gap)
      back  KM01 belakang.jpg

    TS7-1: ready
      main  TS7.jpg
      back  (gap)

    Unused files
      KM01 biru.jpg: skipped
      KM01 merah belakang.jpg: skipped
      TS7 belakang.jpg: skipped

    Held back, with no main picture
      KM01-B (biru)

    2 variants ready (1 with gaps), 1 held back, 3 files unused.
    Approval code: 5e64dec8317c595d

    """
  with_inputs(red_and_blue + ["TS7-1,TS7,,"], photos, "counter,img\n", () => {
    expect run_command("preview {inputs} {skips}") == CommandResult { stdout: expected }
  })
}

test "skipping a file frees its copy for another slot" with scenarios {
  photos: List<Text> = ["KM01 merah 1.jpg", "KM01 merah 2.jpg", "KM01 biru.jpg"]
  expected = """
    KM01-R (merah): ready
      main  KM01 merah 2.jpg
      back  KM01 merah belakang.jpg

    KM01-B (biru): ready
      main  KM01 biru.jpg
      back  (gap)

    Unused files
      KM01 merah 1.jpg: skipped

    2 variants ready (1 with gaps), 0 held back, 1 file unused.
    Approval code: 79a9044bcc73f0c3

    """
  with_inputs(red_and_blue, photos, "counter,img\n", () => {
    write_file("photos/KM01 merah belakang.jpg", "GIF89a picture number 1")
    expect run_command("preview {inputs} --skip 'KM01 merah 1.jpg'")
      == CommandResult { stdout: expected }
  })
}

test "any listed file can be skipped, and the page says so too" with scenarios {
  photos: List<Text> = [
    "KM01 merah.jpg",
    "KM01 merah 2.jpg",
    "KM01 biru.jpg",
    "KM01 biru baru.jpg",
    "KM01 merah buram, baru.jpg",
  ]
  skipped: List<Text> = ["harga.txt", "KM01 merah buram, baru.jpg", "KM01 merah 2.jpg"]
  expected = """
    KM01-R (merah): ready
      main  KM01 merah.jpg
      back  (gap)

    KM01-B (biru): ready
      main  KM01 biru.jpg
      back  (gap)

    Unused files
      KM01 biru baru.jpg: not in the synonym list: baru
      KM01 merah 2.jpg: skipped
      KM01 merah buram, baru.jpg: skipped
      harga.txt: skipped

    Words to add to the synonym list
      baru (1 photo)

    2 variants ready (2 with gaps), 0 held back, 4 files unused.
    Approval code: 254d16c033baffdb

    """
  with_inputs(red_and_blue, photos, "counter,img\n", () => {
    write_file("photos/harga.txt", "KM01 Rp 50.000, semua warna\n")
    expect run_command("preview {inputs} {skipping(skipped)} --html page.html")
      == CommandResult { stdout: expected }
    html = read_file("page.html") else panic("the page wasn't saved")
    expect html.contains("<h2>Unused files (4)</h2>") and html.contains("4 files unused.")
    expect skipped.all(name => html.contains("<li><b>{name}</b>: skipped</li>"))
    expect html.count("<img ") == 2
  })
}

test "a name that the preview doesn't list is a bad option, and nothing is written" with scenarios {
  name = each(
    "km01 biru.jpg",
    "KM01/merah",
    "KM01/merah/",
    "IMG_2041.jpg",
    "./KM01 biru.jpg",
    "photos/KM01 biru.jpg",
    "../catalog.csv",
    ".KM01.jpg",
    "",
  )
  photos: List<Text> = ["KM01/merah/IMG_2041.jpg", "KM01 biru.jpg", ".KM01.jpg"]
  with_inputs(red_and_blue, photos, "counter,img\n", () => {
    (code, _) = previewed("upload", "{inputs} --skip KM01/merah/IMG_2041.jpg")
    before = all_files()
    for command in ["preview", "preview --html page.html", "stage --approve {code} --out upload"] {
      for skips in [skipping([name]), skipping(["KM01/merah/IMG_2041.jpg", name])] {
        expect run_command("{command} {inputs} {skips}")
          == refusal(2, "--skip: the preview lists no file called \"{name}\"")
      }
    }

    expect all_files() == before
  })
}

test "each name that isn't listed is in the message, once" with scenarios {
  with_shop(() => {
    expect run_command("preview {inputs} {skipping(["b", "K1 marun.gif", "a", "b"])}")
      == refusal(2, "--skip: the preview lists no file called \"a\" or \"b\"")
  })
}

test "a seller's name that looks like an option can be skipped" with scenarios {
  name = each("-K1 blue.gif", "--html")
  with_shop(() => {
    write_file("photos/{name}", picture("blue"))
    expect run_command("preview {inputs} --skip '{name}'").stdout.contains("  {name}: skipped\n")
  })
}

test "skipping a file that may name a color doesn't free its copy" with scenarios {
  rows: List<Text> = ["K1-R,K1,Merah,", "K1-B,K1,Biru,"]
  photos: List<Text> = ["K1 marun.jpg", "K1-G.jpg", "K1 biru baru.jpg"]
  expected = """
    K1-R (Merah): HELD BACK
      main  (gap)
      back  (gap)

    K1-B (Biru): ready
      main  K1 biru.jpg
      back  (gap)

    Unused files
      K1 biru baru.jpg: skipped
      K1 marun.jpg: skipped
      K1 merah.jpg: the same picture as K1-G.jpg, which may name a color
      K1-G.jpg: skipped
      K1.jpg: the same picture as K1 marun.jpg, which may name a color

    Held back, with no main picture
      K1-R (Merah)

    1 variant ready (1 with gaps), 1 held back, 5 files unused.
    Approval code: 7f93366bf430825f

    """
  skips = skipping(["K1 marun.jpg", "K1-G.jpg", "K1 biru baru.jpg"])
  with_inputs(rows, photos, "", () => {
    write_file("photos/K1.jpg", "GIF89a picture number 1")
    write_file("photos/K1 merah.jpg", "GIF89a picture number 2")
    write_file("photos/K1 biru.jpg", "GIF89a picture number 3")
    expect run_command("preview {inputs} {skips}") == CommandResult { stdout: expected }
  })
}

test "skipping a misfiled shade doesn't put its copy under the other" with scenarios {
  rows: List<Text> = ["K1-R,K1,Merah,", "LP1-A,LP1,01,", "LP1-B,LP1,02,"]
  photos: List<Text> = ["K1/LP1 02.jpg", "K1 merah.jpg"]
  expected = """
    K1-R (Merah): ready
      main  K1 merah.jpg
      back  (gap)

    LP1-A (01): HELD BACK
      main  (gap)
      back  (gap)

    LP1-B (02): HELD BACK
      main  (gap)
      back  (gap)

    Unused files
      K1/LP1 02.jpg: skipped
      LP1.jpg: the same picture as K1/LP1 02.jpg, which may name a color

    Held back, with no main picture
      LP1-A (01)
      LP1-B (02)

    1 variant ready (1 with gaps), 2 held back, 2 files unused.
    Approval code: c4f679f9bf1d3ca0

    """
  skips = skipping(["K1/LP1 02.jpg"])
  with_inputs(rows, photos, "", () => {
    write_file("photos/LP1.jpg", "GIF89a picture number 1")
    expect run_command("preview {inputs} {skips}") == CommandResult { stdout: expected }
  })
}

test "a shade's number isn't taken for a shot's if its synonym has a word too" with scenarios {
  rows: List<Text> = ["LP1-N,LP1,Nude,", "LP1-R,LP1,Rose,", "K1-R,K1,Merah,"]
  photos: List<Text> = ["LP1 02.jpg", "LP1 shade 01.jpg", "K1 02.jpg"]
  expected = """
    LP1-N (Nude): ready
      main  LP1 shade 01.jpg
      back  (gap)

    LP1-R (Rose): HELD BACK
      main  (gap)
      back  (gap)

    K1-R (Merah): ready
      main  K1 02.jpg
      back  (gap)

    Unused files
      LP1 02.jpg: not in the synonym list: 02

    Words to add to the synonym list
      02 (1 photo)

    Held back, with no main picture
      LP1-R (Rose)

    2 variants ready (2 with gaps), 1 held back, 1 file unused.
    Approval code: 32e41908a234eaea

    """
  check_preview(
    rows,
    photos,
    CommandResult { stdout: expected },
    "color,nude,shade 01\ncolor,rose,shade 02\n",
  )
}

test "size S isn't held back because its product's code starts with S" with scenarios {
  rows: List<Text> = ["S01-R-S,S01,Merah,S", "S01-R-M,S01,Merah,M", "L5-A,L5,,L", "L5-B,L5,,XL"]
  photos: List<Text> = ["S01 S.jpg", "S01 M.jpg", "S01/S belakang.jpg", "L5/L.jpg"]
  expected = """
    S01-R-S (Merah, S): ready
      main  S01 S.jpg
      back  S01/S belakang.jpg

    S01-R-M (Merah, M): ready
      main  S01 M.jpg
      back  (gap)

    L5-A (L): ready
      main  L5/L.jpg
      back  (gap)

    L5-B (XL): HELD BACK
      main  (gap)
      back  (gap)

    Held back, with no main picture
      L5-B (XL)

    3 variants ready (2 with gaps), 1 held back, 0 files unused.
    Approval code: 8a64e76746032f65

    """
  check_preview(rows, photos, CommandResult { stdout: expected })
}

test "a size after such a code is still set aside if the two start another SKU" with scenarios {
  rows: List<Text> = [
    "M01-R-M,M01,Merah,M",
    "M01-M-L,M01,Marun,L",
    "M02-R-M,M02,Merah,M",
    "M02-B-M,M02,Biru,M",
  ]
  photos: List<Text> = ["M01 M.jpg", "M02 M.jpg"]
  expected = """
    M01-R-M (Merah, M): HELD BACK
      main  (gap)
      back  (gap)

    M01-M-L (Marun, L): HELD BACK
      main  (gap)
      back  (gap)

    M02-R-M (Merah, M): ready
      main  M02 M.jpg
      back  (gap)

    M02-B-M (Biru, M): ready
      main  M02 M.jpg
      back  (gap)

    Unused files
      M01 M.jpg: looks like a code that isn't in the catalog: m 01 m

    Held back, with no main picture
      M01-R-M (Merah, M)
      M01-M-L (Marun, L)

    2 variants ready (2 with gaps), 2 held back, 1 file unused.
    Approval code: 6ae71bc30ff0397e

    """
  check_preview(rows, photos, CommandResult { stdout: expected })
}

test "the start of blue's SKU isn't taken for a numbered size" with scenarios {
  rows: List<Text> = [
    "SP1-10-38,SP1,Merah,38",
    "SP1-10-40,SP1,Merah,40",
    "SP1-40-38,SP1,Biru,38",
    "SP2-40-R,SP2,Merah,40",
    "SP2-40-B,SP2,Biru,40",
  ]
  photos: List<Text> = ["SP1-40.jpg", "SP1 38.jpg", "SP1 merah 40 belakang.jpg", "SP2-40.jpg"]
  expected = """
    SP1-10-38 (Merah, 38): ready
      main  SP1 38.jpg
      back  (gap)

    SP1-10-40 (Merah, 40): HELD BACK
      main  (gap)
      back  SP1 merah 40 belakang.jpg

    SP1-40-38 (Biru, 38): ready
      main  SP1 38.jpg
      back  (gap)

    SP2-40-R (Merah, 40): ready
      main  SP2-40.jpg
      back  (gap)

    SP2-40-B (Biru, 40): ready
      main  SP2-40.jpg
      back  (gap)

    Unused files
      SP1-40.jpg: looks like a code that isn't in the catalog: sp 1 40

    Held back, with no main picture
      SP1-10-40 (Merah, 40)

    4 variants ready (4 with gaps), 1 held back, 1 file unused.
    Approval code: ae565a687752fe31

    """
  check_preview(rows, photos, CommandResult { stdout: expected })
}

test "the start of a SKU isn't taken for a numbered view" with scenarios {
  rows: List<Text> = ["K1-1-M,K1,Merah,M", "K1-2-M,K1,Biru,M"]
  photos: List<Text> = ["K1-1.jpg", "K1-2.jpg", "K1 merah 1.jpg", "K1 merah 2.jpg"]
  expected = """
    K1-1-M (Merah, M): ready
      main  K1 merah 1.jpg
      back  K1 merah 2.jpg

    K1-2-M (Biru, M): HELD BACK
      main  (gap)
      back  (gap)

    Unused files
      K1-1.jpg: looks like a code that isn't in the catalog: k 1 1
      K1-2.jpg: looks like a code that isn't in the catalog: k 1 2

    Held back, with no main picture
      K1-2-M (Biru, M)

    1 variant ready (0 with gaps), 1 held back, 2 files unused.
    Approval code: 3e34adad5b7c78f0

    """
  check_preview(rows, photos, CommandResult { stdout: expected }, "view,main,1\nview,back,2\n")
}

test "a SKU and a shot's number aren't set aside because of an unrelated product" with scenarios {
  rows: List<Text> = [
    "KM01-R-M,KM01,Merah,M",
    "KM01-B,KM01,Biru,",
    "M200-H,M200,Hitam,",
    "B12-H,B12,Hitam,",
    "KM2-H,KM2,Hitam,",
    "KM2-3-H,KM2-3,Hitam,",
  ]
  photos: List<Text> = [
    "KM01-R-M_1.jpg",
    "KM01-R-M_2.jpg",
    "KM01-B_1.jpg",
    "M200.jpg",
    "B12.jpg",
    "KM2-4.jpg",
  ]
  expected = """
    KM01-R-M (Merah, M): ready
      main  KM01-R-M_1.jpg
      +     KM01-R-M_2.jpg
      back  (gap)

    KM01-B (Biru): ready
      main  KM01-B_1.jpg
      back  (gap)

    M200-H (Hitam): ready
      main  M200.jpg
      back  (gap)

    B12-H (Hitam): ready
      main  B12.jpg
      back  (gap)

    KM2-H (Hitam): HELD BACK
      main  (gap)
      back  (gap)

    KM2-3-H (Hitam): HELD BACK
      main  (gap)
      back  (gap)

    Unused files
      KM2-4.jpg: looks like a code that isn't in the catalog: km 2 4

    Held back, with no main picture
      KM2-H (Hitam)
      KM2-3-H (Hitam)

    4 variants ready (4 with gaps), 2 held back, 1 file unused.
    Approval code: 83d440e3dec4d553

    """
  with_inputs(rows, photos, "", () => {
    expect run_command("preview {inputs} --max-pictures 3") == CommandResult { stdout: expected }
  })
}

test "the most specific photo wins, with lists as a spreadsheet saves them" with scenarios {
  photos: List<Text> = [
    "K1 merah besar.jpg",
    "K1 merah.jpg",
    "K1 L.jpg",
    "K1.jpg",
    "K1 2.jpg",
    "K1 merah muda belakang.jpg",
    "K1 latar putih belakang.jpg",
    "K1 putih.jpg",
  ]
  expected = """
    K1-R-M (Merah, M): ready
      main  K1 merah.jpg
      back  K1 latar putih belakang.jpg

    K1-R-L (Merah, L): ready
      main  K1 merah besar.jpg
      back  K1 latar putih belakang.jpg

    K1-P-M (Pink, M): ready
      main  K1.jpg
      back  K1 merah muda belakang.jpg

    K1-P-L (Pink, L): ready
      main  K1 L.jpg
      back  K1 merah muda belakang.jpg

    Unused files
      K1 2.jpg: less specific than K1 merah.jpg
      K1 putih.jpg: the product has no variant of that color and size

    4 variants ready (0 with gaps), 0 held back, 2 files unused.
    Approval code: cde76bcb6422f029

    """
  with_inputs([], photos, "", () => {
    write_file(
      "catalog.csv",
      """
        Size;Harga;SKU;Color;Product
        M;49,5;K1-R-M;Merah;K1
        L;49,5;K1-R-L;Merah;K1
        M;49,5;K1-P-M;Pink;K1
        L;49,5;K1-P-L;Pink;K1
        """,
    )
    write_file(
      "synonyms.csv",
      """
        view;main;depan
        view;back;belakang
        color;red;merah
        color;blue;biru
        color;pink;merah muda
        color;white;putih
        size;L;besar
        ignore;latar putih
        """,
    )
    expect run_command("preview {inputs}") == CommandResult { stdout: expected }
  })
}

test "a copy stops a photo only if it names another color of the same product" with scenarios {
  rows: List<Text> = ["K1-R,K1,Merah,", "K1-B,K1,Biru,", "K2-H,K2,Hitam,"]
  photos: List<Text> = ["K1/merah/belakang.jpg", "K1 merah.jpg", "K1.jpg", ".K1 biru.jpg"]
  expected = """
    K1-R (Merah): ready
      main  K1 merah.jpg
      back  (gap)

    K1-B (Biru): ready
      main  K1.jpg
      back  (gap)

    K2-H (Hitam): ready
      main  K2 hitam.jpg
      back  (gap)

    Unused files
      K1 biru depan.jpg: not a JPEG, PNG, GIF or WebP picture
      K1/biru/belakang.jpg: the same picture as K1/merah/belakang.jpg, which names another color
      K1/merah/belakang.jpg: the same picture as K1/biru/belakang.jpg, which names another color
      merah/IMG_2041.jpg: names no product in the catalog

    3 variants ready (3 with gaps), 0 held back, 4 files unused.
    Approval code: 0b89b9b0d807b50a

    """
  with_inputs(rows, photos, "", () => {
    write_file("photos/K1/biru/belakang.jpg", "GIF89a picture number 1")
    write_file("photos/merah/IMG_2041.jpg", "GIF89a picture number 2")
    write_file("photos/K2 hitam.jpg", "GIF89a picture number 3")
    write_file("photos/K1 biru depan.jpg", "<html>Not found</html>\n")
    expect run_command("preview {inputs}") == CommandResult { stdout: expected }
  })
}

test "a skipped name still keeps its copy from the other colors" with scenarios {
  rows: List<Text> = ["K1-R,K1,Merah,", "K1-B,K1,Biru,"]
  photos: List<Text> = ["K1 merah.jpg", "K1 2.jpg", "K1 hijau belakang.jpg"]
  expected = """
    K1-R (Merah): ready
      main  K1.jpg
      back  (gap)

    K1-B (Biru): ready
      main  K1 2.jpg
      back  (gap)

    Unused files
      K1 biru belakang.jpg: the same picture as K1 hijau belakang.jpg, which names another color
      K1 hijau belakang.jpg: skipped
      K1 merah.jpg: skipped

    2 variants ready (2 with gaps), 0 held back, 3 files unused.
    Approval code: 34c5a2acca1d1c66

    """
  skips = skipping(["K1 merah.jpg", "K1 hijau belakang.jpg"])
  with_inputs(rows, photos, "color,green,hijau\n", () => {
    write_file("photos/K1.jpg", "GIF89a picture number 1")
    write_file("photos/K1 biru belakang.jpg", "GIF89a picture number 3")
    expect run_command("preview {inputs} {skips}") == CommandResult { stdout: expected }
  })
}

test "a number counts shots unless it could be a size or a SKU" with scenarios {
  rows: List<Text> = [
    "SP1-40,SP1,Hitam,40", "SP1-41,SP1,Hitam,41", "KM01-1,KM01,Merah,", "KM01-2,KM01,Biru,",
  ]
  photos: List<Text> = [
    "SP1 2.jpg",
    "SP1 42.jpg",
    "SP1 41.5.jpg",
    "SP1 41 (2) belakang.jpg",
    "KM01 (2).jpg",
    "KM01-3.jpg",
    "KM01-2 belakang.jpg",
  ]
  expected = """
    SP1-40 (Hitam, 40): ready
      main  SP1 2.jpg
      back  (gap)

    SP1-41 (Hitam, 41): ready
      main  SP1 2.jpg
      back  SP1 41 (2) belakang.jpg

    KM01-1 (Merah): ready
      main  KM01 (2).jpg
      back  (gap)

    KM01-2 (Biru): ready
      main  KM01 (2).jpg
      back  KM01-2 belakang.jpg

    Unused files
      KM01-3.jpg: looks like a code that isn't in the catalog: km 01 3
      SP1 41.5.jpg: not in the synonym list: 41 5
      SP1 42.jpg: not in the synonym list: 42

    Words to add to the synonym list
      41 5 (1 photo)
      42 (1 photo)

    4 variants ready (2 with gaps), 0 held back, 3 files unused.
    Approval code: a792921678d9b113

    """
  check_preview(rows, photos, CommandResult { stdout: expected })
}

test "a name that may be an unlisted product or barcode is set aside" with scenarios {
  rows: List<Text> = [
    "KM01-B,KM01,Biru,", "KM01-B2-H,KM01-B2,Hitam,", "SP1-40-B,SP1,Biru,40",
    "SP1-40.5-R,SP1,Merah,40.5", "8990001,TAS,Merah,", "8990002,TAS,Biru,",
  ]
  photos: List<Text> = [
    "KM01-B_1.jpg", "KM01-B (1).jpg", "KM01-B2.jpg", "SP1 40.jpg", "SP1 40.5.jpg",
    "TAS 8990003.jpg", "TAS (8990001).jpg", "TAS 2.jpg",
  ]
  expected = """
    KM01-B (Biru): ready
      main  KM01-B (1).jpg
      back  (gap)

    KM01-B2-H (Hitam): ready
      main  KM01-B2.jpg
      back  (gap)

    SP1-40-B (Biru, 40): ready
      main  SP1 40.jpg
      back  (gap)

    SP1-40.5-R (Merah, 40.5): ready
      main  SP1 40.5.jpg
      back  (gap)

    8990001 (Merah): ready
      main  TAS (8990001).jpg
      back  (gap)

    8990002 (Biru): ready
      main  TAS 2.jpg
      back  (gap)

    Unused files
      KM01-B_1.jpg: looks like a code that isn't in the catalog: km 01 b 1
      TAS 8990003.jpg: looks like a code that isn't in the catalog: 8990003

    6 variants ready (6 with gaps), 0 held back, 2 files unused.
    Approval code: cb083c86c19077ba

    """
  check_preview(rows, photos, CommandResult { stdout: expected })
}

test "each unclear name has its reason, and with nothing ready no folder is created"
    with scenarios {
  rows: List<Text> = [
    "GAMIS-DSC-1001,GAMIS,Merah,", "GAMIS-B,GAMIS,Biru,", "1,KAOS,Merah,", "2,KAOS,Biru,",
  ]
  photos: List<Text> = [
    "GAMIS KAOS.jpg",
    "GAMIS merah biru.jpg",
    "GAMIS depan belakang.jpg",
    "GAMIS-DSC-1001.jpg",
    "KAOS (2).jpg",
  ]
  expected = """
    GAMIS-DSC-1001 (Merah): HELD BACK
      main  (gap)
      back  (gap)

    GAMIS-B (Biru): HELD BACK
      main  (gap)
      back  (gap)

    1 (Merah): HELD BACK
      main  (gap)
      back  (gap)

    2 (Biru): HELD BACK
      main  (gap)
      back  (gap)

    Unused files
      GAMIS KAOS.jpg: names both GAMIS and KAOS
      GAMIS depan belakang.jpg: names both the view main and the view back
      GAMIS merah biru.jpg: names both the color red and the color blue
      GAMIS-DSC-1001.jpg: the number after gamis dsc may give a color, or be a camera's counter
      KAOS (2).jpg: (2) may be a code, or the number of a copy

    Held back, with no main picture
      GAMIS-DSC-1001 (Merah)
      GAMIS-B (Biru)
      1 (Merah)
      2 (Biru)

    0 variants ready (0 with gaps), 4 held back, 5 files unused.
    Approval code: e3b0c44298fc1c14

    """
  with_inputs(rows, photos, "counter,dsc\n", () => {
    expect run_command("preview {inputs}") == CommandResult { stdout: expected }
    expect run_command("stage {inputs} --approve e3b0c44298fc1c14 --out upload")
      == refusal(1, "no variant has a main picture")
    expect not has_folder("upload")
  })
}

test "two rows whose colors are synonyms are refused" with scenarios {
  expected = refusal(2, "catalog.csv, line 3: K1-B has the same product, color and size as K1-A")
  check_preview(["K1-A,K1,Red,M", "K1-B,K1,Merah,M"], ["K1.jpg"], expected)
}
