// These tests run the real main on a simulated machine.
import server/scenarios {
  CommandResult, check_all_or_nothing, check_concurrent, read_file, remove_file, run_command,
  start_command, write_file,
}

const inputs = "--catalog catalog.csv --synonyms synonyms.csv --photos photos"
const shop_code = "af8342e2c1e13742"
const stage_to = "stage {inputs} --approve {shop_code} --out"

fn picture(of: Str) -> Text { "GIF89a picture of {of}" }

fn with_shop(scene: fn()) {
  scenarios.run(main, autostart: false, () => {
    write_file("catalog.csv", "sku,product,color,size\nK1-R,K1,Red,M\nK1-B,K1,Blue,M\n")
    write_file("synonyms.csv", "color,red,merah\nview,main,depan\nview,side\nview,back,belakang\n")
    write_file("photos/K1 merah depan.jpg", picture("red"))
    write_file("photos/K1/belakang.gif", picture("back"))
    write_file("photos/K1 marun.gif", picture("maroon"))
    scene()
  })
}

fn refusal(exit_code: Int, message: Str) -> CommandResult {
  CommandResult { exit_code, stderr: "galleries: {message}\n" }
}

test "the preview shows the galleries, the gaps and the unused files" with scenarios {
  expected = """
    K1-R (Red, M): ready
      main  K1 merah depan.jpg
      side  (gap)
      back  K1/belakang.gif

    K1-B (Blue, M): HELD BACK
      main  (gap)
      side  (gap)
      back  K1/belakang.gif

    Unused files
      K1 marun.gif: not in the synonym list: marun

    Words to add to the synonym list
      marun (1 photo)

    Held back, with no main picture
      K1-B (Blue, M)

    1 variant ready (1 with gaps), 1 held back, 1 file unused.
    Approval code: {shop_code}

    """
  with_shop(() => {
    expect run_command("preview {inputs}") == CommandResult { stdout: expected }
  })
}

test "a file that's hidden or isn't a picture doesn't release a variant" with scenarios {
  with_shop(() => {
    write_file("photos/K1 blue.jpg", each("", "<html>Not found</html>"))
    write_file("photos/K1/.blue.gif", picture("blue"))
    output = run_command("preview {inputs}").stdout
    expect output.contains("K1 blue.jpg: not a JPEG, PNG, GIF or WebP picture\n")
    expect output.contains("1 held back, 2 files unused.")
  })
}

test "a photo's name can't control the terminal" with scenarios {
  with_shop(() => {
    write_file("photos/K1\u{1b}\nblue.gif", picture("blue"))
    expect run_command("preview {inputs}").stdout.contains("main  K1\u{fffd}\u{fffd}blue.gif\n")
  })
}

test "a bad input is named" with scenarios {
  with_shop(() => {
    expect run_command("preview {inputs}2") == refusal(2, "photos2: no such file or folder")
    write_file("catalog.csv", "sku,product,color\n")
    expect run_command("preview {inputs}")
      == refusal(2, "catalog.csv, line 1: there's no size column")
    remove_file("synonyms.csv")
    expect run_command("preview {inputs}") == refusal(2, "synonyms.csv: no such file or folder")
  })
}

test "a reader that goes away ends the tool with 141" with scenarios {
  with_shop(() => {
    process = start_command("preview {inputs}")
    process.close_output()
    expect process.wait_for_exit(1m) == 141
  })
}

test "staging numbers each gallery's pictures, and holds back a variant with no main one"
    with scenarios {
  expected = """
    Held back, with no main picture
      K1-B (Blue, M)

    Created 1 upload folder in upload.

    """
  with_shop(() => {
    expect run_command("{stage_to} upload") == CommandResult { stdout: expected }
    expect read_file("upload/K1-R/01-main.gif") == picture("red")
    expect read_file("upload/K1-R/02-back.gif") == picture("back")
    expect read_file("upload/K1-B/01-back.gif") is none
  })
}

test "nothing is staged if a gallery has changed since the preview" with scenarios {
  with_shop(() => {
    write_file(each("photos/K1 merah depan.jpg", "photos/K1 blue.gif"), picture("something new"))
    expect run_command("{stage_to} upload")
      == refusal(1, "these aren't the galleries that were approved, so preview them again")
    expect read_file("upload/K1-R/01-main.gif") is none
  })
}

test "nothing is staged if every variant is held back" with scenarios {
  with_shop(() => {
    remove_file("photos/K1 merah depan.jpg")
    expect run_command("{stage_to} upload") == refusal(1, "no variant has a main picture")
  })
}

test "staging doesn't write among the photos or into a folder that exists" with scenarios {
  with_shop(() => {
    expect run_command("{stage_to} photos/up")
      == refusal(1, "writing photos/up would change photos")
    write_file("upload/earlier", "kept")
    expect run_command("{stage_to} upload") == refusal(3, "upload: it already exists")
    expect read_file("upload/earlier") == "kept"
  })
}

test "whatever fails, the upload folders are complete or absent" with scenarios {
  with_shop(() => check_all_or_nothing("{stage_to} upload"))
}

test "two commands at once act as if one ran after the other" with scenarios {
  second = each("{stage_to} upload", "preview {inputs}")
  with_shop(() => check_concurrent("{stage_to} upload", second, busy: ["busy"]))
}

test "the web page shows the pictures and the gaps, and escapes sellers' names" with scenarios {
  with_shop(() => {
    write_file("photos/K1 <side> #1.gif", picture("side"))
    plain = run_command("preview {inputs}")
    code = plain.stdout.words().last() else panic("the preview ends with its code")
    expect run_command("preview {inputs} --html page.html") == plain
    html = read_file("page.html") else panic("the page wasn't saved")
    expect html.contains("/photos/K1%20%3Cside%3E%20%231.gif")
    expect html.contains("K1 &lt;side&gt; #1.gif") and not html.contains("<side>")
    expect html.count("<img ") == 5 and html.count("No picture") == 1
    expect html.contains("K1-B (Blue, M): HELD BACK") and html.contains("<code>{code}</code>")
    expect html.contains("not in the synonym list: marun")
  })
}

test "the web page can't replace an input" with scenarios {
  input = each("catalog.csv", "synonyms.csv", "photos/K1/belakang.gif")
  with_shop(() => {
    contents = read_file(input)
    expect run_command("preview {inputs} --html ./{input}").exit_code == 1
    expect read_file(input) == contents
  })
}
