// The printed preview and the web page.
import server/scenarios { read_file, write_file }
import ./heap { Heap, SmallLimit, limit_option, send }
import ./shop { approval_code, picture, preview_with, printed, shirt_code, shirts }

test "the preview shows the galleries, the gaps and the unused files" with scenarios {
  expected = """
    K1-R (Red, M): ready
      main  K1 merah depan.jpg
      side  (gap)
      back  K1/belakang.gif

    K1-B (Blue, M): HELD BACK
      main  (gap)
      side  (gap)
      back  K1/belakang.gif

    Unused files
      K1 marun.gif: not in the synonym list: marun

    Words to add to the synonym list
      marun (1 photo)

    Held back, with no main picture
      K1-B (Blue, M)

    1 variant ready (1 with gaps), 1 held back, 1 file unused.
    Approval code: {shirt_code}

    """
  shirts.run(() => { expect preview_with() == printed(expected) })
}

test "a file that's hidden or isn't a picture doesn't release a variant" with scenarios {
  shirts.run(() => {
    write_file("photos/K1 blue.jpg", each("", "<html>Not found</html>"))
    write_file("photos/K1/.blue.gif", picture("blue"))
    output = preview_with().stdout
    expect output.contains("K1 blue.jpg: not a JPEG, PNG, GIF or WebP picture\n")
    expect output.contains("1 held back, 2 files unused.")
  })
}

test "a photo's name can't control the terminal" with scenarios {
  shirts.run(() => {
    write_file("photos/K1\u{1b}\nblue.gif", picture("blue"))
    expect preview_with().stdout.contains("main  K1\u{fffd}\u{fffd}blue.gif\n")
  })
}

test "the web page shows the pictures and the gaps, and escapes sellers' names" with scenarios {
  shirts.run(() => {
    write_file("photos/K1 <side> #1.gif", picture("side"))
    plain = preview_with()
    code = approval_code(plain)
    expect preview_with("--html page.html") == plain
    html = read_file("page.html") else panic("the page wasn't saved")
    expect html.contains("/photos/K1%20%3Cside%3E%20%231.gif")
    expect html.contains("K1 &lt;side&gt; #1.gif") and not html.contains("<side>")
    expect html.count("<img ") == 5 and html.count("No picture") == 1
    expect html.contains("K1-B (Blue, M): HELD BACK") and html.contains("<code>{code}</code>")
    expect html.contains("not in the synonym list: marun")
  })
}

test "the web page has each picture where the printed preview does" (heap: Heap, limit: SmallLimit?)
    with scenarios {
  shirts.run(() => {
    send(heap)
    output = preview_with("{limit_option(limit)} --html page.html").stdout
    html = read_file("page.html") else panic("the page wasn't saved")
    for section in output.split_text("\n\n").list()[..2] {
      lines = section.lines()
      (_, some(rest)) = html.cut_text("<h3>{lines[0]}</h3>") else panic("the variant is missing")
      figures = rest.cut_text("</section>").0.split_text("<figure>").list()
      expect figures.size == lines.size
      for slot in 1..lines.size {
        name = (lines[slot].trim().cut(' ').1 else panic("a slot has a name")).trim()
        source = match name {
          "(gap)" => "No picture"
          "(no room)" => "No room"
          else => "/photos/{name.replace(" ", "%20")}"
        }

        expect figures[slot].contains(source)
        expect figures[slot].contains("<b>+ extra") == lines[slot].starts_with("  +")
      }
    }
  })
}

test "the web page can't replace an input" with scenarios {
  input = each("catalog.csv", "synonyms.csv", "photos/K1/belakang.gif")
  shirts.run(() => {
    contents = read_file(input)
    expect preview_with("--html ./{input}").exit_code == 1
    expect read_file(input) == contents
  })
}
