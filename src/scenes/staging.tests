// The upload folders and the approval code.
import server/scenarios {
  check_all_or_nothing, check_concurrent, read_file, read_file_bytes, remove_file, run_command,
  write_file,
}
import ./heap { Heap, Shot, SmallLimit, limit_option, send }
import ./shop {
  Shop, all_files, approval_code, has_folder, inputs, not_approved, picture, preview_with, printed,
  refusal, shirt_code, shirts, stage_shirts_to, stage_with,
}

test "staging numbers each gallery's pictures, and holds back a variant with no main one"
    with scenarios {
  expected = """
    Held back, with no main picture
      K1-B (Blue, M)

    Created 1 upload folder in upload.

    """
  shirts.run(() => {
    expect stage_with(shirt_code) == printed(expected)
    expect read_file("upload/K1-R/01-main.gif") == shirts.contents_of("K1 merah depan.jpg")
    expect read_file("upload/K1-R/02-back.gif") == shirts.contents_of("K1/belakang.gif")
    expect read_file("upload/K1-B/01-back.gif") is none
    expect has_folder("upload") and not has_folder("upload/K1-B")
  })
}

test "a picture's first bytes choose its extension, and its view's words are joined"
    with scenarios {
  shop = Shop { rows: shirts.rows, synonyms: ["view,size chart"], photos: [] }
  shop.run(() => {
    write_file("photos/K1 size chart.jpg", concat([[0x89], "PNG\r\n\u{1a}\n a chart"]))
    write_file("photos/K1 red.png", "RIFF1234WEBP red")
    expect stage_with(approval_code(preview_with())).exit_code == 0
    expect all_files().keys().filter(path => path.starts_with("upload/")).sorted()
      == ["upload/K1-R/01-main.webp", "upload/K1-R/02-size-chart.png"]
  })
}

test "nothing is staged if a gallery has changed since the preview" with scenarios {
  shirts.run(() => {
    write_file(each("photos/K1 merah depan.jpg", "photos/K1 blue.gif"), picture("something new"))
    expect stage_with(shirt_code) == not_approved()
    expect read_file("upload/K1-R/01-main.gif") is none
  })
}

test "nothing is staged if every variant is held back" with scenarios {
  shirts.run(() => {
    remove_file("photos/K1 merah depan.jpg")
    expect stage_with(shirt_code) == refusal(1, "no variant has a main picture")
  })
}

test "staging doesn't write among the photos or into a folder that exists" with scenarios {
  shirts.run(() => {
    expect run_command("{stage_shirts_to} photos/up")
      == refusal(1, "writing photos/up would change photos")
    write_file("upload/earlier", "kept")
    expect stage_with(shirt_code) == refusal(3, "upload: it already exists")
    expect read_file("upload/earlier") == "kept"
  })
}

test "whatever fails, the upload folders are complete or absent" with scenarios {
  shirts.run(() => check_all_or_nothing("{stage_shirts_to} upload"))
}

test "two commands at once act as if one ran after the other" with scenarios {
  second = each("{stage_shirts_to} upload", "preview {inputs}")
  shirts.run(() => check_concurrent("{stage_shirts_to} upload", second, busy: ["busy"]))
}

// Returns the approval code, and the files that someone who read the preview would expect to be
// staged.
fn previewed(options: Str) -> (Text, Map<Text, List<u8>>) {
  output = preview_with(options)
  var files = Map<Text, List<u8>>()
  for section in output.stdout.split_text("\n\n") {
    lines = section.lines()
    if not lines[0].ends_with(": ready") { continue }
    var view = ""
    for index, line in lines[1..].filter(
      line => not line.ends_with("(gap)") and not line.ends_with("(no room)")
    ) {
      (label, some(name)) = line.trim().cut(' ') else panic("a slot has a view and a name")
      if label != "+" { view = label }
      contents = read_file_bytes("photos/{name.trim()}") else panic("the photo exists")
      files["upload/{lines[0].cut(' ').0}/0{index + 1}-{view}.gif"] = contents
    }
  }

  (approval_code(output), files)
}

test "staging adds just the files that the preview showed, and changes no other" (
  heap: Heap,
  limit: SmallLimit?,
  unwanted: Shot?,
) with scenarios {
  shirts.run(() => {
    send(heap)
    var expected = all_files(), options = limit_option(limit)
    if unwanted is some(shot) and heap[Int(shot)] is not none {
      options.add(" --skip '{shot.name}'")
    }

    (code, files) = previewed(options)
    staged = stage_with(code, options)
    expect staged.exit_code == if files.is_empty() { 1 } else { 0 }
    for path, contents in files { expected[path] = contents }
    expect all_files() == expected
  })
}

test "the approval code changes exactly when the files to upload do" (
  heap: Heap,
  first: Shot,
  second: Shot,
  limit: SmallLimit?,
  new_limit: SmallLimit?,
) with scenarios {
  shirts.run(() => {
    send(heap)
    (code, files) = previewed(limit_option(limit))

    // A swap can move a picture to another SKU or view, and leave the same contents in use.
    var swapped = heap
    swapped.swap(Int(first), Int(second))
    send(swapped)
    for each_limit in [limit, new_limit] {
      (new_code, new_files) = previewed(limit_option(each_limit))
      expect (new_code == code) == (new_files == files)
    }
  })
}
