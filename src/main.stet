// The command line, and the exit code for each failure.
import cli
import error
import io
import system
import ./catalog
import ./gallery { Gallery, Limit }
import ./inbox
import ./page
import ./picture { File }
import ./plan { Plan }
import ./report
import ./sheet
import ./synonyms
import ./upload { Upload }
import ./vocabulary { Vocabulary }

// Turns sellers' loosely named photos into a gallery for each product variant.
data Options {
  catalog: cli.File,        // a CSV file with the columns sku, product, color and size
  synonyms: cli.File,       // a CSV file with rows such as color,red,merah
  photos: cli.File,         // the sellers' photos
  max_pictures: Limit?,     // add extras, up to N pictures in a gallery
  skip: List<cli.AnyText>,  // leave out the file with this exact name in the photo folder
  command: Action,
}

type Action =
  | preview(Preview)  // show the galleries and the gaps
  | stage(Stage)      // create the upload folders that a preview showed

data Preview {
  html: cli.File?,  // also save a web page that shows the pictures
}

data Stage {
  approve: Text,  // the code that the preview printed
  out: cli.File,  // a new folder, to hold a folder for each variant
}

Options is cli.Cli {
  photos as "--photos FOLDER",
  max_pictures as "--max-pictures N",
  skip as "--skip NAME",
  command as "COMMAND"
}

Preview is cli.Cli
Stage is cli.Cli { approve as "--approve CODE", out as "--out FOLDER" }

// Each case holds the message for the user.
type Failure = refused(Text) | bad_input(Text) | write_failed(Text)

// Only `preview` and `stage` write, and their own claims say when.
claim never uses files except [files.read, preview, stage]

spec fn leaves_out(gallery: Gallery, skipped: [cli.AnyText]) -> Bool {
  every photo in gallery.photos {
    every name in skipped { photo.name != name.text() }
  }
}

fn read_plan(options: Options) -> Plan {
  claim if succeeds {
    last Plan.new(_, _, _, _) returned made and made.galleries == result.galleries
  }

  claim if succeeds {
    every gallery in result.galleries { gallery.limit == options.max_pictures }
  }

  claim if succeeds {
    every gallery in result.galleries { leaves_out(gallery, options.skip) }
  }

  synonym_list = synonyms.parse(read_sheet(options.synonyms)) catch sheet.Problem(e) {
    fail Failure.bad_input("{options.synonyms.text()}, line {e.line}: {e.message}")
  }

  shop_catalog = catalog.parse(read_sheet(options.catalog), synonym_list) catch sheet.Problem(e) {
    fail Failure.bad_input("{options.catalog.text()}, line {e.line}: {e.message}")
  }

  files = inbox.scan(options.photos.path()) catch e { fail Failure.bad_input(e.unquoted()) }
  skipped = Set.of(options.skip.map(name => name.text()))
  check_skipped(skipped, files)
  Plan(
    Vocabulary { catalog: shop_catalog, synonyms: synonym_list },
    files,
    options.max_pictures,
    skipped,
  )
}

// With a mistyped name, the photo that staff meant to skip would be uploaded.
fn check_skipped(skipped: Set<Text>, files: [File]) {
  claim succeeds == every name in skipped {
    any file in files { file.name == name }
  }

  found = Set.of(files.filter(file => skipped.has(file.name)).map(file => file.name))
  unlisted = skipped.keys().filter(name => not found.has(name))
  if unlisted.is_empty() { return }
  quoted = unlisted.sorted().map(name => "\"{name}\"")
  fail Failure.bad_input("--skip: the preview lists no file called {quoted.join(" or ")}")
}

fn read_sheet(file: cli.File) -> Text {
  io.read_text(file.path()) catch e { fail Failure.bad_input(e.unquoted()) }
}

fn print(text: Str) {
  io.with_stdout(add => add(text)) catch e { fail Failure.write_failed(e.unquoted()) }
}

// The next run would take an output in the photo folder for something that a seller sent.
fn check_output(output: cli.File, options: Options) {
  // A save follows a link to a file that doesn't exist yet, but is_within doesn't.
  is_broken_link = (io.exists(output.path()) and io.stat(output.path()) is none) catch e {
    fail Failure.bad_input(e.unquoted())
  }

  if is_broken_link {
    fail Failure.refused(
      "{output.text()} is a broken link, so what writing it would change is unknown"
    )
  }

  for input in [options.photos, options.catalog, options.synonyms] {
    overlaps = io.is_within(output.path(), input.path()) catch e {
      fail Failure.bad_input(e.unquoted())
    }

    if overlaps {
      fail Failure.refused("writing {output.text()} would change {input.text()}")
    }
  }
}

fn preview(options: Options, request: Preview) {
  claim never uses files except [files.read, io.save]
  claim if request.html is none { io.save never called }
  claim before io.save(_, _, _) { check_output returned _ }

  if request.html is some(file) { check_output(file, options) }
  plan = read_plan(options)
  code = Upload(plan.galleries, plan.synonyms.views).approval_code()
  if request.html is some(file) {
    folder = io.real_path(options.photos.path()) catch e { fail Failure.bad_input(e.unquoted()) }
    html = page.preview(plan, code, folder)
    io.save(file.path(), html.text()) catch e { fail Failure.write_failed(e.unquoted()) }
  }

  print(report.preview(plan, code))
}

fn stage(options: Options, request: Stage) {
  claim before Upload.write(written, _, _) { written.approval_code() == request.approve }
  claim before Upload.write(written, _, _) {
    last read_plan(_) returned made
      and written.galleries == made.galleries.filter(gallery => gallery.is_ready())
  }

  claim before Upload.write(written, _, _) {
    every gallery in written.galleries { leaves_out(gallery, options.skip) }
  }

  claim before Upload.write(_, _, _) { check_output(request.out, _) returned _ }
  claim if succeeds { Upload.write returned _ }
  claim never uses files except [files.read, Upload.write]

  check_output(request.out, options)
  plan = read_plan(options)
  upload = Upload(plan.galleries, plan.synonyms.views)
  if upload.galleries.is_empty() { fail Failure.refused("no variant has a main picture") }
  if upload.approval_code() != request.approve {
    fail Failure.refused("these aren't the galleries that were approved, so preview them again")
  }

  upload.write(options.photos.path(), request.out.path()) catch e {
    fail match e {
      io.Error(reading) => Failure.bad_input(reading.unquoted())
      error.Error(writing) => Failure.write_failed(writing.operator_message())
    }
  }

  print(report.staged(plan, upload.galleries.size, request.out.text()))
}

fn run(options: Options) {
  match options.command {
    :preview(request) => preview(options, request)
    :stage(request) => stage(options, request)
  }
}

fn report_error(exit_code: u8, message: Str) -> u8 {
  io.report(exit_code, "galleries: {system.unquoted_line(message)}")
}

fn main() -> u8 {
  options = cli.read<Options>("galleries") catch e { return cli.report(e) }
  run(options) catch failure {
    return match failure {
      :refused(message) => report_error(1, message)
      :bad_input(message) => report_error(2, message)
      :write_failed(message) => report_error(3, message)
    }
  }

  0
}
