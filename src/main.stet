// The command line, and the exit code for each failure.
import cli
import io
import system
import ./catalog
import ./inbox
import ./names { Vocabulary }
import ./plan { Plan }
import ./report
import ./sheet
import ./synonyms

// Turns sellers' loosely named photos into a gallery for each product variant.
data Options {
  catalog: cli.File,   // a CSV file with the columns sku, product, color and size
  synonyms: cli.File,  // a CSV file with rows such as color,red,merah
  photos: cli.File,    // the sellers' photos
  command: Action,
}

type Action =
  | preview  // show the galleries and the gaps

Options is cli.Cli { photos as "--photos FOLDER", command as "COMMAND" }

// Each case holds the message for the user.
type Failure = bad_input(Text) | write_failed(Text)

fn read_plan(options: Options) -> Plan {
  synonym_list = synonyms.parse(read_sheet(options.synonyms)) catch sheet.Problem(e) {
    fail Failure.bad_input("{options.synonyms.text()}, line {e.line}: {e.message}")
  }

  variants = catalog.parse(read_sheet(options.catalog), synonym_list) catch sheet.Problem(e) {
    fail Failure.bad_input("{options.catalog.text()}, line {e.line}: {e.message}")
  }

  files = inbox.scan(options.photos.path()) catch e { fail Failure.bad_input(e.unquoted()) }
  Plan(Vocabulary { catalog: variants, synonyms: synonym_list }, files)
}

fn read_sheet(file: cli.File) -> Text {
  io.read_text(file.path()) catch e { fail Failure.bad_input(e.unquoted()) }
}

fn print(text: Str) {
  io.with_stdout(add => add(text)) catch e { fail Failure.write_failed(e.unquoted()) }
}

fn preview(options: Options) { print(report.preview(read_plan(options))) }

fn run(options: Options) {
  match options.command {
    :preview => preview(options)
  }
}

fn report_error(exit_code: u8, message: Str) -> u8 {
  io.report(exit_code, "galleries: {system.unquoted_line(message)}")
}

fn main() -> u8 {
  options = cli.read<Options>("galleries") catch e { return cli.report(e) }
  run(options) catch failure {
    return match failure {
      :bad_input(message) => report_error(2, message)
      :write_failed(message) => report_error(3, message)
    }
  }

  0
}
