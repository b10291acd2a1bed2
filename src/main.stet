// helpscript CATALOG [--current SCRIPT] [--first TEXT]...
import cli
import io
import system
import ./catalog { Catalog, max_amount }
import ./catalog_file
import ./lines { Mistake }
import ./opening { BadOpening }
import ./quick_reader
import ./report
import ./script_file

// Prints the troubleshooting script with the lowest average effort.
data Options {
  catalog: cli.File,   // the faults and the checks
  current: cli.File?,  // compare with the script that's in use
  first: List<Text>,   // a question or fix to open the script with, in the order given
}

Options is cli.Cli {
  catalog as "CATALOG", current as "--current SCRIPT", first as "--first TEXT"
}

type Failure = bad_input(Text) | bad_opening(BadOpening) | cannot_read(io.Error)

fn read_file<T: Owned>(file: cli.File, parse: fn(Str) -> T fails Mistake) -> T {
  text = io.read_text(file.path()) catch e { fail Failure.cannot_read(e) }
  parse(text) catch mistake {
    place = if mistake.line is some(line) { "{file.text()}:{line}" } else { "{file.text()}" }
    fail Failure.bad_input("{place}: {mistake.message}")
  }
}

// Returns none if anything's amiss, and leaves it to the plain reader to say what. A pipe is left
// to that too, since it can't be read a second time.
fn read_quickly(path: Path) -> Catalog? {
  claim if result is some(catalog) { catalog.is_unambiguous() }

  {
    stat = try io.stat(path)
    if stat.kind != :file { return none }
    file = io.open(path)
    var at = 0
    file.fail_if_changed(() => quick_reader.read(stat.size, (edit buffer) => {
      size = file.read_at(at, edit buffer)
      at += size
      size
    }))
  } catch _ {
    none
  }
}

fn run(options: Options) -> Text {
  // The catalog that's solved is the one that a reader gave.
  claim before report.output_for(solved, _, _) {
    (any quick_reader.read(_, _) returned given { identical(solved, given) })
      or any catalog_file.read(_) returned given { identical(solved, given) }
  }

  // Its opening is the one that the options name.
  claim before report.output_for(_, _, actions) {
    any opening.read(texts, _) returned given { texts == options.first and actions == given }
  }

  catalog = read_quickly(options.catalog.path())
    else read_file(options.catalog, text => catalog_file.read(text))
  first_actions = opening.read(options.first, catalog) catch reason {
    fail Failure.bad_opening(reason)
  }

  current = options.current.map(file => read_file(file, text => script_file.read(text, catalog)))
  report.output_for(catalog, current, first_actions) catch _ {
    fail Failure.bad_input("the total frequency times the largest effort is above {max_amount}")
  }
}

fn main() -> u8 {
  // Apart from --help, the report is all that's printed, and just once.
  claim never uses Stdout except [io.write_stdout, cli.read, cli.report]
  claim io.write_stdout.calls.size <= 1
  claim before io.write_stdout(bytes) {
    any report.output_for(_, _, _) returned text { bytes == text.bytes }
  }

  // It never reports success if the script was lost.
  claim if result == 0 { io.write_stdout returned _ or cli.report called }

  options = cli.read<Options>("helpscript") catch e { return cli.report(e) }
  output = run(options) catch failure {
    return match failure {
      :bad_input(message) => io.report(1, "helpscript: {system.unquoted_line(message)}")
      :bad_opening(reason) => io.report(2, "helpscript: {system.unquoted_line(reason.message())}")
      :cannot_read(e) => io.report(2, "helpscript: {e}")
    }
  }

  io.write_stdout(output) catch e { return io.report(3, "helpscript: output was lost: {e}") }
  0
}
