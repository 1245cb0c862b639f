// The command, which checks one design file, alone or with its dieline.
import cli
import io
import json
import system
import ./carton { Report }
import ./design { Design, MaxSize }
import ./dieline
import ./dxf
import ./wording

// Folds a carton's net, and reports where its panels end up and what's wrong with it. Exits with 0
// if it's sound, 1 if it has faults, 2 if it can't be checked, and 3 if the report can't be
// written.
data Options {
  file: cli.FileOrDash,      // the design, in JSON, or - for standard input
  dieline: cli.FileOrDash?,  // a text DXF file to take the panels and creases from
  hold: Text?,               // the panel to hold still, which is the first by default
  as_json: Bool,             // print the report as JSON
}

Options is cli.Cli {
  file as "FILE", dieline as "--dieline DXF", hold as "--hold PANEL", as_json as "--json"
}

data Checked { report: Report, max_size: MaxSize? }

fn check_file(options: Options) -> Checked {
  claim if succeeds {
    last carton.check returned report and identical(report, result.report)
  }

  given = read_design(options)
  Checked { report: carton.check(given, options.hold), max_size: given.max_size }
}

fn read_design(options: Options) -> Design {
  source = contents_of(options.file)
  drawing = options.dieline else return design.parse(source)
  dieline.to_design(design.parse_plan(source), dxf.parse(contents_of(drawing)))
}

fn contents_of(file: cli.FileOrDash) -> List<u8> { io.reader_or_stdin(file.path()).read_all() }

fn complain(exit_code: u8, message: Str) -> u8 {
  io.report(exit_code, "foldcheck: {system.unquoted_line(message)}")
}

fn main() -> u8 {
  // The exit code is the library's verdict, unless the design is refused or the report is lost.
  claim if check_file failed _ { result == 2 }
  claim if io.write_stdout failed _ { result == 3 }
  claim every check_file(_) returned checked {
    result == 3 or result == if checked.report.findings.is_sound() { 0 } else { 1 }
  }

  claim result != 3 or io.write_stdout failed _ or check_file never called

  options = cli.read<Options>("foldcheck") catch e { return cli.report(e) }
  Checked { report, max_size } = check_file(options) catch e { return complain(2, "{e}") }

  output = if options.as_json {
    json.encode(report) + "\n"
  } else {
    wording.describe(report, max_size)
  }

  io.write_stdout(output) catch e { return complain(3, "the report is incomplete: {e}") }

  if report.findings.is_sound() { 0 } else { 1 }
}
