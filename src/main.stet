import cli
import io
import system
import ./input
import ./report { Report }
import ./rows { Style }

const a_check_failed = 1
const bad_input = 2
const output_lost = 3

// Computes a footing's exact area, center, second moments and kern, and checks whether each load
// lifts a corner, on full support and after each washout. A load's pressures are multiples of the
// average. A combination's are in kPa, and are also checked against what the ground can bear.
//
// The file has these statements, with positions in millimeters:
//
//     outline X,Y X,Y X,Y ...
//     hole X,Y X,Y X,Y ...
//     load NAME X,Y
//     washout NAME X,Y X,Y X,Y ...
//     undercut NAME X,Y X,Y DEPTH
//     force NAME V X,Y
//     moment NAME A,B
//     weight NAME P
//     combination NAME FACTOR*NAME FACTOR*NAME ...
//     bearing P
//     bearing NAME P
//
// Washouts with one name wash away together, and have to take some ground from under the footing.
// Two washouts' names can't differ only in capitals, counting i, ı, I and İ as one letter.
//
// An undercut is a washout of the rectangle that reaches DEPTH in under the footing, from the
// stretch between two points on one side of the outline. It's refused on a side whose length is
// irrational, such as one at 45 degrees, since its corners couldn't be exact.
//
// A force is V kN downward. A moment is in kN m: A presses down the side with greater x, and B the
// side with greater y. A weight is P kPa over the whole footing, less its holes. All of those with
// one name add up to an action, and a combination adds up actions, each times its factor. A bearing
// is the greatest pressure allowed in kPa, for every combination or for the one that it names. If
// there's any bearing, every combination needs a limit. A combination's name can't have a *, so
// write 1.2D+1.6L for 1.2*D+1.6*L.
//
// This pier has 75 kPa at x = 0 and 225 kPa at x = 6000, so it overloads:
//
//     outline 0,0 6000,0 6000,4000 0,4000
//     weight dead 25
//     force dead 3000 3000,2000
//     moment wind 1200,0
//     combination storm 1*dead 1.5*wind
//     bearing 200
//
// Exits with 0 if every check passes, 1 if any fails or overloads, 2 if the input is wrong, and 3
// if the report couldn't be written.
data Options {
  file: cli.FileOrDash,  // the footing's description, or - for standard input
  rounded: Bool,         // print only decimals, and leave out the exact fractions
}

Options is cli.Cli { file as "FILE" }

fn read_lines(file: cli.FileOrDash) -> List<List<u8>> {
  var lines = List<List<u8>>()
  io.reader_or_stdin(file.path()).each_line(line => lines.push(line))
  lines
}

fn main() -> u8 {
  // Input that's unreadable or wrong exits with 2, and prints no report.
  claim not (read_lines failed or input.parse failed)
    or (result == 2 and io.write_stdout never called)

  // Otherwise it prints just that design's report, and exits with 1 if anything failed or
  // overloaded or 0 if nothing did, unless the output was lost.
  claim before input.parse(lines) { read_lines returned lines }
  claim before Report.of(design, style) {
    input.parse returned design
      and any cli.read<Options>(_) returned options { style.rounded_only == options.rounded }
  }

  claim cli.read<Options> failed
    or read_lines failed
    or input.parse failed
    or (result == 3 and io.write_stdout failed)
    or any Report.of(_, _) returned report {
      result == Int(report.failures > 0 or report.overloads > 0)
        and io.printed() == report.text.bytes
    }

  options = cli.read<Options>("footing") catch e { return cli.report(e) }
  lines = read_lines(options.file) catch e { return io.report(bad_input, "footing: {e}") }
  design = input.parse(lines) catch mistake {
    return io.report(bad_input, "footing: {system.unquoted_line(mistake.message())}")
  }

  results = Report.of(design, Style { rounded_only: options.rounded })
  io.write_stdout(results.text) catch e {
    if e.reason is :closed { return output_lost }  // The reader chose to stop, as `head` does.
    return io.report(output_lost, "footing: the report is incomplete: {e}")
  }

  if results.failures > 0 or results.overloads > 0 { a_check_failed } else { 0 }
}
