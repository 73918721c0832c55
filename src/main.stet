// The command: reads one NC1 file, prints its report, and exits with the verdict.
import cli
import io
import ./clearances { Clearance, Clearances }
import ./faces { Edge, ShopRule }
import ./inspection
import ./report
import ./waivers { Waivers }

const accepted: u8 = 0
const rejected: u8 = 1
const unreadable: u8 = 2
const output_lost: u8 = 3

// Lists the holes and contours of a DSTV NC1 beam file by face, and checks them.
// In the file, the top edge is marked o, the center line s, and the bottom edge u.
data Options {
  file: cli.File,
  web: Edge,                  // where the shop measures the web from (faces v and h)
  top_flange: Edge,           // where it measures the top flange from (face o)
  bottom_flange: Edge,        // where it measures the bottom flange from (face u)
  edge_distance: Clearance?,  // keep each hole's center K diameters from every edge and contour
  root_gap: Clearance?,       // keep each hole's rim MM millimeters from where web and flange join
  spacing: Clearance?,        // keep holes K times the larger diameter apart
  waive: Waivers?,            // let the holes on these lines, such as 31,27, lack their clearances
}

Options is cli.Cli {
  file as "FILE",
  web as "--web",
  top_flange as "--top-flange",
  bottom_flange as "--bottom-flange",
  edge_distance as "--edge-distance K",
  root_gap as "--root-gap MM",
  spacing as "--spacing K",
  waive as "--waive LINES"
}

// Older CAD programs write Latin-1.
fn decode(bytes: [u8]) -> Text {
  claim if bytes.utf8() is none { result == Text.from_latin1(bytes) } else { result.bytes == bytes }

  if bytes.utf8() is some(text) { text } else { Text.from_latin1(bytes) }
}

spec fn is_rule_of(given: Options, rule: ShopRule) -> Bool {
  rule.web == given.web
    and rule.top_flange == given.top_flange
    and rule.bottom_flange == given.bottom_flange
}

spec fn are_clearances_of(given: Options, wanted: Clearances) -> Bool {
  wanted.edge_distance == given.edge_distance
    and wanted.root_gap == given.root_gap
    and wanted.spacing == given.spacing
}

spec fn are_waivers_of(given: Options, used: Waivers) -> Bool {
  if given.waive is some(it) { identical(used, it) } else { used.lines.is_empty() }
}

fn main() -> u8 {
  // What's inspected is the file that the command line names, by the rule, the clearances and the
  // waivers that it gives.
  claim before inspection.inspect(text, used, wanted, waivers) {
    any cli.read<Options>(_, _, _, _, _) returned given {
      is_rule_of(given, used)
        and are_clearances_of(given, wanted)
        and are_waivers_of(given, waivers)
        and any io.read(path, _) returned contents {
          path == given.file.path() and text == decode(contents)
        }
    }
  }

  claim inspection.inspect.calls.size <= 1

  // That inspection's report is printed, and the exit code is its verdict.
  claim not inspection.inspect called
    or (result == 3 and io.write_stdout failed _)
    or any inspection.inspect(_, _, _, _) returned found {
      io.printed() == report.render(found).bytes
        and result == if found.is_accepted() { 0 } else { 1 }
    }

  // Only bad options, or a file that can't be read, keep it from being inspected.
  claim inspection.inspect called or cli.read<Options> failed _ or io.read failed _

  // A script that drills on exit code 0 never drills a file with a rejection, unless that's for a
  // clearance on a waived line.
  claim if result == 0 {
    any inspection.inspect(_, _, _, waivers) returned found {
      every it in found.rejections { it.reason is :too_near(_, _) and waivers.lines.has(it.line) }
    }
  }

  options = cli.read<Options>("dstv-inspect", reject_repeats: true) catch e { return cli.report(e) }
  bytes = io.read(options.file.path()) catch e { return io.report(unreadable, "dstv-inspect: {e}") }
  rule = ShopRule {
    web: options.web,
    top_flange: options.top_flange,
    bottom_flange: options.bottom_flange,
  }

  wanted = Clearances {
    edge_distance: options.edge_distance,
    root_gap: options.root_gap,
    spacing: options.spacing,
  }

  found = inspection.inspect(decode(bytes), rule, wanted, options.waive else Waivers {})
  io.write_stdout(report.render(found)) catch e {
    return io.report(output_lost, "dstv-inspect: the report is incomplete: {e}")
  }

  if found.is_accepted() { accepted } else { rejected }
}
