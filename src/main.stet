// The command: reads one NC1 file, prints its report, and exits with the verdict.
import cli
import io
import ./faces { Edge, ShopRule }
import ./inspection
import ./report

const accepted: u8 = 0
const rejected: u8 = 1
const unreadable: u8 = 2
const output_lost: u8 = 3

// Lists the holes and contours of a DSTV NC1 beam file by face, and checks them.
// In the file, the top edge is marked o, the center line s, and the bottom edge u.
data Options {
  file: cli.File,
  web: Edge,            // where the shop measures the web from (faces v and h)
  top_flange: Edge,     // where it measures the top flange from (face o)
  bottom_flange: Edge,  // where it measures the bottom flange from (face u)
}

Options is cli.Cli {
  file as "FILE", web as "--web", top_flange as "--top-flange", bottom_flange as "--bottom-flange"
}

// Older CAD programs write Latin-1.
fn decode(bytes: [u8]) -> Text {
  if bytes.utf8() is some(text) { text } else { Text.from_latin1(bytes) }
}

fn main() -> u8 {
  // A script that drills on exit code 0 never drills a rejected file.
  claim if result == 0 {
    any inspection.inspect(_, _) returned found { found.rejections.is_empty() }
  }

  options = cli.read<Options>("dstv-inspect", reject_repeats: true) catch e { return cli.report(e) }
  bytes = io.read(options.file.path()) catch e { return io.report(unreadable, "dstv-inspect: {e}") }
  rule = ShopRule {
    web: options.web,
    top_flange: options.top_flange,
    bottom_flange: options.bottom_flange,
  }

  found = inspection.inspect(decode(bytes), rule)
  io.write_stdout(report.render(found)) catch e {
    return io.report(output_lost, "dstv-inspect: the report is incomplete: {e}")
  }

  if found.is_accepted() { accepted } else { rejected }
}
