// The command: reads one NC1 file, prints its report, and exits with the verdict.
import cli
import io
import ./inspection
import ./report

const accepted: u8 = 0
const rejected: u8 = 1
const unreadable: u8 = 2
const output_lost: u8 = 3

// Lists the holes and contours of a DSTV NC1 beam file by face, and checks them.
data Options { file: cli.File }

Options is cli.Cli { file as "FILE" }

// Older CAD programs write Latin-1.
fn decode(bytes: [u8]) -> Text {
  if bytes.utf8() is some(text) { text } else { Text.from_latin1(bytes) }
}

fn main() -> u8 {
  options = cli.read<Options>("dstv-inspect") catch e { return cli.report(e) }
  bytes = io.read(options.file.path()) catch e { return io.report(unreadable, "dstv-inspect: {e}") }
  found = inspection.inspect(decode(bytes))
  io.write_stdout(report.render(found)) catch e {
    return io.report(output_lost, "dstv-inspect: the report is incomplete: {e}")
  }

  if found.is_accepted() { accepted } else { rejected }
}
