// lastupdated FILE
//
// Prints the blocks of text in a page.
import cli
import io
import ./documents

// Prints the blocks of text in a page.
data Options { file: cli.File }

Options is cli.Cli { file as "FILE" }

fn main() -> u8 {
  options = cli.read<Options>("lastupdated") catch e { return cli.report(e) }
  source = io.read(options.file.path()) catch e { return io.report(1, "lastupdated: {e}") }
  for block in documents.parse(source).blocks { Console.line("{block.zone.name} {block.text}") }
  0
}
