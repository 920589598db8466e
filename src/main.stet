// Walks the pair that the command line describes, and prints its skew.
import cli
import ./options { Options }
import ./summary

fn main() -> u8 {
  given = cli.read<Options>("weave-skew") catch e { return cli.report(e) }
  totals = given.board().walk(_ => {})
  Console.print(summary.text(totals))
  0
}
