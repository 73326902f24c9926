// fairdraw RELEASE [--past FILE]... [--payments FILE] [--sent FILE]
//   [--print table|json|record|stock]
//
// It saves nothing. Each run works the draw out again from the files that it's given.
import cli
import fairdraw { Draw, EntryResult, PastRelease, Release, Round }
import io
import json { Json }
import system
import ./tables { results_table, stock_table }

// Draws the buyers for a limited release. RELEASE is a JSON file with its stock, entries and seed.
data Options {
  release: cli.File,
  past: List<cli.File>,    // a past release's record; give one for each
  payments: cli.File?,     // every round so far of payments, refunds, strikes and stock changes
  sent: cli.File?,         // the JSON results that you last acted on, which this run has to give
  print: Output = :table,  // the results, the record that later draws take as --past, or the stock
}

Options is cli.Cli { release as "RELEASE", print as "--print" }

type Output = table | json | record | stock

data BadInput { message: Text }

// It's strict, since a misspelled "household_limit" would otherwise change the winners unnoticed.
fn read_json<T: Json + Owned>(file: cli.File) -> T {
  contents = io.read(file.path()) catch e { fail BadInput { message: "{e.unquoted()}" } }
  json.decode_strict<T>(contents) catch e {
    fail BadInput { message: "{file.path().display()}: {e}" }
  }
}

fn run_draw(options: Options) -> Draw {
  release = read_json<Release>(options.release)
  past = options.past.map(file => read_json<PastRelease>(file))
  var draw = Draw(release, past) catch problem { fail BadInput { message: "{problem}" } }
  if options.payments is some(file) { replay(edit draw, read_json<List<Round>>(file)) }
  if options.sent is some(file) {
    draw.check_sent(read_json<List<EntryResult>>(file)) catch fairdraw.Conflict(conflict) {
      fail BadInput {
        message: "the results don't follow from {file.path().display()} at {conflict}",
      }
    }
  }

  draw
}

fn replay(edit draw: Draw, rounds: [Round]) {
  for at, round in rounds {
    draw.apply(round) catch refusal {
      fail BadInput { message: "payments, round {at + 1}: {refusal}" }
    }
  }
}

fn render(draw: Draw, output: Output) -> Text {
  match output {
    :table => results_table(draw.results())
    :json => json.pretty(json.encode(draw.results())) + "\n"
    :record => json.pretty(json.encode(final_record(draw))) + "\n"
    :stock => stock_table(draw.stock_counts())
  }
}

fn final_record(draw: Draw) -> PastRelease {
  draw.record() catch open {
    fail BadInput { message: "it's too early for the record: {open}" }
  }
}

fn main() -> u8 {
  // By default, a second --payments would replace the first, and its rounds would be lost.
  options = cli.read<Options>("fairdraw", reject_repeats: true) catch e { return cli.report(e) }
  text = render(run_draw(options), options.print) catch e {
    return io.report(2, "fairdraw: {system.unquoted_line(e.message)}")
  }

  io.with_stdout(add => add(text)) catch e {
    return io.report(3, "fairdraw: the output is incomplete: {e}")
  }

  0
}
