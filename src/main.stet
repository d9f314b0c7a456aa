// The command that drives the library in sampling/. It reads two JSON files, and only prints.
import cli
import io
import json { Json }
import system
import ./report
import ./sampling/collection { Collection }
import ./sampling/plan { Plan, collection_after }
import ./sampling/round { Round }

// Shares what may be cut from museum specimens among a round of ranked requests.
data Options {
  collection: cli.File,
  round: cli.File,
  print: Output = :text,  // the plan as text or JSON, or the collection after it
}

type Output = text | json | after

Options is cli.Cli {
  collection as "COLLECTION", round as "ROUND", print as "--print"
}

type Failure { exit_code: u8, message: Text }

fn read_json<T: Json + Owned>(file: cli.File) -> T {
  bytes = io.read(file.path()) catch e { fail Failure { exit_code: 2, message: "{e}" } }
  json.decode_strict<T>(bytes) catch e {
    fail Failure { exit_code: 1, message: "{file.path()}: {e}" }
  }
}

fn render(output: Output, collection: Collection, round: Round) -> Text {
  match output {
    :text => report.describe(Plan(collection, round))
    :json => json.pretty(json.encode(Plan(collection, round)))
    :after => json.pretty(json.encode(collection_after(collection, round)))
  }
}

fn run(options: Options) {
  collection = read_json<Collection>(options.collection)
  round = read_json<Round>(options.round)
  text = render(options.print, collection, round) catch mistake {
    fail Failure { exit_code: 1, message: "{mistake}" }
  }

  io.with_stdout(add => add("{text}\n")) catch e {
    fail Failure { exit_code: 3, message: "the output is incomplete: {e}" }
  }
}

fn main() -> u8 {
  options = cli.read<Options>("sampling") catch e { return cli.report(e) }
  run(options) catch e {
    return io.report(e.exit_code, "sampling: {system.unquoted_line(e.message)}")
  }

  0
}
