// topshards PLAN [QUERIES]
//
// Ranks each query's results across the shards that PLAN lists, and writes a line of JSON for each
// query at each deadline.
import cli
import io
import settings
import ./batch
import ./plan { Plan, PlanFile }

// Collects the best results for a batch of searches from many index shards.
data Options {
  plan: cli.File,      // a JSON file with the shards, the deadlines and the limits
  queries: cli.File?,  // one query on each line (default: standard input)
}

Options is cli.Cli { plan as "PLAN", queries as "QUERIES" }

const exit_unsettled: u8 = 1
const exit_bad_input: u8 = 2
const exit_output_lost: u8 = 3

fn load_plan() -> Plan {
  Plan.new(settings.load(() => settings.read_json<PlanFile>(cli.given<Options>().plan.path())))
}

fn read_queries(file: cli.File?) -> List<Text> {
  var queries = List<Text>()
  input = io.reader_or_stdin(file?.path())
  input.each_line(line => {
    text = line.utf8() else fail io.error(file?.path() else "-", :not_utf8)
    if not text.is_blank() { queries.push(text.trim()) }
  })

  queries
}

fn main() -> u8 {
  options = cli.read<Options>("topshards") catch e { return cli.report(e) }
  plan = load_plan() catch e { return io.report(exit_bad_input, "topshards: {e}") }
  queries = read_queries(options.queries) catch e {
    return io.report(exit_bad_input, "topshards: {e}")
  }

  unsettled = batch.run(plan, queries) catch e {
    return io.report(exit_output_lost, "topshards: output was lost: {e}")
  }

  if unsettled == 0 { return 0 }
  io.report(exit_unsettled, "topshards: {unsettled} of {queries.size} rankings aren't settled")
}
