// topshards PLAN [QUERIES] [--progress FILE]
//
// Ranks each query's results across the shards that PLAN lists, and writes a line of JSON for each
// query at each deadline.
import cli
import io
import settings
import ./batch
import ./plan { InvalidPlan, Plan, PlanFile }
import ./progress { ProgressFile }
import ./progress_format { Header }

// Collects the best results for a batch of searches from many index shards.
data Options {
  plan: cli.File,       // a JSON file with the shards, the deadlines and the limits
  queries: cli.File?,   // one query on each line (default: standard input)
  progress: cli.File?,  // keep every merged page in FILE, and go on from those that it has
}

Options is cli.Cli {
  plan as "PLAN", queries as "QUERIES", progress as "--progress FILE"
}

const exit_unsettled: u8 = 1
const exit_bad_input: u8 = 2
const exit_output_lost: u8 = 3
const exit_progress_lost: u8 = 3

fn load_plan() -> Plan {
  Plan.new(settings.load(() => settings.read_json<PlanFile>(cli.given<Options>().plan.path())))
}

fn read_queries(file: cli.File?) -> List<Text> {
  var queries = List<Text>()
  input = io.reader_or_stdin(file?.path())
  input.each_line(line => {
    text = line.utf8() else fail io.error(file?.path() else "-", :not_utf8)
    if not text.is_blank() { queries.push(text.trim()) }
  })

  queries
}

fn open_progress(file: cli.File?, plan: Plan, queries: [Text]) -> ProgressFile? {
  path = try file?.path()
  index_version = plan.index_version else fail InvalidPlan.no_index_version
  header = Header { index_version, page_size: plan.page_size }
  progress.open(path, header, queries, plan.shards.map(shard => shard.name))
}

fn main() -> u8 {
  options = cli.read<Options>("topshards") catch e { return cli.report(e) }
  plan = load_plan() catch e { return io.report(exit_bad_input, "topshards: {e}") }
  queries = read_queries(options.queries) catch e {
    return io.report(exit_bad_input, "topshards: {e}")
  }

  // This comes last, so that no other refusal follows the making of a new file.
  progress_file = open_progress(options.progress, plan, queries) catch e {
    return io.report(exit_bad_input, "topshards: {e}")
  }

  outcome = batch.run(plan, queries, progress_file) catch e {
    return io.report(exit_output_lost, "topshards: output was lost: {e}")
  }

  if outcome.unsettled == 0 {
    return if outcome.is_progress_lost { exit_progress_lost } else { 0 }
  }

  io.report(
    if outcome.is_progress_lost { exit_progress_lost } else { exit_unsettled },
    "topshards: {outcome.unsettled} of {queries.size} rankings aren't settled",
  )
}
