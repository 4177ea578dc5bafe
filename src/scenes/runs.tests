// Runs the program in a scene, and reads what it wrote.
import json
import server/scenarios { CommandResult, Peers, main_host, read_file_bytes, run_command }
import /src/ranking { Hit }
import /src/report { Report }
import ./fake_shards { FakeShards, answer_instead, first_cursor, hold, numbered_hits, unanswered }
import ./plans { TestPlan, set_plan, with_plan }

with Peers = FakeShards {}

// ## What a run wrote

pub fn reports_in(output: Str) -> List<Report> {
  output.lines().map(line => json.decode<Report>(line))
}

pub fn docs(report: Report) -> List<Int> { report.results.map(position => position.doc) }

pub fn hits_in(report: Report) -> List<Hit> {
  report.results.map(position => {
    Hit {
      doc: position.doc,
      site: position.site,
      score: position.score.to_int() else panic("whole"),
    }
  })
}

pub fn dropped_line(shard: Str, reason: Str, query: Str = "cats") -> Text {
  "topshards: query \"{query}\": dropped shard \"{shard}\": {reason}\n"
}

pub const out_of_order = "bad page: its scores are out of order"
pub const one_unsettled = "topshards: 1 of 1 rankings aren't settled\n"

// ## Runs that share the progress file "kept"

pub const progress_command = "plan --progress kept"
pub const resumable = TestPlan { index_version: "v1", page_size: 1, deadlines_ms: [2000] }
pub const top_four = TestPlan { ..resumable, top: 4 }

// Runs a scene whose one shard, "a", serves numbered pages.
pub fn with_numbered_shard(scene: fn()) {
  hold("a", numbered_hits())
  with_plan(resumable, scene)
}

pub fn kept_bytes() -> List<u8> {
  read_file_bytes("kept") else panic("there's no progress file")
}

// Checks that the command is refused, asks no shard and leaves the file alone.
pub fn refusal_of(command: Str) -> Text {
  (before, asked) = (read_file_bytes("kept"), Peers.asked.size)
  run = run_command(command, input: "q\n")
  expect run.exit_code == 2 and run.stdout == ""
  expect read_file_bytes("kept") == before and Peers.asked.size == asked
  run.stderr
}

// What a run did. `asked` has its requests' cursors, and `last` is its last line.
pub data Run { result: CommandResult, asked: List<Text>, last: Report }

pub fn Run.settles(self, expected: [Int]) -> Bool {
  @result.exit_code == 0 and @result.stderr == "" and @last.settled and docs(@last) == expected
}

// Whether this run asked nothing, and wrote just what `earlier` did.
pub fn Run.repeats(self, earlier: Run) -> Bool { @asked.is_empty() and @result == earlier.result }

pub fn go_on(plan: TestPlan, queries: Str = "q\n") -> Run {
  set_plan(plan)
  run_again(queries)
}

pub fn run_again(queries: Str = "q\n") -> Run {
  earlier = Peers.asked.size
  result = run_command(progress_command, input: queries)
  asked = Peers.asked[earlier..].map(request => copy (request.cursor else first_cursor))
  Run { result, asked, last: reports_in(result.stdout).last() else panic("expected a report") }
}

// Leaves the first two pages in the file.
pub fn stop_at_third_page() {
  answer_instead("a", "p3", [unanswered()])
  first = go_on(top_four)
  expect docs(first.last) == [1, 2] and first.last.certain == 1 and first.result.exit_code == 1
}

pub const disk_is_full = "topshards: progress can't be kept: \"kept\": the disk is full\n"

pub fn set_free_bytes(bytes: Int) {
  main_host().edit_disk(disk => { disk.free_bytes = bytes })
}
