// Compares every line and every request with turn_model.tests, in one run and in a series of them.
import server/scenarios {
  CommandResult, FakeResponse, PeerRequest, Peers, checkpoint, run_command, write_file,
}
import /src/main { with_plan_file }
import /src/model { SampleBoost, SampleShard, ShardPage, Small }
import /src/ranking { Hit, Limits }
import /src/report { OpenShard, Report }
import ./fake_shards { padded, page, refusal, scored }
import ./plans { TestPlan, boosts_field }
import ./runs { dropped_line, hits_in, one_unsettled, reports_in }
import ./turn_model { Conduct, FileModel, RunModel, all_honest }

with scenarios

// ## Shards that answer in turns

// Shards named "0", "1" and so on, which answer in rotation, one at the end of each turn. So the
// order in which the pages arrive is known, whenever they're asked for. A cursor names its shard's
// generation, and expires with it.
shared type ShardsInTurn {
  shards: List<List<ShardPage>> = [],
  generations: List<Int> = [0, 0, 0],
  conduct: [Conduct; 3] = all_honest,
  started: Moment? = none,
}

const turn_ms = 100
const turn_shards: List<Text> = ["0", "1", "2"]

ShardsInTurn is Peers {
  fn respond(edit self, request: PeerRequest) -> FakeResponse {
    started = @started else request.at
    @started = started
    shard = request.peer.to_int() else panic("no such shard")
    round_ms = turn_ms * @shards.size
    since_turn = ((request.at - started).ms() - turn_ms * (shard + 1)).floor_mod(round_ms)

    delay = Duration.from_ms(round_ms - since_turn)

    if @conduct[shard] is :missing { return refusal(404, delay) }

    prefix = "{@generations[shard]}-"
    cursor = request.query.get("cursor") else "{prefix}0"
    position = cursor.strip_prefix(prefix) else return refusal(410, delay)
    at = position.to_int() else panic("bad cursor")
    if @conduct[shard] is :breaks(depth) and at >= depth {
      return page(scored([1, 2]), delay: delay)
    }

    next: Text? = if at + 1 < @shards[shard].size { "{prefix}{at + 1}" } else { none }
    served = @shards[shard][at]
    padded(page(served.hits, next, served.bound, delay), served.bytes)
  }
}

// There's a deadline in the middle of each turn.
fn turn_deadlines(turns: Int) -> List<Int> { List.filled_by(turns, i => turn_ms * i + turn_ms / 2) }

fn turn_plan(search: model.Search, turns: Int) -> TestPlan {
  TestPlan {
    deadlines_ms: turn_deadlines(turns),
    top: search.limits.top,
    per_site: search.limits.per_site,
    read_limit_bytes: search.read_limit,
    site_boosts: boosts_field(search.boosts),
  }
}

// ## Comparing a run with the model

// The ranking that reading every shard to its end would give.
fn final_list(search: model.Search) -> List<Hit> {
  search.ranking_of(search.shards.flat_map(pages => pages.flat_map(page => copy page.hits)))
}

fn check_line(report: Report, expected: RunModel) {
  expect hits_in(report) == expected.search.list() and report.certain == expected.search.certain()
  expect hits_in(report)[..report.certain] == final_list(expected.search)[..report.certain]

  needed = expected.needed_shards()
  expect report.settled == needed.is_empty()
  expect report.waiting_on
    == needed.map(shard => OpenShard { shard: "{shard}", error: expected.shown_error(shard) })
}

fn check_ending(run: CommandResult, expected: RunModel) {
  var messages =
    [0, 1, 2].filter_map(shard => dropped_line("{shard}", try expected.drop_reason(shard))).join("")
  if expected.needed_shards().is_empty() {
    expect run.exit_code == 0 and expected.search.list() == final_list(expected.search)
  } else {
    expect run.exit_code == 1
    messages += one_unsettled
  }

  expect run.stderr.lines().sorted() == messages.lines().sorted()
}

// Runs a search of the shards that a ShardsInTurn is serving, and takes the model through the same
// turns. The last deadline comes before the last turn's answer.
fn check_turns(command: Str, turns: Int, edit expected: RunModel) {
  start = checkpoint()
  run = run_command(command)
  reports = reports_in(run.stdout)
  expect reports.map(report => report.deadline_ms) == turn_deadlines(turns)

  for turn, report in reports {
    expected.ask()
    check_line(report, expected)
    if turn < turns - 1 { expected.answer(turn % 3) }
  }

  expect start.outgoing_calls("GET /search").size == expected.request_count
  check_ending(run, expected)
}

// ## One run

fn check_every_turn(
  shards: [List<ShardPage>],
  limits: Limits,
  read_limit: Int,
  boosts: Map<Text, Int> = Map(),
) {
  search = model.Search { shards, read: [0, 0, 0], limits, read_limit, boosts }

  // That's enough turns to read every page.
  turns = 3 * shards.sum(pages => pages.size) + 1
  with_plan_file(turn_plan(search, turns).file_text(turn_shards), () => {
    var expected = RunModel { search }
    check_turns("plan queries", turns, edit expected)
    expect expected.needed_shards().all(shard => expected.search.is_dropped(shard))
  })
}

test "after every page, the line is the model's, and just the shards that matter are asked" (
  samples: [SampleShard; 3],
  top: Small,
  per_site: Small,
) with Peers = ShardsInTurn {} {
  shards = samples.map(shard => model.pages_of(shard))
  Peers.shards = shards
  check_every_turn(shards, Limits { top, per_site }, Int.max_value())
}

test "with any boosts, every line and every request is the model's too" (
  samples: [SampleShard; 3],
  top: Small,
  per_site: Small,
  boosts: [SampleBoost; 3],
) with Peers = ShardsInTurn {} {
  shards = samples.map(shard => model.pages_of(shard))
  Peers.shards = shards
  check_every_turn(shards, Limits { top, per_site }, Int.max_value(), model.boosts_of(boosts))
}

test "no shard is read past the limit, and what it still holds stays in doubt" (
  samples: [SampleShard; 3],
  top: Small,
  per_site: Small,
  room: Small,
  has_spare_byte: Bool,
) with Peers = ShardsInTurn {} {
  shards = samples.map(shard => model.pages_of(shard))
  Peers.shards = shards
  check_every_turn(
    shards,
    Limits { top, per_site },
    200 * room + if has_spare_byte { 1 } else { 0 },
  )
}

// ## Runs that share a progress file

// `room` sets a read limit, and `expiring` may name a shard whose cursors expire before the run.
data DrawnRun {
  top: Small,
  per_site: Small,
  room: model.Few?,
  turns: Small,
  expiring: model.Few,
  boosts: [SampleBoost; 3]?,
}

fn DrawnRun.search_from(self, file: FileModel, shards: [List<ShardPage>]) -> model.Search {
  read_limit = @room.map(room => 1 + 300 * room) else Int.max_value()
  model.Search {
    shards,
    read: file.used_pages(shards, read_limit),
    limits: Limits { top: @top, per_site: @per_site },
    read_limit,
    boosts: @boosts.map(drawn => model.boosts_of(drawn)) else Map(),
    caught: file.caught,
  }
}

test "however runs are stopped, limited, boosted or expired, each line and request is the model's" (
  samples: [SampleShard; 3],
  runs: [DrawnRun; 4],
  drawn_conducts: [[Conduct; 3]; 4],
) with Peers = ShardsInTurn {} {
  conducts = each([all_honest; 4], drawn_conducts)
  shards = samples.map(shard => model.pages_of(shard))
  Peers.shards = shards
  with_plan_file("", () => {
    var file = FileModel {}
    for i, run in runs {
      Peers.started = none
      Peers.conduct = conducts[i]
      if run.expiring < 3 {
        Peers.generations[run.expiring] += 1
        file.expire(run.expiring)
      }

      search = run.search_from(file, shards)
      turns = 2 * run.turns + 1
      plan = TestPlan { ..turn_plan(search, turns), index_version: "v1" }
      write_file("plan", plan.file_text(turn_shards))

      var expected = RunModel { search, conduct: conducts[i], expired: file.expired }
      check_turns("plan queries --progress kept", turns, edit expected)
      file.record(expected)
    }
  })
}
