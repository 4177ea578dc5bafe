// Progress files that this version and earlier ones wrote, which every later one has to read.
import server/scenarios { Peers, write_file }
import /src/ranking { Hit, hit }
import /src/report { OpenShard }
import ./fake_shards { FakeShards }
import ./plans { TestPlan, with_plan }
import ./runs {
  dropped_line, go_on, hits_in, one_unsettled, progress_command, refusal_of, reports_in, resumable,
  run_again, with_numbered_shard,
}

with scenarios
with Peers = FakeShards {}

const file_of_two_shards: [u8] = embed "../samples/two_shards.progress"
const file_of_four_pages: [u8] = embed "../samples/four_pages.progress"
const file_with_break: [u8] = embed "../samples/break.progress"

// This one also has a half-written end.
const file_that_started_over: [u8] = embed "../samples/started_over.progress"

test "a file that has every page gives all of the lines, with no shard to ask" {
  plan = TestPlan {
    shards: ["east", "west"],
    index_version: "v1",
    deadlines_ms: [500, 1000],
    per_site: 1,
  }

  with_plan(plan, () => {
    write_file("kept", file_of_two_shards)
    run = run_again("\n  red panda \n")
    ending = `"settled":true,"certain":4,"results":[`
      + `{"rank":1,"doc":41,"site":"zoo.example","score":9.5,"certain":true},`
      + `{"rank":2,"doc":18,"site":"news.example","score":7.25,"certain":true},`
      + `{"rank":3,"doc":30,"site":"wiki.example","score":7.25,"certain":true},`
      + `{"rank":4,"doc":7,"site":"mirror.example","score":6,"certain":true}],"waiting_on":[]}`
    expect run.asked.is_empty() and run.settles([41, 18, 30, 7])
    expect run.result.stdout.lines() == [
      `{"query":"red panda","deadline_ms":500,` + ending,
      `{"query":"red panda","deadline_ms":1000,` + ending,
    ]
  })
}

test "a file's pages are used up to the read limit, and the rest once it's raised" {
  with_numbered_shard(() => {
    write_file("kept", file_of_four_pages)
    first = go_on(TestPlan { ..resumable, read_limit_bytes: 200 })
    expect first.asked.is_empty() and first.result.exit_code == 1 and first.last.certain == 1
    expect hits_in(first.last) == [hit(1, "w1.example", 9), hit(2, "w2.example", 8)]
    expect first.result.stderr == dropped_line("a", "read limit reached", "q") + one_unsettled

    second = go_on(resumable, "q\nq\n")
    expect second.asked.is_empty() and second.settles([1, 2, 3, 4]) and second.last.certain == 4
    expect reports_in(second.result.stdout) == [second.last, second.last]
  })
}

test "a file's break leaves nothing certain until the shard's last page is used" {
  plan = TestPlan { ..resumable, shards: ["a", "b"], top: 1 }
  with_plan(TestPlan { ..plan, read_limit_bytes: 200 }, () => {
    write_file("kept", file_with_break)
    first = run_again()
    expect first.asked.is_empty() and first.result.exit_code == 1
    expect hits_in(first.last) == [hit(3, "b.example", 7)] and first.last.certain == 0
    expect first.last.waiting_on == [OpenShard { shard: "a", error: "read limit reached" }]

    second = go_on(plan)
    expect second.asked.is_empty() and second.settles([3]) and second.last.certain == 1
  })
}

test "a file has only the pages since a shard started over" {
  with_numbered_shard(() => {
    write_file("kept", file_that_started_over)
    run = run_again()
    expect run.asked.is_empty() and run.settles([11]) and run.last.certain == 1
    expect hits_in(run.last) == [hit(11, "new.example", 5)]
  })
}

test "a file with one name changed is refused" {
  with_numbered_shard(() => {
    write_file("kept", file_of_four_pages.replace("w2.example", "w9.example"))
    expect refusal_of(progress_command).contains("damaged")
  })
}

// ## Earlier versions

// An earlier version wrote this, when it didn't say why pages were discarded.
const file_with_discard: [u8] = embed "../samples/discard.progress"

test "a discard in an older file isn't taken for a break" {
  with_plan(TestPlan { shards: ["a"], index_version: "v1", top: 3, page_size: 2 }, () => {
    write_file("kept", file_with_discard)
    run = run_again()
    expect run.asked.is_empty() and run.settles([1, 2, 3]) and run.last.certain == 3
  })
}

// An earlier version wrote this, when it only put ASCII in lower case.
const file_with_capitals: [u8] = embed "../samples/capitals.progress"

test "names in an older file's pages are compared, boosted and written in lower case" {
  (books, news) = ("bücher.example", "news.example")
  shared_out: List<Hit> = [hit(1, books, 9), hit(3, news, 7)]
  moved_down: List<Hit> = [hit(3, news, 7), hit(1, books, -1), hit(2, books, -2)]
  plain = TestPlan { shards: ["a"], index_version: "v1" }
  (plan, expected) = each(
    (TestPlan { ..plain, per_site: 1 }, shared_out),
    (TestPlan { ..plain, site_boosts: `{"BÜCHER.example":-10}` }, moved_down),
  )
  with_plan(plan, () => {
    write_file("kept", file_with_capitals)
    run = run_again()
    expect run.result.exit_code == 0 and run.asked.is_empty() and hits_in(run.last) == expected
    expect run.last.settled and run.last.certain == expected.size
  })
}
