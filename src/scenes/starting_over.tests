// A shard starts over when its kept cursor has expired.
import server/scenarios {
  CommandResult, FakeResponse, Peers, checkpoint, run_command, set_peer, write_file,
}
import /src/ranking { hit }
import /src/report { OpenShard }
import ./fake_shards {
  FakeShards, answer_instead, cursors_sent, hold, padded, page, page_ending, refusal, scored,
  script, unanswered,
}
import ./plans { TestPlan, set_plan, with_plan }
import ./runs {
  docs, dropped_line, go_on, kept_bytes, one_unsettled, progress_command, reports_in, resumable,
  stop_at_third_page, top_four, with_numbered_shard,
}

with scenarios
with Peers = FakeShards {}

test "a shard whose kept cursor has expired starts over, and its new pages replace the old" {
  with_numbered_shard(() => {
    stop_at_third_page()
    answer_instead("a", "p3", [refusal(each(400, 404, 410))])
    answer_instead("a", "p1", [padded(page([hit(11, "site11", 99)], "p2"), 100)])

    // This limit would be reached if the old pages still counted.
    second = go_on(TestPlan { ..top_four, read_limit_bytes: 501 })
    expect second.asked == ["p3", "p1", "p2", "p3", "p4", "p5"] and second.settles([11, 2, 3, 4])
    expect go_on(TestPlan { ..top_four, read_limit_bytes: 501 }).repeats(second)
  })
}

test "only the cursor that a search starts from can expire, and only once" {
  with_numbered_shard(() => {
    stop_at_third_page()
    answer_instead("a", "p3", [refusal(410), refusal(410)])
    second = go_on(top_four)
    expect second.asked == ["p3", "p1", "p2", "p3"] and second.last.certain == 1
    expect second.result.exit_code == 1
    expect second.result.stderr == dropped_line("a", "status 410", "q") + one_unsettled

    answer_instead("a", "p4", [refusal(410)])
    third = go_on(top_four)
    expect third.asked == ["p3", "p4"] and third.result.stderr == second.result.stderr
  })
}

test "a cursor can expire after a retry, and its results and bound go at once" {
  with_numbered_shard(() => {
    stop_at_third_page()
    answer_instead("a", "p3", [refusal(503), refusal(410)])
    answer_instead("a", "p1", [unanswered()])
    second = go_on(top_four)
    expect second.asked == ["p3", "p3", "p1"] and second.result.stderr == one_unsettled
    expect second.last.results.is_empty()
    expect second.last.waiting_on == [OpenShard { shard: "a", error: "status 410" }]

    // The file still has the old pages, since the first one never came.
    expect go_on(top_four).asked == ["p3", "p4", "p5"]
  })
}

test "a shard that was left alone is asked again if another starts over" {
  script("high", [page(scored([90, 80]), "c"), unanswered(), refusal(410), page([])])
  script("low", [page(scored([9]), "d", delay: 100ms), page(scored([8]))])
  with_plan(TestPlan { ..resumable, top: 2 }, () => {
    expect run_command(progress_command, input: "q\n").exit_code == 1
    run = run_command(progress_command, input: "q\n")
    expect run.exit_code == 0 and docs(reports_in(run.stdout)[0]) == [90, 80]
    expect cursors_sent("low") == [none, "d"]
  })
}

// ## What the progress file holds on to

test "after an expired cursor, no failure of the first page costs a kept page, even in that run" {
  with_numbered_shard(() => {
    stop_at_third_page()
    before = kept_bytes()
    answer_instead("a", "p3", [refusal(410), unanswered()])
    failure = each(refusal(403), FakeResponse { body: "<html>" }, page_ending([], ""), unanswered())
    answer_instead("a", "p1", [failure])
    run = go_on(top_four, "q\nq\n")
    expect run.asked == ["p3", "p1", "p3"] and docs(run.last) == [1, 2] and kept_bytes() == before
  })
}

test "after an expired cursor, a first page that breaks its order does cost them" {
  with_numbered_shard(() => {
    stop_at_third_page()
    answer_instead("a", "p3", [refusal(410)])
    answer_instead("a", "p1", [page(scored([1, 2]), "p2"), refusal(403)])
    expect go_on(top_four).asked == ["p3", "p1"]
    third = go_on(top_four)
    expect third.asked == ["p1"] and third.last.results.is_empty()
  })
}

test "wherever the writing of a new first page stops, the file has either it or the old pages" {
  with_numbered_shard(() => {
    stop_at_third_page()
    old_size = kept_bytes().size
    answer_instead("a", "p3", [refusal(410)])
    answer_instead("a", "p2", [refusal(403), refusal(403)])
    expect go_on(top_four, "q\nq\n").asked == ["p3", "p1", "p2", "p2"]

    whole = kept_bytes()
    for size in old_size..=whole.size {
      write_file("kept", whole[..size])
      expect go_on(TestPlan { ..resumable, top: 1 }).asked
        == if size < whole.size { [] } else { ["p2"] }
    }
  })
}

// Runs five queries, and returns how many requests they made.
fn run_five_queries(plan: TestPlan) -> (Int, CommandResult) {
  set_plan(plan)
  since = checkpoint()
  result = run_command(progress_command, input: "1\n2\n3\n4\n5\n")
  (since.outgoing_calls("GET /search").size, result)
}

fn requests_to_settle(plan: TestPlan) -> Int {
  (requests, result) = run_five_queries(plan)
  expect result.exit_code == 0 and result.stderr == ""
  requests
}

test "a mistyped URL costs no kept page" {
  hold("a", scored(List.filled_by(1000, i => 1000 - i)))
  shallow = TestPlan { index_version: "v1", deadlines_ms: [9000], concurrent_searches: 5, top: 200 }
  deep = TestPlan { ..shallow, top: 400 }
  with_plan(shallow, () => {
    expect requests_to_settle(shallow) == 55

    set_peer("a", :status(404))
    (requests, mistyped) = run_five_queries(deep)
    expect requests == 10 and mistyped.exit_code == 1
    expect mistyped.stderr.count(`dropped shard "a": status 404`) == 5

    set_peer("a", :ok)
    expect requests_to_settle(shallow) == 0
    if each(false, true) {
      answer_instead("a", "p221", List.filled(5, refusal(410)))
      expect requests_to_settle(deep) == 110
    } else {
      expect requests_to_settle(deep) == 50
    }

    expect requests_to_settle(deep) == 0
  })
}
