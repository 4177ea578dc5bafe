// A run goes on from the pages that the progress file has kept.
import server/scenarios { FakeResponse, Peers, run_command, start_command, wait }
import /src/ranking { hit }
import /src/report { OpenShard }
import ./fake_shards { FakeShards, answer_instead, hold, page, refusal, scored, unanswered }
import ./plans { TestPlan, set_plan, with_plan }
import ./runs {
  docs, dropped_line, go_on, one_unsettled, progress_command, reports_in, resumable,
  stop_at_third_page, top_four, with_numbered_shard,
}

with scenarios
with Peers = FakeShards {}

test "a settled search asks nothing again, and a larger top reads only further pages" {
  with_numbered_shard(() => {
    first = go_on(TestPlan { ..resumable, top: 2 })
    expect first.asked == ["p1", "p2", "p3"] and first.settles([1, 2])
    expect go_on(TestPlan { ..resumable, top: 2 }).repeats(first)
    expect start_command(progress_command, piped_input: "q\n").wait_for_exit(50ms) == 0

    third = go_on(top_four)
    expect third.asked == ["p4", "p5"] and third.settles([1, 2, 3, 4])
    expect go_on(TestPlan { ..resumable, top: 2 }).repeats(first)
  })
}

test "a search that missed its deadline goes on from its kept cursor" {
  with_numbered_shard(() => {
    stop_at_third_page()
    second = go_on(top_four)
    expect second.asked == ["p3", "p4", "p5"] and second.settles([1, 2, 3, 4])
  })
}

test "a run that's killed has kept the pages behind its lines" {
  with_numbered_shard(() => {
    answer_instead("a", "p3", [unanswered()])
    set_plan(TestPlan { ..top_four, deadlines_ms: [2000, 9000] })
    first = start_command(progress_command, piped_input: "q\n")
    wait(2100ms)
    first.signal(:kill)
    expect reports_in(first.stdout()).map(report => docs(report)) == [[1, 2]]

    second = go_on(top_four)
    expect second.asked == ["p3", "p4", "p5"] and second.settles([1, 2, 3, 4])
  })
}

test "kept pages count toward the read limit, and a lower one loses none of them" {
  with_numbered_shard(() => {
    first = go_on(TestPlan { ..resumable, read_limit_bytes: 300 })
    expect first.asked.size == 3 and first.last.certain == 2
    expect go_on(TestPlan { ..resumable, read_limit_bytes: 300 }).repeats(first)

    higher = go_on(TestPlan { ..resumable, read_limit_bytes: 500 })
    expect higher.asked == ["p4", "p5"] and higher.last.certain == 4

    lower = go_on(TestPlan { ..resumable, read_limit_bytes: 200 })
    expect lower.asked.is_empty() and docs(lower.last) == [1, 2] and lower.last.certain == 1
    expect go_on(TestPlan { ..resumable, read_limit_bytes: 500 }).repeats(higher)

    for run in [first, higher, lower] {
      expect run.result.exit_code == 1
      expect run.result.stderr == dropped_line("a", "read limit reached", "q") + one_unsettled
    }
  })
}

test "a shard that was dropped for a status or a bad page is tried again from the same cursor" {
  with_numbered_shard(() => {
    stuck = page([hit(7, "late", 97)], "p2")
    answer_instead("a", "p3", [
      each(refusal(403), refusal(404), FakeResponse { body: "<html>" }, stuck),
    ])
    expect go_on(top_four).result.stderr.contains("dropped shard")
    second = go_on(top_four)
    expect second.asked == ["p3", "p4", "p5"] and second.settles([1, 2, 3, 4])
  })
}

test "a new page may not repeat a kept cursor" {
  with_numbered_shard(() => {
    stop_at_third_page()
    answer_instead("a", "p3", [page([], each("p2", "p3"))])
    expect go_on(top_four).last.waiting_on
      == [OpenShard { shard: "a", error: "bad page: its cursor doesn't advance" }]
  })
}

test "pages belong to a query and a shard's name, and stay when a run leaves those out" {
  hold("a", scored([90]))
  hold("b", scored([80]))
  with_plan(resumable, () => {
    first = run_command(progress_command, input: "1\n")

    set_plan(TestPlan { ..resumable, shards: ["b"] })
    reports = reports_in(run_command(progress_command, input: "1\n").stdout)
      + reports_in(run_command(progress_command, input: "2\n").stdout)
    expect reports.map(report => docs(report)) == [[801], [802]] and Peers.asked.size == 3

    set_plan(TestPlan { ..resumable, shards: ["b", "a"], moved_to: Map.of_pairs([("a", "c")]) })
    expect run_command(progress_command, input: " 1\n") == first and Peers.asked.size == 3
  })
}
