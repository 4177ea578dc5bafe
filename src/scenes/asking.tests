// A shard is asked only while it can reach the list.
import server/scenarios { Peers, checkpoint, run_command, set_peer, start_command, wait }
import /src/ranking { hit }
import /src/report { OpenShard }
import ./fake_shards {
  FakeShards, cursors_sent, hold, page, scored, script, times_asked, unanswered,
}
import ./plans { TestPlan, with_plan }
import ./runs { docs, reports_in }

with scenarios
with Peers = FakeShards {}

test "it merges the shards, and stops asking one that can't reach the list" {
  hold("high", scored([90, 80, 70, 60, 50, 40, 30, 20]))
  hold("low", scored([85, 8, 7, 6, 5, 4]))
  with_plan(TestPlan { top: 3, page_size: 2, deadlines_ms: [60000] }, () => {
    run = run_command("plan", input: "cats\n")
    [report] = reports_in(run.stdout) else panic("expected one report")
    expect run.exit_code == 0 and run.stderr == ""
    expect docs(report) == [900, 850, 800] and report.certain == 3 and report.settled
    expect times_asked("high") == 2 and times_asked("low") == 1
  })
}

test "a search doesn't wait for a page that can no longer matter" {
  hold("high", scored([90, 80]))
  hold("low", scored([9, 8, 7]))
  with_plan(TestPlan { top: 2, page_size: 2, deadlines_ms: [60000] }, () => {
    set_peer("high", :slow(5s))
    set_peer("low", :slow(1s))
    process = start_command("plan queries")
    wait(500ms)
    set_peer("low", :stall)
    expect process.wait_for_exit(5s) == 0
  })
}

test "a failed request isn't tried again once its shard can't reach the list" {
  hold("high", scored([90, 80]))
  hold("low", scored([9, 8, 7]))
  hold("hung", [])  // This keeps the search going.
  with_plan(TestPlan { top: 2, page_size: 2, deadlines_ms: [30000] }, () => {
    set_peer("high", :slow(5s))
    set_peer("low", :slow(1s))
    set_peer("hung", :stall)
    start = checkpoint()
    process = start_command("plan queries")
    wait(500ms)
    set_peer("low", :status(503))
    wait(5s)
    expect start.outgoing_calls("GET /search").size > 4

    since = checkpoint()
    expect process.wait_for_exit(1m) == 1 and since.outgoing_calls("GET /search").is_empty()
    expect reports_in(process.stdout())[0].waiting_on == [OpenShard { shard: "hung", error: none }]
  })
}

test "a request that timed out isn't sent again once its shard can't reach the list" {
  script("low", [page(scored([9]), "c"), unanswered()])
  script("high", [page([], "c", delay: 150ms), page(scored([90]), delay: 60ms)])
  hold("hung", [])  // This keeps the search going.
  with_plan(TestPlan { top: 1, request_timeout_ms: 200, deadlines_ms: [5000] }, () => {
    set_peer("hung", :stall)
    expect reports_in(run_command("plan queries").stdout)[0].waiting_on
      == [OpenShard { shard: "hung", error: "timed out" }]
    expect times_asked("low") == 2
  })
}

test "a shard that was left alone is asked again if a copy on another website shortens the list" {
  script("early", [
    page([hit(1, "a", 8), hit(2, "b", 7), hit(3, "b", 5)], "more"),
    page([hit(4, "c", 4)]),
  ])
  script("late", [page([hit(1, "b", 9)], delay: 2s)])
  with_plan(TestPlan { top: 2, per_site: 1, deadlines_ms: [1000, 60000] }, () => {
    process = start_command("plan queries")
    wait(1500ms)
    expect times_asked("early") == 1

    expect process.wait_for_exit(1s) == 0
    [early, late] = reports_in(process.stdout()) else panic("expected two reports")
    expect docs(early) == [1, 2] and early.waiting_on == [OpenShard { shard: "late", error: none }]
    expect docs(late) == [1, 4] and cursors_sent("early") == [none, "more"]
  })
}

test "a request that was abandoned is made again, for the same page, if it matters again" {
  rest = page([hit(4, "c", 4)], delay: 10s)
  script("weak", [page([hit(3, "b", 5)], "more"), rest, rest])
  script("strong", [page([hit(1, "a", 8), hit(2, "b", 7)], delay: 1s)])
  script("late", [page([hit(1, "b", 9)], delay: 2s)])
  with_plan(TestPlan { top: 2, per_site: 1, deadlines_ms: [3000, 60000] }, () => {
    run = run_command("plan queries")
    [early, late] = reports_in(run.stdout) else panic("expected two reports")
    expect run.exit_code == 0 and docs(late) == [1, 4]
    expect cursors_sent("weak") == [none, "more", "more"]

    // It wasn't the shard's fault that its request was abandoned.
    expect early.waiting_on == [OpenShard { shard: "weak", error: none }]
  })
}
