// Requests that fail or time out, and are tried again.
import server/scenarios {
  Behavior, FakeResponse, PeerResponse, Peers, checkpoint, run_command, set_peer, set_peer_behavior,
  start_command, wait,
}
import /src/model
import /src/ranking { hit }
import /src/report { OpenShard }
import ./fake_shards {
  FakeShards, cursors_sent, hold, numbered_page, page, refusal, requests_to, scored, script,
  times_asked, unanswered,
}
import ./plans { TestPlan, with_plan }
import ./runs { docs, one_unsettled, reports_in }

with scenarios
with Peers = FakeShards {}

test "a shard that fails for a while is picked up where it left off" {
  hold("shaky", scored([90, 80, 70]))
  with_plan(TestPlan { page_size: 1, deadlines_ms: [5000, 60000] }, () => {
    set_peer("shaky", :slow(1s))
    process = start_command("plan queries")
    wait(500ms)
    set_peer("shaky", :status(503))
    wait(6s)
    set_peer("shaky", :ok)

    expect process.wait_for_exit(5s) == 0
    [early, late] = reports_in(process.stdout()) else panic("expected two reports")
    expect early.waiting_on == [OpenShard { shard: "shaky", error: "status 503" }]
    expect docs(early) == [900] and docs(late) == [900, 800, 700] and times_asked("shaky") == 3
  })
}

test "a lost or refused connection is tried again" {
  hold("shaky", scored([90]))
  with_plan(TestPlan { deadlines_ms: [5000, 60000] }, () => {
    set_peer("shaky", each(PeerResponse.drop, :down))
    process = start_command("plan queries")
    wait(6s)
    set_peer("shaky", :ok)

    expect process.wait_for_exit(3s) == 0
    [early, late] = reports_in(process.stdout()) else panic("expected two reports")
    expect early.waiting_on is [OpenShard { shard: "shaky", error: some(_) }] and not early.settled
    expect docs(late) == [900]
  })
}

test "a shard that has recovered isn't blamed for its earlier failure" {
  script("shaky", [refusal(503), page(scored([90]), "c", delay: 2s), page(scored([80]), delay: 2s)])
  with_plan(TestPlan { deadlines_ms: [1000, 3000, 60000] }, () => {
    expect reports_in(run_command("plan queries").stdout).map(report => report.waiting_on) == [
      [OpenShard { shard: "shaky", error: "status 503" }],
      [OpenShard { shard: "shaky", error: none }],
      [],
    ]
  })
}

// ## Pauses

test "the pause between retries doubles from 50 ms to 2 s, and starts again after a good page" {
  outage = List.filled(8, refusal(503))
  script("shaky", outage + [page(scored([90]), "c")] + outage + [page(scored([80]))])
  with_plan(TestPlan { deadlines_ms: [60000] }, () => {
    expect run_command("plan queries").exit_code == 0
    requests = requests_to("shaky")
    expect cursors_sent("shaky") == List<Text?>.filled(9, none) + List<Text?>.filled(9, "c")

    // Jitter takes up to half off each pause.
    for first in [0, 9] {
      for i, longest in [50ms, 100ms, 200ms, 400ms, 800ms, 1600ms, 2s, 2s] {
        expect longest / 2 <= requests[first + i + 1].at - requests[first + i].at <= longest
      }
    }
  })
}

test "a shard is left alone for as long as it asks" {
  hold("busy", [])
  with_plan(TestPlan { deadlines_ms: [15000] }, () => {
    set_peer_behavior("busy", Behavior { response: :status(429), headers: [("retry-after", "10")] })
    since = checkpoint()
    expect run_command("plan queries").exit_code == 1
    expect since.outgoing_calls("GET /search").size == 2
  })
}

test "a short Retry-After doesn't shorten the pause" {
  hold("busy", [])
  with_plan(TestPlan { deadlines_ms: [60000] }, () => {
    set_peer_behavior("busy", Behavior { response: :status(503), headers: [("retry-after", "1")] })
    since = checkpoint()
    expect run_command("plan queries").exit_code == 1

    // The pauses soon average 1.5 s. If they stayed at 1 s, there would be 60 requests.
    expect since.outgoing_calls("GET /search").size < 50
  })
}

// ## Timeouts

test "by default, only the last deadline times a request out" {
  script("slow", [page(scored([90]), delay: 50m)])
  with_plan(TestPlan { deadlines_ms: [1000, 3600000] }, () => {
    process = start_command("plan queries")
    expect process.wait_for_exit(51m) == 0
  })
}

fn stall_on_second_page(shard: Str) {
  script(shard, [page([hit(1, "a", 5)], "p2"), unanswered(), page([hit(2, "b", 4)])])
}

test "a request that times out is sent again, with the same cursor, after the usual pause" {
  stall_on_second_page("a")
  with_plan(TestPlan { request_timeout_ms: 200, deadlines_ms: [210, 5000] }, () => {
    process = start_command("plan queries")
    expect process.wait_for_exit(300ms) == 0 and process.stderr() == ""
    [early, late] = reports_in(process.stdout()) else panic("expected two reports")
    expect early.waiting_on == [OpenShard { shard: "a", error: "timed out" }] and early.certain == 0
    expect docs(late) == [1, 2] and late.settled and cursors_sent("a") == [none, "p2", "p2"]
    expect 225ms <= Peers.asked[2].at - Peers.asked[1].at <= 250ms
  })
}

test "with no timeout, or a long one, the last deadline ends a stalled request" {
  stall_on_second_page("a")
  timeout: Int? = each(none, 6000, Int.max_value())
  with_plan(TestPlan { request_timeout_ms: timeout, deadlines_ms: [5000] }, () => {
    process = start_command("plan queries")
    expect process.wait_for_exit(5100ms) == 1 and times_asked("a") == 2
    expect process.stderr() == one_unsettled
    [report] = reports_in(process.stdout()) else panic("expected one report")
    expect report.waiting_on == [OpenShard { shard: "a", error: none }] and report.certain == 0
  })
}

test "whichever requests time out, no page is skipped and no late answer is used" (
  stalls: [model.Few; 3],
) {
  var responses = List<FakeResponse>(), cursors = List<Text?>()
  for i, count in stalls {
    responses.grow_by(count, page([hit(99, "late", 0)], delay: 201ms))

    // This is just in time, since the simulated network adds 2 ms or so.
    responses.push(FakeResponse { ..numbered_page(i + 1, is_last: i == 2), delay_ms: 196 })
    cursors.grow_by(count + 1, if i == 0 { none } else { "p{i + 1}" })
  }

  script("a", responses)
  plan = TestPlan { request_timeout_ms: 200, read_limit_bytes: 201, deadlines_ms: [60000] }
  with_plan(plan, () => {
    run = run_command("plan queries")
    expect run.exit_code == 0 and run.stderr == "" and cursors_sent("a") == cursors
    expect docs(reports_in(run.stdout)[0]) == [1, 2, 3]
  })
}
