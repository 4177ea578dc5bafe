// Tests of the command's arguments, plan, queries and output. Those of each other rule are in the
// file in scenes/ that's named for it. All of them run the real main against fake shards, on a
// simulated network and clock. Their helpers are in scenes/ too: fake_shards, plans and runs.
import server/scenarios {
  CommandResult, Peers, checkpoint, run_command, set_peer, start_command, wait, write_file,
}
import ./ranking { hit }
import ./scenes/fake_shards { FakeShards, hold }
import ./scenes/plans { TestPlan, with_plan }
import ./scenes/runs { docs, reports_in }

with scenarios
with Peers = FakeShards {}

// Runs a scene that has this text in the file "plan", and one query in the file "queries".
pub fn with_plan_file(plan_text: Str, scene: fn()) {
  scenarios.run(main, autostart: false, files: [("plan", plan_text), ("queries", "cats\n")], scene)
}

test "by default, it lists 10 with 2 from a website, asks for 20, and runs 4 searches at once" {
  hold("only", List.filled_by(30, i => hit(i, "site{i / 3}", 100 - i)))
  with_plan(TestPlan { deadlines_ms: [60000] }, () => {
    set_peer("only", :slow(2s))
    since = checkpoint()
    process = start_command("plan", piped_input: "q\n".repeat(5))
    wait(1s)
    calls = since.outgoing_calls("GET /search")
    expect calls.size == 4 and calls.all(call => call.contains("?q=q&limit=20 "))

    expect process.wait_for_exit(1m) == 0
    expect docs(reports_in(process.stdout())[0]) == [0, 1, 3, 4, 6, 7, 9, 10, 12, 13]
  })
}

test "blank lines are skipped, and an empty batch writes nothing" {
  hold("only", [])
  with_plan(TestPlan {}, () => {
    run = run_command("plan", input: "\n red panda \r\n \n")
    expect reports_in(run.stdout).map(report => report.query) == ["red panda"]
    expect run_command("plan") == CommandResult {}
  })
}

table BadPlan   | fields: Str                      | message: Str {
  no_shards     | `"shards":[],"deadlines_ms":[1]` | "needs at least one shard"
  no_deadline   | `"shards":[{"name":"a","url":"http://a"}],"deadlines_ms":[]` | "rising order"
  same_deadline | `"shards":[{"name":"a","url":"http://a"}],"deadlines_ms":[5,5]` | "rising order"
  no_room       | `"shards":[{"name":"a","url":"http://a"}],"deadlines_ms":[1],"top":0` | "at least 1"
  misspelled    | `"shards":[{"name":"a","url":"http://a"}],"deadlines_ms":[1],"persite":1` | "persite"
  bad_url       | `"shards":[{"name":"a","url":"ftp://a"}],"deadlines_ms":[1]` | "http or https URL"
  user_in_url   | `"shards":[{"name":"a","url":"http://me@a"}],"deadlines_ms":[1]` | "http or https URL"
  fragment      | `"shards":[{"name":"a","url":"http://a#b"}],"deadlines_ms":[1]` | "http or https URL"
  same_name     | `"shards":[{"name":"a","url":"http://a"},{"name":"a","url":"http://b"}],"deadlines_ms":[1]` | "two shards are named a"
}

test "a bad plan is refused" {
  bad = each(BadPlan.all)
  with_plan_file("\{{bad.fields}\}", () => {
    run = run_command("plan", input: "cats\n")
    expect run.exit_code == 2 and run.stdout == "" and run.stderr.contains(bad.message)
  })
}

test "the read limit and the timeout are whole numbers of 1 or more" {
  field = each("read_limit_bytes", "request_timeout_ms")
  value = each("0", "-1", "1.5", "1e30", `"100MB"`, `"100"`)
  with_plan(TestPlan { shards: ["a"], raw_field: "\"{field}\":{value}" }, () => {
    run = run_command("plan")
    expect run.exit_code == 2 and run.stdout == "" and run.stderr.contains(field)
  })
}

test "a plan may have the smallest read limit, and a timeout that's longer than its deadline" {
  with_plan(TestPlan { shards: ["a"], request_timeout_ms: 5000, read_limit_bytes: 1 }, () => {
    expect run_command("plan") == CommandResult {}
  })
}

test "bad arguments are refused before any shard is asked" {
  hold("only", [])
  arguments = each("", "plan queries extra", "plan --top 3")
  with_plan(TestPlan {}, () => {
    run = run_command(arguments, input: "cats\n")
    expect run.exit_code == 2 and run.stdout == "" and Peers.asked.is_empty()
  })
}

test "queries that can't be read are refused before any shard is asked" {
  hold("only", [])
  with_plan(TestPlan {}, () => {
    write_file("binary", ['a', '\n', 255])
    expect run_command("plan binary").exit_code == 2
    expect run_command("plan missing")
      == CommandResult { exit_code: 2, stderr: "topshards: \"missing\": no such file or folder\n" }
    expect Peers.asked.is_empty()
  })
}

test "a reader that goes away ends the batch" {
  hold("only", [])
  with_plan(TestPlan {}, () => {
    process = start_command("plan queries")
    process.close_output()
    expect process.wait_for_exit(1m) == 3
  })
}
