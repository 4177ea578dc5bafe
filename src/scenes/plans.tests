// The plans that the scenes run with.
import json
import server/scenarios { Peers, peer_address, write_file }
import /src/main { with_plan_file }
import ./fake_shards { FakeShards }

with Peers = FakeShards {}

// A field that's none is left out of the file, apart from `shards`, which is then all the fake
// ones. `moved_to` gives a shard another one's URL. `site_boosts` and `raw_field` are JSON as it's
// to be written, so that they can be wrong.
pub data TestPlan {
  shards: List<Text>? = none,
  moved_to: Map<Text, Text> = Map(),
  deadlines_ms: List<Int> = [1000],
  top: Int? = none,
  per_site: Int? = none,
  page_size: Int? = none,
  concurrent_searches: Int? = none,
  read_limit_bytes: Int? = none,
  request_timeout_ms: Int? = none,
  index_version: Text? = none,
  site_boosts: Text? = none,
  raw_field: Text? = none,
}

pub fn TestPlan.file_text(self, all_shards: [Text]) -> Text {
  names = @shards else all_shards
  entries = names.map(name => {
    json.object().put("name", name).put("url", peer_address(@moved_to.get(name) else name)).finish()
  })

  var fields: List<Text> = [
    "\"shards\":[{entries.join(",")}]",
    "\"deadlines_ms\":{json.encode(@deadlines_ms)}",
  ]

  for (name, value) in [
    ("top", @top),
    ("per_site", @per_site),
    ("page_size", @page_size),
    ("concurrent_searches", @concurrent_searches),
    ("read_limit_bytes", @read_limit_bytes),
    ("request_timeout_ms", @request_timeout_ms),
  ] {
    if value is some(number) { fields.push("\"{name}\":{number}") }
  }

  if @index_version is some(version) { fields.push("\"index_version\":{json.quote(version)}") }
  if @site_boosts is some(boosts) { fields.push("\"site_boosts\":{boosts}") }
  if @raw_field is some(field) { fields.push(field) }
  "\{{fields.join(",")}\}"
}

// The `site_boosts` of a plan that has the model's boosts.
pub fn boosts_field(boosts: Map<Text, Int>) -> Text? {
  if boosts.is_empty() { none } else { json.encode(boosts) }
}

pub fn with_plan(plan: TestPlan, scene: fn()) {
  with_plan_file(plan.file_text(Peers.shards.keys()), scene)
}

// Changes the plan for the scene's later runs.
pub fn set_plan(plan: TestPlan) { write_file("plan", plan.file_text(Peers.shards.keys())) }
