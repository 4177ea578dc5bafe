// The shards that the scenes run against, and the responses that they give.
import json
import server/scenarios { FakeResponse, PeerRequest, Peers }
import /src/ranking { Hit, hit }

// A shard either follows a script, or serves the results that it holds. `instead` has the responses
// that it first gives for some of its cursors.
type FakeShard =
  | scripted(List<FakeResponse>)
  | holding(hits: List<Hit>, instead: Map<Text, List<FakeResponse>>)

pub data Request { shard: Text, cursor: Text?, at: Moment }

// `asked` has each request that a shard got.
pub shared type FakeShards {
  pub shards: Map<Text, FakeShard> = Map(),
  pub asked: List<Request> = [],
}

pub FakeShards is Peers {
  fn respond(edit self, request: PeerRequest) -> FakeResponse {
    expect request.route == ["GET", "search"]
    cursor = request.query.get("cursor")
    @asked.push(Request { shard: request.peer, cursor, at: request.at })

    match edit @shards[request.peer] {
      :scripted(responses) => {
        expect not responses.is_empty()
        responses.remove(0)
      }
      :holding(hits, instead) => {
        position = cursor else first_cursor
        if edit instead.get(position) is some(left) and not left.is_empty() {
          return left.remove(0)
        }

        held_page(hits, position, request)
      }
    }
  }
}

with Peers = FakeShards {}

// ## Setting up a shard

// The shard gives these responses in turn, and fails the test if it's asked for more.
pub fn script(shard: Str, responses: [FakeResponse]) { Peers.shards[shard] = :scripted(responses) }

pub fn add_to_script(shard: Str, more: [FakeResponse]) { script(shard, script_left(shard) + more) }

pub fn script_left(shard: Str) -> List<FakeResponse> {
  :scripted(responses) = Peers.shards[shard] else panic("it has no script")
  responses
}

// The shard serves these results in this order, a page at a time.
pub fn hold(shard: Str, hits: [Hit]) { Peers.shards[shard] = :holding(hits, Map()) }

// The next requests with this cursor get these responses, in place of the page that the shard
// holds.
pub fn answer_instead(shard: Str, cursor: Str, responses: [FakeResponse]) {
  :holding(_, instead) = edit Peers.shards[shard] else panic("it has a script")
  instead[cursor] = responses
}

// The cursor "p3" asks for the third result onward. The first request sends none.
pub const first_cursor = "p1"

// A query that's a number adds that to each document number.
fn held_page(hits: [Hit], cursor: Str, request: PeerRequest) -> FakeResponse {
  start = (cursor.strip_prefix("p")?.to_int() else panic("bad cursor")) - 1
  end = min(hits.size, start + (request.query["limit"].to_int() else panic("bad limit")))
  shift = request.query["q"].to_int() else 0
  next: Text? = if end < hits.size { "p{end + 1}" } else { none }
  padded(page(hits[start..end].map(held => Hit { ..held, doc: held.doc + shift }), next), 100)
}

// ## What the shards were asked

pub fn requests_to(shard: Str) -> List<Request> {
  Peers.asked.filter(request => request.shard == shard)
}

pub fn times_asked(shard: Str) -> Int { requests_to(shard).size }
pub fn cursors_sent(shard: Str) -> List<Text?> { requests_to(shard).map(request => request.cursor) }

// ## Results

// Each result has a website of its own, and a document number that's ten times its score.
pub fn scored(scores: [Int]) -> List<Hit> {
  scores.map(score => hit(score * 10, "site{score}", score))
}

fn numbered_hit(k: Int) -> Hit { hit(k, "site{k}", 100 - k) }

// More results than any test reads. With a page size of 1, they're served as `numbered_page`s.
pub fn numbered_hits() -> List<Hit> { List.filled_by(100, i => numbered_hit(i + 1)) }

// ## Responses

pub fn page(
  hits: [Hit],
  next: Str? = none,
  bound: Int? = none,
  delay: Duration = 0s,
) -> FakeResponse {
  next_text = next.map(cursor => json.quote(cursor)) else "null"
  FakeResponse { ..page_ending(hits, ",\"next\":{next_text}", bound), delay_ms: delay.ms() }
}

// `ending` is the JSON that follows the results.
pub fn page_ending(hits: [Hit], ending: Str, bound: Int? = none) -> FakeResponse {
  results = hits.map(hit => {
    json.object().put("doc", hit.doc).put("site", hit.site).put("score", hit.score).finish()
  })

  bound_text = bound.map(score => ",\"bound\":{score}") else ""
  FakeResponse { body: "\{\"results\":[{results.join(",")}]{ending}{bound_text}\}" }
}

// Page k has just document k, and a body of 100 bytes.
pub fn numbered_page(k: Int, is_last: Bool = false) -> FakeResponse {
  next: Text? = if is_last { none } else { "p{k + 1}" }
  padded(page([numbered_hit(k)], next), 100)
}

// Adds spaces to a body that has fewer bytes than this.
pub fn padded(response: FakeResponse, bytes: Int) -> FakeResponse {
  FakeResponse { ..response, body: response.body + " ".repeat(max(bytes - response.body.size, 0)) }
}

pub fn refusal(status: Int, delay: Duration = 0s) -> FakeResponse {
  FakeResponse { status, delay_ms: delay.ms() }
}

pub fn unanswered() -> FakeResponse { page([], delay: 1h) }
