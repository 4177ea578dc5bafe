// Asks a shard for a page of results, by HTTP. README.md describes the exchange.
import json { Json }
import tasks
import unicode
import web
import ./merge { Bound, Page }
import ./ranking { Count, Hit }
import ./scores

pub type Shard { pub readonly name: Text, api: web.Client, request_timeout: Duration }

// The client has no retries and no timeout. The search decides whether a page is still worth
// another try, and `request_timeout` covers a whole request, from connecting to its last byte.
pub fn Shard.new(name: Str, url: Url, request_timeout: Duration = forever) -> Shard {
  Shard { name, api: web.Client { site: web.site(url), timeout: forever }, request_timeout }
}

// `next` is the cursor for the following page, or none if this was the last.
pub data Reply { page: Page, next: Text?, body_bytes: Size }

// How far a search has read in one shard. `cursor` is none for the first page. It `is_kept` if
// it comes from an earlier search, and so may have expired.
pub type Bookmark { pub readonly cursor: Text?, pub readonly is_kept: Bool, followed: Set<Text> }

pub fn Bookmark.start() -> Bookmark {
  claim result.cursor is none and not result.is_kept

  Bookmark { cursor: none, is_kept: false, followed: Set() }
}

pub fn Bookmark.move_to(edit self, next: Text?, is_kept: Bool = false) {
  claim @cursor == next and @is_kept == is_kept

  @cursor = next
  @is_kept = is_kept
  if next is some(cursor) { @followed.add(cursor) }
}

// Why there's no page. If it's `temporary`, asking again may help, after at least `wait`. A
// `dead_end` has no cursor to follow, but its results can still show that a bound was false. If a
// kept cursor has `expired`, the shard has to be read from its first page.
pub type Fault =
  | temporary(reason: Text, wait: Duration)
  | permanent(reason: Text)
  | dead_end(reason: Text, hits: List<Hit>)
  | expired(reason: Text)
  | canceled

type Score = F64 where it.is_finite()
type Site = Text where not it.trim_suffix(".").is_empty(), "can't be empty"

data WireHit is Json { doc: Int, site: Site, score: Score }

// `next` tells a null from a missing field, so that a page in some other format can't pass for a
// shard's last.
data WirePage is Json { results: List<WireHit>, next: Text??, bound: Score? }

// Website names are host names, so case and a final dot make no difference.
pub fn site_key(site: Str) -> Text { without_case(site.trim_suffix(".")) }

// A name in a progress file has lost its final dot already, and mustn't lose a second. But earlier
// versions only put ASCII in lower case.
pub fn key_of_kept_site(kept: Str) -> Text { without_case(kept) }

fn without_case(site: Str) -> Text { unicode.lower_simple(site) }

// Whether a page leaves it open that a later result of its shard has this score.
spec fn leaves_room_for(wire: WirePage, score: F64) -> Bool {
  wire.next is some(some(_)) and if wire.bound is some(bound) { score <= bound }
}

spec fn are_results_of(hits: [Hit], wire: WirePage) -> Bool {
  hits.size == wire.results.size and every i, hit in hits {
    hit.doc == wire.results[i].doc
      and hit.site == site_key(wire.results[i].site)
      and hit.score == scores.to_key(wire.results[i].score)
  }
}

// Whether `reply` says what the page does, no more and no less.
spec fn is_faithful(reply: Reply, wire: WirePage) -> Bool {
  wire.next == some(reply.next)
    and (reply.page.rest is :exhausted) == (reply.next is none)
    and (every score: Score {
      reply.page.rest.reaches(scores.to_key(score)) == leaves_room_for(wire, score)
    })
    and are_results_of(reply.page.hits, wire)
}

// If only the connection's closing marked the body's end, broken JSON is the one sign that the
// connection was lost.
fn parse_reply(body: [u8], may_be_cut_short: Bool = false) -> Reply {
  claim succeeds == (json.decode<WirePage>(body) returns wire and wire.next is not none)
  claim if succeeds {
    json.decode<WirePage>(body) returns wire and is_faithful(result, wire)
  }

  claim if json.decode<WirePage>(body) returns wire {
    succeeds or (fails Fault.dead_end(_, sent) and are_results_of(sent, wire))
  }

  wire = json.decode<WirePage>(body) catch e {
    if may_be_cut_short and e.cause is :not_json { fail Fault.temporary("the page broke off", 0s) }
    fail Fault.permanent("bad page: {e}")
  }

  hits = wire.results.map(hit => {
    Hit { doc: hit.doc, site: site_key(hit.site), score: scores.to_key(hit.score) }
  })

  next =
    wire.next else fail Fault.dead_end("bad page: it needs \"next\", as a cursor or null", hits)
  rest: Bound = match (next, wire.bound) {
    (none, _) => :exhausted
    (some(_), some(bound)) => :at_most(scores.to_key(bound))
    (some(_), none) => :unknown
  }

  Reply { page: Page { hits, rest }, next, body_bytes: body.size }
}

// A shard that sends without end mustn't use up the memory that the whole batch shares. This leaves
// plenty of room for fields that aren't read, such as titles.
fn max_page_bytes(page_size: Count) -> Int {
  Int.of((16 << 20) + i128(page_size) * 4096) else Int.max_value()
}

spec fn is_whole_answer(response: web.Response) -> Bool {
  200 <= response.status <= 299 and not response.truncated
}

pub fn Shard.fetch(self, query: Str, page_size: Count, bookmark: Bookmark) -> Reply {
  // A failure never passes for a page, and so never for a shard's end.
  claim if succeeds {
    last web.Client.send returned :response(response)
      and is_whole_answer(response)
      and parse_reply(response.body, response.maybe_truncated) == result
      and result.body_bytes == response.body.size
  }

  // Results that could be read are never dropped unseen.
  claim if last web.Client.send returned :response(response)
      and is_whole_answer(response)
      and json.decode<WirePage>(response.body) returns wire {
    succeeds or (fails Fault.dead_end(_, hits) and are_results_of(hits, wire))
  }

  // Only a kept cursor expires, and these statuses always mean that it has.
  claim (fails Fault.expired(_))
    == (bookmark.is_kept
      and last web.Client.send returned :response(response)
      and response.status is 400 | 404 | 410)

  // Without `truncate_body`, a refusal whose body can't be read would lose its Retry-After.
  // `parse_reply` notices if a body without a length was cut short, so TLS needn't vouch for it.
  call = web.Request {
    max_body: max_page_bytes(page_size),
    truncate_body: true,
    allow_close_delimited: true,
  }

  attempt = tasks.within(@request_timeout, () => match bookmark.cursor {
    some(position) => @api.send("/search?q={query}&limit={page_size}&cursor={position}", call)
    none => @api.send("/search?q={query}&limit={page_size}", call)
  })

  // Whole pages and refusals count even if time then ran out, so a Retry-After isn't lost.
  sent = match take attempt {
    :cut_short(partial) if partial is not :response(_) and not tasks.is_canceled() => {
      fail Fault.temporary("timed out", 0s)
    }
    :whole(outcome) | :cut_short(outcome) => outcome
  }

  if sent is :canceled(_) { fail Fault.canceled }
  if sent is :response(response) and response.ok() {
    if response.truncated { fail Fault.permanent("bad page: it's too large") }
    reply = parse_reply(response.body, response.maybe_truncated)
    if reply.next is some(next) and bookmark.followed.has(next) {
      fail Fault.dead_end("bad page: its cursor doesn't advance", reply.page.hits)
    }

    return reply
  }

  reason = if sent is :response(response) { "status {response.status}" } else { sent.describe() }
  if bookmark.is_kept and sent is :response(response) and response.status is 400 | 404 | 410 {
    fail Fault.expired(reason)
  }

  match web.verdict(call, sent) {
    :retry(e) | :busy(e) | :outcome_unknown(e) => fail Fault.temporary(reason, e.wait())
    :done(_) | :give_up(_, _) => fail Fault.permanent(reason)
  }
}
