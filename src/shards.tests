fn bookmark_after(cursors: [Str]) -> Bookmark {
  var bookmark = Bookmark.start()
  for cursor in cursors { bookmark.move_to(cursor) }
  bookmark
}

fn fetch_from(take reply: web.SendResult, cursors: [Str] = []) -> Reply {
  with Http = web.FakeHttp { replies: [reply] } {
    Shard.new("a", "https://a.example").fetch("q", 10, bookmark_after(cursors))
  }
}

test "a page's results, cursor and bound are read" {
  body =
    `{"results":[{"doc":7,"site":"WWW.A.example.","score":2.5,"title":"x"}],"next":"c","bound":-1}`
  hits = [Hit { doc: 7, site: "www.a.example", score: scores.to_key(2.5) }]
  expect fetch_from(web.reply(200, body)) == Reply {
    page: Page { hits, rest: :at_most(scores.to_key(-1.0)) },
    next: "c",
    body_bytes: body.size,
  }
}

test "only a null cursor ends a shard" {
  expect parse_reply(`{"results":[],"next":null}`).page.rest == :exhausted
  expect parse_reply(`{"results":[],"next":""}`).page.rest == :unknown
  expect parse_reply(`{"results":[],"next":"c"}`).page.rest == :unknown
  expect parse_reply(`{"results":[],"next_cursor":"c"}`) fails :dead_end(_, _)
}

test "a page that can't be read is refused" {
  body = each(
    "",
    `{"next":null}`,
    `{"results":null,"next":null}`,
    `{"results":[{"doc":1,"site":"a"}],"next":null}`,
    `{"results":[{"doc":1,"site":"","score":1}],"next":null}`,
    `{"results":[{"doc":1,"site":".","score":1}],"next":null}`,
    `{"results":[{"doc":1.5,"site":"a","score":1}],"next":null}`,
    `{"results":[{"doc":1,"site":"a","score":1e999}],"next":null}`,
    `{"results":[],"next":"c","bound":1e999}`,
  )
  expect parse_reply(body) fails :permanent(_)
}

// A response that has no length, and ends where its connection does.
fn until_close(body: [u8]) -> web.SendResult {
  :response(web.Response { status: 200, body, maybe_truncated: true })
}

test "a page that breaks off is worth another try, wherever it does" {
  body =
    `{"next":null,"results":[{"doc":-17,"site":"é.example","score":-2.5e1}],"bound":null}`.bytes
  expect fetch_from(until_close(body)).page.hits.size == 1
  for end in 0..body.size {
    expect fetch_from(until_close(body[..end])) fails :temporary(_, _)
    expect parse_reply(body[..end]) fails :permanent(_)
  }

  expect fetch_from(until_close(`{"results":7,"next":null}`)) fails :permanent(_)
}

test "a page may have 16 MiB, and 4 KiB more for each result that was asked for" {
  last_page = `{"results":[],"next":null}`
  largest = last_page + " ".repeat((16 << 20) + 10 * 4096 - last_page.size)
  expect fetch_from(web.reply(200, largest)).next is none
  expect fetch_from(web.reply(200, largest + " ")) fails Fault.permanent("bad page: it's too large")
}

expect max_page_bytes(Int.max_value()) == Int.max_value()

test "a cursor that doesn't advance is refused" {
  expect fetch_from(web.reply(200, `{"results":[],"next":"c"}`), ["c"]) fails Fault.dead_end(
    "bad page: its cursor doesn't advance",
    [],
  )
}

test "an overloaded shard is worth another try, and one that refuses isn't" {
  expect fetch_from(web.reply(each(429, 500, 503))) fails :temporary(_, _)
  expect fetch_from(web.reply(404)) fails Fault.permanent("status 404")
}

test "a Retry-After counts even if the refusal's body is too large to read" {
  body = " ".repeat(max_page_bytes(10) + 1)
  status = each(u16(429), 503)
  expect fetch_from(web.reply(status, body, [("retry-after", "10")])) fails Fault.temporary(
    "status {status}",
    10s,
  )
}

test "a page is read with any 2xx status, but one that has no body isn't a shard's end" {
  for status in 200..300 {
    reply = web.reply(u16(status), `{"results":[],"next":"c"}`)
    if status == 204 {
      expect fetch_from(reply) fails Fault.permanent("bad page: must be JSON, but is empty")
    } else {
      expect fetch_from(reply).next == "c"
    }
  }
}

test "no status outside 2xx passes for a shard's last page, and just the passing ones are retried" {
  for status in 300..600 {
    reply = web.reply(u16(status), `{"results":[],"next":null}`)
    if status is 408 | 425 | 429 | 499..=599 {
      expect fetch_from(reply) fails Fault.temporary("status {status}", 0s)
    } else {
      expect fetch_from(reply) fails Fault.permanent("status {status}")
    }
  }
}

test "the query and the cursor are escaped" {
  var http = web.FakeHttp { replies: [web.reply(200, `{"results":[],"next":null}`)] }
  with Http = edit http {
    _ = Shard.new("a", "https://a.example/v1").fetch("r&d c++", 5, bookmark_after(["x=1#"]))
  }

  expect http.sent[0].url == "https://a.example/v1/search?q=r%26d%20c%2B%2B&limit=5&cursor=x%3D1%23"
}

test "just a 400, 404 or 410 makes a cursor expire, and just a kept one" {
  for status in 300..600 {
    var bookmark = Bookmark.start()
    for is_kept in [true, false] {
      bookmark.move_to("c", is_kept)
      with Http = web.FakeHttp { replies: [web.reply(u16(status))] } {
        _ = Shard.new("a", "https://a.example").fetch("q", 10, bookmark) catch fault {
          expect (fault is :expired(_)) == (is_kept and [400, 404, 410].has(status))
          continue
        }

        panic("expected a fault")
      }
    }
  }
}
