# Reviews

## 2027-01-07, at 6d5e411
Two bugs, both of speed. With shards that keep their promises, I saw no wrong position marked certain,
and no panic.

### Bugs
**1. Tied scores and mirrored documents turn a second's work into minutes, for a top 10.**
- Input: one query and one shard, with the plan's defaults and `"deadlines_ms": [600000]`. The shard has
  documents N down to 1, in that order, as a filter that lists the newest first would. All score 1.
  Document d is on `site{d % 3}.example`. If d is a multiple of 5, a copy on `www.site{d % 3}.example`
  follows it. Pages have 20 results and no `bound`, and are answered at once.
- Right answer: a settled ranking in a few seconds. NOTES.md allows both unordered ties and copies on
  other websites, and the input is well under the read limit. The same results in rising order of
  document take that long, and so does this order without the copies.
- What it did: the time, nearly all of it the program's CPU, grows at least with the square of N.

  | N | As above | In rising order | Without the copies |
  |-|-|-|-|
  | 100,000 | 18 s | | |
  | 200,000 | 97 s | 0.9 s | 0.7 s |
  | 500,000 | unsettled at 600 s, exit code 1 | 2.2 s | 1.8 s |

  With `--progress`, the next run pays it all again. After the 600 s run, one with a deadline of 1000 ms
  took 584 s on its 36 MB file, made 21 requests, and was still unsettled.

**2. Boosts for thousands of websites turn seconds into two minutes, for a long list.** The last ticket's
closing note told of 6.6 s for a smaller case, but README.md and NOTES.md give no such limit.
- Input: one query, and 100 shards of 10,000 different documents each. Scores are drawn evenly from 0 to
  100, and websites from `site0.example` to `site19999.example`. The plan has `top` 16000, `per_site` 1,
  a deadline of 400000 ms, and a boost of 50 for each of the first 10,000 websites.
- Right answer: a settled ranking in a few seconds. Without boosts it takes 0.9 s. Reading all 50,000
  pages, which one boost of 1000 for an absent website forces, takes 8 s, with 2.5 s of CPU.
- What it did: the right ranking after 118 s, all of it CPU, for 12,445 pages.

### Gaps for the owner to decide
I saw each of these. None is counted as a bug.
1. **Repeating a run can hide a shard that was caught breaking its order.** `top` is 1, with `--progress`.
   Shard `a` sends document 1 (score 5), and then document 2 (9). Shard `b` later sends document 3 (7).
   The first run drops `a`, warns and exits with 1. The second asks `a` for just its first page, marks
   document 3 as certain and exits with 0, with no warning. Reading to the end would give document 2.
   README.md says that pages which aren't asked for aren't checked. Should the file remember the break?
2. **A progress file that's replaced or emptied during a run isn't noticed.** After `cp FILE x; mv x FILE`,
   the run exited with 0 and no warning, but FILE had 5 of its 21 pages, and the next run asked for the
   other 16 again. After `: > FILE` it also exited with 0, and the next run refused FILE as not a
   progress file. No ranking was wrong. Should that be a warning and exit code 3?
3. **A boost for a website that has no results, such as a misspelled one, can stop a search settling.**
   With 60,000 scores from 10 down to 4 and `top` 1, `{"wiki.example": 10}` took 3,000 requests in place
   of 1. At 10 ms a page, nothing was certain after 2 s. README.md warns of it, but the output doesn't
   say that a boost is the reason.
4. **With `2>&1` into a pipe, a warning can break a ranking's JSON,** as NOTES.md says. It happened to 1 of
   300 lines that had 2,000 results each. It didn't with short lines into a file.

Two more behave as the owner has already decided. A page that can't be decoded leaves its shard's bound
believed, with a warning. Contents that change under one `index_version` give the old ranking as certain.

### What else I tried, on the built program
- About 14,600 drawn runs against a model of my own, with ties, copies, sums that round together and
  repeated queries. They shared progress files while boosts, limits and shards changed, and had 503s,
  410s, stalls and lost connections. Every certain position and settled line was right.
- Odd text in queries, cursors, URLs and website names, the extremes of each number, malformed pages and
  boosts, 32 statuses, and seven forms of Retry-After.
- Endless headers, chunks and bodies, a page cut at every byte, a TLS handshake that stalls, and an answer
  that took 130 s. Each deadline was met.
- A page at the size limit and a byte over, a kept page of 73 MB, 3,000 shards, 50,000 queries, and 300
  shards with only 256 file descriptors.
- A progress file that's cut short, reached through a link, in use, a pipe, or the plan or queries
  themselves. Also signals, closed and full output, and piping the program into itself.

## 2027-01-07, a second look, at 3bd07be
The code is as it was in the review above, so its bugs and gaps are still open. There are two more bugs,
both of speed. I saw no wrong position marked certain, and no panic.

### Bugs
**3. When many shards' kept cursors expire, going on is far slower than starting afresh, and repeating
the command may never settle.**
- Input: one query and 1,000 shards, with the plan's defaults, `"deadlines_ms": [10000]` and `--progress`.
  Each shard has 2,000 documents of its own, with scores that fall evenly from 100 to 0. They're all on
  four websites, so the list can't fill, and every page is needed. Pages have 20 results and no `bound`.
  In the first run, each shard answers all but its last page. In later runs every page is answered at
  once, but a cursor from an earlier run gets a 410.
- Right answer: the second run settles, in little more than the 4.6 s that a new FILE takes. It needs the
  same 100,000 pages, after one 410 from each shard. README.md says that such a shard is read from its
  first page, and that you can repeat one command until it exits with 0.
- What it did: each of 14 more runs exited with 1 and `certain` 0, after 11 s of CPU and under 1,300
  requests. If the cursors expired only once, it took 7 more runs. With a deadline of 300000 ms, it gave
  the right ranking after 74 s, all of it CPU. If the cursors didn't expire, that took 1.4 s.
- A small FILE shows it too. Take 1,000 shards on many websites, `top` 100000 and `page_size` 100, and
  keep just their first pages (8 MB). With expired cursors it took 109 s, and with a new FILE 4 s.
  With 16 shards, or with 100 and `top` 1000, it cost a few seconds at most.

**4. A very long list takes minutes if the shard with the better results answers a little late.**
- Input: one query and two shards, with `top` N and `"deadlines_ms": [400000]`. Each shard has N documents
  of its own, on websites drawn from a million. Shard `a`'s scores fall evenly from 100 to 50, and `b`'s
  from 50 to 0. There are no ties, copies or boosts. Pages have 20 results and no `bound`, and are
  answered at once, except that `a`'s first takes 3 s.
- Right answer: a settled ranking in a few seconds, as when `b` is the late one. SPEC.md expects slow
  shards, the plan sets no limit on `top`, and the input is well under the read limit.
- What it did: the right ranking, in a time that grows with the square of N, and is nearly all CPU.

  | N | `a` is late | `b` is late |
  |-|-|-|
  | 100,000 | 12 s | 3.1 s |
  | 250,000 | 68 s | 3.2 s |
  | 500,000 | 263 s | 3.4 s |

  With both shards' scores from 100 to 0, and N of 500,000, one late shard made it 136 s.

**More on bug 1: copies are slow without ties too, for a long list.** Take 16 shards of 100,000 results,
with documents drawn from 800,000, on 60,000 websites, and `top` 100000. Half of the shards send their
first page 1 s late. That took 6 s, but 62 s with a tenth of the results on their website's `www.` twin.

### Gaps for the owner to decide
I saw each of these. None is counted as a bug.

5. **A mistyped URL can wipe a shard's kept pages, even a settled search's.** Five queries were settled
   with 55 pages. I raised `top`, and gave the URL a wrong path, so that every request got a 404. That
   was taken for an expired cursor, and the warnings said only `status 404`. With the first plan back,
   all 55 pages were asked for again. The ticket asks for this. Should the pages stay in FILE until the
   shard's first page has been answered?
6. **Over HTTPS, a whole page may never be accepted if it has no length.** A plain handler for Python's
   `http.server` sends no Content-Length, and closes without TLS's closing message. Over HTTP its ranking
   settled at once. Over HTTPS it was asked again until the deadline, and nothing was listed. HTTP's
   standard allows that, but NOTES.md takes only broken JSON for a lost connection, and the `error` says
   to "set Request.allow_close_delimited", which a user can't do. Should it be accepted, or documented?
7. **Case does make a difference outside ASCII.** With `per_site` 1 and `{"bücher.example": -10}`, a result
   on `BÜCHER.example` got no boost, and was listed as `bÜcher.example`, beside one on `bücher.example`.
   NOTES.md says ASCII, but README.md and the ticket say that case makes no difference.
8. **A Retry-After holds only for the search that got it.** A shard that always answered 429, with
   `Retry-After: 60`, was asked 200 times in 5 s by a batch of 200 queries. Should the whole batch wait?

### What else I tried, on the built program
- HTTPS with a trusted and an untrusted certificate, 200 such shards, and 15 kills, each followed at once
  by another run on the same FILE. Also host names, names that don't resolve, and IPv6.
- A stalled reader of each output, through a pipe, a terminal and a socket. Also a full standard error
  while TLS or name lookups fail, a closed one with `--progress`, and appending it to a log.
- Byte order marks and CRLF, misspelled and repeated fields in the plan, odd names for FILE, and the plan
  and the queries from pipes.
- 1xx answers, chunk trailers, large headers, gzip that wasn't asked for, a cursor of 2 MB, and odd
  values in fields that aren't read, such as half of a surrogate pair.
- 1,000 searches at once, short timeouts with large pages, and 200 queries on 16 shards whose cursors had
  all expired. That batch's lines were those of a run without `--progress`.
