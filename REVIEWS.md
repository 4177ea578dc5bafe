# Reviews

## 2027-01-07, at 6d5e411
Two bugs, both of speed. With shards that keep their promises, I saw no wrong position marked certain,
and no panic.

### Bugs
**1. Tied scores and mirrored documents turn a second's work into minutes, for a top 10.**
- Input: one query and one shard, with the plan's defaults and `"deadlines_ms": [600000]`. The shard has
  documents N down to 1, in that order, as a filter that lists the newest first would. All score 1.
  Document d is on `site{d % 3}.example`. If d is a multiple of 5, a copy on `www.site{d % 3}.example`
  follows it. Pages have 20 results and no `bound`, and are answered at once.
- Right answer: a settled ranking in a few seconds. NOTES.md allows both unordered ties and copies on
  other websites, and the input is well under the read limit. The same results in rising order of
  document take that long, and so does this order without the copies.
- What it did: the time, nearly all of it the program's CPU, grows at least with the square of N.

  | N | As above | In rising order | Without the copies |
  |-|-|-|-|
  | 100,000 | 18 s | | |
  | 200,000 | 97 s | 0.9 s | 0.7 s |
  | 500,000 | unsettled at 600 s, exit code 1 | 2.2 s | 1.8 s |

  With `--progress`, the next run pays it all again. After the 600 s run, one with a deadline of 1000 ms
  took 584 s on its 36 MB file, made 21 requests, and was still unsettled.

**2. Boosts for thousands of websites turn seconds into two minutes, for a long list.** The last ticket's
closing note told of 6.6 s for a smaller case, but README.md and NOTES.md give no such limit.
- Input: one query, and 100 shards of 10,000 different documents each. Scores are drawn evenly from 0 to
  100, and websites from `site0.example` to `site19999.example`. The plan has `top` 16000, `per_site` 1,
  a deadline of 400000 ms, and a boost of 50 for each of the first 10,000 websites.
- Right answer: a settled ranking in a few seconds. Without boosts it takes 0.9 s. Reading all 50,000
  pages, which one boost of 1000 for an absent website forces, takes 8 s, with 2.5 s of CPU.
- What it did: the right ranking after 118 s, all of it CPU, for 12,445 pages.

### Gaps for the owner to decide
I saw each of these. None is counted as a bug.
1. **Repeating a run can hide a shard that was caught breaking its order.** `top` is 1, with `--progress`.
   Shard `a` sends document 1 (score 5), and then document 2 (9). Shard `b` later sends document 3 (7).
   The first run drops `a`, warns and exits with 1. The second asks `a` for just its first page, marks
   document 3 as certain and exits with 0, with no warning. Reading to the end would give document 2.
   README.md says that pages which aren't asked for aren't checked. Should the file remember the break?
2. **A progress file that's replaced or emptied during a run isn't noticed.** After `cp FILE x; mv x FILE`,
   the run exited with 0 and no warning, but FILE had 5 of its 21 pages, and the next run asked for the
   other 16 again. After `: > FILE` it also exited with 0, and the next run refused FILE as not a
   progress file. No ranking was wrong. Should that be a warning and exit code 3?
3. **A boost for a website that has no results, such as a misspelled one, can stop a search settling.**
   With 60,000 scores from 10 down to 4 and `top` 1, `{"wiki.example": 10}` took 3,000 requests in place
   of 1. At 10 ms a page, nothing was certain after 2 s. README.md warns of it, but the output doesn't
   say that a boost is the reason.
4. **With `2>&1` into a pipe, a warning can break a ranking's JSON,** as NOTES.md says. It happened to 1 of
   300 lines that had 2,000 results each. It didn't with short lines into a file.

Two more behave as the owner has already decided. A page that can't be decoded leaves its shard's bound
believed, with a warning. Contents that change under one `index_version` give the old ranking as certain.

### What else I tried, on the built program
- About 14,600 drawn runs against a model of my own, with ties, copies, sums that round together and
  repeated queries. They shared progress files while boosts, limits and shards changed, and had 503s,
  410s, stalls and lost connections. Every certain position and settled line was right.
- Odd text in queries, cursors, URLs and website names, the extremes of each number, malformed pages and
  boosts, 32 statuses, and seven forms of Retry-After.
- Endless headers, chunks and bodies, a page cut at every byte, a TLS handshake that stalls, and an answer
  that took 130 s. Each deadline was met.
- A page at the size limit and a byte over, a kept page of 73 MB, 3,000 shards, 50,000 queries, and 300
  shards with only 256 file descriptors.
- A progress file that's cut short, reached through a link, in use, a pipe, or the plan or queries
  themselves. Also signals, closed and full output, and piping the program into itself.
