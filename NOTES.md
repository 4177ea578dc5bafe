# Notes

## Rules that must always hold
1. A position that's marked certain is the one I'd get by reading every shard to its end, however runs
   are stopped, repeated or given other limits.
2. The same results give the same ranking, however they arrive. Higher scores come first, and equal
   scores go by document number.
3. No document is listed twice, no website has more than its share, and no result is left out that
   deserved a place.
4. A shard whose remaining results can't reach the list is asked for nothing more.
5. Every search gets its ranking at every deadline, however slow or broken a shard is.
6. A shard that fails, times out or reaches the read limit is never taken for one that has no more
   results, and a second try never skips a page.
7. Once a shard has reached the read limit, that search asks it for nothing more.
8. No shard is dropped without my being told. So the program waits for a reader of standard error
   before it exits, however long that takes.
9. A page that's kept is never asked for again, unless it was discarded because its shard broke its
   order or its bound, or the shard is being read again because its kept cursor expired.
10. However a run is killed, the next accepts the progress file, and has the pages behind every line
    that was written, apart from those discarded.
11. A run that's refused asks no shard, and leaves the progress file as it was.
12. Each score that's written is the shard's score plus its website's boost, added once.
13. If there are no boosts, or all are 0, the lines and the requests are those of a plan without them.
14. Once a shard is caught breaking its order or its bound, no later search for that query with that
    progress file marks anything certain while that shard has unread pages. The exception is a break
    that can't be written to the file. Only that run remembers it, and it warns me and exits with 3.
15. Progress files that earlier versions wrote still open. Their discards don't count as breaks.
16. A shard that answers only with errors never costs me a kept page.

## Other rules that a user would notice
- Shards are HTTP services that answer with JSON pages and a cursor.
- A batch has one or more deadlines, which are counted from the start of each search.
- A shard needn't order its own equal scores, so a score that ties with its bound isn't yet certain.
- The best copy of a document that fits the list is shown. So if the best copy's website is full, a
  copy on another website may take a place, with its own score.
- A page may have 16 MiB, plus 4 KiB for each result that's asked for. A larger one can't be read.
- The read limit counts the bodies of the pages that were merged, for each shard in each search. The
  page that reaches it is merged whole. Unless that's its last, the shard is then dropped, even if it
  wouldn't have been asked again, and its last bound still counts.
- A lost connection, a timeout, a 408, 425, 429, 499 or 5xx is tried again while the page still
  matters, after a pause or a longer Retry-After. The pause doubles from 50 ms to 2 s, less up to half
  at random, and starts again after a good page.
- A request times out if its page hasn't wholly arrived `request_timeout_ms` after it was started.
  Without that field, only the last deadline ends the wait. A 4xx or 5xx whose body stalls goes by its
  status and its Retry-After, as one whose body breaks off does.
- A shard can turn that off for a 5xx, with the header `x-should-retry: false`.
- A line can be late while pages that have arrived are decoded, a few are merged, and other lines are
  written. That's some tenths of a second with pages of 10,000 results, or a list of 50,000.
- If a response has no length and its JSON is broken, it's taken for a lost connection. Whole JSON is a
  page. That holds over HTTPS too, with or without TLS's closing message.
- Any other status outside 2xx, a page that can't be read, or a cursor that the shard has given before
  ends its part in that search. Its last bound still counts, so the positions above it stay certain.
  The line on standard error is the warning that such a page may have broken that bound.
- A dropped shard gets one line on standard error for each search, whether or not the ranking settles.
  These lines change neither standard output nor the exit code, even if they can't be written.
- A slow reader of standard error holds up no ranking. If both streams go to one pipe, such a line can
  land inside a ranking that doesn't fit in the pipe.
- A shard that breaks its order or its bound is dropped from that search with that page, and its
  bounds are no longer believed. Later lines then mark nothing certain, even if earlier ones did.
  That holds too if the page repeats a cursor or has no `next`.
- A shard that an earlier search caught has no last bound that counts. If it's dropped for any reason,
  even the read limit, nothing is certain.
- A request is abandoned as soon as its shard can't reach the list.
- If a better copy of a listed document turns up on another website, the list can get shorter or
  weaker. A shard that was left alone is then asked again, if it can now reach the list.
- Copies of a document with the same sum of score and boost go by website name.
- Subdomains, including www, count as websites of their own.
- A result with an empty site that an earlier version kept, for one on ".", is still listed.
- Scores are compared exactly, as 64-bit floats. Two that differ can round to the same sum with a
  boost, and then go by document number.
- A shard's order and its bounds are about its own scores, without boosts.
- An unread result may be on any website, so it's taken to have the largest boost that could get it
  listed. A boost stops counting once its website's share is filled by sums that it couldn't match.
- `"site_boosts": null` is refused, since it isn't an object.
- Blank lines in the queries are skipped, and ASCII spaces around a query are dropped. A repeated
  query is run again.
- With `--progress`, a repeated query that's waiting for its earlier search doesn't count toward
  `concurrent_searches`. It starts as soon as that search has ended.
- A search merges all of its kept pages that the read limit allows, even those that a smaller `top`
  wouldn't have asked for.
- A kept cursor can expire until a new page of its shard has been merged, so also after retries. The
  shard's `error` is then that status, as after any failed request, until its first page is merged.
- If a shard's first page is merged again but can't be written, the file still has its old pages.
- The results of a shard that breaks its order stay in that search's lines. Only the file loses them.
- The progress file keeps the shards' own scores, so boosts may change from one run to the next.
- The progress file needn't survive a power cut, so nothing waits for the disk.
- The progress file needn't shrink, since each version of the index gets a new one. Discarded pages
  are never used again, but their bytes stay.
- The progress file's end is half-written if it has no final newline. Any whole line that was changed,
  moved or removed before another is damage, even the last.
- Once the progress file can't be written, or a kept page can't be read back, that run keeps no more
  pages, and asks the shards for what it lacks. It still tries to record a break. It exits with 3,
  whether or not the rankings settle, and that includes a new file whose first lines can't be written.
