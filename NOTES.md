# Notes

## Rules that must always hold
1. A position that's marked certain is the one I'd get by reading every shard to its end, however runs
   are stopped, repeated or given other limits.
2. The same results give the same ranking, however they arrive. Higher scores come first, and equal
   scores go by document number.
3. No document is listed twice, no website has more than its share, and no result is left out that
   deserved a place.
4. A search asks a shard for nothing more once its remaining results can't reach the list, or it has
   reached the read limit.
5. Every search gets its ranking at every deadline, however slow or broken a shard is.
6. A shard that fails, times out or reaches the read limit is never taken for one that has no more
   results, and a second try never skips a page.
7. No shard is dropped without my being told. So the program waits for a reader of standard error
   before it exits, however long that takes.
8. Each score that's written is the shard's score plus its website's boost, added once. Boosts of 0
   change no line and no request.
9. A page that's kept is never asked for again, unless its shard broke its order or its bound, or is
   starting over. A shard that answers only with errors never costs me a kept page.
10. However a run is killed, the next accepts the progress file, and has the pages behind every line
    that was written, apart from those discarded.
11. A run that's refused asks no shard, and leaves the progress file as it was.
12. Once a shard is caught breaking its order or its bound, no later search for that query with that
    progress file marks anything certain while that shard has unread pages. The exception is a break
    that can't be written to the file. Only that run remembers it, and it warns me and exits with 3.
13. Progress files that earlier versions wrote still open. Their discards don't count as breaks, and a
    result that they kept with an empty site is still listed.

## Other rules that a user would notice

### Queries and rankings
- Blank lines in the queries are skipped, and ASCII spaces around a query are removed. A repeated query
  is run again.
- Scores are added and compared exactly, as 64-bit floats. Two that differ can round to the same sum with
  a boost, and then go by document number. Copies of a document with the same sum go by website name.
- The best copy of a document that fits the list is shown. So if the best copy's website is full, a
  copy on another website may take a place, with its own score.
- A shard needn't order its own equal scores, so a score that ties with its bound isn't yet certain.
- A website's name is compared and written without a final dot, and with each character in its simple
  Unicode lower case. Nothing else is unified, so ß and ss differ, as do a name and its xn-- spelling, or
  a name with www and without. A result on an empty name, or just a dot, makes its page a bad one.

### Boosts
- `site_boosts` has to be an object, which may be empty but not null. No name may be empty or just a dot,
  and no two may be the same website. It may name one that no shard has.
- The shards aren't told of boosts, and their order and their bounds are about their own scores.
- An unread result is taken to have the largest boost that could get it listed. A boost stops counting
  once its website's share is filled by sums that it couldn't match.

### Requests
- A request is abandoned as soon as its shard can't reach the list. If a better copy of a listed document
  turns up on another website, the list can get shorter or weaker. A shard that was left alone is then
  asked again, if it can now reach the list.
- A lost connection, a timeout, a 408, 425, 429, 499 or 5xx is tried again while the page still
  matters, after a pause or a longer Retry-After. The pause doubles from 50 ms to 2 s, less up to half
  at random, and starts again after a good page. A shard can turn that off for a 5xx, with the header
  `x-should-retry: false`.
- A request that times out has the error `timed out`. A 4xx or 5xx whose body stalls or breaks off goes by
  its status and its Retry-After.
- If a response has no length and its JSON is broken, it's taken for a lost connection. Whole JSON is a
  page. That holds over HTTPS too, with or without TLS's closing message.

### Dropped shards
- Any other status outside 2xx, a page that can't be read, or a cursor that the shard has given before
  drops it. Its last bound still counts, so the positions above it stay certain. The line on standard
  error is the warning that such a page may have broken that bound.
- The read limit counts the bodies of the pages that were merged. The page that reaches it is merged
  whole. Unless that's its last, the shard is then dropped with the error `read limit reached`, even if it
  wouldn't have been asked again, and its last bound still counts.
- A break counts even if its page repeats a cursor or has no `next`. That page isn't merged, but the
  shard's earlier results stay in that search's lines.
- A shard that an earlier search caught in a break has no bound that counts. If it's dropped for any
  reason, nothing is certain. Its new pages are kept as usual, and another break drops it again.
- A warning is written whether or not the ranking settles. It changes neither standard output nor the exit
  code, even if it can't be written, and a slow reader of standard error holds up no ranking.

### The progress file
- A missing or empty file is a new one. A file is refused if it can't be opened, is in use by another run,
  isn't a progress file, or is damaged. An end with no final newline is half-written, and is ignored. Any
  whole line that was changed, moved or removed before another is damage, even the last.
- Pages belong to a query's text and a shard's name, whatever its URL. Those that a run doesn't use stay
  in the file. Only running searches' pages are held in memory.
- A search merges its kept pages, even those that a smaller `top` wouldn't have asked for, and then its
  clock starts. They count toward the read limit, so a lower one uses them up to the page that reaches it.
- Each shard that's needed is asked from its kept cursor, even if the last run dropped it. A break
  discards the shard's pages for that query, and is remembered for good.
- A repeated query starts as soon as its earlier search has ended, and doesn't count toward
  `concurrent_searches` while it waits.
- A kept cursor can expire until a new page of its shard has been merged, so also after retries. Any later
  400, 404 or 410 drops the shard as usual.
- A shard that starts over loses its results, its bound and its total for the read limit, with no warning,
  so later lines may mark less as certain. Its `error` is that status until its first page is merged. The
  file holds on to the old pages and cursor until that page has been written, or is a break.
- Once the file can't be written, or a kept page can't be read back, that's said once on standard error.
  The run keeps no more pages, but still tries to record a break, and asks the shards for what it lacks.
  It exits with 3 whether or not the rankings settle, even if a new file's first lines were what failed.
