# Notes

## Open questions about the spec
- **How are shards reached?** The spec doesn't say. They're taken to be HTTP services that answer
  with JSON pages and a cursor.
- **Does "each deadline" mean one for each search, or several?** Both work. A batch has a list of one
  or more deadlines, which are counted from the start of each search.
- **Does a shard order its own equal scores by document number?** The spec promises only falling
  scores, so that isn't assumed. A score that equals a shard's bound is therefore not yet certain.
- **What if two copies of a document disagree?** The best copy that fits the list is shown. So if the
  best copy's website is full, a copy on another website may take a place, with its own score.
- **How large may a page be?** The spec gives no limit, but without one a shard that sends without end
  would use up the memory, and break rule 5 for the whole batch. I chose 16 MiB, plus 4 KiB for each
  result that's asked for. A larger page counts as one that can't be read.
- **How much may one search read?** There's no limit but its last deadline, and it keeps all that it
  reads. A broken shard that sent huge pages of tied scores, with ever new cursors, took 1.5 GB in
  10 s, so it could break rule 5 for the batch. A limit would also cut off honest, deep searches.
- **Should a shard be believed after a page that can't be read?** Its last bound is, so a ranking can
  still settle, with no trace of the error. If that page also broke the bound, nobody finds out. The
  alternative is to mark nothing certain after any such page.
- **Should a request that stalls be sent again?** It isn't, since a slow shard looks the same. So one
  stalled connection leaves its search unsettled. The alternative is a timeout in the plan.

## Rules that must always hold
1. A position that's marked certain is the one I'd get by reading every shard to its end.
2. The same results give the same ranking, however they arrive. Higher scores come first, and equal
   scores go by document number.
3. No document is listed twice, no website has more than its share, and no result is left out that
   deserved a place.
4. A shard whose remaining results can't reach the list is asked for nothing more.
5. Every search gets its ranking at every deadline, however slow or broken a shard is.
6. A shard that fails is never taken for one that has no more results.

## Other rules that a user would notice
- A lost connection, a 408, 425, 429, 499 or 5xx is tried again while the page still matters, after a
  pause or a longer Retry-After. The pause doubles from 50 ms to 2 s, less up to half at random, and
  starts again after a good page. Only the last deadline times a request out.
- A shard can turn that off for a 5xx, with the header `x-should-retry: false`.
- A line can be late while pages that have arrived are decoded, a few are merged, and other lines are
  written. That's some tenths of a second with pages of 10,000 results, or a list of 50,000.
- If a response has no length and its JSON is broken, it's taken for a lost connection.
- Any other status outside 2xx, a page that can't be read, or a cursor that the shard has given before
  ends its part in that search. Its last bound still counts, so the positions above it stay certain.
- A shard that breaks its order or its bound is dropped from that search with that page, and its
  bounds are no longer believed. Later lines then mark nothing certain, even if earlier ones did.
  That holds too if the page repeats a cursor or has no `next`.
- A request is abandoned as soon as its shard can't reach the list.
- If a better copy of a listed document turns up on another website, the list can get shorter or
  weaker. A shard that was left alone is then asked again, if it can now reach the list.
- Copies of a document with the same score go by website name.
- Website names are compared and written in lower case (ASCII), without a final dot. Subdomains,
  including www, count as websites of their own.
- Scores are compared exactly, as 64-bit floats.
- Blank lines in the queries are skipped, and ASCII spaces around a query are dropped. A repeated
  query is run again.
