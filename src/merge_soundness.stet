// Rule 1, from a search's first page to its last. The proofs in merge.stet suppose that the bounds
// cover the unread results. These show that they always do, and judge that without `Bound.reaches`
// or `Merge.is_within_reach`, so that a slip in those can't hide.
//
// `shards` has all that each shard holds, read or not, with its own scores.
part of merge

spec fn is_under(hit: Hit, bound: Bound) -> Bool {
  match bound {
    :unknown => true
    :at_most(highest) => hit.score <= highest
    :exhausted => false
  }
}

// A shard that broke its order earlier is only relied on to say where it ends.
spec fn is_allowed(hit: Hit, bound: Bound, broke_earlier: Bool) -> Bool {
  if broke_earlier { bound is not :exhausted } else { is_under(hit, bound) }
}

spec fn was_sent(hit: Hit, shard: Int, seen: [Hit], senders: [Size]) -> Bool {
  any i in 0..min(seen.size, senders.size) { seen[i] == hit and senders[i] == shard }
}

// Whether `hit` is some shard's result, with its website's boost added once.
spec fn comes_from(hit: Hit, shards: [List<Hit>], boosts: Frozen<Boosts>) -> Bool {
  any held in shards {
    any own in held {
      hit == Hit { ..own, score: scores.add(own.score, boosts.of(own.site)) }
    }
  }
}

// Nothing was made up, and each result has either been read from its shard or is under its bound.
// Another shard's copy wouldn't do, since that shard may start over.
spec fn accounts_for(merge: Merge, shards: [List<Hit>]) -> Bool {
  merge.bounds.size == shards.size
    and (every hit in merge.seen { comes_from(hit, shards, merge.boosts) })
    and every shard in 0..shards.size {
      every hit in shards[shard] {
        was_sent(merge.boosts.added_to(hit), shard, merge.seen, merge.senders)
          or is_allowed(hit, merge.bounds[shard], merge.broke_earlier[shard])
      }
    }
}

// The page comes from `held`, and whatever the shard has yet to send keeps the page's promises. If
// the shard broke its order earlier, the page may promise anything, so long as it doesn't pass for
// the last.
spec fn is_honest(page: Page, held: [Hit], shard: Size, merge: Merge) -> Bool {
  (every hit in page.hits { held.has(hit) }) and every hit in held {
    was_sent(merge.boosts.added_to(hit), shard, merge.seen, merge.senders)
      or page.hits.has(hit)
      or (merge.broke_earlier[shard] and page.rest is not :exhausted)
      or (is_under(hit, page.rest) and every sent in page.hits { hit.score <= sent.score })
  }
}

fn after_page(take merge: Merge, shard: Size, page: Page) -> Merge {
  merge.add_page(shard, page) catch _ {}
  merge
}

fn after_starting_over(take merge: Merge, shard: Size) -> Merge {
  merge.start_over(shard)
  merge
}

pub proof fn a_new_merge_accounts_for_everything(
  shards: [List<Hit>],
  count: Size,
  limits: Limits,
  boosts: Frozen<Boosts>,
  broken: Set<Size>,
) {
  require count == shards.size
  claim accounts_for(Merge.new(count, limits, boosts, broken), shards)
}

// This holds even for a page that's refused.
pub proof fn each_page_keeps_the_account(
  merge: Merge,
  shards: [List<Hit>],
  shard: Size,
  page: Page,
) {
  require accounts_for(merge, shards), shard < shards.size
  require is_honest(page, shards[shard], shard, merge)
  claim if after_page(merge, shard, page) returns later { accounts_for(later, shards) }
}

pub proof fn starting_over_keeps_the_account(merge: Merge, shards: [List<Hit>], shard: Size) {
  require accounts_for(merge, shards), shard < shards.size
  claim if after_starting_over(merge, shard) returns later { accounts_for(later, shards) }
}

pub proof fn each_score_is_boosted_once(merge: Merge, shards: [List<Hit>]) {
  require accounts_for(merge, shards)
  claim every entry in merge.list { comes_from(entry, shards, merge.boosts) }
}

// `final_list` is what reading every shard to its end would give.
pub proof fn what_is_certain_is_true(
  merge: Merge,
  shards: [List<Hit>],
  everything: [Hit],
  final_list: [Hit],
) {
  require accounts_for(merge, shards)
  require every hit in everything { comes_from(hit, shards, merge.boosts) }
  require every held in shards {
    every hit in held { everything.has(merge.boosts.added_to(hit)) }
  }

  require ranking.is_ranking(final_list, everything, merge.limits)
  claim merge.certain_count() <= final_list.size
  claim final_list[..merge.certain_count()] == merge.list[..merge.certain_count()]
  claim if merge.is_settled() { final_list == merge.list }

  ranking.ranking_is_tidy(merge.list, merge.seen, merge.limits)
  if merge.certain_count() > 0 {
    score = merge.list[merge.certain_count() - 1].score
    prove not merge.is_within_reach(score)
    prove every shard in 0..shards.size {
      every own in shards[shard] {
        if is_allowed(own, merge.bounds[shard], merge.broke_earlier[shard]) {
          merge.stays_below(own, score)
        }
      }
    } by {
      bound_covers_boosts(merge, merge.believed(shard), own, score)
    }
  }

  ranking.lower_scores_keep_prefix(
    merge.list,
    merge.seen,
    final_list,
    everything,
    merge.limits,
    merge.certain_count(),
  )

  if merge.is_settled() and merge.list.size < merge.limits.top {
    // A short list is only settled once everything has been read, so nothing can follow it.
    prove every hit in everything { merge.seen.has(hit) }
    ranking.lower_scores_keep_prefix(
      final_list, everything, merge.list, merge.seen, merge.limits, final_list.size,
    )
  }
}
