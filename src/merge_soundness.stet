// Why what a Merge calls certain is final, and why the shards that it needs are the right ones.
part of merge

// ## At one moment
//
// These go by the bounds that are believed.

// Whether the result's boost can't get it listed with this score.
spec fn Merge.stays_below(self, hit: Hit, score: Int) -> Bool {
  boosted = @boosts.added_to(hit).score
  boosted < score or ranking.shuts_out(@list, hit.site, boosted, @limits)
}

// `could_list` only tries the highest score on the favored websites, and that covers every result.
proof fn bound_covers_boosts(merge: Merge, bound: Bound, hit: Hit, score: Int) {
  claim if bound.reaches(hit.score) and not merge.could_list(bound, score) {
    merge.stays_below(hit, score)
  }

  if bound is :at_most(highest) and hit.score <= highest {
    boost = merge.boosts.of(hit.site)
    scores.adding_keeps_order(hit.score, boost, highest, if boost > 0.0 { boost } else { 0.0 })
  }
}

// A shard that once broke its order leaves everything in doubt until its last page.
pub proof fn broken_shard_is_read_to_its_end(merge: Merge, shard: Size) {
  require shard < merge.bounds.size, merge.broke_earlier[shard]
  require merge.bounds[shard] is not :exhausted
  claim merge.needs(shard) and merge.certain_count() == 0 and not merge.is_settled()
}

// The first `count` positions are final, if no unread result's bound could list it at the last.
proof fn prefix_is_final(
  merge: Merge,
  unread: [Hit],
  everything: [Hit],
  final_list: [Hit],
  count: Int,
) {
  require 0 < count <= merge.list.size
  require every hit in unread {
    any shard in 0..merge.bounds.size {
      merge.believed(shard).reaches(hit.score)
        and not merge.could_list(merge.believed(shard), merge.list[count - 1].score)
    }
  }

  require ranking.is_ranking(final_list, everything, merge.limits)
  require every hit in merge.seen { everything.has(hit) }
  require every hit in everything {
    merge.seen.has(hit) or any sent in unread { hit == merge.boosts.added_to(sent) }
  }

  claim count <= final_list.size and final_list[..count] == merge.list[..count]

  ranking.ranking_is_tidy(merge.list, merge.seen, merge.limits)
  score = merge.list[count - 1].score
  prove every hit in unread {
    every shard in 0..merge.bounds.size {
      if merge.believed(shard).reaches(hit.score)
          and not merge.could_list(merge.believed(shard), score) {
        merge.stays_below(hit, score)
      }
    }
  } by {
    bound_covers_boosts(merge, merge.believed(shard), hit, score)
  }

  ranking.lower_scores_keep_prefix(
    merge.list, merge.seen, final_list, everything, merge.limits, count,
  )
}

// Nothing is lost by leaving a shard alone: results from shards that aren't needed change nothing.
pub proof fn unneeded_shards_change_nothing(merge: Merge, unread: [Hit], final_list: [Hit]) {
  require every hit in unread {
    any shard in 0..merge.bounds.size {
      not merge.needs(shard) and merge.believed(shard).reaches(hit.score)
    }
  }

  require ranking.is_ranking(
    final_list,
    merge.seen + merge.boosts.added_to_all(unread),
    merge.limits,
  )
  claim final_list == merge.list

  everything = merge.seen + merge.boosts.added_to_all(unread)
  ranking.ranking_is_tidy(final_list, everything, merge.limits)
  if merge.list.size < merge.limits.top {
    // A short list needs every shard that has anything left.
    prove unread.is_empty()

    ranking.lower_scores_keep_prefix(
      merge.list, merge.seen, final_list, everything, merge.limits, merge.list.size,
    )
  } else {
    prefix_is_final(merge, unread, everything, final_list, merge.list.size)
  }
}

pub proof fn settled_list_is_all_certain(merge: Merge) {
  require merge.is_settled()
  claim merge.certain_count() == merge.list.size

  ranking.ranking_is_tidy(merge.list, merge.seen, merge.limits)
}

spec fn Merge.is_changed_by(self, hit: Hit) -> Bool {
  not ranking.is_ranking(@list, @seen + [@boosts.added_to(hit)], @limits)
}

// No request is pointless: a shard is needed only if its bound allows a result that would change
// the list. `newcomer` is the best case, with the highest score allowed and a low document number,
// on either a website of its own or one that's favored.
pub proof fn needed_shard_could_matter(merge: Merge, shard: Size, newcomer: Hit) {
  require shard < merge.bounds.size, merge.needs(shard), merge.boosts.of(newcomer.site) == 0.0
  require every entry in merge.list { newcomer.doc < entry.doc and newcomer.site != entry.site }
  require match merge.believed(shard) {
    :unknown => every entry in merge.list { newcomer.score >= entry.score }
    :at_most(highest) => newcomer.score == highest
    :exhausted => true
  }

  claim merge.believed(shard).reaches(newcomer.score)
  claim merge.is_changed_by(newcomer)
    or any site in merge.boosts.favored { merge.is_changed_by(Hit { ..newcomer, site }) }

  if merge.list.size >= merge.limits.top {
    score = merge.list[merge.list.size - 1].score
    prove every site in merge.boosts.favored {
      if merge.could_lift(site, newcomer.score, score) {
        merge.is_changed_by(Hit { ..newcomer, site })
      }
    } by {
      if merge.could_lift(site, newcomer.score, score) {
        list_index.deserving_result_changes_list(
          merge.list,
          merge.seen,
          merge.boosts.added_to(Hit { ..newcomer, site }),
          merge.limits,
        )
      }
    }
  }
}

// Boosts of 0 change no score, and leave what's certain and what's needed to the bounds alone.
pub proof fn zero_boosts_change_nothing(merge: Merge, shard: Size, hit: Hit, score: Int) {
  require shard < merge.bounds.size, every site: Text { merge.boosts.of(site) == 0.0 }
  claim merge.boosts.added_to(hit) == hit
  claim merge.shard_reaches(shard, score) == merge.believed(shard).reaches(score)
}

// ## From a search's first page to its last
//
// These show that the bounds always cover the unread results, and so that what's certain is true.
// They judge that without `Bound.reaches` or `Merge.is_within_reach`, so that a slip in those can't
// hide. `shards` has all that each shard holds, read or not, with its own scores.

spec fn is_under(hit: Hit, bound: Bound) -> Bool {
  match bound {
    :unknown => true
    :at_most(highest) => hit.score <= highest
    :exhausted => false
  }
}

// A shard that broke its order earlier is only relied on to say where it ends.
spec fn is_allowed(hit: Hit, bound: Bound, broke_earlier: Bool) -> Bool {
  if broke_earlier { bound is not :exhausted } else { is_under(hit, bound) }
}

spec fn was_sent(hit: Hit, shard: Int, seen: [Hit], senders: [Size]) -> Bool {
  any i in 0..min(seen.size, senders.size) { seen[i] == hit and senders[i] == shard }
}

// Whether `hit` is some shard's result, with its website's boost added once.
spec fn comes_from(hit: Hit, shards: [List<Hit>], boosts: Frozen<Boosts>) -> Bool {
  any held in shards {
    any own in held {
      hit == Hit { ..own, score: scores.add(own.score, boosts.of(own.site)) }
    }
  }
}

// Nothing was made up, and each result has either been read from its shard or is under its bound.
// Another shard's copy wouldn't do, since that shard may start over.
spec fn accounts_for(merge: Merge, shards: [List<Hit>]) -> Bool {
  merge.bounds.size == shards.size
    and (every hit in merge.seen { comes_from(hit, shards, merge.boosts) })
    and every shard in 0..shards.size {
      every hit in shards[shard] {
        was_sent(merge.boosts.added_to(hit), shard, merge.seen, merge.senders)
          or is_allowed(hit, merge.bounds[shard], merge.broke_earlier[shard])
      }
    }
}

// The page comes from `held`, and whatever the shard has yet to send keeps the page's promises. If
// the shard broke its order earlier, the page may promise anything, so long as it doesn't pass for
// the last.
spec fn is_honest(page: Page, held: [Hit], shard: Size, merge: Merge) -> Bool {
  (every hit in page.hits { held.has(hit) }) and every hit in held {
    was_sent(merge.boosts.added_to(hit), shard, merge.seen, merge.senders)
      or page.hits.has(hit)
      or (merge.broke_earlier[shard] and page.rest is not :exhausted)
      or (is_under(hit, page.rest) and every sent in page.hits { hit.score <= sent.score })
  }
}

fn after_page(take merge: Merge, shard: Size, page: Page) -> Merge {
  merge.add_page(shard, page) catch _ {}
  merge
}

fn after_starting_over(take merge: Merge, shard: Size) -> Merge {
  merge.start_over(shard)
  merge
}

pub proof fn a_new_merge_accounts_for_everything(
  shards: [List<Hit>],
  count: Size,
  limits: Limits,
  boosts: Frozen<Boosts>,
  broken: Set<Size>,
) {
  require count == shards.size
  claim accounts_for(Merge.new(count, limits, boosts, broken), shards)
}

// This holds even for a page that's refused.
pub proof fn each_page_keeps_the_account(
  merge: Merge,
  shards: [List<Hit>],
  shard: Size,
  page: Page,
) {
  require accounts_for(merge, shards), shard < shards.size
  require is_honest(page, shards[shard], shard, merge)
  claim if after_page(merge, shard, page) returns later { accounts_for(later, shards) }
}

pub proof fn starting_over_keeps_the_account(merge: Merge, shards: [List<Hit>], shard: Size) {
  require accounts_for(merge, shards), shard < shards.size
  claim if after_starting_over(merge, shard) returns later { accounts_for(later, shards) }
}

pub proof fn each_score_is_boosted_once(merge: Merge, shards: [List<Hit>]) {
  require accounts_for(merge, shards)
  claim every entry in merge.list { comes_from(entry, shards, merge.boosts) }
}

// `final_list` is what reading every shard to its end would give.
pub proof fn what_is_certain_is_true(
  merge: Merge,
  shards: [List<Hit>],
  everything: [Hit],
  final_list: [Hit],
) {
  require accounts_for(merge, shards)
  require every hit in everything { comes_from(hit, shards, merge.boosts) }
  require every held in shards {
    every hit in held { everything.has(merge.boosts.added_to(hit)) }
  }

  require ranking.is_ranking(final_list, everything, merge.limits)
  claim merge.certain_count() <= final_list.size
  claim final_list[..merge.certain_count()] == merge.list[..merge.certain_count()]
  claim if merge.is_settled() { final_list == merge.list }

  ranking.ranking_is_tidy(merge.list, merge.seen, merge.limits)
  if merge.certain_count() > 0 {
    score = merge.list[merge.certain_count() - 1].score
    prove not merge.is_within_reach(score)
    prove every shard in 0..shards.size {
      every own in shards[shard] {
        if is_allowed(own, merge.bounds[shard], merge.broke_earlier[shard]) {
          merge.stays_below(own, score)
        }
      }
    } by {
      bound_covers_boosts(merge, merge.believed(shard), own, score)
    }
  }

  ranking.lower_scores_keep_prefix(
    merge.list,
    merge.seen,
    final_list,
    everything,
    merge.limits,
    merge.certain_count(),
  )

  if merge.is_settled() and merge.list.size < merge.limits.top {
    // A short list is only settled once everything has been read, so nothing can follow it.
    prove every hit in everything { merge.seen.has(hit) }
    ranking.lower_scores_keep_prefix(
      final_list, everything, merge.list, merge.seen, merge.limits, final_list.size,
    )
  }
}
