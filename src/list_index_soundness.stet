// Why a list that's changed an entry at a time is the ranking of all that was seen.
part of list_index

spec fn is_in_order(list: [Hit]) -> Bool {
  every j in 0..list.size {
    every i in 0..j { outranks(list[i], list[j]) }
  }
}

spec fn has_each_doc_once(list: [Hit]) -> Bool {
  every a in list {
    every b in list { a.doc != b.doc or a == b }
  }
}

spec fn site_count(list: [Hit], site: Str) -> Int { list.count(entry => entry.site == site) }

spec fn has_one_more(longer: [Hit], shorter: [Hit], hit: Hit) -> Bool {
  longer.size == shorter.size + 1
    and longer.has(hit)
    and not shorter.has(hit)
    and (every entry in shorter { longer.has(entry) })
    and (every entry in longer { entry == hit or shorter.has(entry) })
    and every site: Text {
      site_count(longer, site) == site_count(shorter, site) + if site == hit.site { 1 } else { 0 }
    }
}

// Whether entries that are at least as good as `hit` fill the list, fill its website's share, or
// include its document. So a listed result keeps itself out.
spec fn keeps_out(list: [Hit], hit: Hit, limits: Limits) -> Bool {
  (list.size >= limits.top and every entry in list { not outranks(hit, entry) })
    or (site_count(list, hit.site) >= limits.per_site
      and every entry in list { entry.site != hit.site or not outranks(hit, entry) })
    or any entry in list { entry.doc == hit.doc and not outranks(hit, entry) }
}

spec fn is_tidy(list: [Hit], limits: Limits) -> Bool {
  is_in_order(list)
    and has_each_doc_once(list)
    and list.size <= limits.top
    and every site: Text { site_count(list, site) <= limits.per_site }
}

// This says the same as `ranking.is_ranking`, but without positions, which an insertion shifts.
spec fn is_complete(list: [Hit], seen: [Hit], limits: Limits) -> Bool {
  is_tidy(list, limits)
    and (every entry in list { seen.has(entry) })
    and every hit in seen { keeps_out(list, hit, limits) }
}

spec fn ListIndex.of_site(self, site: Str) -> [Hit] {
  if @by_site.get(site) is some(entries) { entries } else { [] }
}

pub spec fn ListIndex.describes(self, list: [Hit]) -> Bool {
  (every entry in list {
    @by_doc.get(entry.doc) == entry and @of_site(entry.site).has(entry)
  })
    and (every doc: Int {
      if @by_doc.get(doc) is some(entry) { entry.doc == doc and list.has(entry) }
    })
    and every site: Text {
      is_in_order(@of_site(site))
        and @of_site(site).size == site_count(list, site)
        and every entry in @of_site(site) { entry.site == site and list.has(entry) }
    }
}

// Whether entries that are at least as good as `hit` fill the group's room.
spec fn has_no_room(list: [Hit], group: Group, hit: Hit, limits: Limits) -> Bool {
  match group {
    :doc(doc) => any entry in list { entry.doc == doc and not outranks(hit, entry) }
    :site(site) => site_count(list, site) >= limits.per_site
      and every entry in list { entry.site != site or not outranks(hit, entry) }
  }
}

// Whether each result that waits in the group has no room there, or is no better than one of the
// group's candidates, which will call it up.
spec fn ListIndex.can_wait(self, list: [Hit], group: Group, limits: Limits) -> Bool {
  every hit in @reserves.waiting_in(group) {
    has_no_room(list, group, hit, limits)
      or any other in @reserves.all_candidates() { group.has(other) and not outranks(hit, other) }
  }
}

spec fn ListIndex.holds(self, list: [Hit], hit: Hit) -> Bool { list.has(hit) or @reserves.has(hit) }

// Nothing was made up, nothing that was filed is lost, and nothing waits in vain.
pub spec fn ListIndex.has_reserves(self, list: [Hit], seen: [Hit], limits: Limits) -> Bool {
  @filed <= seen.size
    and (every hit: Hit {
      if @holds(list, hit) { seen.has(hit) }
    })
    and (every i in 0..@filed { @holds(list, seen[i]) })
    and every group: Group { @can_wait(list, group, limits) }
}

// Whether a step has added just these results to what's held, and left none waiting in vain that
// wasn't already.
spec fn ListIndex.takes_in(
  self,
  list: [Hit],
  before: ListIndex,
  list_before: [Hit],
  added: [Hit],
  limits: Limits,
) -> Bool {
  (every hit: Hit {
    @holds(list, hit) == (before.holds(list_before, hit) or added.has(hit))
  })
    and every group: Group {
      if before.can_wait(list_before, group, limits) { @can_wait(list, group, limits) }
    }
}

proof fn ranking_keeps_out(list: [Hit], seen: [Hit], limits: Limits) {
  require ranking.is_ranking(list, seen, limits)
  claim is_complete(list, seen, limits)

  ranking.ranking_is_tidy(list, seen, limits)
  prove every hit in seen { keeps_out(list, hit, limits) } by {
    at = list.find_where(entry => outranks(hit, entry)) else list.size
    prove not ranking.fits(list[..at], hit, limits)
    prove site_count(list, hit.site)
      == site_count(list[..at], hit.site) + site_count(list[at..], hit.site)
  }
}

proof fn complete_list_is_ranking(list: [Hit], seen: [Hit], limits: Limits) {
  require is_complete(list, seen, limits)
  claim ranking.is_ranking(list, seen, limits)

  prove every i in 0..list.size { ranking.is_next(list[..i], list[i], seen, limits) } by {
    prove every site: Text {
      site_count(list, site) == site_count(list[..i], site) + site_count(list[i..], site)
    }

    prove ranking.fits(list[..i], list[i], limits)
  }
}

proof fn insertion_blocks_no_less(before: [Hit], after: [Hit], hit: Hit, limits: Limits) {
  require has_one_more(after, before, hit), site_count(before, hit.site) < limits.per_site
  claim every group: Group {
    every other: Hit {
      if has_no_room(before, group, other, limits) { has_no_room(after, group, other, limits) }
    }
  }
}

proof fn removal_frees_only_worse(before: [Hit], after: [Hit], gone: Hit, limits: Limits) {
  require has_one_more(before, after, gone)
  claim every group: Group {
    every other: Hit {
      if has_no_room(before, group, other, limits) {
        has_no_room(after, group, other, limits) or (group.has(gone) and not outranks(other, gone))
      }
    }
  }
}

// Once no candidate is above the list's end, nothing that waits could be listed either.
proof fn tried_list_is_complete(index: ListIndex, list: [Hit], seen: [Hit], limits: Limits) {
  require is_tidy(list, limits), index.has_reserves(list, seen, limits), index.filed == seen.size
  require every hit in index.reserves.all_candidates() {
    list.size >= limits.top and not outranks(hit, list[list.size - 1])
  }

  claim is_complete(list, seen, limits)
}

pub proof fn index_shuts_out_as_list_does(
  index: ListIndex,
  list: [Hit],
  site: Str,
  score: Int,
  limits: Limits,
) {
  require index.describes(list)
  claim index.shuts_out(site, score, limits) == ranking.shuts_out(list, site, score, limits)
}

pub proof fn deserving_result_changes_list(list: [Hit], seen: [Hit], hit: Hit, limits: Limits) {
  require every entry in list { hit.doc < entry.doc }
  require not list.is_empty(), hit.score >= list[list.size - 1].score
  require not ranking.shuts_out(list, hit.site, hit.score, limits)
  claim not ranking.is_ranking(list, seen + [hit], limits)
}
