// Why a list that's changed an entry at a time is the ranking of all that was seen.
part of list_index

spec fn is_in_order(list: [Hit]) -> Bool {
  every j in 0..list.size {
    every i in 0..j { outranks(list[i], list[j]) }
  }
}

spec fn has_each_doc_once(list: [Hit]) -> Bool {
  every a in list {
    every b in list { a.doc != b.doc or a == b }
  }
}

spec fn site_count(list: [Hit], site: Str) -> Int { list.count(entry => entry.site == site) }

spec fn has_one_more(longer: [Hit], shorter: [Hit], hit: Hit) -> Bool {
  longer.size == shorter.size + 1
    and longer.has(hit)
    and not shorter.has(hit)
    and (every entry in shorter { longer.has(entry) })
    and (every entry in longer { entry == hit or shorter.has(entry) })
    and every site: Text {
      site_count(longer, site) == site_count(shorter, site) + if site == hit.site { 1 } else { 0 }
    }
}

// Whether entries that are at least as good as `hit` fill the list, fill its website's share, or
// include its document. So a listed result keeps itself out.
spec fn keeps_out(list: [Hit], hit: Hit, limits: Limits) -> Bool {
  (list.size >= limits.top and every entry in list { not outranks(hit, entry) })
    or (site_count(list, hit.site) >= limits.per_site
      and every entry in list { entry.site != hit.site or not outranks(hit, entry) })
    or any entry in list { entry.doc == hit.doc and not outranks(hit, entry) }
}

// This says the same as `ranking.is_ranking`, but without positions, which an insertion shifts.
spec fn is_complete(list: [Hit], seen: [Hit], limits: Limits) -> Bool {
  is_in_order(list)
    and has_each_doc_once(list)
    and list.size <= limits.top
    and (every site: Text { site_count(list, site) <= limits.per_site })
    and (every entry in list { seen.has(entry) })
    and every hit in seen { keeps_out(list, hit, limits) }
}

spec fn ListIndex.of_site(self, site: Str) -> [Hit] {
  if @by_site.get(site) is some(entries) { entries } else { [] }
}

pub spec fn ListIndex.describes(self, list: [Hit]) -> Bool {
  (every entry in list {
    @by_doc.get(entry.doc) == entry and @of_site(entry.site).has(entry)
  })
    and (every doc: Int {
      if @by_doc.get(doc) is some(entry) { entry.doc == doc and list.has(entry) }
    })
    and every site: Text {
      is_in_order(@of_site(site))
        and @of_site(site).size == site_count(list, site)
        and every entry in @of_site(site) { entry.site == site and list.has(entry) }
    }
}

pub spec fn ListIndex.knows_homes(self, seen: [Hit]) -> Bool {
  every hit in seen {
    @homes.get(hit.doc) is some(home) and (home is none or home == hit.site)
  }
}

proof fn ranking_keeps_out(list: [Hit], seen: [Hit], limits: Limits) {
  require ranking.is_ranking(list, seen, limits)
  claim is_complete(list, seen, limits)

  ranking.ranking_is_tidy(list, seen, limits)
  prove every hit in seen { keeps_out(list, hit, limits) } by {
    at = list.find_where(entry => outranks(hit, entry)) else list.size
    prove not ranking.fits(list[..at], hit, limits)
    prove site_count(list, hit.site)
      == site_count(list[..at], hit.site) + site_count(list[at..], hit.site)
  }
}

proof fn complete_list_is_ranking(list: [Hit], seen: [Hit], limits: Limits) {
  require is_complete(list, seen, limits)
  claim ranking.is_ranking(list, seen, limits)

  prove every i in 0..list.size { ranking.is_next(list[..i], list[i], seen, limits) } by {
    prove every site: Text {
      site_count(list, site) == site_count(list[..i], site) + site_count(list[i..], site)
    }

    prove ranking.fits(list[..i], list[i], limits)
  }
}

proof fn insertion_keeps_complete(
  before: [Hit],
  after: [Hit],
  hit: Hit,
  seen: [Hit],
  limits: Limits,
) {
  require is_complete(before, seen, limits), has_one_more(after, before, hit), is_in_order(after)
  require before.size < limits.top, site_count(before, hit.site) < limits.per_site
  require every entry in before { entry.doc != hit.doc }
  claim is_complete(after, seen + [hit], limits)
}

// Whether `hit` fits in place of `gone`, and whatever `gone` kept out would still be kept out.
spec fn can_give_way(list: [Hit], gone: Hit, hit: Hit, seen: [Hit], limits: Limits) -> Bool {
  has_room = site_count(list, hit.site) < limits.per_site
  is_new_doc = every entry in list { entry.doc != hit.doc }
  list.has(gone)
    and outranks(hit, gone)
    and ((gone.doc == hit.doc and gone.site == hit.site)
      or (gone.doc == hit.doc and has_room and site_count(list, gone.site) < limits.per_site)
      or (is_new_doc
        and gone.site == hit.site
        and not has_room
        and (every entry in list { entry.site != gone.site or not outranks(gone, entry) })
        and every other in seen { other.doc != gone.doc or other.site == gone.site })
      or (is_new_doc
        and has_room
        and list.size >= limits.top
        and every entry in list { not outranks(gone, entry) }))
}

proof fn swap_keeps_complete(
  before: [Hit],
  between: [Hit],
  after: [Hit],
  gone: Hit,
  hit: Hit,
  seen: [Hit],
  limits: Limits,
) {
  require is_complete(before, seen, limits), can_give_way(before, gone, hit, seen, limits)
  require has_one_more(before, between, gone), has_one_more(after, between, hit), is_in_order(after)
  claim is_complete(after, seen + [hit], limits)

  prove every other in seen { keeps_out(after, other, limits) }
}

pub proof fn index_shuts_out_as_list_does(
  index: ListIndex,
  list: [Hit],
  site: Str,
  score: Int,
  limits: Limits,
) {
  require index.describes(list)
  claim index.shuts_out(site, score, limits) == ranking.shuts_out(list, site, score, limits)
}

pub proof fn deserving_result_changes_list(list: [Hit], seen: [Hit], hit: Hit, limits: Limits) {
  require every entry in list { hit.doc < entry.doc }
  require not list.is_empty(), hit.score >= list[list.size - 1].score
  require not ranking.shuts_out(list, hit.site, hit.score, limits)
  claim not ranking.is_ranking(list, seen + [hit], limits)
}
