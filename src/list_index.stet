// Keeps a ranking up to date as results arrive, without ranking all of them again.
import ./ranking { Hit, Limits, outranks }

part list_index_soundness

// `by_doc` and `by_site` have the list's entries, and each website's are in the list's order.
// `homes` has every document that was seen, listed or not, with its website, or none if it has
// several.
pub type ListIndex { by_doc: Map<Int, Hit>, by_site: Map<Text, List<Hit>>, homes: Map<Int, Text?> }

pub fn ListIndex.new() -> ListIndex {
  claim result.describes([]) and result.knows_homes([])

  ListIndex { by_doc: Map(), by_site: Map(), homes: Map() }
}

// Adds `hits` to `seen`, and makes `list` their ranking.
pub fn ListIndex.update(
  edit self,
  edit list: List<Hit>,
  edit seen: List<Hit>,
  hits: [Hit],
  limits: Limits,
) {
  proved require ranking.is_ranking(list, seen, limits), @describes(list), @knows_homes(seen)
  claim seen == old seen + hits
  claim ranking.is_ranking(list, seen, limits) and @describes(list) and @knows_homes(seen)

  proof ranking_keeps_out(list, seen, limits)
  newcomers = hits.count(hit => @deserves_place(list, hit, limits))
  var is_up_to_date = is_quicker_to_insert(newcomers, list.size, seen.size + hits.size)
  for at, hit in hits {
    invariant seen == old seen + hits[..at] and @knows_homes(seen)
    invariant if is_up_to_date { @describes(list) and is_complete(list, seen, limits) }

    if is_up_to_date and @deserves_place(list, hit, limits) {
      is_up_to_date = @place(edit list, hit, limits, seen)
    }

    @note_home(hit)
    seen.push(hit)
  }

  if is_up_to_date {
    proof complete_list_is_ranking(list, seen, limits)
    return
  }

  @rank_again(edit list, seen, limits)
}

// Makes `list` the ranking of `seen`, which has lost results. Sorting all of a deep search would
// hold up other searches' deadlines, so this only sorts the results that beat a ranking of those
// before them. That's enough unless a document has copies on two websites, which the last check
// notices.
pub fn ListIndex.rank_remaining(edit self, edit list: List<Hit>, seen: [Hit], limits: Limits) {
  claim ranking.is_ranking(list, seen, limits) and @describes(list)
  claim if (old self).knows_homes(seen) { @knows_homes(seen) }

  var contenders = List<Hit>(), ranked_count = 0
  @rank_again(edit list, contenders, limits)
  for hit in seen {
    invariant every contender in contenders { seen.has(contender) }

    if not @deserves_place(list, hit, limits) { continue }
    contenders.push(hit)
    if contenders.size > 2 * ranked_count {
      ranked_count = contenders.size
      @rank_again(edit list, contenders, limits)
    }
  }

  @rank_again(edit list, contenders, limits)
  if seen.any(hit => @deserves_place(list, hit, limits)) { @rank_again(edit list, seen, limits) }
  proof complete_list_is_ranking(list, seen, limits)
}

fn ListIndex.rank_again(edit self, edit list: List<Hit>, seen: [Hit], limits: Limits) {
  claim ranking.is_ranking(list, seen, limits) and @describes(list)
  claim is_complete(list, seen, limits) and identical(@homes, old @homes)

  list = ranking.rank(seen, limits)
  proof ranking_keeps_out(list, seen, limits)
  @index_again(list)
}

// Each insertion shifts the rest of the list, so a very large page can be quicker to sort with all
// the other results. By measurement, sorting one result takes about as long as 200 shifts.
fn is_quicker_to_insert(newcomers: Int, list_size: Int, result_count: Int) -> Bool {
  i128(newcomers) * (list_size + newcomers) <= i128(result_count) * 200
}

fn ListIndex.note_home(edit self, hit: Hit) {
  claim identical(@by_doc, old @by_doc) and identical(@by_site, old @by_site)

  edit home = @homes.get_or_insert(hit.doc, hit.site)
  if home != hit.site { home = none }
}

fn ListIndex.index_again(edit self, list: [Hit]) {
  proved require is_in_order(list), has_each_doc_once(list)
  claim @describes(list) and identical(@homes, old @homes)

  @by_doc.clear()
  @by_site.clear()
  for at, entry in list {
    invariant @describes(list[..at])

    @by_doc[entry.doc] = entry
    @by_site.get_or_insert(entry.site, []).push(entry)
  }
}

// The entry that a better result from this website would displace, if the website is full.
fn ListIndex.last_of_full_site(self, site: Str, limits: Limits) -> read Hit? {
  entries = try @by_site.get(site)
  if entries.size < limits.per_site { return none }
  entries.last()
}

fn ListIndex.is_full(self, site: Str, limits: Limits) -> Bool {
  @last_of_full_site(site, limits) is not none
}

// Whether the website's share is filled by results that score more than this.
pub fn ListIndex.shuts_out(self, site: Str, score: Int, limits: Limits) -> Bool {
  @last_of_full_site(site, limits) is some(last) and last.score > score
}

fn ListIndex.deserves_place(self, list: [Hit], hit: Hit, limits: Limits) -> Bool {
  proved require @describes(list), is_in_order(list)
  claim result == not keeps_out(list, hit, limits)

  if list.size >= limits.top and not outranks(hit, list[list.size - 1]) { return false }
  if @last_of_full_site(hit.site, limits) is some(last) and not outranks(hit, last) { return false }
  if @by_doc.get(hit.doc) is some(listed) and not outranks(hit, listed) { return false }
  true
}

// Lists `hit`, and drops the entry that it displaces, if any. Returns false if that may not be the
// only change, which takes a document with copies on two websites.
fn ListIndex.place(edit self, edit list: List<Hit>, hit: Hit, limits: Limits, seen: [Hit]) -> Bool {
  proved require @describes(list), @knows_homes(seen), is_complete(list, seen, limits)
  proved require not keeps_out(list, hit, limits)
  claim identical(@homes, old @homes)
  claim if result { @describes(list) and is_complete(list, seen + [hit], limits) }

  var displaced: Hit? = none
  if @by_doc.get(hit.doc) is some(listed) {
    // Moving a document could overfill its new website, or make room in its old one.
    if listed.site != hit.site and (@is_full(hit.site, limits) or @is_full(listed.site, limits)) {
      return false
    }

    displaced = listed
  } else if @last_of_full_site(hit.site, limits) is some(last) {
    // A copy on another website could stand in for it.
    if @homes[last.doc] is none { return false }
    displaced = last
  } else if list.size >= limits.top {
    displaced = list[list.size - 1]
  }

  spec before = list
  prove if displaced is some(entry) { can_give_way(list, entry, hit, seen, limits) }
  if displaced is some(entry) { @remove(edit list, entry) }
  spec between = list
  @insert(edit list, hit)
  if displaced is some(entry) {
    proof swap_keeps_complete(before, between, list, entry, hit, seen, limits)
  } else {
    proof insertion_keeps_complete(before, list, hit, seen, limits)
  }

  true
}

fn ListIndex.insert(edit self, edit list: List<Hit>, hit: Hit) {
  proved require @describes(list), is_in_order(list), every entry in list { entry.doc != hit.doc }
  claim @describes(list) and identical(@homes, old @homes)
  claim is_in_order(list) and has_one_more(list, old list, hit)

  insert_in_order(edit list, hit)
  insert_in_order(edit @by_site.get_or_insert(hit.site, []), hit)
  @by_doc[hit.doc] = hit
}

fn ListIndex.remove(edit self, edit list: List<Hit>, entry: Hit) {
  proved require @describes(list), is_in_order(list), list.has(entry)
  claim @describes(list) and identical(@homes, old @homes)
  claim is_in_order(list) and has_one_more(old list, list, entry)

  remove_in_order(edit list, entry)
  remove_in_order(edit @by_site[entry.site], entry)
  @by_doc.swap_remove(entry.doc)
}

fn insert_in_order(edit list: List<Hit>, hit: Hit) {
  proved require is_in_order(list), not list.has(hit)
  claim is_in_order(list) and has_one_more(list, old list, hit)

  list.insert(list.partition_point(entry => outranks(entry, hit)), hit)
}

fn remove_in_order(edit list: List<Hit>, hit: Hit) {
  proved require is_in_order(list), list.has(hit)
  claim is_in_order(list) and has_one_more(old list, list, hit)

  list.remove(list.partition_point(entry => outranks(entry, hit)))
}
