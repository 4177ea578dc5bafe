// Keeps a ranking up to date as results arrive, without ranking all of them again. There are three
// ways to reach the ranking:
// - `catch_up` changes the list an entry at a time. `update` uses it for a page that changes the
//   list.
// - `rank_again` sorts the results. `update` uses it instead if the page has so many newcomers that
//   sorting is quicker, or if `catch_up` stops partway through a long chain of changes.
// - `rank_remaining` is for when a shard starts over. Results have then been taken away, which the
//   reserves can't follow, so it calls `rank_again` on as few of the others as it can.
import ./ranking { Hit, Limits, outranks }
import ./reserves { Group, Reserves }

part list_index_soundness

// `by_doc` and `by_site` have the list's entries, and each website's are in the list's order.
// `reserves` has the unlisted ones among the first `filed` results that were seen. The later ones
// are only filed when the list next has to change.
pub type ListIndex {
  by_doc: Map<Int, Hit>,
  by_site: Map<Text, List<Hit>>,
  reserves: Reserves,
  filed: Size,
}

pub fn ListIndex.new() -> ListIndex {
  claim result.describes([]) and every limits: Limits { result.has_reserves([], [], limits) }

  ListIndex { by_doc: Map(), by_site: Map(), reserves: Reserves.new(), filed: 0 }
}

// Adds `hits` to `seen`, and makes `list` their ranking.
pub fn ListIndex.update(
  edit self,
  edit list: List<Hit>,
  edit seen: List<Hit>,
  hits: [Hit],
  limits: Limits,
) {
  proved require ranking.is_ranking(list, seen, limits), @describes(list)
  proved require @has_reserves(list, seen, limits)
  claim seen == old seen + hits
  claim ranking.is_ranking(list, seen, limits)
  claim @describes(list) and @has_reserves(list, seen, limits)

  proof ranking_keeps_out(list, seen, limits)
  newcomers = hits.count(hit => @deserves_place(list, hit, limits))
  seen.extend(hits)
  is_up_to_date = newcomers == 0
    or (costs_less_than_sorting(newcomers, list.size, seen.size)
      and @catch_up(edit list, seen, limits))

  if is_up_to_date {
    proof complete_list_is_ranking(list, seen, limits)
    return
  }

  @rank_again(edit list, seen, limits)
}

// Tries the candidates, best first, until none is above the list's end. A result that's displaced
// becomes a candidate, and each that's tried calls up the next of its document and of its website.
// So copies can set off a chain of changes. Returns false if that gets slower than sorting.
fn ListIndex.catch_up(edit self, edit list: List<Hit>, seen: [Hit], limits: Limits) -> Bool {
  proved require @describes(list), is_tidy(list, limits), @has_reserves(list, seen, limits)
  claim if result {
    @describes(list) and is_complete(list, seen, limits) and @has_reserves(list, seen, limits)
  }

  while @filed < seen.size {
    @set_aside(list, seen[@filed], limits)
    @filed += 1
  }

  size_before = list.size
  var placed = 0
  while @reserves.best_candidate() is some(best) and not is_past_end(list, best, limits) {
    // The list may not be the ranking yet, but whatever it lacks is a candidate, or will be called
    // up.
    invariant @describes(list) and is_tidy(list, limits) and @has_reserves(list, seen, limits)

    // There's no telling how long the chain is, so it goes on until it has cost as much as a sort.
    if not costs_less_than_sorting(placed, size_before, seen.size) { return false }
    if @try_best_candidate(edit list, limits) { placed += 1 }
  }

  proof tried_list_is_complete(self, list, seen, limits)
  true
}

// Returns whether it was listed.
fn ListIndex.try_best_candidate(edit self, edit list: List<Hit>, limits: Limits) -> Bool {
  proved require @describes(list), is_tidy(list, limits)
  proved require every group: Group { @can_wait(list, group, limits) }
  claim @describes(list) and is_tidy(list, limits) and @filed == old @filed
  claim every group: Group { @can_wait(list, group, limits) }
  claim every other: Hit { @holds(list, other) == (old self).holds(old list, other) }

  hit = @reserves.take_best_candidate()
  is_listed = @deserves_place(list, hit, limits)
  if is_listed { @place(edit list, hit, limits) } else { @set_aside(list, hit, limits) }
  @call_up(list, :doc(hit.doc), limits)
  @call_up(list, :site(hit.site), limits)
  is_listed
}

// Has a result wait for whichever group keeps it out, or else makes it a candidate.
fn ListIndex.set_aside(edit self, list: [Hit], hit: Hit, limits: Limits) {
  proved require @describes(list), is_tidy(list, limits)
  claim identical(self, ListIndex { ..old self, reserves: @reserves })
  claim @takes_in(list, old self, list, [hit], limits)

  if is_past_end(list, hit, limits) { return @reserves.add_candidate(hit) }
  if @by_doc.get(hit.doc) == hit { return }

  if @blocks(list, :site(hit.site), hit, limits) {
    @reserves.add_waiting(:site(hit.site), hit)
  } else if @blocks(list, :doc(hit.doc), hit, limits) {
    @reserves.add_waiting(:doc(hit.doc), hit)
  } else {
    @reserves.add_candidate(hit)
  }
}

// If the group has room for its best waiting result, that becomes a candidate. The others can go on
// waiting until it has been tried, so a large website's results aren't moved back and forth.
fn ListIndex.call_up(edit self, list: [Hit], group: Group, limits: Limits) {
  proved require @describes(list), is_tidy(list, limits)
  claim identical(self, ListIndex { ..old self, reserves: @reserves })
  claim @takes_in(list, old self, list, [], limits) and @can_wait(list, group, limits)

  best = @reserves.best_waiting(group) else return
  if @blocks(list, group, best, limits) { return }

  hit = @reserves.take_best_waiting(group)
  @reserves.add_candidate(hit)
}

// Makes `list` the ranking of `seen`, which has lost results. Sorting all of a deep search would
// hold up other searches' deadlines, so this only sorts the results that beat a ranking of those
// before them. That's enough unless a document has copies on two websites, which the last check
// notices.
pub fn ListIndex.rank_remaining(edit self, edit list: List<Hit>, seen: [Hit], limits: Limits) {
  claim ranking.is_ranking(list, seen, limits) and @describes(list)
  claim @has_reserves(list, seen, limits)

  var contenders = List<Hit>(), ranked_count = 0
  @rank_again(edit list, contenders, limits)
  for hit in seen {
    invariant every contender in contenders { seen.has(contender) }

    if not @deserves_place(list, hit, limits) { continue }
    contenders.push(hit)
    if contenders.size > 2 * ranked_count {
      ranked_count = contenders.size
      @rank_again(edit list, contenders, limits)
    }
  }

  @rank_again(edit list, contenders, limits)
  if seen.any(hit => @deserves_place(list, hit, limits)) { @rank_again(edit list, seen, limits) }
  proof complete_list_is_ranking(list, seen, limits)
}

fn ListIndex.rank_again(edit self, edit list: List<Hit>, seen: [Hit], limits: Limits) {
  claim ranking.is_ranking(list, seen, limits) and @describes(list)
  claim is_complete(list, seen, limits) and @filed == 0 and @has_reserves(list, seen, limits)

  list = ranking.rank(seen, limits)
  proof ranking_keeps_out(list, seen, limits)
  @index_again(list)
  (@reserves, @filed) = (Reserves.new(), 0)
}

// Whether this many insertions, planned or already made, cost less than sorting all the results.
// Each shifts the rest of the list. By measurement, sorting one result takes about as long as 200
// shifts.
fn costs_less_than_sorting(insertions: Int, list_size: Int, result_count: Int) -> Bool {
  i128(insertions) * (list_size + insertions) <= i128(result_count) * 200
}

fn ListIndex.index_again(edit self, list: [Hit]) {
  proved require is_in_order(list), has_each_doc_once(list)
  claim @describes(list)

  @by_doc.clear()
  @by_site.clear()
  for at, entry in list {
    invariant @describes(list[..at])

    @by_doc[entry.doc] = entry
    @by_site.get_or_insert(entry.site, []).push(entry)
  }
}

// The entry that a better result from this website would displace, if the website is full.
fn ListIndex.last_of_full_site(self, site: Str, limits: Limits) -> read Hit? {
  entries = try @by_site.get(site)
  if entries.size < limits.per_site { return none }
  entries.last()
}

// Whether the website's share is filled by results that score more than this.
pub fn ListIndex.shuts_out(self, site: Str, score: Int, limits: Limits) -> Bool {
  @last_of_full_site(site, limits) is some(last) and last.score > score
}

fn is_past_end(list: [Hit], hit: Hit, limits: Limits) -> Bool {
  list.size >= limits.top and not outranks(hit, list[list.size - 1])
}

fn ListIndex.is_blocked_by_doc(self, doc: Int, hit: Hit) -> Bool {
  @by_doc.get(doc) is some(listed) and not outranks(hit, listed)
}

fn ListIndex.is_blocked_by_site(self, site: Str, hit: Hit, limits: Limits) -> Bool {
  @last_of_full_site(site, limits) is some(last) and not outranks(hit, last)
}

fn ListIndex.blocks(self, list: [Hit], group: Group, hit: Hit, limits: Limits) -> Bool {
  proved require @describes(list), is_in_order(list)
  claim result == has_no_room(list, group, hit, limits)

  match group {
    :doc(doc) => @is_blocked_by_doc(doc, hit)
    :site(site) => @is_blocked_by_site(site, hit, limits)
  }
}

// This is asked of every result, so it doesn't go through `blocks`, whose Group would copy the
// name.
fn ListIndex.deserves_place(self, list: [Hit], hit: Hit, limits: Limits) -> Bool {
  proved require @describes(list), is_in_order(list)
  claim result == not keeps_out(list, hit, limits)

  not is_past_end(list, hit, limits)
    and not @is_blocked_by_site(hit.site, hit, limits)
    and not @is_blocked_by_doc(hit.doc, hit)
}

// Lists `hit`, in place of whichever entries are in its way.
fn ListIndex.place(edit self, edit list: List<Hit>, hit: Hit, limits: Limits) {
  proved require @describes(list), is_tidy(list, limits)
  claim @describes(list) and is_tidy(list, limits) and @filed == old @filed
  claim @takes_in(list, old self, old list, [hit], limits)

  if @by_doc.get(hit.doc) is some(listed) { @displace(edit list, listed, limits) }
  if @last_of_full_site(hit.site, limits) is some(last) { @displace(edit list, last, limits) }
  if list.size >= limits.top { @displace(edit list, list[list.size - 1], limits) }

  spec before = list
  @insert(edit list, hit)
  proof insertion_blocks_no_less(before, list, hit, limits)
}

fn ListIndex.displace(edit self, edit list: List<Hit>, take entry: Hit, limits: Limits) {
  proved require @describes(list), is_tidy(list, limits), list.has(entry)
  claim @describes(list) and is_tidy(list, limits) and @filed == old @filed
  claim has_one_more(old list, list, entry) and @takes_in(list, old self, old list, [], limits)

  spec before = list
  @remove(edit list, entry)
  proof removal_frees_only_worse(before, list, entry, limits)
  @reserves.add_candidate(entry)
}

fn ListIndex.insert(edit self, edit list: List<Hit>, hit: Hit) {
  proved require @describes(list), is_in_order(list), every entry in list { entry.doc != hit.doc }
  claim @describes(list) and identical(@reserves, old @reserves) and @filed == old @filed
  claim is_in_order(list) and has_one_more(list, old list, hit)

  insert_in_order(edit list, hit)
  insert_in_order(edit @by_site.get_or_insert(hit.site, []), hit)
  @by_doc[hit.doc] = hit
}

fn ListIndex.remove(edit self, edit list: List<Hit>, entry: Hit) {
  proved require @describes(list), is_in_order(list), list.has(entry)
  claim @describes(list) and identical(@reserves, old @reserves) and @filed == old @filed
  claim is_in_order(list) and has_one_more(old list, list, entry)

  remove_in_order(edit list, entry)
  remove_in_order(edit @by_site[entry.site], entry)
  @by_doc.swap_remove(entry.doc)
}

fn insert_in_order(edit list: List<Hit>, hit: Hit) {
  proved require is_in_order(list), not list.has(hit)
  claim is_in_order(list) and has_one_more(list, old list, hit)

  list.insert(list.partition_point(entry => outranks(entry, hit)), hit)
}

fn remove_in_order(edit list: List<Hit>, hit: Hit) {
  proved require is_in_order(list), list.has(hit)
  claim is_in_order(list) and has_one_more(old list, list, hit)

  list.remove(list.partition_point(entry => outranks(entry, hit)))
}
