// The results that aren't listed, kept so that the best one for any place is quick to find.
import ./ranking { Hit, outranks }

// Results that compete for one document's place, or for one website's share.
pub type Group = doc(Int) | site(Text)

pub spec fn Group.has(self, hit: Hit) -> Bool {
  match self {
    :doc(doc) => hit.doc == doc
    :site(site) => hit.site == site
  }
}

type BestFirst { heap: Heap<Hit> = Heap.of(List<Hit>(), (a, b) => outranks(a, b)) }
  claim is_heap(@heap.items(), (a, b) => outranks(a, b))

spec fn is_best_of(best: Hit?, hits: [Hit]) -> Bool {
  match best {
    some(hit) => hits.has(hit) and every other in hits { not outranks(other, hit) }
    none => hits.is_empty()
  }
}

fn BestFirst.peek(self) -> read Hit? {
  claim is_best_of(result, @heap.items())

  @heap.peek()
}

fn BestFirst.push(edit self, take hit: Hit) {
  claim every other: Hit {
    @heap.items().has(other) == (other == hit or (old @heap).items().has(other))
  }

  @heap.push(hit, (a, b) => outranks(a, b))
}

fn BestFirst.pop(edit self) -> Hit {
  claim is_best_of(result, (old @heap).items())
  claim every other: Hit {
    (old @heap).items().has(other) == (other == result or @heap.items().has(other))
  }

  @heap.pop((a, b) => outranks(a, b)) else panic("its caller has seen that it isn't empty")
}

// A result is either a candidate for the next free position, or waits for room in one of its
// groups.
pub type Reserves { candidates: BestFirst, waiting: Map<Group, BestFirst> }
  claim every group: Group {
    every hit in @waiting_in(group) { group.has(hit) }
  }

pub spec fn Reserves.all_candidates(self) -> [Hit] { @candidates.heap.items() }

pub spec fn Reserves.waiting_in(self, group: Group) -> [Hit] {
  if @waiting.get(group) is some(queue) { queue.heap.items() } else { [] }
}

pub spec fn Reserves.has(self, hit: Hit) -> Bool {
  @all_candidates().has(hit)
    or @waiting_in(:doc(hit.doc)).has(hit)
    or @waiting_in(:site(hit.site)).has(hit)
}

pub fn Reserves.new() -> Reserves {
  claim result.all_candidates().is_empty()
  claim every group: Group { result.waiting_in(group).is_empty() }

  Reserves { candidates: BestFirst {}, waiting: Map() }
}

pub fn Reserves.best_candidate(self) -> read Hit? {
  claim is_best_of(result, @all_candidates())

  @candidates.peek()
}

pub fn Reserves.add_candidate(edit self, take hit: Hit) {
  claim identical(@waiting, old @waiting)
  claim every other: Hit {
    @all_candidates().has(other) == (other == hit or (old self).all_candidates().has(other))
  }

  @candidates.push(hit)
}

pub fn Reserves.take_best_candidate(edit self) -> Hit {
  claim identical(@waiting, old @waiting) and is_best_of(result, (old self).all_candidates())
  claim every other: Hit {
    (old self).all_candidates().has(other) == (other == result or @all_candidates().has(other))
  }

  @candidates.pop()
}

pub fn Reserves.best_waiting(self, group: Group) -> read Hit? {
  claim is_best_of(result, @waiting_in(group))

  (try @waiting.get(group)).peek()
}

pub fn Reserves.add_waiting(edit self, group: Group, take hit: Hit) {
  proved require group.has(hit)
  claim identical(@candidates, old @candidates)
  claim every other: Group {
    other == group or @waiting_in(other) == (old self).waiting_in(other)
  }

  claim every other: Hit {
    @waiting_in(group).has(other) == (other == hit or (old self).waiting_in(group).has(other))
  }

  @waiting.get_or_insert(group, BestFirst {}).push(hit)
}

pub fn Reserves.take_best_waiting(edit self, group: Group) -> Hit {
  claim identical(@candidates, old @candidates) and is_best_of(result, (old self).waiting_in(group))
  claim every other: Group {
    other == group or @waiting_in(other) == (old self).waiting_in(other)
  }

  claim every other: Hit {
    (old self).waiting_in(group).has(other) == (other == result or @waiting_in(group).has(other))
  }

  @waiting[group].pop()
}
