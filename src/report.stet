// What's written for a search at a deadline, as one line of JSON.
import json { Json }
import ./merge { Merge }
import ./scores

pub data Position is Json { rank: Int, doc: Int, site: Text, score: F64, certain: Bool }

// A shard that could still change the list. `error` is why its latest request failed, if it did.
pub data OpenShard is Json { shard: Text, error: Text? }

// `certain` counts the positions that are certain, which are always the first ones.
pub data Report is Json {
  query: Text,
  deadline_ms: Int,
  settled: Bool,
  certain: Int,
  results: List<Position>,
  waiting_on: List<OpenShard>,
}

pub fn Report.new(query: Str, deadline_ms: Int, merge: Merge, waiting_on: [OpenShard]) -> Report {
  claim result.query == query
    and result.deadline_ms == deadline_ms
    and result.waiting_on == waiting_on
  claim result.settled == merge.is_settled() and result.certain == merge.certain_count()
  claim result.results.size == merge.list.size
  claim every i, position in result.results {
    position.rank == i + 1
      and position.doc == merge.list[i].doc
      and position.site == merge.list[i].site
      and identical(position.score, scores.from_key(merge.list[i].score))
      and position.certain == (i < merge.certain_count())
  }

  certain = merge.certain_count()
  var results = List<Position>()
  for i, hit in merge.list {
    score = scores.from_key(hit.score)
    results.push(Position {
      rank: i + 1,
      doc: hit.doc,
      site: hit.site,
      score,
      certain: i < certain,
    })
  }

  Report { query, deadline_ms, settled: merge.is_settled(), certain, results, waiting_on }
}

pub fn Report.line(self) -> Text { "{json.encode(self)}\n" }
