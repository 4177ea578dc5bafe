import ./merge { Page, plain_merge }
import ./ranking { Hit, Limits }

test "a report marks each position, and names the shards that it's waiting on" {
  var merge = plain_merge(1, Limits { top: 2, per_site: 2 })
  hits = [
    Hit { doc: 4, site: "a.example", score: scores.to_key(2.5) },
    Hit { doc: 9, site: "b.example", score: scores.to_key(-0.1) },
  ]
  merge.add_page(0, Page { hits, rest: :unknown })

  report = Report.new("say \"hi\"", 250, merge, [OpenShard { shard: "east", error: "status 503" }])
  expect report.line()
    == `{"query":"say \"hi\"","deadline_ms":250,"settled":false,"certain":1,`
      + `"results":[{"rank":1,"doc":4,"site":"a.example","score":2.5,"certain":true},`
      + `{"rank":2,"doc":9,"site":"b.example","score":-0.1,"certain":false}],`
      + `"waiting_on":[{"shard":"east","error":"status 503"}]}`
      + "\n"
}
