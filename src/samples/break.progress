%topshards progress 1
e277d45b	{"index_version":"v1","page_size":1}
62f5c6aa	{"query":"q","shard":"a"}	{"reply":{"page":{"hits":[{"doc":1,"site":"a.example","score":4617315517961601024}],"rest":"unknown"},"next":"1","body_bytes":100}}
07688914	{"query":"q","shard":"a"}	broken
0a2dc196	{"query":"q","shard":"b"}	{"reply":{"page":{"hits":[{"doc":3,"site":"b.example","score":4619567317775286272}],"rest":"exhausted"},"body_bytes":100}}
7a492c21	{"query":"q","shard":"a"}	{"reply":{"page":{"hits":[{"doc":1,"site":"a.example","score":4617315517961601024}],"rest":"unknown"},"next":"1","body_bytes":100}}
95318189	{"query":"q","shard":"a"}	{"reply":{"page":{"hits":[{"doc":2,"site":"a.example","score":4616189618054758400}],"rest":"unknown"},"next":"2","body_bytes":100}}
7861ebe2	{"query":"q","shard":"a"}	{"reply":{"page":{"hits":[{"doc":4,"site":"a.example","score":4613937818241073152}],"rest":"exhausted"},"body_bytes":100}}
