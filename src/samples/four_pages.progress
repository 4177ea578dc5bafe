%topshards progress 1
e277d45b	{"index_version":"v1","page_size":1}
5461059e	{"query":"q","shard":"a"}	{"reply":{"page":{"hits":[{"doc":1,"site":"w1.example","score":4621256167635550208}],"rest":"unknown"},"next":"1","body_bytes":100}}
ad1d0fd7	{"query":"q","shard":"a"}	{"reply":{"page":{"hits":[{"doc":2,"site":"w2.example","score":4620693217682128896}],"rest":"unknown"},"next":"2","body_bytes":100}}
e8f959c6	{"query":"q","shard":"a"}	{"reply":{"page":{"hits":[{"doc":3,"site":"w3.example","score":4619567317775286272}],"rest":"unknown"},"next":"3","body_bytes":100}}
00db2dc0	{"query":"q","shard":"a"}	{"reply":{"page":{"hits":[{"doc":4,"site":"w4.example","score":4618441417868443648}],"rest":"exhausted"},"body_bytes":100}}
