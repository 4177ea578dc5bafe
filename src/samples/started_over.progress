%topshards progress 1
e277d45b	{"index_version":"v1","page_size":1}
b43e4533	{"query":"q","shard":"a"}	{"reply":{"page":{"hits":[{"doc":1,"site":"w1.example","score":4621256167635550208}],"rest":"unknown"},"next":"1","body_bytes":72}}
1af272ea	{"query":"q","shard":"a"}	{"reply":{"page":{"hits":[{"doc":2,"site":"w2.example","score":4620693217682128896}],"rest":"unknown"},"next":"2","body_bytes":72}}
44fdae3c	{"query":"q","shard":"a"}	afresh	{"reply":{"page":{"hits":[{"doc":11,"site":"new.example","score":4617315517961601024}],"rest":"exhausted"},"body_bytes":75}}
0123abcd	{"query":"q","sha