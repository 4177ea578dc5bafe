%topshards progress 1
d6907cc2	{"index_version":"v1","page_size":2}
e925b947	{"query":"q","shard":"a"}	{"reply":{"page":{"hits":[{"doc":1,"site":"w1.example","score":4621256167635550208},{"doc":2,"site":"w2.example","score":4620693217682128896}],"rest":"unknown"},"next":"2","body_bytes":118}}
a1dc4aab	{"query":"q","shard":"a"}	discard
178d6799	{"query":"q","shard":"a"}	{"reply":{"page":{"hits":[{"doc":1,"site":"w1.example","score":4621256167635550208},{"doc":2,"site":"w2.example","score":4620693217682128896}],"rest":"unknown"},"next":"2","body_bytes":118}}
4285f49c	{"query":"q","shard":"a"}	{"reply":{"page":{"hits":[{"doc":3,"site":"w3.example","score":4619567317775286272},{"doc":4,"site":"w4.example","score":4618441417868443648}],"rest":"unknown"},"next":"4","body_bytes":118}}
