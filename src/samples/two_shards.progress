%topshards progress 1
818671d7	{"index_version":"v1","page_size":20}
24725a88	{"query":"red panda","shard":"east"}	{"reply":{"page":{"hits":[{"doc":41,"site":"zoo.example","score":4621537642612260864},{"doc":7,"site":"zoo.example","score":4620693217682128896},{"doc":30,"site":"wiki.example","score":4619848792751996928}],"rest":"exhausted"},"body_bytes":177}}
e78a95f6	{"query":"red panda","shard":"west"}	{"reply":{"page":{"hits":[{"doc":41,"site":"zoo.example","score":4621256167635550208},{"doc":18,"site":"news.example","score":4619848792751996928},{"doc":7,"site":"mirror.example","score":4618441417868443648}],"rest":"exhausted"},"body_bytes":177}}
