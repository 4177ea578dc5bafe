%topshards progress 1
818671d7	{"index_version":"v1","page_size":20}
7ae829a3	{"query":"q","shard":"a"}	{"reply":{"page":{"hits":[{"doc":1,"site":"bÜcher.example","score":4621256167635550208},{"doc":2,"site":"bücher.example","score":4620693217682128896},{"doc":3,"site":"news.example","score":4619567317775286272}],"rest":"exhausted"},"body_bytes":186}}
