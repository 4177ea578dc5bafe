{
  "shards": [
    {"name": "east", "url": "http://127.0.0.1:8731/east"},
    {"name": "west", "url": "http://127.0.0.1:8731/west"}
  ],
  "deadlines_ms": [2000],
  "top": 3,
  "per_site": 1
}
