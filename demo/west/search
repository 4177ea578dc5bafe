{
  "results": [
    {"doc": 41, "site": "zoo.example", "score": 9.5},
    {"doc": 18, "site": "news.example", "score": 7.25}
  ],
  "next": "page-2",
  "bound": 4
}
