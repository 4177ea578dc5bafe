{
  "results": [
    {"doc": 41, "site": "zoo.example", "score": 9.5},
    {"doc": 52, "site": "zoo.example", "score": 9.1},
    {"doc": 30, "site": "wiki.example", "score": 7.25}
  ],
  "next": null
}
