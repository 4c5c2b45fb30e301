{
  "questions": [
    { "request": "STATUS {flight}", "effect": "harmless" },
    { "request": "SEATS {flight}", "effect": "harmless" },
    { "request": "BOOK {flight} {name}", "effect": "changes" }
  ]
}
