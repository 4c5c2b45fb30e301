{
  "echo": { "request": "ECHO {marker}", "reply": "ECHO {marker}" },
  "notices": ["NOTICE ...", "FLT * DIVERTED ..."],
  "questions": [
    { "request": "STATUS {flight}", "effect": "harmless", "replies": ["FLT {flight} ...", "NO SUCH FLIGHT"] },
    { "request": "SEATS {flight}", "effect": "harmless", "replies": ["# SEATS", "NO SUCH FLIGHT"] },
    { "request": "BOOK {flight} {name}", "effect": "changes", "replies": ["BOOKED *", "FULL", "NO SUCH FLIGHT"] }
  ]
}
