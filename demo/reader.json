{
  "from": "jo@town.example",
  "to": "sam@cabin.example",
  "budget": 1200,
  "since": "2027-01-01",
  "priorities": ["road", "forecast", "from:mushers"]
}
