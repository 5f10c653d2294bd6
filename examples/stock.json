{
  "leeds": {
    "mug": { "on_hand": 2, "due": [{ "quantity": 10, "at": "2027-01-11T10:00:00Z" }] }
  },
  "venlo": {
    "mug": { "on_hand": 1 }
  }
}
