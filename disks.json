{
  "awake": { "name": "ssd", "capacity": 10000000 },
  "sleeping": [
    { "name": "left", "capacity": 1000000000 },
    { "name": "right", "capacity": 1000000000 }
  ]
}
