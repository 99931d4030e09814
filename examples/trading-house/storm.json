{
  "seed": 4,
  "loss_percent": 15,
  "repeat_percent": 10,
  "max_delay": 2,
  "outages": [
    {"node": "frankfurt", "from": 30},
    {"node": "amsterdam", "from": 0, "until": 40}
  ],
  "cuts": [{"between": ["jakarta", "tokyo"]}]
}
