{"outages": [{"node": "frankfurt"}, {"node": "hamburg"}]}
