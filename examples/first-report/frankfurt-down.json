{"outages": [{"node": "frankfurt"}]}
