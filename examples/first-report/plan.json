{
  "nodes": {"tokyo": "JP", "frankfurt": "DE"},
  "tables": [
    {"name": "orders", "at": ["frankfurt"], "numbers": ["yen"]},
    {"name": "products", "at": ["tokyo"]}
  ],
  "restrictions": [
    {"name": "de-sales", "fields": {"orders": ["customer", "yen"]}, "countries": ["DE"]}
  ],
  "steps": [
    {"name": "paid", "do": "filter", "from": "orders", "field": "yen", "is": ">", "value": "0"},
    {"name": "sorted", "do": "join", "from": "paid", "lookup": "products",
     "on": {"product": "id"}, "bring": ["division"]},
    {"name": "summary", "do": "total", "from": ["sorted"],
     "by": ["division"], "sum": ["yen"], "count": "orders"}
  ],
  "approvals": [{"total": "summary", "restriction": "de-sales", "to": ["JP"]}],
  "report": {"from": "summary", "at": "tokyo"}
}
