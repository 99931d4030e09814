{
  "nodes": {"tokyo": "JP", "berlin": "DE", "munich": "DE", "paris": "FR"},
  "tables": [
    {"name": "sales", "at": ["berlin"], "numbers": ["amount"]},
    {"name": "products", "at": ["tokyo"]}
  ],
  "restrictions": [
    {"name": "names", "fields": {"sales": ["customer"]}, "countries": ["DE"]},
    {"name": "prices", "fields": {"sales": ["amount"]}, "countries": ["DE", "FR"]}
  ],
  "steps": [
    {"name": "paid", "do": "filter", "from": "sales", "field": "amount", "is": ">", "value": "0"},
    {"name": "sorted", "do": "join", "from": "paid", "lookup": "products", "on": {"product": "id"}, "bring": ["unit"]},
    {"name": "by_unit", "do": "total", "from": ["sorted"], "by": ["unit"], "sum": ["amount"], "count": "orders"}
  ],
  "approvals": [{"total": "by_unit", "restriction": "prices", "to": ["JP"]}],
  "report": {"from": "by_unit", "at": "tokyo"}
}
