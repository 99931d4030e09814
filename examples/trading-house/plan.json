{
  "nodes": {
    "tokyo": "JP",
    "frankfurt": "DE",
    "hamburg": "DE",
    "amsterdam": "NL",
    "jakarta": "ID",
    "singapore": "SG"
  },
  "tables": [
    {"name": "products", "at": ["tokyo"]},
    {"name": "eu_customers", "at": ["amsterdam"]},
    {"name": "de_orders", "at": ["frankfurt"], "numbers": ["yen"]},
    {"name": "id_orders", "at": ["jakarta"], "numbers": ["yen"]}
  ],
  "restrictions": [
    {
      "name": "eu-privacy",
      "fields": {"eu_customers": ["id", "name"], "de_orders": ["customer"]},
      "countries": ["DE", "NL"]
    },
    {"name": "de-pricing", "fields": {"de_orders": ["yen"]}, "countries": ["DE"]},
    {"name": "id-onshore", "fields": {"id_orders": ["customer", "yen"]}, "countries": ["ID"]}
  ],
  "steps": [
    {
      "name": "outsiders", "do": "filter", "from": "eu_customers",
      "field": "kind", "is": "!=", "value": "affiliate"
    },
    {
      "name": "de_booked", "do": "filter", "from": "de_orders",
      "field": "status", "is": "=", "value": "booked", "checkpoint": true
    },
    {
      "name": "de_external", "do": "join", "from": "de_booked",
      "lookup": "outsiders", "on": {"customer": "id"}, "drop_unmatched": true
    },
    {
      "name": "de_total", "do": "total", "from": ["de_external"],
      "by": ["product"], "sum": ["yen"], "count": "orders"
    },
    {
      "name": "id_booked", "do": "filter", "from": "id_orders",
      "field": "status", "is": "=", "value": "booked"
    },
    {
      "name": "id_total", "do": "total", "from": ["id_booked"],
      "by": ["product"], "sum": ["yen"], "count": "orders", "checkpoint": true
    },
    {
      "name": "by_product", "do": "total", "from": ["de_total", "id_total"],
      "by": ["product"], "sum": ["yen", "orders"]
    },
    {
      "name": "classified", "do": "join", "from": "by_product",
      "lookup": "products", "on": {"product": "id"}, "bring": ["division"]
    },
    {
      "name": "by_division", "do": "total", "from": ["classified"],
      "by": ["division"], "sum": ["yen", "orders"]
    }
  ],
  "approvals": [
    {"total": "de_total", "restriction": "eu-privacy", "to": ["JP"]},
    {"total": "de_total", "restriction": "de-pricing", "to": ["JP"]},
    {"total": "id_total", "restriction": "id-onshore", "to": ["JP", "SG"]}
  ],
  "report": {"from": "by_division", "at": "tokyo"}
}
