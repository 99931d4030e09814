{
  "nodes": {"tokyo": "JP", "frankfurt": "DE", "jakarta": "ID"},
  "tables": [
    {"name": "rates", "at": ["tokyo"], "numbers": ["eur", "idr100"]},
    {"name": "de", "at": ["frankfurt"], "numbers": ["Menge", "Preis netto"]},
    {"name": "id", "at": ["jakarta"], "numbers": ["rupiah"]}
  ],
  "restrictions": [
    {"name": "de-pricing", "fields": {"de": ["Preis netto"]}, "countries": ["DE"]},
    {"name": "id-onshore", "fields": {"id": ["rupiah"]}, "countries": ["ID"]}
  ],
  "steps": [
    {
      "name": "de_rated", "do": "join", "from": "de",
      "lookup": "rates", "on": {"Monat": "month"}, "bring": ["eur"]
    },
    {
      "name": "de_yen", "do": "calculate", "from": "de_rated",
      "rename": {"Artikel": "product"},
      "add": [
        {"name": "yen", "formula": "Menge * [Preis netto] * eur", "places": 0},
        {"name": "company", "text": "Germany"}
      ],
      "checkpoint": true
    },
    {
      "name": "de_total", "do": "total", "from": ["de_yen"],
      "by": ["company", "product"], "sum": ["yen"], "count": "orders"
    },
    {
      "name": "id_rated", "do": "join", "from": "id",
      "lookup": "rates", "on": {"bulan": "month"}, "bring": ["idr100"]
    },
    {
      "name": "id_yen", "do": "calculate", "from": "id_rated",
      "rename": {"produk": "product"},
      "add": [
        {"name": "yen", "formula": "rupiah * idr100 / 100", "places": 0, "round": "down"},
        {"name": "company", "text": "Indonesia"}
      ]
    },
    {
      "name": "id_total", "do": "total", "from": ["id_yen"],
      "by": ["company", "product"], "sum": ["yen"], "count": "orders"
    },
    {
      "name": "group", "do": "total", "from": ["de_total", "id_total"],
      "by": ["company", "product"], "sum": ["yen", "orders"]
    },
    {
      "name": "averaged", "do": "calculate", "from": "group",
      "add": [{"name": "average", "formula": "yen / orders", "places": 1}]
    }
  ],
  "approvals": [
    {"total": "de_total", "restriction": "de-pricing", "to": ["JP"]},
    {"total": "id_total", "restriction": "id-onshore", "to": ["JP"]}
  ],
  "report": {"from": "averaged", "at": "tokyo"}
}
