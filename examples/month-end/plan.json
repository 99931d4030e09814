{
  "nodes": {"tokyo": "JP", "frankfurt": "DE", "jakarta": "ID"},
  "tables": [
    {"name": "de", "at": ["frankfurt"], "numbers": ["units", "yen"]},
    {"name": "id", "at": ["jakarta"], "numbers": ["units", "yen"]}
  ],
  "restrictions": [
    {"name": "de-pricing", "fields": {"de": ["yen"]}, "countries": ["DE"]},
    {"name": "id-onshore", "fields": {"id": ["yen"]}, "countries": ["ID"]}
  ],
  "steps": [
    {
      "name": "de_total", "do": "total", "from": ["de"],
      "by": ["product"], "sum": ["yen"], "count": "orders",
      "lowest": {"date": "first"}, "highest": {"date": "last", "units": "most"}
    },
    {
      "name": "id_total", "do": "total", "from": ["id"],
      "by": ["product"], "sum": ["yen"], "count": "orders",
      "lowest": {"date": "first"}, "highest": {"date": "last", "units": "most"}
    },
    {
      "name": "group", "do": "total", "from": ["de_total", "id_total"],
      "by": ["product"], "sum": ["yen", "orders"],
      "lowest": {"first": "first"}, "highest": {"last": "last", "most": "most"}
    }
  ],
  "approvals": [
    {"total": "de_total", "restriction": "de-pricing", "to": ["JP"]},
    {"total": "id_total", "restriction": "id-onshore", "to": ["JP"]}
  ],
  "report": {"from": "group", "at": "tokyo"}
}
