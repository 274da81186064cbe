{
  "kinds": {
    "root": {"lead_time": "1y", "lifetime": "10y"},
    "intermediate": {"lead_time": "60d", "lifetime": "2y"},
    "leaf": {"lead_time": "20d", "lifetime": "90d"}
  },
  "certificates": [
    {"name": "root", "kind": "root", "not_before": "2020-01-01", "not_after": "2030-01-01"},
    {"name": "east", "kind": "intermediate", "issuer": "root", "not_before": "2025-03-01", "not_after": "2027-03-01"},
    {"name": "west", "kind": "intermediate", "issuer": "root", "not_before": "2025-04-15", "not_after": "2027-04-15"},
    {"name": "api", "kind": "leaf", "issuer": "east", "not_before": "2026-12-01", "not_after": "2027-03-01"},
    {"name": "billing", "kind": "leaf", "issuer": "east", "not_before": "2026-10-07", "not_after": "2027-01-05"},
    {"name": "mail", "kind": "leaf", "issuer": "west", "not_before": "2026-11-16", "not_after": "2027-02-14"},
    {"name": "search", "kind": "leaf", "issuer": "west", "not_before": "2027-01-01", "not_after": "2027-04-01"}
  ]
}
