{
  "retry_window": "5s",
  "rules": [
    {"name": "user-burst", "per": "user", "limit": 10, "refills_in": "10s"},
    {"name": "team-exports", "per": "team", "actions": ["export"], "limit": 500, "resets_every": "day"},
    {"name": "everyone", "per": "global", "limit": 20000, "refills_in": "1s"},
    {"name": "stricter", "per": "user", "limit": 5, "refills_in": "10s", "trial": true}
  ]
}
