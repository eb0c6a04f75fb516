{
  "square_side_metres": 20,
  "criteria": {
    "neighbors": "edges_and_corners",
    "core_density": 250,
    "min_visibility": 20,
    "site_min_squares": 2,
    "site_min_sherds": 30,
    "site_min_walls": 2,
    "scatter_min_finds": 5,
    "period_min_sherds": 3,
    "max_gap_squares": 2
  },
  "periods": [
    { "name": "Early Intermediate", "years": { "from": -200, "to": 600 } },
    { "name": "Middle Horizon", "years": { "from": 600, "to": 1000 } },
    { "name": "Late Intermediate", "years": { "from": 1000, "to": 1470 } },
    { "name": "Late Horizon", "years": { "from": 1470, "to": 1532 } }
  ],
  "styles": [
    { "name": "Gallinazo", "years": { "from": -100, "to": 400 } },
    { "name": "Wari", "years": { "from": 650, "to": 1000 } },
    { "name": "Chimú", "years": { "from": 900, "to": 1532 } },
    { "name": "Inca", "years": { "from": 1470, "to": 1532 } },
    { "name": "plain" }
  ]
}
