{
  "tiers": [
    {"name": "básico", "weight": 1},
    {"name": "plata", "weight": 3},
    {"name": "oro", "weight": 5}
  ],
  "promises": [
    {"tier": "plata", "times": 3, "versus": "básico"},
    {"tier": "oro", "times": 5, "versus": "básico"}
  ],
  "slots": [
    {"visibility": 1, "reserved_for": ["oro"]},
    {"visibility": 0.8},
    {"visibility": 0.6},
    {"visibility": 0.35}
  ],
  "categories": [
    {"name": "Autos", "ads": {"básico": 120, "plata": 14, "oro": 6}},
    {"name": "Mascotas", "ads": {"básico": 18, "plata": 3, "oro": 1}}
  ]
}
