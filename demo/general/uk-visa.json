{
  "inherits": "icao",
  "requires": {"head": {"min": "29 mm", "max": "34 mm"}, "backgrounds": ["light grey", "cream"]}
}
