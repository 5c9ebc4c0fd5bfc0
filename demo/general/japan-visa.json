{
  "inherits": "icao",
  "requires": {"head": {"min": "32 mm", "max": "36 mm"}, "top_margin": {"max": "6 mm"}}
}
