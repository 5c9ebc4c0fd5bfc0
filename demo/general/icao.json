{
  "requires": {
    "size": {"width": "35 mm", "height": "45 mm"},
    "head": {"min": "70%", "max": "80%"},
    "top_margin": {"min": "2 mm"},
    "backgrounds": ["white", "light grey"],
    "min_dpi": 300
  }
}
