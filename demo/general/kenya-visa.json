{
  "requires": {
    "size": {"width": "5.5 cm", "height": "5.5 cm"},
    "head": {"min": "60%", "max": "75%"}
  }
}
