{
  "requires": {
    "size": {"width": "2 in", "height": "2 in"},
    "head": {"min": "1 in", "max": "1 3/8 in"},
    "eye_height": {"min": "1 1/8 in", "max": "1 3/8 in"},
    "backgrounds": ["white", "off-white"]
  }
}
