{
  "inherits": "counter",
  "exceptions": [
    {
      "from": "2027-02-01",
      "until": "2027-12-31",
      "reason": "new scanners",
      "requires": {
        "size": {"width": "35 mm", "height": "45 mm"},
        "head": {"min": "80%", "max": "85%"}
      }
    }
  ]
}
