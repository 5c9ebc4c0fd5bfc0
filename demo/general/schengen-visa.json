{"inherits": "icao"}
