{"inherits": "counter", "requires": {"head": {"min": "3.3 cm"}}}
