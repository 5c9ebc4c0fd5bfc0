{"inherits": "us-visa"}
