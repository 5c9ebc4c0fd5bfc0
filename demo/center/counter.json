{"requires": {"min_dpi": 600}}
