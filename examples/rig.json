{"drivers": [
  {"name": "fs",   "run": ["sleep", "3600"], "needs": ["disk"]},
  {"name": "disk", "run": ["sleep", "3600"], "needs": ["bus"]},
  {"name": "bus",  "run": ["sleep", "3600"]}
]}
