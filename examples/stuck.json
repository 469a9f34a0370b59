{"drivers": [
  {"name": "fs",   "run": ["sleep", "3600"], "needs": ["disk"]},
  {"name": "disk", "run": ["python3", "examples/stuck.py"], "needs": ["bus"]},
  {"name": "bus",  "run": ["sleep", "3600"]}
]}
