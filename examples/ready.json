{"drivers": [
  {"name": "disk", "run": ["python3", "examples/bus.py", "use"], "needs": ["bus"]},
  {"name": "bus",  "run": ["python3", "examples/bus.py", "serve"],
   "ready": ["python3", "examples/bus.py", "ping"], "ready_within": "10s"}
]}
