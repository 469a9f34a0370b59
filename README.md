# freezer
Freezes and thaws a rig of simulated driver processes in dependency order.
