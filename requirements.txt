# The old planner needs no packages.
# files: legacy/route_planner.py
