# What the turbines of fleet.txt really do.
0 A1 power=4120 bearing=63.5 wind=13.1
0 A2 power=3985 bearing=61 wind=13.4
0 A3 power=2210 bearing=71 wind=8.2
0 B1 power=4730 bearing=79.5 wind=14.8
0 B2 power=3150 bearing=57 wind=11.2

3 A3 power=2900 wind=9.6  # A gust takes its power out of range, so it reports.
5 B1 down
9 B1 up
