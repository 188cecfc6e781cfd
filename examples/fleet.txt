# Power is in kW, bearings in °C and wind in m/s. The B row is farther out, and dearer to call.
A1 cost=2 power=3800..4200 bearing=60..68 wind=11..14
A2 cost=2 power=3900..4100 bearing=58..64 wind=12.5..15
A3 cost=3 power=2000..2600 bearing=66..78 wind=7..10
B1 cost=8 power=4400..5000 bearing=70..82 wind=13..16
B2 cost=9 power=3000..3300 bearing=55..61 wind=10..13
