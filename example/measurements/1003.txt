Serial: 1003
Model: K1
Rig: East
16, -1.3, 13
125, -0.4, 2
1000, -0.4, 0
8000, 0.2, -8
22000, 1.0, -29
