Serial: 1001
Model: K1
Rig: East
16 -0.8 12
125 0.0 2
1000 0.0 0
8000 0.6 -9
22000 1.9 -31
