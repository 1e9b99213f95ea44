Serial: 1005
Model: K2
Rig: East
16 -3.5 20
1000 -2.0 0
22000 -1.0 -35
