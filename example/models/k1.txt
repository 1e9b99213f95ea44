Model: K1
Sensitivity: 1,0
# From (Hz), to (Hz), allowed difference in response (dB) and in phase (degrees)
20 100 1 20
100 20000 0,5 10
