# From (Hz), to (Hz), allowed difference (dB)
20 100 1.0
100 8000 0.5
8000 20000 1.5
