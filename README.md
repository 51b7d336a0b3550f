# Slot swap exchange
A TCP server where airlines swap their hourly takeoff and landing slots, in cycles of two or three carriers.
