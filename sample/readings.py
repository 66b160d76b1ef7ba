#!/usr/bin/env python3
"""Prints made-up readings that end now, for trying the panel without scales.

usage: readings.py [DAYS [MINUTES_BETWEEN_READINGS]]
"""
import math
import random
import sys
import time

# name, grams when bone dry, grams of water when full, grams an hour at 25 °C, days between waterings
POTS = [
    ("Tomato", 5200, 2600, 55, 2),
    ("Basil", 700, 480, 8, 2),
    ("Chili", 1900, 1100, 11, 3),
    ("Cucumber", 4100, 2200, 75, 1),
    ("Lemon", 9000, 3800, 17, 5),
    ("Aloe", 1300, 300, 0.6, 0),
]
PICKED = {"Tomato": 140, "Cucumber": 310}

days = int(sys.argv[1]) if len(sys.argv) > 1 else 12
step = 60 * (int(sys.argv[2]) if len(sys.argv) > 2 else 5)
random.seed(1)
now = int(time.time())
solid = {name: dry for name, dry, *_ in POTS}
water = {name: 0.7 * full for name, _, full, *_ in POTS}

print("time,pot,grams,celsius")
for at in range(now - days * 86400, now + 1, step):
    clock = time.localtime(at)
    hour = clock.tm_hour + clock.tm_min / 60
    sun = max(0, math.sin((hour - 6) / 14 * math.pi))
    celsius = 13 + sun * (15 + 3 * math.sin(at / 200_000))
    for index, (name, _, full, thirst, interval) in enumerate(POTS):
        def is_due(every_days, hours_ago):
            return (now - at - hours_ago * 3600) % (every_days * 86400) < step

        water[name] -= min(water[name], thirst * 1.07 ** (celsius - 25) * step / 3600)
        if water[name] > full:
            water[name] = full + (water[name] - full) * math.exp(-step / 900)
        if interval and is_due(interval, 7 + 9 * index):
            water[name] = full * random.uniform(1.1, 1.25)
        if name in PICKED:
            solid[name] += PICKED[name] * step / (2 * 86400)
            solid[name] -= PICKED[name] if is_due(2, 3) else 0

        is_lifted = name == "Basil" and is_due(3, 5)
        grams = (0 if is_lifted else solid[name] + water[name]) + random.gauss(0, 1.5)
        print(f"{time.strftime('%Y-%m-%dT%H:%M:%S%z', clock)},{name},{grams:.1f},{celsius:.1f}")
