#!/usr/bin/env -S python3 -B
"""On a slow phone, a double tap on Next map leaves the next map waiting for her answer."""

import time

from support.phone import open_phone

with open_phone() as phone:
    for seed in range(1, 7):
        phone.open_with({"seed": seed, "answered": 1, "right": 1, "focus": "valley", "hill": {"level": 1}})
        for label in ["Pick the stream instead", "Alder Brook", "Try another drop"]:
            phone.choose(label)

        phone.slow_down(4)
        place, start = phone.middle_of("Next map"), time.time()
        phone.tap(place, start)
        phone.tap(place, start + 0.2)
        phone.wait_for("Map 3 ·")
        time.sleep(1)
        seen = (phone.text(".task h2"), phone.saved()["answered"])
        assert seen == ("Which stream does it reach?", 2), (seed, seen)

        phone.tap(place, time.time())
        phone.wait_for("of 3 right")
