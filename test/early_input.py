#!/usr/bin/env -S python3 -B
"""Nothing that she does before a map appears counts as her answer to it, however it was brought."""

import time

from support.phone import open_phone

KEYS = ["ArrowDown", "a", "b", "c", "r"]
PLACES = [(x, y) for x in (100, 290) for y in range(80, 800, 40)]


def key(phone, step, moment, name, is_repeat=False):
    phone.send_at(moment, "Input.dispatchKeyEvent", type=step, key=name, autoRepeat=is_repeat)


# Each of these begins at a given moment, and calls `pause` wherever it might be held for a while.
def taps(phone, moment, pause):
    for place in PLACES:
        phone.tap(place, moment)


def clicks(phone, moment, pause):
    for x, y in PLACES:
        for step in ["mousePressed", "mouseReleased"]:
            phone.send_at(moment, "Input.dispatchMouseEvent", type=step, x=x, y=y, button="left", clickCount=1)


def keys(phone, moment, pause):
    for name in KEYS:
        key(phone, "keyDown", moment, name)
        key(phone, "keyUp", moment, name)


def held_key(phone, moment, pause):
    key(phone, "keyDown", moment, "ArrowDown")
    pause()
    key(phone, "keyDown", time.time(), "ArrowDown", is_repeat=True)
    key(phone, "keyUp", time.time(), "ArrowDown")


def held_drag(phone, moment, pause):
    phone.touch("touchStart", moment, (60, 100))
    pause()
    phone.touch("touchMove", time.time(), (330, 300))
    phone.touch("touchEnd", time.time())


def all_that_shows(phone):
    return phone.evaluate("document.body.innerText"), phone.evaluate("map.innerHTML"), phone.saved()


def bring_map(phone, answered, button):
    """Returns the moment at which she asked for the next map, and that map's number."""
    phone.open_with({"seed": 2, "answered": answered})
    phone.choose("Pick the stream instead")
    phone.choose("Alder Brook")
    phone.choose("Start over" if button == "Erase" else "Try another drop")
    phone.slow_down(4)
    return phone.tap_button(button), 1 if button == "Erase" else answered + 2


with open_phone() as phone:
    to_draw, to_pick, to_outline = (0, "Next map"), (1, "Next map"), (3, "Next map")
    failures = []
    for way, inputs in [
        (to_draw, [held_drag]),
        (to_draw, [held_key]),
        (to_pick, [taps]),
        (to_pick, [keys]),
        (to_outline, [clicks, keys]),
        ((1, "Erase"), [taps]),
    ]:
        start, number = bring_map(phone, *way)
        caption = f"Map {number} ·"
        for send in inputs:
            send(phone, start + 0.01, lambda: phone.wait_for(caption))
        phone.wait_for(caption)
        time.sleep(1)
        phone.slow_down(1)
        shown = all_that_shows(phone)

        # A reload brings back the map that's waiting, as it is before she has done anything.
        phone.open_with(shown[2])
        if shown != all_that_shows(phone) or shown[2].get("answered", 0) != number - 1:
            failures.append((way, [send.__name__ for send in inputs]))
            continue

        # The same input does count once the map is there.
        phone.evaluate("map.focus()")
        inputs[0](phone, time.time(), lambda: None)
        while all_that_shows(phone) == shown:
            time.sleep(0.05)

    assert not failures, failures
