#!/usr/bin/env python3
"""A look costs what the wall says, however late the device's timers are."""
import json
import random
import tempfile

from chromium import Chromium, serve_site

# Gives how many seconds the beam was on for, apart from those that the device slept through.
LOOK = """(async ({ delays, slept }) => {
    const punctual = setTimeout, now = performance.now.bind(performance)
    const wait = time => new Promise(done => punctual(done, time))
    const [total, beam] = document.querySelectorAll("#wall .total b, #beam")
    let timers = 0
    window.setTimeout = (run, time) => punctual(run, time + delays[timers++ % delays.length])

    const start = now()
    beam.click()
    await wait(2500)
    performance.now = () => now() + slept
    await wait(2500)

    // Stop just after a pulse, so that none is still owed.
    for (const shown = total.textContent; total.textContent == shown; ) await wait(1)
    const seconds = (now() - start) / 1000
    beam.click()
    window.setTimeout = punctual
    return seconds
})"""

dice = random.Random(1927)
devices = [
    {"delays": [0], "slept": 3_600_000},
    *({"delays": [dice.randrange(most) for _ in range(9)], "slept": 0} for most in (100, 900)),
    {"delays": [150], "slept": 0},
]

address = serve_site()
with tempfile.TemporaryDirectory(ignore_cleanup_errors=True) as profile:
    with Chromium(profile) as browser:
        browser.open(address)
        browser.still_toes()
        for device in devices:
            before = float(browser.text("#wall .total b"))
            seconds = browser.run(f"{LOOK}({json.dumps(device)})")
            charged = (float(browser.text("#wall .total b")) - before) / 0.34

            # The first pulse comes at once, the wall rounds, and a busy machine is slow to click.
            assert -1 <= charged - seconds <= 0.15, f"{seconds:.1f} s cost {charged:.1f}: {device}"
