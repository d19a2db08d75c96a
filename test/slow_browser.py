#!/usr/bin/env python3
"""A look costs what the wall says, even on a device whose timers are late."""
import tempfile

from chromium import Chromium, serve_site

# Gives how many seconds the beam was on for.
LOOK = """(async lateness => {
    const punctual = setTimeout, beam = document.querySelector("#beam")
    window.setTimeout = (run, delay, ...rest) => punctual(run, delay + lateness, ...rest)
    const start = performance.now()
    beam.click()
    await new Promise(done => punctual(done, 5000))
    const seconds = (performance.now() - start) / 1000
    beam.click()
    window.setTimeout = punctual
    return seconds
})"""

address = serve_site()
with tempfile.TemporaryDirectory(ignore_cleanup_errors=True) as profile:
    with Chromium(profile) as browser:
        browser.open(address)
        browser.click("#tools [role=switch]")
        seconds = browser.run(f"{LOOK}(150)")
        charged = float(browser.text("#wall .total b")) / 0.34

        # The first pulse comes at once, and the last few may not have come yet.
        assert seconds - 1 <= charged <= seconds + 0.1, f"{seconds:.1f} s cost {charged:.1f}"
