#!/usr/bin/env python3
"""The room that tray.css keeps at the foot of the window holds the whole tray, at every width.

A page test can't read that room, since it's a computed style.
"""
import tempfile

from chromium import Chromium, serve_site

COVERED = """innerHeight - document.querySelector("#controls").getBoundingClientRect().top"""
KEPT = "parseFloat(getComputedStyle(document.documentElement).scrollPaddingBottom)"


def check_every_width(browser):
    for width in [*range(320, 1000, 10), 999]:
        browser.call(
            "Emulation.setDeviceMetricsOverride",
            width=width, height=640, deviceScaleFactor=1, mobile=False,
        )
        covered, kept = browser.run(COVERED), browser.run(KEPT)
        assert 0 < covered <= kept, f"at {width} px the tray covers {covered}, and {kept} is kept"


address = serve_site()
with tempfile.TemporaryDirectory(ignore_cleanup_errors=True) as profile:
    with Chromium(profile) as browser:
        browser.open(address)
        browser.still_toes()
        check_every_width(browser)
        for button in ["#door", "#sell"]:
            browser.click(button)
            check_every_width(browser)
