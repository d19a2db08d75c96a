#!/usr/bin/env python3
"""The exposure and the stars outlast a browser that's killed."""
import tempfile
import time

from chromium import Chromium, becomes_true, serve_site


def shown(browser):
    return browser.text("#wall .total b"), browser.text(".medal")


address = serve_site()
with tempfile.TemporaryDirectory(ignore_cleanup_errors=True) as profile:
    with Chromium(profile) as browser:
        browser.open(address)
        browser.still_toes()

        # Chromium first writes its storage to disk after five seconds, and then not for a minute.
        browser.click("#beam")
        time.sleep(8)
        browser.click("#beam")
        browser.click("[role=tab]:last-of-type")
        browser.click("#thumb .primary")
        browser.set_field("Shoe size", 22)
        assert becomes_true(lambda: browser.text(".medal") == "1234★"), "no star was won"
        time.sleep(8)
        before = shown(browser)
        assert before[0] != "0.00"

    with Chromium(profile) as browser:
        browser.open(address)
        assert becomes_true(lambda: shown(browser) == before), f"{before} became {shown(browser)}"
