#!/usr/bin/env python3
"""No address breaks the page, and a drag doesn't run into the browser's limit on changing one."""
import tempfile
from itertools import product

from chromium import Chromium, becomes_true, serve_site

SLIDERS = """[...document.querySelectorAll("#controls input")].map(it => it.value).join(" ")"""

SET = """(label, value) => {
    const field = document.querySelector(`[aria-label="${label}"]`)
    field.value = value
    field.dispatchEvent(new Event("input", { bubbles: true }))
}"""

# Chromium ignores all but 200 changes of address in ten seconds. This moves the tube to 570 places
# in turn, and gives the moves that the address hadn't reached a second later.
DRAG = """(async set => {
    const wait = time => new Promise(done => setTimeout(done, time))
    const reached = () => {
        const query = new URLSearchParams(location.search)
        return (query.get("depth") - 160) * 190 + (query.get("tube") - 70)
    }

    const late = []
    for (let move = 0; move < 570; move++) {
        set("Tube position", 70 + move % 190)
        set("Tube depth", 160 + Math.floor(move / 190))
        wait(1000).then(() => reached() >= move || late.push(move))
        await wait(10)
    }
    await wait(1000)
    return late.join(" ")
})"""

# Each has a sole of 9, and nothing else that counts. The last is nearly as long as Chromium allows.
mangled = [
    ("index.html", "?sole=9"),
    ("/", "?sole=9"),
    ("", "?sole=9&curl=%#%"),
    ("", "?%FF=%00%ED%A0%80&sole=9&size=%E0%A4%A"),
    ("", "?__proto__=1&sole=9&tube=\\<script>\"'`"),
    ("", "?" + "a&" * 20_000 + "sole=9&depth=" + "9" * 20_000),
    ("", "?sole=9#" + "&curl=9" * 280_000),
]

# Each of those is tried after each of these, which come before the host.
users = ["", "class:pw@", "a@", ":pw@", "%C3%A9%40:%3A%25@"]

address = serve_site()
with tempfile.TemporaryDirectory(ignore_cleanup_errors=True) as profile:
    with Chromium(profile) as browser:

        def visit(link):
            browser.call("Page.navigate", url="about:blank")
            assert becomes_true(lambda: not browser.text("#beam"))
            browser.call("Page.navigate", url=link)
            assert becomes_true(lambda: browser.text("#beam")), f"{link[:80]} didn't open"

        browser.open(address)
        for user, (path, rest) in product(users, mangled):
            visit(address.replace("//", f"//{user}") + path + rest)
            assert browser.run(SLIDERS) == "19 9 150 240 0", rest[:80]
            browser.run(f"({SET})('Toe curl', 5)")
            written = f"{address}{path}?size=9.5&sole=9&tube=150&depth=240&curl=5"
            assert becomes_true(lambda: browser.run("location.href") == written), rest[:80]

            # Unlike location.href, this still has the user's name.
            visit(browser.run("document.URL"))
            assert browser.run(SLIDERS) == "19 9 150 240 5", rest[:80]

        # That's how a class is sent to a site behind a password.
        visit(address.replace("//", "//class:pw@") + "?size=11&sole=24&tube=260&depth=160&curl=0")
        assert browser.text("#outline :is(.verdict, .gap)") == "Perfect fitReally 14.0 mm"
        browser.click("#beam")
        assert browser.text("#screen :is(.verdict, .gap)") == "Too snugLooks like 6.6 mm"
        browser.run(f"({SET})('Sole thickness', 12)")
        assert browser.text("#controls .name b") == "11 · 194 mm12 mm260 mm160 mm0%"
        for door in ["Close the shop", "Open the shop"]:
            browser.click("#door")
            assert browser.text("#door") == door
        visit(address.replace("//", "//a@"))
        assert browser.run(SLIDERS) == "19 6 150 240 0"

        # A typed fragment makes a step for Back, which has the settings that it was left with.
        # That takes a real key, since a slider that's SET is still being dragged, and holds still.
        browser.run("location.hash = 'top'")
        browser.run("document.querySelector('[aria-label=\"Toe curl\"]').focus()")
        for move in ["rawKeyDown", "keyUp"]:
            browser.call("Input.dispatchKeyEvent", type=move, key="End", windowsVirtualKeyCode=35)
        for step, curl in [("back", 0), ("forward", 100)]:
            browser.run(f"history.{step}()")
            assert becomes_true(lambda: browser.run(SLIDERS) == f"19 6 150 240 {curl}"), step

        visit(address)
        browser.click("#tools [role=switch]")
        late = browser.run(f"{DRAG}({SET})")
        assert late == "", f"the address was over a second behind moves {late}"
        assert browser.run("location.search") == "?size=9.5&sole=6&tube=259&depth=162&curl=0"

        # One press of Back leaves the page.
        assert browser.call("Page.getNavigationHistory")["entries"][-2]["url"] == "about:blank"
