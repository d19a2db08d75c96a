#!/usr/bin/env python3
"""No address breaks the page, and a drag doesn't run into the browser's limit on changing one."""
import tempfile
from itertools import product

from chromium import SET_FIELD, Chromium, becomes_true, serve_site

# Chromium ignores all but 200 changes of address in ten seconds. This moves the tube to 570 places
# in turn, and gives the moves that the address hadn't reached a second later.
DRAG = """(async setField => {
    const wait = time => new Promise(done => setTimeout(done, time))
    const reached = () => {
        const query = new URLSearchParams(location.search)
        return (query.get("depth") - 160) * 190 + (query.get("tube") - 70)
    }

    const late = []
    for (let move = 0; move < 570; move++) {
        setField("Tube position", 70 + move % 190, { isHeld: true })
        setField("Tube depth", 160 + Math.floor(move / 190), { isHeld: true })
        wait(1000).then(() => reached() >= move || late.push(move))
        await wait(10)
    }
    await wait(1000)
    return late.join(" ")
})"""

# Each has a sole of 9, and nothing else that counts. The last is nearly as long as Chromium allows.
MANGLED = [
    ("index.html", "?sole=9"),
    ("/", "?sole=9"),
    ("", "?sole=9&curl=%#%"),
    ("", "?%FF=%00%ED%A0%80&sole=9&size=%E0%A4%A"),
    ("", "?__proto__=1&sole=9&tube=\\<script>\"'`"),
    ("", "?" + "a&" * 20_000 + "sole=9&depth=" + "9" * 20_000),
    ("", "?sole=9#" + "&curl=9" * 280_000),
]

# Each of those is tried after each of these, which come before the host.
USERS = ["", "class:pw@", "a@", ":pw@", "%C3%A9%40:%3A%25@"]


def visit(browser, link):
    browser.call("Page.navigate", url="about:blank")
    assert becomes_true(lambda: not browser.text("#beam"))
    browser.call("Page.navigate", url=link)
    assert becomes_true(lambda: browser.text("#beam")), f"{link[:80]} didn't open"


def with_user(address, user):
    return address.replace("//", f"//{user}")


def sliders(browser):
    return browser.run(
        """[...document.querySelectorAll("#controls input")].map(it => it.value).join(" ")"""
    )


def check_mangled_addresses_open_and_are_rewritten(browser, address):
    for user, (path, rest) in product(USERS, MANGLED):
        visit(browser, with_user(address, user) + path + rest)
        assert sliders(browser) == "19 9 150 240 0", rest[:80]
        browser.set_field("Toe curl", 5)
        written = f"{address}{path}?size=9.5&sole=9&tube=150&depth=240&curl=5"
        assert becomes_true(lambda: browser.run("location.href") == written), rest[:80]

        # Unlike location.href, this still has the user's name.
        visit(browser, browser.run("document.URL"))
        assert sliders(browser) == "19 9 150 240 5", rest[:80]


def check_the_page_works_with_a_user_name(browser, address):
    """That's how a class is sent to a site behind a password."""
    visit(browser, with_user(address, "class:pw@") + "?size=11&sole=24&tube=260&depth=160&curl=0")
    assert browser.text("#outline :is(.verdict, .gap)") == "Perfect fitReally 14.0 mm"
    browser.click("#beam")
    assert browser.text("#screen :is(.verdict, .gap)") == "Too snugLooks like 6.6 mm"
    browser.set_field("Sole thickness", 12)
    assert browser.text("#controls .name b") == "11 · 194 mm12 mm260 mm160 mm0%"
    for door in ["Close the shop", "Open the shop"]:
        browser.click("#door")
        assert browser.text("#door") == door


def check_each_step_for_back_has_its_own_settings(browser, address):
    """The page makes no such step, but a fragment that's typed into the address does."""
    visit(browser, with_user(address, "a@"))
    assert sliders(browser) == "19 6 150 240 0"
    browser.run("location.hash = 'top'")

    # A slider has to follow even while it has the focus.
    browser.run("""document.querySelector("[aria-label='Toe curl']").focus()""")
    browser.set_field("Toe curl", 100)
    for step, curl in [("back", 0), ("forward", 100)]:
        browser.run(f"history.{step}()")
        assert becomes_true(lambda: sliders(browser) == f"19 6 150 240 {curl}"), step


def check_the_address_keeps_up_with_a_long_drag(browser, address):
    visit(browser, address)
    browser.still_toes()
    late = browser.run(f"{DRAG}({SET_FIELD})")
    assert late == "", f"the address was over a second behind moves {late}"
    assert browser.run("location.search") == "?size=9.5&sole=6&tube=259&depth=162&curl=0"

    # One press of Back leaves the page.
    assert browser.call("Page.getNavigationHistory")["entries"][-2]["url"] == "about:blank"


def main():
    address = serve_site()
    with tempfile.TemporaryDirectory(ignore_cleanup_errors=True) as profile:
        with Chromium(profile) as browser:
            browser.open(address)
            check_mangled_addresses_open_and_are_rewritten(browser, address)
            check_the_page_works_with_a_user_name(browser, address)
            check_each_step_for_back_has_its_own_settings(browser, address)
            check_the_address_keeps_up_with_a_long_drag(browser, address)


main()
