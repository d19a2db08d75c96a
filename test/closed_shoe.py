#!/usr/bin/env python3
"""Until the sale, the page is the same whatever her foot, apart from the lit screen.

A page test can only ask about the parts that it names. This compares all of the markup, which is
also all that a screen reader has. It plays days until each of the first five customers has had a
double, with her name and her sole, but with a foot at least 7 mm longer or shorter,
and another curl.
"""
import json
import tempfile
from itertools import zip_longest

from chromium import SET_FIELD, Chromium, serve_site

PLAY = """(async setField => {
    // The same days come on every run.
    let seed = 1957
    crypto.getRandomValues = array => {
        const bytes = new Uint8Array(array.buffer, array.byteOffset, array.byteLength)
        for (const i in bytes) bytes[i] = (seed = seed * 48271 % 2147483647) >> 8
        return array
    }

    const find = selector => document.querySelector(selector)
    const wait = time => new Promise(done => setTimeout(done, time))
    const click = async label => {
        [...document.querySelectorAll("button")].find(it => it.textContent == label).click()
        await wait(0)
    }
    const set = async (label, value) => {
        setField(label, value)
        await wait(0)
    }

    // The order of attributes, and an empty class, tell only of what was drawn earlier.
    const markup = (node, leftOut) => {
        if (!node.tagName) return node.textContent
        if (node.matches(leftOut)) return ""
        const attributes = [...node.attributes].map(it => `${it.name}="${it.value}"`)
        const tag = [node.tagName, ...attributes.filter(it => it != 'class=""').sort(), node.value]
        return `<${tag.join(" ")}>${[...node.childNodes].map(it => markup(it, leftOut)).join("")}</>`
    }
    const inEverySize = async leftOut => {
        const pages = []
        for (let size = 25; size >= 17; size--) {
            await set("Shoe size", size)
            pages.push(markup(document.documentElement, leftOut))
        }
        return pages.join("\\n")
    }

    // The wall and her dose go by how long the looks took.
    const examine = async () => {
        const dark = await inEverySize("#wall")
        await click("Switch the beam on")
        const lit = await inEverySize("#wall, #dose, .dose, #screen, .verdicts p:first-child")
        await set("Shoe size", 25)
        await click("Sell this pair")
        const foot = parseInt(find(".cause-room small").textContent.match(/\\d+/))
        return { dark, lit, foot, curl: find(".locked p:last-child b").textContent }
    }

    await click("Ruler")
    await set("Bone to follow", "Big toe, tip bone")
    await wait(1500)
    await click("Open the shop")
    const firsts = [], doubles = []
    while (doubles.filter(Boolean).length < 5) {
        for (let turn = 0; turn < 5; turn++) {
            const sole = find(".locked b").textContent, first = firsts[turn]
            if (!first) {
                firsts[turn] = { sole, ...await examine() }
            } else if (sole == first.sole && !doubles[turn]) {
                const her = await examine()
                if (Math.abs(her.foot - first.foot) >= 7 && her.curl != first.curl) doubles[turn] = her
            } else {
                await click("Sell this pair")
            }
            await click(turn < 4 ? "Next customer" : "Another day")
        }
    }
    return JSON.stringify([firsts, doubles])
})"""

address = serve_site()
with tempfile.TemporaryDirectory(ignore_cleanup_errors=True) as profile:
    with Chromium(profile) as browser:
        browser.open(address)
        browser.still_toes()
        firsts, doubles = json.loads(browser.run(f"{PLAY}({SET_FIELD})"))

assert [her["foot"] for her in firsts] == [172, 184, 168, 177, 181]
for first, double in zip(firsts, doubles):
    for beam in ["dark", "lit"]:
        assert "8½ · 174 mm" in first[beam] and "12½ · 206 mm" in first[beam]
        for one, other in zip_longest(first[beam].split("<"), double[beam].split("<")):
            assert one == other, f"at {first['foot']} mm it's <{one}, and at {double['foot']} <{other}"
