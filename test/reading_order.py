#!/usr/bin/env python3
"""Measures where Chromium draws each character, on each screen that shows a name, whatever is in the name."""
import re
from driving import chromium, joined, served

# Every character that sets a direction, ends the setting of one, or ends a paragraph.
OPENERS = "\u061c\u200e\u200f\u202a\u202b\u202d\u202e\u2066\u2067\u2068"
CLOSERS = "\u202c\u2069\n\r\x1c\x1d\x1e\x85\u2028\u2029"

PEOPLE = {
    "ed.brown@example.com": "Ed Brown",
    "moc.elpmaxe@nworb.de": "Ed Brown \u202e",
    "sarah@example.com": "שרה כהן",
    "דן@163.com": "דן כהן",
    "123@example.com": "רות כהן",
    "long@example.com": "Brown " + "W" * 94,
    **{f"opener{at}@example.com": f"Brown {mark}" for at, mark in enumerate(OPENERS)},
    **{f"closer{at}@example.com": f"Brown{mark}\u202e" for at, mark in enumerate(CLOSERS)},
    **{f"hebrew{at}@example.com": f"כהן{mark}לוי" for at, mark in enumerate(CLOSERS)},
}

# The visible text, a block at a time, with where each character is.
BLOCKS = """() => {
    const blocks = new Map(), range = new Range()
    const texts = document.createTreeWalker(document.querySelector("dialog[open]") ?? document.body, NodeFilter.SHOW_TEXT)
    while (texts.nextNode()) {
        const node = texts.currentNode
        let block = node.parentElement
        while (getComputedStyle(block).display == "inline") block = block.parentElement
        if (!blocks.has(block)) blocks.set(block, [])
        for (let at = 0; at < node.length; at++) {
            range.setStart(node, at)
            range.setEnd(node, at + 1)
            const box = range.getClientRects()[0]
            if (box?.width) blocks.get(block).push([node.data[at], box.left, box.top, box.bottom])
        }
    }
    return [...blocks.values()]
}"""

faults = []


def lines_of(block):
    lines, bottom = [], float("-inf")
    for character in block:
        _, _, top, next_bottom = character
        if (top + next_bottom) / 2 > bottom:
            lines.append([])
            bottom = next_bottom
        lines[-1].append(character)
    return lines


def text_of(characters):
    return "".join(character[0] for character in characters)


def read(tab, screen):
    """Checks that all but the Hebrew runs from left to right, and returns each block as it's drawn."""
    blocks = []
    for block in tab.run(BLOCKS):
        blocks.append("")
        for line in lines_of(block):
            drawn = sorted(line, key=lambda character: character[1])
            meant, seen = ([it for it in text_of(order) if "!" <= it <= "~"] for order in (line, drawn))
            if seen != meant:
                faults.append(f"{screen}: {ascii(text_of(line))} is drawn as {ascii(text_of(drawn))}")
            blocks[-1] += text_of(drawn)
    return blocks


def read_senders(tab, screen):
    blocks = read(tab, screen)
    for expected in [address.replace("דן", "ןד") for address in PEOPLE] + ["ןהכ הרש"]:
        if expected not in blocks:
            faults.append(f"{screen}: {ascii(expected)} isn't drawn by itself")


def read_the_clerks_screens(tab, clerk, meeting, width):
    tab.open(clerk, "/people", "li", width)
    read_senders(tab, "People")
    tab.open(clerk, f"/minutes/{meeting}/review", ".memory", width)
    read_senders(tab, "The margin")
    tab.click("button", "Settle the next passage")
    tab.wait_for("#wording")
    tab.type("#wording", "Brown כהן")
    tab.wait_for(".alert", "who sent a request")
    read_senders(tab, "Settle")
    assert any(re.fullmatch("This wording will.*Brown.*a request.", block) for block in read(tab, "Settle"))


with served() as clerk, chromium() as tab:
    six = {"paragraph": 1, "start": 0, "end": 1}
    meeting = clerk.publish("1. Geese\nSix geese chased the vicar.", body="מועצה\u2069\u202e")
    for address, name in PEOPLE.items():
        asking = {"passage": six, "wording": "Nine", "basis": "spoke", "explanation": ""}
        resident = joined(name, address)
        resident.call("requests/send", meeting_id=meeting, **asking)

    for width in [360, 1280]:
        read_the_clerks_screens(tab, clerk, meeting, width)

    ids = [memory["id"] for memory in clerk.call("review/margin", meeting_id=meeting)["memories"]]
    clerk.call("settling/recommend", meeting_id=meeting, request_ids=ids[2:], passage=six, wording="Brown כהן")
    clerk.call("settling/decline", meeting_id=meeting, request_ids=ids[:2], reason="Ask Ed Brown \u202e")
    tab.open(clerk, f"/minutes/{meeting}/issue", ".alert")
    read(tab, "The preview")

    clerk.issue(meeting)
    clerk.vote_today(meeting)
    motion = {"wording": "Eight", "mover": "שרה\x1cכהן\u202e", "seconder": "Brown\u2069\u202e"}
    clerk.call("moving/add", meeting_id=meeting, edition=1, passage=six, motion=motion)
    for client, path, target in [
        (clerk, f"/minutes/{meeting}/votes", ".alert"),
        (clerk, "/desk", ".card"),
        (resident, "/requests", ".card"),
        (resident, "/account", ".card"),
        (resident, "/", ".cover"),
    ]:
        tab.open(client, path, target)
        read(tab, path)

assert not faults, "\n".join([f"{len(faults)} lines read wrongly:", *faults])
