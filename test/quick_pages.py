#!/usr/bin/env python3
"""Times each click and key in Chromium, on minutes that are as long as they may be."""
import time
from driving import chromium, joined, served

ALLOWED_SECONDS = 0.5
GEESE = "Six geese chased the vicar across the green. Nobody was hurt."

# Each draft's last paragraph begins "Six geese chased the vicar", and has none of those words again.
DRAFTS = {
    "1,600 short paragraphs": [GEESE] * 1600,
}


def timed(step, act, target, text):
    """The step lasts until the page has been drawn with that text."""
    began = time.monotonic()
    act()
    tab.wait_for(target, text)
    seconds = time.monotonic() - began
    assert seconds < ALLOWED_SECONDS, f"On {shape}, {step} took {seconds:.2f} s."


def click(target, text, then):
    point = tab.find(target, text)
    timed(f"clicking “{text}”", lambda: tab.click_at(point), *then)


def type_keys(field, text):
    tab.run("field => document.querySelector(field).select()", field)
    for at, key in enumerate(text):
        timed(f"typing “{key}”", lambda: tab.press(key), "dialog ins", text[: at + 1])


def send_a_request(meeting, paragraphs):
    tab.open(ann, f"/minutes/{meeting}", ".word")
    click(".word", "Six", then=(".choice-bar", "“Six”"))
    click(".word", "vicar", then=(".choice-bar", "“Six geese chased the vicar”"))
    click("button", "Propose a correction", then=("dialog mark", "Six geese chased the vicar"))
    type_keys("[name=wording]", "Nine")
    click("label", "I spoke", then=("input:checked", "spoke"))
    click("button", "Send to the clerk", then=(".margin ins", "Nine"))
    [request] = ann.call("requests/mine_on", meeting_id=meeting)
    assert request["passage"] == {"paragraph": len(paragraphs), "start": 0, "end": 5}


with served() as clerk, chromium() as tab:
    ann = joined("Ann Ash", "ann@example.com")
    for shape, paragraphs in DRAFTS.items():
        meeting = clerk.publish("\n".join(["1. Geese", *paragraphs]))
        send_a_request(meeting, paragraphs)
