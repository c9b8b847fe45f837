#!/usr/bin/env python3
"""Times each click and key in Chromium, on minutes that are as long as they may be."""
import time
from driving import chromium, joined, served

ALLOWED_SECONDS = 0.5
GEESE = "Six geese chased the vicar across the green. Nobody was hurt."

# Each draft's last paragraph begins "Six geese chased the vicar", and has neither end of that again.
DRAFTS = {
    "1,600 short paragraphs": [GEESE] * 1600,
    "580 paragraphs of 171 characters": [GEESE + " Nobody was hurt." * 6 + " So far."] * 580,
}


def timed(step, act, target, text):
    """The step lasts until the page has been drawn with that text."""
    began = time.monotonic()
    act()
    tab.wait_for(target, text)
    seconds = time.monotonic() - began
    assert seconds < ALLOWED_SECONDS, f"On {shape}, {step} took {seconds:.2f} s."


def click(target, text, then):
    point = tab.find(target, text)
    timed(f"clicking “{text}”", lambda: tab.click_at(point), *then)


def type_keys(field, text):
    tab.run("field => document.querySelector(field).select()", field)
    for at, key in enumerate(text):
        timed(f"typing “{key}”", lambda: tab.press(key), "dialog ins", text[: at + 1])


def choose_words(within):
    """Chooses from "Six" to "vicar", by dragging, by clicking and with the arrow keys."""
    word, last_chosen = f"{within} .word", f"{within} .word.chosen"
    ends = [tab.find(word, "geese"), tab.find(word, "chased")]
    timed("dragging", lambda: tab.drag(*ends), last_chosen, "chased")
    tab.run("() => getSelection().removeAllRanges()")
    click(word, "Six", then=(last_chosen, "Six"))
    click(word, "vicar", then=(last_chosen, "vicar"))
    for key, last in [("ArrowRight", "across"), ("ArrowLeft", "vicar")]:
        timed(f"pressing {key}", lambda: tab.press(key, shift=True), last_chosen, last)


def send_a_request(meeting, paragraphs):
    tab.open(ann, f"/minutes/{meeting}", ".word")
    drawn = tab.run("() => [...document.querySelectorAll('p .words')].map(it => it.innerText)")
    assert drawn == paragraphs, "The whole draft should be there to search and to print."
    choose_words(".paper")
    click("button", "Propose a correction", then=("dialog mark", "Six geese chased the vicar"))
    type_keys("[name=wording]", "Nine")
    click("label", "I spoke", then=("input:checked", "spoke"))
    click("button", "Send to the clerk", then=(".margin ins", "Nine"))
    [request] = ann.call("requests/mine_on", meeting_id=meeting)
    assert request["passage"] == {"paragraph": len(paragraphs), "start": 0, "end": 5}


def settle_it(meeting):
    tab.open(clerk, f"/minutes/{meeting}/review", ".word")
    choose_words(".paper")
    click("button", "Correct or annotate", then=("#wording", "Six geese chased the vicar"))
    choose_words("dialog")
    type_keys("#wording", "Ten")
    click("button", "Recommend for 1 request", then=(".margin .recommended", "Ten"))


def move_from_the_floor(meeting):
    clerk.issue(meeting)
    clerk.vote_today(meeting)
    tab.open(clerk, f"/minutes/{meeting}/votes", ".amendment")
    tab.click("button", "Add from the floor")
    tab.wait_for("dialog .word")
    choose_words("dialog")
    type_keys("#wording", "Two")


with served() as clerk, chromium() as tab:
    ann = joined("Ann Ash", "ann@example.com")
    for shape, paragraphs in DRAFTS.items():
        meeting = clerk.publish("\n".join(["1. Geese", *paragraphs]))
        send_a_request(meeting, paragraphs)
        settle_it(meeting)
        move_from_the_floor(meeting)
