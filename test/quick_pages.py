#!/usr/bin/env python3
"""Times each click and key in Chromium, on minutes that are as long as they may be."""
import time
from driving import chromium, joined, served

ALLOWED_SECONDS = 0.5
GEESE = "Six geese chased the vicar across the green. Nobody was hurt."

DRAFTS = {
    "1,600 short paragraphs": [GEESE] * 1600,
    "580 paragraphs of 171 characters": [GEESE + " Nobody was hurt." * 6 + " So far."] * 580,
    "one paragraph": ["Nobody was hurt. " * 5870 + GEESE],
}


def timed(step, act, target, text):
    """The step lasts until the page has been drawn with that text."""
    began = time.monotonic()
    act()
    tab.wait_for(target, text)
    steps.append((step, time.monotonic() - began))


def click(target, text, then):
    point = tab.find(target, text)
    timed(f"clicking “{text}”", lambda: tab.click_at(point), *then)


def type_keys(field, text):
    tab.run("field => document.querySelector(field).select()", field)
    for at, key in enumerate(text):
        timed(f"typing “{key}”", lambda: tab.press(key), "dialog ins", text[: at + 1])


def choose_words(within):
    """Chooses from "Six" to "vicar", by dragging, by clicking and with the arrow keys."""
    word, last_chosen = f"{within} .words", f"{within} .chosen"
    ends = [tab.find(word, "geese"), tab.find(word, "chased")]
    timed("dragging", lambda: tab.drag(*ends), last_chosen, "chased")
    tab.run("() => getSelection().removeAllRanges()")
    click(word, "Six", then=(last_chosen, "Six"))
    click(word, "vicar", then=(last_chosen, "vicar"))
    for key, last in [("ArrowRight", "across"), ("ArrowLeft", "vicar")]:
        timed(f"pressing {key}", lambda: tab.press(key, shift=True), last_chosen, last)


def check_all_is_there(paragraphs):
    count_finds = "() => { let count = 0; while (find('geese chased')) count++; getSelection().empty(); return count }"
    assert tab.run(count_finds) == len(paragraphs), "Find should reach every paragraph."
    tab.send("Emulation.setEmulatedMedia", media="print")
    printed = tab.run("() => [...document.querySelectorAll('p .words')].map(it => it.innerText)")
    assert printed == paragraphs, "Every paragraph should be printed."
    tab.send("Emulation.setEmulatedMedia", media="")


def send_a_request(meeting, paragraphs):
    tab.open(ann, f"/minutes/{meeting}", ".words")
    check_all_is_there(paragraphs)
    click(".paper .words", "Nobody", then=(".chosen", "Nobody"))
    choose_words(".paper")
    click("button", "Propose a correction", then=("dialog mark", "Six geese chased the vicar"))
    type_keys("[name=wording]", "Nine")
    click("label", "I spoke", then=("input:checked", "spoke"))
    click("button", "Send to the clerk", then=(".margin ins", "Nine"))
    [request] = ann.call("requests/mine_on", meeting_id=meeting)
    assert request["quote"]["item"] == f"Item 1.{len(paragraphs)}"
    assert request["quote"]["strike"] == "Six geese chased the vicar"


def settle_it(meeting):
    tab.open(clerk, f"/minutes/{meeting}/review", ".words")
    choose_words(".paper")
    click("button", "Correct or annotate", then=("#wording", "Six geese chased the vicar"))
    choose_words("dialog")
    type_keys("#wording", "Ten")
    click("button", "Recommend for 1 request", then=(".margin .recommended", "Ten"))


def move_from_the_floor(meeting):
    clerk.issue(meeting)
    clerk.vote_today(meeting)
    tab.open(clerk, f"/minutes/{meeting}/votes", ".amendment")
    tab.click("button", "Add from the floor")
    tab.wait_for("dialog .words")
    choose_words("dialog")
    type_keys("#wording", "Two")


with served() as clerk, chromium() as tab:
    ann = joined("Ann Ash", "ann@example.com")
    for shape, paragraphs in DRAFTS.items():
        # Each step's best of three counts, so that a pause of the machine's own isn't blamed on it.
        rounds = []
        for _ in range(3):
            rounds.append(steps := [])
            meeting = clerk.publish("\n".join(["1. Geese", *paragraphs]))
            send_a_request(meeting, paragraphs)
            settle_it(meeting)
            move_from_the_floor(meeting)
            best = [min(tries) for tries in zip(*rounds)]
            slow = [f"{step} took {seconds:.2f} s" for step, seconds in best if seconds >= ALLOWED_SECONDS]
            if not slow:
                break
        assert not slow, f"On {shape}, {', '.join(slow)}."
