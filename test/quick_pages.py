#!/usr/bin/env python3
"""Times each click and key in Chromium, on minutes that are as long as they may be."""
import time
from driving import chromium, joined, served

ALLOWED_SECONDS = 0.5
GEESE = "Six geese chased the vicar across the green. Nobody was hurt."

DRAFTS = {
    "1,600 short paragraphs": [GEESE] * 1600,
    "580 paragraphs of 171 characters": [GEESE + " Nobody was hurt." * 6 + " So far."] * 580,
    "one paragraph": ["Nobody was hurt. " * 5870 + GEESE],
}


class Stopwatch:
    """Takes steps in a tab, and keeps each one's name and seconds."""

    def __init__(self, tab):
        self.tab, self.steps = tab, []

    def time(self, step, act, target, text):
        """The step lasts until the page has been drawn with that text."""
        began = time.monotonic()
        act()
        self.tab.wait_for(target, text)
        self.steps.append((step, time.monotonic() - began))

    def click(self, target, text, then):
        point = self.tab.find(target, text)
        self.time(f"clicking “{text}”", lambda: self.tab.click_at(point), *then)

    def type_keys(self, field, text):
        self.tab.run("field => document.querySelector(field).select()", field)
        for at, key in enumerate(text):
            self.time(f"typing “{key}”", lambda: self.tab.press(key), "dialog ins", text[: at + 1])

    def choose_words(self, within):
        """Chooses from "Six" to "vicar", by dragging, by clicking and with the arrow keys."""
        word, last_chosen = f"{within} .words", f"{within} .chosen"
        ends = [self.tab.find(word, "geese"), self.tab.find(word, "chased")]
        self.time("dragging", lambda: self.tab.drag(*ends), last_chosen, "chased")
        self.tab.run("() => getSelection().removeAllRanges()")
        self.click(word, "Six", then=(last_chosen, "Six"))
        self.click(word, "vicar", then=(last_chosen, "vicar"))
        for key, last in [("ArrowRight", "across"), ("ArrowLeft", "vicar")]:
            self.time(f"pressing {key}", lambda: self.tab.press(key, shift=True), last_chosen, last)


def check_all_is_there(tab, paragraphs):
    count_finds = "() => { let count = 0; while (find('geese chased')) count++; getSelection().empty(); return count }"
    assert tab.run(count_finds) == len(paragraphs), "Find should reach every paragraph."
    tab.send("Emulation.setEmulatedMedia", media="print")
    printed = tab.run("() => [...document.querySelectorAll('p .words')].map(it => it.innerText)")
    assert printed == paragraphs, "Every paragraph should be printed."
    tab.send("Emulation.setEmulatedMedia", media="")


def send_a_request(watch, ann, meeting, paragraphs):
    watch.tab.open(ann, f"/minutes/{meeting}", ".words")
    check_all_is_there(watch.tab, paragraphs)
    watch.click(".paper .words", "Nobody", then=(".chosen", "Nobody"))
    watch.choose_words(".paper")
    watch.click("button", "Propose a correction", then=("dialog mark", "Six geese chased the vicar"))
    watch.type_keys("[name=wording]", "Nine")
    watch.click("label", "I spoke", then=("input:checked", "spoke"))
    watch.click("button", "Send to the clerk", then=(".margin ins", "Nine"))
    [request] = ann.call("requests/mine_on", meeting_id=meeting)
    assert request["quote"]["item"] == f"Item 1.{len(paragraphs)}"
    assert request["quote"]["strike"] == "Six geese chased the vicar"


def settle_it(watch, clerk, meeting):
    watch.tab.open(clerk, f"/minutes/{meeting}/review", ".words")
    watch.choose_words(".paper")
    watch.click("button", "Correct or annotate", then=("#wording", "Six geese chased the vicar"))
    watch.choose_words("dialog")
    watch.type_keys("#wording", "Ten")
    watch.click("button", "Recommend for 1 request", then=(".margin .recommended", "Ten"))


def move_from_the_floor(watch, clerk, meeting):
    clerk.issue(meeting)
    clerk.vote_today(meeting)
    watch.tab.open(clerk, f"/minutes/{meeting}/votes", ".amendment")
    watch.tab.click("button", "Add from the floor")
    watch.tab.wait_for("dialog .words")
    watch.choose_words("dialog")
    watch.type_keys("#wording", "Two")


def slow_steps(tab, clerk, ann, paragraphs):
    """Each step's best of three counts, so that a pause of the machine's own isn't blamed on it."""
    rounds = []
    for _ in range(3):
        watch, meeting = Stopwatch(tab), clerk.publish("\n".join(["1. Geese", *paragraphs]))
        send_a_request(watch, ann, meeting, paragraphs)
        settle_it(watch, clerk, meeting)
        move_from_the_floor(watch, clerk, meeting)
        rounds.append(watch.steps)
        best = [min(tries) for tries in zip(*rounds)]
        slow = [f"{step} took {seconds:.2f} s" for step, seconds in best if seconds >= ALLOWED_SECONDS]
        if not slow:
            break
    return slow


def main():
    with served() as clerk, chromium() as tab:
        ann = joined("Ann Ash", "ann@example.com")
        for shape, paragraphs in DRAFTS.items():
            slow = slow_steps(tab, clerk, ann, paragraphs)
            assert not slow, f"On {shape}, {', '.join(slow)}."


main()
