#!/usr/bin/env python3
"""Takes the longest minutes that are allowed through the built server, from typing to approval and listing."""
import timeit
from driving import day, served

LIMIT = 100_000
UPCOMING = {"closes_on": day(2), "vote_on": day(2)}
TIE = {"in_favour": 99, "against": 99, "abstaining": 99}
LONGEST_WORDING = "🪿 " * 999 + "🪿🪿"


def move_the_longest_amendments(clerk, meeting):
    """Fills the floor, and then corrects, removes and moves again its last amendment."""
    motion = {"wording": LONGEST_WORDING, "mover": "🪿" * 100, "seconder": "🦢" * 100}
    for at in range(50):
        passage = {"paragraph": at + 1, "start": 1, "end": 2}
        clerk.call("moving/add", meeting_id=meeting, edition=20, passage=passage, motion=motion)

    shorter = {**motion, "wording": "swans"}
    last = clerk.tally(meeting)["lines"][-1]
    clerk.call("moving/correct", meeting_id=meeting, seen=last, passage=passage, motion=shorter)
    clerk.call("voting/clear", meeting_id=meeting, seen=clerk.tally(meeting)["lines"][-1])
    clerk.call("moving/remove", meeting_id=meeting, seen=clerk.tally(meeting)["lines"][-1])
    clerk.call("moving/add", meeting_id=meeting, edition=20, passage=passage, motion=motion)


def correct_the_longest_minutes(clerk):
    paragraph = "Six geese ate the café’s £4 buns. " + " ".join(["Nobody was hurt."] * 27)
    count = LIMIT // (len(paragraph) + 1)
    meeting = clerk.publish("\n".join(["1. Geese"] + [paragraph] * count).ljust(LIMIT))
    for at in range(count):
        passage = {"paragraph": at + 1, "start": 0, "end": 1}
        clerk.call("settling/recommend", meeting_id=meeting, request_ids=[], passage=passage, wording=f"Some {at}")

    assert len(clerk.call("review/margin", meeting_id=meeting)["recommended"]) == count
    for _ in range(19):
        clerk.issue(meeting)
        clerk.call("sheets/recall", meeting_id=meeting, seen=clerk.tally(meeting))
    clerk.issue(meeting)
    editions = clerk.call("minutes/record", id=meeting)["editions"]
    assert [edition["number"] for edition in editions] == list(range(1, 21))

    assert not clerk.call("drafting/would_end_requests", id=meeting, timetable=UPCOMING)
    clerk.vote_today(meeting)
    move_the_longest_amendments(clerk, meeting)
    clerk.call("voting/carry_rest", meeting_id=meeting, seen=clerk.tally(meeting), count=TIE)
    verdicts = [line["verdict"] for line in clerk.tally(meeting)["lines"]]
    assert verdicts == [{"outcome": "carried", "count": TIE}] * (count + 50)
    for at, line in enumerate(clerk.tally(meeting)["lines"]):
        outcome = "carried" if at % 2 or at >= count else "lost"
        clerk.call("voting/record", meeting_id=meeting, seen=line, outcome=outcome, count=TIE)
    clerk.call("approval/approve", meeting_id=meeting, seen=clerk.tally(meeting))

    approved = clerk.call("minutes/record", id=meeting)["approval"]["text"]
    expected = [paragraph.replace("Six", f"Some {at}") if at % 2 else paragraph for at in range(count)]
    expected[:50] = [text.replace("geese", LONGEST_WORDING) for text in expected[:50]]
    assert [" ".join(entry["words"]) for entry in approved] == ["Geese"] + expected
    totals = [(it["carried"], it["amendments"]) for it in clerk.call("minutes/list")]
    assert totals == [(count // 2 + 50, count + 50)]


def time_the_lists(clerk):
    lists = ["minutes/list", "review/workloads"]
    return {name: min(timeit.repeat(lambda: clerk.call(name), number=1, repeat=30)) for name in lists}


def list_years_of_minutes(clerk):
    """Twice the meetings should take about twice as long to list, however long their minutes are."""
    for _ in range(50):
        clerk.publish("1. Geese")
    before = time_the_lists(clerk)
    for _ in range(50):
        clerk.publish("1. Geese\n" + "a " * 49_000)
    for name, seconds in time_the_lists(clerk).items():
        assert seconds < 8 * before[name], f"{name} went from {before[name]:.4f} s to {seconds:.4f} s"


def main():
    with served() as clerk:
        correct_the_longest_minutes(clerk)
        list_years_of_minutes(clerk)


main()
