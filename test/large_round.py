#!/usr/bin/env python3
"""Runs two rounds far larger than a real one through the built server, with real threads.

One has a second look. It checks each decision against a rule that's written another way, by two
cutoff scores, the draw with Python's own SHA-256, and the reviewers' means with its decimals.
Each has a tie to every proposal, from both sides.
"""
import hashlib
import random
import re
import urllib.error
from concurrent.futures import ThreadPoolExecutor
from decimal import ROUND_HALF_UP, Decimal

from built_server import invited, running, signed_in

PROPOSALS, REVIEWERS, GRAINS, PRESSES = 300, 5, 40, 8


def scored_round(curator, reviewers, is_split):
    """Returns the round's id, and each proposal's scores by its number."""
    round_id = curator.call("rounds/start", details={"title": "Bennu", "grains": GRAINS})
    people = [person["id"] for person in curator.call("people/list") if not person["is_you"]]
    curator.call("panel/seat", round_id=round_id, people=people)

    chance, scores = random.Random(1), {}
    content = {"title": "t" * 160, "laboratory": "l" * 160, "summary": "s" * 5000}
    for _ in range(PROPOSALS):
        number = curator.call("proposals/add", round_id=round_id, content=content)
        merit = chance.randint(1, 9) if number > 10 else 10
        scores[number] = [max(1, merit - chance.randint(0, merit % 2)) for _ in reviewers]
        if is_split:
            scores[number][number % REVIEWERS] = 1

    def score_all(seat):
        for number, given in scores.items():
            change = {"was": None, "now": {"score": given[seat], "note": "n" * 5000}}
            reviewers[seat].call(
                "scoring/give", round_id=round_id, number=number, revision=1, change=change
            )

    with ThreadPoolExecutor(REVIEWERS) as threads:
        list(threads.map(score_all, range(REVIEWERS)))
    return round_id, scores


def press_together(curator, export, **arguments):
    """Checks that just one press works, and that the others are told that it has."""

    def press(_):
        try:
            curator.call(export, **arguments)
            return True
        except urllib.error.HTTPError as refusal:
            assert re.search(b"already (opened|drawn|set this round aside)", refusal.read()), refusal
            return False

    with ThreadPoolExecutor(PRESSES) as threads:
        assert sum(threads.map(press, range(PRESSES))) == 1


def take_second_look(curator, reviewers, round_id, scores):
    """Has everyone score each disputed proposal again, and returns the scores that count."""
    press_together(curator, "second_look/open", round_id=round_id, missing=PROPOSALS)
    disputed = [number for number, given in scores.items() if max(given) - min(given) >= 2]
    assert len(disputed) > PROPOSALS / 2
    counted = scores | {
        number: [max(score, max(scores[number]) - number % 2) for score in scores[number]]
        for number in disputed
    }

    def score_again(seat):
        for number in disputed:
            proposal = {"round_id": round_id, "number": number}
            shown = reviewers[seat].call("second_look/dispute", **proposal)["first_assessments"]
            assert [first["score"] for first in shown] == sorted(scores[number])
            change = {"was": None, "now": {"score": counted[number][seat], "note": "n" * 5000}}
            reviewers[seat].call(
                "second_look/give", **proposal, first_scores=len(shown), change=change
            )

    with ThreadPoolExecutor(REVIEWERS) as threads:
        list(threads.map(score_again, range(REVIEWERS)))
    return counted


def enter_ties(curator, round_id, tied):
    """Ties one person to every proposal from both sides, and takes them off the panel."""
    [tied_id] = [row["id"] for row in curator.call("people/list") if row["name"] == "tied"]
    ties, declared, recorded = [], "d" * 160, "r" * 160
    for number in range(1, PROPOSALS + 1):
        proposal = {"round_id": round_id, "number": number}
        tied.call("ties/declare", **proposal, reason=declared)
        curator.call("ties/record", **proposal, reviewer_id=tied_id, reason=recorded)
        ties += [(number, declared), (number, recorded)]

    counts = [row["scores"] for row in tied.call("panel/list", round_id=round_id)]
    assert counts == [{"given": 0, "wanted": 0, "outdated": 0}] * (REVIEWERS + 1)
    curator.call("panel/unseat", round_id=round_id, reviewer_id=tied_id, scores_given=0)
    return ties


def expected_outcomes(scores, seed):
    last_low_in = sorted(map(min, scores.values()), reverse=True)[GRAINS - 1]
    first_high_out = sorted(map(max, scores.values()), reverse=True)[GRAINS]
    accepted = [number for number in scores if min(scores[number]) > first_high_out]
    declined = [number for number in scores if max(scores[number]) < last_low_in]
    close = [number for number in scores if number not in accepted + declined]
    close.sort(key=lambda number: hashlib.sha256(f"{seed}:{number}".encode()).digest())
    left = GRAINS - len(accepted)
    groups = {"accepted": accepted, "won": close[:left], "lost": close[left:], "declined": declined}
    assert all(groups.values()), "the scores should lead to every outcome"
    return {number: outcome for outcome, numbers in groups.items() for number in numbers}


def expected_figures(scores, seat):
    mean = Decimal(sum(given[seat] for given in scores.values())) / len(scores)
    alone = [given for given in scores.values() if given.count(given[seat]) == 1]
    return {
        "mean": float(mean.quantize(Decimal("0.1"), ROUND_HALF_UP)),
        "lowest_on": sum(given[seat] == min(given) for given in alone),
        "highest_on": sum(given[seat] == max(given) for given in alone),
    }


def check_figures(curator, round_id, scores):
    names = {row["id"]: row["name"] for row in curator.call("panel/list", round_id=round_id)}
    rows = curator.call("figures/of_panel", round_id=round_id)["reviewers"]
    assert {names[row["reviewer_id"]]: row["figures"] for row in rows} == {
        f"reviewer{seat}": expected_figures(scores, seat) for seat in range(REVIEWERS)
    }


def play(log):
    curator = signed_in("admin@example.com")
    reviewers = [invited(curator, log, f"reviewer{seat}") for seat in range(REVIEWERS)]
    tied = invited(curator, log, "tied")
    for is_split in False, True:
        play_round(curator, reviewers, tied, is_split)


def play_round(curator, reviewers, tied, is_split):
    round_id, scores = scored_round(curator, reviewers, is_split)
    if is_split:
        scores = take_second_look(curator, reviewers, round_id, scores)

    ties = enter_ties(curator, round_id, tied)
    readiness = curator.call("locking/readiness", round_id=round_id)
    curator.call("locking/lock", round_id=round_id, seen=readiness)
    press_together(curator, "decision/draw", round_id=round_id)

    decision = reviewers[0].call("decision/one", round_id=round_id)
    outcomes = {row["entry"]["number"]: row["outcome"] for row in decision["placings"]}
    assert outcomes == expected_outcomes(scores, decision["drawn"]["seed"])

    press_together(curator, "rounds/set_aside", id=round_id, reason="r" * 160)
    assert reviewers[0].call("decision/one", round_id=round_id) == decision | {"is_set_aside": True}
    check_figures(curator, round_id, scores)
    listed = reviewers[0].call("ties/of_round", round_id=round_id)
    assert [(row["number"], row["reason"]) for row in listed] == ties


with running() as server_log:
    play(server_log)
