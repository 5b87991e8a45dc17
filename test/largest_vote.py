#!/usr/bin/env python3
"""Holds the largest vote that the limits allow on the built server, over real sockets.

The server is killed during the count. Its results and statements are then compared with a count in
Python's fractions, whose denominators grow to hundreds of digits. To keep that one quick, the
residents choose among a few dozen ballots.

An argument turns top-ups on, with that minimum. Half of the ballots are then blank and the projects
cost more, so that many rounds need a top-up, and the money runs out.
"""
import math
import os
import random
import socket
import subprocess
import sys
import time
from collections import Counter
from concurrent.futures import ThreadPoolExecutor
from fractions import Fraction

RESIDENTS, PROJECTS, BUDGET, CLIENTS = 50_000, 100, 10**12, 100
PORT, TOKEN = int(os.environ["PORT"]), os.urandom(16).hex()
TITLE, DESCRIPTION = "題" * 100, "述" * 1000
MINIMUM = int(sys.argv[1]) if sys.argv[1:] else None

rng = random.Random(1)
costs = {n: rng.randrange(BUDGET // 200, BUDGET // 70) for n in range(1, PROJECTS + 1)}
choices = [frozenset(rng.sample(sorted(costs), rng.randint(1, PROJECTS))) for _ in range(40)]
if MINIMUM:
    costs = {number: cost * 5 // 4 for number, cost in costs.items()}
    choices += [frozenset()] * 40
ballots = [rng.choice(choices) for _ in range(RESIDENTS)]
voters = Counter(ballots)


def expected_count():
    """Returns each round's project, charge, top-up and details, and what each ballot has left."""
    purses = {ballot: Fraction(BUDGET, RESIDENTS) for ballot in voters}
    waiting, rounds, top_up, barred = dict(costs), [], 0, {}
    while True:
        poorest_first, offers = sorted(voters, key=purses.get), []
        for number, unpaid in waiting.items():
            if number in barred:
                continue
            supporters = [ballot for ballot in poorest_first if number in ballot]
            payers = sum(voters[ballot] for ballot in supporters)
            for ballot in supporters:
                if purses[ballot] * payers >= unpaid:
                    offers.append((Fraction(unpaid, payers), number))
                    break
                unpaid -= purses[ballot] * voters[ballot]
                payers -= voters[ballot]
        if not offers:
            barred = obstacles(waiting)
            if not MINIMUM or barred.keys() == waiting.keys():
                return rounds, purses
            top_up = min(dollars_needed(number, purses) for number in waiting.keys() - barred)
            purses = {ballot: purse + top_up for ballot, purse in purses.items()}
            continue
        charge, winner = min(offers)
        del waiting[winner]
        details = explanation(winner, offers, waiting, purses, barred)
        if top_up:
            least = "the least that made an eligible project affordable"
            details.insert(0, f"First, every share was topped up by NT${top_up:,}, {least}.")
        rounds.append((winner, charge, top_up, details))
        top_up, barred = 0, obstacles(waiting) if any(added for _, _, added, _ in rounds) else {}
        for ballot in voters:
            if winner in ballot:
                purses[ballot] -= min(purses[ballot], charge)


def obstacles(unfunded):
    """Returns why each of these projects isn't eligible, if it isn't and top-ups are on."""
    left, reasons = BUDGET - sum(costs[number] for number in costs if number not in unfunded), {}
    for number in unfunded if MINIMUM else []:
        if (approvals := support(number)) < MINIMUM:
            reasons[number] = f"It had {approvals:,} supporters, and top-ups need {MINIMUM:,}."
        elif costs[number] > left:
            reasons[number] = f"It cost more than the NT${left:,} left in the budget."
    return reasons


def dollars_needed(number, purses):
    return math.ceil((costs[number] - held(number, purses)) / support(number))


def explanation(winner, offers, losers, purses, barred):
    """Returns the details of a ROUND that began with these purses."""
    charges = {number: charge for charge, number in offers}
    lowest = charges[winner]
    payers = [ballot for ballot in voters if winner in ballot]
    in_full = sum(voters[ballot] for ballot in payers if purses[ballot] >= lowest)
    in_part = sum(voters[ballot] for ballot in payers if purses[ballot] < lowest)
    lines = [
        f"Its maximum charge, {shown(lowest)}, was the lowest of any affordable project.",
        f"{in_full:,} supporters paid that much.",
    ]
    if in_part:
        lines.append(f"{in_part:,} supporters had less, and paid whatever was left.")
    for number in losers:
        if number in barred:
            lines.append(f"{priced(number)}: {barred[number]}")
        elif number in charges:
            lines.append(f"{priced(number)}: Would have charged up to {shown(charges[number])}.")
        else:
            lines.append(f"{priced(number)}: Out of reach. {shortfall(number, purses)}")
    return lines


def support(number):
    return sum(voters[ballot] for ballot in voters if number in ballot)


def held(number, purses):
    return sum(purses[ballot] * voters[ballot] for ballot in voters if number in ballot)


def shortfall(number, purses):
    return f"Its {support(number):,} supporters had {shown(held(number, purses))} left."


def priced(number):
    return f"#{number} {TITLE}, NT${costs[number]:,}"


def shown(amount):
    cents = int(amount * 100 + Fraction(1, 2))
    if amount.denominator == 1:
        return f"NT${cents // 100:,}"
    return f"{'' if cents == amount * 100 else 'about '}NT${cents // 100:,}.{cents % 100:02}"


class Client:
    def __init__(self):
        connection = socket.create_connection(("127.0.0.1", PORT), timeout=60)
        self.stream = connection.makefile("rwb")
        self.read()

    def read(self):
        lines = []
        while (line := self.stream.readline()) != b"\r\n":
            assert line, "the server hung up"
            lines.append(line.decode().strip())
        return lines

    def send(self, line):
        self.stream.write(line.encode() + b"\r\n")
        self.stream.flush()
        return self.read()

    def run(self, line):
        reply = self.send(line)
        assert reply[0].startswith("OK "), (line, reply)
        return reply


def start_server():
    command = [os.environ["PROGRAM"], "--listen", f"127.0.0.1:{PORT}"]
    environment = {**os.environ, "ORGANIZER_TOKEN": TOKEN}
    server = subprocess.Popen(command, env=environment, stdout=subprocess.PIPE)
    assert server.stdout.readline().startswith(b"listening on")
    return server


def enroll_and_vote(first):
    """Does that for every hundredth resident, and returns their codes."""
    client, residents = Client(), range(first, RESIDENTS, CLIENTS)
    client.run(f"ORGANIZER {TOKEN}")
    codes = {i: client.run(f"ENROLL {'名' * 65}{i:>5}")[1] for i in residents}
    for i in residents:
        client.run(f"LOGIN {codes[i]}")
        if ballots[i]:
            client.run("APPROVE " + " ".join(map(str, ballots[i])))
        client.run("CONFIRM")
    return codes


def hold_vote():
    organizer = Client()
    organizer.run(f"ORGANIZER {TOKEN}")
    organizer.run(f"BUDGET {BUDGET}")
    for number, cost in costs.items():
        organizer.run(f"PROPOSE {number} {cost} {TITLE} | {DESCRIPTION}")
    if MINIMUM:
        organizer.run(f"TOPUP {MINIMUM}")
    organizer.run("OPEN")

    codes = {}
    with ThreadPoolExecutor(CLIENTS) as pool:
        for some in pool.map(enroll_and_vote, range(CLIENTS)):
            codes.update(some)
    assert organizer.send("ENROLL one too many")[0].startswith("ERR roll_full ")
    respaced = f"{'名' * 65} 0"
    assert organizer.send(f"ENROLL {respaced}")[0].startswith("ERR name_taken ")
    codes[0] = organizer.run(f"REISSUE {respaced}")[1]
    organizer.run("CLOSE")
    return codes


def check_results(codes):
    client, began = Client(), time.monotonic()
    while client.send("RESULTS")[0].startswith("ERR counting "):
        assert time.monotonic() - began < (60 if MINIMUM else 300), "the count didn't finish"
        time.sleep(0.2)
    print(f"the count took {time.monotonic() - began:.1f} s")

    rounds, purses = expected_count()
    assert len(rounds) > 80, "this vote is meant to have many rounds"
    top_ups = [f"Top-up: NT${added:,} for every share." for _, _, added, _ in rounds if added]
    assert not MINIMUM or len(top_ups) > 30, "this vote is meant to have many top-ups"
    results = client.run("RESULTS")
    assert [line for line in results if line.startswith("Top-up: ")] == top_ups
    lines = [line for line in results if line.startswith("Round ")]
    assert len(lines) == len(rounds)
    for at, (line, (number, charge, _, details)) in enumerate(zip(lines, rounds), 1):
        assert line.startswith(f"Round {at}: #{number} "), line
        assert line.endswith(f" at up to {shown(charge)} a supporter."), line
        assert client.run(f"ROUND {at}")[1:] == details, at

    unfunded = sorted(costs.keys() - {number for number, _, _, _ in rounds})
    assert unfunded, "this vote is meant to leave some projects unfunded"
    barred = obstacles(unfunded)
    assert [line for line in results if line.startswith("Not funded: ")] == [
        f"Not funded: {priced(number)}. {barred.get(number) or shortfall(number, purses)}"
        for number in unfunded
    ]

    approvals = {n: f"Approved by {support(n):,} of {RESIDENTS:,} voters." for n in costs}
    assert client.run("PROJECTS")[1:] == [f"{priced(n)}. {approvals[n]}" for n in costs]
    for number in costs:
        assert client.run(f"PROJECT {number}")[1:] == [DESCRIPTION, approvals[number]]

    for ballot, left in purses.items():
        client.run(f"LOGIN {codes[ballots.index(ballot)]}")
        share = client.run("SHARE")
        if MINIMUM:
            assert share.pop().startswith("Top-ups are imaginary")
            totals = [line for line in share if line.startswith("Topped up by NT$")]
            shown_total = sum(int(line.split()[3][3:].replace(",", "")) for line in totals)
            assert shown_total == sum(added for _, _, added, _ in rounds)
            share = [line for line in share if line not in totals]
        assert share[-1] == f"Unspent: {shown(left)}.", share[-1]
        assert len(share) == len(ballot) + 2


server = start_server()
try:
    all_codes = hold_vote()
    server.kill()
    server.wait()
    server = start_server()
    check_results(all_codes)
    server.terminate()
    assert server.wait(10) == 0
finally:
    server.kill()
