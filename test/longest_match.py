#!/usr/bin/env python3
"""Plays the longest possible match on the built server, and checks its analysis against Nim's theory."""
import functools
import json
import operator
import os
import re
import subprocess
import time
import urllib.request

URL = os.environ["URL"]
PASSWORD = "a-long-password"


class Client:
    def __init__(self):
        self.opener = urllib.request.build_opener(
            urllib.request.ProxyHandler({}), urllib.request.HTTPCookieProcessor()
        )

    def call(self, export, **arguments):
        headers = {"content-type": "application/json", "origin": URL}
        request = urllib.request.Request(f"{URL}/_calls/{export}", json.dumps(arguments).encode(), headers)
        with self.opener.open(request, timeout=30) as reply:
            return json.loads(reply.read() or "null")


def signed_in(email):
    client = Client()
    client.call("account/sign_in", email=email, password=PASSWORD)
    return client


def eventually(attempt):
    for _ in range(300):
        try:
            if result := attempt():
                return result
        except OSError:
            pass
        time.sleep(0.1)
    raise TimeoutError("the server didn't answer")


def invited(leader, email):
    leader.call("people/invite", name="Ann", email=email, role="student")
    code = eventually(lambda: re.search(r"/reset#([\w-]+)", open("server.log").read()))[1]
    Client().call("reset/set_password", code=code, password=PASSWORD)
    return signed_in(email)


def nim_sum(heaps):
    return functools.reduce(operator.xor, heaps)


def play():
    leader = eventually(lambda: signed_in("admin@example.com"))
    players = [leader, invited(leader, "ann@example.com")]
    first, second = (player.call("account/me")["id"] for player in players)
    heaps = [20] * 5
    game = {"name": "Big Nim", "heaps": heaps, "takes": list(range(1, 21))}
    seen = {"id": leader.call("games/add", game=game), "game": game}
    leader.call("rounds/start", seen=seen, pairs=[{"first": first, "second": second}])
    match_id = leader.call("matches/current")["id"]

    expected, positions = [], []
    for made in range(100):
        heap = made % 5
        players[made % 2].call("matches/move", id=match_id, moves_seen=made, heap=heap, count=1)
        positions.append(sorted(size for size in heaps if size))
        was_winning = nim_sum(heaps) != 0
        heaps[heap] -= 1
        expected.append(was_winning and nim_sum(heaps) != 0)

    steps = players[1].call("reviews/get", id=match_id)["steps"]
    assert [step["verdict"] == "mistake" for step in steps] == expected
    assert all(step["winning_moves"] for step in steps if step["verdict"] == "mistake")
    talk_it_over(*players, [position for position, slipped in zip(positions, expected) if slipped])


def talk_it_over(leader, student, slipped_in):
    round_id = leader.call("rounds/list")[0]["id"]
    slips = leader.call("rounds/get", id=round_id)["talk"]["slips"]
    assert [slip["heaps"] for slip in slips] == sorted(slipped_in, key=sum)
    assert all(slip["mistakes"] == slip["moves"] == 1 for slip in slips)

    heaps = slips[-1]["heaps"]
    question_id = leader.call("questions/ask", round_id=round_id, heaps=heaps)
    student.call("questions/answer", id=question_id, heap=4, count=1)
    leader.call("questions/reveal_answers", id=question_id)
    results = student.call("questions/current")["results"]
    lines = [(heaps[it["move"]["heap"]], it["move"]["count"], it["wins"], it["chosen"]) for it in results["lines"]]
    assert heaps == [20] * 5 and lines == [(20, 20, True, 0), (20, 1, False, 1)]
    assert results["my_answer_wins"] is False

    totals = student.call("progress/history", person=None)["totals"]
    assert (totals["played"], totals["answers"], totals["winning_answers"]) == (1, 1, 0)
    assert totals in leader.call("progress/everyone")


if __name__ == "__main__":
    settings = {"ADMIN_EMAIL": "admin@example.com", "ADMIN_PASSWORD": PASSWORD, "SMTP": "log"}
    with open("server.log", "w") as log:
        server = subprocess.Popen([os.environ["PROGRAM"]], env=os.environ | settings, stdout=log, stderr=log)
    try:
        play()
    finally:
        server.terminate()
        server.wait()
