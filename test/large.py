#!/usr/bin/env python3
"""Runs the built program on years of history, and on shapes that could make it slow.

It checks the output with code of its own. Give a number of messages to try another size.
"""
import datetime
import json
import os
import random
import subprocess
import sys

COUNT = int(sys.argv[1]) if len(sys.argv) > 1 else 100_000
START = datetime.datetime(2019, 1, 1)
STAFF = ["raj", "mei", "kai"]
PROBLEMS = ["VPN won't connect", "PRN-{n} is jammed", "LT-{n} won't boot", "Outlook keeps crashing"]
ENDINGS = {
    "solved": [(9, "works now, thanks")],
    "reopened": [(9, "that did the trick"), (1300, "spoke too soon")],
    "answered": [],
}


def message(number, minute, author, text, parent=None):
    time = START + datetime.timedelta(minutes=minute)
    fields = {"id": str(number), "time": f"{time.isoformat()}Z", "author": author, "text": text}
    return fields if parent is None else {**fields, "reply_to": str(parent)}


def history():
    """Returns overlapping conversations and chatter, and the outcome of each request."""
    rng, messages, outcomes, minute = random.Random(1), [], {}, 0

    def say(delay, author, text, parent=None):
        messages.append(message(len(messages), minute + delay, author, text, parent))

    while len(messages) < COUNT:
        minute += rng.randrange(1, 20)
        request, user = len(messages), f"user{len(outcomes) % 2000}"
        outcome = outcomes[str(request)] = rng.choice(list(ENDINGS))
        say(0, user, rng.choice(PROBLEMS).format(n=1000 + len(outcomes) % 9000))
        if rng.random() < 0.2:
            say(4, rng.choice(STAFF), "have you tried a restart?", request)
        else:
            say(4, rng.choice(STAFF), f"@{user} have you tried a restart?")
        for delay, text in ENDINGS[outcome]:
            say(delay, user, text)
        say(2, f"user{rng.randrange(2000)}", "anyone for lunch?")
    return messages, outcomes


def save(name, objects):
    with open(name, "w") as file:
        file.writelines(json.dumps(each) + "\n" for each in objects)
    return name


def run(messages, decisions=(), bots=(), staff=()):
    args = [save("in.jsonl", messages), "--out", "out.json"]
    for bot in bots:
        args += ["--bot", bot]
    for member in staff:
        args += ["--staff", member]
    if decisions:
        args += ["--decisions", save("decisions.jsonl", decisions)]
    subprocess.run([os.environ["PROGRAM"], *args], check=True, timeout=300)
    with open("out.json") as file:
        report = json.load(file)

    given, place = {each["id"]: each for each in messages}, {}
    for index, part in enumerate([each["comments"] for each in report["tickets"]] + [report["leftovers"]]):
        assert part == sorted(part, key=lambda each: (each["time"], int(each["id"]))), "out of order"
        for each in part:
            assert each["id"] not in place, f"doubled: {each}"
            assert given[each["id"]].items() <= each.items(), f"changed: {each}"
            place[each["id"]] = index
    assert len(place) == len(given), "a message was lost"
    for each in messages:
        assert place[each["id"]] == place[each.get("reply_to", each["id"])], f"parted: {each}"
    return report


messages, outcomes = history()
report = run(messages)
assert sorted(report["staff"]) == sorted(STAFF), report["staff"]
assert {each["comments"][0]["id"]: each["outcome"] for each in report["tickets"]} == outcomes

# Ten thousand decisions. The first 4,000 tickets are joined into one, which then moves whole from
# each ticket to the next. Of those after it, some are dropped and opened anew, and some solved.
tickets = report["tickets"]
requests = [each["comments"][0]["id"] for each in tickets]
part = min(1000, len(tickets) // 10)
joined, dropped, read = 4 * part, 5 * part, 9 * part
decisions = [{"message": requests[n - 1], "do": "join", "with": requests[n]} for n in range(1, joined)]
decisions += [{"message": each, "do": "drop"} for each in requests[joined:dropped]]
decisions += [{"message": each["comments"][-1]["id"], "do": "solves"} for each in tickets[dropped:read]]
decisions += [{"message": each, "do": "open"} for each in requests[joined:dropped]]
after = run(messages, decisions)["tickets"]
kept = [joined, *range(dropped + 1, len(tickets) + part + 1)]
assert [each["number"] for each in after] == kept
assert len(after[0]["comments"]) == sum(len(each["comments"]) for each in tickets[:joined])
for before, each in zip(tickets[dropped:read], after[1:]):
    assert each["comments"] == before["comments"] and each["outcome"] == "solved"
    assert each["resolution"]["evidence"] == "reviewer_confirmed"
assert after[1 + read - dropped : -part] == tickets[read:]
assert [each["comments"][0]["id"] for each in after[-part:]] == requests[joined:dropped]

# A bot acknowledges each request, every other one by a reply. It changes nothing else.
asked = [messages[int(each)] for each in requests]
acks = [
    {**each, "id": str(len(messages) + n), "author": "helpbot", "text": f"@{each['author']} marking resolved"}
    for n, each in enumerate(asked)
]
for ack, request in zip(acks[::2], requests[::2]):
    ack["reply_to"] = request
after = run(messages + acks, bots=["helpbot"])
assert sum(each["author"] == "helpbot" for each in after["leftovers"]) == len(acks) // 2
after["leftovers"] = [each for each in after["leftovers"] if each["author"] != "helpbot"]
for ticket in after["tickets"]:
    ticket["comments"] = [each for each in ticket["comments"] if each["author"] != "helpbot"]
assert after == report

size = COUNT // 4
# Every request is open at once.
run([message(n, 0, f"user{n}", f"LT-{n} won't boot") for n in range(size)])
# One thread, in which each message replies to the next.
run([message(n, n, f"user{n}", f"LT-{n} is broken", (n + 1) % size) for n in range(size)])
# Two huge messages.
huge = " ".join(f"not error LT-{n} works @ann" for n in range(size))
run([message(0, 0, "ann", huge), message(1, 1, "bob", huge)])
# Very many names that start alike, and one that's very long. One message mentions them all.
names = [f"Ann J. Lee, No. {n} (Sales)" for n in range(size)] + ["Ann " + "May " * size + "Lee"]
asking = [message(n, 0, name, f"LT-{n} won't boot") for n, name in enumerate(names)]
answer = message(len(names), 1, "raj", " ".join(f"@{name}" for name in names) + " fixed", 0)
report = run(asking + [answer], staff=["raj"])
assert report["tickets"][0]["outcome"] == "solved"
assert any(item["message"] == answer["id"] and item["reason"] == "other_subject" for item in report["review"])


def listed(report, reason):
    return [item["message"] for item in report["review"] if item["reason"] == reason]


# One ticket is closed for silence again and again.
closings = [message(n, n, "raj", "fixed" if n > 1 else "no reply", 0) for n in range(1, size)]
report = run([message(0, 0, "ann", "VPN won't connect")] + closings)
assert report["tickets"][0]["outcome"] == "answered"
assert listed(report, "possibly_solved") == [str(size - 1)]

# It has a check mark on each of those, and the requester comes back and writes as much again.
marks = [{"emoji": "check", "by": ["raj"]}]
returns = [message(n, n, "ann", "sorry, I was away", 0) for n in range(size, 2 * size)]
report = run([message(0, 0, "ann", "VPN won't connect")] + [{**each, "reactions": marks} for each in closings] + returns)
assert report["tickets"][0]["outcome"] == "answered"
assert listed(report, "possibly_solved") == [str(size - 1)]

# Bob's ticket names many devices, and so does Ann's solved one. She complains in his again and
# again, and so do many others who have a solved ticket. Only her last complaint is about her own device.
messages = []


def post(minute, author, text, parent=None):
    messages.append(message(len(messages), minute, author, text, parent))
    return len(messages) - 1


anns, bobs = post(0, "ann", "MON-1 is dead"), post(0, "bob", "PRN-1 is jammed")
post(4, "ann", "works now", anns)
for n in range(size // 2):
    post(1, "raj", f"try MON-{n}", anns)
    post(1, "raj", f"try PRN-{size + n}", bobs)
    post(3, f"user{n}", "works now", post(2, f"user{n}", f"unrelated, LT-{2 * size + n} won't boot"))
    post(5, f"user{n}", "same here", bobs)
    post(5, "ann", "same here", bobs)
last = post(7, "ann", "MON-1 is dead again", post(6, "cat", "unrelated, Excel keeps crashing"))
assert listed(run(messages), "complaint_elsewhere") == [str(last)]
