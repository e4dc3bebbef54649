#!/usr/bin/env python3
"""Runs a large course through the built server, with every answer as long as it may be.

Each barred list is compared with one that's worked out here, from Python's own Unicode tables.
"""
import collections
import json
import os
import random
import re
import subprocess
import tempfile
import time
import unicodedata
import urllib.error
import urllib.request
import uuid

TRAINEES, EXERCISES, ANSWER_LENGTH = 30, 40, 1000
URL, PASSWORD = os.environ["URL"], "a-long-password"
LANGUAGES = [
    "what a shot that is gone he's out through the mid-wicket for four in air all way".split(),
    "क्या शानदार शॉट है गेंद सीमा रेखा के पार चार रन और ये आउट हवा में".split(),
    "کیا شاندار شاٹ ہے گیند باؤنڈری کے پار چار رنز اور یہ آؤٹ ہوا میں".split(),
]


class Person:
    def __init__(self):
        self.browser = urllib.request.build_opener(
            urllib.request.ProxyHandler({}), urllib.request.HTTPCookieProcessor()
        )

    def call(self, export, **arguments):
        headers = {
            "Content-Type": "application/json",
            "Idempotency-Key": str(uuid.uuid4()),
            "Origin": URL,
        }
        request = urllib.request.Request(
            f"{URL}/_calls/{export}", json.dumps(arguments).encode(), headers
        )
        try:
            return json.loads(self.browser.open(request, timeout=60).read() or "null")
        except urllib.error.HTTPError as refusal:
            raise SystemExit(f"{export}: {refusal.code} {refusal.read().decode()}")


def wait_for(what, find):
    for _ in range(600):
        if found := find():
            return found
        time.sleep(0.05)
    raise SystemExit(f"{what} never came")


def is_serving():
    try:
        return Person().browser.open(f"{URL}/healthz")
    except OSError:
        return False


def invite(coach, log_path, name):
    """Invites a trainee, who follows the link that the server prints in place of mailing it."""
    def codes():
        with open(log_path) as log:
            return re.findall(r"/reset#([\w.-]+)", log.read())

    email, sent = f"{name}@example.com", len(codes())
    coach.call("people/invite", name=name, email=email, role="trainee")
    [code] = wait_for("an invitation", lambda: codes()[sent:])
    trainee = Person()
    trainee.call("reset/set_password", code=code, password=PASSWORD)
    trainee.call("account/sign_in", email=email, password=PASSWORD)
    return trainee


def plain(word):
    return "".join(c for c in word.casefold() if not unicodedata.category(c).startswith("P"))


def phrases_in(text):
    words = [plain(word) for word in text.split()]
    return {" ".join(three) for three in zip(words, words[1:], words[2:])}


def note_wordings(wordings, text):
    words = text.split()
    for three in zip(words, words[1:], words[2:]):
        wordings.setdefault(" ".join(map(plain, three)), " ".join(three).rstrip(",!।"))


def expected_list(history, wordings):
    counts = collections.Counter(phrase for phrases in history for phrase in phrases)
    latest = {phrase: turn for turn, phrases in enumerate(history) for phrase in phrases}
    habits = sorted((-n, -latest[phrase], phrase) for phrase, n in counts.items() if n >= 2)
    return [
        {"phrase": phrase, "wording": wordings[phrase], "count": -n} for n, _, phrase in habits[:5]
    ]


def commentary(chance, vocabulary, barred):
    words, length = [], 0
    while True:
        word = chance.choice([str.lower, str.upper])(chance.choice(vocabulary))
        word += chance.choice(["", "", ",", "!", "।"])
        if length + len(word) > ANSWER_LENGTH:
            return " ".join(words).ljust(ANSWER_LENGTH)
        if not phrases_in(" ".join(words[-2:] + [word])) & barred:
            words.append(word)
            length += len(word) + 1


def take_course(trainee, number):
    chance, history, wordings = random.Random(number), [], {}
    for exercise in range(1, EXERCISES + 1):
        trainee.call("answering/open", exercise=exercise)
        sheet = trainee.call("answering/my_sheet")
        expected = expected_list(history, wordings)
        assert sheet["barred"] == expected, (sheet, expected)
        barred = {bar["phrase"] for bar in sheet["barred"]}
        text = commentary(chance, LANGUAGES[number % len(LANGUAGES)], barred)
        trainee.call("answering/send", seen=sheet, text=text)
        history.append(phrases_in(text))
        note_wordings(wordings, text)


def timed(person, export, **arguments):
    start = time.monotonic()
    reply = person.call(export, **arguments)
    print(f"{export}: {time.monotonic() - start:.2f} s")
    return reply


def run_course(log_path):
    wait_for("the server", is_serving)
    coach = Person()
    coach.call("account/sign_in", email="coach@example.com", password=PASSWORD)
    brief = {"title": "A ball", "outcome": "four", "situation": "", "description": "Four runs."}
    for _ in range(EXERCISES):
        coach.call("exercises/post", brief=brief)

    for number in range(TRAINEES):
        trainee = invite(coach, log_path, f"trainee{number}")
        take_course(trainee, number)

    assert len(timed(trainee, "progress/mine")["answers"]) == EXERCISES
    assert len(timed(coach, "reading/answers_to", exercise=EXERCISES)) == TRAINEES
    summaries = timed(coach, "squad/overview")["summaries"]
    assert sum(summary["answered"] for summary in summaries) == TRAINEES * EXERCISES


with tempfile.TemporaryDirectory() as folder, open(f"{folder}/log", "w") as server_log:
    settings = {
        "DATA": f"{folder}/data",
        "ADMIN_EMAIL": "coach@example.com",
        "ADMIN_PASSWORD": PASSWORD,
        "SMTP": "log",
    }
    server = subprocess.Popen(
        [os.environ["PROGRAM"]], env=os.environ | settings, stdout=server_log, stderr=server_log
    )
    try:
        run_course(server_log.name)
    finally:
        server.terminate()
        server.wait()
