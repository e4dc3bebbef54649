#!/usr/bin/env python3
"""Runs a large course through the built server, with every answer as long as it may be.

Each barred list, and each term's count and example, is compared with one that's worked out here,
from Python's own Unicode tables.
"""
import collections
import itertools
import json
import os
import random
import re
import subprocess
import tempfile
import time
import unicodedata
import urllib.error
import urllib.request
import uuid

TRAINEES, EXERCISES, ANSWER_LENGTH, TERM_COUNT = 30, 40, 1000, 200
URL, PASSWORD = os.environ["URL"], "a-long-password"
LANGUAGES = [
    "what a shot that is gone he's out through the mid-wicket for four in air all way".split(),
    "क्या शानदार शॉट है गेंद सीमा रेखा के पार चार रन और ये आउट हवा में".split(),
    "کیا شاندار شاٹ ہے گیند باؤنڈری کے پار چار رنز اور یہ آؤٹ ہوا میں".split(),
]
TERMS = ["for four", "through the midwicket", "सीमा रेखा के पार", "چار رنز"]


class Person:
    def __init__(self):
        self.browser = urllib.request.build_opener(
            urllib.request.ProxyHandler({}), urllib.request.HTTPCookieProcessor()
        )

    def call(self, export, **arguments):
        headers = {
            "Content-Type": "application/json",
            "Idempotency-Key": str(uuid.uuid4()),
            "Origin": URL,
        }
        request = urllib.request.Request(
            f"{URL}/_calls/{export}", json.dumps(arguments).encode(), headers
        )
        try:
            return json.loads(self.browser.open(request, timeout=60).read() or "null")
        except urllib.error.HTTPError as refusal:
            raise SystemExit(f"{export}: {refusal.code} {refusal.read().decode()}")


def wait_for(what, find):
    for _ in range(600):
        if found := find():
            return found
        time.sleep(0.05)
    raise SystemExit(f"{what} never came")


def is_serving():
    try:
        return Person().browser.open(f"{URL}/healthz")
    except OSError:
        return False


def invite(coach, log_path, name):
    """Invites a trainee, who follows the link that the server prints in place of mailing it."""
    def codes():
        with open(log_path) as log:
            return re.findall(r"/reset#([\w.-]+)", log.read())

    email, sent = f"{name}@example.com", len(codes())
    coach.call("people/invite", name=name, email=email, role="trainee")
    [code] = wait_for("an invitation", lambda: codes()[sent:])
    trainee = Person()
    trainee.call("reset/set_password", code=code, password=PASSWORD)
    trainee.call("account/sign_in", email=email, password=PASSWORD)
    return trainee


def plain(word):
    return "".join(c for c in word.casefold() if not unicodedata.category(c).startswith("P"))


def threes(words):
    return [" ".join(three) for three in zip(words, words[1:], words[2:])]


def phrases_in(text):
    return set(threes([plain(word) for word in text.split()]))


class History:
    """One trainee's answers, and the list that follows from them."""

    def __init__(self):
        self.typed, self.padded = [], []
        self.turns_with = collections.defaultdict(list)
        self.said_without_a_term = set()

    def add(self, text):
        words = [plain(word) for word in text.split()]
        in_a_term = {
            word
            for term in map(str.split, TERMS)
            for start in range(len(words))
            if words[start : start + len(term)] == term
            for word in range(start, start + len(term))
        }
        for at, phrase in enumerate(threes(words)):
            if not in_a_term & {at, at + 1, at + 2}:
                self.said_without_a_term.add(phrase)
        for phrase in set(threes(words)):
            self.turns_with[phrase].append(len(self.typed))
        self.typed.append(text.split())
        self.padded.append(f" {' '.join(words)} ")

    def catchphrase(self, phrase, barrable):
        """Grows the runs around the phrase a word at a time, and returns the first of the last."""
        turns = self.turns_with[phrase]
        words = self.padded[turns[0]].split()
        spans = {(at, at + 3) for at, other in enumerate(threes(words)) if other == phrase}
        while longer := {
            (start, end)
            for was_start, was_end in spans
            for start, end in [(was_start - 1, was_end), (was_start, was_end + 1)]
            if 0 <= start and end <= len(words)
            and barrable.issuperset(threes(words[start:end]))
            and all(f" {' '.join(words[start:end])} " in self.padded[turn] for turn in turns)
        }:
            spans = longer
        start, end = min(spans)
        return " ".join(words[start:end]), " ".join(self.typed[turns[0]][start:end]).rstrip(",!।")

    def expected_list(self):
        barrable = self.said_without_a_term.difference(*map(phrases_in, TERMS))
        repeated = sorted(
            (-len(turns), -turns[-1], phrase)
            for phrase, turns in self.turns_with.items()
            if len(turns) >= 2 and phrase in barrable
        )
        worst = []
        for (minus_count, _), tied in itertools.groupby(repeated, key=lambda it: it[:2]):
            found = {self.catchphrase(phrase, barrable) for _, _, phrase in tied}
            for run, wording in sorted(found, key=lambda it: (-len(it[0].split()), it[0])):
                worst.append({"run": run, "wording": wording, "count": -minus_count})
            if len(worst) >= 5:
                break
        return worst[:5]


def commentary(chance, vocabulary, barred):
    words, length = [], 0
    while True:
        word = chance.choice([str.lower, str.upper])(chance.choice(vocabulary))
        word += chance.choice(["", "", ",", "!", "।"])
        if length + len(word) > ANSWER_LENGTH:
            return " ".join(words).ljust(ANSWER_LENGTH)
        if not phrases_in(" ".join(words[-2:] + [word])) & barred:
            words.append(word)
            length += len(word) + 1


def take_course(trainee, number):
    chance, history = random.Random(number), History()
    for exercise in range(1, EXERCISES + 1):
        trainee.call("answering/open", exercise=exercise)
        sheet = trainee.call("answering/my_sheet")
        expected = history.expected_list()
        assert sheet["barred"] == expected, (sheet, expected)
        barred = {phrase for bar in expected for phrase in threes(bar["run"].split())}
        text = commentary(chance, LANGUAGES[number % len(LANGUAGES)], barred)
        trainee.call("answering/send", seen=sheet, text=text)
        history.add(text)
    return history


def repeat_whole_answers(trainee):
    """Sends each answer twice, which makes the longest habits. Half are one word over and over."""
    for pair in range(EXERCISES // 2):
        letters = [chr(0x4E00 + 500 * pair + at * (pair % 2)) for at in range(ANSWER_LENGTH // 2)]
        text = " ".join(letters)
        for exercise in [2 * pair + 1, 2 * pair + 2]:
            trainee.call("answering/open", exercise=exercise)
            trainee.call("answering/send", seen=trainee.call("answering/my_sheet"), text=text)
        assert trainee.call("answering/my_next_barred")[0] == {"run": text, "wording": text, "count": 2}


def timed(person, export, **arguments):
    start = time.monotonic()
    reply = person.call(export, **arguments)
    print(f"{export}: {time.monotonic() - start:.2f} s")
    return reply


def exempt_many_terms(coach):
    chance, terms = random.Random(0), set(TERMS)
    while len(terms) < TERM_COUNT:
        term = " ".join(map(plain, chance.choices(chance.choice(LANGUAGES), k=chance.randint(2, 5))))
        if term not in terms:
            coach.call("terms/exempt", wording=term, meaning="")
            terms.add(term)
    return terms


def expected_usage(term, histories):
    """`histories` is by name, and each trainee sent all their answers before the next began."""
    with_it = [
        (name, turn)
        for name, history in histories.items()
        for turn, padded in enumerate(history.padded)
        if f" {term} " in padded
    ]
    if not with_it:
        return None
    name, turn = with_it[-1]
    typed, padded = histories[name].typed[turn], histories[name].padded[turn]
    first = len(padded[: padded.index(f" {term} ")].split())
    end = first + len(term.split())
    before = "".join(f"{word} " for word in typed[max(0, first - 5) : first])
    marked = " ".join(typed[first:end]).rstrip(",!।")
    example = {
        "before": before,
        "term": marked,
        "after": " ".join(typed[first : end + 5]).rstrip(",!।").removeprefix(marked),
        "is_start_cut": first > 5,
        "is_end_cut": end + 5 < len(typed),
    }
    return {"answers": len(with_it), "example": example, "trainee_name": name, "exercise": turn + 1}


def check_usage(person, terms, histories):
    expected = {term: usage for term in terms if (usage := expected_usage(term, histories))}
    assert dict(timed(person, "usage/of_terms")) == expected


def run_course(log_path):
    wait_for("the server", is_serving)
    coach = Person()
    coach.call("account/sign_in", email="coach@example.com", password=PASSWORD)
    brief = {"title": "A ball", "outcome": "four", "situation": "", "description": "Four runs."}
    for _ in range(EXERCISES):
        coach.call("exercises/post", brief=brief)
    for term in TERMS:
        coach.call("terms/exempt", wording=term, meaning="")

    histories = {}
    for number in range(TRAINEES):
        name = f"trainee{number}"
        trainee = invite(coach, log_path, name)
        histories[name] = take_course(trainee, number)

    assert len(timed(trainee, "progress/mine")["answers"]) == EXERCISES
    assert len(timed(coach, "reading/answers_to", exercise=EXERCISES)) == TRAINEES
    summaries = timed(coach, "squad/overview")["summaries"]
    assert sum(summary["answered"] for summary in summaries) == TRAINEES * EXERCISES

    terms = exempt_many_terms(coach)
    check_usage(coach, terms, histories)
    check_usage(trainee, terms, {name: histories[name]})

    parrot = invite(coach, log_path, "parrot")
    repeat_whole_answers(parrot)
    assert len(timed(parrot, "progress/mine")["habits"]) == EXERCISES // 2


with tempfile.TemporaryDirectory() as folder, open(f"{folder}/log", "w") as server_log:
    settings = {
        "DATA": f"{folder}/data",
        "ADMIN_EMAIL": "coach@example.com",
        "ADMIN_PASSWORD": PASSWORD,
        "SMTP": "log",
    }
    server = subprocess.Popen(
        [os.environ["PROGRAM"]], env=os.environ | settings, stdout=server_log, stderr=server_log
    )
    try:
        run_course(server_log.name)
    finally:
        server.terminate()
        server.wait()
