#!/usr/bin/env python3
"""Runs the largest key and the most beetles through the built server, and checks the results.

The key is as deep as it can be: lead a of each question names a species, and lead b goes on.
"""
import http.client
import json
import os
import re
import socket
import subprocess
import time
import uuid

QUESTIONS, BEETLES = 300, 500
WORDING, NOTE = "é" * 500, "é" * 1000
VOLUNTEERS = int(os.environ.get("VOLUNTEERS", 2))


class Person:
    def __init__(self, port, name):
        self.connection = http.client.HTTPConnection("127.0.0.1", port, timeout=30)
        self.cookie = ""
        details = {"name": name, "email": f"{name}@example.com", "password": "a-long-password"}
        codes_before = len(mailed_codes())
        self.call("account/join", **details)
        wait_until(lambda: len(mailed_codes()) > codes_before)
        self.call("account/join", **details, code=mailed_codes()[-1])

    def call(self, export, status=200, **arguments):
        headers = {
            "Content-Type": "application/json",
            "Cookie": self.cookie,
            "Idempotency-Key": str(uuid.uuid4()),
            "Sec-Fetch-Site": "same-origin",
        }
        body = json.dumps(arguments, ensure_ascii=False).encode()
        self.connection.request("POST", f"/_calls/{export}", body, headers)
        reply = self.connection.getresponse()
        text = reply.read()
        assert reply.status == status, (export, reply.status, text[:300])
        self.cookie = (reply.getheader("Set-Cookie") or self.cookie).split(";")[0]
        return json.loads(text or "null")


def mailed_codes():
    with open("server.log") as log:
        return re.findall(r"Your code to join.*\n.*mail: +(\S+)\n", log.read())


def wait_until(condition):
    deadline = time.monotonic() + 30
    while not condition():
        assert time.monotonic() < deadline, "the server took too long"
        time.sleep(0.05)


def is_listening(port):
    with socket.socket() as probe:
        return probe.connect_ex(("127.0.0.1", port)) == 0


def species(number):
    return f"Species {number} ".ljust(120, "x")


def key_text():
    lines = []
    for number in range(1, QUESTIONS + 1):
        onward = number + 1 if number < QUESTIONS else species(number + 1)
        lines += [f"{number}a. {WORDING} → {species(number)}", f"{number}b. {WORDING} → {onward}"]
    return "\n".join(lines) + "\n"


def edit_last_question(author, trial):
    """Its id works until the question is removed, and not once the key's text has put it back."""
    shown = author.call("key_edits/with_ids", id=trial)
    fields = {
        "a": {"wording": WORDING, "target": species(QUESTIONS)},
        "b": {"wording": WORDING, "target": species(QUESTIONS + 1)},
    }
    edit = {"opened": shown["question_ids"][-1], "change": {"was": fields, "now": fields}}
    author.call("key_edits/update_question", id=trial, **edit)
    author.call("key_edits/remove_question", id=trial, seen=shown["key"], number=QUESTIONS)
    shorter = key_text().split(f"{QUESTIONS}\n{QUESTIONS}a.")[0] + "\n"
    author.call("key_edits/set_text", id=trial, text={"was": shorter, "now": key_text()})
    author.call("key_edits/update_question", status=400, id=trial, **edit)


def set_up_trial(author):
    trial = author.call("trials/create", details={"title": "The largest trial"})
    author.call("key_edits/set_text", id=trial, text={"was": "", "now": key_text()})

    # An edit carries the key twice, which is the largest request that the page sends.
    author.call("key_edits/set_text", id=trial, text={"was": key_text(), "now": key_text()})
    edit_last_question(author, trial)
    for number in range(1, BEETLES + 1):
        author.call("beetles/add", id=trial, number=number, species=species(QUESTIONS))
    author.call("beetles/add", status=400, id=trial, number=BEETLES + 1, species=species(1))
    author.call("stages/start_testing", id=trial, seen=author.call("key_edits/current", id=trial))
    return trial


def steps_for(sides):
    return [{"question": at + 1, "side": side} for at, side in enumerate(sides)]


def stop_at_last_question(volunteer, trial):
    answer = {
        "steps": steps_for("b" * (QUESTIONS - 1)),
        "stop": {"question": QUESTIONS, "reason": "missing_part"},
        "note": NOTE,
    }
    for number in range(1, BEETLES + 1):
        volunteer.call("attempts/submit", id=trial, number=number, answer=answer)
    assert len(volunteer.call("attempts/tray", id=trial)) == BEETLES


def leave_with_every_path(volunteer, trial, code):
    """They come back afterward, with no paths."""
    stop_at_last_question(volunteer, trial)
    started = time.monotonic()
    volunteer.call("volunteers/leave", id=trial, seen={"path_count": BEETLES, "is_for_good": False})
    print(f"Leaving with {BEETLES} paths took {time.monotonic() - started:.2f} s.")
    assert volunteer.call("trials/mine") == []
    volunteer.call("volunteers/join", code=code)


def run_trial(port):
    author = Person(port, "ann")
    trial = set_up_trial(author)
    code = author.call("volunteers/roster", id=trial)["invitation_code"]
    for index in range(VOLUNTEERS):
        volunteer = Person(port, f"volunteer{index}")
        volunteer.call("volunteers/join", code=code)
        for number in range(1, BEETLES + 1):
            # Every fifth beetle goes wrong at the last question.
            sides = "b" * (QUESTIONS - 1) + ("b" if number % 5 == 0 else "a")
            steps = steps_for(sides)
            volunteer.call("attempts/submit", id=trial, number=number, answer={"steps": steps})
    stopper = Person(port, "stopper")
    stopper.call("volunteers/join", code=code)
    leave_with_every_path(stopper, trial, code)
    stop_at_last_question(stopper, trial)
    author.call("stages/close", id=trial)

    started = time.monotonic()
    report = author.call("results/summary", id=trial)
    wrong, attempts = VOLUNTEERS * BEETLES // 5, (VOLUNTEERS + 1) * BEETLES
    print(f"The results of {attempts} attempts took {time.monotonic() - started:.2f} s.")
    fields = ["number", "wrong", "stuck", "reached"]
    ranked = [[it[field] for field in fields] for it in report["most_misleading"]]
    assert ranked == [[QUESTIONS, wrong, BEETLES, attempts]], ranked
    troubled = author.call("results/marked", id=trial, selection={"troubled_by": QUESTIONS})
    assert len(troubled) == wrong + BEETLES
    assert len(author.call("results/spreadsheet", id=trial).splitlines()) == attempts + 1


def main():
    port = int(os.environ["PORT"])
    settings = {**os.environ, "DATA": "data", "SMTP": "log"}
    with open("server.log", "w") as log:
        server = subprocess.Popen([os.environ["PROGRAM"]], env=settings, stdout=log, stderr=log)
    try:
        wait_until(lambda: is_listening(port))
        run_trial(port)
    finally:
        server.terminate()
        server.wait()


if __name__ == "__main__":
    main()
