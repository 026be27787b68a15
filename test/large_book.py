#!/usr/bin/env python3
"""Times the built page in Chromium with a large company's book, as README.md describes it.

To run it alone: stet build && SITE=site/tmp/site test/large_book.py
"""
import functools
import http.server
import json
import os
import random
import re
import shutil
import signal
import subprocess
import sys
import tempfile
import threading

# This is the time that the page's thread is busy, so other work on the machine adds little to it.
LIMIT_MS = 1500

MONDAY = 20878  # March 1, 2027. The page's clock is set to 09:00 on that day.
UNITS, GROUPS, MEMBERS, TEACHERS = 40, 15, 10, 5


def large_book():
    """Each group meets twice a week, and is a unit ahead of the last. People miss three in ten."""
    rng = random.Random(1)
    ids = iter(range(UNITS + 1, 10_000))
    units = [
        {"id": n, "title": f"Unité {n}", "prerequisites": [] if n % 4 == 1 else [n - 1]}
        for n in range(1, UNITS + 1)
    ]
    groups, learners, sessions = [], [], []
    for number in range(GROUPS):
        group, hour = next(ids), 9 + number % 6
        groups.append({"id": group, "name": f"Groupe {group}", "teacher": "", "places": 13})
        members = [next(ids) for _ in range(MEMBERS)]
        for member in members:
            start = (hour - member % 4) * 60
            shift = {"days": [1, 2, 3, 4, 5], "start": start, "end": start + 8 * 60}
            profile = {"name": f"Learner {member}", "availability": {"shifts": [shift]}}
            learners.append({"id": member, "profile": profile, "group": group})

        for unit in range(1, UNITS + 1):
            week, second = divmod(unit - 13 - number, 2)
            day = MONDAY + 7 * week + 1 + number % 2 + 2 * second
            slot = {"day": day, "start": hour * 60, "end": hour * 60 + 60}
            lesson = {"host": {"group": group}, "slot": slot, "planned": [unit]}
            sessions.append({"id": next(ids), "lesson": lesson})
            if day < MONDAY:
                absent = [member for member in members if rng.random() < 0.3]
                present = [member for member in members if member not in absent]
                sessions[-1]["attendance"] = {"taught": [unit], "present": present, "absent": absent}

    filed = lambda records: [[record["id"], record] for record in records]
    return {
        "course": {"units": units},
        "groups": filed(groups),
        "learners": filed(learners),
        "sessions": filed(sessions),
        "next_id": next(ids),
    }


def with_teachers(book):
    """Shares the groups among a few teachers, whose limits leave some gaps with no proposal."""
    shift = {"days": [1, 2, 3, 4, 5], "start": 8 * 60, "end": 17 * 60}
    ids = range(book["next_id"], book["next_id"] + TEACHERS)
    teacher_of = {group: ids[at % TEACHERS] for at, (group, _) in enumerate(book["groups"])}
    book["teachers"] = [
        [id, {"id": id, "name": f"Prof {id}", "terms": {"shifts": [shift], "limit": 1}}]
        for id in ids
    ]
    for id, group in book["groups"]:
        group["teacher"] = teacher_of[id]
    for _, session in book["sessions"]:
        session["lesson"]["teacher"] = teacher_of[session["lesson"]["host"]["group"]]
    return {**book, "stet_version": 2, "next_id": ids.stop}


class Tab:
    """A tab of a headless Chromium, which takes commands on descriptor 3 and answers on 4."""

    def __init__(self, chromium, profile):
        flags = ["--headless", "--remote-debugging-pipe", f"--user-data-dir={profile}"]
        if os.getuid() == 0:
            flags.append("--no-sandbox")  # Chromium won't start as root without it.
        self.browser = subprocess.Popen(
            ["sh", "-c", 'exec "$@" 3<&0 4>&1 </dev/null >/dev/null 2>&1', "sh", chromium, *flags],
            stdin=subprocess.PIPE,
            stdout=subprocess.PIPE,
        )
        self.unread, self.sent, self.session = b"", 0, {}
        target = self.send("Target.createTarget", url="about:blank")
        self.session = self.send("Target.attachToTarget", **target, flatten=True)

    def receive(self, is_wanted):
        while True:
            while b"\0" not in self.unread:
                self.unread += self.browser.stdout.read1() or sys.exit("Chromium has gone.")
            text, self.unread = self.unread.split(b"\0", 1)
            if is_wanted(message := json.loads(text)):
                return message

    def send(self, method, **params):
        self.sent += 1
        command = {"id": self.sent, "method": method, "params": params, **self.session}
        self.browser.stdin.write(json.dumps(command).encode() + b"\0")
        self.browser.stdin.flush()
        reply = self.receive(lambda message: message.get("id") == self.sent)
        assert "result" in reply, reply
        return reply["result"]

    def run(self, script):
        reply = self.send("Runtime.evaluate", expression=script, awaitPromise=True)
        assert "exceptionDetails" not in reply, reply
        return reply["result"].get("value")

    def wait_until(self, condition):
        """Returns once the condition holds and a frame has been drawn."""
        self.run(f"""(async () => {{
            while (!({condition})) await new Promise(done => setTimeout(done, 20));
            await new Promise(done => requestAnimationFrame(() => setTimeout(done)));
        }})()""")

    def busy_ms(self):
        metrics = self.send("Performance.getMetrics")["metrics"]
        return next(it["value"] for it in metrics if it["name"] == "TaskDuration") * 1000

    def time_click(self, selector, watched):
        """How long the click takes to change what's watched."""
        before, start = self.run(watched), self.busy_ms()
        self.run(f"document.querySelector({json.dumps(selector)}).click()")
        self.wait_until(f"{watched} != {json.dumps(before)}")
        return round(self.busy_ms() - start)

    def close(self):
        self.browser.stdin.close()
        self.browser.wait()


TALLY = "[...document.querySelectorAll('.tally p')].map(it => it.textContent).join(', ')"
CARDS = "document.querySelectorAll('.session').length"
QUESTION = "document.querySelector('dialog h2')?.textContent"


def check(tab, address, book):
    saved = json.dumps({"book": book})
    tab.send("Page.enable")
    tab.send("Emulation.setTimezoneOverride", timezoneId="UTC")
    tab.send("Performance.enable", timeDomain="threadTicks")
    tab.send("Page.addScriptToEvaluateOnNewDocument", source=f"""
        localStorage.setItem("catch-up-book", {json.dumps(saved)});
        Date.now = () => {(MONDAY * 24 + 9) * 3_600_000} + Math.floor(performance.now());
    """)
    tab.send("Page.navigate", url=address)
    tab.receive(lambda message: message.get("method") == "Page.loadEventFired")
    tab.wait_until(TALLY)

    # Each absence leaves one gap, so this shows that the page has read the whole book.
    absences = sum(len(it["attendance"]["absent"]) for _, it in book["sessions"] if "attendance" in it)
    assert sum(map(int, re.findall(r"\d+", tab.run(TALLY)))) == absences, tab.run(TALLY)

    teachers = len(book.get("teachers", []))
    assert tab.run("document.body.textContent.includes('No teacher is free')") == (teachers > 0)

    times = sorted(tab.time_click(".learner header button", TALLY) for _ in range(5))
    everyone = tab.time_click("main > header button.primary", TALLY)
    print(f"With {absences} gaps and {teachers} teachers,", end=" ")
    print(f"one learner's booking took {times} ms, and everyone's {everyone} ms.")
    assert times[2] <= LIMIT_MS, f"A booking should show within {LIMIT_MS} ms."
    assert everyone <= 2 * LIMIT_MS, f"Booking everyone should show within {2 * LIMIT_MS} ms."

    tab.time_click("nav a[href='/timetable']", CARDS)
    tab.time_click("[aria-label='Call off Tue Mar 2']", QUESTION)
    assert tab.run(QUESTION) == "Call off 8 sessions on Tue Mar 2?", tab.run(QUESTION)
    calling_off = tab.time_click("dialog button:last-of-type", CARDS)
    print(f"Calling off a day took {calling_off} ms.")
    assert tab.run(CARDS) == 2 * GROUPS - 8
    assert calling_off <= LIMIT_MS, f"Calling off a day should show within {LIMIT_MS} ms."

    # The plans have moved under many bookings, and each of those is checked for being needed.
    flagging = tab.time_click("nav a[href='/']", TALLY)
    flags = tab.run("document.querySelectorAll('.booking-flag').length")
    print(f"Catch-up then took {flagging} ms, with {flags} bookings flagged.")
    assert flags > 0
    assert flagging <= 2 * LIMIT_MS, f"Catch-up should show within {2 * LIMIT_MS} ms."


class QuietFiles(http.server.SimpleHTTPRequestHandler):
    def log_message(self, *_):
        pass


def main():
    chromium = os.environ.get("CHROME_PATH") or shutil.which("chromium")
    if not chromium:
        with open(os.environ["SKIP_FILE"], "w") as reason:
            reason.write("Chromium isn't installed.")
        return

    signal.alarm(180)  # Chromium ends by itself when its pipe closes.
    files = functools.partial(QuietFiles, directory=os.environ["SITE"])
    server = http.server.ThreadingHTTPServer(("127.0.0.1", 0), files)
    threading.Thread(target=server.serve_forever, daemon=True).start()
    for book in [large_book(), with_teachers(large_book())]:
        with tempfile.TemporaryDirectory(ignore_cleanup_errors=True) as profile:
            tab = Tab(chromium, profile)
            try:
                check(tab, f"http://127.0.0.1:{server.server_port}/", book)
            finally:
                tab.close()


main()
