#!/usr/bin/env python3
# Runs the built program, $PROGRAM, over real sockets, for a class of 2,000 students. The steps at
# the end run in order, and each starts with the learning system as the one before left it.
import copy
import datetime
import http.server
import json
import os
import pathlib
import re
import subprocess
import threading
import time
import urllib.parse

CLASS_SIZE = 2000
PAGE_SIZE = 100
ROOT = "/courses/bio101/assignments/"
DUE = datetime.datetime(2027, 2, 1, 17, tzinfo=datetime.timezone.utc)

# The hours after the original deadline, the days of extension, and the grade for a raw 87.5.
CASES = [(-1, 0, 87.5), (0.25, 0, 87.5), (26, 0, 67.5), (100, 0, 62.5), (169, 0, 0), (241, 10, 77.5)]

# For each of CASES, the grades for essay2 and essay3 with free late days, and the balance after both.
TERM = [
    (87.5, 87.5, "3 left"),
    (87.5, 87.5, "3 left"),
    (87.5, 77.5, "0 left (essay2 2, essay3 1)"),
    (62.5, 62.5, "3 left"),
    (0, 0, "3 left"),
    (87.5, 87.5, "1 left (essay2 1, essay3 1)"),
]

POLICY = {"grace_minutes": 15, "percent_per_day": 10, "cap_percent": 25, "cutoff_days": 7}
FREE_LATE_DAYS = {"per_student": 3, "per_assignment": 2, "assignments": ["essay1", "essay2", "essay3"]}

submissions, extensions, expected = {}, [], {}
for number in range(CLASS_SIZE):
    student = f"student {number}"
    hours, extra_days, expected[student] = CASES[number % len(CASES)]
    submitted_at = (DUE + datetime.timedelta(hours=hours)).isoformat()
    submissions[student] = {"student": student, "submitted_at": submitted_at, "grade": None, "comments": []}
    if extra_days:
        extensions.append({"student": student, "due_at": (DUE + datetime.timedelta(days=extra_days)).isoformat()})

outcomes = {student: TERM[number % len(TERM)] for number, student in enumerate(submissions)}
rescored = [student for student in submissions if expected[student] > 0][:50]

course = {"essay1": submissions, "essay2": copy.deepcopy(submissions), "essay3": copy.deepcopy(submissions)}
closed_to_comments = set()
broken_comments = {}
write_times = []
graded_without_comment = []


def announced_grade(submission):
    """Returns the grade that the latest comment gives, if there is one."""
    latest = submission["comments"][-1]["text"] if submission["comments"] else ""
    found = re.match(r"Grade after the late policy: ([\d.]+) out of 100\.", latest)
    return float(found[1]) if found else None


class LearningSystem(http.server.BaseHTTPRequestHandler):
    protocol_version = "HTTP/1.1"
    disable_nagle_algorithm = True

    def do_GET(self):
        path, _, cursor = self.path.partition("?cursor=")
        assignment, _, listing = path.removeprefix(ROOT).partition("/")
        if not listing:
            return self.reply(200, {"due_at": DUE.isoformat(), "points_possible": 100})
        items = {"extensions": extensions, "submissions": list(course[assignment].values())}[listing]
        start = int(cursor or 0)
        end = start + PAGE_SIZE
        self.reply(200, {"items": items[start:end], "next": str(end) if end < len(items) else None})

    def do_POST(self):
        submission, body = self.read_write()
        if len(write_times) == 1:  # The very first post is asked to slow down.
            return self.reply(429, {}, retry_after="2")
        if submission["student"] in closed_to_comments:
            return self.reply(422, {})
        if submission["student"] in broken_comments:
            return self.reply(broken_comments[submission["student"]], b"<html>Sign in</html>")
        submission["comments"].append({"author": "teacher", "text": body["text"]})
        self.reply(201, {})

    def do_PUT(self):
        submission, body = self.read_write()
        if announced_grade(submission) != body["score"]:
            graded_without_comment.append(submission["student"])
        submission["grade"] = body["score"]
        self.reply(200, {})

    def read_write(self):
        write_times.append(time.monotonic())
        assignment, _, student, _ = map(urllib.parse.unquote, self.path.removeprefix(ROOT).split("/"))
        return course[assignment][student], json.loads(self.rfile.read(int(self.headers["Content-Length"])))

    def reply(self, status, value, retry_after=None):
        body = value if isinstance(value, bytes) else json.dumps(value).encode()
        self.send_response(status)
        self.send_header("Content-Length", str(len(body)))
        if retry_after:
            self.send_header("Retry-After", retry_after)
        self.end_headers()
        self.wfile.write(body)

    def log_message(self, *_):
        pass


def sync(*options, exit_code, assignment="essay1"):
    return run_program("--assignment", assignment, "--scores", "scores.csv", *options, exit_code=exit_code)


def run_program(*options, exit_code):
    command = [os.environ["PROGRAM"], "--course", "bio101", "--policy", "policy.json", "--rate", "1000", *options]
    settings = {"LMS_URL": f"http://127.0.0.1:{server.server_port}", "LMS_TOKEN": "placeholder-token", "TZ": "JST-9"}
    run = subprocess.run(command, env={**os.environ, **settings}, capture_output=True, text=True, timeout=120)
    assert run.returncode == exit_code, (run.returncode, run.stderr)
    return run.stdout


def write_policy(**fields):
    pathlib.Path("policy.json").write_text(json.dumps({**POLICY, **fields}))


def write_scores(students, raw):
    pathlib.Path("scores.csv").write_text("student,score\n" + "".join(f"{student},{raw}\n" for student in students))


def grades(assignment="essay1"):
    return {student: submission["grade"] for student, submission in course[assignment].items()}


def check_balances():
    balances = run_program("--balances", exit_code=0).splitlines()
    assert balances == [f"{student}: {outcomes[student][2]}" for student in sorted(outcomes)]


def a_dry_run_posts_nothing():
    write_policy()
    write_scores(submissions, 87.5)
    assert sync("--dry-run", exit_code=0).count(": would post ") == CLASS_SIZE
    assert not write_times


def a_run_keeps_a_wait_and_goes_on_past_a_rejected_comment():
    closed_to_comments.add("student 7")
    assert "student 7: NOT POSTED" in sync(exit_code=1)
    assert write_times[1] - write_times[0] >= 2
    assert grades() == {**expected, "student 7": None}
    closed_to_comments.clear()


def the_next_run_only_posts_what_was_left():
    writes_before = len(write_times)
    assert sync(exit_code=0).count(": unchanged") == CLASS_SIZE - 1
    assert len(write_times) == writes_before + 2
    assert grades() == expected
    assert all(len(submission["comments"]) == 1 for submission in submissions.values())


def scores_that_change_and_change_back_get_a_comment_each_time():
    write_scores(rescored, 97.5)
    sync(exit_code=0)
    assert grades() == {**expected, **{student: expected[student] + 10 for student in rescored}}

    write_scores(submissions, 87.5)
    assert sync(exit_code=0).count(": unchanged") == CLASS_SIZE - len(rescored)
    assert grades() == expected
    assert all(len(submissions[student]["comments"]) == 3 for student in rescored)


def resubmissions_500s_and_a_sign_in_page_only_affect_their_own_students():
    # Only the earlier comments say which work was scored, for the students who resubmit.
    resubmitted = list(submissions)[100:]
    for student in resubmitted:
        submissions[student]["submitted_at"] = "2027-03-01T09:00:00.6+01:00"
    broken_comments.update(zip(rescored, [500, 500, 500, 200]))
    write_scores([*rescored, *resubmitted], 97.5)
    report = sync(exit_code=1)
    assert report.count(", but the latest is of 2027-03-01T08:00:00Z\n") == len(resubmitted)
    assert report.count("the comment wasn't confirmed") == len(broken_comments)
    regraded = {student: expected[student] + 10 for student in rescored if student not in broken_comments}
    assert grades() == {**expected, **regraded}
    broken_comments.clear()


def two_more_essays_share_free_late_days():
    write_policy(free_late_days=FREE_LATE_DAYS)
    write_scores(submissions, 87.5)
    for column, assignment in enumerate(["essay2", "essay3"]):
        sync(assignment=assignment, exit_code=0)
        assert grades(assignment) == {student: outcome[column] for student, outcome in outcomes.items()}

    assert sync(assignment="essay2", exit_code=0).count(": unchanged") == CLASS_SIZE
    check_balances()


def a_new_time_zone_only_shows_in_comments_that_are_due_anyway():
    write_policy(free_late_days=FREE_LATE_DAYS, time_zone="America/New_York")
    writes_before = len(write_times)
    assert sync(assignment="essay2", exit_code=0).count(": unchanged") == CLASS_SIZE
    assert len(write_times) == writes_before

    write_scores(rescored, 97.5)
    sync(assignment="essay2", exit_code=0)
    for student in rescored:
        submission = course["essay2"][student]
        shown = datetime.datetime.fromisoformat(submission["submitted_at"]) - datetime.timedelta(hours=5)
        assert f"on {shown:%Y-%m-%d at %H:%M:%S} America/New_York, and" in submission["comments"][-1]["text"]
        assert submission["grade"] == outcomes[student][0] + 10
    check_balances()


server = http.server.ThreadingHTTPServer(("127.0.0.1", int(os.environ["PORT"])), LearningSystem)
threading.Thread(target=server.serve_forever, daemon=True).start()

for step in [
    a_dry_run_posts_nothing,
    a_run_keeps_a_wait_and_goes_on_past_a_rejected_comment,
    the_next_run_only_posts_what_was_left,
    scores_that_change_and_change_back_get_a_comment_each_time,
    resubmissions_500s_and_a_sign_in_page_only_affect_their_own_students,
    two_more_essays_share_free_late_days,
    a_new_time_zone_only_shows_in_comments_that_are_due_anyway,
]:
    print(step.__name__, flush=True)
    step()
    assert not graded_without_comment
