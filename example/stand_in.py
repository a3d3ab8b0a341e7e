"""A stand-in for a learning system, for trying late-sync as README.md shows.

usage: python3 example/stand_in.py [PORT]

It serves the course in course.json to this machine alone, and takes any token. What's posted is
only kept in memory, so each start begins afresh. It stops at Ctrl-C, or after an hour.
"""
import contextlib
import http.server
import json
import pathlib
import sys
import threading
import time
import urllib.parse

COURSE = json.loads(pathlib.Path(__file__).with_name("course.json").read_text())


class LearningSystem(http.server.BaseHTTPRequestHandler):
    def respond(self):
        body = self.rfile.read(int(self.headers.get("Content-Length", 0)))
        match [urllib.parse.unquote(part) for part in self.path.split("/")]:
            case ["", "courses", course, "assignments", name, *rest] if course == COURSE["id"]:
                assignment = COURSE["assignments"].get(name)
                value = assignment and answer(assignment, self.command, rest, body)
            case _:
                value = None

        reply = json.dumps(value).encode()
        self.send_response(404 if value is None else 200)
        self.send_header("Content-Length", str(len(reply)))
        self.end_headers()
        self.wfile.write(reply)

    do_GET = do_POST = do_PUT = respond


def answer(assignment, method, route, body):
    """Carries out one call, and returns its reply, or None if there's no such path."""
    submissions = {submission["student"]: submission for submission in assignment["submissions"]}
    match method, route:
        case "GET", []:
            return {"due_at": assignment["due_at"], "points_possible": assignment["points_possible"]}
        case "GET", ["extensions" | "submissions" as listing]:
            return {"items": assignment[listing], "next": None}
        case "POST", ["submissions", student, "comments"] if student in submissions:
            submissions[student]["comments"].append({"author": "teacher", "text": json.loads(body)["text"]})
            return {}
        case "PUT", ["submissions", student, "grade"] if student in submissions:
            submissions[student]["grade"] = json.loads(body)["score"]
            return {}


port = int(sys.argv[1]) if len(sys.argv) > 1 else 8750
server = http.server.HTTPServer(("127.0.0.1", port), LearningSystem)
threading.Thread(target=server.serve_forever, daemon=True).start()
print(f"The stand-in is at http://127.0.0.1:{port}", flush=True)
with contextlib.suppress(KeyboardInterrupt):
    time.sleep(3600)
