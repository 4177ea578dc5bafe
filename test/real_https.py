#!/usr/bin/env python3
"""Runs the built program against an HTTPS shard that sends no length, and no TLS closing message."""
import json
import os
import ssl
import subprocess
import threading
import time
from http.server import BaseHTTPRequestHandler, ThreadingHTTPServer

PAGE = b'{"results":[{"doc":1,"site":"a.example","score":5}],"next":null}'
bodies = []  # What the next requests get. None is a whole page on a connection that stays open.


class Shard(BaseHTTPRequestHandler):
    def do_GET(self):
        body = bodies.pop(0)
        self.send_response(200)
        self.end_headers()
        self.wfile.write(PAGE if body is None else body)
        if body is None:
            time.sleep(5)

    def log_message(self, *_):
        pass


def make_certificate(name):
    subprocess.run(
        ["openssl", "req", "-x509", "-newkey", "rsa:2048", "-nodes", "-days", "2"]
        + ["-subj", f"/CN={name}", "-addext", "subjectAltName=IP:127.0.0.1"]
        + ["-addext", "basicConstraints=CA:FALSE", "-keyout", f"{name}.key", "-out", f"{name}.pem"],
        check=True,
        capture_output=True,
    )


def search(answers, trusted="shard", **plan):
    """Returns the exit code, the listed documents, the errors and the number of requests."""
    bodies[:] = answers
    url = f"https://127.0.0.1:{server.server_port}"
    with open("plan.json", "w") as file:
        json.dump({"shards": [{"name": "a", "url": url}], "deadlines_ms": [4000], **plan}, file)
    run = subprocess.run(
        [os.environ["PROGRAM"], "plan.json"],
        input="q\n",
        capture_output=True,
        text=True,
        env={**os.environ, "SSL_CERT_FILE": os.path.abspath(f"{trusted}.pem")},
    )
    report = json.loads(run.stdout)
    docs = [result["doc"] for result in report["results"]]
    errors = [shard.get("error") for shard in report["waiting_on"]]
    return run.returncode, docs, errors, len(answers) - len(bodies)


make_certificate("shard")
make_certificate("stranger")
context = ssl.SSLContext(ssl.PROTOCOL_TLS_SERVER)
context.load_cert_chain("shard.pem", "shard.key")
server = ThreadingHTTPServer(("127.0.0.1", 0), Shard)
server.socket = context.wrap_socket(server.socket, server_side=True)
threading.Thread(target=server.serve_forever, daemon=True).start()

# Whole JSON is a page, and broken JSON is a lost connection.
outcome = search([PAGE] * 20)
assert outcome == (0, [1], [], 1), outcome
for broken in [PAGE[:len(PAGE) // 2], b""]:
    outcome = search([broken, PAGE])
    assert outcome == (0, [1], [], 2), outcome

# A page hasn't arrived until its connection closes.
outcome = search([None, PAGE], request_timeout_ms=1500)
assert outcome == (0, [1], [], 2), outcome

code, docs, [error], requests = search([b'{"results":7,"next":null}', PAGE])
assert (code, docs, requests) == (1, [], 1) and error.startswith("bad page"), error

code, docs, [error], requests = search([PAGE], trusted="stranger")
assert (code, docs, requests) == (1, [], 0) and "certificate" in error, error
