#!/usr/bin/env python3
# Starts the built server on data from the release before rejections. It has a draft, and a
# submitted, an approved and a vetoed rendering. The archive also has that release's lists of them.
import http.client
import json
import os
import subprocess
import zipfile
from pathlib import Path


def call(token, path, body=None, status=200):
    headers = {"content-type": "application/json"}
    if token:
        headers["authorization"] = f"Bearer {token}"
    connection = http.client.HTTPConnection("127.0.0.1", int(os.environ["PORT"]), timeout=60)
    if body is None:
        connection.request("GET", path, None, headers)
    else:
        connection.request("POST", path, json.dumps(body), headers)
    reply = connection.getresponse()
    assert reply.status == status, (path, reply.status)
    return json.load(reply)


def log_in(name):
    return call(None, "/login", {"name": name, "password": "a long password"})["token"]


os.umask(0o077)
zipfile.ZipFile(Path(__file__).with_name("before_rejections.zip")).extractall()
server = subprocess.Popen([os.environ["PROGRAM"]], stdout=subprocess.PIPE, env={**os.environ, "DATA": "data"})
try:
    assert server.stdout.readline(), "the server didn't start"
    ed, tam = log_in("ed"), log_in("tam")
    book = "/projects/" + call(ed, "/projects")["projects"][0]["id"]
    assert call(tam, f"{book}/drafts") == json.loads(Path("drafts.json").read_text())

    before = json.loads(Path("renderings.json").read_text())["renderings"]
    assert call(ed, f"{book}/renderings")["renderings"] == [{**it, "rejected": None} for it in before]

    [approved] = [it for it in before if it["status"] == "approved"]

    # That release had no index of approvals, and its approval still has to prevent a tie.
    twin = call(tam, f"{book}/drafts", {name: approved[name] for name in ["term", "text", "scope"]}, 201)["id"]
    call(tam, f"{book}/drafts/{twin}/submit", {}, 201)
    assert call(ed, f"{book}/approve", {"ids": [twin]})["skipped"] == [{"id": twin, "error": "scope_tie"}]

    assert call(ed, f"{book}/renderings/{approved['id']}/reject", {})["status"] == "rejected"
    assert call(ed, f"{book}/approve", {"ids": [twin]})["approved"] == [twin]
finally:
    server.terminate()
    server.wait()
