#!/usr/bin/env python3
# Starts the built server on data from earlier releases.
import contextlib
import http.client
import json
import os
import subprocess
import zipfile
from pathlib import Path
from urllib.parse import quote


def call(token, path, body=None, status=200, method=None):
    headers = {"content-type": "application/json"}
    if token:
        headers["authorization"] = f"Bearer {token}"
    connection = http.client.HTTPConnection("127.0.0.1", int(os.environ["PORT"]), timeout=60)
    if body is None:
        connection.request(method or "GET", path, None, headers)
    else:
        connection.request(method or "POST", path, json.dumps(body), headers)
    reply = connection.getresponse()
    assert reply.status == status, (path, reply.status)
    return None if status == 204 else json.load(reply)


def log_in(name):
    return call(None, "/login", {"name": name, "password": "a long password"})["token"]


# Unpacks an archive into a folder of the same name, and serves its data.
@contextlib.contextmanager
def serving(name):
    zipfile.ZipFile(Path(__file__).with_name(f"{name}.zip")).extractall(name)
    env = {**os.environ, "DATA": f"{name}/data"}
    server = subprocess.Popen([os.environ["PROGRAM"]], stdout=subprocess.PIPE, env=env)
    try:
        assert server.stdout.readline(), "the server didn't start"
        yield Path(name)
    finally:
        server.terminate()
        server.wait()


os.umask(0o077)

# It has a draft, and a submitted, an approved and a vetoed rendering. The archive also has that
# release's lists of them.
with serving("before_rejections") as folder:
    ed, tam = log_in("ed"), log_in("tam")
    book = "/projects/" + call(ed, "/projects")["projects"][0]["id"]
    assert call(tam, f"{book}/drafts") == json.loads((folder / "drafts.json").read_text())

    before = json.loads((folder / "renderings.json").read_text())["renderings"]
    assert call(ed, f"{book}/renderings")["renderings"] == [{**it, "rejected": None} for it in before]

    [approved] = [it for it in before if it["status"] == "approved"]

    # That release had no index of approvals, and its approval still has to prevent a tie.
    twin = call(tam, f"{book}/drafts", {name: approved[name] for name in ["term", "text", "scope"]}, 201)["id"]
    call(tam, f"{book}/drafts/{twin}/submit", {}, 201)
    assert call(ed, f"{book}/approve", {"ids": [twin]})["skipped"] == [{"id": twin, "error": "scope_tie"}]

    assert call(ed, f"{book}/renderings/{approved['id']}/reject", {})["status"] == "rejected"
    assert call(ed, f"{book}/approve", {"ids": [twin]})["approved"] == [twin]

# Its release accepted words that are invisible, or that have a line or paragraph separator.
with serving("invisible_words"):
    ed, tam, ada = log_in("ed"), log_in("tam"), log_in("ada")
    book = "/projects/" + call(ed, "/projects")["projects"][0]["id"]
    assert ("\u200b", "a\u2028b") in [(it["title"], it["language"]) for it in call(ada, "/projects")["projects"]]

    broken, blank = call(tam, f"{book}/drafts")["drafts"]
    assert call(tam, f"{book}/drafts/{broken['id']}")["text"] == "a\u2028b"
    call(tam, f"{book}/drafts/{broken['id']}", status=204, method="DELETE")
    assert call(tam, f"{book}/drafts/{blank['id']}/submit", {}, 201)["text"] == "\ufe0f"
    assert call(ed, f"{book}/lookup?term=%E2%80%8D&chapter=3")["text"] == "a\u2029b"

    warden = f"{book}/lookup?term=Warden&chapter=3"
    invisible = call(ed, warden)
    assert invisible["text"] == "\u200b"
    call(ed, f"{book}/renderings/{invisible['id']}/reject", {})
    assert call(ed, warden)["text"] == "Hüter"

# Each archive has a vetoed "Wärter", an approved "Hüter" and a submitted "WÄRTER", and the list of
# them that's expected. The first two have soft hyphens, which the first release kept in its keys.
# The second archive also has a rejection, from when that was a type of its own.
for name in ["first_release", "before_objections"]:
    with serving(name) as folder:
        ed = log_in("ed")
        book = "/projects/" + call(ed, "/projects")["projects"][0]["id"]
        assert call(ed, f"{book}/renderings") == json.loads((folder / "renderings.json").read_text())

        for q, total in [("warden", 3), ("wärter", 2), ("hüter", 1), ("warden\nhüter", 0), ("saga", 0)]:
            assert call(ed, f"{book}/renderings?q={quote(q)}")["total"] == total, q

        [finding] = call(ed, f"{book}/check", {"chapter": 3, "source": "Warden", "translation": "Hüter"})["terms"]
        assert finding["verdict"] == "ok"

        [again] = call(ed, f"{book}/renderings?status=submitted")["renderings"]
        skipped = call(ed, f"{book}/approve", {"ids": [again["id"]]})["skipped"]
        assert skipped == [{"id": again["id"], "error": "vetoed_before"}]
