#!/usr/bin/env python3
"""Opens data that an older build saved, when players and seats were at version 2.

version_2_data.zip has its data folder. Wherever it names the oboe d'amore, it has U+00B4 for the
apostrophe, and the "oboes" begin with a full-width letter. Ann, in the flutes, plays only the oboe
d'amore, whose rate is 40. Bea and Cy, in the oboes, play both oboes. At the one service, Bea has
accepted a seat that doubles, and Cy has a plain one.
"""
import json
import os
import pathlib
import subprocess
import urllib.error
import urllib.request
import zipfile

TOKEN = "a-token-for-this-script-only"
USUAL, LOOKALIKE = "oboe d'amore", "oboe d\u00b4amore"


def send(path, body=None):
    headers = {"authorization": f"Bearer {TOKEN}", "content-type": "application/json"}
    data = None if body is None else json.dumps(body).encode()
    try:
        return json.load(urllib.request.urlopen(urllib.request.Request(os.environ["URL"] + path, data, headers)))
    except urllib.error.HTTPError as refusal:
        return json.load(refusal)


def enter(day, needs):
    times = {"starts": f"2999-01-{day}T19:00:00Z", "ends": f"2999-01-{day}T22:00:00Z"}
    service = send("/services", {"title": "Bach", "kind": "concert", "venue": "Hall", **times})
    return send(f"/services/{service['id']}/seats", {"needs": needs})


def parts(roster):
    return [(chair["name"], chair["doubles"], chair["doubling_fee"]) for chair in roster["sections"][0]["chairs"]]


zipfile.ZipFile(pathlib.Path(__file__).with_name("version_2_data.zip")).extractall("data")
environment = {**os.environ, "DATA": "data", "MANAGER_TOKENS": f"maria:{TOKEN}"}
server = subprocess.Popen([os.environ["PROGRAM"]], env=environment, stdout=subprocess.PIPE)
try:
    assert server.stdout.readline(), "the server didn't start"
    players = [(each["section"], each["instruments"]) for each in send("/players")["players"]]
    assert players == [("flutes", [USUAL]), ("oboes", ["oboe", USUAL]), ("oboes", ["oboe", USUAL])]

    stored = send(f"/services/{send('/services')['services'][0]['id']}/roster")
    assert parts(stored) == [("Bea", [USUAL], 40), ("Cy", [], 0)]
    assert parts(enter(10, [{"section": "flutes", "instrument": USUAL}])) == [("Ann", [], 0)]

    # The rate is still listed, but has to be set again.
    plain = {"section": "oboes", "instrument": "oboe"}
    pair = [plain, {**plain, "doubles": [USUAL]}]
    assert send("/rates") == {"rates": {LOOKALIKE: 40}}
    assert enter(11, pair)["error"] == "no_rate"

    # Bea is next in turn, but her stored call counts.
    send("/rates", {"instrument": USUAL, "rate": 45})
    assert parts(enter(12, pair)) == [("Bea", [], 0), ("Cy", [USUAL], 45)]
finally:
    server.kill()
