#!/usr/bin/env python3
"""Runs the built server at its limits, on real sockets and files, and kills it partway through."""
import datetime
import http.client
import json
import os
import subprocess
import time

MANAGER_TOKEN = "a-token-for-this-script-only"
MAX_PLAYERS, MAX_SEATS, MAX_RATES = 2000, 300, 1000
SERVICES = int(os.environ.get("SERVICES", "20"))
PROGRAMMES = int(os.environ.get("PROGRAMMES", "6"))
CALL_EVERYONE = "CALL_EVERYONE" in os.environ

# The names are as long as they may be and differ only at the end, so they're slow to compare.
INSTRUMENTS = [f"{number:x>40}" for number in range(24)]


def start():
    environment = {**os.environ, "MANAGER_TOKENS": f"maria:{MANAGER_TOKEN}"}
    process = subprocess.Popen(
        [os.environ["PROGRAM"]], env=environment, stdout=subprocess.PIPE, stderr=subprocess.DEVNULL
    )
    assert process.stdout.readline(), "the server didn't start"
    return process, http.client.HTTPConnection("127.0.0.1", int(os.environ["PORT"]), timeout=60)


def send(method, path, body=None, status=200, token=MANAGER_TOKEN):
    headers = {"authorization": f"Bearer {token}", "content-type": "application/json"}
    began = time.monotonic()
    connection.request(method, path, None if body is None else json.dumps(body), headers)
    reply = connection.getresponse()
    text = reply.read()
    route = " ".join([method] + [part for part in path.split("?")[0].split("/") if part.isalpha()])
    slowest[route] = max(slowest.get(route, 0), time.monotonic() - began)
    assert reply.status == status, (method, path, reply.status, text[:200])
    return json.loads(text) if text else None


def player(number):
    return {
        "name": f"{number:n>200}",
        "role": "substitute" if number % 10 == 0 else "member",
        "section": "everyone",
        "rank": MAX_PLAYERS - number + 1,
        "instruments": INSTRUMENTS[number % 8 :][:16],
        "weekly_cap": 100,
    }


def hour_from(starts):
    return {"starts": starts.isoformat(), "ends": (starts + datetime.timedelta(hours=1)).isoformat()}


def schedule(starts):
    details = {"title": "Mahler 8", "kind": "concert", "venue": "Hall", **hour_from(starts)}
    added = send("POST", "/services", details, 201)
    return f"/services/{added['id']}"


def need(first, count):
    """Nine instruments. Nobody plays the last instrument, so a `first` of 15 stays empty."""
    instrument, *doubles = INSTRUMENTS[first : first + 9]
    return {"section": "everyone", "instrument": instrument, "doubles": doubles, "count": count}


# The seats that most can play come first, so that players have to be moved to make room.
NEEDS = [need(first, 20) for first in (7, 8, 6, 9, 5, 10, 4, 11, 3, 12, 2, 13, 1, 14, 15)]
MONDAY = datetime.datetime(2999, 1, 7, tzinfo=datetime.timezone.utc)


def check_limits():
    for number in range(MAX_PLAYERS):
        send("POST", "/players", player(number), 201)
    send("POST", "/players", player(MAX_PLAYERS), 409)
    assert len(send("GET", "/players")["players"]) == MAX_PLAYERS

    for name in INSTRUMENTS + [f"other {number}" for number in range(MAX_RATES - len(INSTRUMENTS))]:
        send("POST", "/rates", {"instrument": name, "rate": 1_000_000})
    send("POST", "/rates", {"instrument": "one too many", "rate": 1}, 409)
    assert len(send("GET", "/rates")["rates"]) == MAX_RATES


def fill_services():
    for number in range(SERVICES):
        service = schedule(MONDAY + datetime.timedelta(hours=number))
        roster = send("POST", f"{service}/seats", {"needs": NEEDS})
        ranks = [chair["rank"] for chair in roster["sections"][0]["chairs"]]
        assert len(ranks) == MAX_SEATS - 20 and ranks == sorted(ranks)
        assert len(roster["empty_seats"]) == 20
        for chair in roster["sections"][0]["chairs"]:
            send("POST", f"{service}/calls/{chair['player']}/accept", status=204)
    return service, send("GET", f"{service}/roster")


def call_everyone(service):
    """Everyone declines, and then each seat is filled again, so the service has 2,000 calls."""
    while chairs := send("GET", f"{service}/roster")["sections"][0]["chairs"]:
        for chair in chairs:
            send("POST", f"{service}/calls/{chair['player']}/decline", status=204)

    everyone = send("GET", "/players")["players"]
    for each in everyone:
        if each["role"] == "substitute":
            send("POST", f"{service}/seats/1/substitute", {"player": each["id"]})
            send("POST", f"{service}/calls/{each['id']}/decline", status=204)
    for seat in range(1, MAX_SEATS + 1):
        send("POST", f"{service}/seats/{seat}/reinstate", {"player": everyone[seat]["id"]})
    return [each["id"] for each in everyone]


def check_moving():
    service = schedule(MONDAY - datetime.timedelta(days=7))
    chairs = send("POST", f"{service}/seats", {"needs": [need(7, MAX_SEATS)]})["sections"][0]["chairs"]
    called = call_everyone(service) if CALL_EVERYONE else [chair["player"] for chair in chairs]
    roster = send("GET", f"{service}/roster")
    assert roster["empty_seats"] == []

    last = roster["sections"][0]["chairs"][-1]["player"]
    other = send("GET", f"/players/{last}/calls?from={MONDAY.date()}")["calls"][0]["service"]
    assert send("PATCH", service, {"starts": other["starts"], "ends": other["ends"]}, 409)["error"] == "busy"

    changes = {"title": "t" * 200, "venue": "v" * 200, **hour_from(MONDAY - datetime.timedelta(days=14))}
    moved = send("PATCH", service, changes)
    assert send("GET", f"{service}/roster") == roster
    for player_id in called:
        calls = send("GET", f"/players/{player_id}/calls?to={moved['starts'][:10]}")["calls"]
        assert [call["service"] for call in calls] == [moved]


def check_reinstating(service, chair):
    """The chair's player has declined. They get a new seat like it, and then lose every instrument."""
    seat = {key: chair[key] for key in ("section", "instrument", "doubles")}
    player_path = f"/players/{chair['player']}"
    send("DELETE", f"{service}/seats/{MAX_SEATS}")

    # Nobody plays in this section, so the rotation leaves the seat empty.
    send("POST", f"{service}/seats", {"needs": [{**seat, "section": "offstage"}]})
    send("PATCH", player_path, {"section": "offstage"})
    roster = send("POST", f"{service}/seats/{MAX_SEATS + 1}/reinstate", {"player": chair["player"]})
    assert [each["player"] for each in roster["sections"][1]["chairs"]] == [chair["player"]]

    send("PATCH", player_path, {"instruments": ["kazoo"]})
    lacks = [seat["instrument"], *seat["doubles"]]
    assert send("GET", f"{service}/roster")["sections"][1]["chairs"][0]["lacks"] == lacks
    assert send("GET", f"{player_path}/calls?limit=200")["calls"][-1]["lacks"] == lacks


def holders(programme):
    """Who has each seat, which has to be the same at all twelve services."""
    first, *rest = [
        {chair["seat"]: chair["player"] for chair in service["roster"]["sections"][0]["chairs"]}
        for service in programme["services"]
    ]
    assert rest == [first] * 11
    return first


def fill_programmes():
    """They share a week with the other services, and each pair of them is at the same time."""
    for number in range(PROGRAMMES):
        hours = [24 + number // 2 % 12 * 12 + hour for hour in range(12)]
        ids = [schedule(MONDAY + datetime.timedelta(hours=hour)).split("/")[-1] for hour in hours]
        made = send("POST", "/programmes", {"title": "t" * 200, "services": ids}, 201)
        programme = f"/programmes/{made['id']}"
        seated = holders(send("POST", f"{programme}/seats", {"needs": NEEDS}))
        assert len(set(seated.values())) == MAX_SEATS - 20
    return programme, seated


def check_programme(programme, seated):
    assert holders(send("GET", programme)) == seated == holders(send("POST", f"{programme}/rotation"))
    send("POST", f"{programme}/calls/{seated[1]}/accept", status=204)
    send("POST", f"{programme}/calls/{seated[1]}/decline", status=204)
    assert holders(send("GET", programme))[1] != seated[1]

    first = f"/services/{send('GET', programme)['services'][0]['id']}"
    moved = send("PATCH", first, hour_from(MONDAY + datetime.timedelta(days=14)))
    assert send("GET", programme)["services"][-1]["id"] == moved["id"]

    # Only a substitute can take a seat in this section.
    send("DELETE", f"{programme}/seats/{MAX_SEATS}")
    send("POST", f"{programme}/seats", {"needs": [{**need(7, 1), "section": "pit"}]})
    seat = f"{programme}/seats/{MAX_SEATS + 1}"
    listed = send("GET", f"{seat}/substitutes")["substitutes"]
    assert len(listed) == MAX_PLAYERS // 10
    send("POST", f"{seat}/substitute", {"player": listed[0]["id"]})
    token = send("POST", f"/players/{listed[0]['id']}/token", status=201)["token"]
    assert holders(send("GET", programme, token=token)) == {MAX_SEATS + 1: listed[0]["id"]}


def check_doubling():
    """Half of the seats double. At the second service, all of the players have to swap."""
    everyone = [each for each in send("GET", "/players")["players"] if each["role"] == "member"]
    for each in everyone[:MAX_SEATS]:
        send("PATCH", f"/players/{each['id']}", {"section": "band", "instruments": INSTRUMENTS[:16]})

    doubling = {**need(7, MAX_SEATS // 2), "section": "band"}
    needs = [{**doubling, "doubles": []}, doubling]
    doublers = []
    for day in range(2):
        service = schedule(MONDAY + datetime.timedelta(days=21 + day))
        chairs = send("POST", f"{service}/seats", {"needs": needs})["sections"][0]["chairs"]
        doublers += [chair["player"] for chair in chairs if chair["doubles"]]
    assert len(doublers) == len(set(doublers)) == MAX_SEATS


def check_stepping_in():
    """A full service begins with nobody's answer, and a member who wasn't called steps in."""
    starts = datetime.datetime.now(datetime.timezone.utc).replace(microsecond=0) + datetime.timedelta(seconds=5)
    service = schedule(starts)
    chairs = send("POST", f"{service}/seats", {"needs": [need(7, MAX_SEATS)]})["sections"][0]["chairs"]
    time.sleep(max(starts.timestamp() - time.time(), 0) + 0.1)

    called = {chair["player"] for chair in chairs}
    everyone = send("GET", "/players")["players"]
    spare = next(each for each in everyone if each["section"] == "everyone" and each["id"] not in called)
    send("POST", f"{service}/calls/{chairs[0]['player']}/decline", status=204)
    send("POST", f"{service}/seats/{chairs[0]['seat']}/reinstate", {"player": spare["id"]})
    payroll = send("GET", "/fees")
    assert payroll["total"] == 1_000_000 and len(payroll["unanswered"]) == MAX_SEATS - 1


def check_long_queries(player_id):
    """Each is nearly as long as a request's head may be."""
    for path in ("/fees", "/services", f"/players/{player_id}/calls", f"/players/{player_id}/fees"):
        for name, count in (("x", 15_000), ("x" * 30_000, 1)):
            refusal = send("GET", f"{path}?{'&'.join([name] * count)}", status=400)
            assert (refusal["error"], refusal["field"]) == ("unknown_name", name)


slowest = {}
server, connection = start()
try:
    check_limits()
    service, roster = fill_services()

    # The roster is really on the disk.
    server.kill()
    server.wait()
    server, connection = start()
    assert send("GET", f"{service}/roster") == roster
    assert send("POST", f"{service}/rotation") == roster
    assert send("GET", f"{service}/seats/{MAX_SEATS}/substitutes") == {"substitutes": []}

    first = roster["sections"][0]["chairs"][0]["player"]
    token = send("POST", f"/players/{first}/token", status=201)["token"]
    assert send("GET", f"/players/{first}/calls", token=token)["calls"]
    send("POST", f"{service}/calls/{first}/decline", status=204, token=token)
    assert len(send("GET", f"{service}/roster")["empty_seats"]) == 20
    check_moving()
    check_reinstating(service, roster["sections"][0]["chairs"][0])
    check_long_queries(first)
    check_programme(*fill_programmes())
    assert send("GET", "/fees")["total"] == 0
    check_doubling()
    check_stepping_in()
    send("DELETE", service, status=204)

    server.terminate()
    assert server.wait(10) == 0, "the server didn't stop cleanly"
finally:
    server.kill()

for route, seconds in slowest.items():
    print(f"{seconds * 1000:6.0f} ms  {route}")
