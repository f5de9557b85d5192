#!/usr/bin/env python3
"""Fills the built server with a very large building, kills it, and reads the register back."""
import contextlib
import http.client
import json
import os
import subprocess
import tempfile
import time
import timeit

WALLS, PAIRS_PER_FIGURE, DESIGNS, CORRECTIONS = 30, 25, 500, 300
BANDS = ["ghz_2_4", "ghz_5", "ghz_6"]
LEAD = {"email": "lead@example.com", "password": "a-long-test-password"}


class Client:
    def __init__(self):
        self.connection = http.client.HTTPConnection("127.0.0.1", int(os.environ["PORT"]), timeout=60)
        self.headers = {"content-type": "application/json", "origin": os.environ["URL"]}
        self.call("account/sign_in", **LEAD)

    def call(self, export, expected_status=200, **arguments):
        self.connection.request("POST", f"/_calls/{export}", json.dumps(arguments), self.headers)
        reply = self.connection.getresponse()
        body = reply.read()
        assert reply.status == expected_status, (export, reply.status, body)
        if cookies := reply.headers.get_all("set-cookie"):
            self.headers["cookie"] = "; ".join(cookie.split(";")[0] for cookie in cookies)
        return json.loads(body) if body else None

    def timed(self, export, **arguments):
        start = time.monotonic()
        result = self.call(export, **arguments)
        print(f"{export}: {(time.monotonic() - start) * 1000:.0f} ms")
        return result


def connect():
    for _ in range(300):
        with contextlib.suppress(ConnectionError):
            return Client()
        time.sleep(0.1)
    raise TimeoutError("The server didn't start.")


@contextlib.contextmanager
def serving(data):
    settings = {"DATA": data, "ADMIN_EMAIL": LEAD["email"], "ADMIN_PASSWORD": LEAD["password"]}
    server = subprocess.Popen(os.environ["PROGRAM"], env=os.environ | settings, stderr=subprocess.DEVNULL)
    try:
        yield connect()
    finally:
        server.kill()
        server.wait()


def fill(lead):
    """Adds a building in which wall number N loses N dB, and returns a view of it."""
    building = lead.call("buildings/add", details={"name": "Hospital"})

    def look():
        return lead.call("buildings/overview", building=building)["vantage"]["viewed"]

    for wall in range(1, WALLS + 1):
        lead.call("walls/add", viewed=look(), details={"name": f"Wall {wall}"})
        viewed = look()
        for band in BANDS:
            for room in range(PAIRS_PER_FIGURE):
                reading = {"band": band, "near": -40, "far": -40 - wall, "place": f"Room {room}"}
                lead.call("pairs/add", viewed=viewed, wall=wall, reading=reading)
            lead.call("figures/adopt", viewed=look(), wall=wall, band=band, loss=wall, reason="The median")
    return look()


def check(lead, viewed):
    building = viewed["building"]
    assert lead.timed("buildings/list")[0]["pair_count"] == WALLS * len(BANDS) * PAIRS_PER_FIGURE
    assert viewed["version"] == 1 + WALLS * (1 + len(BANDS) * (PAIRS_PER_FIGURE + 1))
    assert len(lead.timed("history/whole", building=building)["lines"]) == viewed["version"]
    assert len(lead.timed("extract/grounds", building=building, point="now")["walls"]) == WALLS
    walls = lead.timed("buildings/overview", building=building)["walls"]
    figures = [band["adopted"] for wall in walls for band in wall["bands"]]
    expected = [(wall, PAIRS_PER_FIGURE) for wall in range(1, WALLS + 1) for _ in BANDS]
    assert [(float(figure["loss"]), figure["pair_count"]) for figure in figures] == expected
    lead.timed("figures/adopt", viewed=viewed, wall=1, band="ghz_5", loss=2, reason="A margin")


def check_designs(lead, viewed):
    """Records designs on points all through the history. Only the last has today's figures."""
    building = viewed["building"]
    latest = lead.call("buildings/overview", building=building)["vantage"]["viewed"]
    for number in range(1, DESIGNS):
        details = {"name": f"Design {number}", "access_points": number}
        source = {"entry": viewed["version"] - 4 * number}
        lead.call("designs/record", viewed=latest, details=details, bands=BANDS, source=source)
    details = {"name": "w" * 80, "access_points": 9999, "note": "w" * 300}
    lead.timed("designs/record", viewed=latest, details=details, bands=BANDS * 20_000)

    listed = lead.timed("buildings/overview", building=building)["designs"]
    assert [it["design"]["id"] for it in listed] == [*range(DESIGNS - 1, 0, -1), DESIGNS]
    assert [it["is_out_of_date"] for it in listed] == [True] * (DESIGNS - 1) + [False]
    assert not lead.timed("buildings/list")[0]["is_design_out_of_date"]
    walls = lead.timed("designs/sheet", building=building, design=DESIGNS)["walls"]
    readings = sum(len(figure["basis"]) for wall in walls for figure in wall["in_force"])
    assert readings == WALLS * len(BANDS) * PAIRS_PER_FIGURE
    compared = lead.timed("designs/compare", building=building, design=DESIGNS, other=1)["comparison"]
    changes = [(it["wall"], it["band"]) for it in compared["shifts"]["changed"]]
    assert changes == [(1, "ghz_5"), (WALLS, "ghz_6")]


def check_corrections(lead, building):
    """Corrects the name on every entry many times, with the longest names and reasons."""
    def figures(point):
        return lead.timed("extract/grounds", building=building, point=point)

    past = {"after_entry": lead.call("buildings/overview", building=building)["vantage"]["viewed"]["version"]}
    before = figures(past)
    for number in range(1, CORRECTIONS + 1):
        name = f"{number}".rjust(100, "é")
        viewed = lead.call("people/list")[0]["viewed"]
        send = lead.timed if number == CORRECTIONS else lead.call
        send("people/correct_name", viewed=viewed, name=name, reason="é" * 500)

    assert len(lead.timed("people/list")[0]["corrections"]) == CORRECTIONS
    assert lead.timed("buildings/list")[0]["last_entry"]["author"]["name"] == name
    lines = lead.timed("history/whole", building=building)["lines"]
    assert {line["stamp"]["author"]["name"] for line in lines} == {name}
    assert figures(past) == before
    assert json.dumps(figures("now"), ensure_ascii=False) == json.dumps(before).replace("Lead surveyor", name)
    lead.timed("walls/sheet", building=building, wall=1, point="now")
    lead.timed("designs/sheet", building=building, design=DESIGNS)
    lead.timed("designs/compare", building=building, design=DESIGNS, other=1)
    lead.timed("history/of_pair", building=building, pair=1, version=past["after_entry"], named_at=past)
    viewed = lead.timed("buildings/overview", building=building)["vantage"]["viewed"]
    lead.timed("figures/adopt", viewed=viewed, wall=1, band="ghz_5", loss=3, reason="A margin")


def time_long_lists(lead, building, ids):
    """Returns the seconds that each export that takes a list spends on this one."""
    first, latest = (
        lead.call("buildings/overview", building=building, point=point)["vantage"]["viewed"]
        for point in ({"after_entry": 1}, "now")
    )
    split = {"source": 1, "details": {"name": "Other"}, "pairs": ids, "reason": "Why"}
    requests = [
        lambda: lead.call("history/newer", viewed=first, intent={"move_pair": [1, ids]}),
        lambda: lead.call("walls/split", expected_status=400, viewed=latest, **split),
    ]
    return [min(timeit.repeat(request, number=1, repeat=2)) for request in requests]


def check_long_lists(lead, large):
    """A long list mustn't multiply the work of going through a long history."""
    empty = lead.call("buildings/add", details={"name": "Shed"})
    for ids in [99] * 200_000, [99, *range(99, 200_000)]:
        for usual, taken in zip(time_long_lists(lead, empty, ids), time_long_lists(lead, large, ids)):
            assert taken < 5 * usual + 0.5, (usual, taken)


if __name__ == "__main__":
    with tempfile.TemporaryDirectory() as folder:
        with serving(folder) as client:
            filled = fill(client)
        with serving(folder) as client:
            check(client, filled)
            check_designs(client, filled)
            check_corrections(client, filled["building"])
            check_long_lists(client, filled["building"])
