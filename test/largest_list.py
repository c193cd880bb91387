#!/usr/bin/env python3
# Times the guide's list on the built server, with 40 paddlers and 50 routes of five stops each.
import json, os, re, subprocess, time, urllib.error, urllib.request, uuid

URL = os.environ["URL"]


class Person:
    def __init__(self, name):
        self.opener = urllib.request.build_opener(
            urllib.request.ProxyHandler({}), urllib.request.HTTPCookieProcessor()
        )
        account = dict(name=name, email=f"{name}@example.com", password="a-long-password")
        mailed = len(codes())
        self.call("account/join", code=None, **account)
        wait_for(lambda: len(codes()) > mailed)
        self.call("account/join", code=codes()[-1], **account)

    def call(self, export, **arguments):
        headers = {"Content-Type": "application/json", "Idempotency-Key": str(uuid.uuid4())}
        request = urllib.request.Request(f"{URL}/_calls/{export}", json.dumps(arguments).encode(), headers)
        with self.opener.open(request, timeout=30) as reply:
            return json.loads(reply.read() or "null")

    def refusal(self, export, **arguments):
        try:
            self.call(export, **arguments)
        except urllib.error.HTTPError as error:
            return error.read().decode()
        return ""


def log():
    with open("server.log") as file:
        return file.read()


def codes():
    return re.findall(r"mail: +(\w{4}-\w{4}-\w{4})\n", log())


def wait_for(is_ready):
    deadline = time.monotonic() + 30
    while not is_ready():
        assert time.monotonic() < deadline, log()
        time.sleep(0.01)


def route(number, legs, stops_after):
    return dict(
        name=f"Route {number}",
        legs=[dict(id=i, name="", minutes=minutes, from_shore=400) for i, minutes in enumerate(legs)],
        stops=[dict(id=n, name="", legs_before=n, shortest=1, longest=1440) for n in stops_after],
    )


def timed_list(guide, trip):
    began = time.monotonic()
    listing = guide.call("days/get", trip_id=trip, when="tomorrow")["listing"]
    seconds = time.monotonic() - began
    print(f"{len(listing['routes'])} routes were listed in {seconds:.3f} s")
    assert seconds < 1
    return listing


def play():
    gil = Person("gil")
    paddlers = [Person(f"paddler{n}") for n in range(40)]
    zone = "UTC" if time.gmtime().tm_hour < 23 else "Asia/Tokyo"  # so that midnight doesn't pass
    trip = gil.call("trips/start", name="Skye", zone=zone)
    code = gil.call("group/get", trip_id=trip)["invitation"]
    date = gil.call("days/get", trip_id=trip, when="tomorrow")["date"]
    for paddler in paddlers:
        paddler.call("group/join", code=code)
    for paddler in paddlers:
        limits = dict(wind=10, from_shore=800, afloat=240)
        paddler.call("answers/send", trip_id=trip, date=date, seen=0, change=dict(was=None, now=limits))

    winds = [16 if hour % 4 == 3 else 6 for hour in range(24)]
    gil.call("forecasts/save", trip_id=trip, date=date, seen=[None] * 24, typed=winds)
    gil.call("listing/open", trip_id=trip, date=date)

    # No lull is long enough for the last leg, however the stops are spent.
    routes = [route(n, [10] * 5 + [181], range(1, 6)) for n in range(50)]
    ids = [gil.call("itineraries/add", trip_id=trip, route=it) for it in routes]
    listing = timed_list(gil, trip)
    assert listing["routes"] == [] and listing["not_forecast"] == [] and listing["route_count"] == 50

    # Now each has 30 legs, and can start in any calm hour up to 17:00.
    for n, id in enumerate(ids):
        longest = route(n, [8] * 30, range(5, 30, 5))
        gil.call("itineraries/update", trip_id=trip, id=id, change=dict(was=routes[n], now=longest))
    assert [len(it["timetables"]) for it in timed_list(gil, trip)["routes"]] == [14] * 50

    # A late send, a late forecast and a late press are each refused, and change nothing.
    day = dict(trip_id=trip, date=date)
    again = dict(day, seen=1, change=dict(was=limits, now=limits))
    paddlers[0].call("answers/send", **again)
    assert "weren't saved" in paddlers[0].refusal("answers/send", **again)
    assert "has changed" in gil.refusal("forecasts/save", **day, seen=[0] * 24, typed=[150] * 24)
    listed = timed_list(gil, trip)["routes"][-1]
    pick = dict(day, shown_plan=None, seen=listed["saved"], timetable=listed["timetables"][-1])
    gil.call("plans/choose", **pick)
    assert "The plan has changed" in gil.refusal("plans/choose", **pick)
    assert "The plan has changed" in gil.refusal("plans/cancel", **day, shown_plan=2)
    gil.call("plans/cancel", **day, shown_plan=1)

    # All but two sit out, which leaves the list as it was. It closes when one comes after all.
    for paddler in paddlers[2:]:
        paddler.call("rest_days/sit_out", trip_id=trip, date=date)
    assert [len(it["timetables"]) for it in timed_list(gil, trip)["routes"]] == [14] * 50
    paddlers[2].call("rest_days/come", trip_id=trip, date=date)
    assert gil.call("days/get", trip_id=trip, when="tomorrow").get("listing") is None


with open("server.log", "w") as output:
    server = subprocess.Popen(
        [os.environ["PROGRAM"]], env=dict(os.environ, SMTP="log"), stdout=output, stderr=output
    )
    try:
        wait_for(lambda: "listening" in log())
        play()
    finally:
        server.terminate()
        server.wait()
