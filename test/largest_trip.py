#!/usr/bin/env python3
# Runs the largest trip on the built server: 40 paddlers, and 50 routes of five stops each. It times
# the guide's list, and then tries late presses and rest days at that size.
import json, os, re, subprocess, time, urllib.error, urllib.request, uuid

URL = os.environ["URL"]
LIMITS = dict(wind=10, from_shore=800, afloat=240)


class Person:
    def __init__(self, name):
        self.opener = urllib.request.build_opener(
            urllib.request.ProxyHandler({}), urllib.request.HTTPCookieProcessor()
        )
        account = dict(name=name, email=f"{name}@example.com", password="a-long-password")
        mailed = len(codes())
        self.call("account/join", code=None, **account)
        wait_for(lambda: len(codes()) > mailed)
        self.call("account/join", code=codes()[-1], **account)

    def call(self, export, **arguments):
        headers = {"Content-Type": "application/json", "Idempotency-Key": str(uuid.uuid4())}
        request = urllib.request.Request(f"{URL}/_calls/{export}", json.dumps(arguments).encode(), headers)
        with self.opener.open(request, timeout=30) as reply:
            return json.loads(reply.read() or "null")

    def refusal(self, export, **arguments):
        try:
            self.call(export, **arguments)
        except urllib.error.HTTPError as error:
            return error.read().decode()
        return ""


def log():
    with open("server.log") as file:
        return file.read()


def codes():
    return re.findall(r"mail: +(\w{4}-\w{4}-\w{4})\n", log())


def wait_for(is_ready):
    deadline = time.monotonic() + 30
    while not is_ready():
        assert time.monotonic() < deadline, log()
        time.sleep(0.01)


def route(number, legs, stops_after):
    return dict(
        name=f"Route {number}",
        legs=[dict(id=i, name="", minutes=minutes, from_shore=400) for i, minutes in enumerate(legs)],
        stops=[dict(id=n, name="", legs_before=n, shortest=1, longest=1440) for n in stops_after],
    )


class Trip:
    """Gil guides 40 paddlers, who have all answered for tomorrow, and that day's list is open."""

    def __init__(self):
        self.gil = gil = Person("gil")
        self.paddlers = [Person(f"paddler{n}") for n in range(40)]
        zone = "UTC" if time.gmtime().tm_hour < 23 else "Asia/Tokyo"  # so that midnight doesn't pass
        self.id = gil.call("trips/start", name="Skye", zone=zone)
        self.day = dict(trip_id=self.id, date=self.tomorrow()["date"])
        code = gil.call("group/get", trip_id=self.id)["invitation"]
        for paddler in self.paddlers:
            paddler.call("group/join", code=code)
        for paddler in self.paddlers:
            paddler.call("answers/send", **self.day, seen=0, change=dict(was=None, now=LIMITS))

        winds = [16 if hour % 4 == 3 else 6 for hour in range(24)]
        gil.call("forecasts/save", **self.day, seen=[None] * 24, typed=winds)
        gil.call("listing/open", **self.day)

    def tomorrow(self):
        return self.gil.call("days/get", trip_id=self.id, when="tomorrow")

    def timed_list(self):
        began = time.monotonic()
        listing = self.tomorrow()["listing"]
        seconds = time.monotonic() - began
        print(f"{len(listing['routes'])} routes were listed in {seconds:.3f} s")
        assert seconds < 1
        return listing

    def start_counts(self):
        return [len(it["timetables"]) for it in self.timed_list()["routes"]]


def time_the_list(trip):
    # No lull is long enough for the last leg, however the stops are spent.
    routes = [route(n, [10] * 5 + [181], range(1, 6)) for n in range(50)]
    ids = [trip.gil.call("itineraries/add", trip_id=trip.id, route=it) for it in routes]
    listing = trip.timed_list()
    assert listing["routes"] == [] and listing["not_forecast"] == [] and listing["route_count"] == 50

    # Now each has 30 legs, and can start in any calm hour up to 17:00. The other checks use these.
    for n, id in enumerate(ids):
        change = dict(was=routes[n], now=route(n, [8] * 30, range(5, 30, 5)))
        trip.gil.call("itineraries/update", trip_id=trip.id, id=id, change=change)
    assert trip.start_counts() == [14] * 50


def check_late_presses(trip):
    # A late send, a late forecast and a late press are each refused, and change nothing.
    gil, paddler, day = trip.gil, trip.paddlers[0], trip.day
    again = dict(day, seen=1, change=dict(was=LIMITS, now=LIMITS))
    paddler.call("answers/send", **again)
    assert "weren't saved" in paddler.refusal("answers/send", **again)
    assert "has changed" in gil.refusal("forecasts/save", **day, seen=[0] * 24, typed=[150] * 24)
    listed = trip.timed_list()["routes"][-1]
    pick = dict(day, shown_plan=None, seen=listed["saved"], timetable=listed["timetables"][-1])
    gil.call("plans/choose", **pick)
    assert "The plan has changed" in gil.refusal("plans/choose", **pick)
    assert "The plan has changed" in gil.refusal("plans/cancel", **day, shown_plan=2)
    gil.call("plans/cancel", **day, shown_plan=1)


def check_rest_days(trip):
    # All but two sit out, which leaves the list as it was. It closes when one comes after all.
    for paddler in trip.paddlers[2:]:
        paddler.call("rest_days/sit_out", **trip.day)
    assert trip.start_counts() == [14] * 50
    trip.paddlers[2].call("rest_days/come", **trip.day)
    assert trip.tomorrow().get("listing") is None


with open("server.log", "w") as output:
    server = subprocess.Popen(
        [os.environ["PROGRAM"]], env=dict(os.environ, SMTP="log"), stdout=output, stderr=output
    )
    try:
        wait_for(lambda: "listening" in log())
        largest = Trip()
        time_the_list(largest)
        check_late_presses(largest)
        check_rest_days(largest)
    finally:
        server.terminate()
        server.wait()
