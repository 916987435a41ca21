#!/usr/bin/env python3
"""Fills the built server with a large office, and checks its answers against plain Python."""
import datetime, http.client, json, os, random, re, subprocess, tempfile, time, timeit, uuid

BUDDY_COUNT, HIRE_COUNT = 80, 300
WEEKDAYS = ["monday", "tuesday", "wednesday", "thursday", "friday", "saturday", "sunday"]
PASSWORD = "a-long-password"
PORT = int(os.environ["PORT"])
rng = random.Random(1)


class Client:
    def __init__(self, email):
        self.cookie = ""
        self.call("account/sign_in", email=email, password=PASSWORD)

    def call(self, export, **arguments):
        result, cookie = post(export, arguments, self.cookie)
        self.cookie = cookie or self.cookie
        return result


def post(export, arguments, cookie=""):
    connection = http.client.HTTPConnection("127.0.0.1", PORT, timeout=30)
    connection.request("POST", f"/_calls/{export}", json.dumps(arguments), {
        "content-type": "application/json",
        "origin": f"http://127.0.0.1:{PORT}",
        "idempotency-key": str(uuid.uuid4()),
        "cookie": cookie,
    })
    reply = connection.getresponse()
    body = reply.read()
    assert reply.status < 300, (export, reply.status, body)
    cookies = reply.headers.get_all("set-cookie") or []
    return json.loads(body or "null"), "; ".join(line.split(";")[0] for line in cookies)


def wait_for_log(log, pattern):
    for _ in range(3000):
        with open(log) as lines:
            if found := re.search(pattern, lines.read(), re.DOTALL):
                return found
        time.sleep(0.01)
    raise TimeoutError(pattern)


def dates_from(days_ahead, count):
    return [datetime.date.today() + datetime.timedelta(days_ahead + n) for n in range(count)]


def on_weekdays(dates, weekdays):
    return [str(date) for date in dates if WEEKDAYS[date.weekday()] in weekdays]


def add_buddy(admin, log, name):
    email = f"{name}@example.com"
    admin.call("people/invite", name=name, email=email, role="member")
    code = wait_for_log(log, rf'to "{email}".*?reset#(\w+)"')[1]
    post("reset/set_password", {"code": code, "password": PASSWORD})

    buddy, weekdays = Client(email), rng.sample(WEEKDAYS[:5], rng.randint(1, 3))
    buddy.call("schedule/save_profile", change={"was": None, "now": {"weekdays": weekdays}})
    buddy.days_in, buddy.spans = set(on_weekdays(dates_from(0, 500), weekdays)), []
    for _ in range(8):
        off = [str(date) for date in dates_from(rng.randint(2, 365), rng.randint(1, 14))]
        buddy.call("time_off/add", first=off[0], last=off[-1], reason="Private")
        buddy.days_in -= set(off)
    return buddy


def add_hire(admin, name):
    dates, weekdays = dates_from(rng.randint(2, 365), 70), rng.sample(WEEKDAYS[:6], rng.randint(2, 5))
    details = {"plan": {"start": str(dates[0]), "weekdays": weekdays}}
    hire_id = admin.call("hires/add", name=name, email=f"{name}@example.com", details=details)
    return hire_id, [str(dates[0])] + on_weekdays(dates[1:], weekdays)[:9]


def check_ranking(ranking, buddies, days):
    assert sorted(candidate["name"] for candidate in ranking) == sorted(buddies)
    scores = []
    for candidate in ranking:
        buddy = buddies[candidate["name"]]
        scores.append((days[0] in buddy.days_in, len(buddy.days_in & set(days))))
        is_busy = any(first <= days[-1] and days[0] <= last for first, last in buddy.spans)
        assert is_busy == bool(candidate.get("busy_with"))
    assert scores == sorted(scores, reverse=True)


def check_calendar(calendar, buddies, chosen, days):
    assert [day["date"] for day in calendar["days"]] == days
    for day in calendar["days"]:
        present = [name for name, buddy in buddies.items() if day["date"] in buddy.days_in]
        if day["date"] in chosen.days_in:
            assert day["company"] == "buddy"
        elif present:
            assert day["company"]["stand_in"]["name"] in present
        else:
            assert day["company"] == "nobody"


def book_stand_ins(admin, buddies, pairs):
    """Asks someone for every gap, who confirms. Returns who is booked for each new hire and day."""
    booked, busy = {}, set()
    for hire_id, chosen, days in pairs:
        gaps = admin.call("gaps/list", hire_id=hire_id)
        assert [gap["slot"]["day"] for gap in gaps] == [d for d in days if d not in chosen.days_in]
        for gap in gaps:
            day = gap["slot"]["day"]
            free = [n for n, buddy in buddies.items() if day in buddy.days_in and (n, day) not in busy]
            assert sorted(choice["name"] for choice in gap["choices"]) == sorted(free)
            if free:
                choice = rng.choice(gap["choices"])
                admin.call("gaps/ask", seen=gap["slot"], id=choice["id"])
                buddies[choice["name"]].call("cover/confirm", hire_id=hire_id, day=day)
                booked[hire_id, day] = choice["name"]
                busy.add((choice["name"], day))
    return booked


def check_bookings(admin, booked):
    shown = {}
    for row in admin.call("board/list"):
        days = admin.call("calendars/of_hire", id=row["id"])["days"]
        confirmed = [day for day in days if "booked" in day["company"]]
        shown |= {(row["id"], day["date"]): day["company"]["booked"]["name"] for day in confirmed}
        assert row["gaps"]["booked"] == len(confirmed)
        assert row["gaps"]["nobody"] == sum(day["company"] == "nobody" for day in days)
    assert shown == booked and booked


def check_skipping_a_day(admin, booked, hire_id, chosen, days):
    was = admin.call("hires/one", id=hire_id)["details"]
    now = {**was, "plan": {**was["plan"], "skipped": [days[5]]}}
    admin.call("hires/update", id=hire_id, change={"was": was, "now": now})
    shown = admin.call("calendars/of_hire", id=hire_id)["days"]
    chosen.spans.remove((days[0], days[-1]))
    if any(first <= shown[-1]["date"] and days[0] <= last for first, last in chosen.spans):
        kept = [day["date"] for day in shown if (hire_id, day["date"]) in booked]
        assert [day["date"] for day in shown if "booked" in day["company"]] == kept
        assert all(day["company"] == "undecided" for day in shown if day["date"] not in kept)
    else:
        chosen.spans.append((days[0], shown[-1]["date"]))
        assert [day["company"] == "unconfirmed" for day in shown] == [False] * 9 + [True]


def with_buddy(rows):
    return {row["id"] for row in rows if "accepted" in row["pairing"] or "kept_on" in row["pairing"]}


def check_closing(admin):
    """Closes every day of the next 14 months that nobody starts on, and reopens half of them."""
    rows = admin.call("board/list")
    starts = {row["start"] for row in rows}
    closed = [str(date) for date in dates_from(2, 425) if str(date) not in starts]
    named = []
    for day in rng.sample(closed, len(closed)):
        losing = [hire["id"] for hire in admin.call("closing/losing_buddy", day=day)]
        admin.call("closing/close", day=day, named_ids=losing)
        named += losing
    assert named and sorted(named) == sorted(with_buddy(rows) - with_buddy(admin.call("board/list")))
    for day in closed[::2]:
        admin.call("closing/reopen", day=day)
    closed = closed[1::2]
    assert admin.call("closing/coming") == closed

    spans = {}
    for row in rows:
        plan = admin.call("hires/one", id=row["id"])["details"]["plan"]
        left_out = {*closed, *plan.get("skipped", [])}
        planned = on_weekdays(dates_from(2, 1100), plan["weekdays"])
        days = [plan["start"]] + [d for d in planned if d > plan["start"] and d not in left_out][:9]
        calendar = admin.call("calendars/of_hire", id=row["id"])
        assert [day["date"] for day in calendar["days"]] == days
        assert calendar["closed"] == [day for day in closed if days[0] < day < days[-1]]
        if buddy := calendar.get("buddy"):
            others = spans.setdefault(buddy["name"], [])
            assert not any(first <= days[-1] and days[0] <= last for first, last in others)
            others.append((days[0], days[-1]))
    assert spans


def best_time(client, export, **arguments):
    seconds = min(timeit.repeat(lambda: client.call(export, **arguments), number=1, repeat=15))
    print(f"{export} took {seconds:.4f} s")
    return seconds


def check_speed(admin, buddy, hire_id):
    """Each open screen runs its queries again after every save. The board reads each new hire once,
    so it's the measure of what a query may cost, whatever the machine."""
    limit = 5 * best_time(admin, "board/list")
    for export in ["cover/mine", "requests/mine", "time_off/list", "schedule/standing"]:
        assert best_time(buddy, export) < limit, export
    for export in ["pool/list", "people/list", "calendars/is_starting"]:
        assert best_time(admin, export) < limit, export
    for export in ["board/one", "hires/one", "calendars/of_hire"]:
        assert best_time(admin, export, id=hire_id) < limit, export
    for export in ["picking/candidates", "gaps/list"]:
        assert best_time(admin, export, hire_id=hire_id) < limit, export


def run_office(log):
    wait_for_log(log, "listening on")
    admin = Client("admin@example.com")
    buddies = {f"buddy{n}": add_buddy(admin, log, f"buddy{n}") for n in range(BUDDY_COUNT)}
    for listed in admin.call("pool/list"):
        admin.call("pool/approve", id=listed["id"])

    pairs = []
    for n in range(HIRE_COUNT):
        hire_id, days = add_hire(admin, f"hire{n}")
        ranking = admin.call("picking/candidates", hire_id=hire_id)
        check_ranking(ranking, buddies, days)
        best = next(candidate for candidate in ranking if not candidate.get("busy_with"))
        admin.call("picking/ask", hire_id=hire_id, pairing="open", offer=best["offer"])
        chosen = buddies[best["name"]]
        chosen.call("requests/accept", seen={"hire_id": hire_id, "days": days, "is_accepted": False})
        chosen.spans.append((days[0], days[-1]))
        check_calendar(admin.call("calendars/of_hire", id=hire_id), buddies, chosen, days)
        pairs.append((hire_id, chosen, days))

    booked = book_stand_ins(admin, buddies, pairs)
    check_bookings(admin, booked)
    for pair in pairs[::2]:
        check_skipping_a_day(admin, booked, *pair)
    check_speed(admin, chosen, hire_id)
    check_closing(admin)
    check_speed(admin, chosen, hire_id)


with tempfile.TemporaryDirectory() as folder, open(f"{folder}/log", "w") as log:
    server = subprocess.Popen([os.environ["PROGRAM"]], stderr=log, env={
        "PORT": str(PORT), "DATA": f"{folder}/data", "SMTP": "log", "TIME_ZONE": "Europe/Berlin",
        "ADMIN_EMAIL": "admin@example.com", "ADMIN_PASSWORD": PASSWORD,
    })
    try:
        run_office(log.name)
    finally:
        server.terminate()
        server.wait()
