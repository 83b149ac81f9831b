#!/usr/bin/env python3
"""Runs the built server with no settings, and then with a cooperative of 1,000 plots.

It checks that racing bookings never overfill a day, that the book outlasts a kill, and that the
clerk's largest screens, plans for every plot and a swap are served in good time.
"""
import contextlib, datetime, http.client, json, os, subprocess, tempfile, time, uuid
from concurrent.futures import ThreadPoolExecutor

PLOTS, BUSHES, CAPACITY, PICKINGS = 1_000, 100, 6_000, 5
PORT = int(os.environ["PORT"])
CLERK = {"email": "clerk@example.com", "password": "a-long-password"}
TODAY = datetime.datetime.now(datetime.timezone(datetime.timedelta(hours=3))).date()


def day(offset):
    return str(TODAY + datetime.timedelta(days=offset))


def send(method, path, body=None, headers={}):
    with contextlib.closing(http.client.HTTPConnection("127.0.0.1", PORT, timeout=60)) as server:
        server.request(method, path, body, headers)
        reply = server.getresponse()
        return reply, reply.read()


def post(export, arguments, cookie=""):
    return send("POST", f"/_calls/{export}", json.dumps(arguments), {
        "content-type": "application/json",
        "origin": f"http://127.0.0.1:{PORT}",
        "idempotency-key": str(uuid.uuid4()),
        "cookie": cookie,
    })


def call(export, arguments, cookie):
    reply, body = post(export, arguments, cookie)
    assert reply.status == 200, (export, reply.status, body)
    return json.loads(body)


@contextlib.contextmanager
def running(data, **settings):
    env = {"PORT": str(PORT), "DATA": data, **settings}
    server = subprocess.Popen([os.environ["PROGRAM"]], env=env, stderr=subprocess.DEVNULL)
    try:
        for _ in range(600):
            with contextlib.suppress(OSError):
                if send("GET", "/healthz")[0].status == 200:
                    break
            time.sleep(0.05)
        yield
    finally:
        server.kill()
        server.wait()


def sign_in():
    return post("account/sign_in", CLERK)[0].getheader("set-cookie").split(";")[0]


def register(number, picked, cookie):
    details = {"name": f"Plot {number}", "farmer": f"Farmer {number}", "bushes": BUSHES}
    return call("plots/register", {"details": details, "last_picked": picked}, cookie)


def add_plot(number, cookie):
    plot_id = register(number, day(-4), cookie)
    for rounds_ago in range(1, PICKINGS):
        call("pickings/record", {"plot_id": plot_id, "day": day(-4 - 10 * rounds_ago)}, cookie)
    return plot_id


def try_to_reserve(plot_id, cookie):
    reply, body = post("turns/reserve", {"seen": {"plot_id": plot_id}, "day": day(5)}, cookie)
    assert reply.status == 200 or b"no longer has room" in body, (reply.status, body)
    return reply.status == 200


def timed(export, arguments, cookie):
    began = time.monotonic()
    result = call(export, arguments, cookie)
    seconds = time.monotonic() - began
    print(f"{export}: {seconds * 1000:.0f} ms")
    assert seconds < 2, f"{export} is too slow"
    return result


def change_terms(cookie, **wanted):
    terms = call("terms/current", {}, cookie)
    timed("terms/update", {"change": {"was": terms, "now": {**terms, **wanted}}}, cookie)


with tempfile.TemporaryDirectory() as data:
    with running(data):
        assert send("GET", "/")[0].status == 200

    with running(data, ADMIN_EMAIL=CLERK["email"], ADMIN_PASSWORD=CLERK["password"]):
        cookie = sign_in()
        with ThreadPoolExecutor(8) as pool:
            ids = list(pool.map(lambda number: add_plot(number, cookie), range(PLOTS)))
            accepted = sum(pool.map(lambda plot_id: try_to_reserve(plot_id, cookie), ids))
        assert accepted == CAPACITY // BUSHES, accepted

    with running(data):
        assert len(timed("standing/all", {}, cookie)) == PLOTS
        assert len(timed("crew/sheet", {"chosen_day": day(5)}, cookie)["to_pick"]) == accepted

        # Today's overbooking and a change of range each look at every plot.
        for plot_id in ids:
            call("pickings/record", {"plot_id": plot_id, "day": day(0)}, cookie)
        change_terms(cookie, min_days=10)
        sheet = timed("crew/sheet", {}, cookie)
        assert len(sheet["picked"]) == PLOTS and sheet["excess"] == 0

        # A real clock won't skip to a missed day, so every turn is made too early instead.
        change_terms(cookie, min_days=5, daily_bushes=PLOTS * BUSHES)
        for plot in call("standing/all", {}, cookie):
            assert plot["schedule"].get("upcoming") or try_to_reserve(plot["id"], cookie)
        change_terms(cookie, min_days=7, daily_bushes=100 * BUSHES)
        lines = timed("catch_up/plan", {"left_out": []}, cookie)
        new_days = [day(7 + number // 100) for number in range(PLOTS)]
        assert [line["move"]["to"] for line in lines] == new_days
        seen = {line["id"]: line["move"] for line in lines}
        timed("catch_up/confirm", {"left_out": [], "seen": seen}, cookie)

    with running(data):
        assert [it["schedule"]["upcoming"] for it in call("standing/all", {}, cookie)] == new_days
        assert call("catch_up/plan", {"left_out": []}, cookie) == []

        # Every day is now full, and the last two are past the plots' range.
        in_order = [line["id"] for line in lines]
        partners = timed("swaps/partners", {"plot_id": in_order[0]}, cookie)
        assert [it["swap"]["other"]["plot_id"] for it in partners] == in_order[100:800]
        timed("swaps/swap", {"seen": partners[-1]["swap"]}, cookie)

    with running(data):
        new_days[0], new_days[799] = new_days[799], new_days[0]
        assert [it["schedule"]["upcoming"] for it in call("standing/all", {}, cookie)] == new_days

# Half of the plots need the four days that are left of their range. The other half have filled those
# with turns that are now too early, so each of the first is late until the plan looks again.
with tempfile.TemporaryDirectory() as data:
    with running(data, ADMIN_EMAIL=CLERK["email"], ADMIN_PASSWORD=CLERK["password"]):
        cookie, half, a_day = sign_in(), PLOTS // 2, PLOTS // 8
        change_terms(cookie, daily_bushes=a_day * BUSHES)
        ids = [register(number, day(-10), cookie) for number in range(PLOTS)]
        last_days = [day(1 + number // a_day) for number in range(half)]
        for plot_id, held in zip(ids[half:], last_days):
            call("turns/reserve", {"seen": {"plot_id": plot_id}, "day": held}, cookie)
            call("pickings/record", {"plot_id": plot_id, "day": day(0)}, cookie)

        lines = timed("catch_up/plan", {"left_out": []}, cookie)
        assert [line["move"]["to"] for line in lines[:half]] == last_days
        assert len(lines) == PLOTS and not any(line["is_late"] for line in lines)
        seen = {line["id"]: line["move"] for line in lines}
        timed("catch_up/confirm", {"left_out": [], "seen": seen}, cookie)
        turns = {it["id"]: it["schedule"]["upcoming"] for it in call("standing/all", {}, cookie)}
        assert turns == {line["id"]: line["move"]["to"] for line in lines}
