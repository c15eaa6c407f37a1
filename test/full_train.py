#!/usr/bin/env python3
"""Fills a train with more orders than a real one has berths, on the built server."""
import datetime, http.cookiejar, json, os, subprocess, time, urllib.error, urllib.request, uuid

ORDERS = 500
URL = os.environ["URL"]
browser = urllib.request.build_opener(urllib.request.HTTPCookieProcessor(http.cookiejar.CookieJar()))


def call(export, **arguments):
    headers = {"content-type": "application/json", "origin": URL, "idempotency-key": str(uuid.uuid4())}
    request = urllib.request.Request(f"{URL}/_calls/{export}", json.dumps(arguments).encode(), headers)
    return json.load(browser.open(request, timeout=30))


def refusal_of(export, **arguments):
    try:
        call(export, **arguments)
    except urllib.error.HTTPError as refusal:
        return refusal.read().decode()
    raise SystemExit(f"{export} wasn't refused")


def cue_for(ticket):
    return {
        "id": ticket["id"], "press_count": ticket["press_count"], "report_count": 0,
        "wanted": ticket["wanted"]["minute"], "knock": ticket["knock"]["minute"],
    }


def wait_for_server():
    for _ in range(300):
        try:
            return browser.open(f"{URL}/healthz", timeout=1)
        except OSError:
            time.sleep(0.1)
    raise SystemExit("the server didn't start")


def fill_train(trays_each):
    morning = datetime.date.today() + datetime.timedelta(days=2)
    code = call("trains/add", details={
        "name": "Full house", "morning": str(morning), "zone": "UTC",
        "kitchen_opens": "00:00:00", "minutes_per_tray": 1, "minutes_per_extra_tray": 0,
    })
    for hour in range(10, 15):
        call("stops/add", code=code, details={"name": f"Stop {hour}", "arrives": f"{hour}:00:00"})
    call("menu/add", code=code, details={"name": "Coffee"})
    train = call("journey/get", code=code)
    for berth in range(ORDERS):
        call("orders/place", code=code, choice={
            "tray_ids": [train["menu"][0]["id"]] * trays_each, "stop_id": train["stations"][berth % 5]["id"],
            "lead": 30, "compartment": str(berth),
        })
    return code


def check_queue(code):
    began = time.monotonic()
    queue = call("queue/list", code=code)
    print(f"{ORDERS} orders were planned in {(time.monotonic() - began) * 1000:.0f} ms")

    # Each hour has 100 orders, so they run back to back from the last one.
    knocks = [ticket["knock"]["minute"] for ticket in queue]
    assert knocks == list(range(knocks[0], knocks[0] + ORDERS))
    assert (queue[0]["knock"]["label"], queue[-1]["knock"]["label"]) == ("05:11", "13:30")


def check_put_back(code):
    """With two minutes a tray, there are only 415 turns by 13:50."""
    details = call("journey/get", code=code)["details"]
    call("trains/update", code=code, change={"was": details, "now": details | {"minutes_per_tray": 2}})
    queue = call("queue/list", code=code)
    assert sum(ticket["status"] == "out_of_time" for ticket in queue) == ORDERS - 415

    # Calling off the first order gives its turn to a flagged one, which Put back would take away.
    first = min(queue, key=lambda ticket: ticket["id"])
    call("queue/call_off", code=code, chosen=first["choice"], cue=cue_for(first))
    began = time.monotonic()
    risks = call("queue/risks", code=code)
    print(f"{ORDERS} presses were weighed in {(time.monotonic() - began) * 1000:.0f} ms")
    assert [(risk["id"], len(risk["losers"])) for risk in risks] == [(first["id"], 1)]
    warned = [risks[0]["losers"][0]["id"]]
    call("queue/put_back", code=code, id=first["id"], press_count=1, seen="called_off", warned=warned)
    first["press_count"] = 2
    assert call("queue/list", code=code) == queue


def check_long_trips(code):
    """With a minute for each extra tray, four take four minutes, and 207 such trips end by 13:48."""
    details = call("journey/get", code=code)["details"]
    call("trains/update", code=code, change={"was": details, "now": details | {"minutes_per_extra_tray": 1}})
    queue = call("queue/list", code=code)
    knocks = [ticket["knock"]["minute"] for ticket in queue if ticket["status"] != "out_of_time"]
    assert knocks == list(range(knocks[0], knocks[0] + 207 * 4, 4))
    assert [len(ticket["trays"]) for ticket in queue] == [4] * ORDERS

    last_stop = call("journey/get", code=code)["stations"][-1]["id"]
    assert "time for 2 trays" in refusal_of("orders/place", code=code, choice=queue[0]["choice"] | {"stop_id": last_stop})


def check_presses(code):
    """The train is days away, so a start is only saved if the steward has agreed to that."""
    first = call("queue/list", code=code)[0]
    start = {"code": code, "chosen": first["choice"], "cue": cue_for(first)}
    assert "Look at the queue again" in refusal_of("queue/start", **start)
    began = time.monotonic()
    call("queue/start", **start, agreed_early=3 * 24 * 60)
    print(f"one of {ORDERS} orders was started in {(time.monotonic() - began) * 1000:.0f} ms")
    assert "Look at the queue again" in refusal_of("queue/serve", code=code, id=first["id"], press_count=0)
    call("queue/serve", code=code, id=first["id"], press_count=1)


admin = {"ADMIN_EMAIL": "admin@example.com", "ADMIN_PASSWORD": "a-password"}
server = subprocess.Popen([os.environ["PROGRAM"]], env=os.environ | admin, stderr=subprocess.DEVNULL)
try:
    wait_for_server()
    call("account/sign_in", email=admin["ADMIN_EMAIL"], password=admin["ADMIN_PASSWORD"])
    code = fill_train(trays_each=1)
    check_queue(code)
    check_put_back(code)
    check_presses(code)
    code = fill_train(trays_each=4)
    check_queue(code)
    check_long_trips(code)
finally:
    server.terminate()
    server.wait()
