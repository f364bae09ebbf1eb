#!/usr/bin/env python3
"""Runs the largest day through the built server: 500 dozens that need every doughnut it makes."""
import collections
import datetime
import json
import os
import subprocess
import tempfile
import time
import urllib.error
import urllib.request
import uuid

URL = os.environ["URL"]
ADMIN = {"email": "admin@example.com", "password": "a-long-test-password"}
TODAY = datetime.datetime.now(datetime.timezone.utc).date()  # A new shop goes by UTC.
DAY = str(TODAY + datetime.timedelta(days=3))
FLAVORS = [f"Flavor {i:02}" for i in range(30)]
COUNTS = {flavor: 55 + 10 * i for i, flavor in enumerate(FLAVORS)}  # 6,000 in all

headers = {"Content-Type": "application/json"}


def call(export, **arguments):
    request = urllib.request.Request(
        f"{URL}/_calls/{export}",
        json.dumps(arguments).encode(),
        {**headers, "Idempotency-Key": str(uuid.uuid4())},
    )
    try:
        with urllib.request.urlopen(request, timeout=40) as reply:
            if cookies := reply.headers.get_all("Set-Cookie"):
                headers["Cookie"] = "; ".join(cookie.split(";")[0] for cookie in cookies)
            return json.loads(reply.read() or "null")
    except urllib.error.HTTPError as refusal:
        raise SystemExit(f"{export} got {refusal.code}: {refusal.read().decode()}")


def wait_for_server():
    for _ in range(300):
        try:
            return urllib.request.urlopen(f"{URL}/healthz", timeout=5).close()
        except OSError:
            time.sleep(0.1)
    raise SystemExit("The server didn't start.")


def take_orders():
    for name in FLAVORS:
        call("flavors/add", flavor={"name": name, "contains": ["wheat"]})
    batches = [{"flavor": flavor, "count": count} for flavor, count in COUNTS.items()]
    plan = {"cutoff": {"days_before": 1, "time": "18:00"}, "batches": batches}
    call("days/post", new={"day": DAY, "plan": plan})
    for days_ahead in (1, 2):  # so that the next day is suggested from this one
        day = str(TODAY + datetime.timedelta(days=days_ahead))
        late = {**plan, "cutoff": {"days_before": 0, "time": "23:59"}}
        call("days/post", new={"day": day, "plan": late})
    for i in range(500):
        nevers = [FLAVORS[(i + 1) % 20], FLAVORS[29 - i % 7]]
        wishes = {"size": "dozen", "must_haves": [FLAVORS[i % 20]], "nevers": nevers}
        wishes["avoids"] = ["peanuts", "tree_nuts", "milk", "egg", "soy", "sesame"]
        form = {"name": f"Customer {i}", "wishes": wishes, "taken_off": {}}
        call("orders/place", day=DAY, form=form)


def fill_and_check():
    cutoff = call("kitchen/day_details", day=DAY)["summary"]["cutoff"]
    start = time.monotonic()
    call("review/close_early", day=DAY, cutoff=cutoff)
    print(f"The fill took {time.monotonic() - start:.1f} s.")

    used = collections.Counter()
    for box in call("kitchen/day_details", day=DAY)["boxes"]:
        doughnuts = box["wishes"]["must_haves"] + box["surprises"]
        assert len(set(doughnuts)) == 12, box
        assert not set(doughnuts) & set(box["wishes"]["nevers"]), box
        used.update(doughnuts)
    assert used == COUNTS, used


def run_short():
    """Halves every count, and adds a flavor that nobody was offered."""
    call("flavors/add", flavor={"name": "Walnut", "contains": []})
    was = call("days/plan", day=DAY)
    halved = {flavor: count // 2 for flavor, count in COUNTS.items()}
    batches = [{"flavor": flavor, "count": count} for flavor, count in halved.items()]
    now = {**was, "batches": batches + [{"flavor": "Walnut", "count": 9999}]}
    agreed = call("days/fill_at_stake", day=DAY)
    call("days/update", day=DAY, change={"was": was, "now": now}, agreed=agreed)

    each, extra = divmod(sum(halved.values()), 500)
    for turn, box in enumerate(call("kitchen/day_details", day=DAY)["boxes"]):
        assert 12 - box["flagged"] == each + (turn < extra), box
        assert box["kept_out"] == ["Walnut"] and "Walnut" not in box["surprises"], box


def correct_label():
    """Finds egg in a flavor that's both a must-have and a surprise, and fills again."""
    eggy = FLAVORS[19]
    before = call("kitchen/day_details", day=DAY)
    was = next(flavor for flavor in call("flavors/list") if flavor["name"] == eggy)
    call("flavors/update", name=eggy, change={"was": was, "now": {**was, "contains": ["egg"]}})

    insisting = [box["number"] for box in before["boxes"] if eggy in box["wishes"]["must_haves"]]
    surprised = [box["number"] for box in before["boxes"] if eggy in box["surprises"]]
    assert insisting and surprised
    shown = [box["number"] for box in call("kitchen/clashing_boxes", flavor=eggy)]
    assert shown == sorted({*insisting, *surprised}), shown
    held = call("kitchen/day_details", day=DAY)
    assert held["fingerprint"] == before["fingerprint"] and held["summary"]["held"] == len(shown)

    call("review/refill", day=DAY, seen=held["fingerprint"])
    after = call("kitchen/day_details", day=DAY)
    assert [box["number"] for box in after["boxes"] if box["hold"]] == insisting
    call("review/confirm", day=DAY, seen=after["fingerprint"])


def take_off_spares():
    """Sells every spare doughnut of the confirmed day, including all 9,999 of one flavor."""
    before = call("kitchen/day_details", day=DAY)
    spares = {tray["flavor"]: tray["spare"] for tray in before["trays"] if tray["spare"]}
    assert spares["Walnut"] == 9999
    suggested = call("days/suggestion")["plan"]["batches"]
    assert {"flavor": "Walnut", "count": 9999} in suggested, suggested
    start = time.monotonic()
    for flavor, spare in spares.items():
        call("days/take_off", day=DAY, flavor=flavor, gone=spare)
    print(f"Taking off took {(time.monotonic() - start) / len(spares):.3f} s a flavor.")

    assert call("days/suggestion")["plan"]["batches"] == suggested
    after = call("kitchen/day_details", day=DAY)
    assert after["fingerprint"] == before["fingerprint"]
    assert after["summary"]["stage"] == "confirmed"
    assert after["summary"]["doughnuts"] == before["summary"]["doughnuts"] - sum(spares.values())
    assert [(tray["flavor"], tray["spare"]) for tray in after["trays"]] == [(f, 0) for f in FLAVORS]


def warn_after_pickup():
    """Hands over every box that isn't held, and then finds milk in a flavor."""
    milky = FLAVORS[18]
    boxes = [box for box in call("kitchen/day_details", day=DAY)["boxes"] if not box["hold"]]
    for box in boxes:
        call("packing/set_progress", day=DAY, seen=box, progress="collected")
    was = next(flavor for flavor in call("flavors/list") if flavor["name"] == milky)
    unedited = {"was": was, "now": was}
    call("flavors/update", name=milky, change=unedited, correction={"added": ["milk"]})

    start = time.monotonic()
    warned = [box["number"] for box in call("my_boxes/list")["upcoming"] if box["warning"]]
    print(f"My boxes took {time.monotonic() - start:.2f} s.")
    holding = [box for box in boxes if milky in box["wishes"]["must_haves"] + box["surprises"]]
    assert warned and warned == [box["number"] for box in holding], warned


settings = {"ADMIN_EMAIL": ADMIN["email"], "ADMIN_PASSWORD": ADMIN["password"]}
with tempfile.TemporaryDirectory() as folder:
    server = subprocess.Popen(
        [os.environ["PROGRAM"]], env={**os.environ, **settings, "DATA": f"{folder}/data"}
    )
    try:
        wait_for_server()
        call("account/sign_in", **ADMIN)
        take_orders()
        fill_and_check()
        run_short()
        correct_label()
        take_off_spares()
        warn_after_pickup()
    finally:
        server.terminate()
        server.wait()
