#!/usr/bin/env python3
"""Fills the built server with 10,000 cars, and works the largest request by type, and then one for all the rest.

Then it fills the yard again, and works a pull of 200 requests while other changes are made, for 4 customers and then for 200.
It reads the lists of moved cars for those, and for one request that moves 9,950.
Last, it adds short tracks of mixed cars, and makes the largest request for several types.
"""
import itertools, json, os, random, subprocess, tempfile, threading, time, urllib.error, urllib.request, uuid

URL = os.environ["URL"]
TRACKS, LENGTH, WANTED = 50, 200, 200
browser = urllib.request.build_opener(urllib.request.ProxyHandler({}))
cookie = ""


class Refused(Exception):
    pass


def call(path, **arguments):
    global cookie
    headers = {"Content-Type": "application/json", "Idempotency-Key": str(uuid.uuid4()), "Origin": URL, "Cookie": cookie}
    request = urllib.request.Request(f"{URL}/_calls/{path}", json.dumps(arguments).encode(), headers)
    try:
        with browser.open(request, timeout=60) as reply:
            cookie = (reply.headers["Set-Cookie"] or cookie).split(";")[0]
            return json.loads(reply.read() or "null")
    except urllib.error.HTTPError as refusal:
        raise Refused(f"{path} got {refusal.code}: {refusal.read().decode()}") from None


def timed(path, **arguments):
    began = time.monotonic()
    result = call(path, **arguments)
    print(f"{path}: {time.monotonic() - began:.2f} s")
    return result


def wait_for_server():
    for _ in range(300):
        try:
            return browser.open(f"{URL}/healthz", timeout=5).close()
        except OSError:
            time.sleep(0.1)
    raise SystemExit("the server didn't start")


def fill_track(number, grain, oil):
    """Leaves Oil's tank cars in front of Grain's hoppers. The higher the number, the fewer."""
    track_id = call("tracks/add", details={"name": f"Track {number}", "capacity": LENGTH})
    blockers = TRACKS + 1 - number
    hoppers = [f"PG {number * 1000 + i}" for i in range(LENGTH - blockers)]
    tanks = [f"DO {number * 1000 + i}" for i in range(blockers)]
    call("gate/arrive", track_id=track_id, front=None, arrival={"customer_id": grain, "kind": "covered_hopper", "marks": hoppers})
    call("gate/arrive", track_id=track_id, front=hoppers[-1], arrival={"customer_id": oil, "kind": "tank_car", "marks": tanks})
    return hoppers[::-1]


def time_to_refuse(customer_id, order, reason):
    """The best of three tries, so that a busy machine doesn't count."""
    times = []
    for _ in range(3):
        began = time.monotonic()
        try:
            call("requests/place", customer_id=customer_id, order=order, agreed={"cars": [], "moved": 0, "rate": 75}, note="")
        except Refused as refusal:
            assert reason in str(refusal), refusal
            times.append(time.monotonic() - began)
    assert len(times) == 3
    return min(times)


def check_padded_order(customer_id, mark):
    """Every other change waits for a quote, so the longest order mustn't take much longer to quote than to read."""
    picks = [mark] * 170_000
    reading = time_to_refuse(customer_id, {"picks": picks + ["XX 1"]}, "isn't one of your cars")
    quoting = time_to_refuse(customer_id, {"picks": picks}, "have just changed")
    print(f"a padded order: {reading:.2f} s to read, and {quoting:.2f} s to quote")
    assert quoting < 10 * reading


def fill_mixed_track(name, customer_id, cars):
    """`cars` begins at the open end."""
    track_id, front = call("tracks/add", details={"name": name, "capacity": len(cars)}), None
    for kind, run in itertools.groupby(reversed(cars), key=lambda car: car["kind"]):
        marks = [car["mark"] for car in run]
        call("gate/arrive", track_id=track_id, front=front, arrival={"customer_id": customer_id, "kind": kind, "marks": marks})
        front = marks[-1]


def check_several_types():
    """The search is slowest on many short tracks that differ. Each has a reefer in front, so only the one long track costs a single move."""
    mill, kinds, chance = call("customers/add", name="Mill"), ["boxcar", "flatcar", "gondola"], random.Random(1)
    layouts = [chance.choices(kinds, k=9) for _ in range(1_000)]
    layouts[500] = kinds * 10
    numbers = itertools.count(1)
    tracks = [[{"mark": f"MILL {next(numbers)}", "kind": kind} for kind in ["reefer"] + layout] for layout in layouts]
    for number, cars in enumerate(tracks):
        fill_mixed_track(f"Siding {number}", mill, cars)

    order = {"any_of": [{"kind": kind, "count": 10} for kind in kinds]}
    reading = time_to_refuse(mill, {"picks": ["XX 1"]}, "isn't one of your cars")
    quoting = time_to_refuse(mill, order, "have just changed")
    print(f"ten each of three types: {reading:.3f} s to read the yard, and {quoting:.3f} s to quote")
    assert quoting < 50 * reading
    number = timed("requests/place", customer_id=mill, order=order, agreed={"cars": tracks[500][1:], "moved": 1, "rate": 75}, note="")
    call("requests/cancel", customer_id=mill, number=number, reason="")
    assert timed("requests/list", customer_id=mill, before=None)["ended"][0]["any_of"] == order["any_of"]


def fill_for_pull(letters, firm_count, blockers):
    """Each track has that many cars that stay, and then cars for 100 of 200 requests, which the firms share out. Returns those requests, each on many tracks."""
    stays, *firms = [call("customers/add", name=f"Firm {letters} {number}") for number in range(firm_count + 1)]
    owners, wanted = [firms[at * firm_count // 200] for at in range(200)], [[] for _ in range(200)]
    for number in range(TRACKS):
        track_id, front = call("tracks/add", details={"name": f"{letters} {number}", "capacity": LENGTH}), None
        fetchers = [at // 25 * 50 + (number + at) % 50 for at in range(100)]
        standing = [stays] * blockers + [owners[at] for at in fetchers]
        for firm, depths in itertools.groupby(reversed(range(LENGTH)), key=lambda depth: standing[depth]):
            marks = [f"{letters} {number * 1000 + depth}" for depth in depths]
            call("gate/arrive", track_id=track_id, front=front, arrival={"customer_id": firm, "kind": "boxcar", "marks": marks})
            front = marks[-1]
        for depth, at in enumerate(fetchers, blockers):
            wanted[at].append((number, depth))

    keys = []
    for firm, places in zip(owners, wanted):
        marks = [f"{letters} {number * 1000 + depth}" for number, depth in places]
        agreed = {"cars": [{"mark": mark, "kind": "boxcar"} for mark in marks], "moved": sum(depth for _, depth in places), "rate": 75}
        keys.append([firm, call("requests/place", customer_id=firm, order={"picks": marks}, agreed=agreed, note="")])
    return keys


def listed(path, customer_id, number, ask=call):
    """The mark on each line of a request's moved cars, or what the line says in its place."""
    tracks = ask(f"moved_cars/{path}", customer_id=customer_id, number=number)["recorded"]
    return [line if isinstance(line, str) else line["named"]["mark"] for track in tracks for line in track["lines"]]


def check_pull(letters, firm_count, blockers=100):
    keys, waits, is_over = fill_for_pull(letters, firm_count, blockers), [], threading.Event()

    def make_other_changes():
        while not is_over.wait(0.01):
            began = time.monotonic()
            call("customers/add", name=f"Bystander {letters} {len(waits)}")
            waits.append(time.monotonic() - began)

    bystander = threading.Thread(target=make_other_changes)
    bystander.start()
    try:
        assert len(timed("work/queue")) == 200
        shown = timed("pulls/preview", chosen=keys)["ready"]
        move_count = sum(len(track["work"]["moves"]) for track in shown["list"])
        assert move_count == TRACKS * (LENGTH + blockers)
        timed("pulls/stop", id=timed("pulls/start", chosen=keys))
        pull = call("pulls/start", chosen=keys)
        timed("pulls/tick", id=pull, moves_done=move_count)
        assert timed("pulls/sheet", id=pull)["requests"] == shown["requests"]
        timed("pulls/finish", id=pull)
    finally:
        is_over.set()
        bystander.join()

    # Each firm pays once for each car that stays on a track of theirs, and has it on one list.
    each = 200 // firm_count
    for firm, _ in keys[::50]:
        charges = call("charges/of_customer", customer_id=firm, month=None)["charges"]
        tracks = {int(mark.split()[1]) // 1000 for charge in charges for mark in charge["cars"].split(", ")}
        assert len(tracks) == min(TRACKS, 25 * each)
        assert len(charges) == each and sum(charge["moved"] for charge in charges) == len(tracks) * blockers
        assert [charge["fee"] for charge in charges] == [it["fee"] for it in shown["requests"] if it["customer_id"] == firm]
        lists = [listed("of_yard", firm, charge["number"]) for charge in charges]
        assert [len(marks) for marks in lists] == [charge["moved"] for charge in charges]
        assert sorted(sum(lists, [])) == sorted(f"{letters} {number * 1000 + depth}" for number in tracks for depth in range(blockers))
    assert listed("of_customer", firm, 1, ask=timed) == ["space"] * len(lists[0])
    assert timed("requests/list", customer_id=firm, before=None)["ended"][0]["pulled_with"] == list(range(1, each))
    print(f"the longest of {len(waits)} other changes took {max(waits):.2f} s")
    assert max(waits) < 2


def check_longest_list():
    """One request for the deepest car on every track, behind 199 of the customer's own."""
    firm, cars = call("customers/add", name="Deep"), [[f"DEEP {number * 1000 + depth}" for depth in range(LENGTH)] for number in range(TRACKS)]
    for number, marks in enumerate(cars):
        fill_mixed_track(f"Deep {number}", firm, [{"mark": mark, "kind": "boxcar"} for mark in marks])
    picks, in_the_way = [marks[-1] for marks in cars], [mark for marks in cars for mark in marks[:-1]]
    agreed = {"cars": [{"mark": mark, "kind": "boxcar"} for mark in picks], "moved": len(in_the_way), "rate": 75}
    number = call("requests/place", customer_id=firm, order={"picks": picks}, agreed=agreed, note="")
    call("work/start", customer_id=firm, number=number)
    timed("work/finish", attempt=call("work/sheet", customer_id=firm, number=number)["attempt"])
    for path in ["of_customer", "of_yard"]:
        assert listed(path, firm, number, ask=timed) == in_the_way

    # The first car is struck out, and another with its mark arrives.
    track_id = next(track["id"] for track in call("yard/all_tracks") if track["details"]["name"] == "Deep 0")
    call("corrections/strike_out", track_id=track_id, front=cars[0][0])
    call("gate/arrive", track_id=track_id, front=cars[0][1], arrival={"customer_id": firm, "kind": "reefer", "marks": cars[0][:1]})
    assert listed("of_customer", firm, number, ask=timed) == ["mistake"] + in_the_way[1:]
    log = timed("logbook/of_customer", customer_id=firm, month=None)["lines"]
    assert [line["kind"] for line in log if line["mark"] == cars[0][0]] == ["Reefer"]


def check():
    call("account/sign_in", email="admin@example.com", password="a-long-password")
    grain, oil = call("customers/add", name="Grain"), call("customers/add", name="Oil")
    hoppers = [fill_track(number, grain, oil) for number in range(1, TRACKS + 1)]
    assert sum(len(track["cars"]) for track in timed("yard/all_tracks")) == TRACKS * LENGTH
    timed("portal/view_of", customer_id=grain)
    check_padded_order(grain, hoppers[0][0])

    # No track has 200 hoppers, so the best is the last two, which have three cars in the way.
    cars = [{"mark": mark, "kind": "covered_hopper"} for mark in hoppers[-2] + hoppers[-1][:2]]
    order = {"any_of": [{"kind": "covered_hopper", "count": WANTED}]}
    number = timed("requests/place", customer_id=grain, order=order, agreed={"cars": cars, "moved": 3, "rate": 75}, note="")
    call("work/start", customer_id=grain, number=number)
    sheet = timed("work/sheet", customer_id=grain, number=number)
    assert sum(len(track["moves"]) for track in sheet["list"]) == WANTED + 2 * 3
    timed("work/finish", attempt=sheet["attempt"])
    assert sum(len(track["cars"]) for track in call("yard/all_tracks")) == TRACKS * LENGTH - WANTED

    # Every hopper that's left is picked, so each tank car that's in front of one is moved.
    gone = {car["mark"] for car in cars}
    picks = [mark for track in hoppers for mark in track if mark not in gone]
    tank_cars = TRACKS * (TRACKS + 1) // 2
    moved = tank_cars - 2  # The last track but one has no hoppers left behind its two.
    agreed = {"cars": [{"mark": mark, "kind": "covered_hopper"} for mark in picks], "moved": moved, "rate": 75}
    number = timed("requests/place", customer_id=grain, order={"picks": picks}, agreed=agreed, note="")
    timed("work/start", customer_id=grain, number=number)
    timed("work/finish", attempt=timed("work/sheet", customer_id=grain, number=number)["attempt"])
    assert sum(len(track["cars"]) for track in call("yard/all_tracks")) == tank_cars
    assert [charge["moved"] for charge in call("charges/of_yard", month=None)["charges"]][-1] == moved
    timed("logbook/of_yard", month=None)
    assert len(listed("of_yard", grain, number, ask=timed)) == moved


with tempfile.TemporaryDirectory() as folder:
    settings = {"DATA": f"{folder}/data", "ADMIN_EMAIL": "admin@example.com", "ADMIN_PASSWORD": "a-long-password"}
    server = subprocess.Popen([os.environ["PROGRAM"]], env={**os.environ, **settings}, stderr=subprocess.DEVNULL)
    try:
        wait_for_server()
        check()
        check_pull("PULL", firm_count=4)
        check_pull("MANY", firm_count=200)  # Their lists come to half a million lines.
        check_longest_list()
        check_several_types()
    finally:
        server.terminate()
        server.wait()
