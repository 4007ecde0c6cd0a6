#!/usr/bin/env python3
"""Tries the built server, for what a simulation can't show: real sockets, files and sizes.

It's run in an empty folder, with the program's path in PROGRAM, a free port in PORT, and its
address in URL. Each check_ function starts its own servers, and needs nothing from another.
"""
import concurrent.futures
import contextlib
import http.client
import json
import os
import pathlib
import subprocess
import tarfile
import time

LOADER, SUPERVISOR = "lee-0123456789abcdef", "sue-0123456789abcdef"
SETTINGS = {**os.environ, "LOADER_TOKENS": f"lee:{LOADER}", "SUPERVISOR_TOKENS": f"sue:{SUPERVISOR}"}


@contextlib.contextmanager
def server(data="data", log=None, **changed):
    """Runs the server for the length of a block, and then kills it without warning."""
    settings = {**SETTINGS, "DATA": data, **changed}
    with subprocess.Popen([os.environ["PROGRAM"]], env=settings, stdout=subprocess.PIPE,
                          stderr=log) as process:
        try:
            assert process.stdout.readline(), "the server didn't start"
            yield process
        finally:
            process.kill()


def call(method, path, status, body=None, token=LOADER, key=None):
    connection = http.client.HTTPConnection("127.0.0.1", int(os.environ["PORT"]), timeout=60)
    headers = {"Authorization": f"Bearer {token}", "Content-Type": "application/json"}
    if key:
        headers["Idempotency-Key"] = key
    connection.request(method, path, None if body is None else json.dumps(body, indent=2), headers)
    reply = connection.getresponse()
    text = reply.read()
    connection.close()
    assert reply.status == status, (method, path, reply.status, text[:300])
    return json.loads(text)


def call_within(seconds, method, path, status):
    started = time.monotonic()
    reply = call(method, path, status)
    assert time.monotonic() - started < seconds, f"{method} {path} took too long"
    return reply


def add_plan(body):
    """Returns the new plan's path."""
    return "/plans/" + call("POST", "/plans", 201, body)["id"]


def refused_start(**changed):
    """Starts the server with settings that it has to refuse, and returns the finished process."""
    process = subprocess.run([os.environ["PROGRAM"]], env={**SETTINGS, **changed},
                             capture_output=True, text=True, timeout=30)
    assert process.returncode == 2, process
    return process


def unpack(name):
    """Unpacks an older build's data, which is kept without its reserved space, and returns its path."""
    with tarfile.open(pathlib.Path(__file__).parent / f"data/{name}.tar.gz") as archive:
        archive.extractall(name)
    return f"{name}/data"


def is_development_build():
    """That's the kind that logs each request. With --thorough, as in the gate, the build is optimized."""
    with server("probe", log=subprocess.PIPE) as process:
        call("GET", "/limits", 200)
        process.terminate()
        return b"GET /limits 200" in process.stderr.read()


def box(number, x=0, y=0, length=10_000, width=10_000, height=10_000):
    """The heaviest box, and by default the largest, with the longest id."""
    return {
        "id": f"{number:04}" + "\N{PACKAGE}" * 60,
        "x_mm": x, "y_mm": y, "length_mm": length, "width_mm": width, "height_mm": height,
        "weight_g": 10_000_000, "max_load_g": 1_000_000_000,
    }


def stack(layers):
    pallet = {"length_mm": 10_000, "width_mm": 10_000}
    return {"reference": "largest", "pallet": pallet, "layers": [{"boxes": it} for it in layers]}


TOWER = stack([[box(i)] for i in range(1000)])

# Each of 500 slats lies across 500 others, which is the most contacts that 1000 boxes can have.
LATTICE = stack([
    [box(i, x=20 * i, length=20) for i in range(500)],
    [box(500 + i, y=20 * i, width=20) for i in range(500)],
])

# Every box has every fault that a first layer can, which makes the longest refusal.
HEAP = stack([[box(i, x=-10_000) for i in range(1000)]])

# Boxes that overlap give the middle one the most weight to divide, by the most area.
FUNNEL = stack([[box(i) for i in range(333)], [box(333)], [box(334 + i) for i in range(666)]])

# Ten layers of 97 slats, each across the last. A 97th never divides evenly, but each slat carries
# one slat's weight for each layer above it.
WEAVE = stack([
    [box(97 * n + i, y=103 * i, length=9991, width=103) if n % 2 else
     box(97 * n + i, x=103 * i, length=103, width=9991) for i in range(97)]
    for n in range(10)
])

# Each of 333 boxes lies on 667 that overlap, and whose edges all differ. That cuts each base into
# the most strips, and is the slowest support to measure.
NEST = stack([
    [box(i, x=1 + i, y=10 * i, length=9998 - 2 * i, width=15) for i in range(667)],
    [box(667 + i) for i in range(333)],
])

STAIRS = stack([
    [box(i, x=10 * i, y=10 * i, length=2000, width=2000) for i in range(500)],
    [box(500 + i, length=7000, width=7000) for i in range(500)],
])

# This one passes, so a seal inspects it twice. Each of 50 layers of pads leaves a millimetre of the
# last one showing on either side, and 400 slats lie across them all.
PADS = stack(
    [[box(12 * n + i, x=830 * i + n, length=830 - 2 * n, height=1) for i in range(12)]
     for n in range(50)]
    + [[box(600 + i, y=25 * i, length=9960, width=25) for i in range(400)]]
)


def terraces(lids):
    """A nest on 50 sheets, each a millimetre lower than the last.

    At the widest tolerance each of those heights takes another sweep of all the boxes above it, so
    these are the slowest contacts here to measure.
    """
    return stack([
        [box(i, height=9999 - i) for i in range(50)]
        + [box(50 + i, x=1 + i, y=10 * i, length=9998 - 2 * i, width=15) for i in range(617)],
        [box(667 + i) for i in range(lids)],
    ])


WIDEST = {"min_support_percent": 100, "max_overhang_mm": 0, "height_tolerance_mm": 50}


def check_nobody_has_two_roles():
    for shared in [f"sue:{LOADER}", f"lee:{SUPERVISOR}"]:
        refused = refused_start(LOADER_TOKENS=shared)
        assert "shares a name or a token" in refused.stderr, refused


def check_tokens_need_16_bytes():
    short, long_enough = "0123456789abcde", "0123456789abcdef"
    for name, value in [("SUPERVISOR_TOKENS", f"sue:{short}"), ("LOADER_TOKENS", f"lee:{LOADER},liz:{short}")]:
        refused = refused_start(**{name: value}, DATA="untouched")
        assert name in refused.stderr, refused
        assert short not in refused.stdout + refused.stderr and not os.path.exists("untouched"), refused

    with server("sixteen", SUPERVISOR_TOKENS=f"sue:{long_enough}"):
        call("PUT", "/limits", 200, {"min_support_percent": 90}, long_enough)


def check_too_many_boxes_are_refused():
    with server():
        call("POST", "/plans", 400, stack([[box(i)] for i in range(1001)]))


def check_the_heaviest_loads_are_exact():
    with server():
        for large, loads in [
            (TOWER, [10_000_000 * (999 - i) for i in range(1000)]),
            (FUNNEL, [20_030_031] * 333 + [6_660_000_000] + [0] * 666),
            (WEAVE, [10_000_000 * (9 - i // 97) for i in range(970)]),
            (LATTICE, [10_000_000] * 500 + [0] * 500),
        ]:
            report = call("GET", add_plan(large) + "/check", 200)
            assert [it["load_g"] for it in report["boxes"]] == loads


def check_overlaps_are_measured_in_time():
    with server():
        for overlapping, supports in [
            (NEST, [100] * 667 + [62] * 333),
            (STAIRS, [100] * 500 + [48] * 500),
            (FUNNEL, [100] * 1000),
        ]:
            plan = add_plan(overlapping)
            for method, action, status in [("GET", "/check", 200), ("POST", "/seal", 422)]:
                at_fault = call_within(2, method, plan + action, status)["at_fault"]
                assert [it["support_percent"] for it in at_fault] == supports


def check_the_largest_plan_outlasts_a_kill():
    with server():
        plan = add_plan(TOWER)
        at_fault = call("GET", plan + "/check", 200)["at_fault"]
        assert len(at_fault) == 899
        assert call("POST", plan + "/seal", 422)["at_fault"] == at_fault
        call("PUT", plan, 200, LATTICE)
        assert call("GET", plan + "/check", 200)["passes"]
        call("POST", plan + "/seal", 200)

    with server():
        assert call("GET", plan, 200)["stack"] == LATTICE
        call("PUT", plan, 409, TOWER)
        assert call("GET", plan + "/revisions/1", 200) == TOWER
        call("POST", plan + "/reopen", 200, {"reason": "\N{PACKAGE}" * 500}, SUPERVISOR)
        actions = [event["action"] for event in call("GET", plan + "/history", 200)["items"]]
        assert actions == ["created", "refused", "revised", "sealed", "reopened"]


def check_the_longest_refusals():
    with server() as process:
        # A long history of them comes in pages, and none is left out.
        plan = add_plan(HEAP)
        with concurrent.futures.ThreadPoolExecutor(8) as pool:
            refusals = pool.map(lambda _: len(call("POST", plan + "/seal", 422)["at_fault"]), range(40))
            assert list(refusals) == [1000] * 40
        events, cursor = 0, ""
        while cursor is not None:
            page = call("GET", f"{plan}/history?limit=200&from={cursor}", 200)
            events, cursor = events + len(page["items"]), page["next"]
        assert events == 41

        # One is given to each twin, and only until the plan is revised.
        with concurrent.futures.ThreadPoolExecutor(8) as pool:
            twins = list(pool.map(lambda _: call("POST", plan + "/seal", 422, key="heap"), range(8)))
        assert twins == [twins[0]] * 8 and twins[0]["revision"] == 1
        call("PUT", plan, 200, {**HEAP, "customer_limits": {"max_overhang_mm": 0}})
        assert call("POST", plan + "/seal", 409, key="heap")["error"] == "key_reused"

        process.terminate()
        assert process.wait(15) == 0, "the server didn't stop cleanly"


def check_the_largest_body_is_refused_where_it_is_wrong():
    with server():
        plan = add_plan({**HEAP, "customer_limits": {"max_overhang_mm": 0}})
        assert call("PUT", plan, 409, HEAP)["error"] == "customer_limits_missing"
        assert call("POST", plan + "/seal", 400, HEAP)["field"] == "reference"


def check_the_widest_tolerance_is_measured_in_time(lids):
    with server("widest"):
        call("PUT", "/limits", 200, WIDEST, SUPERVISOR)
        plan = add_plan(terraces(lids))
        boxes = call_within(5, "GET", plan + "/check", 200)["boxes"]
        assert call_within(5, "POST", plan + "/seal", 422)["at_fault"] == boxes
        assert [(it["support_percent"], it["gap_mm"]) for it in boxes[667:]] == [(100, 1)] * lids
        assert [it["load_g"] > 0 for it in boxes[:667]] == [True] + [False] * 49 + [True] * 617

        call("PUT", plan, 200, PADS)
        boxes = call_within(5, "GET", plan + "/check", 200)["boxes"]
        assert [(it["support_percent"], it["gap_mm"]) for it in boxes[600:]] == [(100, 49)] * 400
        assert [it["load_g"] for it in boxes[:12]] == [823_333_334] * 12
        call_within(5, "POST", plan + "/seal", 200)


def check_customer_limits_on_the_slowest_plans(lids):
    terms = {"customer_limits": {"min_support_percent": 100, "max_overhang_mm": 0}}
    with server("widest"):
        call("PUT", "/limits", 200, {**WIDEST, "min_support_percent": 1, "max_overhang_mm": 10_000}, SUPERVISOR)
        plan = add_plan({**terraces(lids), **terms})
        assert call_within(5, "GET", plan + "/check", 200)["limits"] == WIDEST
        assert call_within(5, "POST", plan + "/seal", 422)["limits"] == WIDEST
        call("PUT", plan, 200, {**PADS, **terms})
        assert call_within(5, "POST", plan + "/seal", 200)["seal"]["limits"] == WIDEST
        assert call("GET", plan, 200)["stack"] == {**PADS, **terms}


def check_data_from_before_the_tolerance():
    """That build was given the limits 70 and 20, sealed one plan, and refused one with a gap of 3 mm."""
    data = unpack("before_tolerance")
    old_limits = {"min_support_percent": 70, "max_overhang_mm": 20, "height_tolerance_mm": 0}
    old_seal = {"at": "2027-01-06T09:51:39.003Z", "by": "lee", "limits": old_limits}
    old_refusal = {
        "at": "2027-01-06T09:51:39.006Z", "by": "lee", "revision": 1, "action": "refused",
        "limits": old_limits,
        "at_fault": [{
            "id": "top", "layer": 2, "faults": ["support"], "bottom_mm": 200, "support_percent": 60,
            "gap_mm": 0, "overhang_mm": 0, "load_g": 0, "max_load_g": 1_000_000,
        }],
    }

    def expect_old_records(sealed, refused):
        assert call("GET", "/limits/history", 200)["items"][0]["limits"] == old_limits
        assert call("GET", sealed, 200)["seal"] == old_seal
        assert call("GET", sealed + "/history", 200)["items"][1]["limits"] == old_limits
        assert call("GET", refused + "/history", 200)["items"][1] == old_refusal

    with server(data):
        refused, sealed = ["/plans/" + it["id"] for it in call("GET", "/plans", 200)["items"]]
        assert call("GET", "/limits", 200) == old_limits
        expect_old_records(sealed, refused)
        call("PUT", "/limits", 200, {**old_limits, "height_tolerance_mm": 3}, SUPERVISOR)
        assert call("POST", refused + "/seal", 200)["seal"]["limits"]["height_tolerance_mm"] == 3

    with server(data):
        assert call("GET", "/limits", 200)["height_tolerance_mm"] == 3
        expect_old_records(sealed, refused)


def check_data_from_before_customer_limits():
    """That build was given the limits 70, 20 and 3, sealed one plan and refused another.

    replies.json has what it then answered, for each path that can be read.
    """
    data = unpack("before_customer_limits")
    old_replies = json.loads(pathlib.Path(data).with_name("replies.json").read_text())

    def expect_old_replies():
        for path, reply in old_replies.items():
            assert json.dumps(call("GET", path, 200), separators=(",", ":")) == reply, path

    with server(data):
        expect_old_replies()

    # A plan from then can be given customer limits, and its earlier revision still has none.
    with server(data):
        expect_old_replies()
        plan = "/plans/" + call("GET", "/plans?status=open", 200)["items"][0]["id"]
        first = call("GET", plan + "/revisions/1", 200)
        second = {**first, "customer_limits": {"max_overhang_mm": 5}}
        call("PUT", plan, 200, second)

    with server(data):
        assert [call("GET", f"{plan}/revisions/{n}", 200) for n in [1, 2]] == [first, second]


def main():
    check_nobody_has_two_roles()
    check_tokens_need_16_bytes()

    check_too_many_boxes_are_refused()
    check_the_heaviest_loads_are_exact()
    check_overlaps_are_measured_in_time()
    check_the_largest_plan_outlasts_a_kill()
    check_the_longest_refusals()
    check_the_largest_body_is_refused_where_it_is_wrong()

    # A development build is some 15 times slower at sweeping, so it gets fewer boxes to do that for.
    lids = 20 if is_development_build() else 333
    check_the_widest_tolerance_is_measured_in_time(lids)
    check_customer_limits_on_the_slowest_plans(lids)

    check_data_from_before_the_tolerance()
    check_data_from_before_customer_limits()


if __name__ == "__main__":
    main()
