#!/usr/bin/env python3
"""Fills an itinerary to every limit, and calls each route of the built program on it."""
import datetime
import json
import os
import subprocess
import time
import urllib.error
import urllib.request

URL = os.environ["URL"]
TOKEN = "the admin's token for this script"
START = datetime.date.today() + datetime.timedelta(days=10_000)
slowest = {}


def call(method, path, body=None, expected=200):
    data = None if body is None else json.dumps(body).encode()
    headers = {"authorization": f"Bearer {TOKEN}", "content-type": "application/json"}
    began = time.monotonic()
    try:
        reply = urllib.request.urlopen(urllib.request.Request(URL + path, data, headers, method=method))
    except urllib.error.HTTPError as refusal:
        reply = refusal
    text = reply.read()
    assert reply.status == expected, (method, path, reply.status, text[:300])
    route = f"{method} {path}"
    slowest[route] = max(slowest.get(route, 0), time.monotonic() - began)
    return json.loads(text)


def day(offset):
    return str(START + datetime.timedelta(days=offset))


def name(ending):
    """As long as a name can be, in letters that are large in JSON and slow to compare."""
    return str(ending).rjust(100, "\U00010400")


def stay(service, first, guests):
    return {"supplier": name(""), "service": name(service), "guests": guests,
            "starts_on": day(first), "ends_on": day(first + 180)}


def confirmation(number, service, earliest=-9000):
    # No two of the itinerary's deposits and charges share a day.
    first = earliest + number * 24
    return {"reference": name(number), "stay": stay(service, 0, 1), "terms": {
        "cost": 1_000_000,
        "deposits": [{"due_on": day(first + 2 * n), "amount": 20} for n in range(12)],
        "charges": [{"from": day(first + 2 * n + 1), "amount": 20 * n + 30} for n in range(12)]}}


def rename_and_back(trip, lines):
    """Every line and all 200 bookings have the one supplier."""
    views = [trip, f"{trip}/schedule", f"{trip}/exposure", f"{trip}/cancellation"]
    before = [call("GET", view) for view in views]
    renamed = {"lines": lines, "bookings": list(range(1, 201))}
    assert call("POST", f"{trip}/renames", {"supplier": name(""), "new_supplier": name("new")}) == renamed
    assert {each["confirmation"]["stay"]["supplier"] for each in call("GET", trip)["bookings"]} == {name("new")}
    assert [call("GET", view) for view in views[1:]] == before[1:]
    assert call("POST", f"{trip}/renames", {"supplier": name("new"), "new_supplier": name("")}) == renamed
    assert call("GET", trip) == before[0]


def check(services, payments):
    """The 200 confirmations, each for one guest, are spread over this many of the 100 lines."""
    sale = {"couple": name(""), "currency": "USD", "price": 10**12, "fee": 1000,
            "lines": [stay(service, 0, 200 // services) for service in range(100)]}
    trip = f"/itineraries/{call('POST', '/itineraries', sale, 201)['id']}"
    for number in range(200):
        call("POST", f"{trip}/confirmations", confirmation(number, number % services), 201)
    assert call("POST", f"{trip}/confirmations", confirmation(200, 0), 409)["code"] == "too_many_confirmations"

    for number in range(payments):
        call("POST", f"{trip}/payments", {"reference": name(number), "amount": 500 // payments}, 201)
    if payments == 500:
        assert call("POST", f"{trip}/payments", {"reference": "more", "amount": 1}, 409)["code"] == "too_many_payments"

    assert len(call("GET", trip)["bookings"]) == 200
    assert len(call("GET", f"{trip}/coverage")["unconfirmed"]) == 100 - services
    assert len(call("GET", f"{trip}/exposure")["days"]) == 1000
    installments = call("GET", f"{trip}/schedule")["installments"]
    assert len(installments) == 4802 and sum(each["amount"] for each in installments) == 10**12 - 500
    rename_and_back(trip, lines=100)

    change = {"lines": [stay(service, 179, 1000) for service in range(100)]}
    preview = call("POST", f"{trip}/changes/preview", change)
    assert len(preview["partly_lost"]) == 200 and len(preview["to_reconfirm"]) == 100
    assert call("POST", f"{trip}/changes", change)["released"] == []
    assert len(preview["surplus"]) == 200
    assert call("GET", f"{trip}/coverage")["surplus"] == preview["surplus"]

    everything = {"release": [{"booking": number + 1} for number in range(200)]}
    assert len(call("POST", f"{trip}/changes/preview", everything)["released"]) == 200
    assert call("GET", f"{trip}/cancellation?on={day(0)}")["charges"] == 200_000_000
    assert call("POST", f"{trip}/cancellation", {"accepted_charges": 0})["fee"] == 500
    refund = {"reference": "refund", "amount": -100}
    if payments == 500:
        assert call("POST", f"{trip}/payments", refund, 409)["code"] == "too_many_payments"
    else:
        call("POST", f"{trip}/payments", refund, 201)
        assert call("GET", f"{trip}/cancellation")["unpaid_fee"] == 600
        call("POST", f"{trip}/payments", {"reference": "bounce", "amount": -500}, 201)
        assert call("GET", f"{trip}/cancellation")["refund"] == -100
        assert call("GET", f"{trip}/exposure")["days"][0]["uncovered"] == 100


def check_late():
    """Every deposit and charge has fallen due, so each is saved as an installment."""
    sale = {"couple": name(""), "currency": "USD", "price": 10**12, "fee": 1000, "lines": [stay(0, 0, 200)]}
    number = call("POST", "/itineraries", sale, 201)["id"]
    trip = f"/itineraries/{number}"
    for booking in range(199):
        call("POST", f"{trip}/confirmations", confirmation(booking, 0, -15_000), 201)

    # The program's clock can't be moved, so the schedule is backdated.
    backdate = f"update itinerary set scheduled_on = '{day(-16_000)}', fallen_due = '[]' where id = {number}"
    subprocess.run(["psql", "-qc", backdate, os.environ["DATABASE_URL"]], check=True)
    missed = [each for each in call("GET", f"{trip}/schedule")["installments"] if each["is_overdue"]]
    assert len(missed) == 199 * 24 + 1

    call("POST", f"{trip}/confirmations", confirmation(199, 0, -15_000), 201)
    call("POST", f"{trip}/changes", {})
    call("POST", f"{trip}/payments", {"reference": "fee", "amount": 1000}, 201)
    assert [each for each in call("GET", f"{trip}/schedule")["installments"] if each["is_overdue"]] == missed[1:]

    waived = {"release": [{"booking": booking + 1, "charge": 0} for booking in range(200)]}
    preview = call("POST", f"{trip}/changes/preview", waived)
    assert len(preview["released"]) == 200
    assert call("POST", f"{trip}/changes", waived)["released"] == preview["released"]
    assert len(call("GET", f"{trip}/schedule")["installments"]) == 1


def check_amended(has_terms):
    """One change replaces every line and amends every booking, which is the largest body there is."""
    sale = {"couple": name(""), "currency": "USD", "price": 10**12, "fee": 0, "lines": [stay(0, 0, 200)]}
    trip = f"/itineraries/{call('POST', '/itineraries', sale, 201)['id']}"
    amend = []
    for number in range(200):
        confirmed = confirmation(number, 0)
        terms = confirmed["terms"]
        terms["cost"] = 4 * 10**9
        for deposit, charge in zip(terms["deposits"], terms["charges"]):
            deposit["amount"] += 10**8
            charge["amount"] += 2 * 10**9
        call("POST", f"{trip}/confirmations", confirmed, 201)
        agreed = {"terms": terms, "charge": 10**9} if has_terms else {}
        amend.append({"booking": number + 1, "starts_on": day(1), "ends_on": day(180), "guests": 1, **agreed})

    change = {"lines": [stay(service, 179, 1000) for service in range(100)], "amend": amend}
    preview = call("POST", f"{trip}/changes/preview", change)
    loss = 200 * 10**9 if has_terms else 0
    assert len(preview["amended"]) == 200 and preview["loss"] == loss
    assert [each["cut"]["starts_on"] for each in preview["partly_lost"]] == [day(179)] * 200
    assert call("POST", f"{trip}/changes", {**change, "accepted_loss": loss})["amended"] == preview["amended"]
    one_more = {"amend": [preview["partly_lost"][0]["cut"]]}
    assert call("POST", f"{trip}/changes", one_more, 409)["code"] == "too_many_amendments"
    rename_and_back(trip, lines=100)

    assert [len(each["amendments"]) for each in call("GET", trip)["bookings"]] == [1] * 200
    assert call("GET", f"{trip}/exposure")["days"][0]["charges"] == loss
    assert sum(each["amount"] for each in call("GET", f"{trip}/schedule")["installments"]) == 10**12
    assert call("POST", f"{trip}/cancellation", {"accepted_charges": loss})["unpaid_charges"] == loss


def check_copies(renames):
    """Renames have no limit, and each of these replaces a name in all 200 bookings."""
    sale = {"couple": name(""), "currency": "USD", "price": 10**12, "fee": 0, "lines": [stay(0, 0, 200)]}
    trip = f"/itineraries/{call('POST', '/itineraries', sale, 201)['id']}"
    for number in range(200):
        call("POST", f"{trip}/confirmations", confirmation(number, 0), 201)

    suppliers = [name("")] + [name(turn) for turn in range(renames)]
    for was, now in zip(suppliers, suppliers[1:]):
        call("POST", f"{trip}/renames", {"supplier": was, "new_supplier": now})
    for supplier in [suppliers[0], suppliers[-2]]:
        copy = confirmation(199, 0)
        copy["stay"]["supplier"] = supplier
        assert call("POST", f"{trip}/confirmations", copy, 409)["code"] == "repeated_confirmation"
    call("POST", f"{trip}/changes/preview", {})
    call("POST", f"{trip}/changes", {})
    call("POST", f"{trip}/cancellation", {"accepted_charges": 0})


server = subprocess.Popen([os.environ["PROGRAM"]], env={**os.environ, "ADMIN_TOKEN": TOKEN},
                          stderr=open("server.log", "w"))
try:
    for _ in range(300):
        try:
            urllib.request.urlopen(URL + "/healthz")
            break
        except OSError:
            time.sleep(0.1)
    check(services=100, payments=1)
    check(services=1, payments=500)
    check_late()
    check_amended(has_terms=True)
    check_amended(has_terms=False)
    check_copies(renames=300)
finally:
    server.terminate()
    server.wait()
    for route, seconds in slowest.items():
        print(f"{seconds:6.3f} s  {route}")
