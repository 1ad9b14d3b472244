#!/usr/bin/env python3
"""Fills the built server with a few years of work, checks its answers, and prints their times."""
import datetime, itertools
from concurrent.futures import ThreadPoolExecutor
from built_server import new_book, refusal_of

WEEKS = 150
WEIGHINGS_OF_A_TIN = 20
LONGEST_QUERY = 20_000


def fill(client, tin, sack):
    """A tin averages 2.5 kg and a sack holds 40, so every price comes to 6 cedis a kilogram."""
    findings = [(tin, ("2.4", "2.6")[i % 2], "kilogram") for i in range(WEIGHINGS_OF_A_TIN)]
    findings.append((sack, "40", {"measure": tin["measure_id"]}))
    for subject, amount, unit in findings:
        client.measure({"subject": subject, "amount": amount, "unit": unit, "day": "2020-01-01", "note": ""})
    for week in range(WEEKS):
        day = datetime.date(2020, 1, 1) + datetime.timedelta(weeks=week)
        for subject, cost in [(tin, "15"), (sack, "600")]:
            quote = {"subject": subject, "cost": cost, "day": str(day), "note": ""}
            client.call("prices/record", quote=quote)


def check_no_slower(what, seconds, usual_seconds):
    """There's room here for a busy machine, but not for work that's repeated for every row."""
    assert seconds < 3 * usual_seconds + 2, f"{what} took {seconds:.1f} s, not {usual_seconds:.1f} s"


def check_long_queries(client):
    """Pads each text in a query, in ways that leave every row to be looked at."""
    numbers = [str(number) for number in range(20_000)]
    paddings = {
        "filter": [
            "x:y," * 20_000,
            *(
                ",".join(f"{field}:{number}" for number in numbers)
                for field in ("market", "crop", "chain", "status")
            ),
        ],
        "search": ["e " * 100_000, "e" * 100_000, " ".join(numbers)],
        "sort": ["day," * 20_000, ",".join(numbers)],
    }
    for export in ("price_list/page", "price_list/sheet", "measurements/page"):
        _, usual = client.timed(export, query={})
        for field, texts in paddings.items():
            for text in texts:
                _, padded = client.timed(export, query={field: text[:LONGEST_QUERY]})
                check_no_slower(f"{export} with {field}={text[:9]}…", padded, usual)
                refusal = refusal_of(lambda: client.call(export, query={field: text}))
                assert "That search or filter is too long." in refusal


def add_a_survey(client, lists):
    """Prices every crop by every measure in 50 new markets, and returns what's left to weigh."""
    for number in range(50):
        client.call("lists/add", kind="market", name=f"Village {number}")
    villages = [it for it in client.call("lists/all")["markets"] if it["name"].startswith("Village")]
    subjects = [
        {"market_id": market["id"], "crop_id": crop["id"], "measure_id": measure["id"]}
        for market, crop, measure in itertools.product(villages, lists["crops"], lists["measures"])
    ]
    quotes = [{"subject": it, "cost": "15", "day": "2020-01-01", "note": ""} for it in subjects]
    with ThreadPoolExecutor(8) as pool:
        list(pool.map(lambda quote: client.call("prices/record", quote=quote), quotes))
    return subjects


def check_a_backlog(client, subjects):
    """Sends in a weighing for each gap, and approves none. That mustn't slow any of the book."""
    queries = {
        "book/overview": {"period": "ever"},
        "book/of_crop": {"id": subjects[0]["crop_id"], "period": "ever"},
        "price_list/page": {"query": {}},
        "price_list/sheet": {"query": {}},
        "price_list/my_latest": {},
        "workings/of_price": {"id": client.call("price_list/my_latest")[0]["id"]},
        "measurements/page": {"query": {}},
        "submissions/count_for_me": {},
        "gaps/list": {},
    }
    usual = {export: client.timed(export, **arguments)[1] for export, arguments in queries.items()}
    weighing = {"amount": "2", "unit": "kilogram", "day": "2020-01-01", "note": ""}
    with ThreadPoolExecutor(8) as pool:
        observations = [{"subject": it, **weighing} for it in subjects]
        list(pool.map(lambda found: client.call("submissions/submit", observation=found), observations))
    print("With a backlog:")
    for export, arguments in queries.items():
        _, seconds = client.timed(export, **arguments)
        check_no_slower(f"{export} with a backlog", seconds, usual[export])


with new_book() as (client, lists):
    measure_ids = {entry["name"]: entry["id"] for entry in lists["measures"]}
    stalls = [
        [
            {"market_id": market["id"], "crop_id": crop["id"], "measure_id": measure_ids[name]}
            for name in ("tin", "sack")
        ]
        for market, crop in itertools.product(lists["markets"], lists["crops"])
    ]
    with ThreadPoolExecutor(8) as pool:
        list(pool.map(lambda stall: fill(client, *stall), stalls))

    price_count = len(stalls) * WEEKS * 2
    book, _ = client.timed("book/overview", period="ever")
    latest = [market["latest"]["rate"]["per_kg"] for crop in book for market in crop["markets"]]
    assert [float(price) for price in latest] == [6.0] * len(stalls)
    table, _ = client.timed("price_list/page", query={})
    sacks, _ = client.timed("price_list/page", query={"search": "sack"})
    sheet, _ = client.timed("price_list/sheet", query={})
    needs, _ = client.timed("gaps/list")
    assert table["total"] == price_count and sacks["total"] == price_count / 2
    assert sheet.count(",6.00,local,") == price_count
    assert needs == []
    check_long_queries(client)
    check_a_backlog(client, add_a_survey(client, lists))
