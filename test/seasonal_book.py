#!/usr/bin/env python3
"""Fills the built server with three years of seasonal work, and times Book, Prices and Missing.

Each week, each of nine crops is priced by the heap and the crate in eight markets, and its heap is
weighed. Ho's heaps aren't weighed in the last year, and nor are Wa's. Only Ho may not borrow.
"""
import datetime, itertools
from concurrent.futures import ThreadPoolExecutor
from built_server import new_book

WEEKS = 156
WEEKS_OF_TWO_YEARS = 104
GOOD_DAYS = 180
SECONDS_ALLOWED = 2

# A heap costs 10 cedis and a crate of 60 costs 600, so each weight gives both the same price.
WEIGHTS_AND_PRICES = [("1.25", 8), ("0.8", 12.5), ("0.4", 25)]


def day_of(week):
    return str(datetime.date(2020, 1, 1) + datetime.timedelta(weeks=week))


def price_in(week):
    return WEIGHTS_AND_PRICES[week % 3][1]


def rate_of(point):
    return float(point["rate"]["per_kg"]), point["rate"]["is_borrowed"]


def observation(subject, amount, unit, week):
    return {"subject": subject, "amount": amount, "unit": unit, "day": day_of(week), "note": ""}


def fill(client, market, crop, measure_ids):
    heap, crate = (
        {"market_id": market["id"], "crop_id": crop["id"], "measure_id": measure_ids[name]}
        for name in ("heap", "crate")
    )
    for week in range(WEEKS):
        if week < WEEKS_OF_TWO_YEARS or market["name"] not in ("Ho", "Wa"):
            client.measure(observation(heap, WEIGHTS_AND_PRICES[week % 3][0], "kilogram", week))
        if week % 13 == 0:
            client.measure(observation(crate, "60", {"measure": heap["measure_id"]}, week))
        for subject, cost in [(heap, "10"), (crate, "600")]:
            quote = {"subject": subject, "cost": cost, "day": day_of(week), "note": ""}
            client.call("prices/record", quote=quote)


def in_time(client, export, **arguments):
    """The other scripts run beside this one, so the best of three tries is what's judged."""
    reply, seconds = client.timed(export, tries=3, **arguments)
    assert seconds < SECONDS_ALLOWED, f"{export} took {seconds:.1f} s"
    return reply


with new_book() as (client, lists):
    markets, crops = lists["markets"], lists["crops"]
    measure_ids = {entry["name"]: entry["id"] for entry in lists["measures"]}
    for crop in crops:
        client.call("seasons/add", crop_id=crop["id"], measure_id=measure_ids["heap"], good_days=GOOD_DAYS)
    for borrower, lender in itertools.permutations(markets, 2):
        if borrower["name"] != "Ho":
            client.call("borrowing/allow", borrower_id=borrower["id"], lender_id=lender["id"])
    with ThreadPoolExecutor(8) as pool:
        list(pool.map(lambda stall: fill(client, *stall, measure_ids), itertools.product(markets, crops)))

    # Ho's and Wa's last weighings are good for 25 more weeks. Then Wa borrows, and Ho has no price.
    first_week_without = WEEKS_OF_TWO_YEARS + GOOD_DAYS // 7
    weeks_without = WEEKS - first_week_without
    last_price, hos_last_price = price_in(WEEKS - 1), price_in(WEEKS_OF_TWO_YEARS - 1)

    bars = {market["name"]: (last_price, False) for market in markets}
    bars |= {"Ho": (hos_last_price, False), "Wa": (last_price, True)}
    book = in_time(client, "book/overview", period="ever")
    shown = [{it["name"]: rate_of(it["latest"]) for it in prices["markets"]} for prices in book]
    assert shown == [bars] * len(crops), shown

    chart = in_time(client, "book/of_crop", id=crops[0]["id"], period="ever")
    [makola] = [it["history"] for it in chart["markets"] if it["name"] == "Makola"]
    assert list(map(rate_of, makola)) == [(price_in(week), False) for week in range(WEEKS)]

    table = in_time(client, "price_list/page", query={})
    assert table["total"] == len(markets) * len(crops) * WEEKS * 2
    sheet = in_time(client, "price_list/sheet", query={})
    assert sheet.count(",borrowed,") == sheet.count(",missing,") == len(crops) * weeks_without * 2

    needs = [(it["gap"]["names"]["market"], it["price_count"]) for it in in_time(client, "gaps/list")]
    assert needs == [("Ho", weeks_without)] * len(crops) * 2
