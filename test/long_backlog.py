#!/usr/bin/env python3
"""Approves three years of weekly weighings with one press, on the built server.

Each has the longest note, so a list of them wouldn't fit in a request. A heap is seasonal, and was
approved at 1 kg every 13 weeks. It's waiting at 1.1 kg for each week, but at 2 kg for the last.
"""
import datetime, hashlib, itertools, json, tempfile
from concurrent.futures import ThreadPoolExecutor
from built_server import new_book, running_server

WEEKS = 156
NOTE = "ɛ" * 300


def weighing(subject, amount, week):
    day = datetime.date(2020, 1, 1) + datetime.timedelta(weeks=week)
    return {"subject": subject, "amount": amount, "unit": "kilogram", "day": str(day), "note": NOTE}


def fill(client, subject):
    for week in range(WEEKS):
        if week % 13 == 0:
            client.measure(weighing(subject, "1", week))
        amount = "2" if week == WEEKS - 1 else "1.1"
        client.call("submissions/submit", observation=weighing(subject, amount, week))


def fingerprint(weighings):
    """What the page sends, as share/fingerprint.stet works it out."""
    rows = []
    for it in weighings:
        found = it["observation"]
        ids = [found["subject"][field] for field in ("market_id", "crop_id", "measure_id")]
        amount = f"{found['amount']:.3f}"
        rows.append([it["id"], *ids, amount, "kg", found["day"], found["note"], str(len(it["remarks"]))])
    return hashlib.sha256(json.dumps(rows, separators=(",", ":"), ensure_ascii=False).encode()).hexdigest()


with tempfile.TemporaryDirectory() as data:
    with new_book({"DATA": data}) as (client, lists):
        [heap_id] = [it["id"] for it in lists["measures"] if it["name"] == "heap"]
        for crop in lists["crops"]:
            client.call("seasons/add", crop_id=crop["id"], measure_id=heap_id, good_days=90)
        subjects = [
            {"market_id": market["id"], "crop_id": crop["id"], "measure_id": heap_id}
            for market, crop in itertools.product(lists["markets"], lists["crops"])
        ]
        with ThreadPoolExecutor(8) as pool:
            list(pool.map(lambda subject: fill(client, subject), subjects))

        listed, _ = client.timed("submissions/list")
        agreeing = [it for it in listed if it["agrees"]]
        count, _ = client.timed("review/approve_agreeing", seen=fingerprint(agreeing))
        assert count == len(agreeing) == len(subjects) * (WEEKS - 1)

    # That server was killed, with no chance to tidy up.
    with running_server({"DATA": data}):
        assert [it["observation"]["amount"] for it in client.call("submissions/list")] == [2] * len(subjects)
        assert client.call("measurements/page", query={})["total"] == count + len(subjects) * WEEKS // 13
