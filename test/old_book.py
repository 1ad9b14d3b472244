#!/usr/bin/env python3
"""Opens a book that was saved before renames, earlier remarks and seasons were kept, and works on in it.

old_book.zip is the data folder that commit 751f64f wrote. Esi supervises and Kofi Addo collects.
His tin of maize in Ho is approved at 2.5 kg, sent back at 9 kg, and waiting at 3 kg.
"""
from built_server import running_server, signed_in, unpacked


def remarks_on(measurement):
    return [
        (it["remark"]["supervisor"], it["remark"]["reason"], it["finding"])
        for it in measurement["remarks"]
    ]


ESIS_REMARK = ("Esi", "The scale was wet", "1 tin weighs 9 kg")

with unpacked("old_book.zip") as data:
    with running_server({"DATA": data}):
        esi, kofi = signed_in("esi@example.com"), signed_in("kofi@example.com")
        [price] = kofi.call("price_list/page", query={})["rows"]
        assert price["names"] == {"market": "Ho", "crop": "Maize", "measure": "tin"}
        assert price["collector"] == "Kofi Addo" and float(price["rate"]["per_kg"]) == 8
        assert kofi.call("seasons/list") == []

        sent_back, waiting = esi.call("submissions/list")
        assert sent_back["is_sent_back"] and remarks_on(sent_back) == [ESIS_REMARK]
        assert not waiting["is_sent_back"] and remarks_on(waiting) == []

        same = {"was": sent_back["observation"], "now": sent_back["observation"]}
        kofi.call("submissions/correct", id=sent_back["id"], change=same)
        maize = sent_back["observation"]["subject"]["crop_id"]
        esi.call("lists/rename", id=maize, name={"was": "Maize", "now": "Yam"})
        tin = sent_back["observation"]["subject"]["measure_id"]
        esi.call("seasons/add", crop_id=maize, measure_id=tin, good_days=30)

    with running_server({"DATA": data}):
        again, _ = esi.call("submissions/list")
        assert again["is_sent_again_unchanged"] and remarks_on(again) == [ESIS_REMARK]
        assert [(it["from"], it["to"]) for it in again["renames"]] == [("Maize", "Yam")]
        [setting] = kofi.call("seasons/list")
        assert (setting["crop"]["name"], setting["good_days"], setting["supervisor"]) == ("Yam", 30, "Esi")
