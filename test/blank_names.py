#!/usr/bin/env python3
"""Opens a book with names that would now be refused, and tidies them.

blank_names.zip is the data folder that commit d43b786 wrote. Esi supervises.
"""
from built_server import refusal_of, running_server, signed_in, unpacked

with unpacked("blank_names.zip") as data:
    with running_server({"DATA": data}):
        esi = signed_in("esi@example.com")
        lists = esi.call("lists/all")
        ids = {it["name"]: it["id"] for it in lists["crops"] + lists["markets"]}
        assert set(ids) == {"Maize", "Maize\u2800", "Maize\x01", "\u2800"}

        def rename(was, now):
            esi.call("lists/rename", id=ids[was], name={"was": was, "now": now})

        assert "already a crop" in refusal_of(lambda: rename("Maize\x01", "Maize\x7f"))
        rename("Maize", "Maize")
        rename("Maize\u2800", "Millet")
        rename("\u2800", "Ho")
        esi.call("lists/remove", seen={"id": ids["Maize\x01"], "name": "Maize\x01"})
        lists = esi.call("lists/all")
        assert [it["name"] for it in lists["crops"] + lists["markets"]] == ["Maize", "Millet", "Ho"]
