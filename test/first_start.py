#!/usr/bin/env python3
"""Starts the built server with the settings that README.md shows, and adds people as it says.

Only `stet test --thorough --scripts` gives this the build that README.md makes. Without --thorough
it gets a development build, which prints its mail even with no mail settings.
"""
import pathlib, re, urllib.request
from built_server import PASSWORD, Client, refusal_of, running_server, signed_in


def settings_in_readme():
    readme = (pathlib.Path(__file__).resolve().parents[1] / "README.md").read_text("utf-8")
    [words] = re.findall(r"^    (.*) tmp/main\b", readme, re.MULTILINE)
    return dict(word.split("=") for word in words.split())


def first_line_of_mail(server, email):
    heading = f'mail: not sent, to "{re.escape(email)}"'
    return server.printed(rf"(?s){heading}.*? mail:   (.*?)\n").strip('"')


def invite_ama(supervisor):
    supervisor.call("people/invite", name="Ama", email="ama@example.com", role="collector")


def join_as_abena(code=None):
    Client().call("account/join", name="Abena", email="abena@example.com", password=PASSWORD, code=code)


def check_that_a_collector_can_work(server, supervisor):
    supervisor.call("lists/add_usual")
    invite_ama(supervisor)
    page, code = first_line_of_mail(server, "ama@example.com").split("#")
    assert urllib.request.urlopen(page, timeout=60).status == 200
    Client().call("reset/set_password", code=code, password=PASSWORD)

    ama = signed_in("ama@example.com")
    assert ama.call("account/me")["role"] == "collector"
    lists = ama.call("lists/all")
    subject = {f"{kind}_id": lists[f"{kind}s"][0]["id"] for kind in ("market", "crop", "measure")}
    ama.call("prices/record", quote={"subject": subject, "cost": "15", "day": "2020-01-01", "note": ""})


def check_that_a_reader_can_read(server):
    join_as_abena()
    join_as_abena(first_line_of_mail(server, "abena@example.com"))
    abena = signed_in("abena@example.com")
    assert abena.call("account/me")["role"] == "reader"
    assert [row["collector"] for row in abena.call("price_list/page", query={})["rows"]] == ["Ama"]


settings = settings_in_readme()
with running_server(settings) as server:
    check_that_a_collector_can_work(server, signed_in(settings["ADMIN_EMAIL"], settings["ADMIN_PASSWORD"]))
    check_that_a_reader_can_read(server)

# README.md also says what happens without SMTP. MAIL_FROM makes a development build do the same.
del settings["SMTP"]
with running_server({**settings, "MAIL_FROM": "app@example.com"}):
    supervisor = signed_in(settings["ADMIN_EMAIL"], settings["ADMIN_PASSWORD"])
    assert "This site can't send email yet." in refusal_of(lambda: invite_ama(supervisor))
    assert "This site can't send email yet." in refusal_of(join_as_abena)
