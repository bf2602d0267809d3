#!/usr/bin/env python3
"""Publishes and corrects the story with the most ties, on the largest table, on the built server."""
import http.client
import itertools
import json
import os
import subprocess
import time
import timeit
import uuid

PORT = int(os.environ["PORT"])
ADMIN = {"email": "admin@example.com", "password": "a-long-enough-password"}
cookies = []


def call(route, **arguments):
    connection = http.client.HTTPConnection("127.0.0.1", PORT, timeout=60)
    headers = {
        "Content-Type": "application/json",
        "Cookie": "; ".join(cookies),
        "Idempotency-Key": str(uuid.uuid4()),
        "Origin": f"http://127.0.0.1:{PORT}",
    }
    started = time.monotonic()
    connection.request("POST", f"/_calls/{route}", json.dumps(arguments), headers)
    reply = connection.getresponse()
    body = reply.read()
    print(f"{route}: {time.monotonic() - started:.3f} s")
    assert reply.status == 200, (route, reply.status, body[:500])
    cookies.extend(cookie.split(";")[0] for cookie in reply.headers.get_all("Set-Cookie", []))
    return json.loads(body)


def sign_in():
    for _ in range(300):
        try:
            return call("account/sign_in", **ADMIN)
        except ConnectionRefusedError:
            time.sleep(0.1)
    raise SystemExit("the server didn't start")


def name(number):
    return f"{number:03}".rjust(80, "ñ")


def sheet(revised_row=None):
    """The last row is the highest in each column, unless another is revised to beat it."""
    rows = [
        {"name": name(row), "cells": [f"{99_999_999_999_000 + row}.9999"] * 12}
        for row in range(200)
    ]
    if revised_row is not None:
        rows[revised_row]["cells"][0] = "99999999999999.9999"
    columns = [name(column) for column in range(12)]
    return {"title": "Large", "source": "Test", "row_heading": "Row", "columns": columns, "rows": rows}


def wording():
    """Claims of being highest cost the most to check. Half of them are about the revised column."""
    rounding = {"places": 0, "scale": "ones", "is_fall": False}
    ties = [
        {
            "number": number,
            "measure": {"column": name(number % 2), "since": None},
            "kind": {"highest": name(199)},
            "rounding": rounding,
        }
        for number in range(1, 201)
    ]
    body = " ".join(f"[[{tie['number']}|{name(199)}]]" for tie in ties)
    return {"headline": "Large", "body": body.ljust(30_000, "a"), "ties": ties}


def approve(story, **shown):
    file = call("stories/get", id=story)
    seen = {key: file[key] for key in ("id", "revision", "stage", "language")}
    seen.update(byline=file["author"], table_title="Large", source="Test")
    call("approvals/approve", seen={**seen, **file["manuscript"], **shown})


def save(story, **changes):
    was = call("stories/get", id=story)["manuscript"]
    call("stories/save", id=story, change={"was": was, "now": {**was, **changes}})


def seconds_for(route, **arguments):
    return timeit.timeit(lambda: call(route, **arguments), number=1)


def reissued(numbers, spell, order, rows_kept):
    rows = [{"name": spell(row["name"]), "cells": row["cells"][::order]} for row in numbers["rows"]]
    columns = [spell(column) for column in numbers["columns"]]
    return {**numbers, "columns": columns[::order], "rows": rows[-rows_kept:][::order]}


def check_reissues(table, story):
    """However an agency lists the same names, no screen should take much longer."""
    reads = {"desk/overview": {}, "stories/get": {"id": story}, "tables/tied_stories": {"id": table}}
    limit = 10 * seconds_for("desk/overview") + 1
    for form in itertools.product([str.upper, lambda it: it.replace("ñ", "n")], [1, -1], [200, 199]):
        revision = call("tables/get", id=table)["number"]
        call("tables/revise", id=table, based_on=revision, sheet=reissued(sheet(198), *form))
        for route, arguments in reads.items():
            # It gets three tries, since the machine may be busy.
            assert any(seconds_for(route, **arguments) < limit for _ in range(3)), (route, form)


def check_renames(table, story):
    """Every name is changed and paired, in one revision after another."""
    saved = call("tables/get", id=table)
    call("tables/revise", id=table, based_on=saved["number"], sheet=sheet(198))
    limit = 10 * seconds_for("desk/overview") + 1

    def renamed(number, times):
        return f"{times:02}{name(number)[2:]}" if times else name(number)

    for times in range(1, 25):
        numbers = sheet(198 if times < 24 else 197)
        numbers["columns"] = [renamed(column, times) for column in range(12)]
        for at, row in enumerate(numbers["rows"]):
            row["name"] = renamed(at, times)
        pairings = [
            {"axis": axis, "was": renamed(at, times - 1), "now": renamed(at, times)}
            for axis, count in [("column", 12), ("row", 200)]
            for at in range(count)
        ]
        based_on = saved["number"] + times
        call("tables/revise", id=table, based_on=based_on, sheet=numbers, pairings=pairings)

    assert any(seconds_for("desk/overview") < limit for _ in range(3))
    assert call("desk/overview")[0]["outcomes"] == ["unchanged", "overturned"] * 100
    call("tables/tied_stories", id=table)
    save(story, note="Corregida otra vez.")
    approve(story, edition=2)
    [paragraph] = call("reading/story", id=story)["article"]["paragraphs"]
    assert paragraph.count(renamed(197, 24)) == 100 and paragraph.count(name(199)) == 100


def check_most_sentences():
    """Every tie is quoted in the note, and all the other sentences read alike."""
    table = call("tables/add", sheet=sheet())
    story = call("stories/start", headline="Large", table_id=table, language="english")
    measure = {"column": name(0), "since": None}
    ties = [{**tie, "measure": measure, "kind": {"value": name(198)}} for tie in wording()["ties"]]
    was, now = "99,999,999,999,199", "100,000,000,000,000"

    def write(figure, last_word):
        body = "".join(f"[[{tie['number']}|{figure}]]. " for tie in ties) + "a\n" * 12_000
        save(story, wording={"headline": "Large", "body": body + last_word, "ties": ties})

    write(was, "b")
    approve(story, edition=0)
    call("tables/revise", id=table, based_on=1, sheet=sheet(revised_row=198))
    write(now, "c")
    clauses = "; ".join([f"the figure is {now}, not {was}"] * 200)
    note = f"An earlier version said: “{was}”. In the revised data, {clauses}."
    approve(story, edition=1, note=f"{note}\n\nOther changes were also made to the text.")


def check_routine(count):
    """Each of these stories has the most ties, and every one of its figures and rows' names changes."""
    table = call("tables/add", sheet=sheet())
    measure = {"column": name(0), "since": None}
    ties = [{**tie, "measure": measure, "kind": "total"} for tie in wording()["ties"]]
    was, now = "19,999,999,999,820,100", "19,999,999,999,820,901"
    body = "".join(f"Suman, en {tie['number']}, [[{tie['number']}|{was}]]. ".rjust(150, "a") for tie in ties)
    stories = [call("stories/start", headline="Large", table_id=table, language="spanish") for _ in range(count)]
    for story in stories:
        save(story, wording={"headline": "Large", "body": body, "ties": ties})
        approve(story, edition=0)

    revised = sheet(revised_row=198)
    pairings = [{"axis": "row", "was": name(at), "now": name(200 + at)} for at in range(200)]
    for row, pairing in zip(revised["rows"], pairings):
        row["name"] = pairing["now"]
    call("tables/revise", id=table, based_on=1, sheet=revised, pairings=pairings)
    call("tables/tied_stories", id=table)
    routine = call("tables/routine_corrections", id=table)
    assert all(it["table_changes"] == {"pairings": pairings, "marks": []} for it in routine)
    shown = [it["proposal"] for it in routine]
    seen = [{key: it[key] for key in ("id", "edition", "revision")} for it in shown]
    assert call("approvals/approve_routine", table_id=table, seen=seen) == count
    assert call("tables/routine_corrections", id=table) == []
    for proposal in shown:
        published = call("reading/story", id=proposal["id"])
        assert published["article"]["paragraphs"][0].count(now) == 200
        assert [it["note"] for it in published["corrections"]] == [proposal["note"]]

    # They were all approved at one moment, and the list of corrections still has each once.
    first = call("reading/corrections")
    listed = first["items"] + call("reading/corrections", before=first["next"])["items"]
    assert sorted(it["id"] for it in listed if it["id"] in stories) == sorted(stories)


def main():
    sign_in()
    table = call("tables/add", sheet=sheet())
    story = call("stories/start", headline="Large", table_id=table, language="spanish")
    save(story, wording=wording())
    approve(story, edition=0)

    call("tables/revise", id=table, based_on=1, sheet=sheet(revised_row=198))
    [row] = call("desk/overview")
    assert row["outcomes"] == ["unchanged", "overturned"] * 100

    save(story, note="Corregida.")
    approve(story, edition=1)
    published = call("reading/story", id=story)
    assert published["article"]["paragraphs"][0].count(name(198)) == 100
    assert len(published["corrections"]) == 1
    check_reissues(table, story)
    check_renames(table, story)
    check_most_sentences()
    check_routine(25)


settings = {**os.environ, "ADMIN_EMAIL": ADMIN["email"], "ADMIN_PASSWORD": ADMIN["password"]}
server = subprocess.Popen([os.environ["PROGRAM"]], env=settings)
try:
    main()
finally:
    server.terminate()
    server.wait()
