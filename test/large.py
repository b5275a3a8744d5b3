#!/usr/bin/env python3
# Runs a catalog of 50,000 cards, and one card with 2,000 owners, through the built program, and then
# two with 2,000 sales that end in the museum, one of which says "by whom sold" for each. It checks the
# written JSON with another parser: each quote is exact, each link leads somewhere, and each narrowed
# date names an event of the same object.
import csv
import json
import os
import subprocess

examples = os.path.join(os.path.dirname(os.path.abspath(__file__)), "..", "examples")


def name(number):
    return "Zoë L" + "".join(chr(ord("a") + int(digit)) for digit in str(number))


cards = {
    str(n): {
        "maker": f"Attributed to the workshop of {name(n % 997)}",
        "date": "about 1820",
        "provenance": f"{name(n)}, London, by 1822; by descent to her son;\n"
        f"whereabouts unknown; sold to John Orr, {1850 + n % 100}.",
    }
    for n in range(50_000)
}
owners = "; ".join(f"sold to {name(n)}, {1000 + n // 2}" for n in range(2_000))
cards["long"] = {"maker": "", "date": "", "provenance": owners}

sales = "; ".join(f"sale, {1100 + n}; bought by {name(n)} (b. {1080 + n})" for n in range(2_000))
auctioned = {"sales": {"maker": "", "date": "", "provenance": sales + "; by bequest"}}

dealers = "".join(f", by whom sold to {name(n)} (b. {1080 + n}), {1100 + n}" for n in range(2_000))
dealt = {"whom": {"maker": "", "date": "", "provenance": f"the artist{dealers}, by whom given"}}


def check(value, card, event_ids, known):
    if isinstance(value, list):
        for item in value:
            check(item, card, event_ids, known)
    elif isinstance(value, dict):
        if "field" in value:
            assert card[value["field"]][value["start"] : value["end"]] == value["text"].encode(), value
        if "range" in value:
            for end in ("earliest", "latest"):
                source = value.get(end + "_required_by")
                assert (source in event_ids) == (value["range"][end] != value["as_written"][end]), value
        for key, item in value.items():
            if key in ("party", "place", "of"):
                assert item in known, value
            check(item, card, event_ids, known)


def run(cards, options, totals):
    with open("cards.csv", "w", newline="", encoding="utf-8-sig") as file:
        writer = csv.DictWriter(file, ["id", "maker", "date", "provenance"])
        writer.writeheader()
        writer.writerows({"id": id, **card} for id, card in cards.items())

    phrases = os.path.join(examples, "phrases.csv")
    command = [os.environ["PROGRAM"], "cards.csv", "--phrases", phrases, "--out", "records.json"]
    report = subprocess.run(command + options, check=True, capture_output=True, encoding="utf-8").stdout
    last_line = report.splitlines()[-1]
    assert last_line == totals + ", 0 impossible sequences, 0 unparsed phrases", last_line

    with open("records.json", encoding="utf-8") as file:
        records = json.load(file)
    known = {record["id"] for record in records["parties"] + records["places"]}
    assert [record["id"] for record in records["objects"]] == list(cards)
    for record in records["objects"]:
        card = {field: text.encode() for field, text in cards[record["id"]].items()}
        event_ids = {event["id"] for event in record["events"]}
        check([record["events"], record["findings"]], card, event_ids, known)


run(cards, [], "50,001 cards, 304,000 events, 100,001 gaps")
run(auctioned, ["--museum", "Eastwick Museum"], "1 card, 4,002 events, 1 gap")
run(dealt, ["--museum", "Eastwick Museum"], "1 card, 4,003 events, 0 gaps")
