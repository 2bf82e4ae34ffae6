"""Starts the built server on data from earlier releases. The one that saved old_data.tar.gz took a
heading or an unnamed species for a species, and Kew's list there has the lines in SAVED. The one
that saved old_oddities.tar.gz took "Felis s-p" and a NUL in an assembly, as in ODDITIES."""
import os, tarfile
from server import Client, Refused, serve

HANDED_IN, ACCEPTED = "2027-01-09T05:00:22.614Z", "2027-01-09T05:00:22.616Z"
SAVED = [
    ("Felis indet", "accepted", HANDED_IN),
    ("Felis nov", "waiting", HANDED_IN),
    ("Felis ssp", "returned", HANDED_IN),
    ("Scientific name", "draft", None),
    ("Felis species", "draft", None),
]
ODDITIES = [
    ("Felis s-p", "GCA\0_1", "accepted"),
    ("Felis in-det", "GCA\0_2", "waiting"),
    ("Felis c-f", "GCA\0_3", "returned"),
    ("Felis catus", "GCA\0_4", "draft"),
]


def unpack(name, folder):
    with tarfile.open(os.path.join(os.path.dirname(__file__), name)) as archive:
        archive.extractall(folder)


def check(found, expected):
    assert found == expected, (found, expected)


def lines(member):
    return [row["line"] for row in member.call("sheets/sheet", wanted="2027-Q1")["rows"]]


def save(member, line, **changes):
    was = {"species": line["species"], "assembly": line["assembly"]}
    change = {"was": was, "now": was | changes}
    if line["status"] == "draft":
        member.call("lists/edit_draft", id=line["id"], change=change)
    else:
        member.call("lists/resubmit", seen=line, change=change)


def play(base, _read_log):
    curator, ann = Client(base).sign_in("curator"), Client(base).sign_in("ann")

    def listed():
        return [(line["species"], line["status"], line.get("handed_in")) for line in lines(ann)]

    def points():
        return [(row["lab"]["name"], row["points"]) for row in ann.call("credit/standings")["rows"]]

    check(listed(), SAVED)
    check(points(), [("Kew", 100), ("Sanger", 0)])
    check([(story["curator"], story["at"]) for story in ann.call("history/list")["stories"]],
          [("Curator", ACCEPTED)])

    _, waiting, _, heading, unnamed = lines(ann)
    save(ann, waiting)
    curator.call("review/accept", seen=[waiting])
    check(points(), [("Kew", 103), ("Sanger", 0)])

    save(ann, heading, species="Lynx lynx")
    ann.call("lists/remove", seen=[unnamed])
    check(listed(),
          [SAVED[0], ("Felis nov", "accepted", HANDED_IN), SAVED[2], ("Lynx lynx", "draft", None)])

    curator.call("synonym_edits/record", typed={"paste": "Lynx lynx, Felis lynx"})
    check([row["current"] for row in ann.call("sheets/sheet", wanted="2027-Q1")["rows"]],
          ["Felis indet", "Felis nov", "Felis ssp", "Felis lynx"])
    check([client.call("synonyms/list", query={})["rows"][0]["lines"] for client in [ann, curator]],
          [1, 0])
    check(points(), [("Kew", 103), ("Sanger", 0)])


def play_oddities(base, _read_log):
    curator, ann = Client(base).sign_in("curator"), Client(base).sign_in("ann")
    saved = lines(ann)
    check([(line["species"], line["assembly"], line["status"]) for line in saved], ODDITIES)

    # "Lynx s-p" was recorded as a synonym of "Felis s-p".
    found = ann.call("register/list", query={"search": "lynx sp"})["page"]["rows"]
    check([row["species"] for row in found], ["Felis s-p"])

    _, waiting, returned, draft = saved
    for line, changes in [(waiting, {"assembly": "GCA_2"}), (draft, {"species": "Felis chaus"})]:
        try:
            save(ann, line, **changes)
        except Refused as refusal:
            assert " 400 " in str(refusal), refusal
    check(lines(ann), saved)

    for line in [waiting, returned, draft]:
        save(ann, line)
    ann.call("lists/hand_in", seen=[draft])
    check(lines(ann)[1], waiting)
    curator.call("review/accept", seen=lines(ann)[1:])
    check([(line["species"], line["assembly"]) for line in lines(ann)],
          [line[:2] for line in ODDITIES])
    check(ann.call("credit/standings")["rows"][0]["points"], 109)


serve(play, lambda folder: unpack("old_data.tar.gz", folder))
serve(play_oddities, lambda folder: unpack("old_oddities.tar.gz", folder))
