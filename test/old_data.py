"""Starts the built server on old_data.tar.gz, which was saved by a release that took a heading or an
unnamed species for a species. Kew's list there has the lines in SAVED."""
import os, tarfile
from large import Client, serve

HANDED_IN, ACCEPTED = "2027-01-09T05:00:22.614Z", "2027-01-09T05:00:22.616Z"
SAVED = [
    ("Felis indet", "accepted", HANDED_IN),
    ("Felis nov", "waiting", HANDED_IN),
    ("Felis ssp", "returned", HANDED_IN),
    ("Scientific name", "draft", None),
    ("Felis species", "draft", None),
]


def unpack(folder):
    with tarfile.open(os.path.join(os.path.dirname(__file__), "old_data.tar.gz")) as archive:
        archive.extractall(folder)


def check(found, expected):
    assert found == expected, (found, expected)


def play(base, _read_log):
    curator, ann = Client(base).sign_in("curator"), Client(base).sign_in("ann")

    def lines():
        return [row["line"] for row in ann.call("sheets/sheet", wanted="2027-Q1")["rows"]]

    def listed():
        return [(line["species"], line["status"], line.get("handed_in")) for line in lines()]

    def points():
        return [(row["lab"]["name"], row["points"]) for row in ann.call("credit/standings")["rows"]]

    def save(line, **changes):
        was = {"species": line["species"], "assembly": line["assembly"]}
        change = {"was": was, "now": was | changes}
        if line["status"] == "draft":
            ann.call("lists/edit_draft", id=line["id"], change=change)
        else:
            ann.call("lists/resubmit", seen=line, change=change)

    check(listed(), SAVED)
    check(points(), [("Kew", 100), ("Sanger", 0)])
    check([(story["curator"], story["at"]) for story in ann.call("history/list")["stories"]],
          [("Curator", ACCEPTED)])

    _, waiting, _, heading, unnamed = lines()
    save(waiting)
    curator.call("review/accept", seen=[waiting])
    check(points(), [("Kew", 103), ("Sanger", 0)])

    save(heading, species="Lynx lynx")
    ann.call("lists/remove", seen=[unnamed])
    check(listed(),
          [SAVED[0], ("Felis nov", "accepted", HANDED_IN), SAVED[2], ("Lynx lynx", "draft", None)])

    curator.call("synonym_edits/record", typed={"paste": "Lynx lynx, Felis lynx"})
    check([row["current"] for row in ann.call("sheets/sheet", wanted="2027-Q1")["rows"]],
          ["Felis indet", "Felis nov", "Felis ssp", "Felis lynx"])
    check([client.call("synonyms/list", query={})["rows"][0]["lines"] for client in [ann, curator]],
          [1, 0])
    check(points(), [("Kew", 103), ("Sanger", 0)])


serve(play, unpack)
