"""Hands in and accepts 10,000 species on a tree of 5,000 genera, chains 10,000 synonyms, then
has a lab send the most that it can, and prints how long calls take."""
import re, time
from server import PASSWORD, Client, Refused, serve, slowest, wait_for

GENERA, FAMILIES, ORDERS, LIST_SIZE = 5000, 500, 50, 2000


def word(prefix, number):
    return prefix + "".join(chr(ord("a") + int(digit)) for digit in f"{number:04}")


def lab_of(member):
    return member.call("sheets/sheet")["lab_id"]


def hand_in(member, index, rows):
    quarter = f"{2000 + index // 4}-Q{index % 4 + 1}"
    member.call("lists/add_drafts", lab_id=lab_of(member), quarter=quarter, text="\n".join(rows))
    drafts = member.call("sheets/sheet", wanted=quarter)["rows"]
    member.call("lists/hand_in", seen=[row["line"] for row in drafts])


def points_of(member):
    return member.call("credit/standings")["rows"][0]["points"]


def load_screens(member, curator, synonym):
    """Makes each screen's calls, and those of the dialog that removes the synonym. Together, each
    one's have to take under a second."""
    for client, calls in [
        (member, [("coverage/summary", {}), ("credit/standings", {})]),
        (member, [("coverage/outline", {}), ("register/earliest_in", {"id": first_order(member)})]),
        (member, [("bare/openings", {})]),
        (member, [("register/list", {"query": {"search": "genus"}})]),
        (member, [("register/list", {"query": {"search": synonym.replace("s", "s-")}})]),
        (member, [("synonyms/list", {"query": {"search": "genus", "sort": "new_name"}})]),
        (member, [("synonyms/list", {"query": {"sort": "-lines"}})]),
        (curator, [("synonyms/list", {"query": {"sort": "-lines"}})]),
        (curator, [("synonym_edits/preview_remove", {"id": synonym}),
                   ("synonym_uses/lines", {"id": synonym})]),
        (member, [("history/list", {})]),
        (member, [("sheets/sheet", {"wanted": "2000-Q1"})]),
        (curator, [("queue/waiting", {}), ("queue/returned", {})]),
    ]:
        def load():
            start = time.monotonic()
            for export, arguments in [("account/me", {})] + calls:
                client.call(export, **arguments)
            return time.monotonic() - start

        # The best of three, since the machine may be busy with other tests.
        assert any(load() < 1 for _ in range(3)), calls


def first_order(member):
    return member.call("tree/orders_and_families")[0]["id"]


def check_top_synonym(member, curator, sort, old_name, count):
    for client in [member, curator]:
        top = client.call("synonyms/list", query={"sort": sort})["rows"][0]
        assert (top["synonym"]["old_name"], top["lines"]) == (old_name, count), top
    uses = curator.call("synonym_uses/lines", id=top["synonym"]["id"])
    assert (uses["count"], len(uses["named"])) == (count, min(count, 10)), uses


def chain_synonyms(member, curator):
    """Joins all the accepted species into one chain, and then cuts it in the middle."""
    names = [f"{word('Genus', n % GENERA)} {word('species', n)}" for n in range(2 * GENERA)]
    names.append(f"{word('Genus', 0)} last")
    rows = [f"{old},{new}" for old, new in zip(names, names[1:])]

    # Each row of the second paste has to look down the whole chain for a loop.
    for half in [rows[GENERA:], reversed(rows[:GENERA])]:
        typed = {"paste": "\n".join(half)}
        before = points_of(member)
        count, [effect] = curator.call("synonym_edits/preview_record", typed=typed)["allowed"]
        assert curator.call("synonym_edits/record", typed=typed) == count == GENERA
        assert points_of(member) == before + effect["points"]

    assert points_of(member) == 100
    check_top_synonym(member, curator, "lines", names[0], 1)
    check_top_synonym(member, curator, "-lines", names[-2], 10_000)
    load_screens(member, curator, names[-2])
    assert member.call("register/list", query={"search": names[0]})["page"]["total"] == 10_000
    member.call("register/as_csv")
    loop = curator.call("synonym_edits/preview_record", typed={"paste": f"{names[-1]},{names[0]}"})
    assert "back to itself" in str(loop), loop

    middle = {"search": rows[GENERA - 1].replace(",", " ")}
    [row] = member.call("synonyms/list", query=middle)["rows"]
    curator.call("synonym_edits/preview_remove", id=row["synonym"]["id"])
    curator.call("synonym_edits/remove", seen=row["synonym"])
    assert points_of(member) == 200  # One half ends in the last order, and the other in the first.


def flood(member, curator):
    """Fills list after list with the longest lines, each with a synonym and three namesakes.
    The lab and the curator can still work."""
    genus = f"G{'g' * 60} [{'t' * 60}]"
    curator.call("tree_edits/add_rows", text=f"Flood,Flood,{genus}")
    for n in range(3):
        curator.call("tree_edits/place_genus", genus=f"G{'g' * 60} [{word('t' * 56, n)}]",
                     order=word("o" * 57, n), family=word("f" * 57, n))
    rows = [f"{genus} {word('s' * 56, n)},{'🧬' * 100}" for n in range(LIST_SIZE)]
    longest = (f"{genus} {word('s' * 56, n)},{genus} {word('n' * 56, n)}" for n in range(5000))
    curator.call("synonym_edits/record", typed={"paste": "\n".join(longest)})
    try:
        for index in range(5, 100):
            hand_in(member, index, rows)
    except Refused as refusal:
        assert str(refusal).startswith("lists/add_drafts: 400"), refusal

    batches = curator.call("queue/waiting")
    assert len(batches) == 5, len(batches)
    assert all(len(row["namesakes"]) == 3 for batch in batches for row in batch["rows"])
    for batch in batches:
        curator.call("review/send_back", seen=[row["line"] for row in batch["rows"]],
                     reason="🧬" * 500)
    assert len(curator.call("queue/returned")) == 5 * LIST_SIZE
    first = f"{genus} {word('s' * 56, 0)}"
    assert curator.call("synonym_uses/lines", id=first)["count"] == 5
    for client in [member, curator]:
        [row] = client.call("synonyms/list", query={"search": word("s" * 56, 0)})["rows"]
        assert row["lines"] == 5, row
    returned = member.call("sheets/sheet", wanted=batches[0]["quarter"])["rows"]
    member.call("lists/remove", seen=[row["line"] for row in returned])
    hand_in(member, 100, rows)


def send_long_texts(member):
    """Gives a megabyte to each text that a lab can send. None may exhaust a request's limits."""
    quarter = "2026-Q1"
    member.call("lists/add_drafts", lab_id=lab_of(member), quarter=quarter, text="Felis catus")
    line = member.call("sheets/sheet", wanted=quarter)["rows"][0]["line"]
    was = {"species": line["species"], "assembly": line["assembly"]}
    for piece in ["lab:{},", "word{} ", "Felis {}\n", "ab-cd-ef-gh-"]:
        text = "".join(piece.format(n) for n in range(100_000))
        for export, arguments in [
            *((export, {"query": {part: text}}) for export in ["register/list", "synonyms/list"]
              for part in ["search", "filter", "sort"]),
            *(("lists/edit_draft", {"id": line["id"], "change": {"was": was, "now": was | {part: text}}})
              for part in was),
            ("lists/add_drafts", {"lab_id": lab_of(member), "quarter": quarter, "text": text}),
            ("lists/hand_in", {"seen": [line | {"id": text}]}),
            ("lists/resubmit", {"seen": line | {"id": text}, "change": {"was": was, "now": was}}),
            ("register/earliest_in", {"id": text}),
            ("history/list", {"before": text}),
            ("account/set_name", {"change": {"was": "Ann", "now": text}}),
        ]:
            try:
                member.call(export, **arguments)
            except Refused as refusal:
                assert re.match(r"\S+ 40[04] ", str(refusal)), refusal

    member.call("lists/remove", seen=[line])


def play(base, read_log):
    curator = Client(base).sign_in("curator")
    rows = (f"{word('Order', n % ORDERS)},{word('Family', n % FAMILIES)},{word('Genus', n)}"
            for n in range(GENERA))
    curator.call("tree_edits/add_rows", text="\n".join(rows))
    lab_id = curator.call("labs/add", name="Kew")
    curator.call("people/invite", name="Ann", email="ann@example.com", seat={"lab": lab_id})
    code = wait_for(lambda: re.search(r"/reset#([\w.-]+)", read_log()))[1]
    Client(base).call("reset/set_password", code=code, password=PASSWORD)
    ann = Client(base).sign_in("ann")

    for index, start in enumerate(range(0, 2 * GENERA, LIST_SIZE)):
        names = (f"{word('Genus', n % GENERA)} {word('species', n)}, GCA_{n:09}.1"
                 for n in range(start, start + LIST_SIZE))
        hand_in(ann, index, names)
        [batch] = curator.call("queue/waiting")
        curator.call("review/accept", seen=[row["line"] for row in batch["rows"]])

    for export in ["account/me", "coverage/summary", "coverage/outline", "bare/openings",
                   "history/list", "register/as_csv"]:
        ann.call(export)
    ann.call("register/list", query={"search": "genus"})
    expected = 100 * ORDERS + 30 * (FAMILIES - ORDERS) + 10 * (GENERA - FAMILIES) + 3 * GENERA
    points = points_of(ann)
    assert points == expected, (points, expected)
    chain_synonyms(ann, curator)
    send_long_texts(ann)
    flood(ann, curator)


serve(play)
for export, (seconds, size) in slowest.items():
    print(f"{export}: {seconds * 1000:.0f} ms, {size // 1000} KB")
