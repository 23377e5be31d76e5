#!/usr/bin/env python3
"""Takes the largest volume that the quotas allow through the built server, from upload to commit.

It has twenty chapters, 10,000 references and nearly 12 MB, and the press lists 2,000 names. The
volume's list of people has 2,000 people and 10,000 names.
"""
import json
import os
import random
import re
import subprocess
import time
import urllib.request

random.seed(1)
token = ""


def call(method, path, body=None):
    data = None if body is None else json.dumps(body, ensure_ascii=False).encode()
    headers = {"content-type": "application/json"}
    if token:
        headers["authorization"] = f"Bearer {token}"
    request = urllib.request.Request(os.environ["URL"].rstrip("/") + path, data, headers, method=method)
    began = time.monotonic()
    with urllib.request.build_opener(urllib.request.ProxyHandler({})).open(request, timeout=60) as reply:
        text = reply.read()
    print(f"{time.monotonic() - began:6.2f} s {len(text):9} bytes  {method} {path}")
    return json.loads(text) if text else None


def start():
    server = subprocess.Popen([os.environ["PROGRAM"]], stdout=subprocess.PIPE)
    assert server.stdout.readline(), "the server didn't start"
    return server


def word():
    return "".join(random.choice("bdfhklmnrstz") + random.choice("au") for _ in range(6)).title()


# A spelling with ū is the same by folding, and one with ou only by the press's equivalents.
names = sorted({word() + "fuz" for _ in range(2000)})
works = [
    {"name": random.choice(names), "year": random.randint(1990, 1993), "title": f"{word()} {word()} #{i}#"}
    for i in range(5000)
]
prose = "Cairo knew it well, as Ḥusayn’s friends recalled in 1952. " * 3


def chapter(cited):
    references, lines = [], []
    for i, work in enumerate(cited):
        family = "el-" + work["name"].replace("fuz", random.choice(["fuz", "fūz", "fouz"]))
        year = f"{work['year']}{chr(97 + i // 26)}{chr(97 + i % 26)}"
        references.append({"authors": [{"family": family, "given": "Ali"}], "year": year, "title": work["title"]})
        lines += [f"{prose}See ({family} {year}, {1000 + i}–{page})." for page in range(4)]
    return {"title": "A chapter", "text": "\n".join(lines), "references": references}


years = range(1950, 1960)


def with_runs(families, order):
    run, paged = "; ".join(map(str, order)), "; ".join(map(str, years[::-1])) + ", 12"
    return "\n".join(f"{prose * 4}See ({family} {each})." for family in families * 5 for each in (run, paged))


def person(name):
    others = [{"family": name, "given": "Ali"}] + [{"family": name, "given": "A.", "chapter": n} for n in (1, 2, 3)]
    return {"print": {"family": name, "given": "Ali Ahmad"}, "names": others}


server = start()
try:
    token = call("POST", "/join", {"name": "press", "password": "a long password"})["token"]
    equivalents = [{"print": name, "spellings": [name.replace("fuz", "fouz")]} for name in names]
    call("PUT", "/style", {"equivalents": equivalents, "ignored_prefixes": ["el-"]})
    volume = "/volumes/" + call("POST", "/volumes", {"title": "A large book"})["id"]
    cited = {number: random.sample(works, 500) for number in range(1, 21)}
    for number, chosen in cited.items():
        call("PUT", f"{volume}/chapters/{number}", chapter(chosen))

    review = call("GET", f"{volume}/review")
    assert review["queries"] == [] and review["uncited"] == []
    assert review["similar_names"] and review["name_clashes"] == []
    people = [person(name) for name in names]
    call("PUT", f"{volume}/people", {"people": people})
    review = call("GET", f"{volume}/review")
    assert review["queries"] == [] and review["similar_names"] == []
    same = [[each["id"] for each in proposal["references"]] for proposal in review["proposals"]]
    call("POST", f"{volume}/rulings", {"works": same})
    first = call("GET", f"{volume}/chapters/1/citations")["citations"]
    answers = [{"at": each["at"], "reference": each["reference"]} for each in first]
    call("POST", f"{volume}/chapters/1/answers", {"version": first[0]["version"], "cites": answers})
    call("POST", f"{volume}/merge", {"revision": call("GET", f"{volume}/review")["revision"]})

    server.kill()
    server.wait()
    server = start()
    entries = call("GET", f"{volume}/merge")["bibliography"]
    by_label = {entry["label"]: entry["text"] for entry in entries}
    assert call("GET", f"{volume}/people") == {"people": people}
    assert all(", Ali Ahmad. " in entry["text"] for entry in entries)
    assert len(entries) == len(by_label) == len({work["title"] for each in cited.values() for work in each})
    for number, chosen in cited.items():
        lines = call("GET", f"{volume}/merge/chapters/{number}")["text"].split("\n")
        assert len(lines) == 4 * len(chosen)
        for at, line in enumerate(lines):
            before, label, pages = re.fullmatch(r"(.*)See \((.*), (.*)\)\.", line).groups()
            assert before == prose and pages == f"{1000 + at // 4}–{at % 4}"
            assert by_label[label].startswith("el-") and chosen[at // 4]["title"] in by_label[label]
    call("DELETE", volume)

    # Each line has a run of ten years, newest first, and every other one ends in a page.
    call("PUT", "/style", {"order_years": True})
    volume = "/volumes/" + call("POST", "/volumes", {"title": "A backward book"})["id"]
    authors = {number: names[50 * number : 50 * number + 50] for number in range(1, 21)}
    for number, families in authors.items():
        references = [
            {"authors": [{"family": family}], "year": str(year), "title": f"{word()} {word()}"}
            for family in families
            for year in years
        ]
        text = with_runs(families, years[::-1])
        call("PUT", f"{volume}/chapters/{number}", {"title": "A chapter", "text": text, "references": references})
    call("POST", f"{volume}/merge", {"revision": call("GET", f"{volume}/review")["revision"]})
    for number, families in authors.items():
        assert call("GET", f"{volume}/merge/chapters/{number}")["text"] == with_runs(families, years)
    call("DELETE", volume)

    # Suggestions take the most memory in a volume that's nothing but different names.
    volume = "/volumes/" + call("POST", "/volumes", {"title": "A crowded book"})["id"]
    for number in range(1, 21):
        teams = [[{"family": word()[:8], "given": word()[:4]} for _ in range(25)] for _ in range(500)]
        references = [{"authors": team, "year": "1990", "title": word()} for team in teams]
        call("PUT", f"{volume}/chapters/{number}", {"title": "A chapter", "text": "", "references": references})
    assert len(call("GET", f"{volume}/review")["bibliography"]) == 10_000
finally:
    server.kill()
    server.wait()
