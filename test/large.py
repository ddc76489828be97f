#!/usr/bin/env python3
# Runs the built program on a large portal, edits that during a run, kills a run partway, and runs
# two at once. After each, the site on the real disk is checked against what the portal should give.
# It then does a run with --repoint, and follows each page's pictures as a browser would.
# Last, it makes most pictures the same in every language, and compares runs with --link-identical.
import json
import os
import random
import re
import subprocess
import time

PAGES = 1500
CHAINED = 500  # This many of them each share a picture with the next, so they move together.
LANGUAGES = "en hi bn mr te ta gu ur kn or ml pa".split()
COMMAND = [os.environ["PROGRAM"], "portal", "site"]

random.seed(1)
SUBSTITUTES = {language: random.sample(LANGUAGES[1:], 4) for language in LANGUAGES[1:]}


def write(path, text):
    os.makedirs(os.path.dirname(path), exist_ok=True)
    with open(path, "w") as file:
        file.write(text)


def files_of(page):
    pictures = [page, page + 1] if page < CHAINED - 1 else [page]
    return [f"s{page % 30}/{page}.html"] + [f"img/{picture}.png" for picture in pictures]


def supply(revision):
    """Writes a portal. Returns the language that each file of each tree should be in, and the
    pages that each language has ready."""
    ready = {}
    for language in LANGUAGES:
        ready[language] = {
            page for page in range(PAGES)
            if language == "en" or random.random() < (0.998 if page < CHAINED else 0.4)
        }
        rows = ["path,revision"]
        for page in ready[language]:
            path, *pictures = files_of(page)
            images = "".join(f"<img src=../{picture}>" for picture in pictures)
            write(f"portal/content/{language}/{path}", f"{language} {revision} <figure>{images}")
            for picture in pictures:
                write(f"portal/content/{language}/{picture}", f"{language} {revision} ")
            rows.append(f"{path},{revision}")
        write(f"portal/revisions/{language}.csv", "\n".join(rows))

    expected = {}
    for language in LANGUAGES:
        order = [language] + SUBSTITUTES.get(language, []) + ["en"]
        for pages in [set(range(CHAINED))] + [{page} for page in range(CHAINED, PAGES)]:
            origin = next(other for other in order if pages <= ready[other])
            for path in (path for page in pages for path in files_of(page)):
                expected[language, path] = origin
    return expected, ready


def check(expected, revision):
    assert sum(len(names) for _, _, names in os.walk("site/live")) == len(expected)
    for (language, path), origin in expected.items():
        at = f"site/live/{language}/{path}"
        with open(at) as file:
            assert file.read().startswith(f"{origin} {revision} "), at
        if origin == language:
            assert not os.path.islink(at), at
        else:
            assert os.readlink(at) == f"../../{origin}/{path}", at
            assert not os.path.islink(f"site/live/{origin}/{path}"), at


def check_repointed(ready, revision):
    copies = 0
    for language in LANGUAGES:
        order = [language] + SUBSTITUTES.get(language, []) + ["en"]
        for page in range(PAGES):
            origin = next(other for other in order if page in ready[other])
            path, *pictures = files_of(page)
            at = f"site/live/{language}/{path}"
            with open(at) as served, open(f"portal/content/{origin}/{path}") as supplied:
                text = served.read()
                assert text.replace(f"=../../{origin}/", "=../") == supplied.read(), at
            shown = [f"{os.path.dirname(at)}/{address}" for address in re.findall("=(.*?)>", text)]
            assert [os.path.realpath(file) for file in shown] == [
                os.path.abspath(f"site/live/{origin}/{picture}") for picture in pictures
            ], at
            assert text.startswith(f"{origin} {revision} "), at
            is_copy = "=../../" in text
            assert os.path.islink(at) == (origin != language and not is_copy), at
            copies += is_copy
    assert copies > 0


def served():
    """What each address in the site gives."""
    contents = {}
    for folder, _, names in os.walk("site/live"):
        for name in names:
            with open(f"{folder}/{name}") as file:
                contents[f"{folder}/{name}"] = file.read()
    return contents


def check_linked(options):
    plain = subprocess.check_output(COMMAND + options, text=True)
    without = served()
    copies = [at for at in without if not os.path.islink(at)]
    report = subprocess.check_output(COMMAND + options + ["--link-identical"], text=True)
    assert served() == without
    assert re.sub("  identical to en, so linked: .*\n", "", report) == plain

    repointed_to = {
        f"site/live/{path}" for text in without.values()
        for path in re.findall(r"=\.\./\.\./(.*?)>", text)
    }
    assert not any(os.path.islink(at) for at in repointed_to)
    linked = [at for at in copies if os.path.islink(at)]
    assert linked and linked == [
        at for at in copies
        if without[at] == without[re.sub("live/[a-z]+/", "live/en/", at)]
        and "/live/en/" not in at and at not in repointed_to
    ]
    assert sum(map(int, re.findall("so linked: (.*)", report))) == len(linked)
    for at in filter(os.path.islink, without):
        assert not os.path.islink(f"{os.path.dirname(at)}/{os.readlink(at)}"), at


def start(stderr=None):
    return subprocess.Popen(COMMAND, stdout=subprocess.DEVNULL, stderr=stderr, text=True)


def wait_for(path, run):
    while run.poll() is None and not os.path.exists(path):
        time.sleep(0.001)


write("portal/languages.json", json.dumps({"source": "en", "substitutes": SUBSTITUTES}))
first, _ = supply(1)
assert start().wait() == 0
check(first, 1)

second, ready = supply(2)
run = start(stderr=subprocess.PIPE)
wait_for("site/draft", run)
with open("portal/revisions/en.csv", "a") as revisions:
    revisions.write("\n")
assert "portal/revisions/en.csv" in run.communicate()[1] and run.returncode == 3
check(first, 1)

run = start()
wait_for("site/draft/hi", run)
run.kill()
run.wait()
with open("site/live/en/img/0.png") as marker:
    was_swapped = marker.read() == "en 2 "
check(second, 2) if was_swapped else check(first, 1)

assert [run.wait() for run in [start(), start()]] == [0, 0]
check(second, 2)
assert sorted(os.listdir("site")) == [".fill-translations", "live"]

subprocess.run(COMMAND + ["--repoint"], stdout=subprocess.DEVNULL, check=True)
check_repointed(ready, 2)
assert start().wait() == 0
check(second, 2)

for language in LANGUAGES:
    for name in sorted(os.listdir(f"portal/content/{language}/img")):
        if random.random() < 0.8:
            write(f"portal/content/{language}/img/{name}", "photograph")
check_linked([])
check_linked(["--repoint"])
