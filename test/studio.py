#!/usr/bin/env python3
"""Several people change the layers at once. The reports have to add up to what's on the disk."""
import itertools
import os
import random
import shutil
import time
from concurrent.futures import ThreadPoolExecutor
from pathlib import Path

from harness import Watcher, save, save_stack

LAYERS = ["base", "season", "region", "patch"]
NAMES = ["a", "b", "c"]
MARKERS = [".wh.a", ".wh.b", ".wh..wh..opq"]
serials = itertools.count()


def somewhere(rng):
    folders = rng.choices(NAMES, k=rng.randrange(3))
    return os.path.join(rng.choice(LAYERS), *folders, rng.choice(NAMES * 4 + MARKERS))


def edit(rng):
    spare, layer = f"spare/{next(serials)}", rng.choice(LAYERS)
    action = rng.randrange(16)
    if action < 8:
        save(somewhere(rng), rng.choice(["red", "tan", "blue"]))
    elif action < 11:
        os.rename(somewhere(rng), somewhere(rng))
    elif action == 11:
        os.remove(somewhere(rng))
    elif action == 12:
        shutil.rmtree(somewhere(rng))
    elif action == 13:
        os.rename(layer, spare)
        os.rename(rng.choice(LAYERS), layer)
    elif action == 14:
        os.rename(layer, spare)
        shutil.copytree(spare, layer)
    else:
        save_stack(rng.sample(LAYERS, rng.randint(2, 4)))


def work(seed):
    rng = random.Random(seed)
    for _ in range(rng.randrange(12)):
        time.sleep(rng.random() / 40)
        try:
            edit(rng)
        except OSError:
            pass  # The path is missing or taken, perhaps by someone else's edit.


def lay_over(game, layer, folder):
    """Copies a layer's folder over a tree of dictionaries, whose files are (layer, contents)."""
    names = os.listdir(folder)
    for name in list(game):
        if ".wh..wh..opq" in names or f".wh.{name}" in names:
            del game[name]
    for name in names:
        path = f"{folder}/{name}"
        if name.startswith(".wh."):
            continue
        if os.path.isdir(path):
            if not isinstance(game.get(name), dict):
                game[name] = {}
            lay_over(game[name], layer, path)
        else:
            game[name] = (layer, open(path).read())


def flatten(tree, prefix=""):
    for name, entry in tree.items():
        if isinstance(entry, dict):
            yield from flatten(entry, f"{prefix}{name}/")
        else:
            yield prefix + name, entry


def order():
    return [layer for layer in open("stack").read().split() if layer in LAYERS]


def visible_files():
    game = {}
    for layer in filter(os.path.isdir, order()):
        lay_over(game, layer, layer)
    return dict(flatten(game))


def all_files():
    """Returns the contents of each file, hidden or not, under its layer and path."""
    return {
        (layer, str(file.relative_to(layer))): file.read_text()
        for layer in order()
        for file in Path(layer).rglob("*")
        if file.is_file() and ".wh." not in str(file)
    }


def check_cover(warning):
    """What a warning names has to be in a higher layer, and to be enough to hide the file."""
    cover, path = warning["hidden_by"], Path(warning["path"])
    assert order().index(cover["layer"]) > order().index(warning["layer"]), warning
    way = [path, *list(path.parents)[:-1]]
    markers = [step.with_name(name) for step in way for name in (f".wh.{step.name}", MARKERS[-1])]
    places, is_there = {
        "file": (way, os.path.isfile),
        "folder": ([path], os.path.isdir),
        "marker": (markers, os.path.exists),
    }[cover["kind"]]
    assert Path(cover["path"]) in places and is_there(f"{cover['layer']}/{cover['path']}"), warning


def repaint_everything(watcher, people):
    """Gives each file new bytes. Nothing moves, so each gets exactly one change or one warning."""
    files, game = sorted(all_files()), visible_files()
    list(people.map(lambda file: save("/".join(file), f"paint {next(serials)}"), files))
    events = watcher.news()
    assert sorted((event["layer"], event["path"]) for event in events) == files, events
    for event in events:
        if event["path"] in game and game[event["path"]][0] == event["layer"]:
            assert event["event"] == "changed", event
        else:
            assert event["event"] == "warning", event
            check_cover(event)


for folder in LAYERS + ["spare"]:
    os.mkdir(folder)
save_stack(LAYERS)
for file in ["base/a", "base/b", "base/c", "patch/a", "patch/.wh.b", "patch/c/a"]:
    save(file, "red")

# With so short a time, many reports come in the middle of the edits.
with Watcher("--settle", "10ms") as watcher, ThreadPoolExecutor(3) as people:
    winners = {path: layer for path, (layer, _) in visible_files().items()}
    for round_number in range(int(os.environ.get("ROUNDS", 60))):
        if round_number % 5 == 0:
            repaint_everything(watcher, people)

        before, files_before, stayed = visible_files(), all_files(), set(order())
        list(people.map(work, range(round_number * 3, round_number * 3 + 3)))
        reloaded, mentioned = set(), set()
        for event in watcher.news():
            if event["event"] == "order":
                stayed &= set(event["layers"])
                continue
            mentioned.add((event.get("layer"), event["path"]))
            if event["event"] == "warning":
                continue
            assert winners.pop(event["path"], None) == event.get("was"), (round_number, event)
            if event["event"] != "removed":
                winners[event["path"]] = event["layer"]
            if event["event"] != "same":
                reloaded.add(event["path"])

        now = visible_files()
        assert winners == {path: layer for path, (layer, _) in now.items()}, round_number
        for path in now.keys() & before.keys():
            assert now[path][1] == before[path][1] or path in reloaded, (round_number, path)
        # No new bytes go unmentioned, whether the game sees them or not.
        for file, _ in all_files().items() - files_before.items():
            assert file in mentioned or file[0] not in stayed, (round_number, file)
