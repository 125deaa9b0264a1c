#!/usr/bin/env python3
"""Several people change the layers at once. The reports have to add up to what's on the disk."""
import itertools
import os
import random
import shutil
import time
from concurrent.futures import ThreadPoolExecutor

from harness import Watcher, save

LAYERS = ["base", "season", "region", "patch"]
NAMES = ["a", "b", "c"]
MARKERS = [".wh.a", ".wh.b", ".wh..wh..opq"]
serials = itertools.count()


def somewhere(rng):
    folders = rng.choices(NAMES, k=rng.randrange(3))
    return os.path.join(rng.choice(LAYERS), *folders, rng.choice(NAMES * 4 + MARKERS))


def edit(rng):
    spare, layer = f"spare/{next(serials)}", rng.choice(LAYERS)
    action = rng.randrange(16)
    if action < 8:
        save(somewhere(rng), rng.choice(["red", "tan", "blue"]))
    elif action < 11:
        os.rename(somewhere(rng), somewhere(rng))
    elif action == 11:
        os.remove(somewhere(rng))
    elif action == 12:
        shutil.rmtree(somewhere(rng))
    elif action == 13:
        os.rename(layer, spare)
        os.rename(rng.choice(LAYERS), layer)
    elif action == 14:
        os.rename(layer, spare)
        shutil.copytree(spare, layer)
    else:
        save(spare, "\n".join(rng.sample(LAYERS, rng.randint(2, 4)) + ["fence"]))
        os.rename(spare, "stack")


def work(seed):
    rng = random.Random(seed)
    for _ in range(rng.randrange(12)):
        time.sleep(rng.random() / 40)
        try:
            edit(rng)
        except OSError:
            pass  # The path is missing or taken, perhaps by someone else's edit.


def lay_over(game, layer, folder):
    """Copies a layer's folder over a tree of dictionaries, whose files are (layer, contents)."""
    names = os.listdir(folder)
    for name in list(game):
        if ".wh..wh..opq" in names or f".wh.{name}" in names:
            del game[name]
    for name in names:
        path = f"{folder}/{name}"
        if name.startswith(".wh."):
            continue
        if os.path.isdir(path):
            if not isinstance(game.get(name), dict):
                game[name] = {}
            lay_over(game[name], layer, path)
        else:
            game[name] = (layer, open(path).read())


def flatten(tree, prefix=""):
    for name, entry in tree.items():
        if isinstance(entry, dict):
            yield from flatten(entry, f"{prefix}{name}/")
        else:
            yield prefix + name, entry


def visible_files():
    game = {}
    for layer in open("stack").read().split():
        if layer in LAYERS and os.path.isdir(layer):
            lay_over(game, layer, layer)
    return dict(flatten(game))


for folder in LAYERS + ["spare"]:
    os.mkdir(folder)
save("stack", "\n".join(LAYERS + ["fence"]))

# With so short a time, many reports come in the middle of the edits.
with Watcher("--settle", "10ms") as watcher, ThreadPoolExecutor(3) as people:
    winners, before = {}, {}
    for round_number in range(int(os.environ.get("ROUNDS", 60))):
        list(people.map(work, range(round_number * 3, round_number * 3 + 3)))
        reloaded = set()
        for event in watcher.news():
            if event["event"] in ("order", "warning"):
                continue
            assert winners.pop(event["path"], None) == event.get("was"), (round_number, event)
            if event["event"] != "removed":
                winners[event["path"]] = event["layer"]
            if event["event"] != "same":
                reloaded.add(event["path"])

        now = visible_files()
        assert winners == {path: layer for path, (layer, _) in now.items()}, round_number
        for path in now.keys() & before.keys():
            assert now[path][1] == before[path][1] or path in reloaded, (round_number, path)
        before = now
