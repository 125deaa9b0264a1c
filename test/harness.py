"""Runs the built watcher, $PROGRAM, on the stack in the current folder."""
import itertools
import json
import os
import queue
import subprocess
import threading

PATIENCE_SECONDS = 60
fences = itertools.count()


def save(path, contents):
    os.makedirs(os.path.dirname(path) or ".", exist_ok=True)
    with open(path, "w") as file:
        file.write(contents)


class Watcher:
    """A running watcher. Its stack needs a highest layer called fence, which tests leave alone."""

    def __init__(self, *options, stack="stack"):
        os.makedirs("fence", exist_ok=True)
        # No rescan comes in time to cover for a change that the watches missed.
        command = [os.environ["PROGRAM"], "watch", stack, "--json", "--rescan", "1h", *options]
        self.process = subprocess.Popen(command, stdout=subprocess.PIPE)
        self.lines = queue.Queue()
        threading.Thread(target=self._read, daemon=True).start()
        self.ready = self.next()

    def __enter__(self):
        return self

    def __exit__(self, *_):
        self.process.kill()
        self.process.wait()

    def _read(self):
        for line in self.process.stdout:
            self.lines.put(json.loads(line))

    def next(self):
        return self.lines.get(timeout=PATIENCE_SECONDS)

    def news(self):
        """Returns all that's reported up to a change made now, without the reload lines."""
        save("fence/fence", str(next(fences)))
        events, is_last_batch = [], False
        while True:
            event = self.next()
            if event.get("path") == "fence":
                is_last_batch = True
            elif event["event"] != "reload":
                events.append(event)
            elif is_last_batch:
                return events

    def expect(self, *expected):
        found = [f"{event['event']} {event.get('path', '')}".strip() for event in self.news()]
        assert found == list(expected), f"expected {expected[:9]}, but got {found[:9]}"

    def watch_count(self):
        folder = f"/proc/{self.process.pid}/fdinfo"
        return sum(open(f"{folder}/{fd}").read().count("inotify wd") for fd in os.listdir(folder))
