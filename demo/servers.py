#!/usr/bin/env python3
"""Runs a command with a feature server and a block server beside it, on the loopback address.

    python3 demo/servers.py FEATURES.bed BLOCKS.tsv COMMAND...

The command gets their addresses in FEATURES_URL and BLOCKS_URL, and they stop when it ends.
"""
import contextlib
import functools
import http.server
import json
import os
import subprocess
import sys
import threading
import urllib.parse

PAGE_SIZE = 5000


def rows(path):
    with open(path) as lines:
        return [line.rstrip("\n").split("\t") for line in lines if line.strip() and line[0] != "#"]


def feature_finder(path):
    tracks = {}
    for sequence, start, end, name, _, strand, edition, track in rows(path):
        feature = dict(id=name, sequence=sequence, start=int(start), end=int(end), strand=strand)
        tracks.setdefault((edition, track), []).append(feature)

    def find(query):
        sequence, start, end = query["sequence"], int(query["start"]), int(query["end"])
        return [f for f in tracks[query["edition"], query["track"]]
                if f["sequence"] == sequence and f["start"] < end and start < f["end"]]

    return find


def block_finder(path):
    def place(sequence, start, end):
        return dict(sequence=sequence, start=int(start), end=int(end))

    pairs = {}
    for row in rows(path):
        ends = [(row[0], place(*row[1:4])), (row[4], place(*row[5:8]))]
        for (old, source), (new, target) in (ends, reversed(ends)):
            block = {"from": source, "to": target, "strand": row[8], "score": int(row[9])}
            pairs.setdefault((old, new), []).append(block)

    def find(query):
        side, start, end = query["side"], int(query["start"]), int(query["end"])
        return [b for b in pairs[query["from"], query["to"]]
                if b[side]["sequence"] == query["sequence"]
                and b[side]["start"] <= end and start <= b[side]["end"]]

    return find


@contextlib.contextmanager
def serve(route, find, on_page):
    find_once = functools.lru_cache(16)(lambda pairs: find(dict(pairs)))

    class Handler(http.server.BaseHTTPRequestHandler):
        def do_GET(self):
            url = urllib.parse.urlsplit(self.path)
            query = dict(urllib.parse.parse_qsl(url.query))
            skipped = int(query.pop("page", 0))
            if url.path != route:
                return self.send_error(404)
            try:
                items = find_once(tuple(query.items()))
            except KeyError:
                return self.send_error(404)

            end = skipped + PAGE_SIZE
            page = {"items": items[skipped:end], "next": str(end) if end < len(items) else None}
            on_page(page["items"])
            body = json.dumps(page).encode()
            self.send_response(200)
            self.send_header("Content-Type", "application/json")
            self.send_header("Content-Length", str(len(body)))
            self.end_headers()
            self.wfile.write(body)

        def log_message(self, *_):
            pass

    with http.server.ThreadingHTTPServer(("127.0.0.1", 0), Handler) as server:
        threading.Thread(target=lambda: server.serve_forever(poll_interval=0.01), daemon=True).start()
        try:
            yield f"http://127.0.0.1:{server.server_port}"
        finally:
            server.shutdown()


@contextlib.contextmanager
def serving(features, blocks, on_page=lambda items: None):
    """Runs both servers, and gives the settings that lead to them. `on_page` gets each page's items."""
    with serve("/features", feature_finder(features), on_page) as features_url:
        with serve("/blocks", block_finder(blocks), on_page) as blocks_url:
            yield {"FEATURES_URL": features_url, "BLOCKS_URL": blocks_url}


if __name__ == "__main__":
    if len(sys.argv) < 4:
        sys.exit(__doc__)
    features, blocks, *command = sys.argv[1:]
    with serving(features, blocks) as addresses:
        sys.exit(subprocess.run(command, env={**os.environ, **addresses}).returncode)
