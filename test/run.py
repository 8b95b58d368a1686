#!/usr/bin/env python3
"""Runs the built server on real sockets, with the largest catalog, reports and queries.

PROGRAM is the server and PORT is a free port. Set PROJECTS to time a larger population.
"""
import concurrent.futures
import json
import os
import pathlib
import random
import socket
import subprocess
import time

PORT = int(os.environ["PORT"])
PROJECTS = int(os.environ.get("PROJECTS", 10_000))
CLIENTS = 64
SECRET = os.urandom(16).hex()
FEATURES = [f"feature-{i:03}".ljust(64, "x") for i in range(256)]
CONFIGURATIONS = [f"target-{i:02}".ljust(64, "x") for i in range(16)]


class Client:
    def __init__(self):
        self.stream = socket.create_connection(("127.0.0.1", PORT), timeout=120).makefile("rw")

    def send(self, request):
        """Returns each line of the reply as a dict of its fields."""
        self.stream.write(request + "\n")
        self.stream.flush()
        status, _, rest = self.stream.readline().partition(" ")
        assert status.strip() == "OK", (request[:80], status, rest)
        first = fields(rest)
        if "rows" not in first:
            return [first]
        return [fields(self.stream.readline()) for _ in range(int(first["rows"]))]

    def ask(self, query):
        began = time.monotonic()
        rows = self.send(query)
        print(f"{query[:12]:12} {time.monotonic() - began:.2f} s")
        return rows


def fields(line):
    return dict(word.split("=") for word in line.split())


def start():
    server = subprocess.Popen(
        [os.environ["PROGRAM"], "--listen", f"127.0.0.1:{PORT}", "--features", "features.json",
         "--hourly-quota", "1000000000"],
        env={**os.environ, "MAINTAINERS": f"ann:{SECRET}"},
        stdout=subprocess.PIPE,
        umask=0,  # so that the server has to make its files private by itself
    )
    assert server.stdout.readline().startswith(b"listening"), "the server didn't start"
    return server


def population():
    """Returns each project's uses, as (feature, library or None). A few of each are popular."""
    rng = random.Random(1)

    def skewed(count):
        return int(count * rng.random() ** 3)

    def use():
        return FEATURES[skewed(256)], f"lib{skewed(5_000)}" if rng.random() < 0.8 else None

    largest = {(FEATURES[i % 256], f"lib{i}".ljust(128, "x")) for i in range(2_000)}
    return [largest] * 10 + [{use() for _ in range(skewed(20))} for _ in range(PROJECTS - 10)]


def report(client, number, uses, configuration=""):
    extent = "partial" if number % 2 else "complete"
    lines = [f"BUILD {number:032x} 2.0.0 {extent} manual {configuration}"]
    for feature, library in uses:
        lines.append(f"USE {feature} IN {library}" if library else f"USE {feature}")
    assert client.send("\n".join(lines + ["END"])) == [{"uses": str(len(uses))}]


def report_share(projects, share):
    client = Client()
    for number in range(share, len(projects), CLIENTS):
        report(client, number, projects[number])
        if len(projects[number]) == 2_000:
            for configuration in CONFIGURATIONS:
                report(client, number, projects[number], configuration)


def report_all(projects):
    began = time.monotonic()
    with concurrent.futures.ThreadPoolExecutor(CLIENTS) as pool:
        list(pool.map(lambda share: report_share(projects, share), range(CLIENTS)))
    print(f"{len(projects)} reports in {time.monotonic() - began:.2f} s")


def broken(projects, features, fixed=frozenset()):
    removed = set(features)
    return sum(any(f in removed and library not in fixed for f, library in uses) for uses in projects)


def check_queries(projects):
    maintainer = Client()
    maintainer.send(f"LOGIN {SECRET}")
    assert maintainer.ask("SUMMARY")[0]["active"] == str(len(projects))
    assert maintainer.ask("UNLISTED") == []

    all_broken = broken(projects, FEATURES)
    assert maintainer.ask("BREAKS " + " ".join(FEATURES))[0]["broken"] == str(all_broken)
    assert maintainer.ask("FEATURES")[7]["broken"] == str(broken(projects, [FEATURES[7]]))

    steps = maintainer.ask("ORDER")
    order = [feature for step in steps for feature in step["remove"].split(",")]
    assert sorted(order) == FEATURES and steps[-1]["broken"] == str(all_broken)

    [best] = maintainer.ask("BEST 100")
    chosen = set(best["remove"].split(","))
    assert len(chosen) == 100 and best["search"] == "approximate"
    assert int(best["broken"]) == broken(projects, chosen) <= broken(projects, order[:100])
    assert maintainer.ask("BEST 10 " + " ".join(FEATURES[:20]))[0]["search"] == "exact"

    fixes = maintainer.ask("FIXES")
    fixed = {library for fix in fixes for library in fix["fix"].split(",")}
    assert len(fixes) == 100
    for count, among in [("frees", projects[::2]), ("may_free", projects[1::2])]:
        freed = broken(among, FEATURES) - broken(among, FEATURES, fixed)
        assert sum(int(fix[count]) for fix in fixes) == freed


def check_data_is_private():
    folder = pathlib.Path("data")
    paths = [folder, *folder.rglob("*")]
    assert any(path.is_file() for path in paths), "nothing was saved"
    for path in paths:
        assert path.stat().st_mode & 0o077 == 0, f"other users have access to {path}"


def main():
    with open("features.json", "w") as catalog:
        json.dump({feature: "1.0.0" for feature in FEATURES}, catalog)

    projects = population()
    server = start()
    try:
        report_all(projects)
        server.kill()
        server.wait()
        server = start()
        check_queries(projects)

        # Every project builds again while the queries run, which mustn't change their answers.
        with concurrent.futures.ThreadPoolExecutor(1) as pool:
            repeats = pool.submit(report_all, projects)
            check_queries(projects)
            repeats.result()

        server.terminate()
        assert server.wait(30) == 0, "the server didn't stop cleanly"
        check_data_is_private()
    finally:
        server.kill()


main()
