#!/usr/bin/env python3
"""Runs the built server on real sockets, with the largest catalog, reports, records and queries.

PROGRAM is the server and PORT is a free port. Set PROJECTS to time a larger population.
"""
import collections
import concurrent.futures
import json
import os
import pathlib
import random
import socket
import subprocess
import time

PORT = int(os.environ["PORT"])
PROJECTS = int(os.environ.get("PROJECTS", 10_000))
CLIENTS = 64
SECRET = os.urandom(16).hex()
FEATURES = [f"feature-{i:03}".ljust(64, "x") for i in range(256)]
CONFIGURATIONS = [f"target-{i:02}".ljust(64, "x") for i in range(16)]
TOP = 2**32 - 1  # the largest number in a version


class Client:
    def __init__(self):
        self.stream = socket.create_connection(("127.0.0.1", PORT), timeout=120).makefile("rw")

    def send(self, request):
        """Returns each line of the reply as a dict of its fields."""
        self.stream.write(request + "\n")
        self.stream.flush()
        status, _, rest = self.stream.readline().partition(" ")
        assert status.strip() == "OK", (request[:80], status, rest)
        first = fields(rest)
        if "rows" not in first:
            return [first]
        return [fields(self.stream.readline()) for _ in range(int(first["rows"]))]

    def ask(self, query):
        began = time.monotonic()
        rows = self.send(query)
        print(f"{query[:16]:16} {time.monotonic() - began:.2f} s")
        return rows


def fields(line):
    return dict(word.split("=") for word in line.split())


def start(quota=1_000_000_000):
    server = subprocess.Popen(
        [os.environ["PROGRAM"], "--listen", f"127.0.0.1:{PORT}", "--features", "features.json",
         "--hourly-quota", str(quota)],
        env={**os.environ, "MAINTAINERS": f"ann:{SECRET}"},
        stdout=subprocess.PIPE,
        umask=0,  # so that the server has to make its files private by itself
    )
    assert server.stdout.readline().startswith(b"listening"), "the server didn't start"
    return server


def long_name(library):
    return f"lib{library}".ljust(128, "x")


def text(version):
    return ".".join(map(str, version)) if version else ""


def population():
    """Returns each project's uses, as (feature, library or None, version or None).

    A few features and libraries are popular.
    """
    rng = random.Random(1)

    def skewed(count):
        return int(count * rng.random() ** 3)

    def use():
        if rng.random() >= 0.8:
            return FEATURES[skewed(256)], None, None
        version = (rng.choice([1, 2]), rng.randrange(200), 0) if rng.random() < 0.9 else None
        return FEATURES[skewed(256)], f"lib{skewed(5_000)}", version

    largest = {(FEATURES[i % 256], long_name(i), (TOP, TOP, TOP - i % 2)) for i in range(2_000)}
    return [largest] * 10 + [{use() for _ in range(skewed(20))} for _ in range(PROJECTS - 10)]


def report(client, number, uses, configuration=""):
    extent = "partial" if number % 2 else "complete"
    lines = [f"BUILD {number:032x} 2.0.0 {extent} manual {configuration}"]
    for feature, library, version in uses:
        lines.append(f"USE {feature} IN {library} {text(version)}" if library else f"USE {feature}")
    assert client.send("\n".join(lines + ["END"])) == [{"uses": str(len(uses))}]


def report_share(projects, share):
    client = Client()
    for number in range(share, len(projects), CLIENTS):
        report(client, number, projects[number])
        if len(projects[number]) == 2_000:
            for configuration in CONFIGURATIONS:
                report(client, number, projects[number], configuration)


def report_all(projects):
    began = time.monotonic()
    with concurrent.futures.ThreadPoolExecutor(CLIENTS) as pool:
        list(pool.map(lambda share: report_share(projects, share), range(CLIENTS)))
    print(f"{len(projects)} reports in {time.monotonic() - began:.2f} s")


def record_releases():
    """Fills the records, nearly all with the longest names. Returns {(library, feature): version}."""
    releases = [(long_name(i), (TOP, TOP, TOP), FEATURES) for i in range(36)]
    releases += [(f"lib{i}", (1, 100, 0), FEATURES) for i in range(3)]
    releases += [(long_name(i), (TOP, TOP, TOP), [FEATURES[i]]) for i in range(36, 52)]

    maintainer = Client()
    maintainer.send(f"LOGIN {SECRET}")
    records = {}
    for library, version, features in releases:
        records.update({(library, feature): version for feature in features})
        reply = maintainer.send(f"FIXED {library} {text(version)} {' '.join(features)}")
        assert reply == [{"records": str(len(records))}]

    assert len(records) == 10_000
    print(f"FIXED json 1.0.0 {FEATURES[0]}", file=maintainer.stream, flush=True)
    assert maintainer.stream.readline() == "ERR too_many_records\n"
    return records


def is_covered(use, records):
    """Returns None if no record is about the use's series."""
    feature, library, version = use
    free_from = records.get((library, feature))
    return version < free_from if version and free_from and version[0] == free_from[0] else None


def broken(projects, features, fixed=frozenset()):
    removed = set(features)
    return sum(any(f in removed and library not in fixed for f, library, _ in uses) for uses in projects)


def check_queries(projects, records):
    maintainer = Client()
    maintainer.send(f"LOGIN {SECRET}")
    assert maintainer.ask("SUMMARY")[0]["active"] == str(len(projects))
    assert maintainer.ask("UNLISTED") == []

    check_releases(maintainer, projects, records)
    check_forecasts(maintainer.ask, projects)
    upgraded = [{use for use in uses if not is_covered(use, records)} for uses in projects]
    check_forecasts(lambda query: maintainer.ask(f"UPGRADED {query}"), upgraded)


def check_releases(maintainer, projects, records):
    counts, users = collections.Counter(), collections.Counter()
    for uses in projects:
        counts.update({(use[1], use[0], is_covered(use, records)) for use in uses})
        users.update({version or () for _, library, version in uses if library == "lib0"})

    assert maintainer.ask("RELEASES") == [
        {"library": library, "from": text(version), "feature": feature,
         "behind": str(counts[library, feature, True]),
         "contradicted": str(counts[library, feature, False])}
        for (library, feature), version in sorted(records.items())
    ]

    ranked = sorted(users, key=lambda version: (users[version], version), reverse=True)
    assert maintainer.ask("VERSIONS lib0 " + " ".join(FEATURES)) == [
        {"version": text(version) or "unknown", "projects": str(users[version])}
        for version in ranked[:100]
    ]


def check_forecasts(ask, projects):
    all_broken = broken(projects, FEATURES)
    assert ask("BREAKS " + " ".join(FEATURES))[0]["broken"] == str(all_broken)
    assert ask("FEATURES")[7]["broken"] == str(broken(projects, [FEATURES[7]]))

    steps = ask("ORDER")
    order = [feature for step in steps for feature in step["remove"].split(",")]
    assert sorted(order) == FEATURES and steps[-1]["broken"] == str(all_broken)

    [best] = ask("BEST 100")
    chosen = set(best["remove"].split(","))
    assert len(chosen) == 100 and best["search"] == "approximate"
    assert int(best["broken"]) == broken(projects, chosen) <= broken(projects, order[:100])
    assert ask("BEST 10 " + " ".join(FEATURES[:20]))[0]["search"] == "exact"

    fixes = ask("FIXES")
    fixed = {library for fix in fixes for library in fix["fix"].split(",")}
    assert len(fixes) == 100
    for count, among in [("frees", projects[::2]), ("may_free", projects[1::2])]:
        freed = broken(among, FEATURES) - broken(among, FEATURES, fixed)
        assert sum(int(fix[count]) for fix in fixes) == freed


def check_skipped_lines(projects):
    """Gives a largest project all the skipped features that it can keep, and then drops its uses."""
    client = Client()
    client.send(f"LOGIN {SECRET}")
    unlisted = [f"unlisted-{i}".ljust(64, "x") for i in range(1_000)]
    odd = [f"USE {feature} IN {'é' * 90} rc1" for feature in unlisted + FEATURES]
    uses = [f"USE {feature} IN {library} {text(version)}" for feature, library, version in projects[0]]

    began = time.monotonic()
    for configuration in CONFIGURATIONS + [""]:
        header = f"BUILD {0:032x} 2.0.0 complete manual {configuration}"
        reply = client.send("\n".join([header, *odd * 4, *uses, "END"]))
        assert reply == [{"uses": "2000", "skipped": str(4 * len(odd))}]
    print(f"17 reports with skipped lines in {time.monotonic() - began:.2f} s")

    for configuration in CONFIGURATIONS + [""]:
        header = f"BUILD {0:032x} 2.0.0 complete manual {configuration}"
        reply = client.send("\n".join([header, *odd, "END"]))
    assert reply == [{"uses": "0", "skipped": str(len(odd))}]
    assert client.ask("FEATURES")[7]["broken"] == str(broken(projects, [FEATURES[7]]))


def check_flood_of_skipped_lines(largest):
    """Spends the smallest quota on the largest report, after which no skipped line may be saved."""
    header = f"BUILD {PROJECTS:032x} 2.0.0 partial automated"
    uses = [f"USE {feature} IN {library} {text(version)}" for feature, library, version in largest]
    odd = [f"USE {feature} IN Google Test 1.0.0" for feature in FEATURES]
    assert Client().send("\n".join([header, *uses, *odd, "END"])) == [{"uses": "2000", "skipped": "256"}]

    began = time.monotonic()
    for configuration in CONFIGURATIONS:
        for line in odd:
            with Client().stream as stream:
                print(f"{header} {configuration}\n{line}\nEND", file=stream, flush=True)
                assert stream.readline() == "ERR over_quota\n"
    print(f"a flood of skipped lines was refused in {time.monotonic() - began:.2f} s")


def check_data_is_private():
    folder = pathlib.Path("data")
    paths = [folder, *folder.rglob("*")]
    assert any(path.is_file() for path in paths), "nothing was saved"
    for path in paths:
        assert path.stat().st_mode & 0o077 == 0, f"other users have access to {path}"


def main():
    with open("features.json", "w") as catalog:
        json.dump({feature: "1.0.0" for feature in FEATURES}, catalog)

    projects = population()
    server = start()
    try:
        report_all(projects)
        records = record_releases()
        server.kill()
        server.wait()
        server = start()
        check_queries(projects, records)

        # Every project builds again while the queries run, which mustn't change their answers.
        with concurrent.futures.ThreadPoolExecutor(1) as pool:
            repeats = pool.submit(report_all, projects)
            check_queries(projects, records)
            repeats.result()

        maintainer = Client()
        maintainer.send(f"LOGIN {SECRET}")
        withdrawal = f"UNFIXED {long_name(0)} {TOP}.0.0 {' '.join(FEATURES)}"
        assert maintainer.ask(withdrawal) == [{"records": str(10_000 - 256)}]

        check_skipped_lines(projects)

        server.kill()
        server.wait()
        server = start(quota=2_001)
        check_flood_of_skipped_lines(projects[0])

        server.terminate()
        assert server.wait(30) == 0, "the server didn't stop cleanly"
        check_data_is_private()
    finally:
        server.kill()


main()
