#!/usr/bin/env python3
"""fleet.py [CUSTOMERS]

Runs $PROGRAM on an invented company with four plans and a few forgotten fixes. It then rebuilds
every customer from the saved JSON as README.md describes it, using none of the program's code.
Last, it tries --expect, edits a profile and generates the files.
"""
import configparser
import json
import os
import random
import subprocess
import sys
from pathlib import Path

PLANS = 4

# Each is a customer's number, a section, a key, its new value or None, and the report's words.
FIXES = [
    (5, "php", "display_errors", "On", '[php] display_errors is "On"'),
    (18, "php", "disable_functions", "", "[php] disable_functions is empty"),
    (27, "php", "disable_functions", None, "[php] disable_functions is absent"),
    (40, "web", "root", "/srv/kunde00036/www", '[web] root is "/srv/kunde00036/www"'),
    (41, "web", "Maintenance", "bis Montag", '[web] Maintenance is "bis Montag"'),
    (50, "vhost kunde00050.de", "ssl", "off", '[vhost {account}.de] ssl is "off"'),
]

# Each is a key, and a way to write a password under it.
PASSWORDS = [
    ("Passwort", "{}"),
    ("Passwort", '"{}"'),
    ("Passwort", "{} ; neu"),
    ("user", "u\nPasswort={}"),
    ("dsn", "host=db;pwd={}"),
]


def account_of(number):
    return f"kunde{number:05}"


def invent(number, rng):
    account, plan = account_of(number), number % PLANS
    password = f"VERTRAULICH{rng.getrandbits(64):x}"
    password_key, spelling = PASSWORDS[number % len(PASSWORDS)]
    settings = {
        "DEFAULT": {"ort": "Nürnberg", "kundennummer": str(70000 + number)},
        "web": {"root": f"/srv/{account}/www", "log": "%h %{Referer}i", "alias": f"\n{account}.de\nwww.{account}.de"},
        "php": {"display_errors": "Off", "disable_functions": "exec", "prepend": ""},
        "limits": {f"limit_{i}": str(i * (plan + 1 if i < 20 else 1)) for i in range(80)},
        "db": {password_key: spelling.format(password), "url": f"mysql://{account}:{password}@db"},
        "support": {"pin": "VERTRAULICH für alle"},
        f"plan {plan}": {},
        f"vhost {account}.de": {"ssl": "on", f"info@{account}.de": account, "env{HOME}": "/srv"},
    }
    for customer, section, key, value, _ in FIXES:
        if customer == number and value is None:
            del settings[section][key]
        elif customer == number:
            settings[section][key] = value
    return settings


def ini_text(settings):
    lines = ["; Kopiert vom letzten Kunden"]
    for name, section in settings.items():
        lines.append(f"[{name}]")
        lines += [key + "=" + value.replace("\n", "\n  ") for key, value in section.items()]
    return "\n".join(lines)


def as_an_application_reads(path, encoding):
    parser = configparser.RawConfigParser()
    parser.read_string(path.read_text(encoding))
    return {name: dict(section) for name, section in parser.items()}


def merge_patch(target, patch):
    """RFC 7396."""
    if not isinstance(patch, dict):
        return patch
    merged = dict(target or {})
    for name, value in patch.items():
        if value is None:
            del merged[name]
        else:
            merged[name] = merge_patch(merged.get(name), value)
    return merged


def check_customer(account, settings, encoding):
    record = json.loads(Path(f"out/customers/{account}.json").read_bytes())
    profile = json.loads(Path(f"out/profiles/{record['profile']}.json").read_bytes())
    filled = {
        name.format(account=account): {
            key.format(account=account): template.format(account=account) for key, template in section.items()
        }
        for name, section in profile.items()
    }
    assert merge_patch(filled, record["exceptions"]) == settings, account

    # That's the customer number, three secrets, and any fix.
    fixes = sum(account_of(fix[0]) == account for fix in FIXES)
    assert sum(map(len, record["exceptions"].values())) == 4 + fixes, account

    original = as_an_application_reads(Path(f"in/{account}.ini"), encoding)
    assert as_an_application_reads(Path(f"out/regenerated/{account}.ini"), encoding) == original, account


def check_report():
    lines = Path("out/report.txt").read_text("utf-8").splitlines()
    found = [
        (previous.split()[0], line.strip().split(" (")[0])
        for previous, line in zip(lines, lines[1:])
        if line.startswith("    [")
    ]
    assert sorted(found) == [(account_of(fix[0]), fix[-1]) for fix in FIXES], found


def check_expecting(customers):
    expected = {
        "php:display_errors=Off": [([5], '[php] display_errors is "On", but should be "Off"')],
        "limits:limit_1=1": [
            (range(plan, len(customers), PLANS), f'[limits] limit_1 is "{plan + 1}", but should be "1"')
            for plan in range(1, PLANS)
        ],
        "db:Passwort=" + customers[0][1]["db"]["Passwort"]: [
            (range(1, len(customers)), "--expect number 3 isn't met, and involves a secret")
        ],
        "support:pin=VERTRAULICH für alle": [],
    }
    arguments = ["in", "expected", "--secret", "support:pin", *(f"--expect={option}" for option in expected)]
    run = subprocess.run([os.environ["PROGRAM"], *arguments], capture_output=True, text=True)
    assert (run.returncode, run.stderr) == (0, ""), run.stderr
    assert run.stdout.splitlines()[3] == f"Unexpected: {len(customers) - 1}", run.stdout

    part = "Unexpected settings\n" + "".join(
        f"  {', '.join(map(account_of, numbers))}\n    {line}\n"
        for entries in expected.values()
        for numbers, line in sorted(entries, key=lambda entry: len(entry[0]))
    )
    plain = Path("out/report.txt").read_text("utf-8")
    assert Path("expected/report.txt").read_text("utf-8") == plain.replace("\nSecret", f"\n{part}\nSecret")
    subprocess.run(["diff", "-r", "-x", "report.txt", "out", "expected"], check=True)


def generate(folder):
    arguments = ["--generate", "out", folder, "--current", "in", "--secret", "support:pin"]
    run = subprocess.run([os.environ["PROGRAM"], *arguments], capture_output=True, text=True)
    assert (run.returncode, run.stderr) == (0, ""), run.stderr
    return run.stdout.splitlines()


def edit_json(path, change):
    value = json.loads(path.read_bytes())
    change(value)
    path.write_text(json.dumps(value))


def check_generating(count):
    members = [account_of(number) for number in range(0, count, PLANS)]
    name = json.loads(Path(f"out/customers/{members[0]}.json").read_bytes())["profile"]
    edit_json(Path(f"out/profiles/{name}.json"), lambda profile: profile["limits"].update(limit_79="{account}"))
    edit_json(Path(f"out/customers/{account_of(1)}.json"), lambda record: record["exceptions"].pop("db"))
    assert generate("edited") == [
        f"Generated and reread: {count}",
        "  " + ", ".join(members),
        '    [limits] limit_79 was "79", and is now "{account}"',
        f"Secrets changed: {account_of(1)}",
        f"Unchanged: {count - len(members) - 1}",
    ]

    assert sorted(os.listdir("edited")) == sorted(os.listdir("in"))
    for account in map(account_of, [0, *range(2, count)]):
        expected = Path(f"out/regenerated/{account}.ini").read_bytes()
        if account in members:
            expected = expected.replace(b"limit_79 = 79", f"limit_79 = {account}".encode())
        assert Path(f"edited/{account}.ini").read_bytes() == expected, account


def main():
    rng = random.Random(1)
    count = int(sys.argv[1]) if sys.argv[1:] else 900
    customers = [(account_of(i), invent(i, rng), rng.choice(["utf-8", "latin-1"])) for i in range(count)]
    Path("in").mkdir()
    for account, settings, encoding in customers:
        Path(f"in/{account}.ini").write_text(ini_text(settings), encoding)

    run = subprocess.run([os.environ["PROGRAM"], "in", "out", "--secret", "support:pin"], capture_output=True)
    assert (run.returncode, run.stderr) == (0, b""), run.stderr

    for customer in customers:
        check_customer(*customer)
    check_report()

    profiles = list(Path("out/profiles").iterdir())
    assert len(profiles) == PLANS, profiles
    for public in [run.stdout, Path("out/report.txt").read_bytes(), *map(Path.read_bytes, profiles)]:
        assert not any(word in public for word in [b"VERTRAULICH", b"Passwort", b"pin"]), public

    check_expecting(customers)
    check_generating(count)


main()
