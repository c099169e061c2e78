#!/usr/bin/env python3
"""Gives the built program its list in each way that a shell can. No output may replace the list's file,
and a change to that file has to stop the run."""
import itertools
import os
import pathlib
import pty
import subprocess
import termios

HEADER = "sku,name,moq,from_units,cost_cny,carton_units,carton_kg,carton_length_cm,carton_width_cm,carton_height_cm\n"
QUOTE_HEADER = "sku,name,carton_units,from_cartons,from_units,unit_price,currency\n"
BUYER = """{"currency": "USD", "currency_in_yuan": 7, "freight_per_kg": 0.5, "freight_per_cbm": 100,
  "margin_percent": 20, "min_margin_percent": 10}"""

# Each of these reads list.csv itself, and not through a pipe. `{}` stands for the options.
WAYS = [
    '"$PROGRAM" buyer.json list.csv {}',
    '"$PROGRAM" buyer.json link {}',
    '"$PROGRAM" buyer.json /dev/stdin {} < list.csv',
    '"$PROGRAM" buyer.json /dev/fd/3 {} 3< list.csv',
    '"$PROGRAM" buyer.json {} < list.csv',
    '"$PROGRAM" buyer.json {} < link',
    '"$PROGRAM" buyer.json {} <> list.csv',
    '{{ read -r title; "$PROGRAM" buyer.json {}; }} < list.csv',
    '{{ read -r title; "$PROGRAM" buyer.json {}; }} <> list.csv',
]


def price_list(way, count, cost=42):
    title = "Price list\n" if "title" in way else ""
    return title + HEADER + "".join(f"P-{n},Lamp,100,100,{cost},10,5,10,10,10\n" for n in range(count))


def quote(count):
    return QUOTE_HEADER + "".join(f"P-{n},Lamp,10,10,100,7.81,USD\n" for n in range(count))


def set_up(text):
    for path in pathlib.Path().iterdir():
        path.unlink()
    for name, contents in [("buyer.json", BUYER), ("list.csv", text), ("quote.csv", "old quote"),
                           ("costing.csv", "old costing")]:
        pathlib.Path(name).write_text(contents)
    os.utime("list.csv", (0, 0))  # So that a change shows, however coarse the disk's clock is.
    os.symlink("list.csv", "link")
    os.link("list.csv", "twin")


def files():
    return {path.name: path.read_text(encoding="utf-8-sig") for path in pathlib.Path().iterdir()}


def run(command):
    return subprocess.run(command, shell=True, stdin=subprocess.DEVNULL, capture_output=True, text=True,
                          timeout=60)


os.mkdir("files")
os.chdir("files")

# However the list is read and an output is named, that output doesn't replace the list.
for way, options, name in itertools.product(
        WAYS, ["-o {}", "-o {} --costing costing.csv", "-o quote.csv --costing {}"],
        ["list.csv", "../files/list.csv", os.path.abspath("list.csv"), "link", "twin"]):
    set_up(price_list(way, 1))
    before = files()
    outcome = run(way.format(options.format(name)))
    assert outcome.returncode == 2 and "is one of the inputs" in outcome.stderr, outcome
    assert files() == before, outcome

# Nor does the costing sheet when the quote's file is new, even if it names the list as /dev/stdin.
for name in ["list.csv", "/dev/stdin"]:
    set_up(price_list("", 1))
    before = files()
    outcome = run(f'"$PROGRAM" buyer.json -o new.csv --costing {name} < list.csv')
    assert outcome.returncode == 2 and "--costing is one of the inputs" in outcome.stderr, outcome
    assert outcome.stdout == "" and files() == before, outcome

# Other outputs are saved.
for way in WAYS:
    set_up(price_list(way, 1))
    outcome = run(way.format("-o quote.csv --costing costing.csv"))
    assert outcome.returncode == 0 and outcome.stderr == "", outcome
    assert files()["quote.csv"] == quote(1) and files()["list.csv"] == price_list(way, 1), outcome

# If the list is named, standard input isn't read, so an output may replace its file.
set_up(price_list("", 1))
outcome = run('"$PROGRAM" buyer.json list.csv -o quote.csv < quote.csv')
assert outcome.returncode == 0 and files()["quote.csv"] == quote(1), outcome

# One terminal may give the list and take the quote.
keyboard, terminal = pty.openpty()
modes = termios.tcgetattr(terminal)
modes[3] &= ~termios.ECHO
termios.tcsetattr(terminal, termios.TCSANOW, modes)
os.write(keyboard, price_list("", 1).encode() + b"\x04" * 3)
subprocess.run([os.environ["PROGRAM"], "buyer.json", "-o", "/dev/stdout"], stdin=terminal, stdout=terminal,
               check=True, timeout=60)
assert os.read(keyboard, 1000).decode("utf-8-sig").startswith("sku,name,carton_units")


def run_during(command, change):
    """Calls `change` once the run has begun to print. A long quote has to wait for us to read it."""
    with subprocess.Popen(command, shell=True, stdin=subprocess.DEVNULL, stdout=subprocess.PIPE,
                          stderr=subprocess.PIPE, bufsize=0) as child:
        first = child.stdout.read(1)
        change()
        rest, messages = child.communicate(timeout=60)
    return child.returncode, (first + rest).decode("utf-8-sig"), messages.decode()


def overwrite(text):
    with open("list.csv", "r+") as file:
        file.write(text)
        file.truncate()


# A list that's copied over during a run doesn't give a quote of old and new prices.
set_up(price_list("", 100_000))
code, _, messages = run_during(WAYS[0].format(""), lambda: overwrite(price_list("", 100_000, 84)))
assert code == 2 and "changed while it was being read" in messages, (code, messages)


def append():
    with open("list.csv", "a") as file:
        file.write(",,,500,60,,,,,\n")


def grow_unseen():
    """Keeps the time of modification, so that only the size shows the change."""
    before = os.stat("list.csv")
    append()
    os.utime("list.csv", ns=(before.st_atime_ns, before.st_mtime_ns))


def move_in(text):
    pathlib.Path("next.csv").write_text(text)
    os.replace("next.csv", "list.csv")


MANY = 20_000
for way in WAYS:
    old, new = price_list(way, MANY), price_list(way, MANY, 84)

    # However the list is read, any change to its size or its time stops the run.
    for change in [lambda: overwrite(new), lambda: overwrite(price_list(way, MANY, 100)),
                   lambda: overwrite(""), append, grow_unseen, lambda: os.utime("list.csv")]:
        set_up(old)
        code, _, messages = run_during(way.format("-o /dev/stdout --costing costing.csv"), change)
        assert code == 2 and "changed while it was being read" in messages, (way, code, messages)
        assert files()["costing.csv"] == "old costing", way

    # A list that only loses its name is quoted whole.
    for change in [lambda: move_in(new), lambda: os.rename("list.csv", "last.csv"),
                   lambda: [os.remove(name) for name in ["list.csv", "twin"]]]:
        set_up(old)
        assert run_during(way.format(""), change) == (0, quote(MANY), ""), way

# A named pipe's time changes with each write, which is no fault.
set_up(price_list("", MANY))
os.mkfifo("pipe")
for source in ["pipe", "< pipe"]:
    outcome = run(f'cat list.csv > pipe & "$PROGRAM" buyer.json {source}')
    assert outcome.returncode == 0 and outcome.stdout == quote(MANY), outcome.stderr
