#!/usr/bin/env python3
"""Backs up and restores the built broker's sheet while it runs, with the usual commands."""
import subprocess
import tempfile
from contextlib import contextmanager
from pathlib import Path

from harness import Publisher, running_broker


def three_entries():
    with tempfile.TemporaryDirectory() as folder, running_broker(DATA=folder):
        publisher = Publisher()
        for line in ["rule pear: Lower case.", "rule email: One word.", "withdraw 1"]:
            publisher.ask(line)
        return (Path(folder) / "sheet.log").read_bytes()


@contextmanager
def after_command(command, ruling_count, backup):
    with tempfile.TemporaryDirectory() as folder, running_broker(DATA=folder) as server:
        publisher = Publisher()
        for number in range(1, ruling_count + 1):
            assert publisher.ask("rule a: b") == f"ruled {number} 0"
        (Path(folder) / "backup").write_bytes(backup)
        subprocess.run(command, shell=True, cwd=folder, check=True)
        yield server, publisher, folder


def check_restoring(command, ruling_count, backup):
    with after_command(command, ruling_count, backup) as (server, publisher, folder):
        for line in ["rule website: Closed up."] * 3 + ["withdraw 1", "withdraw 2"]:
            assert publisher.ask(line).startswith("error not_saved "), (command, line)
        server.terminate()
        server.wait()
        assert (Path(folder) / "sheet.log").read_bytes() == backup
        with running_broker(DATA=folder):
            assert Publisher().ask("rule website: Closed up.") == "ruled 4 0"


def check_backing_up(command, ruling_count):
    with after_command(command, ruling_count, b"") as (_, publisher, _):
        assert publisher.ask("rule fig: Roman.") == f"ruled {ruling_count + 1} 0", command


def main():
    backup = three_entries()
    for ruling_count in [0, 1, 20]:
        for command in ["cp", "cp -p", "mv", "rm sheet.log; cp"]:
            check_restoring(f"{command} backup sheet.log", ruling_count, backup)
        for command in ["cp sheet.log backup", "ln -f sheet.log backup", "touch sheet.log"]:
            check_backing_up(command, ruling_count)


if __name__ == "__main__":
    main()
