#!/usr/bin/env python3
"""Follows README.md in a new project that adds the package, and runs programs with their own bus.

A provider in a .tests or .fakes file is let off the limits that a port sets, so only an ordinary
program shows whether a user's bus builds. This runs in the package's folder.
"""

import re
import shutil
import socket
import subprocess
import tempfile
import unittest
from concurrent.futures import ThreadPoolExecutor
from contextlib import suppress
from pathlib import Path

package = Path.cwd()
scratch = tempfile.TemporaryDirectory()
project = Path(scratch.name) / "hello"


def run(*command, folder=project):
    done = subprocess.run(command, cwd=folder, capture_output=True, text=True, timeout=300)
    assert done.returncode == 0, f"{command} failed:\n{done.stdout}{done.stderr}"
    return done.stdout.splitlines()


def readme_blocks(language):
    return re.findall(rf"```{language}\n(.*?)```", (package / "README.md").read_text(), re.S)


def save(example):
    """Saves one of the README's examples, each of which begins with its file's name."""
    (project / re.match(r"// (\S+)\n", example)[1]).write_text(example)


def setUpModule():
    unittest.addModuleCleanup(scratch.cleanup)

    # The README's commands make a project beside the package, so they start in a copy of it.
    copy = Path(scratch.name) / "flash"
    shutil.copytree(package, copy, ignore=shutil.ignore_patterns(".*", "tmp", "out"))
    make_project, run_tests = readme_blocks("sh")
    first_write, *other_examples = readme_blocks("stet")
    run("sh", "-ec", make_project, folder=copy)
    save(first_write)
    run("sh", "-ec", run_tests)

    for example in other_examples:
        save(example)

    run("stet", "needs", "--fix")


def build(name, *modules):
    """Builds a program from tests/user beside the README's files, and returns its path."""
    for module in name, *modules:
        shutil.copy(package / f"tests/user/{module}.stet", project / "src")
    run("stet", "build", f"src/{name}.stet", "--dev", "-o", f"tmp/{name}")
    return project / "tmp" / name


command_kinds = ["status", "read", "write_enable", "program", "erase"]


def kind_of(command):
    return command if isinstance(command, str) else command[0]


class Chip:
    """A chip behind the README's programmer, which only answers when it's sent a command.

    It's busy for one status read after each program or erase.
    """

    def __init__(self):
        self.memory = bytearray(b"\xff" * 65_536)
        self.commands = []
        self.is_busy = self.is_write_enabled = False

    def run(self, *command):
        """Runs a program that connects to this chip, and returns the lines that it prints."""
        self.commands = []
        with socket.create_server(("127.0.0.1", 0)) as listener, ThreadPoolExecutor() as pool:
            listener.settimeout(120)
            served = pool.submit(self.serve, listener)
            lines = run(*command, "--programmer", f"127.0.0.1:{listener.getsockname()[1]}")
            served.result()
            return lines

    def kinds_from(self, kind):
        """Returns the kinds of the commands that came, from the first of this kind on."""
        kinds = [kind_of(command) for command in self.commands]
        return kinds[kinds.index(kind):]

    def serve(self, listener):
        connection, _ = listener.accept()
        with connection, connection.makefile("rb") as stream:
            while opcode := stream.read(1):
                self.reply(connection, self.answer(opcode[0], stream))

    def reply(self, connection, answer):
        connection.sendall(answer)

    def answer(self, opcode, stream):
        def field():
            return int.from_bytes(stream.read(4), "big")

        if opcode == 0x05:
            self.commands.append("status")
            status = self.is_busy | self.is_write_enabled << 1
            if self.is_busy:
                self.is_busy = self.is_write_enabled = False
            return bytes([status])

        if opcode == 0x03:
            address, size = field(), field()
            self.commands.append(("read", address, size))
            return self.memory[address:address + size]

        if opcode == 0x06:
            self.commands.append("write_enable")
            self.is_write_enabled = True
        elif opcode == 0x02:
            address, data = field(), stream.read(field())
            self.commands.append(("program", address, data))
            for at, byte in enumerate(data, address):
                self.memory[at] &= byte
            self.is_busy = True
        else:
            assert opcode == 0x20, f"unknown opcode {opcode}"
            address = field()
            self.commands.append(("erase", address))
            self.memory[address:address + 4096] = b"\xff" * 4096
            self.is_busy = True

        return b"\0"


class UnpluggedChip(Chip):
    """Ends its side of the connection in place of its first reply."""

    def reply(self, connection, answer):
        if len(self.commands) == 1:
            connection.shutdown(socket.SHUT_WR)


class LateChip(Chip):
    """Sends each reply only once the next command has come."""

    held = b""

    def reply(self, connection, answer):
        connection.sendall(self.held)
        self.held = answer


class SilentChip(Chip):
    """Never replies to one kind of command."""

    def __init__(self, kind):
        super().__init__()
        self.kind = kind

    def reply(self, connection, answer):
        if kind_of(self.commands[-1]) != self.kind:
            connection.sendall(answer)


class NoisyChip(Chip):
    """Adds a stray byte to its replies to one kind of command."""

    def __init__(self, kind):
        super().__init__()
        self.kind = kind

    def serve(self, listener):
        # A program that takes the stray byte for a reply ends before it has had the real one.
        with suppress(ConnectionError):
            super().serve(listener)

    def reply(self, connection, answer):
        connection.sendall(answer + b"\0" if kind_of(self.commands[-1]) == self.kind else answer)


class LongChip(Chip):
    """Has 16 MiB, so a program gives up on reading it while replies are still coming."""

    def __init__(self):
        super().__init__()
        self.memory = bytearray(16 << 20)

    def serve(self, listener):
        with suppress(ConnectionError):
            super().serve(listener)


def enabled(command):
    return ["write_enable", "status", command, "status", "status"]


interruptions = {
    "cancel": "the flash call was canceled, or its deadline passed",
    "deadline": "the flash bus timed out",
}


class ReadmeBus(unittest.TestCase):
    @classmethod
    def setUpClass(cls):
        cls.over_tcp = build("over_tcp", "report")
        cls.interrupted = build("interrupted", "interruption", "report")

    def test_the_examples_pass_with_no_grants_for_the_package(self):
        run("stet", "test")
        entry = re.search(r"package acme/flash .*(\n +.*)*", (project / "package.stet").read_text())
        self.assertNotRegex(entry[0], "may |trusted")

    def test_a_write_is_stored_and_read_back(self):
        chip = Chip()
        self.assertEqual(chip.run("stet", "run", "--"), ["hello, flash"])
        reads = ["status", ("read", 250, 6), ("read", 256, 6)]
        self.assertEqual(chip.commands, [
            *reads,
            *enabled(("program", 250, b"hello,")), ("read", 250, 6),
            *enabled(("program", 256, b" flash")), ("read", 256, 6),
            *reads,
        ])

    def test_a_write_over_it_is_refused_and_an_erase_clears_it(self):
        chip = Chip()
        chip.run("stet", "run", "--")
        self.assertEqual(chip.run(self.over_tcp), [
            "status", "read", "=> the sector of flash address 256 has to be erased first",
            "status", *enabled("erase"), *["read"] * 16, "=> done",
        ])
        self.assertEqual(chip.commands, [
            "status", ("read", 256, 1),
            "status", *enabled(("erase", 0)), *[("read", at, 256) for at in range(0, 4096, 256)],
        ])

    def test_a_lost_connection_is_a_bus_fault_and_nothing_more_is_sent(self):
        chip = UnpluggedChip()
        self.assertEqual(chip.run(self.over_tcp), [
            "status", "=> the flash bus failed: connection lost",
            "status", "=> the flash bus failed: connection lost",
        ])
        self.assertEqual(chip.commands, ["status"])

    def test_a_late_reply_is_not_taken_for_the_next_one(self):
        chip = LateChip()
        self.assertEqual(chip.run(self.over_tcp), [
            "status", "=> the flash bus failed: no reply",
            "status", "=> the flash bus failed: connection lost",
        ])
        self.assertEqual(chip.commands, ["status"])

    def test_an_interrupted_transfer_is_reported_as_that_and_nothing_more_is_sent(self):
        for kind in command_kinds:
            for interruption, fault in interruptions.items():
                with self.subTest(kind=kind, by=interruption):
                    chip = SilentChip(kind)
                    lines = chip.run(self.interrupted, "--by", interruption)
                    self.assertEqual(lines, [
                        f"=> {fault}", "=> the flash bus failed: connection lost",
                    ])
                    self.assertEqual(chip.kinds_from(kind), [kind])

    def test_a_reply_that_is_too_long_is_a_bus_fault_and_nothing_more_is_sent(self):
        for kind in command_kinds:
            with self.subTest(kind):
                chip = NoisyChip(kind)
                lines = chip.run(self.over_tcp)
                next_line = lines[lines.index(kind) + 1]
                self.assertEqual(next_line, "=> the flash bus failed: reply too long")
                self.assertEqual(chip.kinds_from(kind), [kind])


class Demo(unittest.TestCase):
    def test_the_demo_runs_as_the_readme_says(self):
        self.assertEqual(run("stet", "run", "demo/main.stet", folder=package)[-1], "log: new day;")


class SimulatedBus(unittest.TestCase):
    def test_a_bus_keeps_count_in_its_own_state(self):
        self.assertEqual(run(build("simulated")), [
            "status reads: 1, data reads: [6, 256, 38]",
            "erases: [4096, 8192], pauses: 4",
        ])


class LargeChip(unittest.TestCase):
    def test_all_of_a_large_chip_is_updated_and_then_read_before_recovery(self):
        self.assertEqual(run(build("large", "memory_bus")), [
            "stored: true, most erases of a sector: 1, of a spare sector: 4094",
            "left erased: true, read as new: true",
        ])


class Deadlines(unittest.TestCase):
    def test_a_deadline_is_told_as_a_timeout_on_a_bus_that_never_waits(self):
        self.assertEqual(run(build("out_of_time", "memory_bus")), ["the flash bus timed out"] * 40)

    def test_a_deadline_is_told_from_a_cancel_on_the_fake(self):
        shutil.copy(package / "tests/user/deadline.tests", project / "src")
        run("stet", "test", "src/deadline.tests")

    def test_a_deadline_is_told_from_a_cancel_while_the_chip_is_answering(self):
        long_read = build("long_read", "interruption")
        for _ in range(10):
            for interruption, fault in interruptions.items():
                self.assertEqual(LongChip().run(long_read, "--by", interruption), [fault])


class Misuses(unittest.TestCase):
    def test_a_driver_cannot_be_copied_shared_or_resized(self):
        # Each is checked alone, since stet reports errors that are alike as one.
        heading, *misuses = (package / "tests/user/misuses.stet").read_text().split("\n\n")
        (project / "tmp").mkdir(exist_ok=True)
        for misuse in misuses:
            with self.subTest(misuse):
                (project / "tmp/misuse.stet").write_text(f"{heading}\n\n{misuse.strip()}\n")
                done = subprocess.run(
                    ["stet", "check", "tmp/misuse.stet"],
                    cwd=project, capture_output=True, text=True, timeout=300,
                )
                errors = re.findall(r": error: ([\w-]+)", done.stdout + done.stderr)
                self.assertEqual(errors, [misuse.split("// ")[1].strip()])


if __name__ == "__main__":
    unittest.main()
