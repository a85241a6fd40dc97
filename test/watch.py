#!/usr/bin/env python3
"""Runs the built program's watch against the real kernel."""
import collections, json, os, random, re, shutil, signal, subprocess, threading, time

from support import EDGE, read, stopped, wait_until, watching, write


def bytes_read(process):
    return int(read(f"/proc/{process.pid}/io").split()[1])


def reports(folder):
    """Returns each whole report's name and number of edges."""
    found = re.findall(r"^trace (.*)\n(?:  l.*\n)*  total: edges (\d+)", read(f"{folder}.out"), re.M)
    return [(name, int(edges)) for name, edges in found]


def expect_reports(folder, expected, overwrites=0):
    wait_until(lambda: len(reports(folder)) >= len(expected), f"{len(expected)} reports")
    time.sleep(0.5)  # Time for a report too many to show up.
    found, wanted = collections.Counter(reports(folder)), collections.Counter(expected)
    assert found == wanted, f"extra: {found - wanted}, missing: {wanted - found}"
    assert "not replayed" not in read(f"{folder}.out")
    if overwrites is not None:
        assert read(f"{folder}.log").count("changed before it could be replayed") == overwrites


def folder_warnings(folder):
    entries = [json.loads(line) for line in read(f"{folder}.log").splitlines()]
    warning = ("warn", "a subfolder was gone before it could be read")
    return [entry["folder"] for entry in entries if (entry["level"], entry["msg"]) == warning]


def accounts_for(folder, traces):
    warnings = read(f"{folder}.log").count("before it could be")
    return len(set(reports(folder))) + warnings >= traces


def each_way_of_landing():
    with watching("ways"):
        with open("ways/slow", "w", buffering=1) as slow:
            slow.write(EDGE)
            write("ways/direct", EDGE)
            write("ways/renamed.tmp", EDGE)
            os.rename("ways/renamed.tmp", "ways/renamed")
            write("outside", EDGE)
            os.link("outside", "ways/linked")
            os.makedirs("ways/run/1")
            write("ways/run/1/nested", EDGE)
            write(b"ways/caf\xe9", EDGE)
            os.mkfifo("ways/pipe")
            names = ["direct", "renamed", "linked", "run/1/nested", "caf\ufffd"]
            expected = [(name, 1) for name in names]
            expect_reports("ways", expected)
            slow.write(EDGE)
        expect_reports("ways", expected + [("slow", 2)])


def rigs_at_once():
    def rig(number):
        for count in range(1, 251):
            with open(f"busy/{number}-{count}", "w", buffering=1) as file:
                for _ in range(count):
                    file.write(EDGE)

    with watching("busy"):
        rigs = [threading.Thread(target=rig, args=[number]) for number in range(4)]
        for thread in rigs:
            thread.start()
        for thread in rigs:
            thread.join()
        expect_reports("busy", [(f"{n}-{count}", count) for n in range(4) for count in range(1, 251)])


def open_trace_is_renamed():
    """Linux is asked who has a file open by its name, which may have just changed."""
    with watching("moving"):
        with open("moving/0", "w", buffering=1) as file:
            file.write(EDGE)
            for number in range(20000):
                os.rename(f"moving/{number}", f"moving/{number + 1}")
                time.sleep(0.00002)
            file.write(EDGE)
        # A write after a rename is logged as an overwrite, unless the rename's news was dropped.
        expect_reports("moving", [("20000", 2)], overwrites=None)


def open_trace_loses_its_name(folder, take_name):
    """However and whenever that happens, the half-written trace gets no report."""
    with watching(folder):
        for number in range(4000):
            write("whole", EDGE * 2)
            with open(f"{folder}/{number}", "w", buffering=1) as file:
                file.write(EDGE)
                until = time.perf_counter() + random.uniform(0, 0.0002)
                while time.perf_counter() < until:
                    pass
                take_name(file.name)
        write(f"{folder}/last", EDGE * 2)
        wait_until(lambda: ("last", 2) in reports(folder), "the last trace")
        partial = [name for name, edges in reports(folder) if edges != 2]
        assert not partial, f"{folder}: reported while open: {partial}"


def kernel_queue_overflows():
    with watching("flood") as auditor:
        with stopped(auditor):
            for number in range(8000):  # Each makes three changes, and the usual queue holds 16,384.
                write(f"flood/{number}", EDGE)
        expect_reports("flood", [(str(number), 1) for number in range(8000)])


def overwrite_is_far_back_in_the_queue():
    """The changes are read a part at a time, so the close is acted on before the write is known."""
    with watching("backlog") as auditor:
        with stopped(auditor):
            write("backlog/a", EDGE)
            for number in range(3000):
                write(f"backlog/{number}", EDGE)
            write("backlog/a", EDGE * 2)
        others = [(str(number), 1) for number in range(3000)]
        expect_reports("backlog", others + [("a", 2)], overwrites=1)


def new_subfolder_is_taken_away(folder, take_away):
    with watching(folder) as auditor:
        with stopped(auditor):
            os.mkdir(f"{folder}/run7")
            write(f"{folder}/run7/trace", EDGE)
            take_away(f"{folder}/run7")
            write(f"{folder}/last", EDGE)
        expect_reports(folder, [("last", 1)])
        assert folder_warnings(folder) == ["run7"], folder_warnings(folder)


def removal_is_far_back_in_the_queue(folder, suffix, is_name_reused):
    """The watch looks inside before it hears of the removal, and may find the next run there."""
    with watching(folder) as auditor:
        with stopped(auditor):
            os.mkdir(f"{folder}/run")
            write(f"{folder}/run/trace", EDGE)
            for number in range(3000):
                write(f"{folder}/{number}{suffix}", EDGE)
            shutil.rmtree(f"{folder}/run")
            if is_name_reused:
                os.mkdir(f"{folder}/run")
                write(f"{folder}/run/trace", EDGE * 2)
        others = [(str(number), 1) for number in range(3000) if not suffix]
        expect_reports(folder, others + [("run/trace", 2)] * is_name_reused)
        wait_until(lambda: folder_warnings(folder), "the warning")
        if is_name_reused:
            shutil.rmtree(f"{folder}/run")
        write(f"{folder}/last", EDGE)
        wait_until(lambda: ("last", 1) in reports(folder), "the last trace")
        assert folder_warnings(folder) == ["run"], folder_warnings(folder)


def runs_are_archived_under_one_name():
    """An idle watch races the rig, so it may look at the next run's trace for this one's close."""
    runs = range(1, 151)
    with watching("archiving"):
        os.mkdir("archiving/current")
        for run in runs:
            time.sleep(0.03)
            write("archiving/current/t", EDGE * run)
            os.rename("archiving/current", f"archive{run}")
            os.mkdir("archiving/current")
            write("archiving/current/t", EDGE * (1000 + run))
            wait_until(lambda: ("current/t", 1000 + run) in reports("archiving"), "the next run")
            wait_until(lambda: accounts_for("archiving", 2 * run), f"a word of run {run}")


def large_tree_arrives_while_polling():
    """Watching the tree takes longer than the time between two looks at the open file."""
    for number in range(3000):
        os.makedirs(f"staged/{number}")
        write(f"staged/{number}/t", EDGE)
    with watching("tree"), open("tree/open", "w"):
        time.sleep(0.09)
        os.rename("staged", "tree/runs")
        expect_reports("tree", [(f"runs/{number}/t", 1) for number in range(3000)])


def rewrite_during_a_replay(folder, rewritten):
    """Both traces get the same time, as `cp -p` may give them.

    Returns false if the replay was too quick to be caught partway.
    """
    with watching(folder) as auditor:
        at_start = bytes_read(auditor)
        write(f"{folder}/trace.part", EDGE * 4_000_000)
        os.utime(f"{folder}/trace.part", (5, 5))
        os.rename(f"{folder}/trace.part", f"{folder}/trace")
        wait_until(lambda: bytes_read(auditor) > at_start + 1_000_000, "the replay to begin")
        with stopped(auditor):
            if bytes_read(auditor) > at_start + 30_000_000:
                return False
            write(f"{folder}/trace", rewritten)
            os.utime(f"{folder}/trace", (5, 5))
        expect_reports(folder, [("trace", rewritten.count("edge"))], overwrites=1)
        return True


def rewrite_during_the_replay_command():
    """Neither trace loses an edge, but the start of one with the end of the other would.

    Returns false if the replay was too quick to be caught partway.
    """
    write("rewritten", "1 mask 1\n" * 4_000_000)
    os.utime("rewritten", (5, 5))
    command = [os.environ["PROGRAM"], "replay", "rewritten"]
    with subprocess.Popen(command, stdout=subprocess.PIPE, stderr=subprocess.PIPE) as auditor:
        wait_until(lambda: bytes_read(auditor) > 1_000_000, "the replay to begin")
        with stopped(auditor):
            if bytes_read(auditor) > 30_000_000:
                auditor.kill()
                return False
            write("rewritten", "1 mask 2\n" * 3_999_998 + EDGE * 2)
            os.utime("rewritten", (5, 5))
        report, log = auditor.communicate()
    assert (auditor.returncode, report) == (2, b"") and b"changed" in log, (report, log)
    return True


def signal_during_a_report(sent):
    folder = sent.name
    os.mkdir(folder)
    write(f"{folder}/long", "1 mask 1\n" + EDGE * 50000)
    write(f"{folder}/next", EDGE)
    command = [os.environ["PROGRAM"], "watch", folder]
    with subprocess.Popen(command, stdout=subprocess.PIPE, stderr=subprocess.DEVNULL) as auditor:
        auditor.stdout.readline()  # The rest of the report doesn't fit in the pipe.
        auditor.send_signal(sent)
        time.sleep(3)  # A slow reader, but well within the 10 s that a report has.
        rest = auditor.stdout.read()
    assert auditor.returncode == -sent
    assert rest.endswith(b"total: edges 50000, delivered 0, pending 1, lost 49999\n")


def reserved_file_is_not_read_through():
    """It takes no room on the disk, and reading it all would hold up the next trace for minutes."""
    with watching("huge"):
        with open("huge/reserved", "w") as file:
            file.truncate(1 << 40)
        write("huge/next", EDGE)
        wait_until(lambda: reports("huge") == [("next", 1)], "the next trace")
        assert "trace reserved\n  not replayed: row 1: it has a NUL" in read("huge.out")
    os.remove("huge/reserved")


def folder_is_removed():
    with watching("gone") as auditor:
        os.rmdir("gone")
        assert auditor.wait(60) == 2


def folder_is_replaced_unannounced():
    """Linux doesn't announce the removal of a folder that a shell or a rig still has open."""
    with watching("held") as auditor:
        held = os.open("held", os.O_RDONLY)
        os.rmdir("held")
        os.mkdir("held")
        write("held/trace", EDGE)
        assert auditor.wait(60) == 2
        os.close(held)


each_way_of_landing()
rigs_at_once()
open_trace_is_renamed()
open_trace_loses_its_name("removed", os.remove)
open_trace_loses_its_name("moved_out", lambda name: os.rename(name, "outside"))
open_trace_loses_its_name("replaced", lambda name: os.rename("whole", name))
kernel_queue_overflows()
overwrite_is_far_back_in_the_queue()
new_subfolder_is_taken_away("run_removed", shutil.rmtree)
new_subfolder_is_taken_away("run_moved_out", lambda path: os.rename(path, "archived"))
for name, suffix in [("behind_traces", ""), ("behind_drafts", "x" * 200 + ".tmp")]:
    removal_is_far_back_in_the_queue(name, suffix, is_name_reused=False)
    removal_is_far_back_in_the_queue(f"{name}_reused", suffix, is_name_reused=True)
runs_are_archived_under_one_name()
large_tree_arrives_while_polling()
for name, rewritten in [("shorter", EDGE * 3), ("same_size", "1 mask 1\n" * 4_000_000)]:
    assert any(rewrite_during_a_replay(f"{name}{attempt}", rewritten) for attempt in range(10))
assert any(rewrite_during_the_replay_command() for _ in range(10))
signal.signal(signal.SIGINT, signal.default_int_handler)  # The auditor would inherit an ignored one.
signal_during_a_report(signal.SIGINT)
signal_during_a_report(signal.SIGTERM)
reserved_file_is_not_read_through()
folder_is_removed()
folder_is_replaced_unannounced()
