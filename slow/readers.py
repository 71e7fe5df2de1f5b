#!/usr/bin/env python3
# Races readers against a program that stores and trims, on a real disk. Run it from the project's
# top.
import os, random, shutil, signal, subprocess, tempfile, time


def start(step, count):
    return subprocess.Popen(["tmp/readers", step, str(count)])


def run(step, count):
    assert start(step, count).wait() == 0


def race_a_long_trim(top):
    os.environ["FOLDER"] = original = tempfile.mkdtemp(dir=top)
    run("store", 2000)
    for number in range(150):
        os.environ["FOLDER"] = shutil.copytree(original, f"{top}/{number}", copy_function=os.link)
        programs = [start("restore", 40) for _ in range(8)] + [start("store-and-trim", 1)]
        assert [program.wait() for program in programs] == [0] * 9


def pause_a_reader(top):
    os.environ["FOLDER"] = folder = tempfile.mkdtemp(dir=top)
    for number in range(500):
        open(f"{folder}/mine-{number}", "w").close()
    run("store", 1)
    reader = start("read", 1_000_000)
    try:
        for _ in range(5000):
            time.sleep(random.random() / 2000)
            reader.send_signal(signal.SIGSTOP)
            run("store-and-trim", random.randint(1, 3))
            reader.send_signal(signal.SIGCONT)
            assert reader.poll() is None
    finally:
        reader.kill()


subprocess.run(["stet", "build", "slow/readers.stet", "-o", "tmp/readers"], check=True)
with tempfile.TemporaryDirectory() as top:
    pause_a_reader(top)
    race_a_long_trim(top)
print("No reader missed the newest snapshot.")
