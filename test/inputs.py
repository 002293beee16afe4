#!/usr/bin/env python3
# Gives the built program, $PROGRAM, each of its inputs as its output too, by every way of reaching
# a file. It has to refuse, and keep the file. A simulated machine can't redirect a stream to a file.
import itertools
import os
import subprocess


def run(line):
    return subprocess.run(["sh", "-c", f'"$PROGRAM" {line}'], capture_output=True)


def contents(name):
    with open(name, "rb") as file:
        return file.read()


def restore(name):
    with open(name, "wb") as file:
        file.write(originals[name])


originals = {"image": bytes(8192), "list": b"0\n4093\n"}
for name in originals:
    restore(name)
assert run("pack image list -o table").returncode == 0
originals["table"] = contents("table")
for name in originals:
    os.symlink(name, f"{name}.soft")
    os.link(name, f"{name}.hard")

# In these, {0} is the file's name.
paths = ["{0}", "./{0}", "{0}.soft", "{0}.hard"]
inputs = paths + ["/dev/stdin < {0}"]
outputs = paths + ["/dev/stdout >> {0}"]

failures = []
for command, name, spellings in [
    ("pack {} list", "image", inputs),
    ("pack image {}", "list", inputs + ["- < {0}", "- < {0}.hard", "- <> {0}"]),
    ("move {} table --to 1", "image", inputs),
    ("move image {} --to 1", "table", inputs),
]:
    for spelling, output in itertools.product(spellings, outputs):
        line = f"{command.format(spelling.format(name))} -o {output.format(name)}"
        if run(line).returncode != 2 or contents(name) != originals[name]:
            failures.append(line)
            for each in [name, f"{name}.hard"]:
                os.remove(each)
            restore(name)
            os.link(name, f"{name}.hard")

assert not failures, "these weren't refused:\n" + "\n".join(failures)

# Any other output is accepted, even a device that's also the input.
assert run("pack image - -o /dev/stdout < list").stdout == originals["table"]
assert run("pack image - -o /dev/null < /dev/null").returncode == 0
