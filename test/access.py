#!/usr/bin/env python3
# Has the built program, $PROGRAM, move images with all sorts of permissions to new files. None may
# give anybody access that its image doesn't. A simulated machine has no access lists.
import contextlib
import itertools
import os
import shutil
import struct
import subprocess

MOVE = [os.environ["PROGRAM"], "move", "image", "table", "--to", "1"]


def make_image(size):
    with open("image", "wb") as file:
        file.truncate(size)
    subprocess.run([os.environ["PROGRAM"], "pack", "image", "-", "-o", "table"], input=b"0\n", check=True)


def empty_folder():
    shutil.rmtree("folder", ignore_errors=True)
    os.mkdir("folder")


def mode_of(path):
    return os.stat(path).st_mode & 0o7777


def moved_mode(out="folder/new", options=(), umask=0o022):
    subprocess.run([*MOVE, *options, "-o", out], check=True, umask=umask)
    return mode_of("folder/new")


def access_list(*entries):
    """Encodes a Linux access list. Each entry has a tag, the permissions, and a user or -1."""
    return struct.pack("<I", 2) + b"".join(struct.pack("<HHi", *entry) for entry in entries)


make_image(8192)
os.symlink("folder/new", "link")
os.symlink("link", "link2")
modes = [0o400, 0o444, 0o600, 0o604, 0o640, 0o644, 0o660, 0o666, 0o700, 0o755, 0o6750]
ways = [("folder/new", []), ("folder/new", ["--pages", "0", "--extract"]), ("link", []), ("link2", [])]
for mode, umask, (out, options) in itertools.product(modes, [0, 0o022, 0o077], ways):
    empty_folder()
    os.chmod("image", mode)
    case = f"mode {mode:o}, umask {umask:o}, {out} {options}"
    assert moved_mode(out, options, umask) == mode & 0o666 & ~umask, case
    assert os.listdir("folder") == ["new"] and os.path.islink("link"), case

    # A file that exists keeps its mode.
    for kept in [0o600, 0o755]:
        os.chmod("folder/new", kept)
        assert moved_mode(out, options, umask) == kept, case

# The rest of the image's group, or a user whom an access list keeps out, gains nothing. These cases
# are left out where the user has no second group, or the disk has no such lists.
OWNER, USER, GROUP, MASK, OTHERS = 1, 2, 4, 16, 32
with contextlib.suppress(PermissionError):
    own_group = os.stat("image").st_gid
    os.chown("image", -1, next((group for group in os.getgroups() if group != own_group), own_group + 1))
    for mode in [0o640, 0o604]:
        empty_folder()
        os.chmod("image", mode)
        assert moved_mode() == 0o600 or os.stat("folder/new").st_gid != own_group, f"{mode:o}"
    os.chown("image", -1, own_group)

with contextlib.suppress(OSError, AttributeError):
    empty_folder()
    os.chmod("image", 0o640)
    lets_in = access_list((OWNER, 6, -1), (USER, 6, 1234), (GROUP, 6, -1), (MASK, 6, -1), (OTHERS, 6, -1))
    os.setxattr("folder", "system.posix_acl_default", lets_in)
    assert moved_mode() == 0o600 or not os.listxattr("folder/new")

    empty_folder()
    keeps_out = access_list((OWNER, 6, -1), (USER, 0, 1234), (GROUP, 4, -1), (MASK, 4, -1), (OTHERS, 4, -1))
    os.setxattr("image", "system.posix_acl_access", keeps_out)
    assert moved_mode() == 0o600 or os.listxattr("folder/new")

# Nor does anybody gain while the file is being written, under whatever name.
os.remove("image")
make_image(2**27)
os.chmod("image", 0o600)
seen = {}
for _ in range(20):
    empty_folder()
    move = subprocess.Popen([*MOVE, "-o", "folder/new"], umask=0)
    while move.poll() is None:
        for name in os.listdir("folder"):
            with contextlib.suppress(FileNotFoundError):
                seen[name] = seen.get(name, 0) | mode_of(f"folder/{name}")
    assert move.returncode == 0
    if seen.keys() - {"new"}:
        break

assert seen.keys() - {"new"} and set(seen.values()) == {0o600}, seen
