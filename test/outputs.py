#!/usr/bin/env python3
"""However --out is spelled, and wherever standard output goes, the built program, $PROGRAM, either
delivers just the packed file, or refuses and writes nothing."""
import os
import socket
import subprocess
from pathlib import Path


def pack(out, stdout):
    """Descriptor 3 and standard error go where standard output does, if --out names them."""
    joined = {"/dev/fd/3": "3>&1", "/dev/stderr": "2>&1"}.get(out, "")
    command = f'"$PROGRAM" pack cells.csv --cutoff 5 --out {out} {joined}'
    return subprocess.run(command, shell=True, stdout=stdout, stderr=subprocess.PIPE)


def into_pipe(out):
    run = pack(out, subprocess.PIPE)
    return run.returncode, run.stdout


def into_file(out):
    with open("printed", "wb") as file:
        return pack(out, file).returncode, Path("printed").read_bytes()


def into_socket(out):
    near, far = socket.socketpair()
    with near, far:
        code = pack(out, near).returncode
        near.close()
        return code, far.makefile("rb").read()


def main():
    Path("cells.csv").write_text("x,y,z,rock,metal\n1,1,1,skarn,7\n2,1,1,skarn,8\n")
    tables = pack("first.ore", subprocess.PIPE).stdout
    packed = Path("first.ore").read_bytes()

    for capture in (into_pipe, into_file, into_socket):
        assert capture("own.ore") == (0, tables), capture.__name__
        assert Path("own.ore").read_bytes() == packed, capture.__name__
        os.remove("own.ore")

        for out in ("/dev/stdout", "/dev//stdout", "/dev/fd/1", "/dev/fd/3", "/dev/stderr"):
            code, received = capture(out)
            is_whole = received == packed if code == 0 else b"OREBOX" not in received
            assert is_whole, f"--out {out}, {capture.__name__}: exit {code}, {len(received)} bytes"

    # Throwing both away is a fair way to check or time some cells.
    assert pack("/dev/null", subprocess.DEVNULL).returncode == 0


if __name__ == "__main__":
    main()
