"""Starts the built server and talks to it. The scripts beside this one share it."""
import contextlib
import os
import socket
import subprocess
import threading

ADDRESS = ("127.0.0.1", int(os.environ["PORT"]))


@contextlib.contextmanager
def running():
    command = [os.environ["PROGRAM"], "--listen", "%s:%d" % ADDRESS]
    server = subprocess.Popen(command, stdout=subprocess.PIPE)
    try:
        assert server.stdout.readline().startswith(b"listening on")
        yield server
        server.terminate()
        assert server.wait(10) == 0
    finally:
        server.kill()


def converse(request, sends_first=False):
    """Returns the reply's lines. With `sends_first`, reads nothing until everything is sent."""
    with socket.create_connection(ADDRESS, timeout=100) as connection:
        def send():
            connection.sendall(request)
            connection.shutdown(socket.SHUT_WR)

        sender = threading.Thread(target=send)
        sender.start()
        if sends_first:
            sender.join()
        reply = connection.makefile("rb").read()
        sender.join()
    return reply.decode().split("\n")[:-1]


def request(layouts, *pieces):
    data = b"".join(b"DATA %d\n%s" % (len(piece), piece) for piece in pieces)
    return layouts.encode() + b"\nSTART\n" + data + b"FINISH\n"


def text(value, size):
    return value.ljust(size).encode("cp037")


def packed(value, digits):
    return bytes.fromhex("%0*d%s" % (digits | 1, abs(value), "D" if value < 0 else "C"))
