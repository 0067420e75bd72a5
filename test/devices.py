"""A TFTP client and a way to start the built server, for the scripts beside this file."""
import contextlib
import os
import socket
import struct
import subprocess

PROGRAM = os.environ["PROGRAM"]
SERVER = ("127.0.0.1", int(os.environ["PORT"]))


def stage(release, contents):
    os.makedirs(f"boot/{release}")
    with open(f"boot/{release}/fw", "wb") as file:
        file.write(contents)


def promote(release):
    subprocess.run([PROGRAM, "promote", release, "--root", "boot"], check=True, stdout=subprocess.DEVNULL)


@contextlib.contextmanager
def running_server(*arguments, **options):
    command = [PROGRAM, "serve", "--root", "boot", "--host", SERVER[0], "--port", str(SERVER[1])]
    with open("server.log", "wb") as log:
        server = subprocess.Popen([*command, *arguments], stdout=subprocess.PIPE, stderr=log, **options)
    try:
        assert server.stdout.readline().startswith(b"listening"), "the server didn't start"
        yield server
        server.terminate()
        assert server.wait(10) == 0, "the server didn't stop cleanly"
    finally:
        server.kill()


def request(window):
    return b"\0\1fw\0octet\0windowsize\0%d\0" % window


def download(window, is_lost=lambda: False):
    """Returns the firmware. `is_lost` is asked about each packet that follows the request."""
    with socket.socket(socket.AF_INET, socket.SOCK_DGRAM) as link:
        link.settimeout(2)
        for _ in range(10):
            link.sendto(request(window), SERVER)
            with contextlib.suppress(TimeoutError):
                answer, transfer = link.recvfrom(1024)
                break
        else:
            raise TimeoutError("the request was never answered")
        assert answer == b"\0\6windowsize\0%d\0" % window, answer
        link.connect(transfer)
        link.settimeout(15)

        blocks, unacknowledged = [], 0
        link.send(b"\0\4\0\0")
        while True:
            packet = link.recv(1024)
            if is_lost():
                continue
            opcode, number = struct.unpack_from("!HH", packet)
            assert opcode in (3, 6), packet
            is_expected = opcode == 3 and number == (len(blocks) + 1) % 65536
            if is_expected:
                blocks.append(packet[4:])
                unacknowledged += 1
            is_last = is_expected and len(packet) < 516
            if is_last or not is_expected or unacknowledged == window:
                unacknowledged = 0
                if not is_lost():
                    link.send(struct.pack("!HH", 4, len(blocks) % 65536))
            if is_last:
                return b"".join(blocks)
