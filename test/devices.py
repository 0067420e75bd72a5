"""The devices and the operator of a site with the built server, for the scripts beside this file."""
import contextlib
import ipaddress
import os
import pathlib
import re
import resource
import socket
import struct
import subprocess

PROGRAM = os.environ["PROGRAM"]
SERVER = ("127.0.0.1", int(os.environ["PORT"]))


def stage(release, contents, name="fw"):
    os.makedirs(f"boot/{release}", exist_ok=True)
    pathlib.Path("boot", release, name).write_bytes(contents)


def try_to_promote(release):
    return subprocess.run([PROGRAM, "promote", release, "--root", "boot"], capture_output=True)


def promote(release):
    done = try_to_promote(release)
    assert done.returncode == 0, done


def commands_in_readme(words):
    """Returns the block of README.md that has these words, with this script's root and program."""
    readme = (pathlib.Path(__file__).parent.parent / "README.md").read_text()
    [block] = [block for block in re.findall(r"(?:^    .*\n+)+", readme, re.MULTILINE) if words in block]
    return block.replace("/tmp/boot", "boot").replace("tmp/main", '"$PROGRAM"')


@contextlib.contextmanager
def running_server(*arguments, descriptors=None):
    def limit_descriptors():
        resource.setrlimit(resource.RLIMIT_NOFILE, (descriptors, descriptors))

    command = [PROGRAM, "serve", "--root", "boot", "--host", SERVER[0], "--port", str(SERVER[1]), *arguments]
    with open("server.log", "wb") as log:
        setup = limit_descriptors if descriptors else None
        server = subprocess.Popen(command, stdout=subprocess.PIPE, stderr=log, preexec_fn=setup)
    try:
        assert server.stdout.readline().startswith(b"listening"), "the server didn't start"
        yield server
        server.terminate()
        assert server.wait(10) == 0, "the server didn't stop cleanly"
    finally:
        server.kill()


def request(name="fw", window=None):
    options = b"windowsize\0%d\0" % window if window else b""
    return b"\0\1%s\0octet\0%s" % (name.encode(), options)


def ack(block):
    return struct.pack("!HH", 4, block % 65536)


def error_code(packet):
    return int.from_bytes(packet[2:4], "big") if packet.startswith(b"\0\5") else None


def nth_address(number):
    return str(ipaddress.IPv4Address("127.1.0.1") + number)


def new_port(address="", timeout=5):
    link = socket.socket(socket.AF_INET, socket.SOCK_DGRAM)
    link.settimeout(timeout)
    link.bind((address, 0))
    return link


def send_request(link, name="fw", window=None):
    link.sendto(request(name, window), SERVER)
    return link


def ask(link, name="fw", window=None):
    """Returns the answer, and who sent it."""
    return send_request(link, name, window).recvfrom(1024)


def download(window, is_lost=lambda: False):
    """Returns the firmware. `is_lost` is asked about each packet that follows the request."""
    with new_port(timeout=2) as link:
        for _ in range(10):
            with contextlib.suppress(TimeoutError):
                answer, transfer = ask(link, window=window)
                break
        else:
            raise TimeoutError("the request was never answered")
        assert answer == b"\0\6windowsize\0%d\0" % window, answer
        link.connect(transfer)
        link.settimeout(15)

        blocks, unacknowledged = [], 0
        link.send(ack(0))
        while True:
            packet = link.recv(1024)
            if is_lost():
                continue
            opcode, number = struct.unpack_from("!HH", packet)
            assert opcode in (3, 6), packet
            is_expected = opcode == 3 and number == (len(blocks) + 1) % 65536
            if is_expected:
                blocks.append(packet[4:])
                unacknowledged += 1
            is_last = is_expected and len(packet) < 516
            if is_last or not is_expected or unacknowledged == window:
                unacknowledged = 0
                if not is_lost():
                    link.send(ack(len(blocks)))
            if is_last:
                return b"".join(blocks)
