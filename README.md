# Pinned Release Boot Server

A read-only TFTP server for firmware (RFC 1350), with the window size option (RFC 7440). You can
promote a new release while devices are downloading, and each transfer stays on the release that it
began with.

## Running it

    stet build

    mkdir -p /tmp/boot/v1 /tmp/boot/v2
    echo one > /tmp/boot/v1/fw.bin
    echo two > /tmp/boot/v2/fw.bin
    tmp/main promote v1 --root /tmp/boot
    tmp/main serve --root /tmp/boot --host 127.0.0.1 --port 6969 &
    sleep 1

    curl -s tftp://127.0.0.1:6969/fw.bin    # one
    tmp/main promote v2 --root /tmp/boot
    rm -r /tmp/boot/v1
    curl -s tftp://127.0.0.1:6969/fw.bin    # two
    kill $!

`stet release` writes a build to ship, in out/.

- **Stage** a release as a folder in the root. Once it's promoted, don't edit it, but stage another.
- **Promote** it with `promote`, whether or not the server is running. That syncs the release to
  disk, and then saves its name in the file `current`, which the server reads at each request. To
  roll back, promote the old one.
- **Remove** any release but the current one whenever you like. Transfers that are using it finish,
  since each holds its file open. (That takes a local disk. On NFS, they may fail.)

The port is 69 by default. If the machine has several addresses, give `--host` the one that devices
use, so that replies come from it. Each transfer answers from a new port, takes two file descriptors
and logs one line to standard error. TFTP has no authentication, so keep it on a trusted network.

A window is at most 64 blocks of 512 bytes. What isn't acknowledged is sent again each second, and a
device is dropped after 10 attempts with no progress. Uploads and text mode are refused, and other
options are declined. NOTES.md has the finer rules.

## What's proved

Of the decisions about what to send and when (src/window.stet):
- No block is skipped. Only a block that was sent can be acknowledged, and a transfer finishes only
  when its last block is. However stale an acknowledgment is, up to 65,535 blocks, nothing past the
  block that it meant is taken to have arrived.
- Every resend starts just past the last acknowledged block, and stays inside the window.
- An acknowledgment that isn't for a block in flight changes nothing, not even a timer.
- Without progress, bursts are a second apart, and the server gives up after the tenth.

Of the rest:
- A request looks up the current release's file at most once, and a running transfer opens no file.
- The blocks that are read are the right 512-byte pieces of that file, if nobody writes to it.
- Serving never changes a file.
- The table of running transfers never has more than 1,000 for one address.

## What's only tested

- That the server carries out those decisions on its sockets, with the right contents in each block,
  and how it reads requests and negotiates the window.
- That the file it opens is the current release's and never one outside it, and that a transfer
  stays on it through promotions and removals.
- That a promotion is all or nothing through crashes, power cuts and disk errors.
- That resends don't snowball. On a model network that loses, repeats and delays packets, with three
  kinds of client, each fault costs at most three windows.
- On the built program: curl as a client, a 70 MiB image, downloads with losses while releases come
  and go, 500 silent devices, and running out of file descriptors. These scripts need Python 3.

That nobody has overwritten a block in place is checked at run time, each time that it's sent,
against a checksum from the start of the transfer. If someone has, the transfer ends with an error.
