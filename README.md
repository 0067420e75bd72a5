# Pinned Release Boot Server

This is a read-only TFTP server for devices that fetch their firmware at boot (RFC 1350, with the
window size option of RFC 7440). You can promote a new release while devices are downloading, and
each transfer stays on the release that it began with, so no device gets a mix of two images.

Read the [limits](#limits) before you rely on it. The last section says
[what's proved and what's only tested](#whats-proved-and-whats-only-tested), and NOTES.md has the
finer rules.

## Running it

Build the program with `stet build`, which writes tmp/main. (`stet release` writes a build to ship,
in out/.) This example serves one release, and then changes to another:

    mkdir -p /tmp/boot/v1 /tmp/boot/v2
    echo one > /tmp/boot/v1/fw.bin
    echo two > /tmp/boot/v2/fw.bin
    tmp/main promote v1 --root /tmp/boot
    tmp/main serve --root /tmp/boot --host 127.0.0.1 --port 6969 &
    sleep 1

    curl -s tftp://127.0.0.1:6969/fw.bin    # one
    tmp/main promote v2 --root /tmp/boot
    rm -r /tmp/boot/v1
    curl -s tftp://127.0.0.1:6969/fw.bin    # two
    kill $!

- **Stage** a release as a folder in the root. Once it's promoted, don't edit it, but stage another.
- **Promote** it whether or not the server is running. That checks the release, syncs it to disk, and
  saves its name in the file `current`. To roll back, promote the old one.
- **Remove** any release but the current one whenever you like, and its transfers still finish. With
  `--boot-gap`, use the [recipe](#removing-a-release-after-its-boots) instead.

The port is 69 by default. If the machine has several addresses, give `--host` the one that devices
use. Each transfer answers from a new port, and logs one line to standard error.

What a device doesn't acknowledge is sent again after a timeout, and the device is dropped after 10
attempts with no progress. The timeout is a second, but grows for a slow device, up to 300 ms for each
block of its window.

## Checking that a release is whole

Give each release a list of its checksums. Make it at the release's top, where the release was built,
and copy it before the other files:

    find . -type f -exec sha256sum {} + > SHA256SUMS

`promote` refuses a release that doesn't match its list, or has a regular file that the list leaves
out. It also refuses one that has no regular file besides the list, or has a file open for writing. It
then exits with 1, leaves the current release as it was, and gives the reason on standard error, with
the file or line at fault.

## Keeping a whole boot on one release

Each file is a transfer of its own, so a promotion can fall between a device's kernel and its root
file system. `serve --boot-gap SECONDS`, from 1 to 3,600, prevents that.

- A device is an IP address. Its boot begins with its first read request that's served or gets
  error 1, "file not found". That name is the boot's first file, and all its files come from the
  release that's current then.
- The boot ends SECONDS after its last transfer ended or its last read request was refused.
- Asking for the first file again, by the same name, means that the device has restarted. That
  begins a new boot, so a rollback reaches a device that keeps crashing.
- Once a boot's release is removed, its other requests get error 0, even if that name is used again.

### Removing a release after its boots

Add `--status-port N`, and the server also listens there, on 127.0.0.1 alone. `status --port N` then
prints each boot's address and release, oldest first. If it has no whole answer in 5 seconds, it lists
nothing and exits with 1, so test its exit code.

With a server that has `--boot-gap 30 --status-port 6970`, this recipe promotes v2, waits until no boot
is on v1, and removes v1 unless you've rolled back to it meanwhile:

    tmp/main promote v2 --root /tmp/boot && {
      until boots=$(tmp/main status --port 6970) &&
          ! printf '%s\n' "$boots" | cut -d ' ' -f 2- | grep -xF v1 > /dev/null; do
        sleep 1
      done
      current=$(cat /tmp/boot/current) && if [ "$current" = v1 ]; then
        echo "v1 is current, so it wasn't removed"
      else
        rm -r /tmp/boot/v1
      fi
    }

## Symbolic links

A device is sent the file that its name leads to, through any links inside the release. A relative
target is taken from the folder that really holds the link. To share a file between releases, use a
hard link or a copy.

| The name | Its answer |
|-|-|
| leads to nothing, or to a folder | error 1, so that a boot loader tries its next choice |
| leads to a file that's open for writing, or the disk fails | error 0 |
| needs more than 8 links in all, or meets a loop | error 2 |
| leads out of its release, even to another release | error 2 |
| meets a link and can't be served for any other reason | error 2 |

The log gives the reason for each.

## Limits

### The protocol and slow devices
- TFTP has no authentication, so keep the server on a trusted network.
- Uploads and text mode are refused, and options other than the window size are declined. A window is
  at most 64 blocks of 512 bytes.
- Block numbers go on from 65,535 to 0, so a file of 32 MiB less 512 bytes, or more, needs a client
  that does the same. A datagram that's held back for 65,536 blocks can't be told from a new one.
- **A device that's slower than those [tested below](#only-tested) may be sent repeats until it's
  dropped.** So is one that acknowledges nothing of its first window for ten seconds.
- A quick device whose buffer is smaller than its window needs about a second for each bufferful. The
  server knows it by its answering a first resend within 100 ms, twice. One that takes longer, or only
  answers at a timeout of its own, is taken to be slow, and may need minutes.

### A device that uses a port again
Once a port makes a new request, nothing more of its earlier transfers is sent, unless it then
acknowledges more of one. To be safe from these limits, a device has to use a new port each time.
- **A burst or a refusal that's already on its way may be taken for the new answer.**
- An acknowledgment that the new request overtakes, on the network or in a busy server, counts as a
  later one.

### Boots
- Devices that share an address count as one.
- **A device may get two releases** if it changes address, pauses for longer than the gap or asks for
  its first file twice. A first request that the network repeats can count as a restart too.
- **The server forgets every boot when it restarts.** `status` then lists no earlier boot, so the
  recipe doesn't wait. A device may get two releases in that boot, and in its later ones too.
- **A device whose first request differs from one start to the next isn't seen to restart.** It stays
  on its release until it pauses for the gap, or asks for its boot's first file. The same can happen
  if its first request once got error 0 or 2, since its next request then began the boot.
- A device that restarts before it has acknowledged any of its first file, and asks from the same
  port, is taken to be repeating its request. It stays in its boot while that transfer lasts.
- A restart isn't seen until the old boot's first file has been checksummed. Until then, a request
  that the old boot had already made from the same port is still a repeat.

### Promoting and removing
- **Without a list, an abandoned copy can't be told from a whole one.** Only `promote` checks the
  list, and it can't have a name with a backslash or a line break in it.
- **A slow promotion undoes a rollback that was made while it ran.**
- **A rollback between the recipe's last `status` and the end of its `rm` can still lose v1,** so stop
  the recipe first if you can. After a rollback, it waits for as long as any device boots from v1.
- `status` misspells a release's name that isn't UTF-8, so the recipe doesn't wait for its boots.
- While a listed release is being removed, a file that has gone may be "not found".
- Transfers only outlast their release's removal on a local disk. On NFS, they may fail.

### Files that are being written
- A file that's open for writing is refused, but only Linux can tell, for a file on a local disk, and
  only if the user owns the file or is root. Otherwise a half-written file may be served or promoted,
  and so may one whose writer gave up.
- A writer that comes between that test and the checksums may be missed if it puts the file's time
  back, or if the disk's times are coarser than 20 ms, as FAT's are.
- A block's checksum is XXH64, which catches accidents, but not a forgery.

### Links
- `promote` doesn't check where links lead, and they aren't in the list.
- A target may go out of v1 and straight back in, as `/tmp/boot/v1/fw.bin` and `../v1/fw.bin` do, but
  it stops working in a copy named v2.
- A link that comes back through a linked `--root` gets error 2 if it has a doubled slash or a `.`
  there.

### What others can do to a transfer
- **Another program's lease on a requested file can stall the whole server for 45 seconds.**
- A stranger's acknowledgment can end a transfer whose request was repeated after a promotion.

### Time, memory and file descriptors
- Each transfer takes two descriptors. Silent devices can hold up others by using them all.
- A file is read through before the first answer, to checksum each block. That takes about 0.2 s for
  512 MiB that's in the cache, and memory of 1/64 of its size. Transfers that overlap share both.
- Following eight of the longest links takes about 20 ms, or a second if they lead 16,000 folders down.
  Meanwhile the request holds a descriptor for each 512 bytes of its path, so a crowd of such requests
  can use them all.
- A boot between transfers takes about 400 bytes besides its first file's name, and no descriptor. But
  if the system doesn't report when a folder was created, as before Linux 5.8, each release that has
  boots takes one.
- A call of `status` pauses the server for about 15 ms with 50,000 boots, and 60 ms with 500,000.

## What's proved and what's only tested

`stet prove` checks the proofs, which hold for every input. They say what may be sent, and not that a
request is ever answered. They take on trust that an open file stays the same file, and that Stet's
`io.Folder` lets no name lead out of a folder. Outside a boot, they know a release only by its name.

### Proved
- **A transfer sends one file, to the device that asked.** That file was opened once, by the name in
  the request, in the release that was current just before and just after, or else in the boot's.
- **Looking the name up opens nothing outside that release,** and serving never changes a file.
- **Each block is the right piece of the file,** under its own number, if nobody writes to the file
  and the transfer has its true size.
- **No block is skipped.** A transfer finishes only when its last block is acknowledged, and a resend
  starts just past the last acknowledged block.
- **Duplicates bring no resends.** An acknowledgment that isn't for a block in flight changes nothing
  about what's due. Without progress, bursts are due a timeout apart, and there are at most ten.
- **A transfer doesn't start while the server's table has another file going to that port.** Any
  request but a repeat marks the port's earlier transfers there, and a marked one begins no burst. The
  table never has more than 1,000 transfers for one address.
- **A boot keeps its release.** While it's going on, the table of boots lists it, and gives its release
  for any file but its first. No other device's request changes that, and nor does the status port.
- **A promotion writes only `current`,** and only once the release has been checked and synced. If it
  has a list, every regular file that was found is in that list, and gave its line's checksum.

### Checked as it runs
Before a block is sent, it's compared with its checksum from the start of the transfer, and so are the
file's size and time. If any has changed, the transfer ends with an error, so an overwritten block isn't
sent. It's proved that no block skips its checksum.

### Only tested
`stet test` runs the server on a simulated network, disk and clock, with the tests in src/scenes. They
check these things, which aren't proved:
- A valid request is answered and its whole file arrives, through promotions, removals and changed
  links. Any other request gets the right refusal, and a name with `..` is refused.
- The server finds a file's true size, keeps to the times above, and mends a loss in the middle of a
  window without waiting for the timeout. Silent devices don't hold up others.
- A port that asks again is sent only what it last asked for, apart from what was on its way.
- The server keeps its tables of transfers and boots up to date. So a boot begins and ends when it
  should, a release that isn't listed can be removed, and a new folder isn't taken for a removed one.
- Links lead to the right file, and no chain or loop of them holds up others.
- A half-written file isn't served, and transfers that share checksums get the right ones.
- `promote` finds a release's files, reads its list, works out checksums and notices a change. It's all
  or nothing through crashes, power cuts and disk errors.
- `status` prints a whole list in order or nothing, and its callers hold up no device.

Resends are tested against four kinds of device, with windows of up to 64, on a network that loses,
repeats and delays packets.

| The device | The network | The most that's sent again |
|-|-|-|
| is quick | has up to eight faults | three windows for each fault |
| acknowledges each block, at a steady pace of up to 900 ms | has no faults | nothing |
| does that, and discards repeats at once | has up to eight faults | three windows for each fault, and three more |
| pauses every few blocks, and discards repeats at once | has no faults | three windows |
| takes up to 150 ms over every packet | has no faults | 20 windows |
| takes up to 75 ms over every packet | has one fault | 20 windows |

`stet test --scripts` also runs the built program, with the example and the recipe above, files of up
to 4 GiB, crowds of devices and few file descriptors. Those scripts are in test/, and need Python 3,
`curl`, `sha256sum` and GNU `stat`.
