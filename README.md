# Pinned Release Boot Server

A read-only TFTP server for firmware (RFC 1350), with the window size option (RFC 7440). You can
promote a new release while devices are downloading, and each transfer stays on the release that it
began with. With `--boot-gap`, so does each whole boot.

## Running it

    stet build

    mkdir -p /tmp/boot/v1 /tmp/boot/v2
    echo one > /tmp/boot/v1/fw.bin
    echo two > /tmp/boot/v2/fw.bin
    tmp/main promote v1 --root /tmp/boot
    tmp/main serve --root /tmp/boot --host 127.0.0.1 --port 6969 &
    sleep 1

    curl -s tftp://127.0.0.1:6969/fw.bin    # one
    tmp/main promote v2 --root /tmp/boot
    rm -r /tmp/boot/v1
    curl -s tftp://127.0.0.1:6969/fw.bin    # two
    kill $!

`stet release` writes a build to ship, in out/.

- **Stage** a release as a folder in the root. Once it's promoted, don't edit it, but stage another.
- **Promote** it with `promote`, whether or not the server is running. That checks the release, syncs
  it to disk, and then saves its name in the file `current`, which the server reads at each request.
  To roll back, promote the old one.
- **Remove** any release but the current one whenever you like. Transfers that are using it finish,
  since each holds its file open. (That takes a local disk. On NFS, they may fail.) With
  `--boot-gap`, first wait for its boots to end, as shown below.

The port is 69 by default. If the machine has several addresses, give `--host` the one that devices
use, so that replies come from it. Each transfer answers from a new port, takes two file descriptors
and logs one line to standard error. TFTP has no authentication, so keep it on a trusted network.

A window is at most 64 blocks of 512 bytes. What isn't acknowledged is sent again after a timeout,
and a device is dropped after 10 attempts with no progress. The timeout is a second, but grows for a
slow device, up to 300 ms for each block of its window. Uploads and text mode are refused, and other
options are declined. NOTES.md has the finer rules.

A device that loses the end of each window, and says nothing until it's sent again, isn't slow. From
the second time that it answers a first resend within 100 ms, and stops short of that burst's end, the
timeout goes back to a second. So it needs about a second for each bufferful, and does far better with
a window that fits its buffer. **One that takes 100 ms or more to answer, or only answers at a timeout
of its own, is taken to be slow,** and may need minutes.

Block numbers go on from 65,535 to 0, so a file of 65,535 full blocks (32 MiB less 512 bytes) or more
needs a client that does the same. A datagram that the network holds back for a whole 65,536 blocks
can't be told from a new one.

A file is read once through before the first answer, to take a checksum of each block. That takes
about 0.2 s for 512 MiB that's in the cache, and memory of 1/64 of its size. Transfers of one file
that overlap share both.

## Asking again from one port

Once a port makes a new request, served or refused, it's sent nothing more of its earlier transfers.
A request that's ignored as a repeat doesn't count. If the device then acknowledges more of an earlier
transfer, the network must have repeated a request, so that transfer goes on.

**Blocks that are already on their way can't be called back.** A burst that began before the server
read the request may arrive after it, and so may a refusal of the previous request. The device may
take either for its answer. An acknowledgment that the request overtakes, on the network or in a busy
server, counts as a later one. To be safe from all these, a device has to use a new port each time.

## Symbolic links

If a requested name meets a link, as its last part or as a folder on the way, the device is sent the
file that the name leads to. A relative target is taken from the folder that really holds the link.
It may have `.` and `..` parts, though the name that a device sends may not.

| The name | Its answer |
|-|-|
| leads to nothing, or to a folder | error 1, so that a boot loader tries its next choice |
| leads to a file that's open for writing, or the disk fails | error 0 |
| needs more than 8 links in all, or meets a loop | error 2 |
| **leads out of its release,** even to another release | error 2 |
| meets a link and can't be served for any other reason | error 2 |

The log gives the reason for each. To share a file between releases, use a hard link or a copy. A
target may go out and straight back in, as `/tmp/boot/v1/fw.bin` and `../v1/fw.bin` do in v1, but it
stops working in a copy named v2. `promote` doesn't check where links lead, and they aren't listed in
SHA256SUMS.

Changing or removing a link has no effect on a running transfer. Other devices are served while links
are being followed. Eight of the longest targets take about 20 ms, or a second if they lead 16,000
folders down. Meanwhile the request holds one more file descriptor for each 512 bytes of its path.

## Keeping a boot on one release

Each file of a boot is a transfer of its own, so a promotion can fall between a device's kernel and
its root file system. `serve --boot-gap SECONDS`, from 1 to 3,600, prevents that.

- A device is an IP address. Its boot begins, on the current release, with its first read request
  that's served or gets error 1. That name is its first file, found or not. Other refusals begin no
  boot. Its other files then come from that release, whatever is promoted.
- The boot ends SECONDS after its last transfer ended or its last read request was refused.
- Asking for the first file again means that the device has restarted, and begins a new boot. So a
  rollback reaches a device that keeps crashing. That goes by the name that was asked for, so asking
  for the same file by another name isn't a restart. The device may use the same ports as before.
- Once a boot's release is removed, its other requests get error 0, even if its name is used again.

Add `--status-port N`, and `status --port N` prints each boot's address and release, oldest first.
That port is on 127.0.0.1 alone. If `status` has no whole answer in 5 seconds, it lists nothing and
exits with 1, so test its exit code. With a server that has `--boot-gap 30 --status-port 6970`, this
promotes v2, waits until no boot is on v1, and removes it unless you've rolled back to it meanwhile:

    tmp/main promote v2 --root /tmp/boot && {
      until boots=$(tmp/main status --port 6970) &&
          ! printf '%s\n' "$boots" | cut -d ' ' -f 2- | grep -xF v1 > /dev/null; do
        sleep 1
      done
      current=$(cat /tmp/boot/current) && if [ "$current" = v1 ]; then
        echo "v1 is current, so it wasn't removed"
      else
        rm -r /tmp/boot/v1
      fi
    }

Nothing locks out a promotion between that last call of `status` and the end of `rm`. **A rollback
that lands just then can still lose v1,** so stop the recipe first if you can. After a rollback, it
goes on waiting for as long as some device is booting from v1.

The limits of a boot are these:
- Devices that share an address count as one.
- **A device whose first request differs from one start to the next isn't seen to restart.** It stays
  on its release until it pauses for the gap, or asks for its boot's first file. The same can happen
  if its first request once got error 0 or 2, since its next request then began the boot.
- A device may get two releases if it changes address, pauses for longer than the gap or asks for
  its first file twice, or if the server restarts.
- A device that restarts before it has acknowledged any of its first file, and asks from the same
  port, is taken to be repeating its request. It stays in its boot while that transfer lasts.
- A restart isn't seen until the old boot's first file has been checksummed. Until then, a request
  that the old boot had already made from the same port is still a repeat.
- While a listed release is being removed, a file that has gone may be "not found".

A boot between transfers takes about 400 bytes besides its first file's name, and no file descriptor.
But if the system doesn't report when a folder was created, as before Linux 5.8, each release that
has boots takes one. A call of `status` pauses the server for about 15 ms with 50,000 boots, and 60 ms
with 500,000.

## Unfinished releases

Give each release a list of its checksums, named SHA256SUMS. Make it at the release's top, where the
release was built, and copy it before the other files:

    find . -type f -exec sha256sum {} + > SHA256SUMS

The list is optional, but **without one, an abandoned copy can't be told from a whole one.** Only
promotion checks it. A line that begins with a backslash is bad. `sha256sum` writes one for a name
with a backslash or a line break in it, so don't use such names.

`promote` refuses a release:
- that has no regular file at any depth, besides its list;
- that has a file open for writing, where that can be told (see below);
- that has a list and doesn't match it. Each name must be a regular file with that checksum, reached
  by no link, and every other regular file must be listed.

A refusal exits with 1 and leaves the current release as it was. Standard error gives the reason,
and the file or line at fault.

## What's proved

Of the data that a device is sent (src/server.stet, transfer.stet, releases.stet, links.stet and
image.stet):
- Every data packet of a transfer goes to the device that asked, and is from the one file that was
  opened when that transfer began. A running transfer opens no file.
- That file was looked up by the name that the request gave, from the folder of the release that
  `current` named both just before and just after. In a boot, it's the boot's release instead.
- The lookup opens nothing outside that folder. It first opens the name just as it is, and goes on
  only if that meets a link or is denied. It then follows the name at most twice, and reads at most 8
  links each time. That this leads to the right file of the release, and ends, is only tested.
- Each block goes out under its own number. It's the right piece of that file, if nobody writes to
  the file and the transfer has its true size. That it has the true size is only tested.
- Blocks go out in bursts. A burst's blocks are handed to the socket in order, and none is left out.
- Only the blocks that the window's rules, below, ask for are sent. Those alone decide when a transfer
  is finished or dropped for silence. They're told of every burst, and of no acknowledgment but the
  device's own.
- Any request but a repeat marks its port's running transfers as left, and a burst only begins if its
  transfer has just been found to have no such mark. That the mark stays until the device acknowledges
  more, and then goes, is only tested.

Of the window's rules about what to send and when (src/window.stet and pace.stet):
- No block is skipped. Only a block that was sent can be acknowledged, and a transfer finishes only
  when its last block is. However stale an acknowledgment is, up to 65,535 blocks, nothing past the
  block that it meant is taken to have arrived.
- Every resend starts just past the last acknowledged block, and stays inside the window.
- An acknowledgment that isn't for a block in flight changes nothing, not even a timer.
- The timeout starts at a second. After progress it's twice the time that the device has just
  needed, but at most 300 ms for each block of the window, and never under a second. It's a second
  for a device that has again stopped short within 100 ms of a first resend.
- Without progress, bursts are a timeout apart, and the server gives up after the tenth.
- Progress starts that count again. The next burst is due at once if nothing is in flight, and
  otherwise in 20 ms to a timeout. Up to that timeout, it's at least twice the longest pause that
  the device has made between acknowledgments with no burst in between.

Of boots (src/boots.stet, releases.stet and status.stet):
- The server keeps a table of boots. While a boot is going on, the table gives that boot's release for
  any file but its first. That it records the first file, and is asked about the right name at the
  right time, is only tested.
- The file is then opened in a folder with that release's name and identity. That an identity tells
  a new folder from a removed one is only tested.
- A new boot is put in the table, and `current` is then seen to still name its release, before its
  first file is opened.
- One device's request never changes another's release, and tidying drops no boot that's going on.
- The table's list has every boot that's going on. Sending and printing it are only tested.
- The status port does nothing to the table but list it, and uses no file.

Of the rest:
- Serving never changes a file.
- A promotion writes nothing but `current`, and only after it has synced the release. It writes
  nothing unless that release has passed its checks, and a second look after the sync. That the
  second look notices a change is only tested.
- To pass, a regular file besides the list must have been found. If a list was found, each regular
  file that was found is in it, and each listed file was opened in the release and gave its line's
  checksum. Finding the files, reading the list and working out a checksum are only tested.
- A request reads its file's size and time before it tests for a writer. That test is of the path
  that the file was opened by, and not of a link to it.
- The table of running transfers never has more than 1,000 for one address.
- A transfer doesn't start while that table has one that sends another file to the same port.

**It isn't proved that a device gets the file that it last asked for.** If it uses a port again, it
may take a block that was already on its way for the answer.

These proofs say what may be sent, and not that a request is ever answered. They take on trust that
an open file stays the same file, and that `io.Folder` lets no name lead out of a folder. Outside a
boot, they know a release only by its name.

## What's checked at run time

Each time that a block is about to be sent, it's compared with its checksum from the start of the
transfer, and the file's size and modification time with what they were then. If any differs, the
transfer ends with an error. So an overwritten block isn't sent, even if the file's time is put back
or its release is removed. It's proved that no block skips its checksum, and that reading an
unchanged file gives the right ones. Sharing them among transfers is only tested.

A file that any program has open for writing is refused, by the server and by `promote`. Only Linux
can tell, for a file on a local disk, and only if the user owns the file or is root. Otherwise a
half-written file may be served, and so may one whose writer gave up. A writer that comes between
that test and the checksums is noticed by the file's size or time. So it may be missed if it puts the
time back, or if the disk's times are coarser than 20 ms, as FAT's are. A block's checksum is XXH64,
which catches accidents, but not a forgery.

## What's only tested

- That a valid request is answered and its whole file arrives, what a refusal says, how the mode and
  the options are read, and that the server keeps to the window's times.
- That a loss in the middle of a window is mended without waiting for the timeout.
- That a quick device whose buffer is smaller than its window needs about a second for each bufferful.
- That a name with `..` is refused, and that a transfer outlasts promotions, removals and changed links.
- Where links lead, against the simulated system's own way of following them. That a request gets the
  old file or the new wherever a link is replaced among its steps, and that no chain holds up others.
- That a repeated request is ignored, and that silent devices don't hold up others.
- That a port that keeps asking is only sent blocks for its latest request, and that one is answered.
- That a transfer is in the table under the right port and file until it ends, and that it makes way
  for a device that starts over, even when two do so at once.
- That a half-written file isn't served, wherever its writer comes among a request's steps.
- That a whole release is promoted, and that one with a writer, or that changes meanwhile, isn't.
- That a user who can't tell about writers can still serve and promote, on a simulated disk.
- That a promotion is all or nothing through crashes, power cuts and disk errors.
- When a boot begins and ends, against a plain model. That requests at the same moment share a boot,
  and that a release that isn't listed can go, wherever a promotion comes among a request's steps.
- That each start of a device gets the release that's current then, whichever ports it uses
  and whichever of its files that release lacks.
- That `status` prints a whole list in order or nothing, and that its callers hold up no device.
- That resends don't snowball. The server's own loop runs against four kinds of device, with windows
  of up to 64, on a model network that loses, repeats and delays packets.
  - Each of up to eight faults costs at most three windows of resends.
  - A device that acknowledges each block at a steady pace, of up to 900 ms, is sent nothing twice
    if the network has no faults.
  - If the network has faults, that device's slowness costs at most three windows more. So does a
    pause of one length every few blocks, with no faults. Both need repeats to be discarded at once.
  - A device or a link that takes up to 150 ms over every packet, repeats included, gets its file
    for at most 20 windows of resends. With one fault, that's tested up to 75 ms.
  - **A slower device than these may still be sent repeats until it's dropped.** So is one that
    acknowledges nothing of its first window for ten seconds.
- On the built program: curl as a client, a 70 MiB image, a crowd that asks for one of 1 GiB,
  downloads with losses while releases come and go, files overwritten in place, 500 silent devices,
  running out of file descriptors, 2,000 boots with 256 of them, more releases in use than there are
  descriptors, devices that ask again during files of 33 MiB and 4 GiB, the recipe above among
  rollbacks, the longest chains of links, and lists from `sha256sum`. These scripts need that, GNU
  `stat` and Python 3.
