# Reviews

Bugs 1, 2, 6, 7, 9 and 10 have been mended, and so has the recipe's removal of the current release.
Bugs 3, 4, 5 and 8 still stand.

## 2027-01-06, of 0b88885

Five bugs, each seen on the built program. In every case v1 is current at first, and v1 and v2 each
have their own `k`, `d` and `r`, of 5,000 bytes unless a size is given.

### Bugs, worst first

1. **A device that asks for a large file can get its previous file instead, with no error.**
   - Input: v1's `r` has 4 GiB, and its `cfg` has 11 bytes. A device fetches `cfg` from port 2070,
     and its one acknowledgment is lost. It at once asks for `r` from that port, here by
     `curl --local-port 2070`. An `r` of 512 MiB will do, if it's asked for 0.9 s after `cfg`.
   - Right: it gets `r`, as it does when `r` is small. By NOTES.md, once a port has asked for another
     file, the old transfer "is dropped as soon as it waits in vain for an acknowledgment".
   - Seen: `cfg` was sent again. curl gave its 11 bytes as `r`, and exited with 0.
   - It also mixes a boot, against rule 10. With `--boot-gap 30` and a v2 `k` of 512 MiB, a device
     asks for `k` with a window of 4, acknowledges the options and crashes. v2 is promoted, and 0.9 s
     after the crash it asks for `k` from the same port. It got all of v1's `k`, and then v2's `d`.

2. **A device that restarts, and uses the same ports again, can boot from two releases.**
   - Input: with `--boot-gap 30`, a device fetches `k` from port 2070. It asks for `d` from 2071, and
     crashes before it acknowledges anything. v2 is promoted. The device restarts, at once or 5 s
     later, and fetches `k` from 2070, `d` from 2071 and `r` from 2072. No packet is lost.
   - Right: all three are v2's. The second `k` began a new boot, and every file of a boot comes from
     its release (rule 10). NOTES.md has a repeated request ignored, but this is the new boot's first
     request for `d`. README.md promises that a rollback reaches just such a device.
   - Seen: it got v2's `k`, **v1's `d`** and v2's `r`, with no window and with one of 4. `status`
     listed it on v2 alone.

3. **README.md's recipe removes a release that's in use, if its name isn't UTF-8.**
   - Input: the current release is named by the bytes `v` and 0xE9, which is "vé" in Latin-1. With
     `--boot-gap 30`, a device fetches `k`. The recipe is run with that name in place of v1.
   - Right: `status` prints the release's name, so the recipe waits for the boot (rule 11). Or else
     `promote` refuses such a name.
   - Seen: `status` printed `v` and the bytes F4 8F BB A9. The recipe removed the release at once,
     and the device got error 0 for `d`.

4. **A link into its own release is refused for a doubled slash.**
   - Input: `/x/alias` is a link to the root, and the server has `--root $ROOT`, where `ROOT` is
     `/x/alias/`. `ln -s $ROOT/v1/k $ROOT/v1/l` makes a link to `/x/alias//v1/k`. A device asks for `l`.
   - Right: it gets `k`. By NOTES.md, a target may have doubled slashes, and may come back by an
     absolute `--root` as that was given.
   - Seen: error 2, as for `/x/alias/./v1/k`. The target `/x/alias/v1/k` is served, and so is a doubled
     slash in the root's real path.

5. **A stranger's acknowledgment can end a transfer.**
   - Input: a device has been sent block 2 of `k`. v2 is promoted, and the network repeats the
     device's request. 0.1 s later, another address sends an acknowledgment to the transfer's port.
     After 0.1 s more, the device acknowledges block 2.
   - Right: it gets the rest of v1's `k`, as it does with no stranger. By NOTES.md, such an
     acknowledgment "gets error 5, and has no other effect".
   - Seen: the transfer was dropped, and the device was sent block 1 of v2's `k` from a new port.

### Named gaps, for the owner to decide

README.md or NOTES.md names each of these. I tried them, and they could hurt.
- **A device that asks for its first file just once can still get two releases.** If the network
  repeats that request after block 2 and a promotion, it counts as a restart. The device got v1's `k`
  and v2's `d`.
- **A list doesn't cover links, though they now decide what's sent.** A release with a matching list
  was promoted with a link missing (error 1), and with one changed to lead to `d` (served as `d`).
- **`promote` doesn't warn of a link that leads out.** After `cp -a v1 v3`, an absolute link that was
  served in v1 gets error 2 in v3.
- With no list, a copy that was cut to 2,048 bytes was promoted, and served as whole.
- A restart of the server, or a pause of over the gap, gave a device two releases. After the restart,
  `status` listed nothing, so the recipe wouldn't wait.
- With 1,024 file descriptors, 40 requests for a chain that leads 16,000 folders down left another
  device unanswered for about 2 s, despite rule 15. No real tree is that deep.

### Tried, with no fault

- 22,500 names in 150 random trees of links, against a model and the bytes that the system reads.
  Names with `..`, slashes, a line break or 1,400 bytes. Crowds of 300 and 900 requests for a loop.
- 60 devices at once, with windows of 2 to 64, 4% loss each way and stale acknowledgments, during
  1,084 promotions, four at a time. A silent device, and odd window sizes.
- Sizes around 0, 512 bytes and 65,536 blocks, and file times before 1970 and far ahead.
- A file that's open for writing, or is cut short, overwritten, replaced, relinked or removed in use.
- Promoting odd names, a link, and a release with a pipe, a loop and a dangling link.

I didn't try very slow devices, a datagram that's 65,536 blocks late, another user, NFS or FAT.

## 2027-01-06, of 1bdf35c

A second review of the same code, so the bugs above still stand. It found five more, each seen on the
built program, and numbered on from those. In every case v1 is current at first.

### Bugs, worst first

6. **A rollback may never reach a device that keeps crashing, or may give it two releases.**
   - Input: the server has `--boot-gap 30`. v1 has `default` and `k`, and v2 also has `board`. A boot
     loader asks for `board`, then for `default` if that's not found, and then for `k`. The device
     restarts every 5 s, and each request is from a new port. It boots once, v2 is promoted, it boots
     twice, and v1 is promoted again.
   - Right: it next boots from v1. By README.md, "a rollback reaches a device that keeps crashing",
     and none of the limits that it lists applies.
   - Seen: it got v2's `board` and `k` on all 13 further restarts, over twice the gap, and `status`
     kept listing v2. Once v2 was removed, it got error 0.
   - A loader that asks for an optional `env`, which only v2 has, and then for `k` and `d`, got
     **v2's `env` with v1's `k` and `d`** after the same steps.
   - The server keeps to the letter of its rule about a first file here, so the owner has a say too.

7. **A device that restarts during a file of over 32 MiB can get a corrupt image, with no error.**
   - Input: `r` has 33 MiB of random bytes. A device fetches it from port 2070 with a window of 64,
     and crashes once it has acknowledged block 65,600. About 0.99 s later it asks again from that
     port, here by `curl --local-port 2070`. Nothing is promoted, and no packet is lost or held back.
   - Right: it gets `r`. No data is skipped (rule 2), and the one limit that's given for block numbers
     is a datagram that the network holds back.
   - Seen: curl gave a file of the right size and exited with 0, but its blocks 75 to 128 were `r`'s
     65,611 to 65,664. Of 39 tries, 4 were corrupt, and 2 more stuck after block 1 until curl's limit
     of 20 s. It takes close timing, and a client that accepts a block from any port, as curl 7.88 does.

8. **A request for a file that another program has a lease on stops the whole server for 45 s.**
   - Input: a program opens `k` for writing, takes a lease by `fcntl(F_SETLEASE, F_WRLCK)`, and doesn't
     give it up when asked. A file server may hold one for a client that has gone. Device A asks for
     `k`, while B is in the middle of `r`.
   - Right: A gets error 0, since `k` is open for writing, and B isn't held up.
   - Seen: B's next block came 45 s later, which is the system's time for breaking a lease. Meanwhile
     `status` exited with 1. A lease by a program that only reads `k` stalls other devices too.

9. **A quick device that loses the end of each window takes minutes over 200 KB.**
   - Input: a device asks for 200,000 bytes with a window of 64, but its buffer keeps only the first 32
     packets of a burst. It acknowledges a whole window, or a burst's first unexpected block, in about
     5 ms. It acknowledges again after 5 s with no progress.
   - Right: about 13 s, which is a timeout for each 32 blocks. By README.md, "the timeout is a second,
     but grows for a slow device", and this one isn't slow.
   - Seen: 143 s. The server waited 1, 2 and 4 s, and then up to 15 s between bursts, leaving a new
     acknowledgment unanswered for 10 s. With a window of 16 and a buffer of 8 it took 234 s, and with
     a window that fits the buffer, 0.1 s.
   - The owner once settled that the timeout stays as it is, but that question was about slow devices.

10. **A port that has asked for a missing file is still sent its previous one.**
    - Input: a device fetches a `cfg` of 5 bytes, and its one acknowledgment is lost. It asks for
      `none` from the same port, and gets error 1.
    - Right: by NOTES.md, once a port asks for a different file, the old transfer "is dropped as soon
      as it waits in vain for an acknowledgment".
    - Seen: block 1 of `cfg` came nine more times, while a loader would be trying its next choices.

### Gaps, for the owner to decide

I tried each of these. None breaks a stated rule, but they could hurt.
- **README.md's recipe removes the current release after a rollback.** While it was waiting for v1's
  boots, v1 was promoted again. When they ended, it removed v1, and the next request got error 0.
- **A restart of the server can mix later boots too.** It was restarted between a device's `k` and `d`,
  and the device then kept restarting within the gap. After each later promotion, it once got the old
  release's `k` with the new one's `d` and `r`.
- **A device whose first file has a new name is stuck for as long as it keeps asking.** It fetched v1's
  `k5`, and v2 was promoted. It asked for v2's `k6` each second, and got error 1 well past the gap.
- **A slow promotion undoes a later rollback.** While `promote v3` was checking 2 GiB, `promote v1`
  printed "promoted v1". Two seconds later, v3 was current.
- As README.md warns, a device that takes 170 ms over each block is dropped if its window is 64.

### Tried, with no fault

- 288 devices with four ways of acknowledging, windows of 2 to 64, up to 3% loss, a round trip of up
  to 100 ms and up to 30 ms a packet. Devices that take 9 s a block, or 0.6 s with a window of 16.
- Each limit of 10 to 33 file descriptors, with links, a writer and a missing file. `status` on a
  server that's full. 80,000 boots with the log unread, which left no descriptor open.
- IPv6, `--host localhost`, and a second server on the same port. Empty, short and oversized packets
  at both ports, 30,000 damaged requests, and names that imitate escaped dots and slashes.
- 1,500 promotions on tmpfs, two thirds of them killed partway. A writer that opened a file 2.5
  million times among requests, and one that had mapped it.
- Lists with odd names, 300 nested folders, a release inside another, and 100,000 files, in 4 s.

I didn't try another user, a memory limit, an address besides loopback, a real power cut, NFS or FAT.
