# Reviews

## 2027-01-06, of 0b88885

Five bugs, each seen on the built program. In every case v1 is current at first, and v1 and v2 each
have their own `k`, `d` and `r`, of 5,000 bytes unless a size is given.

### Bugs, worst first

1. **A device that asks for a large file can get its previous file instead, with no error.**
   - Input: v1's `r` has 4 GiB, and its `cfg` has 11 bytes. A device fetches `cfg` from port 2070,
     and its one acknowledgment is lost. It at once asks for `r` from that port, here by
     `curl --local-port 2070`. An `r` of 512 MiB will do, if it's asked for 0.9 s after `cfg`.
   - Right: it gets `r`, as it does when `r` is small. By NOTES.md, once a port has asked for another
     file, the old transfer "is dropped as soon as it waits in vain for an acknowledgment".
   - Seen: `cfg` was sent again. curl gave its 11 bytes as `r`, and exited with 0.
   - It also mixes a boot, against rule 10. With `--boot-gap 30` and a v2 `k` of 512 MiB, a device
     asks for `k` with a window of 4, acknowledges the options and crashes. v2 is promoted, and 0.9 s
     after the crash it asks for `k` from the same port. It got all of v1's `k`, and then v2's `d`.

2. **A device that restarts, and uses the same ports again, can boot from two releases.**
   - Input: with `--boot-gap 30`, a device fetches `k` from port 2070. It asks for `d` from 2071, and
     crashes before it acknowledges anything. v2 is promoted. The device restarts, at once or 5 s
     later, and fetches `k` from 2070, `d` from 2071 and `r` from 2072. No packet is lost.
   - Right: all three are v2's. The second `k` began a new boot, and every file of a boot comes from
     its release (rule 10). NOTES.md has a repeated request ignored, but this is the new boot's first
     request for `d`. README.md promises that a rollback reaches just such a device.
   - Seen: it got v2's `k`, **v1's `d`** and v2's `r`, with no window and with one of 4. `status`
     listed it on v2 alone.

3. **README.md's recipe removes a release that's in use, if its name isn't UTF-8.**
   - Input: the current release is named by the bytes `v` and 0xE9, which is "vé" in Latin-1. With
     `--boot-gap 30`, a device fetches `k`. The recipe is run with that name in place of v1.
   - Right: `status` prints the release's name, so the recipe waits for the boot (rule 11). Or else
     `promote` refuses such a name.
   - Seen: `status` printed `v` and the bytes F4 8F BB A9. The recipe removed the release at once,
     and the device got error 0 for `d`.

4. **A link into its own release is refused for a doubled slash.**
   - Input: `/x/alias` is a link to the root, and the server has `--root $ROOT`, where `ROOT` is
     `/x/alias/`. `ln -s $ROOT/v1/k $ROOT/v1/l` makes a link to `/x/alias//v1/k`. A device asks for `l`.
   - Right: it gets `k`. By NOTES.md, a target may have doubled slashes, and may come back by an
     absolute `--root` as that was given.
   - Seen: error 2, as for `/x/alias/./v1/k`. The target `/x/alias/v1/k` is served, and so is a doubled
     slash in the root's real path.

5. **A stranger's acknowledgment can end a transfer.**
   - Input: a device has been sent block 2 of `k`. v2 is promoted, and the network repeats the
     device's request. 0.1 s later, another address sends an acknowledgment to the transfer's port.
     After 0.1 s more, the device acknowledges block 2.
   - Right: it gets the rest of v1's `k`, as it does with no stranger. By NOTES.md, such an
     acknowledgment "gets error 5, and has no other effect".
   - Seen: the transfer was dropped, and the device was sent block 1 of v2's `k` from a new port.

### Named gaps, for the owner to decide

README.md or NOTES.md names each of these. I tried them, and they could hurt.
- **A device that asks for its first file just once can still get two releases.** If the network
  repeats that request after block 2 and a promotion, it counts as a restart. The device got v1's `k`
  and v2's `d`.
- **A list doesn't cover links, though they now decide what's sent.** A release with a matching list
  was promoted with a link missing (error 1), and with one changed to lead to `d` (served as `d`).
- **`promote` doesn't warn of a link that leads out.** After `cp -a v1 v3`, an absolute link that was
  served in v1 gets error 2 in v3.
- With no list, a copy that was cut to 2,048 bytes was promoted, and served as whole.
- A restart of the server, or a pause of over the gap, gave a device two releases. After the restart,
  `status` listed nothing, so the recipe wouldn't wait.
- With 1,024 file descriptors, 40 requests for a chain that leads 16,000 folders down left another
  device unanswered for about 2 s, despite rule 15. No real tree is that deep.

### Tried, with no fault

- 22,500 names in 150 random trees of links, against a model and the bytes that the system reads.
  Names with `..`, slashes, a line break or 1,400 bytes. Crowds of 300 and 900 requests for a loop.
- 60 devices at once, with windows of 2 to 64, 4% loss each way and stale acknowledgments, during
  1,084 promotions, four at a time. A silent device, and odd window sizes.
- Sizes around 0, 512 bytes and 65,536 blocks, and file times before 1970 and far ahead.
- A file that's open for writing, or is cut short, overwritten, replaced, relinked or removed in use.
- Promoting odd names, a link, and a release with a pipe, a loop and a dangling link.

I didn't try very slow devices, a datagram that's 65,536 blocks late, another user, NFS or FAT.
