# Notes

## Open questions
None.

## Rules that must always hold
These hold within the limits that README.md lists.

1. A device never gets a mix of two images. Every block, resent or not, comes from the release that
   was current when its transfer began, or with `--boot-gap` when its boot did. A rollback reaches a
   device that restarts with the same first request.
2. One port is never sent two files at once, and once it has asked anew, it's never resent blocks of
   a transfer that it has abandoned.
3. No data is skipped. After a loss, sending resumes just past the last acknowledged block, and a
   transfer only counts as finished once its last block is acknowledged.
4. Resends never become a flood, whatever duplicate or stale acknowledgments come, and the slow
   devices that README.md describes still get their files.
5. Nobody holds up another device or stops the server. That goes for a silent device, which is
   dropped, for any number of boots that are between transfers, for any chain or loop of links, and
   for anything that's sent to the status port.
6. A device can read only the files of the current release, or of its boot's, and can change nothing.
   Nothing that's sent to the status port can change a boot.
7. A promotion happens completely or not at all, and outlasts a restart. One that's refused changes
   nothing that devices are sent, and a release with a list is refused unless its files match it.
8. Once another release has been promoted, an old one that `status` then doesn't list can be removed
   without breaking any boot, unless it's promoted again.

## Other rules

### Requests
- A file's name is UTF-8, and may begin with one slash. A name with an empty, `.` or `..` part gets
  error 2.
- With no current release, or a failing disk, a device gets error 0 and not "file not found".
- A window size that isn't a number from 1 to 65,535 is declined, and blocks go one at a time.
- A packet of over 1,500 bytes is ignored.
- A request gets no answer if its address already has 1,000 transfers, or the server is out of file
  descriptors. The device is expected to ask again. Under a memory limit, there's also room for only
  one transfer for each 128 KiB. So rule 5 holds until silent devices use up one of those, and then
  others wait for some to be dropped.
- SIGTERM or SIGINT stops the server at once, and running transfers have to start over.

### Acknowledgments
- After progress, the timeout is twice the time that the device has just needed, within the bounds
  that README.md gives. It goes back to a second for a quick device that keeps losing its window's end.
- An acknowledgment from the middle of a window is answered once 20 ms pass without a later one. A
  device that has paused between acknowledgments gets twice its longest pause, and one that stops
  short twice running gets twice the time that it took to answer. Neither gets more than a timeout.
- To learn whether a device is slow, that wait is a whole timeout after an acknowledgment of block
  1. So it is after three such answers with no acknowledgment of a whole window at once, and if that
  wait brings nothing, after 12 more, then 48, and so on.
- A duplicate acknowledgment never brings a resend, so if the first block of a window is lost,
  recovery waits for the timeout.
- If an acknowledgment stops exactly where a resend's repeated blocks did, it's taken for the
  device's answer to those repeats, and only new blocks follow. If it did mean a loss, the timeout
  resumes just past it.
- An acknowledgment from anyone but the transfer's device gets error 5, and acknowledges nothing.

### A port that asks again
- A port's latest request is ignored if it's repeated before any acknowledgment. After one, or once a
  later request has begun a new boot, it starts a new transfer.
- Any other request abandons its port's earlier transfers, even an upload or one that gets no answer
  from a full server. An abandoned transfer doesn't even send its first block, but uses up its
  attempts in silence.
- If a port asks for a different file than it's being sent, or for the same name after a promotion,
  the new transfer waits for the old one. That one is dropped as soon as it waits in vain for an
  acknowledgment. So a device that wants two files at once has to use two ports.

### Files that change
- Changing a file's size or modification time ends the transfers that are reading it. If both are
  kept, a transfer ends when it comes to a block that has changed, and otherwise finishes.
- A request for a file that is open for writing gets error 0. Once the writer has closed it, it's
  served as it then is. If the file's time is within 20 ms of now, the answer waits for 20 ms.

### Links
- A link counts toward the 8 each time that a name passes through it.
- Changing or removing a link has no effect on a running transfer.
- A link's target needn't be UTF-8, and inside the release it may have `.`, `..` and doubled slashes.
  One that goes on past a file or a missing name, even by `..` or a last slash, leads to nothing.
- A target may leave its release only to come straight back, through the folders above it, or by an
  absolute `--root` spelled just as that was given. The first needs /proc on Linux.
- A name gets error 2 if its links lead out of the release in any other way, whether to a file, a
  folder or nothing, or if they lead to a pipe, a socket or a device.

### Boots
- A device's read requests are taken in the order that they arrive. While one may begin a boot, the
  later ones wait until its file has been checksummed or it has been refused. `status` lists the
  device meanwhile.
- A read request that gets no answer for lack of file descriptors keeps a boot going, as a refused
  one does. An upload doesn't, nor does a request that's ignored.
- Asking for the first file in text mode isn't a restart. A restart that gets error 0 or 2 ends the
  old boot, and begins no new one.
- A transfer that was running when its device restarted keeps neither boot going, and isn't listed.
  If it had been answered and nothing of it acknowledged, it's abandoned.
- A release that has been renamed counts as removed.
- The status port is TCP. It answers 8 callers at a time, and gives each 5 seconds. One that has
  sent anything by its turn, or closed its end, gets no answer.

### Promotion
- Slashes at the end of a release's name are ignored. A release can't be a symbolic link, or have a
  line break in its name.
- A release isn't promoted if anything in it comes, goes, or changes its size or modification time
  while `promote` is checking and syncing it.
- A line of a list has 64 hex digits in either case, a space, a space or `*`, and a name, which may
  begin with `./`. Any other line is bad, even an empty one, and so is a name with another empty,
  `.` or `..` part. The last line needn't be ended. A line for the list itself is ignored, and a file
  that's listed twice has to match both lines.
- A list has to be a regular file that can be read, and so does each file that it names, reached by
  no link. Links, pipes and folders needn't be listed. A folder that the user can't read is refused
  only in a release with a list.
