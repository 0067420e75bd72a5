# Notes

## Open questions
- **May a file have more than 65,535 blocks (32 MiB)?** RFC 1350 doesn't say. Firmware is often
  larger, so block numbers go on from 65,535 to 0, as most clients expect. The price is that a
  datagram that the network holds back for a whole 65,536 blocks looks like a new one, to the server
  and to the device alike. Rules 2 and 4 assume that this doesn't happen.
- **Is a boot that fetches several files one transfer?** It's taken to be one transfer for each
  file, since TFTP has nothing that ties requests together. So a promotion can fall between a
  device's kernel and its root file system. Parts that have to match belong in one file.

## Rules that must always hold
1. A device never gets a mix of two images. Every block, resent or not, comes from the release that
   was current when its transfer began.
2. No data is skipped. A transfer only counts as finished once its last block is acknowledged.
3. After a loss, sending resumes just past the last acknowledged block.
4. A duplicate or stale acknowledgment never sets off a flood of resends.
5. A device that goes silent is dropped, and doesn't hold up the others.
6. A device can read the files of the current release and nothing else, and can change nothing.
7. A promotion happens completely or not at all, and outlasts a restart.
