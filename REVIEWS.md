# Reviews

## 2027-01-09, of 5c96d18
Two bugs, both on a server that's short of memory. I saw no wrong byte, checksum or mode, no lost data and no panic.

### Bugs
**1. A full server refuses `CANCEL`, `REVOKE`, `WITHDRAW` and `PRUNE` after a restart.**
- *Input.* Start with `STET_MEMORY=64M`. Publish `t`, whose one file inserts `license`. Publish `big`, with the 20,000 files `theme/assets/file-N.css`, each made of the data `/* `, an insert of `license`, and the data ` */`. Send `DETAILS` with a 20,000-byte license and `BEGIN` of `t` for one buyer after another, until `ERR down` (1,038 sales). Stop the server with SIGTERM, start it again, and send `CANCEL` with any of the ids.
- *Right answer.* `OK`. README.md and NOTES.md say that a full server takes these commands, with just two exceptions: a `PRUNE` of very many editions, and a server with under 32 MB. This is neither.
- *What it did.* `ERR down`, and the id went on working. `REVOKE`, `WITHDRAW` and a `PRUNE` of one edition each did the same as the first command after a start, at every start. The second or third try succeeded. The log then said that compaction had failed, and that "the journal will keep growing".
- It also happens with 10,000 files. With 128M, that input passed, but `CANCEL` and `REVOKE` were both refused in a run that had one edition of 100,000 parts, one of 20,000 files, and licenses from 10 bytes to 1 MiB.

**2. After buyers have downloaded, a nearly empty server says that it's full until it's restarted.**
- *Input.* Start with `STET_MEMORY=64M`. Publish `t`, with 10,000 files that are made as above. For each of 2,500 buyers, send `DETAILS` with the license `Licensed to N`, then `BEGIN`, and then `GET id 0 1`. Publish the same files again.
- *Right answer.* `OK 2`. `ERR down` means that the server is full or its disk has failed, and README.md says that the cache shrinks when memory is short. Here the saved data takes 4 MB of the 64.
- *What it did.* `ERR down`, to three tries over 40 seconds with no other client, in a process that held 52 MB. After a restart it held 14 MB, and the same upload got `OK 2`, `OK 3` and `OK 4`. With 128M, 20,000 files and 3,000 buyers, the upload was accepted.

### For the owner to decide
- **A full server stops serving a download that has one file of very many parts.** With 128M and 20,000-byte sales until `ERR down`, a download that had begun earlier got `ERR down` for `GET id 0 10`, even after a restart, if its file had 40,000 parts. With 20,000 parts it was served, but not with 48M. README.md allows `ERR down` there, but also says that a full server "goes on serving downloads".
- **Restoring a backup silently undoes refunds and withdrawals,** as README.md says. A revoked id served its bytes again, and edition 2 was given to different files. Nothing outside the store records which commands have to be given again.
- **`BEGIN` and `STAT` say `OK` for an edition whose pack is gone,** as after restoring the store without `packs/`. Only the buyer's `GET` or `CRC` gets `ERR down`, and startup logs nothing about it. So the marketplace goes on handing out ids that can't be fetched.
- **`REVOKE` says `OK`, and leaves a refunded buyer's earlier ids working,** if they're from before that command existed. The owner asked for this limit, but the reply doesn't show when it applies.

### What I tried
- 6,000 random commands with kills in between, against a separate model that builds each ZIP file in full. About 4,500 copies were fetched in random ranges, four at once, and all matched. So did every count and the number of packs.
- A copy of exactly 4,000,000,000 bytes, and one of a byte more. Odd numbers, lines at the limit, CR LF, reordered fields, odd Unicode paths through `unzip`, and a license that looks like a ZIP file's end.
- Readers from 1 to 100 KB a second, two-minute uploads, a half-closed connection, an error pipelined behind a `GET`, wrong tokens, six `REVOKE`s at once, and ending 600 downloads of 1 MiB each.
- A pack that's cut short or missing, a write that the disk refuses, a linked data folder, two servers on one folder, SIGTERM during an upload, and restarts of servers that were filled in six ways.
- Not counted as a bug: if the last file's path has 16 bytes and its header is at exactly offset 117,853,008, Python's reader takes that number for a ZIP64 signature and refuses the copy. The copy is valid, and `unzip` accepts it.

### What's called proved
In a scratch copy, these five edits together passed `stet prove`, so README.md now says that those jobs are only tested:
- `DETAILS` says `OK` without saving, for some details.
- `PUBLISH` replies with the wrong number.
- `handle_connection` sends `ERR down` after a transfer that was cut short.
- `remove_editions` drops the earlier names from the packs to delete.
- `State.forget_packs` keeps the names that were deleted, and drops the others.
