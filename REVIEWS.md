# Reviews

## 2027-01-09, of 5c96d18
Two bugs, both on a server that's short of memory. I saw no wrong byte, checksum or mode, no lost data and no panic.

### Bugs
**1. A full server refuses `CANCEL`, `REVOKE`, `WITHDRAW` and `PRUNE` after a restart.**
- *Input.* Start with `STET_MEMORY=64M`. Publish `t`, whose one file inserts `license`. Publish `big`, with the 20,000 files `theme/assets/file-N.css`, each made of the data `/* `, an insert of `license`, and the data ` */`. Send `DETAILS` with a 20,000-byte license and `BEGIN` of `t` for one buyer after another, until `ERR down` (1,038 sales). Stop the server with SIGTERM, start it again, and send `CANCEL` with any of the ids.
- *Right answer.* `OK`. README.md and NOTES.md say that a full server takes these commands, with just two exceptions: a `PRUNE` of very many editions, and a server with under 32 MB. This is neither.
- *What it did.* `ERR down`, and the id went on working. `REVOKE`, `WITHDRAW` and a `PRUNE` of one edition each did the same as the first command after a start, at every start. The second or third try succeeded. The log then said that compaction had failed, and that "the journal will keep growing".
- It also happens with 10,000 files. With 128M, that input passed, but `CANCEL` and `REVOKE` were both refused in a run that had one edition of 100,000 parts, one of 20,000 files, and licenses from 10 bytes to 1 MiB.

**2. After buyers have downloaded, a nearly empty server says that it's full until it's restarted.**
- *Input.* Start with `STET_MEMORY=64M`. Publish `t`, with 10,000 files that are made as above. For each of 2,500 buyers, send `DETAILS` with the license `Licensed to N`, then `BEGIN`, and then `GET id 0 1`. Publish the same files again.
- *Right answer.* `OK 2`. `ERR down` means that the server is full or its disk has failed, and README.md says that the cache shrinks when memory is short. Here the saved data takes 4 MB of the 64.
- *What it did.* `ERR down`, to three tries over 40 seconds with no other client, in a process that held 52 MB. After a restart it held 14 MB, and the same upload got `OK 2`, `OK 3` and `OK 4`. With 128M, 20,000 files and 3,000 buyers, the upload was accepted.

### For the owner to decide
- **A full server stops serving a download that has one file of very many parts.** With 128M and 20,000-byte sales until `ERR down`, a download that had begun earlier got `ERR down` for `GET id 0 10`, even after a restart, if its file had 40,000 parts. With 20,000 parts it was served, but not with 48M. README.md allows `ERR down` there, but also says that a full server "goes on serving downloads".
- **Restoring a backup silently undoes refunds and withdrawals,** as README.md says. A revoked id served its bytes again, and edition 2 was given to different files. Nothing outside the store records which commands have to be given again.
- **`BEGIN` and `STAT` say `OK` for an edition whose pack is gone,** as after restoring the store without `packs/`. Only the buyer's `GET` or `CRC` gets `ERR down`, and startup logs nothing about it. So the marketplace goes on handing out ids that can't be fetched.
- **`REVOKE` says `OK`, and leaves a refunded buyer's earlier ids working,** if they're from before that command existed. The owner asked for this limit, but the reply doesn't show when it applies.

### What I tried
- 6,000 random commands with kills in between, against a separate model that builds each ZIP file in full. About 4,500 copies were fetched in random ranges, four at once, and all matched. So did every count and the number of packs.
- A copy of exactly 4,000,000,000 bytes, and one of a byte more. Odd numbers, lines at the limit, CR LF, reordered fields, odd Unicode paths through `unzip`, and a license that looks like a ZIP file's end.
- Readers from 1 to 100 KB a second, two-minute uploads, a half-closed connection, an error pipelined behind a `GET`, wrong tokens, six `REVOKE`s at once, and ending 600 downloads of 1 MiB each.
- A pack that's cut short or missing, a write that the disk refuses, a linked data folder, two servers on one folder, SIGTERM during an upload, and restarts of servers that were filled in six ways.
- Not counted as a bug: if the last file's path has 16 bytes and its header is at exactly offset 117,853,008, Python's reader takes that number for a ZIP64 signature and refuses the copy. The copy is valid, and `unzip` accepts it.

### What's called proved
In a scratch copy, these five edits together passed `stet prove`, so README.md now says that those jobs are only tested:
- `DETAILS` says `OK` without saving, for some details.
- `PUBLISH` replies with the wrong number.
- `handle_connection` sends `ERR down` after a transfer that was cut short.
- `remove_editions` drops the earlier names from the packs to delete.
- `State.forget_packs` keeps the names that were deleted, and drops the others.

## 2027-01-09, of 7fa8ad0
A second look at the same code, where the review above didn't go. Two more bugs, both on a server whose memory has been full. I saw no wrong byte, checksum or mode, and no panic.

Below, a *sale* is `DETAILS` and then `BEGIN` for a new buyer, of a bundle whose one file inserts `license`. To *fill* the server is to make sales, pipelined on one connection, until `ERR down`. Nobody fetches anything, so the cache plays no part.

### Bugs
**1. Most of the memory that `REVOKE` and `WITHDRAW` free can't be used for longer licenses until a restart.**
- *Input.* Start with `STET_MEMORY=128M`, and fill it with 2,000-byte licenses (20,774 sales). `REVOKE` every second buyer. Then fill it with 3,000-byte licenses.
- *Right answer.* About 7,000 new sales, since half of the data has gone. NOTES.md says that "the memory of whatever was ended or removed can be used again with no restart", and README.md says "at once".
- *What it did.* 644 sales, and then `ERR down`. A minute later it still refused a sale of either length, and a `PUBLISH` of one file. After a restart, with nothing else removed, it took 6,649 more.
- With 512M, it took 2,705, and 26,574 more after the restart. With 128M, 200-byte licenses and nine buyers in ten revoked, it took 152 sales of 20,000 bytes, and then 2,003 more. After a `WITHDRAW` that ended nine in ten of the 2,000-byte downloads, it took 110 sales of 20,000 bytes, and then 982 more.
- The room did come back when the new licenses had the same length as the old, or the same mix of lengths.

**2. A full server refuses `CANCEL` and `REVOKE` with no restart and no large edition.** It looks like bug 1 of the review above, so try a cure for that on this input too.
- *Input.* Start with `STET_MEMORY=128M`. Fill it with 2,000-byte licenses, and `REVOKE` every second buyer. Fill it with 20,000-byte licenses, and `REVOKE` every second buyer of all who are left. Fill it with licenses of 1 MiB (17 sales). Within 20 seconds, `REVOKE` the earliest buyer who's left, or `CANCEL` their id.
- *Right answer.* `OK`. A full server takes these commands, and neither of the two accepted exceptions applies.
- *What it did.* `ERR down` twice, with the id still working, and `OK` the third time, in 27 of 28 runs. The log then said that compaction had failed, and that "the journal will keep growing". With 64M, or after a wait of 30 seconds, the first try succeeded.

### For the owner to decide
- **A full disk can end up refusing the commands that would empty it.** I gave the data folder 100 MB, by failing the server's writes as a full disk would, and filled it with sales. It took the four commands at first. After 4,824 `REVOKE`s, or one `WITHDRAW` of 30,000 downloads and 485 `REVOKE`s, it said `ERR down` to `WITHDRAW` and `PRUNE` of unused 20 MB editions, even after a restart. Downloads were still served. The ticket promised these commands when *memory* is full, but README.md and NOTES.md just say "too full for new sales".
- **One buyer can keep the marketplace from canceling their id.** With 128M, 128 paused `GET`s of one id took every connection, and `AUTH` then got `ERR down`. So did 448 with a limit of 1,024 open files. The listener lets a local address have them all, and behind the TLS proxy that README.md suggests, every buyer may be local. Strangers with no id couldn't do it.
- **Copying the data folder of a running server can give a bad backup.** Under heavy writes, 4 of 150 copies by `cp -r` were bad. One wouldn't start, and three started without a sale that was confirmed before the copy began, logging only that incomplete lines were removed. README.md says what a backup needs, but not to stop the server first.
- **`unzip` lets a file named `LICENSE;1` replace the buyer's `LICENSE`,** since it drops a `;` and digits from the end of a name. `PUBLISH` accepts the pair, which doesn't clash by README.md's rule, and `unzip -o` left only the other file's text.
- **A token with a space in it can never sign in.** The server starts with it, and `AUTH` gets `ERR bad`.

### What I tried
- Real upgrades, from the build before endings to the one before scripts to this one: 200 random histories of about 29,000 commands in all, against a separate model. Every count, pack and ended id matched, and so did the contents and modes of 2,163 copies. Also going back to each earlier build, and upgrading 12 servers that those builds had filled.
- 900 `REVOKE`s at once, purchases with 512 and 513 downloads, and two `WITHDRAW`s racing four readers, 300 times.
- A store file that's cut short, changed or missing, a kill partway through saving 1 MiB, and a pack that's replaced, overwritten or cut short during a `GET`. A paused reader let go of a withdrawn pack after 61 seconds.
- That revoked details leave the data folder, after a torn write, and on a simulated clock with a large store that's restarted every hour.
- How long others wait behind a 3.9 GB upload or download, 50,000 pipelined `CRC`s, and a `WITHDRAW` of a million downloads. A `STAT` never waited 0.1 seconds.
- Odd ids, numbers, `TOKENS` and `--data`, and a request that's sent a byte at a time.
