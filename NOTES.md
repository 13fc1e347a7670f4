# Notes

## Open questions
- **Is a pause a fair price for needing no restart?** For now it is. Freed memory only suits data of another size once the store has been read again, so the server does that by itself when a command needs the room. Every client waits for up to two seconds, plus the time that a start takes.
- **May a restart still gain a little room?** For now it does, up to about 3% of the memory or 3 MB, whether or not anyone has fetched. That's the runtime's own, and the program can't free it. Hiding it would mean refusing sales that much sooner.

## Rules that must always hold
1. However I split my download into ranges, they join into the same bytes as my copy built in full.
2. The checksum that I'm told, for a range or for the file, is the CRC-32 of those bytes.
3. Every offset inside my copy points to the section that it's meant to.
4. Once my download has begun it never changes, even if my details change, the bundle is published again or the server is restarted or upgraded.
5. My copy is never stored or built in full.
6. Only the marketplace can change bundles and details, and only someone with my download's id can read my copy.
7. No newly published edition has a file that clashes with another file or a folder.
8. I never take an error message for part of my file.
9. Once the marketplace is told that a download has ended, its id never works again, even after a restart.
10. A download that the marketplace didn't end keeps all of its bytes, whatever is removed around it.
11. An edition's number never comes to mean another edition.
12. No file but a script is ever executable.
13. A script's mode changes none of its contents, and no other file.
14. Neither full memory nor buyers' connections keep the marketplace from ending a download, apart from the two exceptions below.
15. The server says that its memory is full only when what's saved, or what's under way, has filled it.
16. A download that has begun is still served when later sales have filled the server.

## Other rules
- A download begins at `BEGIN`, even if the buyer hasn't fetched a byte, and never expires. Only `CANCEL`, `REVOKE` and `WITHDRAW` end one, and only `WITHDRAW` and `PRUNE` remove an edition. Each takes effect whole or not at all, and at the first try, even on a server whose memory is too full for new sales. There are two exceptions, which the owner has accepted: a full server may refuse a `PRUNE` of very many editions and remove none, and one with under 32 MB may refuse every request until it's restarted.
- That promise is about memory. A full disk may come to refuse those four commands until it's given more space, which the owner has accepted too.
- An ended download's id is treated like one that never existed, and a `GET` of it that's under way is cut short.
- `REVOKE` ends every download that the purchase began. Of those from before downloads recorded their buyers, it ends just the purchase's last.
- The latest edition is the highest-numbered one that's left. `PUBLISH` never gives a bundle's number twice.
- The memory of whatever was ended or removed can be used again for anything, with no restart. That's put off while what's under way holds over a sixth of the memory.
- Buyers' connections always leave room for at least four new ones of the marketplace's. A query that would take that room gets `ERR down`, and no transfer is cut short to make room.
- A value is inserted exactly as given.
- A copy is a ZIP file, without compression.
- `BEGIN` returns the buyer's last download again if it hasn't ended and has the same edition, details and modes, so it's safe to retry. A repeated `PUBLISH` adds another edition.
- Details may be set before their bundle is published, and fields that it doesn't insert are ignored.
- An edition needs at least one file, and is refused if no details could make a copy of it within the limits.
- Files appear in the order that they were published, dated 1980-01-01. A script has the mode rwxr-xr-x, whenever its edition was published, and every other file has rw-r--r--. A script is a file whose name ends in `.sh`, or that's directly inside a folder named `bin`, and case matters.
- In a download that began before scripts were executable, every file has rw-r--r--. If its edition has a script, `BEGIN` gives a new id in its place, and the earlier id still works.
- A range may be empty. One that goes past the end is refused, and not shortened.
- A connection that's silent for 60 seconds, or reads nothing for that long, is closed with no message.
- A removed edition's pack is deleted before the reply. If a crash or a failing disk prevents that, the edition is still removed, and the next start deletes the pack.
- At startup, unfinished uploads are removed. Any other pack that no edition uses is logged and kept, since another copy of the store may need it. A save that ends with its outcome unknown, as in a crash or a disk failure, can leave one, which the owner may remove by hand.
