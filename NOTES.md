# Notes

## Rules that must always hold
1. However I split my download into ranges, they join into the same bytes as my copy built in full.
2. The checksum that I'm told, for a range or for the file, is the CRC-32 of those bytes.
3. Every offset inside my copy points to the section that it's meant to.
4. Once my download has begun, it never changes and keeps all of its bytes until the marketplace ends it. That holds even if my details change, the bundle is published again, other things are removed, later sales fill the server, or the server is restarted or upgraded.
5. My copy is never stored or built in full.
6. Only the marketplace can change bundles and details, and only someone with my download's id can read my copy.
7. No newly published edition has a file that clashes with another file or a folder.
8. I never take an error message for part of my file.
9. Once the marketplace is told that a download has ended, its id never works again, even after a restart.
10. An edition's number never comes to mean another edition.
11. No file but a script is ever executable, and a script's mode changes none of its contents and no other file.
12. Neither full memory nor buyers' connections keep the marketplace from ending a download at the first try. The owner has accepted the exceptions that README.md gives: a `PRUNE` of very many editions, a server with under 32 MB, and a full disk.
13. The server says that its memory is full only when what's saved, or what's under way, has filled it. The owner has accepted the pause that this can take, and the little room that a restart still gains.

## Other rules
- A download begins at `BEGIN`, even if the buyer hasn't fetched a byte.
- `CANCEL`, `REVOKE`, `WITHDRAW` and `PRUNE` each take effect whole or not at all.
- `BEGIN` returns the buyer's last download again if it hasn't ended and has the same edition, details and modes, so it's safe to retry. A repeated `PUBLISH` adds another edition.
- The order of a buyer's fields doesn't matter. A field that the bundle doesn't insert changes no byte of the copy, but it does make the details different, so `BEGIN` then gives a new id.
- Details may be set before their bundle is published.
- An edition needs at least one file, and is refused if no details could make a copy of it within the limits.
- A copy has no compression. Its files appear in the order that they were published, dated 1980-01-01.
- A range may be empty.
- A connection that's silent for 60 seconds, or reads nothing for that long, is closed with no message.
- At startup, unfinished uploads are removed. Any other pack that no edition uses is logged and kept, since another copy of the store may need it. A save that ends with its outcome unknown, as in a crash or a disk failure, can leave one, which the owner may remove by hand.
