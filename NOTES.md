# Notes

## Open questions
None.

## Rules that must always hold
1. However I split my download into ranges, they join into the same bytes as my copy built in full.
2. The checksum that I'm told, for a range or for the file, is the CRC-32 of those bytes.
3. Every offset inside my copy points to the section that it's meant to.
4. Once my download has begun it never changes, even if my details change, the bundle is published again or the server is restarted or upgraded.
5. My copy is never stored or built in full.
6. Only the marketplace can change bundles and details, and only someone with my download's id can read my copy.
7. No newly published edition has a file that clashes with another file or a folder.
8. I never take an error message for part of my file.

## Other rules
- A download begins at `BEGIN`, even if the buyer hasn't fetched a byte, and never expires. Nothing ends one, and every edition is kept, so the store only grows.
- A value is inserted exactly as given.
- A copy is a ZIP file, without compression.
- `BEGIN` returns the buyer's last download again if it has the same edition and details, so it's safe to retry. A repeated `PUBLISH` adds another edition.
- Details may be set before their bundle is published, and fields that it doesn't insert are ignored.
- An edition needs at least one file, and is refused if no details could make a copy of it within the limits.
- Files appear in the order that they were published, dated 1980-01-01, with the mode rw-r--r--.
- A range may be empty. One that goes past the end is refused, and not shortened.
- A connection that's silent for 60 seconds, or reads nothing for that long, is closed with no message.
- At startup, unfinished uploads are removed. A pack that no edition uses is logged and kept, since another copy of the store may need it. A save that ends with its outcome unknown, as in a crash or a disk failure, can leave one, which the owner may remove by hand.
