# Personal copies never stored

This is a TCP server for a marketplace that sells themes. Each buyer gets a ZIP file with their own license text and options inserted into it, and can fetch it in any ranges, in parallel or days apart.

The server never builds that file. It stores a theme's bytes once, and works out each range and its CRC-32 when a buyer asks. The checksum of any range, however long, takes at most two reads of 64 KB.

## Try it
Build the server and start it:

    stet build
    TOKENS=shop:a-long-random-secret tmp/main --listen 127.0.0.1:9000 --data data

Then run this in bash, in another terminal. It publishes a theme, sells it to Ann, and fetches her copy in two ranges.

    exec 3<>/dev/tcp/127.0.0.1/9000
    ask() { printf '%s\n' "$@" >&3; read -r ok id size crc <&3; }
    get() { printf 'GET %s %s %s\n' "$id" "$1" "$2" >&3; read -r _ <&3; head -c "$2" <&3; }

    ask 'AUTH a-long-random-secret'
    ask 'PUBLISH aurora' 'FILE LICENSE' 'INSERT license' \
      'FILE site.css' 'DATA 11' 'a { color: ' 'INSERT color' 'DATA 2' ' }' END
    ask 'DETAILS ann aurora' 'FIELD license 15' 'Licensed to Ann' 'FIELD color 4' teal END
    ask 'BEGIN ann aurora'

    { get 0 100; get 100 $((size - 100)); } > aurora.zip
    unzip -p aurora.zip site.css    # a { color: teal }

Here `aurora` is a *bundle*, and each `PUBLISH` adds a numbered *edition* of it. Ann's *details* are the fields that go into her copy. `BEGIN` ties her details to the latest edition as a *download*, which never changes afterward.

## Running it
- `TOKENS` holds the marketplace's tokens, as comma-separated `name:token` pairs. A token with a space in it can never sign in.
- There's no TLS, so put a proxy in front of the server on a network that you don't trust.
- The data folder holds the *store*, which has the editions, purchases and downloads, and `packs/`, which has a *pack* of shared bytes for each edition. The data folder may be a link, but the server won't start if `packs/` leads out of it.
- To make a backup, **stop the server first**, and copy the whole data folder. A copy from a running server may be damaged, or lack a confirmed sale.
- After the first start, set `DATA_THERE=1`, so that the server refuses to start if its store is missing.

## The protocol
A request is a line of words with one space between them, ending in LF or CR LF. Numbers are decimal, and a CRC is 8 hex digits. A client may pipeline requests, as long as it reads replies while it sends.

**Buyers** need only a download's id, which the marketplace hands them. It works until the marketplace ends it.

| Request | Reply |
|-|-|
| `STAT id` | `OK size crc`, for the whole copy |
| `GET id offset size` | `OK size crc`, and then exactly that range's bytes |
| `CRC id offset size` | `OK size crc`, without the bytes, to check a partial file before resuming |

**The marketplace** sends `AUTH` first. A command's `OK` means that its change is on disk.

| Request | Reply | What it does |
|-|-|-|
| `AUTH token` | `OK` | Lets this connection give the commands below |
| `PUBLISH bundle` … `END` | `OK edition` | Adds an edition, which later downloads use |
| `DETAILS buyer bundle` … `END` | `OK` | Records a purchase, or replaces all of its fields |
| `BEGIN buyer bundle` | `OK id size crc` | Begins a download of the latest edition with the present details |
| `CANCEL id` | `OK` | Ends that download, and keeps the purchase |
| `REVOKE buyer bundle` | `OK count` | Removes the purchase, and ends every download that it began |
| `WITHDRAW bundle edition` | `OK count` | Removes that edition and ends its downloads, but keeps the purchases |
| `PRUNE bundle` | `OK count` | Removes each edition that has no download left, except the latest |

The count is of the downloads that the command ended, or for `PRUNE`, of the editions that it removed.

After `PUBLISH`, `FILE path` starts each file. Its contents are the parts that follow: `DATA size` for bytes that everyone gets, and `INSERT field` for one of the buyer's fields. After `DETAILS`, `FIELD name size` gives each field. `DATA` and `FIELD` lines are followed by that many raw bytes, and then a line ending.

A value is inserted exactly as given, so **escaping a buyer's text is the marketplace's job**. Otherwise a name such as `*/ evil(); /*` breaks out of a comment in that buyer's copy.

### Names and paths
A name has 1 to 64 ASCII letters, digits, `-`, `_` and `.`. A path is relative, uses `/`, and has up to 255 bytes of UTF-8. It can't have an ASCII control character, `\` or `:`, or a part that's empty or ends in a dot or a space.

Two paths *clash* if they differ only by case or Unicode form (Unicode's canonical caseless match), since Windows and macOS can't keep them apart. No file may clash with another file, or with another's folder, though folders may clash with each other. Each path goes into the copy exactly as given.

Other awkward names are accepted, and are the marketplace's concern. Some systems won't take `CON` or `a?b`, and `unzip` can let a file named `LICENSE;1` replace `LICENSE`.

A file is a *script* if its name ends in `.sh`, or if it's directly inside a folder named `bin` at any depth. Scripts have the mode rwxr-xr-x, and all other files have rw-r--r--. Only the path decides, and case matters, so `RUN.SH`, `bin/lib/x` and a file named `bin` aren't scripts.

### Ending downloads
An ended download's id gets `ERR missing`, like one that never existed. If it was the buyer's last, `BEGIN` gives a new id. A `GET` that's under way sends at most 128 KB more, and is then reset. The latest edition is the highest-numbered one that's left, so withdrawing it rolls the bundle back, but its number is never given again.

`WITHDRAW` and `PRUNE` read every download, so other requests wait for about a second for each million. `CANCEL` and `REVOKE` read only their own.

**Removed details can stay in the data folder for a day,** until the store rewrites its files. That takes longer if the server isn't running or has too little memory or disk space, and the files grow meanwhile. It doesn't wipe backups or the disk's free blocks. `CANCEL` and `WITHDRAW` leave the purchase's details, and a download that hasn't ended keeps its own.

### Errors and limits
An error is `ERR word`, and **closes the connection**.

| Word | Meaning |
|-|-|
| `bad` | The request is malformed. |
| `denied` | The token is wrong, or the command needs one. |
| `missing` | There's no such bundle, edition, purchase or download. |
| `duplicate` | A field is given twice, or a file clashes with another file or a folder. |
| `unfilled` | The bundle inserts a field that the buyer's details lack. |
| `range` | The range goes past the end of the copy. |
| `large` | The request is over a limit: 4,000,000,000 bytes in a copy, 20,000 files and 100,000 parts in an edition, 256 fields and 1 MiB in a buyer's details, or 1,024 bytes in a line. |
| `down` | The server is full, or its disk has failed. A write may or may not have been saved. |

No error line ever follows part of a reply. If the disk fails, memory runs out or the download is ended after `GET` has said `OK`, the connection is reset.

Read while you send a long upload, or you can miss an error line. The server resets the connection 8 seconds after an error, or once the client has been silent for 2.

## What's proved
These hold for every input. "The copy" is the ZIP file built in full, which src/full_copy.stet defines.
- **Ranges are right.** `GET` sends exactly the range of the copy that was asked for, after its size and CRC-32, and `CRC` sends the same two numbers. A range that goes past the end is refused. If a transfer is cut short, the part that it sent is right.
- **Offsets are right.** The end of a copy leads to its directory, and each entry there leads to that file's own header and contents.
- **What's sent is what's saved.** An edition has just the files and parts that were sent, in order, with the true checksums of its pack. Details have just the fields and bytes that were sent. No new edition has a file that clashes, or a path with a part that ends in a dot or a space.
- **`BEGIN` gives the right download.** It's of the latest edition, with the buyer's latest details, and its id is the buyer's own last one or is made of at least 16 random bytes. The size and the CRC that `BEGIN` and `STAT` give are the copy's.
- **Nothing changes afterward.** No command alters a saved download or edition, or gives a bundle's number twice.
- **Only scripts are executable.** In a download that `BEGIN` gives, every script is, which changes one byte of the copy for each and nothing else.
- **Each ending ends just what it should.** `CANCEL`, `REVOKE`, `WITHDRAW` and `PRUNE` end and remove what the table above says, counting for `REVOKE` the downloads that `BEGIN` recorded for the purchase. Each says `OK` only once that's saved. No later command brings a download back, and a transfer checks before each part that its download hasn't ended.
- **No pack that's needed is deleted.** A finished pack is deleted only if its edition was removed, or is known not to have been saved.
- **Access is controlled.** Only a connection whose token was accepted can change the store or start a pack, apart from startup's clearing away of what has ended. A query writes no file, and sends nothing until its id has been found. An id that has ended or never existed is refused as `missing`.
- **Commands and state pass through the desk intact.** Connections reach the store through a *desk*. It hands on each command once and unchanged, in its turn, and a reply goes only to the command's own caller. It gives out the state that it was last shown, and it's shown the store's state after each change that's saved and before each reply.
- **A full server keeps some room.** No query is answered on a connection that hasn't been counted, and counting a buyer's never leaves fewer than four free. The cache holds at most 128 MiB by its own estimate, and working out a file's size and CRC takes no memory. A client that's dropped for lack of memory or a connection is sent `ERR down`, unless the server has noted that its reply has begun.

The proofs are about one build, and run from a parsed request to the bytes that are handed to a connection or a file. They suppose that the store gives back what was last saved, that packs and earlier builds' data are intact, and that random ids and pack names never repeat.

The server also checks some things as it runs. It sends no block of a pack that doesn't match its saved checksum, and serves no download whose size or CRC differs from when it began. The store refuses to edit a download or an edition, or to reuse a number, and only a download that has ended is cleared away.

## What's only tested
- The tests check parsing, the limits, and the spelling, edition numbers and counts in replies. They check that valid requests succeed, that a command that's waiting at the desk gets its turn, and that `PUBLISH`, `DETAILS` and `BEGIN` have saved their change when they say `OK`.
- They check that paths clash just as Unicode says, and that no other path is refused.
- They check that no error line follows part of a reply, that an ended transfer sends at most 128 KB more, and that a dropped client does get its `ERR down`.
- They check that a pack is read from where it was written, that a removed edition's pack and a revoked buyer's details do get deleted, and that neither the log nor another buyer's replies give a download away.
- They check recovery from crashes, power failures and restored backups, and that downloads from earlier builds resume byte for byte, with their old modes.
- Timing, real memory use and the rest of what a full server does are only tested too. That includes that the count of connections is right, and so that the marketplace gets in.

`stet prove --thorough` runs the proofs, and `stet test --thorough --scripts` runs the tests. Those in src/ use a simulated network and disk, and compare the server with a model that stores every copy in full. The scripts in test/ run the built server, and each begins by saying what it checks. `stet build && slow/run.sh` runs some larger cases.

## When the server is full
**Connections.** The server allows one connection for each MB of its memory (`STET_MEMORY`), or a little under half of its limit on open files if that's less.
- Buyers get all but eight of those that the marketplace isn't using, which is 120 with 128 MB. A buyer's connection counts from its first query until it closes, and a query that would take one of the eight gets `ERR down`. So at least four new connections of the marketplace's can sign in, and no transfer is cut short to make room.
- A client that has sent nothing yet may be dropped for a newcomer, so send `AUTH` at once. One that finds no free connection gets `ERR down`, though if very many do at once, some are reset with no line.
- Once three quarters of the connections are taken, buyers at one Internet address get no more if they have half. That doesn't apply to this machine or a private network, where the address may be a proxy's.
- The wait after an error line is only half a second if there was no free connection, or if the request had been waiting for memory. There's no wait on a connection that's kept for the marketplace.

**Memory.** A request that doesn't fit gets `ERR down`, and a large `FIELD` may first wait for up to a minute. If transfers have taken what's left, a further `GET`, `CRC`, `PUBLISH`, `DETAILS` or `BEGIN` is refused. A full server with 128 MB has room for about 50 transfers at once, and still serves any download that has begun.

It also takes the four commands that end things at the first try, with these exceptions:
- `PRUNE` needs memory for each edition that it removes. A full server with 128 MB can prune 5,000 at once, but says `ERR down` to 10,000 and removes none, so withdraw some first.
- With under 32 MB, small sales can fill the server so far that it refuses every request until it's restarted.
- A full disk may come to refuse them until it's given more space, since each has to be saved before it frees anything.

**Freed memory needs no restart.** When a command is short of memory, the server empties its cache. If that isn't enough, and over a 64th of its memory has been freed or cached, it reads its store again, which closes the gaps that removed rows left.
- Connections stay open meanwhile, but every client waits for up to two seconds, plus the time that a start takes. `CANCEL`, `REVOKE` and `WITHDRAW` never set that off.
- It's put off while what's under way holds over a sixth of the memory, counting the editions and details that transfers are using. A command may get `ERR down` until they finish.
- If the store can't be read, the server exits, as it would at a start.
- A restart can still gain about 3% of the memory or 3 MB, which the runtime keeps for itself.

**Disk space.** A removed edition's pack is deleted before the reply, or at the next start if a crash or a failing disk prevents that. A paused reader keeps the file open, so the space comes back once they read on or time out, which takes a minute.

## Backups and upgrades
**Restoring a backup undoes all that came after it.** Ended downloads work again, and revoked purchases and removed editions come back, so give those commands again before you let buyers in. An edition that was published after the backup is forgotten, and its number will be given again.

If you restore the store without its `packs/`, an edition can come back without its bytes. `BEGIN` and `STAT` still say `OK` when an edition's pack is gone, and only `GET` and `CRC` get `ERR down`.

**Take a backup before you upgrade.** An earlier build won't start on a data folder once this one has begun a download there, or saved anything else that it would lose. Data from earlier builds works as follows:
- An edition from before the rules on paths keeps its paths. Any edition's scripts are executable in new downloads.
- A download from before scripts were executable keeps rw-r--r-- for every file. If its edition has a script, the buyer's next `BEGIN` gives a new id with the new modes, and the earlier id works until it's ended.
- Downloads from before `REVOKE` existed didn't record their buyers, so it ends only the one that was that purchase's last at the upgrade. `CANCEL` and `WITHDRAW` reach them all, and `PRUNE` keeps their editions.

## The code
- **talk.stet** handles a connection. It parses with **protocol.stet**, and passes commands to **marketplace.stet** and queries to **downloads.stet**. Replies go out through **replies.stet**, and **seats.stet** keeps connections for the marketplace.
- **keeper.stet** has the store open, in a task of its own. Connections read its state and hand in orders at **desk.stet**. **orders.stet** carries those out, and **saving.stet** saves each change.
- **packs.stet** keeps the shared bytes in files, and **state.stet** has everything else that's saved. Its parts are **endings.stet** and **purchase_ids.stet**, and **clearing.stet** frees the room of what has ended.
- **copies.stet** outlines a copy of an edition (**editions.stet**) with a buyer's details (**details.stet**), and **descriptions.stet** caches the outlines. **stretches.stet** lays out just the part that a range needs, using **layout.stet**, **zip.stet**, **modes.stet** and **checksum.stet**.
- **shortage.stet** says when memory counts as short, from the guesses in **estimates.stet** and what **pins.stet** says that transfers hold. **memory.stet** then empties the cache, reads the store again or refuses more work.
