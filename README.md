# Personal copies never stored

A TCP server for a theme marketplace. Each buyer gets a ZIP file with their own license text and options inserted into it, and can fetch it in any ranges, in parallel or days apart. The server never builds that file. It stores a bundle's bytes once, describes each copy as shared spans and generated spans, and works out CRC-32s by arithmetic. The checksum of any range, however long, takes at most two 64 KB reads.

## Running it

    stet build
    TOKENS=shop:a-long-random-secret tmp/main --listen 127.0.0.1:9000 --data data

`TOKENS` holds the marketplace's tokens, as comma-separated `name:token` pairs. There's no TLS, so put a proxy in front of it on a network that you don't trust. A backup needs all of the data folder, including `packs/`. The data folder may be a link, but `packs/` may not lead out of it, or the server won't start. After the first start, set `DATA_THERE=1`, and the server refuses to start if its store is missing.

This publishes a bundle, personalizes it, and fetches the copy in two ranges. Run it in bash:

    exec 3<>/dev/tcp/127.0.0.1/9000
    ask() { printf '%s\n' "$@" >&3; read -r ok id size crc <&3; }
    get() { printf 'GET %s %s %s\n' "$id" "$1" "$2" >&3; read -r _ <&3; head -c "$2" <&3; }

    ask 'AUTH a-long-random-secret'
    ask 'PUBLISH aurora' 'FILE LICENSE' 'INSERT license' \
      'FILE site.css' 'DATA 11' 'a { color: ' 'INSERT color' 'DATA 2' ' }' END
    ask 'DETAILS ann aurora' 'FIELD license 15' 'Licensed to Ann' 'FIELD color 4' teal END
    ask 'BEGIN ann aurora'

    { get 0 100; get 100 $((size - 100)); } > aurora.zip
    unzip -p aurora.zip site.css    # a { color: teal }

## The protocol
A request is a line of words with one space between them, ending in LF or CR LF. Numbers are decimal, and a CRC is 8 hex digits. Requests may be pipelined, as long as the client reads replies while it sends.

**Buyers** need only a download's id, which the marketplace hands them. It works until the marketplace ends it.

| Request | Reply |
|-|-|
| `STAT id` | `OK size crc`, for the whole copy |
| `GET id offset size` | `OK size crc`, and then exactly that range's bytes |
| `CRC id offset size` | `OK size crc`, without the bytes. Use it to check a partial file before resuming |

**The marketplace** sends `AUTH` first. A reply means that the change is on disk.

| Request | Reply | What it does |
|-|-|-|
| `AUTH token` | `OK` | Lets this connection give the commands below |
| `PUBLISH bundle` … `END` | `OK edition` | Adds an edition, which later downloads use |
| `DETAILS buyer bundle` … `END` | `OK` | Records a purchase, or replaces all of its fields |
| `BEGIN buyer bundle` | `OK id size crc` | Begins a download of the latest edition with the present details |
| `CANCEL id` | `OK` | Ends that download. The purchase stays |
| `REVOKE buyer bundle` | `OK count` | Removes the purchase, and ends every download that it began |
| `WITHDRAW bundle edition` | `OK count` | Removes that edition, and ends all of its downloads. Purchases stay |
| `PRUNE bundle` | `OK count` | Removes each edition that has no download left, except the latest |

The count is of the downloads that this command ended, or for `PRUNE`, of the editions removed.

After `PUBLISH`, `FILE path` starts each file. Its contents are the parts that follow it: `DATA size` for bytes that everyone gets, and `INSERT field` for one of the buyer's fields. After `DETAILS`, `FIELD name size` gives each field. `DATA` and `FIELD` lines are followed by that many raw bytes, and then a line ending.

A value is inserted exactly as given, so **escaping a buyer's text is the marketplace's job**. Otherwise a name such as `*/ evil(); /*` breaks out of a comment in that buyer's copy.

A name has 1 to 64 ASCII letters, digits, `-`, `_` and `.`. A path is relative, uses `/`, and has up to 255 bytes of UTF-8. It can't have an ASCII control character, `\` or `:`, or a part that's empty or ends in a dot or a space.

Windows and macOS can't keep apart two paths that *clash*, which means that they differ only by case or Unicode form (Unicode's canonical caseless match). So no file may clash with another file, or with another's folder. Folders may clash with each other, and each path goes into the copy exactly as given. Editions that were published before these rules keep their paths. Other names that a system won't take, such as `CON` or `a?b`, are accepted, and are the marketplace's concern.

An error is `ERR word`, and **closes the connection**:

| Word | Meaning |
|-|-|
| `bad` | The request is malformed |
| `denied` | The token is wrong, or the command needs one |
| `missing` | There's no such bundle, edition, purchase or download |
| `duplicate` | A field is given twice, or a file clashes with another file or a folder |
| `unfilled` | The bundle inserts a field that the buyer's details lack |
| `range` | The range goes past the end of the copy |
| `large` | It's over a limit: 4,000,000,000 bytes in a copy, 20,000 files and 100,000 parts in an edition, 256 fields and 1 MiB in a buyer's details, or 1,024 bytes in a line |
| `down` | The server is full, or its disk has failed. A write may or may not have been saved |

A request that's dropped for lack of memory before its reply has begun gets `ERR down`, and so does a client that finds no free connection. A large `FIELD` may first wait up to a minute for memory. A reply that has begun is only ever cut short, with no error line after it: if the disk fails, memory runs out or the download is ended after `GET` has said `OK`, the connection is reset.

**A client can miss an error line** if it goes on sending without reading. The server resets the connection 8 seconds after the error, or once the client has been silent for 2. That's cut to half a second if there was no free connection, or if the request had been waiting for memory, and to nothing if the connection is one that's kept for the marketplace. And if very many clients find no free connection at once, some are reset with no line. So read while you send a long upload.

## Connections
The server allows one connection for each MB of its memory (`STET_MEMORY`), or a little under half of its limit on open files if that's less. **Buyers get all but eight of those that the marketplace isn't using,** which is 120 with 128 MB. A buyer's connection counts from its first query until it closes, and a query that would take one of the eight gets `ERR down`. So at least four new connections of the marketplace's can sign in, however many ids and addresses buyers use, and no transfer is cut short to make room. A client that has sent nothing yet may be dropped for a newcomer, so send `AUTH` at once.

Once three quarters of the connections are taken, buyers at one Internet address get no more if they have half. That doesn't apply to this machine or a private network, where the address may be a proxy's.

Transfers need memory too. If they've taken what's left, a further `GET` or `CRC` gets `ERR down`, and so do `PUBLISH`, `DETAILS` and `BEGIN`. A full server with 128 MB has room for about 50 at once, and serves any download that has begun, up to the limits on files and parts.

## Scripts
A script has the mode rwxr-xr-x in a buyer's copy, and every other file has rw-r--r--. A file is a script if either of these is true:
- Its name ends in `.sh`.
- It's directly inside a folder named `bin`, at any depth, as in `bin/build` or `vendor/bin/lint`.

Only the path decides, and case matters. So `RUN.SH`, `bin/lib/x` and a file that's itself named `bin` aren't scripts, even if they begin with `#!`. This goes for editions that were published earlier too.

**A download that began before scripts were executable keeps rw-r--r-- for every file,** since its buyer may be partway through it. If its edition has a script, the buyer's next `BEGIN` gives a new id, whose copy has the new modes, and the earlier id goes on working until it's ended. An earlier build won't start on a data folder once this one has begun a download there, so take a backup before you upgrade.

## Ending downloads, and getting their room back
An ended download's id gets `ERR missing`, like one that never existed. A `GET` that's under way sends at most 128 KB more, and is then reset. If a buyer's last download has ended, `BEGIN` gives a new id. The latest edition is the highest-numbered one that's left, so withdrawing it rolls the bundle back, and its number is never given again.

**Room.** A removed edition's pack leaves `packs/` before the reply. If a crash or a failing disk prevents that, the next start deletes it. A paused reader keeps the deleted file open, so the disk gets its space back once they read on or time out, which takes a minute. A server whose memory is too full for new sales still takes these commands at the first try, with two exceptions:
- `PRUNE` needs memory for each edition that it removes. A full server with 128 MB can prune 5,000 at once, but says `ERR down` to 10,000 and removes none. Withdraw some first.
- With under 32 MB, small sales can fill the server so far that it refuses every request until it's restarted.

**A full disk may come to refuse these commands** until it's given more space, since each has to be saved before it frees anything.

**Freed memory needs no restart.** When a command is short of memory, the server empties its cache of what buyers have fetched. Rows that were removed leave gaps that only suit rows of the same size, so if it's still short, and over a 64th of its memory has been freed or cached, it reads its store again.
- Connections stay open meanwhile, but every client waits for up to two seconds, plus the time that a start takes. `CANCEL`, `REVOKE` and `WITHDRAW` never set that off.
- It's put off while what's under way holds over a sixth of the memory, counting the editions and details that transfers are using. A command may get `ERR down` until they finish.
- If the store can't be read, the server exits, as it would at a start.
- A restart can still gain about 3% of the memory or 3 MB, which the runtime keeps for itself.

`WITHDRAW` and `PRUNE` read every download, and other requests wait for about a second for each million. `CANCEL` and `REVOKE` read only their own.

**Downloads from before these commands** didn't record their buyers. So `REVOKE` ends just one of them, which is the one that was that purchase's last at the upgrade. `CANCEL` and `WITHDRAW` reach them all, and `PRUNE` keeps their editions. An earlier build won't start on a data folder once this one has saved something that it would lose, so take a backup before you upgrade.

**Restoring an earlier backup** undoes all that came after it. Ended downloads work again, and revoked purchases and removed editions come back, so give those commands again before you let buyers in. An edition that was published after the backup is forgotten, and its number will be given again. If you restore the store without its `packs/`, a removed edition comes back without its bytes, and its downloads get `ERR down`.

**Removed details can stay in the data folder for a day,** until the store rewrites its files. That takes longer if the server isn't running, or has too little memory or disk space to rewrite them, and the files grow meanwhile. It doesn't wipe backups or the disk's free blocks. `CANCEL` and `WITHDRAW` leave the purchase's present details, and a download that hasn't ended keeps its own.

## What's proved
"The copy" here is the ZIP file built in full, which src/full_copy.stet defines. A *pack* is the file in `packs/` that holds an edition's shared bytes.
- **Publishing.** Each `FILE` line starts a file, and each `DATA` or `INSERT` line adds its part to the end of the latest one. The bytes that follow each `DATA` line are written to the edition's pack, in order, and every checksum that's saved with the edition is the true one for what was written.
- **Paths.** No newly published edition has a file that clashes with another file or a folder, or a path with a part that ends in a dot or a space. It's only tested that case and Unicode form are ignored just as Unicode says, and that no other path is refused.
- **Details.** What `DETAILS` saves is just the fields that were given, each with the bytes that were sent for it.
- **Beginning.** `BEGIN` gives a download of the latest edition, with the details that were last saved for this buyer and bundle. Its id is the buyer's own last one, or else a new one made of at least 16 random bytes. The size and the CRC that `BEGIN` and `STAT` give are the copy's.
- **Ranges and checksums.** `GET` sends the range's size and CRC-32, and then exactly that range of the copy that was asked for. `CRC` sends the same size and CRC-32. A range that goes past the end is refused. If a transfer is cut short, the part of the range that it sent is right. That no error line follows that part is only tested.
- **Offsets.** The offset at the end of a copy leads to its directory, and each file's offset in the directory leads to that file's own header and contents.
- **Modes.** No file but a script is ever executable. In a download that `BEGIN` gives, every script is. That changes one byte of the copy for each script, and nothing else. That a download from before scripts were executable keeps its modes after the upgrade is only tested.
- **Endings.** `CANCEL` ends just its download, `WITHDRAW` just its edition's, and `REVOKE` just those that were recorded for its purchase. `BEGIN` records each new one. `PRUNE` ends none, and removes exactly those of the bundle's editions that aren't the latest and have no download left. Each of the four says `OK` only once that's saved, and no later command brings an ended download back.
- **Cutting short.** Before each part of a reply, the server checks that the download hasn't ended, and if it has, it sends no more of it. That a part is at most 128 KB is only tested.
- **Editions.** No command changes what was saved for a download or an edition, and no edition is saved under a number that its bundle has had before.
- **Packs.** `WITHDRAW` and `PRUNE` mark for deletion the packs of just the editions that they remove, and delete only marked packs. It's only tested that each marked pack does get deleted, even after a crash or a failing disk. Startup's removal of unfinished uploads takes no finished pack, even one that this store doesn't use. A `PUBLISH` whose save fails gives up its pack only if the edition is known not to have been saved.
- **Storage.** A buyer's query writes no file. The cache holds at most 128 MiB, by its own estimate. Working out a file's size and CRC takes no memory, however many parts it has. The memory that a transfer holds is only tested, and so is that the cache gives way when memory is short.
- **A full server.** A client that's dropped for lack of memory or of a free connection is sent `ERR down`, unless the server has noted that its reply has begun, when it's sent nothing more. Each reply is noted before any of it is sent. It's only tested that the note is still right when the client is dropped, and that the line arrives.
- **Connections.** No query is answered on a connection that hasn't been counted, and counting a buyer's never leaves fewer than four free. It's only tested that the count matches the connections that are open, and so that the marketplace gets in.
- **Access.** Only the marketplace's commands change the store or start a pack, and a connection runs them only after its token has been accepted. The one exception is that startup finishes clearing away what has ended, which changes no edition or purchase. A query sends nothing until its id has been found, and an id that has ended or never existed is refused as `missing`.

**Where the proofs stop.**
- It's only tested that `PUBLISH`, `DETAILS` and `BEGIN` have saved their change when they say `OK`, and that the edition numbers and the counts in replies are right.
- Connections reach the store through a *desk*. It's proved that the desk hands on each command once and unchanged, and gives out the state that it was last shown. It's only tested that a waiting command does get its turn.
- They suppose that the store gives back what was last saved, which restoring a backup breaks, and that a pack still holds what was written to it. What an earlier build saved is taken to be right too.
- They suppose that random ids and packs' random names never repeat. That's what keeps ended ids from coming back, and keeps purchases and packs apart.
- They begin with a request that has been parsed, and end where bytes are handed to the connection or the file. The spelling of an `OK` or `ERR` line is only tested, and so is that a pack is read from the path that it was written to.
- They're about one build. They don't show that two builds serve the same copy, since an edit could change both the code and src/full_copy.stet.
- They don't show that a valid request succeeds, even one that frees a full server's memory, and they say nothing of timing.

## What's checked at run time
- Each block of shared bytes is compared with its saved checksum when it's read, and isn't sent if they differ.
- Whenever a download is described again, it's served only if it has the size and the CRC that it began with. It's proved that no description skips this check.
- The store refuses any edit to a download or an edition, and any reuse of an edition's number.
- A download's row is cleared away only if it has ended. It's proved that no clearing skips this check.

## What's only tested
The tests in src/ cover parsing, the limits, that valid requests are accepted, requests that overlap with each other or with the store being read again, that removed details are erased, and recovery from crashes, power failures and restored backups. They compare the server with a model that stores every copy in full, and check that one buyer's replies don't show that another has a download. The scripts in test/ run the built server:

| Script | What it checks |
|-|-|
| downloads.py | Copies against Python's ZIP reader and CRC, the disk that they use, and a damaged pack |
| resume.py | That downloads resume, byte for byte, from the data folders in test/earlier_builds/, that an old edition whose paths clash is still served, that an old edition's scripts are executable in new downloads only, and what ends an old download |
| executable.py | The modes that Python's ZIP reader finds in a copy of 20,000 files, and that a script runs after `unzip` |
| clashing_paths.py | Which bundles are refused, against a folder that ignores case and Unicode form by Python's tables |
| privacy.py | That ids vary in every bit, that the data folder is private to the server's user, and that the log has no id, token or license text |
| cache_memory.py | That the cache's real memory isn't much more than its estimate |
| cost_per_buyer.py | That a transfer takes under 512 KB, and that ranges stay cheap while 50 buyers take turns |
| many_buyers.py | That 150 buyers can download a bundle of 20,000 files at once from a server with 512 MB |
| full_server_says_down.py | That a server with no memory or no free connection says `ERR down`, even to a client that's still sending, and goes on serving downloads |
| short_of_memory.py | That drawn requests from several clients at once each get their reply, `ERR down` or a reply that's cut short, wherever memory runs out, and that no pack is left without its edition. slow/large_fields.py, which the gate doesn't run, repeats it with fields of 1 MiB |
| cut_short.py | That each command cuts short a paused transfer of 200 MB without waiting for it, and spares another buyer's |
| freed_memory_same_size.py | That a full server takes each command and then uses the memory again |
| ending_many_downloads.py | That one command ends thousands of downloads on a small, full server, and frees their memory |
| endings_stay_quick.py | That `CANCEL` and `REVOKE` stay quick beside 10,000 other downloads |
| full_server_takes_endings.py, full_server_takes_endings_drawn.py | That a full server takes each ending at the first try, after restarts and however it was filled |
| full_server_serves_downloads.py | That a full server serves editions of every shape, at the limits on files and parts |
| crowding.py | That four of the marketplace's connections get in and end a download, however buyers hold theirs, and that the transfers finish |
| after_fetches.py, fetches_and_restart.py | That earlier fetches keep out no edition, sale or transfer |
| freed_memory_any_size.py, reading_store_again.py | That freed memory takes nine tenths of what it would after a restart, and that other clients carry on while the store is read again |
| largest.py | A copy that's at every limit, and the memory that serving it takes |

The Python scripts in slow/ are larger cases of these, which the gate doesn't run. Run them with `stet build && slow/run.sh`.

## The code
- **checksum.stet** joins and splits CRCs, and **layout.stet** finds a range's pieces and checksum.
- **copies.stet** outlines a copy of an edition (**editions.stet**) with a buyer's details (**details.stet**). An outline divides it into stretches of a few hundred spans, and **stretches.stet** lays one out when a range needs it, with the records in **zip.stet**. **modes.stet** says which files are executable.
- **packs.stet** keeps the shared bytes in files, and **state.stet** has everything else that's saved. Its part **endings.stet** ends downloads and removes editions, and **clearing.stet** then frees their room.
- **talk.stet** handles a connection. It parses with **protocol.stet**, and passes requests to **marketplace.stet** or **downloads.stet**, which gets outlines from **descriptions.stet**. Replies go out through **replies.stet**, and **seats.stet** keeps connections for the marketplace.
- **keeper.stet** has the store open, in a task of its own. Connections read its state and hand in commands at **desk.stet**. **orders.stet** carries those out, and **saving.stet** makes each change.
- **shortage.stet** says when memory counts as short, from the guesses in **estimates.stet** and what **pins.stet** says that transfers hold. **memory.stet** then empties the cache, reads the store again or refuses more work.
