# recaption

Edits the captions inside a museum's master scans, and keeps their checksum records in step, so
that an interrupted edit is never confused with damage.

Build it with `stet build`, which writes tmp/main, and install that as `recaption`. It's for Linux.

```sh
mkdir scans spare && head -c 3000000 /dev/urandom > picture.raw
recaption scans pack delft.scan picture.raw 'Untitled'   # make a master
recaption scans enroll                                   # record its block checksums
recaption spare refresh --from scans --new               # start a spare
recaption scans edit delft.scan 'Gezicht op Delft'

printf decay | dd of=scans/delft.scan bs=1 seek=2000000 conv=notrunc status=none
recaption scans audit                   # delft.scan: damage: picture block 1
recaption scans repair --spare spare    # takes that block from the older copy
recaption scans show delft.scan         # Gezicht op Delft
recaption spare refresh --from scans    # delft.scan: copied: the spare's was out of date
```

`enroll`, `audit` and `repair` cover the folder and those below it, or just the masters that you
name. `--spare` can be repeated. The exit code is 0 if all is well, 1 if a mismatch remains or a
master was refused, and 2 for a wrong command or a file that couldn't be read or written. It's also
2 if `audit` or `repair` finds no masters at all, as when the disk isn't mounted. It's 101 if a
report couldn't be printed, and 141 if its pipe was closed.

| The audit says | When | Repair |
|-|-|-|
| interrupted edit | the record holds an edit that didn't finish | completes it, if the file matches its before or after state |
| outside caption change | the caption is valid, but isn't one that the record knows | accepts it, or puts the newer one back if it's an older revision |
| damage | a block, the header, the caption or the record fails its check, or the file is missing | takes good blocks from the file and the spares, and keeps the collection's newest valid caption, or a spare's if it has none |
| unrecorded | the master has no record | makes one, from a picture that matches its own digest or from a spare |

No spare replaces a caption that the collection still has. If a spare's revision is higher, a repair
that looked at it says `kept its own caption, though a spare has "TEXT" (revision N)`. To take that
text, `edit` it in.

A file is overwritten only if it has the recorded header, a valid caption for that picture, more
than half of the recorded blocks intact, or under 48 bytes. Any other may be a new scan, so `repair`
leaves it until you move it away.

A master that has lost both its file and its record may have been retired, so it comes back only if
you name it, as in `recaption scans repair --spare spare delft.scan`. No record is made again while
a master and its spares have different pictures, so leave out the spares that have the wrong one.

An edit copies the master to a draft, checking each block against the record. It then records the
caption that it intends, renames the draft over the master, and marks the edit as done. Each step
is on the disk before the next begins. Records are kept in the folder's `.recaption`.

## Changing the block size
A repair needs one good copy of each block, so smaller blocks let it mend more. They're 1 MiB at
first. `recaption scans enroll --block-size 4096` changes that for all masters, or for those that
you name, with a line such as `delft.scan: block size changed from 1048576 to 4096`. It writes only
records, and if it's stopped, you can run it again to finish. Spares can have any block size.

Do this before there's decay. Damaged pixels get no new checksums, so such a master keeps its old
size, and is refused until it's repaired. So is one whose record has decayed. Any other mismatch
doesn't stand in the way, and is still there for `audit` and `repair`.

A record that `repair` has to make again from a picture has blocks of 1 MiB, and so does a master
that's enrolled later without the option.

## Refreshing a spare
`recaption SPARE refresh --from COLLECTION [--new] [--overrule] [MASTERS...]` copies sound masters
to a spare, with their records, and writes nowhere else. It covers the masters that you name, or all
that either folder has. A spare that was made by `cp -a` works too. Each master gets the first of
these that fits, and the first five leave the spare's copy alone and exit with 1.

| It says | When |
|-|-|
| only in the spare | the collection has neither its file nor its record |
| not copied: it isn't sound | it fails the collection's audit, whose lines come first |
| not copied: the spare has a different picture | the spare's file or valid record is of another picture |
| not copied: the spare's may be another picture, so move it away first | the spare's file has none of the signs that a repair needs to overwrite one |
| not copied: the spare has the caption "TEXT" (revision N) | the spare's file or record has a different caption, whose revision isn't lower |
| nothing | the spare's copy would pass an audit there, with the same caption |
| copied: it's new | the spare has no file or record of it |
| copied: the spare's was damaged | an audit there would say damage |
| copied: the spare's was out of date | otherwise |

`--overrule` replaces the spare's caption anyway, and prints the one that it dropped. It needs named
masters. Since a disk may not be mounted, a refresh writes nothing and exits with 2 if the
collection has no masters, or if the spare has none and `--new` isn't given.

A refresh that's stopped can leave an interrupted edit or an unrecorded master in the spare. Run it
again to finish.

## Private masters
A record holds its master's caption, so it gets that master's group, mode and POSIX ACL each time
it's written. A folder that's made for records, in a spare or by a repair is like the one that it
stands for. So colleagues who share a master and its folder can audit and edit it, and nobody else
can read it.

A later `chmod` isn't followed. A record catches up only when it's next written, and a folder or a
spare's copy never does. Nor are those changed that an earlier version of this program wrote. To
tighten them, or to share a master later, give the same `chmod` and `chgrp` to all four:

```sh
chmod go= {scans,spare}/{,.recaption/}loans             # a folder
chmod go= {scans,spare}/{,.recaption/}loans/delft.scan  # a master
```

## Limits

### A caption can be lost
- A swapped refresh, with its two folders the wrong way round, replaces the collection's caption if
  the spare's revision is higher. It also drops an interrupted edit without a word, and brings back
  retired masters. Check that the spare is named first.
- Revisions only count edits, so the highest may not be the latest. A master that has no valid
  caption left gets the spares' highest, so read the caption that the repair prints.
- A repair takes a spare that isn't mounted for one that has nothing, and may then use an older
  spare's caption. Audit each spare first, which fails if it's empty.
- A caption that has moved within its file isn't found, so a repair may put an older one in its
  place. When you rescue a file from a bad disk, have the bad sectors filled in and not skipped.
- A folder and its subfolder can each have a record of one master, and a repair through one can then
  undo an edit through the other. Always name the same top folder.
- Another program's write is lost if it comes in the instant of a rename. So is its later work on a
  master that it has open, unless you're that file's owner or root, on a local disk. Run such a
  program under `flock FOLDER`, so that it takes turns with this one.

### A report can be incomplete
- A command that's killed may not print what it did to its last master. Run `audit` and `show` to
  see how that master stands.
- A repair goes on when its report can't be written, so a caption that it replaces may be printed
  nowhere. Run `audit` first, and keep what it prints.
- An `--overrule` that's stopped can drop a caption that's never printed. Refresh without that
  option first, which prints the caption.

### An audit can miss something, or blame decay wrongly
- It reads through the system's cache, so it can miss decay under a file that's cached. To make it
  read the disk, first run `dd if=MASTER iflag=nocache count=0` for each master.
- It silently passes over a folder that's a symbolic link, and a name such as `B.SCAN`. Use real
  folders and a lowercase `.scan`, and check the number of masters that it prints.
- It calls a failed read of a picture damage, even if a network disk only dropped out. Audit again
  before you repair.
- A picture whose writer has only paused can be packed unfinished. `pack` can tell only if you own
  the file or are root, on a local disk, and never if it's given as `/dev/stdin` or `/dev/fd/N`. No
  audit notices afterward, so wait until the scan is finished.

### A repair can fail
- A spare whose picture can't be read may fail the master, even after `skipping a spare`, or may
  silently count as damaged. Try again, and then without that spare.
- A repair that fails can leave a new record with a spare's large blocks. To use another spare's
  smaller ones, delete that record and give all the spares.
- A master whose file and record were both emptied isn't repaired, even from a sound spare. Move the
  file away, and repair again.
- A master whose first 8 bytes have decayed isn't repaired if it has no record and no spare. Put
  them back with `printf 'MASTER1\n' | dd of=MASTER conv=notrunc`, and repair again.
- A spare of hard links, as from `cp -al`, is called up to date, but decays with the collection.
  Start a spare with `refresh --new` or `cp -a`, on another disk.

### Permissions and attributes can change
- A collection that's private only by its top folder is open in a spare whose top folder isn't. You
  make that folder yourself, so make it as private as the collection's.
- A restored master or a new copy loses the rights that the umask takes, which can lock colleagues
  out. Set `umask 002` before a repair or a refresh, or use `chmod` afterward.
- An edit gives a master to whoever edits it, unless that's root. Share masters through a group, so
  that the former owner keeps their rights.
- Someone outside a master's group can't give that group to what they write. The group is then
  locked out of the record, and after an edit out of the master too. An owner outside the group
  can't read a record that a colleague wrote. Put all who work on a master in its group.
- A refresh doesn't copy extended attributes other than the ACL, so a master that has vanished
  doesn't get them back. If you use them, back them up separately.

### Time and memory
- `enroll` can keep other commands waiting for its whole run, which may take hours. Enroll a few
  named masters at a time, or when nobody else is working.
- Very small blocks on a large master can use up the memory. A record takes 34 bytes for each block,
  so with blocks of 4096 bytes a 2 GiB scan has one of 17 MiB. Choose a size that leaves room.
- The warning `A saved file has fewer permissions` is written while other commands wait. If you
  send standard error to a pipe, keep reading it.
- A refresh takes each master as it is when its turn comes. Refresh again to copy a later edit.

## The container
A master's name ends in `.scan`. Numbers are big-endian.

| Part | Bytes | Contents |
|-|-|-|
| Header | 8 | `MASTER1` and a line feed |
| | 8 | the picture's size |
| | 32 | the picture's SHA-256 |
| Picture | any | the scan, in any format |
| Caption | 8 | its revision, which each writer raises |
| | 8 | the text's size |
| | any | the text |
| | 32 | the SHA-256 of the header followed by the three fields above |

## What's proved and what's tested
The proofs take it that different bytes have different SHA-256 digests, and that the system's file
calls do what they say. Those about what a file holds also take it that the file doesn't change
while it's read.

Each proof covers the code that decides or writes. That a command hands that code the right files
and options is mostly only tested.

Proved:
- **Pictures.** The file that an edit, a repair or a refresh writes is the recorded header, then
  blocks that each match their recorded checksum, in order, and then the caption. No other code
  replaces a master, and `pack` only takes a name that's free.
- **Checksums.** Every checksum that any command saves was either taken from pixels that match their
  header's digest, or read from an existing record, which may be a spare's. An edit saves none but
  those that it loaded.
- **Block sizes.** `enroll` never writes to a master. It saves each record once at most, and
  replaces one only with a record of the size that was asked for. A change of size takes its
  checksums from the same picture, undamaged, and keeps the caption and any interrupted edit.
- **Order.** A master is replaced only after its draft was synced. An edit or a repair also saves
  its record first, and an edit is marked as done only after that. A record is saved only after its
  master and the folders above it were synced.
- **Reading.** A master is seen as undamaged just if it is, byte for byte, the recorded header and
  blocks and then a valid caption, though a failed read can count as damage too. Damage elsewhere
  doesn't hide a valid caption, unless the file is a master of another picture.
- **Other pictures.** No command replaces a master unless the file that it last looked at was
  missing, or had the recorded header, a valid caption for that picture, more than half of the
  recorded blocks intact, or under 48 bytes. That holds even if reads fail. Nor does `repair`
  overwrite a master of another picture, if its pixels or its caption match its header, and no read
  fails.
- **Lost records.** `repair` makes no record if a spare's valid record is of another picture, or if
  the master's file or a spare's shows that it is, by its header and either its pixels or its
  caption. A file whose read fails may not count. If it takes a spare's checksums, no spare's record
  has smaller blocks.
- **Permissions.** When one set of permissions is narrowed by another, or to another group, or to a
  disk without ACLs, nobody but an owner gains a right. A record and a folder that's modeled on
  another start out private. They're given the permissions that were chosen for them before the
  record has any bytes, or the folder its name.
- **Classes.** The file from before or after an interrupted edit is never called damage or an
  outside change, and an unfinished edit never hides damage. The audit's lines name just the classes
  that apply. But if the record is lost or decayed, it says only that, and doesn't check the file.
- **The audit** only reads files and takes the lock. It checks each master that it listed or was
  given, and exits with 0 only if there was at least one, and all could be read and were sound.
- **Interrupted edits.** `repair` completes an edit only if it has just seen the file in its before
  or after state, and a new edit also starts only from one of those. If the file needs mending, the
  edit is kept just if the file has its old or its new caption. `repair` never starts an edit, or
  takes one from a spare's record, and never turns the file's caption into an outside change.
- **Captions.** After damage or an outside change, `repair` keeps the file's caption or the
  record's, whichever has the higher revision. It makes a new record only if the old one is lost or
  decayed, and gives it the file's caption if that's valid. Otherwise it takes the highest revision
  that the spares have for that picture.
- **A refresh** writes only in the spare, and copies only a master that it has seen to be sound. It
  leaves the spare's copy alone if that is, or may be, another picture. Unless it's overruled, it
  also leaves a different caption with the same or a higher revision. It exits with 0 only if it saw
  each master that it listed in either folder to be sound, and either copied it or saw the spare's
  to be sound and the same.
- **A stopped refresh** leaves the spare with the old file or the whole new one. Until the new file
  is in place, the spare keeps its own checksums, or has no valid record. Neither file is then
  called an outside change, unless its caption already was one.

Only tested:
- That the formats' bytes are as laid out above, that a record reads back, and that a damaged one is
  noticed. The proofs about reading a master compare it with what this program would write.
- Finding and opening the masters in a folder, and naming their records, drafts and folders.
- The wording of each line after its class, and printing it.
- That all that's found in the spares is passed on to the choice of a caption, that no spare is
  skipped when only the spares have one, which of them wins a tie, and that a caption which gives
  way, or a spare's higher revision, is printed.
- That a sound master is enrolled and edited, that an intact picture gets a new block size, that
  `repair` mends all that it can, and that a record is rebuilt only from a spare of the same
  picture.
- That `pack` notices a picture that's being written, at each of its file operations.
- Which permissions are chosen for a record, a folder or a new copy, and reading and setting modes
  and ACLs. Random modes, groups and umasks are checked against a model of who can read what, and
  that colleagues still can. No test runs as a second real user.
- That nothing is written to the output or the log during a lock, by tracing the built program. The
  compiler checks that each lock and each printed line goes through the code that sees to that.
- That `enroll` and `repair` exit with 0 only if they did their job.
- That a refresh is overruled only by `--overrule`, and covers the masters that you name.
- That a master with no file and no record comes back just if it's named.
- That a repair never changes a spare. It's opened only for reading, and each run checks that it
  doesn't overlap the collection. The limits in package.stet also refuse, as the program runs, any
  write outside the folder that's named first.
- That a refresh reads each file from the right folder, notices a master that changed while it
  waited, copies all that it should, names the file's caption at a tie, and refuses an empty folder.
- Whole commands, by damaging each byte of a master in turn, and by comparing random histories with
  a model. Those have two spares, lost and damaged files and records, and stopped edits, repairs,
  refreshes and changes of block size.
- Locks, kills, power cuts, failing disks and commands at the same time, on a simulated machine.
  That includes commands on a folder and on its subfolder, and a power cut after a kill and a second
  run. Fourteen kinds of repair and thirteen of refresh are stopped at each file operation. The
  built program is also killed at each write, sync and rename of an edit, a change of block size,
  three repairs and four refreshes.
