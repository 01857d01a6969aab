# recaption

A museum keeps each caption inside its master scan, and keeps checksums to notice when a scan
decays. Changing a caption changes the file, so an edit that's cut off can look just like decay.
`recaption` edits the captions and keeps the checksums in step, so that it can tell the two apart.
It also checks the scans, and repairs them from spare copies. It runs on Linux.

A *master* is a file that holds one picture and its caption, and a *collection* is a folder of
masters. Each master has a *record* in the collection's `.recaption` folder, with its caption and a
checksum for each block of its picture. A *spare* is a copy of the collection, of any age. Each edit
raises a caption's *revision*, which starts at 1.

## An example
Run `stet build`, which writes the program to `tmp/main`. Copy that to a folder on your PATH, under
the name `recaption`. Then try this in an empty folder, where a file of zeros stands in for a scan.

```console
$ mkdir scans spare
$ head -c 3000000 /dev/zero > picture.raw
$ recaption scans pack delft.scan picture.raw 'Untitled'
$ recaption scans enroll
delft.scan: enrolled
$ recaption spare refresh --from scans --new
delft.scan: copied: it's new
1 master checked, 0 up to date, 1 copied
$ recaption scans edit delft.scan 'Gezicht op Delft'
$ recaption scans audit
1 master checked, 1 sound
```

That made a master, recorded it, copied it to a spare, and edited its caption. Now damage the
picture. The repair takes the damaged block from the older spare, and keeps the newer caption.

```console
$ printf decay | dd of=scans/delft.scan bs=1 seek=2000000 conv=notrunc status=none
$ recaption scans audit
delft.scan: damage: picture block 1
1 master checked, 0 sound
$ recaption scans repair --spare spare
delft.scan: damage: picture block 1
delft.scan: repaired: restored with the caption "Gezicht op Delft" (revision 2)
1 master checked, 0 sound, 1 repaired
$ recaption scans show delft.scan
Gezicht op Delft
```

## The commands
Each command begins with `recaption FOLDER`, and writes in no other folder.

| Command | What it does |
|-|-|
| `pack NAME PICTURE CAPTION` | It makes a new master from a picture. |
| `enroll [--block-size N] [MASTERS...]` | It makes a record for each master that has none. |
| `show NAME` | It prints a master's caption. |
| `edit NAME CAPTION` | It replaces a master's caption. |
| `audit [MASTERS...]` | It compares masters with their records, and changes nothing. |
| `repair [--spare SPARE]... [MASTERS...]` | It audits masters, and repairs what the evidence supports. |
| `refresh --from COLLECTION [MASTERS...]` | It brings FOLDER, which is a spare, up to date. |

If you name no masters, a command covers the folder and those below it. A spare and its collection
have to be apart, with neither inside the other.

The exit code is 0 if all is well, 1 if a mismatch remains or a master was refused, and 2 for a
wrong command or a file that couldn't be read or written. It's also 2 if `audit` or `repair` finds
no masters at all, as when the disk isn't mounted. It's 101 if a report couldn't be printed, and 141
if its pipe was closed.

## Edits, audits and repairs
An edit copies the master to a draft, and checks each block against the record as it goes. It then
records the caption that it intends, renames the draft over the master, and marks the edit as done.
Each step is on the disk before the next begins, so the record explains whatever a crash leaves.

| The audit says | When | What a repair does |
|-|-|-|
| interrupted edit | The record holds an edit that didn't finish. | It completes the edit, if the file matches its before or after state. |
| outside caption change | The caption is valid, but the record doesn't know it. | It accepts the caption, or puts the recorded one back if that has a higher revision. |
| damage | A block, the header, the caption or the record fails its check, or the file is missing. | It takes good blocks from the file and the spares. It keeps the collection's newest valid caption, or takes a spare's if there's none. |
| unrecorded | The master has no record. | It makes one, from a picture that matches its own digest or from a spare. |

A master is restored whole or not at all, so give all your spares in one run.

No spare replaces a caption that the collection still has. If a spare's revision is higher, a repair
that looked at it says `kept its own caption, though a spare has "TEXT" (revision N)`. To take that
text, `edit` it in.

A file is overwritten only if it has the recorded header, a valid caption for that picture, more
than half of the recorded blocks intact, or under 48 bytes. Any other may be a new scan, so `repair`
leaves it and its record alone until you move it away. To accept a new scan, or to retire a master,
delete its record in `.recaption`.

A master that has lost both its file and its record may have been retired, so it comes back only if
you name it, as in `recaption scans repair --spare spare delft.scan`. No record is made again while
a master and its spares have different pictures, so leave out the spares that have the wrong one.

## Changing the block size
A repair needs one good copy of each block, so smaller blocks let it mend more. Blocks are counted
from 0. They're 1 MiB at first, and can be up to 64 MiB. `recaption scans enroll --block-size 4096`
changes their size for all masters, or for those that you name, and prints a line for each. It
writes only records, and if it's stopped, you can run it again to finish. Spares can have any block
size.

Do this before there's decay. Damaged pixels get no new checksums, so such a master keeps its old
size, and is refused until it's repaired. So is one whose record has decayed. Any other mismatch
doesn't stand in the way, and is still there for `audit` and `repair`.

A record that `repair` has to make again from a picture has blocks of 1 MiB, and so does a master
that's enrolled later without the option.

## Refreshing a spare
`recaption SPARE refresh --from COLLECTION [--new] [--overrule] [MASTERS...]` copies sound masters
to a spare, with their records, and writes nowhere else. It covers the masters that you name, or all
that either folder has. A spare that was made by `cp -a` works too. Each master gets the first of
these that fits, and the first five leave the spare's copy alone and exit with 1.

| It says | When |
|-|-|
| only in the spare | the collection has neither its file nor its record |
| not copied: it isn't sound | it fails the collection's audit, whose lines come first |
| not copied: the spare has a different picture | the spare's file or valid record is of another picture |
| not copied: the spare's may be another picture, so move it away first | the spare's file has none of the signs that a repair needs to overwrite one |
| not copied: the spare has the caption "TEXT" (revision N) | the spare's file or record has a different caption, whose revision isn't lower |
| nothing | the spare's copy would pass an audit there, with the same caption |
| copied: it's new | the spare has no file or record of it |
| copied: the spare's was damaged | an audit there would say damage |
| copied: the spare's was out of date | otherwise |

`--overrule` replaces the spare's caption anyway, and prints the one that it dropped. It needs named
masters. Since a disk may not be mounted, a refresh writes nothing and exits with 2 if the
collection has no masters, or if the spare has none and `--new` isn't given.

A refresh that's stopped can leave an interrupted edit or an unrecorded master in the spare. Run it
again to finish.

## Private masters
A record holds its master's caption, so it gets that master's group, mode and POSIX ACL each time
it's written. A folder that's made for records, in a spare or by a repair is like the one that it
stands for. So colleagues who share a master and its folder can audit and edit it, and nobody else
can read it.

A later `chmod` isn't followed. A record catches up only when it's next written, and a folder or a
spare's copy never does. Nor are those changed that an earlier version of this program wrote. To
tighten them, or to share a master later, give the same `chmod` and `chgrp` to all four:

```sh
chmod go= {scans,spare}/{,.recaption/}loans             # a folder
chmod go= {scans,spare}/{,.recaption/}loans/delft.scan  # a master
```

## Limits

### A caption can be lost
- A swapped refresh, with its two folders the wrong way round, replaces the collection's caption if
  the spare's revision is higher. It also drops an interrupted edit without a word, and brings back
  retired masters. Check that the spare is named first.
- Revisions only count edits, so the highest may not be the latest. A master that has no valid
  caption left gets the spares' highest, so read the caption that the repair prints.
- A repair takes a spare that isn't mounted for one that has nothing, and may then use an older
  spare's caption. Audit each spare first, which fails if it's empty.
- A caption that has moved within its file isn't found, so a repair may put an older one in its
  place. When you rescue a file from a bad disk, have the bad sectors filled in and not skipped.
- A folder and its subfolder can each have a record of one master, and an edit through one is then
  an outside change to the other. That one's repair can put an older caption in a damaged file.
  Always name the same top folder.
- Another program's write is lost if it comes in the instant of a rename. So is its later work on a
  master that it has open, unless you're that file's owner or root, on a local disk. Run such a
  program under `flock FOLDER`, so that it takes turns with this one.

### A report can be incomplete
- A command that's killed may not print what it did to its last master. Run `audit` and `show` to
  see how that master stands.
- A repair goes on when its report can't be written, so a caption that it replaces may be printed
  nowhere. Run `audit` first, and keep what it prints.
- An `--overrule` that's stopped can drop a caption that's never printed. Refresh without that
  option first, which prints the caption.

### An audit can miss something, or blame decay wrongly
- It reads through the system's cache, so it can miss decay under a file that's cached. To make it
  read the disk, first run `dd if=MASTER iflag=nocache count=0` for each master.
- It silently passes over a folder that's a symbolic link, and a name such as `B.SCAN`. Use real
  folders and a lowercase `.scan`, and check the number of masters that it prints.
- It calls a failed read of a picture damage, even if a network disk only dropped out. Audit again
  before you repair.
- A picture whose writer has only paused can be packed unfinished. `pack` can tell only if you own
  the file or are root, on a local disk, and never if it's given as `/dev/stdin` or `/dev/fd/N`. No
  audit notices afterward, so wait until the scan is finished.

### A repair can fail
- A spare whose picture can't be read may fail the master, even after `skipping a spare`, or may
  silently count as damaged. Try again, and then without that spare.
- A repair that fails can leave a new record with a spare's large blocks. To use another spare's
  smaller ones, delete that record and give all the spares.
- A master whose file and record were both emptied isn't repaired, even from a sound spare. Move the
  file away, and repair again.
- A master whose first 8 bytes have decayed isn't repaired if it has no record and no spare. Put
  them back with `printf 'MASTER1\n' | dd of=MASTER conv=notrunc`, and repair again.
- A spare of hard links, as from `cp -al`, is called up to date, but decays with the collection.
  Start a spare with `refresh --new` or `cp -a`, on another disk.

### Permissions and attributes can change
- A collection that's private only by its top folder is open in a spare whose top folder isn't. You
  make that folder yourself, so make it as private as the collection's.
- A restored master that had vanished, or a new copy in a spare, loses the rights that the umask
  takes, which can lock colleagues out. Set `umask 002` first, or use `chmod` afterward.
- An edit gives a master to whoever edits it, unless that's root. Share masters through a group, so
  that the former owner keeps their rights.
- Someone outside a master's group can't give that group to what they write. The group is then
  locked out of the record, and after an edit out of the master too. An owner outside the group
  can't read a record that a colleague wrote. Put all who work on a master in its group.
- A refresh doesn't copy extended attributes other than the ACL, so a master that has vanished
  doesn't get them back. If you use them, back them up separately.

### Time and memory
- `enroll` can keep other commands waiting for its whole run, which may take hours. Enroll a few
  named masters at a time, or when nobody else is working.
- Very small blocks on a large master can use up the memory. A record takes 34 bytes for each block,
  so with blocks of 4096 bytes a 2 GiB scan has one of 17 MiB. Choose a size that leaves room.
- The warning `A saved file has fewer permissions` is written while other commands wait. If you
  send standard error to a pipe, keep reading it.
- A refresh takes each master as it is when its turn comes. Refresh again to copy a later edit.

## The container
A master's name ends in `.scan`, and its numbers are big-endian. The caption's checksum is what
tells an outside change from decay. The picture's digest lets a lost record be made again without
trusting the pixels.

| Part | Bytes | Contents |
|-|-|-|
| Header | 8 | `MASTER1` and a line feed |
| | 8 | the picture's size |
| | 32 | the picture's SHA-256 |
| Picture | any | the scan, in any format |
| Caption | 8 | its revision, which each writer raises |
| | 8 | the text's size |
| | any | the text |
| | 32 | the SHA-256 of the header followed by the three fields above |

## What's proved and what's tested
A proof covers every input, and a test covers only the cases that it tries. `stet prove` checks the
proofs, and `stet test --scripts` runs the tests.

The proofs assume that different bytes have different SHA-256 digests, that the system's file calls
do what they say, and that a file doesn't change while it's being examined. They cover the code that
decides and the code that writes. That a command hands that code the right files and options is
mostly only tested.

### The promises of SPEC.md
**A caption edit never changes a picture byte.** This is proved. An edit writes only blocks that
match their recorded checksums, and writes them all, in order. So do a repair and a refresh, and no
other code replaces a master.

**Damaged pixels never get a fresh checksum.** This is proved. Every checksum that's saved either
comes from an existing record, or was taken from a picture that matches its own digest.

**An interrupted edit is never confused with damage.** It's proved that the file from before or
after the edit is never called damage or an outside change, and that the edit never hides damage.
It's also proved that an edit takes its steps in the order above. That those steps survive a kill or
a power cut is only tested. If the record is lost or decayed, the audit says only that.

**An interrupted edit is completed only when the file matches its recorded before or after state.**
This is proved. A repair also never starts an edit, or takes one from a spare.

**Repair from an older spare keeps the newest valid caption.** It's proved that a repair keeps the
file's caption or the record's, whichever has the higher revision. Only if neither is valid does it
take the highest that it found in the spares. It's only tested that every spare's caption reaches
that choice, and which of them wins a tie.

### Also proved
- An audit changes nothing. It passes only if it checked at least one master, and each one that it
  listed was, byte for byte, as recorded.
- No master is overwritten unless it had one of the four signs above when it was examined, even if
  reads fail. If none fails, a repair never overwrites a master of another picture.
- A lost record isn't made again if the copies show different pictures. A file may not count if it's
  too damaged to show which it has, or can't be read.
- `pack` takes only a name that's free, and `enroll` never writes to a master. A new block size
  keeps the record's picture, its caption and any interrupted edit.
- A refresh copies only a master that it has seen to be sound, and only into the spare. It leaves a
  copy that may be another picture. Unless it's overruled, it also leaves a caption that may be
  newer. It passes only if each master that it listed was copied or was up to date.
- A refresh replaces a file whole, under a record that calls neither version a new outside change.
- A record starts out private, and is given the permissions that were chosen for it before it has
  any bytes. When permissions are narrowed, nobody but an owner gains a right.

### Only tested
- The commands do their jobs. For example, a sound master can be edited, and a repair mends all
  that it can. The tests damage each byte of a master in turn, and compare random histories of
  edits, losses, repairs and refreshes with a simple model.
- The commands survive kills, power cuts, failing disks and other commands at the same time. They're
  stopped at each file operation on a simulated machine. The built program is also killed at each
  write, sync and rename of an edit, a repair, a refresh and a change of block size.
- The masters in a folder are all found, the files have the format above, and a damaged record is
  noticed.
- The messages are right, a caption that gives way is printed, and printing doesn't keep other
  commands waiting. The exit codes of `enroll` and `repair` are right.
- A repair never changes a spare. As the program runs, the limits in package.stet also refuse any
  write outside the folder that's named first.
- `pack` notices a picture that's being written.
- The permissions that are chosen keep a private master private, and still let colleagues in. No
  test runs as a second real user.
