# recaption

Edits the captions inside a museum's master scans, and keeps their checksum records in step, so
that an interrupted edit is never confused with damage.

Build it with `stet build`, which writes tmp/main, and install that as `recaption`. It's for Linux.

```sh
mkdir scans && head -c 3000000 /dev/urandom > picture.raw
recaption scans pack delft.scan picture.raw 'Untitled'   # make a master
recaption scans enroll                                   # record its block checksums
cp -a scans spare
recaption scans edit delft.scan 'Gezicht op Delft'

printf decay | dd of=scans/delft.scan bs=1 seek=2000000 conv=notrunc status=none
recaption scans audit                   # delft.scan: damage: picture block 1
recaption scans repair --spare spare    # takes that block from the older copy
recaption scans show delft.scan         # Gezicht op Delft
```

`enroll`, `audit` and `repair` cover the folder and those below it, or just the masters that you
name. `--spare` can be repeated. The exit code is 0 if all is well, 1 if a mismatch remains or a
master was refused, and 2 for a wrong command or a file that couldn't be read or written.

| The audit says | When | Repair |
|-|-|-|
| interrupted edit | the record holds an edit that didn't finish | completes it, if the file matches its before or after state |
| outside caption change | the caption is valid, but isn't one that the record knows | accepts it, or puts the newer one back if it's an older revision |
| damage | a block, the header, the caption or the record fails its check, or the file is missing | takes good blocks from the file and the spares, and keeps the newest valid caption |
| unrecorded | the master has no record | makes one, from a picture that matches its own digest or from a spare |

An edit copies the master to a draft, checking each block against the record. It then records the
caption that it intends, renames the draft over the master, and marks the edit as done. Each step
is on the disk before the next begins. Records are kept in the folder's `.recaption`.

## The container
A master's name ends in `.scan`. Numbers are big-endian.

| Part | Bytes | Contents |
|-|-|-|
| Header | 8 | `MASTER1` and a line feed |
| | 8 | the picture's size |
| | 32 | the picture's SHA-256 |
| Picture | any | the scan, in any format |
| Caption | 8 | its revision, which each writer raises |
| | 8 | the text's size |
| | any | the text |
| | 32 | the SHA-256 of the header followed by the three fields above |

## What's proved and what's tested
Proved, taking it that different bytes have different SHA-256 digests:
- The file that an edit or a repair writes is the recorded header, then blocks that each match
  their recorded checksum, in order, and then the caption.
- An edit saves no picture checksums but those that it loaded.
- An edit replaces the master only after its draft was synced and its intention was saved. It's
  marked as done only after that.
- Given what was read from a file, neither state of an interrupted edit is classed as damage or as
  an outside change, and an unfinished edit never hides damage.
- Given what was read, `repair` completes an edit only from its before or after state.
- When `repair` restores a file, it writes a caption that's no older than the record's or a valid
  one in the file. Of the captions that were found, it picks one with the highest revision.
- An audit only reads files and takes the lock.

Only tested:
- Reading and writing the formats, and so noticing damage and finding the valid captions. Each byte
  of a master is damaged in turn, and random histories are compared with a model.
- That `enroll` and a rebuilt record give no checksums to damaged pixels, that repeating an edit
  completes it only on a sound file, and that a spare never changes.
- Kills, power cuts, failing disks and commands at the same time, on a simulated machine. The built
  program is also killed at each write, sync and rename of an edit.
