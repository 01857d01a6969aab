# Reviews

Bugs 1, 2, 5 and 6 and items 1, 2 and 13 have since been fixed, and so has the first half of item
18. The owner accepts the other findings as limits.

## 2027-01-09, at 3bd72fc
I read the code and ran the built program. It has three bugs, and none of them destroyed a picture
or a caption. I tried:
- odd names, and captions with every Unicode character, with other bytes and with a leading dash
- links, pipes, nested collections, one picture under two names, and masters that were cut short,
  joined or swapped
- lost and decayed records with one spare and with two, and reads that `strace` made fail
- eight commands at once for 30 s, and the output of one command driving another
- a 5 GiB scan, 60,000 masters, and blocks of 1 byte and of 64 MiB

I didn't try another user than root, a real power cut, or decay under a cached file.

The inputs below start in empty folders `c`, `s` and `s2`. `p` and `q` are 3,000,000 random bytes
each, and `hit FILE N` is `printf decay | dd of=FILE bs=1 seek=N conv=notrunc`.

### Bug 1: one more spare can make a repair fail, and later repairs too
```sh
recaption c pack a.scan p one; recaption c enroll; recaption s refresh --from c --new
recaption c enroll --block-size 4096; recaption s2 refresh --from c --new
hit c/a.scan 100; hit s/a.scan 200000; hit s2/a.scan 400000; rm c/.recaption/a.scan
recaption c repair --spare s --spare s2
```
**Right:** the master is restored, as it is by `--spare s2` alone, or by `--spare s2 --spare s`.
README.md says that spares can have any block size and that a repair mends all that it can, and
NOTES.md says to give all the spares in one run.

**Seen:** `made a new record`, then `not repaired: there's no good copy of picture block 0`, and
exit 1. From then on, the commands that would have worked fail in the same way. The owner is told
that a picture is lost when it isn't.

It also happens when `s2` is wholly sound. Let `s` have only the record of an earlier scan of that
name, and let `c` lose both file and record. `repair --spare s --spare s2 a.scan` then finds no good
copy, and afterward nor does `repair --spare s2 a.scan`.

### Bug 2: a repair that's piped into an audit hangs, and so does the whole collection
```sh
echo small > t; for i in $(seq 2000); do recaption c pack $i.scan t Delft; done
recaption c enroll; recaption s refresh --from c --new; rm c/*.scan
recaption c repair --spare s | while IFS=: read -r name _; do recaption c audit "$name"; done
```
**Right:** all 2,000 are restored and checked. The repair alone takes under 2 s, and NOTES.md says
that commands take turns. Such loops after `enroll` and `refresh` do finish.

**Seen:** in five runs of five, it stopped at 1,141 masters, and stayed there until it was killed.
The audit said that it was waiting for the lock, and an `edit` from another shell hung too. It takes
more output than a pipe holds, and with some other names and captions it finished.

### Bug 3: a spare whose picture can't be read isn't both reported and skipped
```sh
recaption c pack a.scan p one; recaption c enroll; recaption s refresh --from c --new
cp -a s/. s2; hit c/a.scan 100
fail="strace -f -o /dev/null -P $PWD/s/a.scan -e inject=pread64:error"
$fail=EACCES recaption c repair --spare s --spare s2
$fail=EIO:when=3 recaption c repair --spare s
```
**Right:** NOTES.md says "A spare that can't be read is reported and skipped". So the first repair
takes the block from `s2`, and the second says that `s/a.scan` couldn't be read.

**Seen:** the first says `skipping a spare`, and then fails on that same spare with 2 and repairs
nothing. ENXIO does the same. The second says only `there's no good copy of picture block 0`, and
exits with 1, though the spare is intact and the next run mends the master from it. NOTES.md does
count an I/O error in a picture as damage, so the owner may accept this second case.

### For the owner to decide
I saw each of these. They may be deliberate, but each could hurt a user.

A picture can be lost, or the wrong one restored:
1. **A new scan can be overwritten by the old one.** `repair --spare` spares another picture only if
   it recognizes it. It overwrote one, with exit 0, that had a decayed header, one that was cut
   short, one whose header gave a single I/O error, and a bare picture that was saved under the
   master's name. Should a file that matches no recorded block be set aside first?
2. **Spares with different pictures aren't noticed.** After a rescan, an older spare keeps the old
   picture, since a refresh won't replace it. When the master then lost its file and its record,
   `repair --spare OLD --spare NEW a.scan` brought back the retired scan, with exit 0. It said
   nothing of the other picture, or of its caption's higher revision.

A caption can be lost:

3. **A spare that isn't mounted counts as one with nothing.** A master that had lost its file and
   record got an old caption from another spare, with no warning. A later repair with the newest
   spare called it sound. A refresh refuses an empty folder, so should a repair?
4. **The highest revision isn't the latest.** A refresh with its folders swapped replaced the newest
   caption without printing it. A repair of a wholly lost master took an older spare's caption that
   had more edits.
5. **A stopped `--overrule` can drop a caption that's never printed.**
6. **Another program's write in the instant of an edit's rename is lost,** and the audit passes.

Less serious:

7. **`enroll` keeps other commands waiting for its whole run,** and not just for one master. An edit
   of a tiny master waited 27 s while 20 GB were enrolled, and an audit 25 s during a change of
   block size. For a real collection that would be hours.
8. **A master and its record that are both emptied aren't repaired,** even by name from a sound
   spare. It says that there's no intact picture, and not that moving the file away is enough.
9. **A folder and its subfolder can each have records of one master.** An edit through one is an
   outside change to the other, whose repair can put an older caption in a damaged file.
10. **An audit passes without a word** over a linked folder of masters, or a master named `B.SCAN`.
11. **A repair that makes a record again from the picture goes back to blocks of 1 MiB,** and
    doesn't say so.
12. **A `--spare` folder that doesn't exist stops the whole repair,** with 2. A test asks for that,
    but NOTES.md says only that a spare that can't be read is skipped.

## 2027-01-09, at 767df5f
The code is the same as in the review above, so I looked elsewhere, and didn't repeat its inputs. I
found four more bugs, and the first loses another program's work. I tried:
- files of other owners and groups, read-only masters, records and spares, folders that can't be
  read, an immutable master, and extended attributes
- a picture that changes while it's packed, and a master that's being written during a repair
- EIO at each file call in turn, and ENOSPC at each write, in 14 cases of pack, enroll, edit, audit,
  repair and refresh. In 2,618 runs none panicked or passed with its job undone, none left false
  damage after an edit or a refresh, and a second run always finished the job
- full and closed output, Ctrl-C, odd folder names and options, a name of 255 bytes, a path of 5,000,
  an empty picture, a caption of 50 MB, and a record of 1.2 GB

I didn't try a real second user, a network disk, a real power cut, or decay under a cached file. In
place of an ordinary user I ran root without its privileges:
`plain="setpriv --bounding-set=-all --inh-caps=-all"`.

The inputs use the folders and pictures of the review above. Bugs 4 and 7 begin with
`recaption c pack a.scan p one; recaption c enroll; recaption s refresh --from c --new`.

### Bug 4: a colleague's master is replaced while it's open for writing
```sh
recaption s2 pack a.scan q rescan; chown 1234 c/a.scan; chmod 664 c/a.scan
{ head -c 1000000 s2/a.scan; sleep 2; tail -c +1000001 s2/a.scan; } > c/a.scan &  # a slow copy
sleep 1; $plain recaption c repair --spare s; wait; recaption c audit
```
**Right:** the repair says `it's busy`, exits with 2 and leaves the new scan, as it does without the
`chown`. NOTES.md says "A master that another program has open for writing … isn't replaced".

**Seen:** the repair puts the old scan back. The rest of the copy goes into a file that no longer
has a name. The repair, the copy and the audit all exit with 0, and the new scan isn't in `c`.

`edit` does the same: a caption that the other program wrote after the edit had ended was lost, and
the audit passed. Unlike item 6 above, this lasts for as long as the file is open.

### Bug 5: `pack` makes a sound master of a picture that changed while it was read
```sh
slow="strace -f -o /dev/null -e inject=pwrite64:delay_enter=2s:when=1"
$slow recaption c pack a.scan p one & sleep 1; dd if=q of=p conv=notrunc; wait $!
recaption c enroll; recaption c audit
```
**Right:** the master has the old picture or the new one, or `pack` fails with 2, as a change of
block size does for a file that's "written while it's read".

**Seen:** exit 0, and a picture that never existed: 65,536 bytes of the old one, and the rest of the
new. It's enrolled and called sound, and no later check can tell. A picture of 1 GB was mixed too,
without `strace`. And of a picture that its writer still had open, `pack` took the 1,000,000 bytes
that were there out of 3,000,000, with exit 0.

### Bug 6: anyone can read the caption of a private master
```sh
umask 022; mkdir -m 700 c/loans; recaption c pack loans/a.scan p one; chmod 600 c/loans/a.scan
recaption c enroll; recaption c edit loans/a.scan 'Lent by X'; chown -R 1234:1234 c
$plain recaption c show loans/a.scan; $plain grep -ao 'Lent by X' c/.recaption/loans/a.scan
```
**Right:** both are denied. Only its owner may read the master or list its folder, and no page says
that enrolling it gives others its name and caption.

**Seen:** `show` is denied, but `grep` prints the caption. The record has mode 644, in a folder with
755, and so does its copy in a spare.

### Bug 7: an edit by someone outside the master's group locks that group out
```sh
chgrp 4321 c/a.scan; chmod 640 c/a.scan; $plain recaption c edit a.scan two
```
**Right:** NOTES.md says "A new version keeps the master's mode, group and extended attributes". So
they're kept, or the edit fails.

**Seen:** exit 0, and the master has mode 600 and the editor's group. There's a warning, which names
no file: `A saved file has fewer permissions or fewer attributes than it had before. (said once)`.
The owner may prefer to accept this, and change NOTES.md.

### For the owner to decide
I saw each of these too, and the numbers go on from the list above.

A picture or a caption can be lost:

13. **A refresh can overwrite a spare's other picture,** if that has a decayed header and no record.
    It says only `the spare's was out of date`. This is item 1, for a spare.
14. **A caption that has moved within its file is overwritten.** I cut 4,096 bytes out of a picture,
    as a rescue copy does when it skips a bad sector, and removed the record. The newest caption was
    still whole at the file's end, but `repair` put in a spare's older one, with exit 0.
15. **A repair goes on when its report can't be written.** With its output on a full disk, it
    replaced an outside caption of a lower revision, which was then printed nowhere. It exits with
    101.
16. **A refresh with its folders swapped drops an interrupted edit,** without printing its text, and
    exits with 0.
17. **A spare of hard links, as from `cp -al`, is called up to date.** It's no second copy, so the
    same decay hit both, and the repair failed.

Less serious:

18. **A refresh or a repair can open a private folder to everyone.** A folder of mode 700 gets 755
    in the spare, and when it's restored, so its masters of mode 644 can be read. A later
    `chmod 600` of a master doesn't reach the spare either, though its new captions do.
19. **An edit gives a colleague's master to whoever edits it,** without a word. Its former owner
    then has only the group's rights.
20. **A refresh doesn't copy extended attributes,** so a master that has vanished can't get them
    back.
21. **One failed read of a sound master is called damage, even if it isn't the disk's fault.** With
    ESTALE, ENOTCONN, ETIMEDOUT or ENOMEM injected, the audit says `damage: picture block 1`, and
    doesn't mention the error. A network disk that drops out would look like decay.
22. **With no record and no spare, a decayed `MASTER1` can't be repaired.** It says that there's no
    intact picture and valid caption, though not a byte of either has changed.
