# Reviews

## 2027-01-09, at 3bd72fc
I read the code and ran the built program. It has three bugs, and none of them destroyed a picture
or a caption. I tried:
- odd names, and captions with every Unicode character, with other bytes and with a leading dash
- links, pipes, nested collections, one picture under two names, and masters that were cut short,
  joined or swapped
- lost and decayed records with one spare and with two, and reads that `strace` made fail
- eight commands at once for 30 s, and the output of one command driving another
- a 5 GiB scan, 60,000 masters, and blocks of 1 byte and of 64 MiB

I didn't try another user than root, a real power cut, or decay under a cached file.

The inputs below start in empty folders `c`, `s` and `s2`. `p` and `q` are 3,000,000 random bytes
each, and `hit FILE N` is `printf decay | dd of=FILE bs=1 seek=N conv=notrunc`.

### Bug 1: one more spare can make a repair fail, and later repairs too
```sh
recaption c pack a.scan p one; recaption c enroll; recaption s refresh --from c --new
recaption c enroll --block-size 4096; recaption s2 refresh --from c --new
hit c/a.scan 100; hit s/a.scan 200000; hit s2/a.scan 400000; rm c/.recaption/a.scan
recaption c repair --spare s --spare s2
```
**Right:** the master is restored, as it is by `--spare s2` alone, or by `--spare s2 --spare s`.
README.md says that spares can have any block size and that a repair mends all that it can, and
NOTES.md says to give all the spares in one run.

**Seen:** `made a new record`, then `not repaired: there's no good copy of picture block 0`, and
exit 1. From then on, the commands that would have worked fail in the same way. The owner is told
that a picture is lost when it isn't.

It also happens when `s2` is wholly sound. Let `s` have only the record of an earlier scan of that
name, and let `c` lose both file and record. `repair --spare s --spare s2 a.scan` then finds no good
copy, and afterward nor does `repair --spare s2 a.scan`.

### Bug 2: a repair that's piped into an audit hangs, and so does the whole collection
```sh
echo small > t; for i in $(seq 2000); do recaption c pack $i.scan t Delft; done
recaption c enroll; recaption s refresh --from c --new; rm c/*.scan
recaption c repair --spare s | while IFS=: read -r name _; do recaption c audit "$name"; done
```
**Right:** all 2,000 are restored and checked. The repair alone takes under 2 s, and NOTES.md says
that commands take turns. Such loops after `enroll` and `refresh` do finish.

**Seen:** in five runs of five, it stopped at 1,141 masters, and stayed there until it was killed.
The audit said that it was waiting for the lock, and an `edit` from another shell hung too. It takes
more output than a pipe holds, and with some other names and captions it finished.

### Bug 3: a spare whose picture can't be read isn't both reported and skipped
```sh
recaption c pack a.scan p one; recaption c enroll; recaption s refresh --from c --new
cp -a s/. s2; hit c/a.scan 100
fail="strace -f -o /dev/null -P $PWD/s/a.scan -e inject=pread64:error"
$fail=EACCES recaption c repair --spare s --spare s2
$fail=EIO:when=3 recaption c repair --spare s
```
**Right:** NOTES.md says "A spare that can't be read is reported and skipped". So the first repair
takes the block from `s2`, and the second says that `s/a.scan` couldn't be read.

**Seen:** the first says `skipping a spare`, and then fails on that same spare with 2 and repairs
nothing. ENXIO does the same. The second says only `there's no good copy of picture block 0`, and
exits with 1, though the spare is intact and the next run mends the master from it. NOTES.md does
count an I/O error in a picture as damage, so the owner may accept this second case.

### For the owner to decide
I saw each of these. They may be deliberate, but each could hurt a user.

A picture can be lost, or the wrong one restored:
1. **A new scan can be overwritten by the old one.** `repair --spare` spares another picture only if
   it recognizes it. It overwrote one, with exit 0, that had a decayed header, one that was cut
   short, one whose header gave a single I/O error, and a bare picture that was saved under the
   master's name. Should a file that matches no recorded block be set aside first?
2. **Spares with different pictures aren't noticed.** After a rescan, an older spare keeps the old
   picture, since a refresh won't replace it. When the master then lost its file and its record,
   `repair --spare OLD --spare NEW a.scan` brought back the retired scan, with exit 0. It said
   nothing of the other picture, or of its caption's higher revision.

A caption can be lost:

3. **A spare that isn't mounted counts as one with nothing.** A master that had lost its file and
   record got an old caption from another spare, with no warning. A later repair with the newest
   spare called it sound. A refresh refuses an empty folder, so should a repair?
4. **The highest revision isn't the latest.** A refresh with its folders swapped replaced the newest
   caption without printing it. A repair of a wholly lost master took an older spare's caption that
   had more edits.
5. **A stopped `--overrule` can drop a caption that's never printed.**
6. **Another program's write in the instant of an edit's rename is lost,** and the audit passes.

Less serious:

7. **`enroll` keeps other commands waiting for its whole run,** and not just for one master. An edit
   of a tiny master waited 27 s while 20 GB were enrolled, and an audit 25 s during a change of
   block size. For a real collection that would be hours.
8. **A master and its record that are both emptied aren't repaired,** even by name from a sound
   spare. It says that there's no intact picture, and not that moving the file away is enough.
9. **A folder and its subfolder can each have records of one master.** An edit through one is an
   outside change to the other, whose repair can put an older caption in a damaged file.
10. **An audit passes without a word** over a linked folder of masters, or a master named `B.SCAN`.
11. **A repair that makes a record again from the picture goes back to blocks of 1 MiB,** and
    doesn't say so.
12. **A `--spare` folder that doesn't exist stops the whole repair,** with 2. A test asks for that,
    but NOTES.md says only that a spare that can't be read is skipped.
