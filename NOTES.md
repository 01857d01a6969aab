# Notes

## Rules that must always hold
1. Editing a caption never changes a byte of the picture.
2. Damaged pixels never get a fresh checksum.
3. An edit that's interrupted, at any point, is never reported as damage or as an outside change,
   and damage is never passed off as either of those. However a repair is stopped, it leaves no
   outside change or interrupted edit that wasn't there before.
4. An interrupted edit is completed only when the file matches its recorded before or after state.
5. No spare, whatever its revisions, replaces a valid caption that the collection still has.
6. A repair puts in only picture blocks that match their recorded checksums, and never changes a
   spare.
7. An audit exits with 0 only if it checked at least one master, and all were sound.
8. A refresh never puts a damaged block in a spare, never loses a good one, and never changes the
   collection.
9. However a refresh is stopped, each master in the spare is the old file or the new one, the
   spare's audit shows no damage or outside change that wasn't there before, and running it again
   finishes the job.
10. A refresh exits with 0 only if every master that it covers is sound, and the same, in both
    folders. That holds for each master as it was at its turn: a later edit doesn't change the exit
    code, and the next refresh copies it.
11. Changing the block size never writes to a master's file.
12. However a change of block size is stopped, each record has the old size or the new one, and
    running it again finishes the job.
13. No master is overwritten unless it has the recorded header, a valid caption for that picture,
    more than half of the recorded blocks intact, or under 48 bytes.
14. A repair never makes a record when the copies that it read are of different pictures.
15. No record or folder that's written makes a private master or caption readable.
16. No command keeps another waiting because its output isn't being read. README.md has the
    one warning that's an exception.

## Other rules that a user would notice
- The container is the one in README.md. Its caption's checksum is what tells an outside change from
  decay, and its header's digest lets a lost record be made again without trusting the pixels.
- `pack` fails with 2, and leaves no master or draft, if its picture changes while it's read or the
  system can tell that it's open for writing. A new mode or name counts as a change. A pipe is read
  to its end.
- `repair` accepts an outside caption unless its revision is lower than the recorded one, as when an
  old copy was put back. Both captions are printed.
- An interrupted edit whose file matches neither state is dropped, and its text is printed. But if
  the file's caption is still the one from before or after the edit, the damage is repaired first,
  and the edit is completed once the file matches.
- `edit` refuses a master that's damaged, unrecorded or changed outside. It does go ahead after an
  interrupted edit, from whichever state the file is in, and takes that edit's place, with a
  revision that's at least as high.
- An edit to the caption that's already there checks the picture, and keeps the revision.
- An edit that fails after recording its intention is an interrupted edit, which `repair` completes.
- A repair keeps the file's caption or the record's, whichever has the higher revision, and the
  file's at a tie. It starts no edit of its own, and completes one that's in the record as usual.
- Only if the collection has no valid caption left does the spares' highest revision win. At a tie a
  spare file's comes before a spare record's, each in the order given. An intention in a spare's
  record isn't a caption.
- A caption that a failed or stopped repair took from a spare is the collection's own from then on.
- If a repair succeeds, and a spare that it looked at has a higher revision than the master ends
  with, the master's last line is `NAME: kept its own caption, though a spare has "TEXT" (revision
  N)`. It's printed once, for the spares' highest, and doesn't affect the exit code.
- Spares are looked at only for a master that's damaged, changed outside or without a usable record.
- A spare is reported and skipped if its file can't be opened, or its caption or its record can't be
  read. But a master that has lost both its caption and its record isn't repaired until every spare
  that's given can be read. An I/O error in a spare's picture counts as damage, and isn't reported.
  Any other failure to read that picture fails the master with 2. A spare's folder that doesn't
  exist stops the whole repair.
- A master that has lost both its file and its record comes back only if `repair` is given its name,
  since it may have been retired. It's then treated like a missing master whose record has decayed,
  except that its first line is `NAME: unrecorded: it has no record`. If no spare has a file or a
  record of that name, it fails with 2 and writes nothing. A spare that can't be read counts as one
  that may have it.
- If a master has no usable record, and its file and the spares' files and valid records are of more
  than one picture, `repair` writes nothing and exits with 1. After its first line it prints `NAME:
  not repaired: its copies are of different pictures, so leave out the wrong ones`. A file counts if
  its pixels or its caption match its header. That holds even if the master's own file is intact.
- If a record is made again from the spares' records, it takes the smallest blocks that they have.
- An `audit` or `repair` that's given no names, and finds no master and no record, prints its totals,
  says "no masters were found" on standard error, and exits with 2. `enroll` exits with 0.
- `repair` and `refresh` refuse a spare that's the collection itself, is inside it or contains it.
- A master is restored whole or not at all, so give all the spares in one run.
- A master of a different picture is reported as damage, but never overwritten. That's a file with
  another header, which its pixels or its caption still match. Any other file that rule 13 protects
  keeps its record too, and gets `NAME: not repaired: it may be another picture, so move it away
  first` after its damage lines, with 1. To accept a new scan, or to retire a master, delete its
  record in `.recaption`.
- An I/O error in the header or the picture counts as damage. One in the caption or the record
  stops the check of that master, since the newest caption may be there. Move that file away to
  have it restored.
- A new version keeps the master's mode, group and extended attributes, even if it's read-only. But
  if whoever writes it isn't in that group, it gets their group and a narrower mode, with a warning.
  It's theirs unless they're root. It's a new file, so it needs room for a second copy, and other
  hard links keep the old version.
- A master that had vanished belongs to whoever runs `repair`. It gets its first spare's mode less
  the umask, and if not everyone may read that, its group and ACL too. Nobody may read it who is
  kept out by another spare's copy, by the folders that those are in, or by its own record.
- Each time a record is written, it gets its master's group, mode and ACL, whatever the umask and
  the old record's mode. Root also gives it the master's owner. If the folders of records let in
  someone whom the master's folders keep out, the record keeps them out itself.
- A new folder of records gets those of its folder of masters in the same way. A folder that had
  vanished, or is new in a spare, gets what its other copies and its folder of records have in
  common. One that `pack` makes gets the default mode, unless it still has a folder of records.
- If the user can't give a record or a folder that group, or the disk can't keep the ACL, it lets in
  fewer people. Whoever owns a new folder may always write in it.
- A refresh covers the named masters, or all that have a file or a record in either folder, in the
  audit's order. It deletes no master, and copies no other file. It leaves the spare's copy alone if
  the master is only in the spare, if it isn't sound in the collection, if the spare's file or valid
  record is of another picture, if rule 13 protects that file, or if either has a different caption
  whose revision isn't lower. Each of those exits with 1. `--overrule` skips the last, and needs
  named masters. Rule 13 goes by the spare's record, or by the collection's if that isn't valid.
- A spare's copy is up to date if it would pass an audit there with the collection's caption,
  whatever its block size. Any other gets the collection's file and record, with modes and owners
  as for a repair.
- A refresh writes nothing, prints no totals and exits with 2 if the collection has no master or
  record, or if the spare has none and `--new` isn't given. That holds even if masters are named.
- A master that a refresh can't read, in either folder, isn't copied or counted as checked. One that
  it can't write is counted. Both exit with 2, as does a named master that's in neither folder.
- A block that decays between a refresh's check and its copy makes the master one that isn't sound.
- A refresh that's stopped can leave an interrupted edit or an unrecorded master in the spare, and a
  draft, which the next one removes. If it had already dropped a caption by `--overrule`, the next
  one doesn't print that.
- A refresh has the spare's lock while it checks and replaces the spare's copy of a master. It has
  the collection's only to open that master, and never while it waits for the spare's.
- An audit reads through the system's cache, with the limit that README.md gives.
- Commands take turns by an flock on the collection's folder, and by one on the master's own folder
  while it has a draft. A master that another program has changed meanwhile isn't replaced. Nor is
  one that's open for writing, but the system only tells that to its owner or root, on a local disk.
  For anyone else, what that program writes afterward is lost. So is a change in the instant of the
  rename, unless that program takes one of those locks.
- What a command has to say about a master is printed once it has let go of its locks. If it's
  killed before then, those lines are lost, though its work on that master may be done.
- No symbolic link in a collection or a spare is followed, and `lost+found` is skipped.
- Blocks are counted from 0. They're 1 MiB unless `enroll --block-size` says otherwise, up to 64
  MiB. A record that `repair` makes from a picture has blocks of 1 MiB.
- `enroll --block-size N` also gives a record of another size new checksums, and changes nothing
  else in it. Without the option, or if the record has that size, the master isn't checked.
- A block size isn't changed unless the file still has the recorded picture's pixels, by rule 2.
  Such a master is refused as damaged, with 1, and so is one whose record has decayed. One whose
  file is missing, or is written while it's read, fails with 2. Intact pixels get the new size,
  whatever other mismatch remains.
- A caption is kept byte for byte, whatever its encoding, and may be empty.
