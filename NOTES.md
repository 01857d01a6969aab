# Notes

## Rules that must always hold
1. Editing a caption never changes a byte of the picture, and damaged pixels never get a fresh
   checksum.
2. An edit that's interrupted, at any point, is never reported as damage or as an outside change,
   and damage is never passed off as either of those. It's completed only when the file matches its
   recorded before or after state.
3. No spare, whatever its revisions, replaces a valid caption that the collection still has.
4. A repair puts in only picture blocks that match their recorded checksums, and never changes a
   spare. However it's stopped, it leaves no outside change or interrupted edit that wasn't there
   before.
5. A repair never makes a record when the copies that it read are of different pictures.
6. No master is overwritten unless it has the recorded header, a valid caption for that picture,
   more than half of the recorded blocks intact, or under 48 bytes.
7. An audit exits with 0 only if it checked at least one master, and all were sound.
8. A refresh never puts a damaged block in a spare, never loses a good one, and never changes the
   collection. It exits with 0 only if every master that it covers was sound, and the same in both
   folders, at that master's turn.
9. However a refresh is stopped, each master in the spare is the old file or the new one, the
   spare's audit shows no damage or outside change that wasn't there before, and running it again
   finishes the job.
10. Changing the block size never writes to a master's file. However it's stopped, each record has
    the old size or the new one, and running it again finishes the job.
11. No record or folder that's written makes a private master or caption readable, apart from
    README.md's limit on a spare's top folder.
12. No command keeps another waiting because its output isn't being read, apart from the one warning
    in README.md's limits.

## Other rules that a user would notice

### Every command
- A caption is kept byte for byte, whatever its encoding, and may be empty.
- No symbolic link in a collection or a spare is followed, and `lost+found` is skipped.
- Commands take turns by an flock on the top folder, and by one on the master's own folder while it
  has a draft. What a command has to say is printed once it has let go of them.
- A master isn't replaced if another program has changed it meanwhile, or if the system tells that
  it's open for writing.
- An I/O error in the header counts as damage, as one in the picture does. One in the caption or the
  record stops the check of that master, since the newest caption may be there. Move that file away
  to have it restored.
- An `audit` or a `repair` that finds no master and no record still prints its totals, and says "no
  masters were found" on standard error. For `enroll`, an empty folder isn't a failure.

### Packing, enrolling and editing
- `pack` fails with 2, and leaves no master or draft, if its picture changes while it's read or the
  system tells that it's open for writing. A new mode or name counts as a change. A pipe is read to
  its end.
- `enroll` checks a master that has a record only to give it another block size, and changes nothing
  else in that record. The file has to have the recorded picture's pixels. If it's missing, or is
  written while it's read, that fails with 2.
- `edit` refuses a master that's damaged, unrecorded or changed outside. An edit to the caption
  that's already there checks the picture, and keeps the revision.
- An edit that fails after recording its intention is an interrupted edit. A new edit takes the
  place of one of those, from whichever state the file is in, with a revision that's at least as
  high.

### Repairing
- Of the file's caption and the record's, the file's wins a tie. After an outside change, both are
  printed.
- An interrupted edit whose file matches neither state is dropped, and its text is printed. But if
  the file's caption is still the one from before or after the edit, the damage is repaired first,
  and the edit is completed once the file matches.
- Spares are looked at only for a master that's damaged, changed outside or without a usable record.
  The line `kept its own caption` comes last and once, for their highest revision, if the repair
  succeeded and that's above the one that the master ends with. It doesn't affect the exit code.
- At a tie among the spares' captions, a file's comes before a record's, each in the order given. An
  intention in a spare's record isn't a caption. A caption that a repair took from a spare is the
  collection's own from then on, even if that repair failed or was stopped.
- A spare is reported and skipped if its file can't be opened, or its caption or its record can't be
  read. But a master that has lost both its caption and its record isn't repaired until every spare
  can be read. A failure to read a spare's picture, other than an I/O error, fails the master
  with 2. A spare's folder that doesn't exist stops the whole repair.
- A named master that has lost both its file and its record is treated like a missing one whose
  record has decayed, except that it's called unrecorded. If no spare has a file or a record of that
  name, it fails with 2 and nothing is written. A spare that can't be read may have it.
- A file shows which picture it has if its pixels or its caption match its header. One that shows
  another than the recorded picture is reported as damage, and is never overwritten.
- Rule 5 counts each valid record, and each file that shows its picture. It holds even if the
  master's own file is intact, and the repair then writes nothing and exits with 1.
- A record that's made again from the spares' records takes the smallest blocks that they have.

### Refreshing
- A refresh goes in the audit's order. It deletes no master, and copies no other file. Its refusal
  of an empty collection or spare holds even if masters are named, and prints no totals.
- Rule 6 goes by the spare's record, or by the collection's if that isn't valid. A copy that's up to
  date keeps its own block size, and any other gets the collection's record.
- A block that decays between its check and its copy makes the master one that isn't sound.
- A master that can't be read, in either folder, isn't copied or counted as checked. One that can't
  be written is counted. Both exit with 2, as does a named master that's in neither folder.
- A refresh has the spare's lock while it checks and replaces the spare's copy of a master. It has
  the collection's only to open that master, and never while it waits for the spare's.
- A refresh removes a draft that a stopped one has left.

### Permissions
- A new version of a master, in a collection or a spare, keeps the old one's mode, group and
  extended attributes, even if it's read-only. But if its writer isn't in that group, it gets their
  group and a narrower mode, with a warning. It's a new file, so it needs room for a second copy,
  and other hard links keep the old version.
- A master that had vanished, or is new in a spare, belongs to whoever runs the command. It takes
  its mode from its first copy, and if not everyone may read that, its group and ACL too. Nobody may
  read it who is kept out by another copy, by the folders that those are in, or by its own record.
- A record and a new folder of records get their permissions whatever the umask, and root also gives
  them the owner of what they stand for. If the folders of records let in someone whom the master's
  folders keep out, the record keeps them out itself.
- A folder that had vanished, or is new in a spare, gets what its other copies and its folder of
  records have in common. One that `pack` makes gets the default mode, unless it still has a folder
  of records. Whoever owns a new folder may always write in it.
- If the user can't give a record or a folder its group, or the disk can't keep the ACL, it lets in
  fewer people.
