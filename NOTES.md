# Notes

## Open questions about the spec
- **Which container?** The spec names none, so README.md defines one. Its caption has a checksum
  of its own, which is what tells an outside change from decay, and a revision, which is what
  "newest" means. Its header has a digest of the picture, so a lost record can be made again
  without trusting the pixels.
- **Should an outside caption change be accepted?** Here `repair` accepts it, unless its revision
  is lower than the recorded one, as when an old copy was put back. Both captions are printed.
- **What becomes of an interrupted edit whose file matches neither state?** If the file's caption
  is still the one from before or after the edit, the damage is repaired first, and the edit is
  completed once the file matches. Otherwise the edit is dropped, and its text is printed.

## Rules that must always hold
1. Editing a caption never changes a byte of the picture.
2. Damaged pixels never get a fresh checksum.
3. An edit that's interrupted, at any point, is never reported as damage or as an outside change,
   and damage is never passed off as either of those.
4. An interrupted edit is completed only when the file matches its recorded before or after state.
5. A repair keeps the newest valid caption, however old the spare is.
6. A repair puts in only picture blocks that match their recorded checksums, and never changes a
   spare.
