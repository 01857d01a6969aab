# recaption

Edits the captions inside a museum's master scans, and keeps their checksum records in step, so
that an interrupted edit is never confused with damage.

## The container
A master's name ends in `.scan`. Numbers are big-endian.

| Part | Bytes | Contents |
|-|-|-|
| Header | 8 | `MASTER1` and a line feed |
| | 8 | the picture's size |
| | 32 | the picture's SHA-256 |
| Picture | any | the scan, in any format |
| Caption | 8 | its revision, which each writer raises |
| | 8 | the text's size |
| | any | the text |
| | 32 | the SHA-256 of the header followed by the three fields above |
