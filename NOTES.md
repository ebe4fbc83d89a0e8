# Notes

## Open questions
- **May `catch_up` check data blocks before it says `replaced`?** It never fetches one, so it can't
  keep rule 10 if a download's header and index blocks are all another volume's, and only its data
  is this title's. That happens if a cache serves a short title's block 0 from another edition. It's
  called replaced. Telling them apart could mean reading the whole download.

## Rules that always hold
1. Any whole number of leading blocks mounts, once the header is in.
2. I never get a wrong byte or a wrong listing. If the answer hasn't arrived, I'm told that.
3. No data block comes before the records that find it, so I can read whatever has arrived.
4. If I wait for the calculated delay and the speed holds, playing never stalls.
5. I'm never told to wait longer than that layout needs.
6. What's needed sooner is sent sooner, and nothing waits behind a block of directories or maps that
   could have come later.
7. A damaged or hostile download can't crash my player.
8. Whatever my files hold, a block in the wrong place gives me an error, and not wrong bytes.
9. If `catch_up` succeeds on an undamaged download and calls it complete, I get that download's
   listings and bytes.
10. A title that's only damaged is never called replaced.

## Other rules
- Both the layout and the reader give the starting delay, and they give the same one.
- A whole block is due when its first byte is played, and a file has one steady rate. For a variable
  bit rate, give the peak. That's safe, but can make the delay much longer.
- A deadline is rounded down to a microsecond, and a delay is rounded up. A delay is never negative.
- The delay is for listening from the start, at a steady download speed. Seeking ahead means waiting
  for the download to get there.
- Blocks with the same deadline go in the order that their files were given.
- A folder is listed whole or not at all. Its directory is due with the first file below it, even an
  empty file. A folder with no file below it comes last, and has no deadline.
- A file's ready bytes are always one range from its start, and only whole blocks count.
- Ready means arrived. Damage to a data block is found when it's read, and other blocks still read.
- If `catch_up` fails at a new index block, what's before it stays readable. `mount` just fails, and
  the prefix up to the offset that it names can be mounted, unless that's 0. A malformed block stays
  refused, though a folder that it listed before its fault can still be listed.
- Damage to a header or an index block that has been read goes unnoticed, or is `damaged` and leaves
  the Volume as it was.
- A download that differs from what was read, and doesn't mount, is refused as `mount` would refuse
  it, except that `not_a_volume` becomes `damaged(0)`. So a new edition may be `damaged`, `malformed`
  or of an `unknown_version`. A malformed block counts as read, so a mended edition is `replaced`.
- Another volume's header is `damaged(0)`, and not `replaced`, if the latest index block that was
  read is still in its place, or if that volume is shorter than both this title and the download's
  whole blocks.
- Bytes after the end of a volume are otherwise ignored.
- A path is names joined by `/`. A name can't be empty, `.` or `..`, or have a NUL, and names are
  compared by their bytes. `plan` refuses other paths, and the reader doesn't find them. Any other
  name is allowed, even `C:x` or `..\x`, so a program that unpacks a volume has to check them.
- `write` checks the files' sizes. `write_with` can't see them, so there it's the caller's job.
- A file can't be needed before playing starts, or play past the longest Duration (36,000 years).
- A block is 64 to 65,536 bytes, and a volume has fewer than 2^32. Files don't share blocks.
