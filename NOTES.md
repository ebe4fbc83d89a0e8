# Notes

## Open questions
None.

## Rules that always hold
1. Any whole number of leading blocks mounts, once the header is in.
2. I never get a wrong byte or a wrong listing. If the answer hasn't arrived, I'm told that.
3. No data block comes before the records that find it, so I can read whatever has arrived.
4. If I wait for the calculated delay and the speed holds, playing never stalls.
5. I'm never told to wait longer than that layout needs.
6. What's needed sooner is sent sooner, and nothing waits behind a block of directories or maps that
   could have come later.
7. A damaged or hostile download can't crash my player.
8. Whatever my files hold, a block in the wrong place gives me an error, and not wrong bytes.
9. If `catch_up` succeeds on an undamaged download and calls it complete, I get that download's
   listings and bytes.
10. A title that's only damaged is never called replaced. The limit is that catching up never checks
    a data block, so a download can pass for another volume if the header and index blocks that can
    be reached in it are all that volume's.
11. If I download what's listed, wait as I'm told, and the speed holds, playing from my position at
    the stated rates never stalls, and no shorter wait gets each listed block in on time.
12. Whatever the gaps hold, I never get a wrong byte or listing, and I can read all that's in.
13. I'm never sent for a data block that I hold or don't need.
14. Once the index is read, every needed block that isn't in is listed, once, and in rising order.
15. I'm never sent for any part of a gap of two or more blocks between those.
16. Once the index is read, any byte that isn't in is listed for its own position.
17. At a steady rate, if I download what's listed, I can read the byte that's playing at my position.
18. If a joined range brings me a damaged index block, catching up with that range tells me.

## Other rules
- Both the layout and the reader give the starting delay, and they give the same one.
- A whole block is due when its first byte is played, and a file has one steady rate. The peak of a
  variable bit rate is only safe from the start, so such a file is resumed by its byte.
- A deadline is rounded down to a microsecond, and a delay is rounded up. A delay is never negative.
- The starting delay is for listening from the start, at a steady download speed. The wait at a
  position is rounded in the same way, and counts from now.
- Blocks with the same deadline go in the order that their files were given.
- A folder is listed whole or not at all. Its directory is due with the first file below it, even an
  empty file. A folder with no file below it comes last, and has no deadline.
- Held ranges are joined, and then only whole blocks count. A range that's empty or backward is
  ignored, and so is any part that's past the volume's end, or past the end of the bytes in memory.
- Each call gives all that's held. An index block that has been read stays known if it's dropped, but
  isn't in. Nothing beyond the first unread index block is in. A gap is never fetched.
- A file's single ready range is the one from byte 0, and may be empty. A read needs all of its bytes.
- While an index block is unread, the list to download is just that block, even if it's held but
  damaged, and the wait is `not_ready`. If that block was malformed, both fail as `malformed`.
- After that, an index block is listed just when the blocks on both sides of it are needed and aren't
  in, even if it's held. The wait counts the time that it takes, but it has no deadline of its own.
- A position before 0 is 0.
- Ready means arrived. Damage to a data block is found when it's read, and other blocks still read.
- If `catch_up` fails at a new index block, what's held before it is readable. `mount` just fails,
  and the prefix up to the offset that it names can be mounted, unless that's 0. A malformed block
  stays refused, though a folder that it listed before its fault can still be listed. One whose two
  sizes overrun it is the exception: it doesn't count as read, and is tried again.
- Damage to a header or an index block that has been read leaves the Volume as it was, if it's
  noticed. Index blocks are only rechecked if the download isn't `replaced`, and isn't refused by
  the next rule.
- A download that differs from what was read, and doesn't mount, is refused as `mount` would refuse
  it, except that `not_a_volume` becomes `damaged(0)`. So a new edition may be `damaged`, `malformed`
  or of an `unknown_version`. A malformed block counts as read, so a mended edition is `replaced`.
- Another volume's header is `damaged(0)`, and not `replaced`, if the latest index block that was
  read and is held is still in its place, or if a whole block of this title is held past that
  volume's end.
- Another edition that's plain before a gap is `replaced`, unless this title's own index is found
  beyond the gap. That's the latest index block that was read and is held, or the first unread one.
- Where a gap hides whether a difference is damage or another edition, it's `damaged` at the block
  that differs, and leaves the Volume as it was.
- Bytes after the end of a volume are otherwise ignored.
- A path is names joined by `/`. A name can't be empty, `.` or `..`, or have a NUL, and names are
  compared by their bytes. `plan` refuses other paths, and the reader doesn't find them. Any other
  name is allowed, even `C:x` or `..\x`, so a program that unpacks a volume has to check them.
- `write` checks the files' sizes. `write_with` can't see them, so there it's the caller's job.
- A file can't be needed before playing starts, or play past the longest Duration (36,000 years).
- A block is 64 to 65,536 bytes, and a volume has fewer than 2^32. Files don't share blocks.
