# Notes

## Open questions
None.

## Rules that always hold
README.md explains "index block", "held", "in" and "the list".

1. Any whole number of leading blocks mounts, once the header is in.
2. Whatever the gaps hold, I never get a wrong byte or a wrong listing. I can read all that's in,
   since no data block comes before the records that find it. If the answer hasn't arrived, I'm told
   that.
3. If I wait as I'm told and the speed holds, playing at the stated rates never stalls, whether I
   download a prefix from the start or the list for my position. No shorter wait gets each of those
   blocks in on time.
4. What's needed sooner is sent sooner, and nothing waits behind a block of directories or maps that
   could have come later.
5. A damaged or hostile download can't crash my player.
6. Whatever my files hold, a block in the wrong place gives me an error, and not wrong bytes.
7. If `catch_up` succeeds on an undamaged download and calls it complete, I get that download's
   listings and bytes.
8. A title that's only damaged is never called replaced. The limit is that catching up never checks
   a data block, so a download can pass for another volume if the header and index blocks that can
   be reached in it are all that volume's.
9. Once the index is read, every needed block that isn't in is listed, once, and in rising order.
   I'm never sent for a data block that I hold or don't need, or for any part of a gap of two or
   more blocks between those that I do need.
10. Once the index is read, any byte that isn't in is listed for its own position. At a steady rate,
    if I download the list, I can read the byte that's playing at my position.
11. If a joined range brings me a damaged index block, catching up with that range tells me.

## Other rules
### Planning
- A deadline is rounded down to a microsecond. A delay or a wait is rounded up, and is never
  negative.
- Blocks with the same deadline go in the order that their files were given.
- A folder's directory is due with the first file below it, even an empty file. A folder with no
  file below it comes last, and has no deadline.
- A file can't be needed before playing starts, or play past the longest Duration (36,000 years).
- A volume has fewer than 2^32 blocks, and files don't share blocks.
- Names are compared by their bytes. `plan` refuses a path that has a name which isn't allowed, and
  the reader doesn't find it.

### Ranges and the list
- A held range that's empty or backward is ignored, and so is any part that's past the end of the
  bytes in memory.
- Bytes after the end of a volume are ignored, except in telling another title from damage.
- A position before 0 is 0.
- The first unread index block is listed even if it's held but damaged. If it was malformed, the
  list and the wait both fail as `malformed`.
- An index block that joins two ranges has no deadline of its own.

### A bad index block that's new
- If catching up fails at a new index block, what's held before it is readable. Mounting just fails,
  and the prefix up to the offset that it names can be mounted, unless that's 0.
- A malformed index block counts as read and stays refused, so a mended edition is `replaced`. A
  folder that it listed before its fault can still be listed. One whose two sizes overrun it is the
  exception: it doesn't count as read, and is tried again.

### A download that differs from what was read
- Damage to a header or an index block that has been read leaves the Volume as it was, if it's
  noticed.
- If the download doesn't mount, it's refused as `mount` would refuse it, except that `not_a_volume`
  becomes `damaged(0)`. So a new edition may be `damaged`, `malformed` or of an `unknown_version`.
  Index blocks are only rechecked if it's neither refused in that way nor `replaced`.
- Another volume's header is `damaged(0)`, and not `replaced`, if the latest index block that was
  read and is held is still in its place, or if a whole block of this title is held past that
  volume's end.
- Beyond a gap, only two blocks count as this title's own index, and so keep an edition from being
  `replaced`. They're the latest index block that was read and is held, and the first unread one.
- Where a gap hides the reason for a difference, `damaged` names the block that differs, and the
  Volume is left as it was.
