# Reviews

## 2027-01-08, at 2d6f106
**No bug was found.**

### What was tried
A caller that isn't committed drove the built package, and compared it with a separate model of FORMAT.md and the rules.
- About 15,000 random books, with odd names, empty files and folders, many ties, and the least and greatest rates and speeds. Each was caught up with shuffled, overlapping and partial ranges, with junk in the gaps, at positions a microsecond either side of a block's end. The bytes, ready ranges, lists and waits were all the model's.
- The same books with flipped, zeroed, misplaced and repeated blocks, as another edition, and with forged indexes that have good checksums. Damage gave no wrong byte and was never called replaced, and nothing panicked.
- 200,000 files in one folder, a path 200,000 deep, a 10 MB name, and the 10-hour book in blocks of 64 to 65,536 bytes. The slowest call took 1.1 s.
- README.md's `publish`, with links, a file of the wrong size, and a title inside its own folder. It refuses a symbolic link below the folder, and says why. slow/importing.sh passes.

### For the owner to decide
NOTES.md allows each of these, but they could hurt a listener. Title L is TICKET.md's.
1. **Joining can replace a checked index block with a damaged one, unnoticed.** Hold L's three index blocks, and download the one range that's listed at 0 s, with a bit flipped in byte 100 of block 502. Catching up succeeds, the volume is complete, and the file reads rightly. But the next `mount_ranges` of those bytes, as after a restart, fails with `damaged(2056192)`. A listener who's offline by then can only mount the first 502 blocks. Before ranges were joined, the list never sent for an index block that had been read. Should it be checked again, or should README.md tell a player to keep its first copy?
2. **Ranges that are one data block apart aren't joined,** though the ticket says to join any that are one block apart. This is NOTES.md's open question. Take a 10-hour file with a 3,000-byte picture each minute, and hold the index and the pictures. The list at 0 s has 601 ranges.
3. **Joining lengthens the wait on a link that only just keeps up.** With the 10-hour book's index read, the wait at 0 s and 64 kbit/s is 74 s. Of that, 70 s is for sending its 137 joining blocks again. At 64.2 kbit/s the wait is 0.5 s.
4. **Resuming leaves out a picture that may still be on show.** A file with no rate that's first needed at 4 s isn't listed at 4.000001 s, and reading it stays `not_ready`. The ticket asked for that, but a chapter's picture is then missing for anyone who resumes within the chapter.

## 2027-01-08, at 8c8e2b0
**One bug was found.** This review looked where the one above didn't.

### The bug
**Resuming within a chapter of variable bit rate stalls for good, if its rate was given as NOTES.md advises.** NOTES.md says, "For a variable bit rate, give the peak. That's safe, but can make the delay much longer."

*The input.* `1.opus` and `2.opus` are 20-minute chapters of 9,600,000 bytes, first needed at 0 and at 20 minutes. They average 64,000 bit/s evenly enough that *s* seconds in is at byte 8,000 × *s*. Plan them with their peak as the rate. Mount the header, and download what's listed for the position until the list is empty, as README.md's second example does. Then read the byte that's played there.

*The right answer.* The byte is read. The peak is called safe, and rule 11 says that playing from the position never stalls once the list is downloaded. A longer list or wait would be fair. If such a file can't be resumed, then the advice is wrong, and nothing warns of that.

*What it did.* The read fails with `not_ready`, while the list is empty and the wait is 0. So nothing more is ever sent for.

| Peak, in bit/s | Position | The byte that's played | What's ready of `1.opus` |
|-|-|-|-|
| 128,000 | 11 minutes | 5,280,000 | Nothing, and the wait was 0 from the start |
| 128,000 | 5 minutes | 2,400,000 | Its first block, and from 4,796,416 on |
| 66,000 | 30 s | 240,000 | Its first block, and from 245,760 on |

A player that starts at the ready range instead, as README.md's does, skips 5 minutes of the book in the second row. Each of these reads succeeds with a rate of 64,000, and so does starting at 0 with either peak.

### What else was tried
Callers that aren't committed did these, and found nothing wrong.
- 20,000 random books in which a fetch of `catch_up_ranges_with` was set to fail, and the call was made again. In each, the download was also swapped for another edition between two fetches of `catch_up_with`. No byte was wrong, a retry gave what an unbroken call does, and the next call either said `replaced` or gave all of the new edition.
- A new program that adds the package, and resumes from a sparse file by the `_with` calls, with a fresh mount partway. It proves, releases and reads rightly.
- Catching up after every block, in blocks of 64 and 4,096 bytes, with 300,000 files in one folder, 100,000 files that are needed ever further apart, and 300 that play at once. No plan, and no whole run of catching up, took over 0.3 s. A book with no files works too.
- README.md's `publish`, with odd names, a hard link, 5,000 files at once, and a title saved over its own source. It refuses a pipe and a folder, and says why.

### For the owner to decide
The four points above are still open. Here's one more.

5. **A player has to round its position up to a byte, and README.md doesn't say so.** It says that a file is needed "from the block that's played at the position". Hold title L's index, and download the list for 499.9999 s. Byte 2,047,999 is being played then, and is what position × rate ÷ 8 gives when rounded down. But it began at 499.999755 s, so its block isn't listed, and reading it stays `not_ready`. The ticket for resuming asked for that edge. About one position in 4,096 meets it, unless positions fall on whole bytes. Should README.md tell a player to round up, or should that block be listed?
