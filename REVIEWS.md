# Reviews

## 2027-01-08, at 2d6f106
**No bug was found.**

### What was tried
A caller that isn't committed drove the built package, and compared it with a separate model of FORMAT.md and the rules.
- About 15,000 random books, with odd names, empty files and folders, many ties, and the least and greatest rates and speeds. Each was caught up with shuffled, overlapping and partial ranges, with junk in the gaps, at positions a microsecond either side of a block's end. The bytes, ready ranges, lists and waits were all the model's.
- The same books with flipped, zeroed, misplaced and repeated blocks, as another edition, and with forged indexes that have good checksums. Damage gave no wrong byte and was never called replaced, and nothing panicked.
- 200,000 files in one folder, a path 200,000 deep, a 10 MB name, and the 10-hour book in blocks of 64 to 65,536 bytes. The slowest call took 1.1 s.
- README.md's `publish`, with links, a file of the wrong size, and a title inside its own folder. It refuses a symbolic link below the folder, and says why. slow/importing.sh passes.

### For the owner to decide
NOTES.md allows each of these, but they could hurt a listener. Title L is TICKET.md's.
1. **Joining can replace a checked index block with a damaged one, unnoticed.** Hold L's three index blocks, and download the one range that's listed at 0 s, with a bit flipped in byte 100 of block 502. Catching up succeeds, the volume is complete, and the file reads rightly. But the next `mount_ranges` of those bytes, as after a restart, fails with `damaged(2056192)`. A listener who's offline by then can only mount the first 502 blocks. Before ranges were joined, the list never sent for an index block that had been read. Should it be checked again, or should README.md tell a player to keep its first copy?
2. **Ranges that are one data block apart aren't joined,** though the ticket says to join any that are one block apart. This is NOTES.md's open question. Take a 10-hour file with a 3,000-byte picture each minute, and hold the index and the pictures. The list at 0 s has 601 ranges.
3. **Joining lengthens the wait on a link that only just keeps up.** With the 10-hour book's index read, the wait at 0 s and 64 kbit/s is 74 s. Of that, 70 s is for sending its 137 joining blocks again. At 64.2 kbit/s the wait is 0.5 s.
4. **Resuming leaves out a picture that may still be on show.** A file with no rate that's first needed at 4 s isn't listed at 4.000001 s, and reading it stays `not_ready`. The ticket asked for that, but a chapter's picture is then missing for anyone who resumes within the chapter.
