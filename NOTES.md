# Notes

## Open questions
- **Who calculates the starting delay?** The spec's "It also calculates" could mean the package or
  its reader. Both do, and they give the same answer, since only the listener's side knows its speed.
- **When is a block due?** The spec doesn't say. Here the whole block is due when its first byte is
  played, and a file plays at a steady rate. For a variable bit rate, give the peak rate.

## Rules that always hold
1. Any whole number of leading blocks mounts, once the header is in.
2. I never get a wrong byte or a wrong listing. If the answer hasn't arrived, I'm told that.
3. No data block comes before the records that find it, so I can read whatever has arrived.
4. If I wait for the calculated delay and the speed holds, playing never stalls.
5. I'm never told to wait longer than that layout needs.
6. What's needed sooner is sent sooner, and nothing waits behind a block of directories or maps that
   could have come later.
7. A damaged or hostile download can't crash my player.
