# The format
A volume is a row of blocks of one size. Each *index block* is followed by the data blocks that its map describes, and then comes the next index block. The first block is an index block that starts with the header.

    | header, index | data | data | … | index | index | data | data | … |

Numbers of a fixed size are little-endian, a *varint* is an unsigned LEB128 number, and the checksums of the header and the index blocks are CRC-32C. A data block's checksum is the first 4 bytes of its SHA-256, since a file's blocks may end with a CRC of their own, and then they'd all have the same one.

## The header
| Field | Size | |
|-|-|-|
| magic | 4 | `ARRV` |
| version | 4 | 2. A reader refuses any other |
| block size | 4 | from 64 to 65,536 |
| block count | 4 | at least 1 |
| checksum | 4 | of the 16 bytes above |

## Index blocks
| Field | Size | |
|-|-|-|
| records' size | 2 | |
| map's entries | 2 | The writer puts at most 512 in a block |
| records | that many bytes | the next piece of the volume's records |
| map | 8 for each entry | a file's number, and the checksum of a data block |
| padding | | zeros |
| checksum | the block's last 4 | of the fields above, continuing from the previous index's checksum, or the header's |

Entry *n* of the map describes the *n*th block after the index block, which is the next block of that file. The file's directory has to end in this index block or an earlier one. A file's last block is padded with zeros, which its checksum covers.

## Records
Joined end to end, the index blocks' pieces make a series of records, each of which is a varint for its size and then that many bytes. So a record can span index blocks, and many can share one. The first record is the delay curve, and the rest are directories.

## The delay curve
This is one or more *corners*, and then any number of zeros as padding. A corner is two varints, which say that the volume's first `bytes` (at least 1) are due `deadline` microseconds (at most 2^60) after playing starts. They're the upper convex hull of that pair for every block, so at `speed` bits per second, the shortest starting delay in microseconds is the largest

    ceil(bytes × 8,000,000 / speed) − deadline

of any corner, or 0 if that's negative. A block that nobody needs has the deadline 2^60.

## Directories
A directory lists one whole folder. It's the folder's number, as a varint, and then its entries, in rising order of their names' bytes.

| Field | Size | |
|-|-|-|
| name's length | varint | |
| name | that many bytes | UTF-8. Not empty, `.` or `..`, and with no `/` or NUL |
| kind | 1 | 0 for a folder, whose entry ends here, or 1 for a file |
| size | varint | in bytes, at most 2^48 |
| first needed | varint | in microseconds from the start of playing, at most 2^60 |
| rate | varint | in bits per second, or 0 if the file is needed all at once |

The root is folder 0. Other folders are numbered from 1, and files from 0, in the order that the volume's directories list them. A folder's directory comes after its parent's.
