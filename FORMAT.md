# The format
A *varint* is an unsigned LEB128 number.

## Directories
A directory lists one whole folder. It's the folder's number, as a varint, and then its entries, in rising order of their names' bytes.

| Field | Size | |
|-|-|-|
| name's length | varint | |
| name | that many bytes | UTF-8. Not empty, `.` or `..`, and with no `/` or NUL |
| kind | 1 | 0 for a folder, whose entry ends here, or 1 for a file |
| size | varint | in bytes |
| first needed | varint | in microseconds from the start of playing |
| rate | varint | in bits per second, or 0 if the file is needed all at once |

The root is folder 0. Other folders are numbered from 1, and files from 0, in the order that the volume's directories list them. A folder's directory comes after its parent's.
