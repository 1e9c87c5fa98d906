# The index format
An index is a header, then blocks of entries, then a table of the blocks, with nothing between them.
Fixed-size numbers are little-endian. A *varint* is unsigned LEB128 in the fewest bytes, and is below
2^63 unless it's a time. A *checksum* is a 4-byte CRC-32, as in zip.

## Paths
A path is bytes, and starts with `/`, which stands for the indexed folder. A folder's path ends with
`/` too. Entries are in byte order, so `/` comes first, and each folder is followed at once by all
that's beneath it:

    /   /a.txt   /a/   /a/b.txt   /a/c/   /a0.txt

Only regular files and folders have entries.

## Header
| At | Size | Field |
|-|-|-|
| 0 | 8 | `FOLDIDX1` |
| 8 | 4 | The *stride*, from 1 to 65,535, which is about how many entries a block has |
| 12 | 8 | The number of blocks |
| 20 | 8 | The table's offset. It runs to the end of the file |
| 28 | 4 | The table's checksum |
| 32 | 4 | The checksum of the 32 bytes above |

## Blocks
An entry starts a new block if its path's CRC-32 is a multiple of the stride, or if the block before
it already has 4 × stride entries. Each entry is:

| Field | Form |
|-|-|
| How many bytes it shares with the previous path: all that it can, and 0 for a block's first | varint |
| The rest of the path | varint size, then the bytes |
| For a file: its size, and when it was modified, in whole seconds since 1970 | varint, zigzag varint |
| For a folder: the bytes, files and folders beneath it, at any depth | three varints |

## Table
There's a row for each block, in order:

| Field | Form |
|-|-|
| The block's offset, its size and its number of entries | three varints |
| The block's checksum | checksum |
| The block's first path | varint size, then the bytes |
