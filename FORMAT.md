# The stitch file format

Numbers are little-endian. Lengths are in units of 0.1 mm, x runs to the right and y runs up.
The needle starts at (0, 0), the center of the hoop, and stays within 32,767 units of it on each axis.

| Field | Bytes | Meaning |
|-|-|-|
| Signature | 4 | `STCH` |
| Version | 1 | 1 |
| Jump limit | 2 | The longest jump that needs no cut, up to 65,534 |
| Has a hoop | 1 | 0 for a whole design, and 1 for one hoop position of a split |
| Hoop, if so | 4 × 2 | Half its width, half its height, and the signed x and y of its center on the whole design |
| Thread count | 2 | |
| Each thread | varies | Red, green, blue, the size of its name as a LEB128 varint, and the name in UTF-8 |
| Counts | 5 × 8 | Stitch, sequin, jump, cut and color records |
| Bounds | 4 × 2 | The signed lowest x, lowest y, highest x and highest y of the needle's holes |
| Thread use | 8 each | Estimated millimeters, for thread 0 and then for each listed thread |
| Records | 3 each | See below |
| Checksum | 4 | The CRC-32 of all that comes before it |

The listed threads are numbered from 1. Thread 0 is the basting thread for alignment marks.

| First byte | Record | The other two bytes |
|-|-|-|
| 0 | Stitch: move, and go through the cloth | Signed dx and dy, from -127 to 127 |
| 1 | Sequin: move, drop a sequin and sew it down | The same |
| 2 | Jump: move with the needle up | The same |
| 3 | Cut: tie off the thread and cut it | Zeros |
| 4 | Color: change the thread, after a cut | The thread's number |

A thread's estimate is the length of its stitches and uncut jumps, plus 2 mm for each hole and 30 mm each time
that it starts after a cut, rounded up.

A file is refused if its checksum is wrong, if its counts, bounds or thread use don't match its records, if the
needle leaves its hoop, or if a jump over its limit has no cut before it. A jump is measured from the last hole,
after each of its records and after the move of the stitch or sequin that ends it.
