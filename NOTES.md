# Notes

## Open questions about the spec
- **Does a proposal wait for the owner's approval?** Here it doesn't, since the owner is away. The
  owner sees each plan and its savings, and its moves are made when their disks next run.
- **What is "the waking disk"?** It's read as the one that's always awake.
- **What if an upload doesn't fit on the awake disk?** It goes straight to a sleeping disk, and is
  refused only if no disk has room.
- **Is passing held uploads on to a sleeping disk a "rearrangement"?** Not here. It makes room for
  new uploads, and doesn't have to show a saving. It never wakes a disk.
- **Whose are the files?** The whole family reads all of them. Only a file's uploader and the owner
  can replace or delete it.

## What must always hold
1. Listing or describing files never wakes a sleeping disk.
2. Moving files and tidying up never wake a disk. Only a download or an upload that needs it does.
3. A rearrangement is proposed only if it lowers the energy cost of the recorded requests.
4. A file that I was told is saved can be read, with the same bytes, during a move and after a crash.
5. No disk holds more than its capacity, counting unfinished uploads and both copies of a moving file.
6. Nobody outside the family gets a file, and nobody but me or the owner replaces or deletes mine.
