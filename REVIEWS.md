# Reviews

## 2027-01-09, after renaming was added

No bug was found.

### What was tried, on the built server
- Renames to 22,773 odd names. Each of the 20,958 that were taken could be fetched and described.
  Also bad JSON, paging through odd names, a stranger, a removed and re-added member, and a repeat.
- Four servers for 400 s each, with up to four callers who uploaded, renamed, deleted and downloaded
  against an exact model, among plans, about 680 planned moves and 156 kills. No file was lost or
  changed, and no disk or shelf was overfilled.
- 20,000 downloads under 1,024-byte names, and a plan of 20,000 moves. A rename took up to 0.12 s,
  and the plan 0.26 s.
- A slow 60 MB download whose file was renamed and then replaced, a disk behind a link, a copy cut
  short, a full store, and a second server on the same data.

Not tried: changes of the clock, and the hourly plan.

### For the owner to decide
Each of these was seen. None is counted as a bug, since the notes allow it or the spec leaves it
open. The disks have 4 idle seconds unless it says otherwise.

1. **Renaming onto a file can keep its disk running, for up to 30 s more.** After one download from
   disk a, one of its files was renamed onto another every 2.5 s. It slept after 32.5 s instead of
   4 s. NOTES.md allows the replaced files' sweeps, but its rule 11 says "keeps none running".
2. **Renaming a newcomer to the shelf can leave the shelf empty.** A plan swapped `old` off the
   shelf for `new`, and `new` was then renamed. At the next wake-up `old` left anyway, and its next
   download woke the disk. The plan still showed 219.99 J saved, though what was done only cost
   energy. The next plan proposed the renamed file again. Should the leaver's move be dropped too?
3. **A plan can show a saving that never comes.** Disk b has 10 idle seconds. At each visit `x` is
   downloaded from a, and `y` from b 6 s later. Every plan moves `x` to b, and the fourth showed
   1,139.93 J saved. But those visits never have both disks running, so `x` stayed on a.
4. **There's no way to rename without the risk of replacing.** `POST /rename` ignores
   `If-None-Match: *`, which an upload obeys. It gets 200, and the file that had the name is gone.
   Likewise, an upload that has begun replaces a file that's renamed to its name meanwhile.
5. **A much-read file can't be renamed while the store is out of memory.** With `STET_MEMORY` at
   100 MB and uploads getting 507, renaming a file with 20,000 recorded downloads got 507 too.
   Renaming an unread file worked, and so did a deletion.
6. **A disk that has only deleted files keeps them, and can't be taken out.** With nothing to
   download, it isn't swept until an upload overflows onto it. Until then, the server won't start
   without it: "disk a is missing, but it has files".
7. **A download can get wrong bytes with no warning**, in the two ways that the notes name. Resumed
   without If-Range after a draft was renamed onto its file, it got `AAAAA` and then `BBBBB`. And a
   copy that was overwritten at the same length was sent with 200.
8. **One slow upload can hold a whole disk.** At a byte every 3 s, it kept disk a running and full,
   and another upload got 507. The space came back when it broke off.
