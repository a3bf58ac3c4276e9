# Reviews

## 2027-01-09, a second look

Three bugs were found, all on the built server. The disks have 4 idle seconds.

### Bugs, worst first
1. **An upload with no Content-Length can empty a file, and gets 200.**
   - Input: `f` holds `precious`, and `new` holds 9 bytes. With README.md's `api`, run
     `api -X PUT localhost:8080/files/f < new`, which sends no length and no body. Or send the 9
     bytes with no length, by `api -T new -H 'Content-Length:' localhost:8080/files/f`, or in an
     HTTP/1.0 request that ends them by closing its side.
   - Right answer: 411, with `f` unchanged. README.md says that a PUT "needs a Content-Length", and
     a chunked one does get 411.
   - What it did: each got 200 with `"size":0`. `f` is then empty, and its old bytes can't be had.
2. **If a linked disk is away for one wake-up, it ends up over its capacity, and a saved file can
   become unreadable.**
   - Input: ssd has 100 bytes and `keep_percent` 0. Disk a has 1,000, and is linked to a folder in
     `MORE_DATA`. Upload `x` (600) and `y` (200), and let a sleep. Upload `held` (50), and delete
     `x`. Move the linked folder aside, as when a drive is unplugged, download `y` (503), and wait
     3 s. Put the folder back, download `y`, and upload `z` (700).
   - Right answer: `x` counts until its bytes are really deleted, so a never holds over 1,000
     (SPEC.md, and rule 5). `held` stays readable (rule 4).
   - What it did: `x`'s space was freed, but its bytes stayed. a's folder then had 1,550 bytes,
     while `GET /disks` showed 950 used. A restart and another wake-up didn't mend that.
   - With an empty folder left in its place, as at a mount point, `held` was also passed on into
     that folder and taken off ssd. Once the real folder was back, `held` got 503.
3. **An upload that needs the space of a few thousand deleted files gets 500.**
   - Input: ssd has 1,000 bytes, and a has 10,000,000. Upload 5,000 files of 2,000 bytes, let a
     sleep, and delete them all. Then upload a file of 9,000,000 bytes.
   - Right answer: 201, after one `cleanup` wake-up, as README.md describes. No file is left, so
     there's room.
   - What it did: it woke a, and after 0.6 s answered 500, "this needs more CPU time than a
     request's limit of 250 ms: it may have been done". The file wasn't saved. In three runs, it
     took 4 to 6 tries in a row to get 201.
   - A 2,000-byte upload to a full disk failed too, in every run with 2,000 to 30,000 deleted files.
     With 300 or 1,000 it worked. The number will depend on the machine.

### What else was tried, with nothing wrong
- The hourly plan, over a real hour. It gathered a pair and shelved a file, and neither it nor
  listing touched a sleeping disk's folder.
- Twelve changes of the server's clock, from 2 s back to 57 years back and 400 days ahead.
- 19,990 downloads over 16 days of that clock, on 3, 8 and 40 disks. A plan took up to 0.5 s. Its
  wake-ups before and after were exactly those of the same visits, made before and after its moves.
- Eight servers for 8 minutes each against a model, with 237 restarts on a changed disks.json, 75 of
  them with another awake disk. No file was lost or changed, and nothing was overfilled.
- A 9 GiB file, 200 transfers at once, and passing on and sweeping 40,000 files in the background.
- 21 sets of Range, conditional and other headers on a download. An upload that's cut short, or
  whose member logs out, changes password or is removed meanwhile.

### For the owner to decide
Each of these was seen.

1. **One dead disk can stop every upload that overflows.** With a's folder unreachable, 37 uploads
   in a row went to a and got 500, though b had 4,000 bytes free. That follows the rule in NOTES.md,
   since a was running or the emptiest. Should an upload try another disk?
2. **A repeated upload can undo a newer one.** `DELETE` and `POST /rename` obey `Idempotency-Key`,
   but `PUT` ignores it. After v1 with a key, then v2, a retry of v1 put v1 back. `PUT` and `DELETE`
   also ignore `If-Unmodified-Since`, and went ahead with a date in 2001.
3. **The owner's password can't be reset, and an old owner can't be removed.** A new
   `OWNER_PASSWORD` is ignored. A new `OWNER_NAME` adds a second owner, who gets 403 for removing
   the first. The first can still use the owner's routes.
4. **A restart begins the hour before a plan again.** A server that was restarted after 30 minutes
   had no plan at 61. One that's never up for an hour only plans when the owner asks.
5. **A file that's known to be damaged is still sent with 200.** A held upload's copy was
   overwritten at the same length. Passing it on logged "is damaged", with the copy's id but not the
   file's name, and a download then gave the wrong bytes.

## 2027-01-09, after renaming was added

No bug was found.

### What was tried, on the built server
- Renames to 22,773 odd names. Each of the 20,958 that were taken could be fetched and described.
  Also bad JSON, paging through odd names, a stranger, a removed and re-added member, and a repeat.
- Four servers for 400 s each, with up to four callers who uploaded, renamed, deleted and downloaded
  against an exact model, among plans, about 680 planned moves and 156 kills. No file was lost or
  changed, and no disk or shelf was overfilled.
- 20,000 downloads under 1,024-byte names, and a plan of 20,000 moves. A rename took up to 0.12 s,
  and the plan 0.26 s.
- A slow 60 MB download whose file was renamed and then replaced, a disk behind a link, a copy cut
  short, a full store, and a second server on the same data.

Not tried: changes of the clock, and the hourly plan.

### For the owner to decide
Each of these was seen. None is counted as a bug, since the notes allow it or the spec leaves it
open. The disks have 4 idle seconds unless it says otherwise.

1. **Renaming onto a file can keep its disk running, for up to 30 s more.** After one download from
   disk a, one of its files was renamed onto another every 2.5 s. It slept after 32.5 s instead of
   4 s. NOTES.md allows the replaced files' sweeps, but its rule 11 says "keeps none running".
2. **Renaming a newcomer to the shelf can leave the shelf empty.** A plan swapped `old` off the
   shelf for `new`, and `new` was then renamed. At the next wake-up `old` left anyway, and its next
   download woke the disk. The plan still showed 219.99 J saved, though what was done only cost
   energy. The next plan proposed the renamed file again. Should the leaver's move be dropped too?
3. **A plan can show a saving that never comes.** Disk b has 10 idle seconds. At each visit `x` is
   downloaded from a, and `y` from b 6 s later. Every plan moves `x` to b, and the fourth showed
   1,139.93 J saved. But those visits never have both disks running, so `x` stayed on a.
4. **There's no way to rename without the risk of replacing.** `POST /rename` ignores
   `If-None-Match: *`, which an upload obeys. It gets 200, and the file that had the name is gone.
   Likewise, an upload that has begun replaces a file that's renamed to its name meanwhile.
5. **A much-read file can't be renamed while the store is out of memory.** With `STET_MEMORY` at
   100 MB and uploads getting 507, renaming a file with 20,000 recorded downloads got 507 too.
   Renaming an unread file worked, and so did a deletion.
6. **A disk that has only deleted files keeps them, and can't be taken out.** With nothing to
   download, it isn't swept until an upload overflows onto it. Until then, the server won't start
   without it: "disk a is missing, but it has files".
7. **A download can get wrong bytes with no warning**, in the two ways that the notes name. Resumed
   without If-Range after a draft was renamed onto its file, it got `AAAAA` and then `BBBBB`. And a
   copy that was overwritten at the same length was sent with 200.
8. **One slow upload can hold a whole disk.** At a byte every 3 s, it kept disk a running and full,
   and another upload got 507. The space came back when it broke off.
