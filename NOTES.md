# Notes

## Open questions about the spec
None.

## Rules that must always hold
1. An edition never holds two captures of one address, whether that's a page or a file.
2. A file is called consistent with a page only if it came from the same visit, or identical captures bracket the page's date.
3. Every other file is marked as a substitute, on the screen and in the export, even in a ring.
4. A capture's date is shown, saved and exported exactly as the list gave it.
5. Each file's capture is the best there is for all of the pages that end up with it, however long its history, unless the file is pinned or in a ring (see below). Every gap and dead link is in the report and in both exports, however many there are, and none on a captured host is called "outside the site".
6. The curator's sorting is never lost: every page is in exactly one lane, and a change that's on the screen has been saved.
7. An export replaces or removes only a file that begins as an export does.
8. An edition is never said to have no dead links unless its list has a `links` column.
9. A comparison's row has exactly the figures and the mark that the lane shows once it's chosen, however many rows there are. A join's question has exactly the count and the figures that the joined lane then has, whatever the search shows.
10. A pin decides which capture is held, and never how it's judged. An idle pin affects no figure or export, unless it's what made its own file unneeded (see below).
11. A join is one change, which one `u` takes back exactly, with both editions' titles and pins. It changes no third edition.
12. A window never overwrites saved work that it hasn't seen, and doesn't export over it. README.md gives the limits.
13. A page is always found by its address as the list spelled it.
14. Paging either way never passes over a page's name and mark, a comparison's row or a sheet's entry without showing it.

## Other rules
These are the ones that neither SPEC.md nor README.md gives.

**Choosing and judging files**
- The best capture of a file is the one that's consistent with the most pages that share it. A tie goes to the one that's nearest to its farthest page, and then to the oldest.
- A page shares a file whether it embeds it directly or through the captures of other files that its edition holds. Either way the file is judged against the page's date. A style sheet or a frame is chosen for its own fit, whatever it embeds.
- If files embed each other in a ring, there may be no choice in which each is the best. Once what such a file embeds has been changed 8 times, it takes no capture that would change that again, even if such a choice exists. A pin doesn't change which other files count as being in a ring, but it can lead to choices under which no page needs its own file. Those choices stand and the pin is idle, since otherwise the file would be held against its pin.
- A page that's a frame in another is the edition's own capture of it, if the edition has one. Otherwise it's chosen or pinned as any file is, whichever lane it's in, and nothing is asked. A frame's links count as its page's.
- A capture isn't from a visit just because it's identical to one that is.

**Dates**
- A date with no time is a whole day in UTC. A bracket's captures have to be strictly before and after the page, so a capture on that day is on neither side. Spreads count it from midnight.
- A spread is rounded down, and its months and years are the calendar's. Those, and the day of a page that `n`, `m` and `f` go by, are in UTC. If captures tie for an end of an edition's spread, the date that's shown is that of the first by address.
- No two editions have the same date, so `n` refuses one that's taken. An edition's date only orders the lanes and guides `m` and `f`, and never limits what may go in.
- For a search, the dashed spelling of `20040701080000` is `2004-07-01T08:00:00Z`. A date's all-digit spelling has no fraction or offset, and no time unless one was written.

**Addresses**
- Addresses are compared without their fragments, default ports, `.` and `..`, the case of the scheme and host, or needless percent escapes. A character that a URL can't hold, such as `|` or `[`, is the same as its escape, and is shown as that. A delimiter, such as `/` or `'`, isn't. `http:` and `https:` differ, and so do `www.` and no `www.`.
- A reference is read as a browser reads it, so `images\logo.gif` is `images/logo.gif`. `about:`, `data:`, `javascript:`, `mailto:` and `tel:` references are ignored, and one whose host can't be read is a gap or a dead link. So is one to `http://münchen.de/`, which is "outside the site" even if its `xn--` form was captured.
- A link to a captured image that no page embeds stays dead, since only pages can be moved.
- A gap is called "outside the site" only in the report and in the HTML export's table of gaps. Among its page's files, any gap is "never captured", and in the CSV its status is `gap`.

**Comparing and paging**
- A comparison of pages starts on the held one, or else on the nearest to the edition's date in whole days, whichever lane it's in. A tie goes to the oldest.
- A comparison replaces the edition's own page without asking. Esc at its question about another edition's page goes back to its rows. It closes to the entry that it was opened on, or else to the nearest one that's left.
- Choosing what already stands leaves nothing to undo. Choosing a file's held capture pins it, unless it's pinned already.
- In a lane or a comparison, Page Down and Page Up move the selection by at least one, short of the ends. On a sheet they move the screen, and the selection may stay. An unsorted page's sheet has no selection.

**Saving and starting**
- A change that can't be saved isn't made, and the curator is told. If the disk failed at the very end of the save, that change may still be there at the next start.
- If the saved work was changed elsewhere, a digit is refused before it asks anything, and `u` even if there's nothing to undo. A form, a question or a comparison is refused at its last Enter. If editions.json can't be read, changes, `u` and `x` are refused too.
- If editions.json breaks a rule, or names a capture that the list has lost, even for an idle pin, the program names the fault and doesn't start.
- Only one copy of the program may have a folder open, and the list may not be inside its export folder.
- A list that has no place on a disk, such as `<(cat list.csv)`, is refused. A named pipe or `/dev/stdin` isn't.
- The exit code is 0 after `q`, 130 after Ctrl-C, 2 for a wrong command line and 1 for any other failure to start.
