# Notes

## Open questions about the spec
None.

## Rules that must always hold
1. An edition never holds two captures of one address, whether that's a page or a file.
2. A file is called consistent with a page only if it came from the same visit, or identical captures bracket the page's date.
3. Every other file is marked as a substitute, on the screen and in the export.
4. A capture's date is shown, saved and exported exactly as the list gave it.
5. Each file's capture is the best there is for all of the pages that end up with it, unless the file is pinned or in a ring (see below). Every gap and dead link is in the report and in both exports, however many there are, and none on a captured host is called "outside the site".
6. The curator's sorting is never lost: every page is in exactly one lane, and a change that's on the screen has been saved.
7. An export replaces or removes only a file that begins as an export does.
8. An edition is never said to have no dead links unless its list has a `links` column.
9. A comparison's row has exactly the figures and the mark that the lane shows once it's chosen. A join's question has exactly the count and the figures that the joined lane then shows.
10. A pin decides which capture is held, and never how it's judged. An idle pin affects no figure or export, unless it's what made its own file unneeded (see below).
11. A join is one change, which one `u` takes back exactly, with both editions' titles and pins. It changes no third edition.
12. A window never overwrites saved work that it hasn't seen, and doesn't export over it. README.md gives the limits.
13. No shortcut for speed changes a chosen capture, a mark, a figure or an export. Each row that a comparison shows has its true figures, however many it offers.
14. A page is always found by its address as the list spelled it.
15. Paging either way never passes over a page's name and mark, a comparison's row or a sheet's entry without showing it.

## Other rules
- Pages in one edition share one capture of a file, so a page can get a substitute although a consistent capture exists.
- The best capture of a file is the one that's consistent with the most pages that share it. A tie goes to the one that's nearest to its farthest page, and then to the oldest. An unsorted page shares with no other.
- A page shares a file whether it embeds it directly or through the captures of other files that its edition holds. Either way the file is judged against the page's date. A style sheet or a frame is chosen for its own fit, whatever it embeds.
- If files embed each other in a ring, there may be no choice in which each is the best. Once what a file in a ring embeds has been changed 8 times, it takes no capture that would change that again, even if such a choice exists. Its marks are still true. A pin holds even in a ring, and doesn't change which other files count as being in one.
- In a ring, pinning a file can lead to choices under which no page needs it. Those choices stand and the pin is idle, since otherwise the file would be held against its pin.
- A page that's a frame in another is the edition's own capture of it, if the edition has one. Otherwise it's chosen as any file is, whichever lane it's in. A frame's links count as its page's.
- Identical captures are no bracket if a different one lies between them, as in A, B, A.
- A capture isn't from a visit just because it's identical to one that is.
- A bracket's captures have to be strictly before and after the page. A date with no time is a whole day in UTC, so a capture on that day is on neither side. Spreads count it from midnight.
- A spread is rounded down, and its months and years are the calendar's. Those, and the day of a page that `n`, `m` and `f` go by, are in UTC.
- If captures tie for an end of an edition's spread, the date that's shown is that of the first by address.
- A visit has no limit in time, so its name has to mean one crawl. A blank or `-` visit is unknown, and matches no other. A blank or `-` label is refused.
- Addresses are compared without their fragments, default ports, `.` and `..`, the case of the scheme and host, or needless percent escapes. A character that a URL can't hold, such as `|` or `[`, is the same as its escape, and is shown as that. A delimiter, such as `/` or `'`, isn't. A backslash in a listed address's path is refused.
- `http:` and `https:`, or `www.` and no `www.`, make different addresses.
- Hosts are ASCII. `http://münchen.de/` is refused as an address, and as a reference it's a gap or a dead link even if its `xn--` form was captured. It's "outside the site" too, since it can't be matched with that host.
- A reference is read as a browser reads it, so `images\logo.gif` is `images/logo.gif`. `about:`, `data:`, `javascript:`, `mailto:` and `tel:` references are ignored, and one whose host can't be read is reported as a gap or a dead link.
- A link is dead if its edition doesn't hold the address, even if that's on another site. A link to a captured image that no page embeds stays dead, since only pages can be moved.
- A gap is called "outside the site" only in the report and in the HTML export's table of gaps. Among its page's files, any gap is "never captured", and in the CSV its status is `gap`.
- A row that's repeated counts once, but twice if its date is spelled two ways. Any mistake in the list stops the program at the start. The message gives its line, unless the list isn't UTF-8.
- No two editions have the same date: `n` refuses one that's taken, and `e` offers to join the two. An edition's date only orders the lanes and guides `m` and `f`, and never limits what may go in.
- Moving a page into an edition that has its address sends the other capture back to Unsorted. `m` and the digits ask first. A comparison asks only if the page is in another edition, and Esc at that question goes back to its rows.
- In a join's clash the edition that's being changed wins: its page or pin replaces the other's at the same address, even if that pin is idle. A page never removes a pin, but makes it idle. The question counts all of the joined edition's pages, whatever the search shows.
- A comparison of pages starts on the held one, or else on the nearest to the edition's date in whole days, whichever lane it's in. A tie goes to the oldest.
- Choosing what already stands leaves nothing to undo. Choosing a file's held capture pins it, unless it's pinned already.
- A comparison returns to the entry that it was opened on. If that has gone, it returns to the nearest one that's left.
- A pin belongs to one edition. It stays through moves, fills, a change of date and restarts, follows its edition into a join, and goes when the edition is deleted.
- A frame can be pinned whichever lane its capture is in, and nothing is asked, since no page moves.
- For a search, the dashed spelling of `20040701080000` is `2004-07-01T08:00:00Z`. A date's all-digit spelling has no fraction or offset, and no time unless one was written.
- `f` goes by whole days, and a tie goes to the oldest. It takes only the unsorted pages that the search shows. A search never narrows a report or an export.
- The CSV export writes a label or a visit such as `=1+1` exactly. No address can start a formula.
- Undo goes back as far as the start of the session.
- A change that can't be saved isn't made, and the curator is told. If the disk failed at the very end of the save, that change may still be there at the next start.
- If the saved work was changed elsewhere, a digit is refused before it asks anything, and `u` even if there's nothing to undo. A form, a question or a comparison is refused at its last Enter. If editions.json can't be read, changes, `u` and `x` are refused too.
- The list may grow between sessions, which can change an edition's unpinned files. A sorted page or a pinned capture is known by its address, date, label and visit, so its row has to keep them. If the list has lost a page that's in an edition or a pinned capture, even an idle one, or editions.json breaks a rule, the program names the fault and doesn't start.
- Only one copy of the program may have a folder open, and the list may not be inside its export folder. That folder can't be a link to elsewhere, and a curator's copy of an export inside it may be replaced or removed as any export is.
- A list that has no place on a disk, such as `<(cat list.csv)`, is refused. A named pipe or `/dev/stdin` isn't.
- The exit code is 0 after `q`, 130 after Ctrl-C, 2 for a wrong command line and 1 for any other failure to start.
