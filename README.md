# Archived Site Editions

A library that archives a website captures it many times, and each time it misses something. A page from one year may then be shown with a picture from another, although nobody ever saw the two together. This full-screen terminal program helps a curator to sort the captured pages into dated editions for readers to browse. It shows which pages have parts that may never have existed together, and it exports each edition with a list of what's missing.

## The words that it uses
- A **capture** is a copy of one address that was made at one time. It may be of a page, or of a file that a page embeds, such as an image or a style sheet.
- A **visit** is one crawl of the site, which makes many captures.
- An **edition** is the site as readers will see it for one date. It holds at most one capture of any address. You choose its pages, and the program chooses the capture of each file that suits them best.
- A file is **consistent** with a page, and marked `✓`, if both came from the same visit, or if identical captures of the file bracket the page's date, one before it and one after, with no different one between.
- A **substitute**, marked `!`, is any other capture that stands in for a page's file. The pages of an edition share one capture of each file, so a page can get a substitute although a consistent capture exists.
- A **gap**, marked `✗`, is a file that a page embeds and that was never captured.
- A **dead link** is a link to an address that the edition doesn't hold.
- A **spread**, marked `↔`, is the time from the oldest capture to the newest, in a page and its files or in a whole edition.

## From a list to an export
The program takes a list of captures, and a folder in which it saves your work after every change. This example uses the list of a small ferry company's site, and a new folder.

    stet build
    tmp/main example/ferry.csv tmp/ferry

1. The screen has a column, called a lane, for each edition. At first there's only the lane called Unsorted, which has a card for each of the ten captured pages.
2. Press `n` and Enter to make an edition. It takes the selected page's date, 1999-05-12, and gets lane 1.
3. Press `1` three times to move the first three pages into that lane, which then looks like this.

   ```
   ╭ 1 1999-05-12 ────────────────────────╮
   │3 pages ↔ 2y 4mo                      │  the edition's spread
   │!1 ✗1 1 dead link                     │  pages with substitutes, gaps, dead links
   │──────────────────────────────────────│
   │✓ /                              ↔ 7s │  a page, and its own spread
   │  1999-05-12T09:14:02Z                │
   │  ✓ logo.gif                    visit │  consistent: from the same visit
   │  ✓ boat.jpg                    visit │
   │                                      │
   │✗ /fares.html                   ↔ 3mo │
   │  1999-08-30                          │
   │  ✓ logo.gif                  bracket │  consistent: identical before and after
   │  ✗ counter.cgi                   gap │  never captured
   │                                      │
   │! /timetable.html            ↔ 2y 4mo │
   │  1999-05-12T09:15:40Z                │
   │  ✓ logo.gif                    visit │
   │  ! route.gif                 +2y 4mo │  a substitute, captured this much later
   ```

4. Press `→` to go to the edition, and `r` to read its report. That names `/timetable.html` for its substitute, the gap `/counter.cgi` and the dead link `/guestbook.html`. Press Esc to go back.
5. Press `x` to export. The program says `Exported 1 edition to tmp/ferry/export.`, and that folder now has `1999-05-12.html` and `1999-05-12.csv`.
6. Press `q` to quit. The same command opens your work again.

## The list
The list is a CSV file in UTF-8. Its first row names the columns, and each other row describes one capture. Columns that aren't in this table are ignored, but no two may have the same name. A row that's repeated counts once. Any mistake stops the program at the start, with a message that gives its line, unless the list isn't UTF-8.

| Column | What it holds |
|-|-|
| `address` | A whole URL, with its host in ASCII: `xn--mnchen-3ya.de` for `münchen.de` |
| `date` | `2001-03-04`, `2001-03-04T10:20:30Z` with any offset, or `20010304102030` in UTC |
| `kind` | `page`, `image`, `style` or `other`. Only pages are moved into editions, so list a PDF that readers open as a page |
| `label` | A digest or another name for the content. Captures of an address are identical if their labels are equal. A blank or `-` is refused |
| `embeds` | The addresses of its files, with spaces between. They may be relative, and a style sheet may have some too |
| `links` (optional) | The addresses that it links to, in the same way. A blank or `-` means none. Without this column, the screen and the exports say that links weren't checked |
| `visit` (optional) | A name for the crawl that made it. A blank or `-` means unknown, and matches no other |

## The keys
| Key | What it does |
|-|-|
| arrows | Select a lane and a page |
| Page Down, Page Up | Go on from the page or row at the edge of the screen, so that none is skipped |
| Enter | Open the page's sheet, with each file's date, the reason for its mark, and the dead links |
| `m`, `0` to `9` | Move the page to a lane that you pick, or straight to that lane. 0 is Unsorted |
| `n`, `e`, `d` | Make an edition, change its date or title, or delete it. To join it into another, give it that one's date |
| `f` | Fill the edition with the nearest unsorted capture of each address that it lacks, within a number of days that you give |
| `r` | Open the edition's report, with its pages that have substitutes, its gaps, its dead links and its pins |
| `c` | Compare the captures of an edition's page, or of the entry that ↑↓ select on its sheet or in the report |
| `x` | Export every edition |
| `/`, Esc | Show only the pages with some address, date or visit, or all of them again |
| `z`, `u`, `q` | Fold the files away, undo, quit |

If you move a page into an edition that has another capture of its address, you're asked first, and the other goes back to Unsorted. So do the pages of an edition that you delete. Undo goes back as far as the start of the session.

## The export
`x` writes `export/DATE.html` for people and `export/DATE.csv` for software, in your folder, for each edition. It removes those of editions that no longer exist. A file that doesn't begin as an export does is left alone, and if it has an edition's name nothing is exported until you move it.

The CSV's cells are exact, and aren't guarded against a spreadsheet's formulas, so a label or a visit such as `=1+1` is written as it is. An address can't start a formula. Each row is of one of these kinds.

| `record` | `status` |
|-|-|
| `page` | `consistent`, `has_substitutes` or else `has_gaps` |
| `file` | `same_visit`, `bracketed`, `substitute` or `gap` |
| `pin` | `pinned`. It follows each `file` row of a pinned file |
| `dead_link` | `left_out`, `never_captured` or `off_site` |
| `links` | `not_checked`. It ends each page's rows if the list has no `links` column |

### Outside the site
A gap or a dead link whose address has no capture is "outside the site" only if no capture in the list, of any kind, has its host. Otherwise it's "never captured". For this alone, the scheme, any user name, the port and one leading `www.` are ignored, on both sides. So if `http://a.org/` was captured, a link to `https://www.a.org/` is dead and "never captured", and one to `http://news.a.org/` is "outside the site".

## Searching
Press `/` and type some words. The lanes then show only the pages that every word finds, and `f` takes only those. A search never narrows a report or an export.

Case is ignored only for A to Z. A word finds a page:

- whose address or visit contains it. In an address and a word, escapes are also read as the characters that they stand for, so `café` finds `/caf%C3%A9`.
- whose whole address it is, in any spelling that counts as the same, such as `http://a.org:80/x#top`. An address that has spaces is found as the list spelled it, too.
- whose date starts with it, with dashes or all in digits: `2004-07` and `200407` find the same pages. That goes by the digits as written, with no offset applied.

## Comparing and pinning
A **pin** makes an edition hold a capture of a file that you chose, in place of the one that the program would choose. `c` lists an address's captures, oldest first, each with the figures that the lane would show if it were chosen. Enter chooses one, which `u` in the lanes can undo, and Esc goes back.

```
  automatic                 ↔ 0s  !0 ✗0 1 dead link
  2001-03-01  s1  v1  held  ↔ 0s  !0 ✗0 1 dead link
  2001-06-01  s2  v2        ↔ 3mo !1 ✗1 1 dead link
```

- For a dead link or one of the edition's own pages, the rows are pages, each with the mark that it would get. Choosing one moves it in, and sends any that it replaces to Unsorted. You're asked first if it's `in` another edition.
- For any other file, choosing a capture pins it, and `automatic` removes the pin. The edition holds a pinned capture in place of the best, for all of its pages, and judges it as it would any other. Its reason ends with "pinned by the curator".
- A pin is `idle` while no page needs its file, or the edition has its own page at that address. It applies again when it can. The report lists every pin, and `c` there changes or removes it.
- A pin belongs to one edition. It stays through moves, fills, a change of date and restarts, and goes when the edition is deleted.

## Joining two editions
Press `e` in the edition that should go, give it the other's date, and press Enter. You're asked first, with the number of pages and the figures that the joined lane would show. Enter joins them, and Esc goes back to the form. One `u` brings both back.

- Its pages and pins go into the other edition, whatever the search shows. That one keeps its title, or takes the form's if it has none.
- If both have a page at one address, the one that comes in stays and the other goes back to Unsorted. If both pin one address, the pin that comes in stays, even if it's idle. The question says how many would be replaced. To keep the others instead, join the other way round, and then change the date.

## Restoring a backup
If editions.json isn't what this window last read or saved, every change, `u` and `x` is refused with `The saved work was changed elsewhere.`, and touches nothing. Restart to see it. There are limits:

- The file is compared byte for byte, so an identical copy is no difference, and one that's only laid out differently is.
- A missing editions.json is no difference. The next change writes this window's work afresh, and `x` exports that work.
- It's checked just before each save, and once at the start of an export. A restore that lands in the instant of a save can still be overwritten, and an export that's under way doesn't notice one. So it's safest to quit first.

## Warnings
- **Keep your own copies of exports outside the export folder.** In there, `x` replaces or removes any that's named for a date, without asking. The export folder can't be a link to elsewhere.
- **A visit's name has to mean one crawl,** since it has no limit in time. With a name that's reused, such as `weekly`, a file from years later is called consistent.
- **A capture counts twice if its date is spelled two ways,** such as `2001-03-01T10:00:00Z` and `20010301100000`.
- **A list that grows can change an edition's unpinned files.** Pin those that have to stay.
- **A sorted page's row has to keep its address, date, label and visit,** and so does a pinned capture's. Otherwise the program doesn't start until the row is restored.
- **A backslash in an address's path is refused,** with a message that the address has to be whole. Write it as `%5C`.
- **A list that isn't UTF-8 is refused without a line number.**
- **`f` goes by whole days, and a tie goes to the oldest,** so it can pass over a capture that's nearer by some hours.

## Speed
On four cores, a list of 100,000 captures opens within about 2 seconds and takes about 250 MB. A fill, a move or an undo takes under a second in an edition of 50,000 pages, even if a file was fetched with each of them. A comparison works out only the rows near the screen, so its time goes by the edition's size and not by the number of captures: it opens or turns a page in a fifth of a second with 1,000 pages of ten files, and in about a second with 50,000 pages of one. A start with 2,000 editions takes about 10 seconds, if each has 40 pages.

## What's proved
The compiler proves these rules for every input. They're about the code that applies each rule. The next section names the work around that code, which is only tested.

**The list**
- Every row that's read is kept among its address's captures, oldest first. A date keeps its text as written, apart from spaces around it.

**Sorting**
- An edition holds at most one capture of any address, page or file, and every page in it is given that one.
- No page is sorted into two editions, though another may hold it as a frame. The unsorted pages are exactly those that no edition has.
- Moving a page disturbs no other but the capture that it replaces.
- A fill displaces no page. It adds a page for each missing address among the captures that were picked for it, and nothing else.
- Moving a page and filling an edition change no pin, and an edition keeps its pages and pins under a new date. Setting or removing a pin changes no other, and moves no page.
- A joined edition has just the pages and pins of both. Where both have an address, the one that comes in stays, and only then does a page go back to Unsorted. It keeps its title, or takes the form's if it has none. No third edition changes.
- In a comparison, choosing a page puts it in the edition and changes no pin. Choosing a file's row sets or removes its pin and moves no page.

**Saving**
- A change takes effect only after it has been saved. What's handed over to be saved names each edition's pages and pins and no others, with their dates as written.
- A save is only asked to replace a missing file, or the bytes that the window remembers, and an export starts only after the same check.

**Files**
- A page's files are all that it embeds, at any depth, once each, and no others.
- A file is judged consistent exactly when it's from the same visit, or identical captures bracket the page's date with no different one between. Any other is a substitute, and its page is marked as having one. A pin makes no difference to that.
- An edition holds just the files that its pages need and that were ever captured. A pinned file gets its pin. Any other gets the best capture (NOTES.md says which that is) for all of the pages that end up with it, given the captures of the other files. An unsorted page gets the best for it alone.
- The one exception is a file in a ring, whose captures lead to another file and back. It may miss its best capture, but only if that embeds a different list of files. A pin still holds there.
- A file counts as pinned exactly when the edition has a pin for it, holds it, and has no page of its own there.
- An edition's spread covers all of its pages and files.

**Reports and exports**
- Every gap, dead link and page with a substitute is found, and no page is given one that it doesn't have. A gap is an address that was never captured.
- Links are called not checked exactly when the list was found to have no `links` column.
- The CSV export has a row for each page, and for each of its files, pinned files and dead links, a `not_checked` row if links weren't checked, and no others. A page's or a file's status is true, and its dates are as written. A dead link is `left_out` exactly when it was captured.

**The text that's handed to the terminal library**
- A card has its page's mark and its date as written, and has `!` if any file is a substitute. Unless it's folded, it has each of its first six files with that file's own mark. A file's entry on a page's sheet has its own mark and date.
- The report has as many entries as there are pages with substitutes, gaps, dead links and pins.

## What's only tested
Whatever isn't listed above is only tested. Above all, it's only tested that a key acts on the right page and edition, and that the screen then shows the result. These are the other main things.

- **The list.** Tests cover splitting the text into rows, finding the `links` column, reading the other cells, working out the moment that a date means, resolving a page's references, and bringing different spellings of an address to one.
- **Sorting.** Tests cover searches, undo, picking the nearest captures for a fill, and the counts and figures in a join's question. That a fill is given only unsorted pages is checked on every call.
- **Comparisons.** Tests cover which rows are offered, which is selected, and that their figures and marks are what the lane then shows.
- **Saving.** Tests cover writing the work as JSON and reading it back, and surviving a kill, a power cut or a second copy of the program. They also check that a window remembers just what it last read or saved, and isn't refused otherwise.
- **Files.** Tests check that the choosing of files comes to an end, and what NOTES.md says of an idle pin in a ring. They also cover a page's own spread, and that an edition's is no wider than its pages and files.
- **Exports.** Tests cover the whole HTML export, and in the CSV the order of the rows, `spread_seconds`, telling `never_captured` from `off_site`, and turning the rows into text and saving it. They also cover which captures are named as a bracket where several would do, and which files an export replaces or removes.
- **The screen.** Tests cover the layout, scrolling, the counts in a lane or a report, what a report's entries say, and the wording of reasons and spreads.
