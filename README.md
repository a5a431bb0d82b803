# Archived Site Editions

A full-screen terminal program that sorts captured web pages into dated editions of a site, and shows which pages have parts that may never have existed together.

    stet build
    tmp/main example/ferry.csv tmp/ferry

The first argument is the list of captures. The second is a folder for your work, which is saved after every change. To try it, press `n` and Enter to make an edition, `1` three times to move three pages into it, `→` and `r` for its report, and Esc and `x` to export it.

```
╭ 1 1999-05-12 ───────────╮
│3 pages ↔ 2y 4mo         │  the spread of the edition's dates
│!1 ✗1 1 dead link        │  pages with substitutes, gaps, dead links
│─────────────────────────│
│✗ /fares.html      ↔ 3mo │  a page, and the spread of its parts' dates
│  1999-08-30             │
│  ✓ logo.gif     bracket │  consistent: identical captures before and after
│  ✗ counter.cgi      gap │  never captured
│                         │
│! /timetable.h… ↔ 2y 4mo │
│  1999-05-12T09:15:40Z   │
│  ✓ logo.gif       visit │  consistent: from the same visit
│  ! route.gif    +2y 4mo │  a substitute, captured this much later
```

| Key | What it does |
|-|-|
| arrows | Select a lane and a page |
| Page Down, Page Up | Go on from the page or row at the edge of the screen, so that none is skipped |
| Enter | Open the page: each file's date, the reason for its mark, and dead links |
| `m`, `0` to `9` | Move the page to a lane that you pick, or straight to that lane. 0 is Unsorted |
| `n`, `e`, `d` | Make an edition, change its date or title, or delete it. To join it into another, give it that one's date |
| `f` | Fill the edition with the nearest unsorted capture of each address that it lacks |
| `r` | Report the edition's pages with substitutes, its gaps, its dead links and its pins |
| `c` | Compare the captures of an edition's page, or of the entry that ↑↓ select on its sheet or in the report |
| `x` | Export every edition |
| `/`, Esc | Show only the pages with some address, date or visit, or all of them again |
| `z`, `u`, `q` | Fold the files away, undo, quit |

## Searching
A page is shown if every word finds it. Case is ignored only for A to Z. A word finds a page:

- whose address or visit contains it. In an address and a word, escapes are also read as the characters that they stand for, so `café` finds `/caf%C3%A9`.
- whose whole address it is, in any spelling that counts as the same, such as `http://a.org:80/x#top`. An address that has spaces is found as the list spelled it, too.
- whose date starts with it, with dashes or all in digits: `2004-07` and `200407` find the same pages. That goes by the digits as written, with no offset applied.

## Joining two editions
Press `e` in the edition that should go, give it the other's date, and press Enter. You're asked first, with the number of pages and the figures that the joined lane would show. Enter joins them, and Esc goes back to the form. One `u` brings both back.

- Its pages and pins go into the other edition, whatever the search shows. That one keeps its title, or takes the form's if it has none.
- If both have a page at one address, the one that comes in stays and the other goes back to Unsorted. If both pin one address, the pin that comes in stays, even if it's idle. The question says how many would be replaced. To keep the others instead, join the other way round, and then change the date.

## Comparing and pinning
`c` lists an address's captures, oldest first, each with the figures that the lane would show if it were chosen. Enter chooses one, which `u` in the lanes can undo, and Esc goes back.

```
  automatic                 ↔ 0s  !0 ✗0 1 dead link
  2001-03-01  s1  v1  held  ↔ 0s  !0 ✗0 1 dead link
  2001-06-01  s2  v2        ↔ 3mo !1 ✗1 1 dead link
```

- For a dead link or one of the edition's own pages, the rows are pages, each with the mark that it would get. Choosing one moves it in, and sends any that it replaces to Unsorted. You're asked first if it's `in` another edition.
- For any other file, choosing a capture pins it, and `automatic` removes the pin. The edition holds a pinned capture in place of the best, for all of its pages, and judges it as it would any other. Its reason ends with "pinned by the curator".
- A pin is `idle` while no page needs its file, or the edition has its own page at that address. It applies again when it can. The report lists every pin, and `c` there changes or removes it.

## The list
It's CSV in UTF-8, with a row for each capture. Other columns are ignored, but no two may have the same name.

| Column | What it holds |
|-|-|
| `address` | A whole URL, with its host in ASCII: `xn--mnchen-3ya.de` for `münchen.de` |
| `date` | `2001-03-04`, `2001-03-04T10:20:30Z` with any offset, or `20010304102030` in UTC |
| `kind` | `page`, `image`, `style` or `other`. Only pages are moved into editions, so list a PDF that readers open as a page |
| `label` | A digest or another name for the content. Captures of an address are identical if their labels are equal |
| `embeds` | The addresses of its files, with spaces between. They may be relative, and a style sheet may have some too |
| `links` (optional) | The addresses that it links to, in the same way. A blank or `-` means none. Without this column, the screen and the exports say that links weren't checked |
| `visit` (optional) | A name for the crawl that made it |

## Outside the site
A gap or a dead link whose address has no capture is "outside the site" only if no capture in the list, of any kind, has its host. Otherwise it's "never captured". For this alone, the scheme, any user name, the port and one leading `www.` are ignored, on both sides. So if `http://a.org/` was captured, a link to `https://www.a.org/` is dead and "never captured", and one to `http://news.a.org/` is "outside the site".

## The export
`x` writes `export/DATE.html` for people and `export/DATE.csv` for software, in your folder. It removes those of editions that no longer exist. A file that doesn't begin as an export does is left alone, and if it has an edition's name nothing is exported until you move it. The CSV's cells are exact, and aren't guarded against a spreadsheet's formulas. Its rows are:

| `record` | `status` |
|-|-|
| `page` | `consistent`, `has_substitutes` or else `has_gaps` |
| `file` | `same_visit`, `bracketed`, `substitute` or `gap` |
| `pin` | `pinned`. It follows each `file` row of a pinned file |
| `dead_link` | `left_out`, `never_captured` or `off_site` |
| `links` | `not_checked`. It ends each page's rows if the list has no `links` column |

## Restoring a backup
If editions.json isn't what this window last read or saved, every change, `u` and `x` is refused with `The saved work was changed elsewhere.`, and touches nothing. Restart to see it. There are limits:

- The file is compared byte for byte, so an identical copy is no difference, and one that's only laid out differently is.
- A missing editions.json is no difference. The next change writes this window's work afresh, and `x` exports that work.
- It's checked just before each save, and once at the start of an export. A restore that lands in the instant of a save can still be overwritten, and an export that's under way doesn't notice one. So it's safest to quit first.

## Warnings
- **Keep your own copies of exports outside the export folder.** In there, `x` replaces or removes any that's named for a date, without asking. The export folder can't be a link to elsewhere.
- **A visit's name has to mean one crawl,** since it has no limit in time. With a name that's reused, such as `weekly`, a file from years later is called consistent.
- **A capture counts twice if its date is spelled two ways,** such as `2001-03-01T10:00:00Z` and `20010301100000`.
- **A list that grows can change an edition's unpinned files.** Pin those that have to stay.
- **A sorted page's row has to keep its address, date, label and visit,** and so does a pinned capture's. Otherwise the program doesn't start until the row is restored.
- **A backslash in an address's path is refused,** with a message that the address has to be whole. Write it as `%5C`.
- **A list that isn't UTF-8 is refused without a line number.**
- **`f` goes by whole days, and a tie goes to the oldest,** so it can pass over a capture that's nearer by some hours.

## What's proved
Each rule below is proved for every input, except for the parts that it calls only tested. All of them share one gap: that a key acts on the right page and edition, and that the screen then shows the result, is only tested.

**The list**
- Every row that's read is kept among its address's captures, oldest first. A date keeps its text as written, apart from spaces around it.
- Splitting the text into rows, reading the other cells, working out the moment that a date means, resolving a page's references, and bringing different spellings of an address to one are only tested.

**Sorting**
- An edition holds at most one capture of any address, page or file, and every page in it is given that one.
- No page is sorted into two editions, though another may hold it as a frame. The unsorted pages are exactly those that no edition has. Narrowing a lane by a search is only tested.
- Moving a page disturbs no other but the capture that it replaces.
- A fill displaces no page. It adds a page for each missing address among the captures that were picked for it, and nothing else. Picking the nearest captures is only tested.
- Moving a page and filling an edition change no pin, and an edition keeps its pages and pins under a new date. Setting or removing a pin changes no other, and moves no page.
- A joined edition has just the pages and pins of both. Where both have an address, the one that comes in stays, and only then does a page go back to Unsorted. It keeps its title, or takes the form's if it has none. No third edition changes. That the question's counts and figures are true is only tested.
- A change takes effect only after it has been saved. What's handed over to be saved names each edition's pages and pins and no others, with their dates as written. Writing that as JSON and reading it back are only tested.
- A save is only asked to replace a missing file, or the bytes that the window remembers, and an export starts only after the same check. That it remembers just what it last read or saved, and isn't refused otherwise, is only tested.

**Files**
- A page's files are all that it embeds, at any depth, once each, and no others.
- A file is judged consistent exactly when it's from the same visit, or identical captures bracket the page's date with no different one between. Any other is a substitute, and its page is marked as having one. A pin makes no difference to that.
- An edition holds just the files that its pages need and that were ever captured. A pinned file gets its pin. Any other gets the best capture (NOTES.md says which that is) for all of the pages that end up with it, given the captures of the other files. An unsorted page gets the best for it alone.
- The one exception is a file in a ring, whose captures lead to another file and back. It may miss its best capture, but only if that embeds a different list of files. A pin still holds there. That the choosing always comes to an end is only tested, and so is what NOTES.md says of an idle pin in a ring.
- A file counts as pinned exactly when the edition has a pin for it, holds it, and has no page of its own there.
- An edition's spread covers all of its pages and files. That it's no wider is only tested, and so is a page's own spread.

**Reports and exports**
- Every gap, dead link and page with a substitute is found, and no page is given one that it doesn't have. A gap is an address that was never captured. Counting them for a lane or a report is only tested.
- Links are called not checked exactly when the list was found to have no `links` column. Finding that column is only tested.
- The CSV export has a row for each page, and for each of its files, pinned files and dead links, a `not_checked` row if links weren't checked, and no others. A page's or a file's status is true, and its dates are as written. A dead link is `left_out` exactly when it was captured. Telling `never_captured` from `off_site`, `spread_seconds`, the order of the rows, and turning the rows into text and saving it are only tested.
- The HTML export is only tested. So is which captures either export names as a bracket, where several would do.

**The screen**
- A card draws its page's mark and its date as written, and shows `!` if any file is a substitute. Unless it's folded, it draws each of its first six files with that file's own mark. A file's entry on a page's sheet has its own mark and date.
- The report has as many entries as there are pages with substitutes, gaps, dead links and pins. What they say is only tested.
- These proofs stop at the text that's handed to the terminal library. The layout, scrolling and the wording of the reasons are only tested.

**Comparisons**
- Choosing a page puts it in the edition and changes no pin. Choosing a file's row sets or removes its pin and moves no page.
- The rows themselves are only tested: which are offered, which is selected, and that their figures and marks are what the lane then shows.

Everything else is only tested, including undo, the wording of a spread, which files an export replaces or removes, and surviving a kill, a power cut or a second copy of the program. That a fill is given only unsorted pages is checked on every call.

## Speed
On four cores, a list of 100,000 captures opens within about 2 seconds and takes about 250 MB. A fill, a move or an undo takes under a second in an edition of 50,000 pages, even if a file was fetched with each of them. A comparison works out only the rows near the screen, so its time goes by the edition's size and not by the number of captures: it opens or turns a page in a fifth of a second with 1,000 pages of ten files, and in about a second with 50,000 pages of one. A start with 2,000 editions takes about 10 seconds, if each has 40 pages.
