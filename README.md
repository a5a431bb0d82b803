# Archived Site Editions

A full-screen terminal program that sorts captured web pages into dated editions of a site, and shows which pages have parts that may never have existed together.

    stet build
    tmp/main example/ferry.csv tmp/ferry

The first argument is the list of captures. The second is a folder for your work, which is saved after every change. To try it, press `n` and Enter to make an edition, `1` three times to move three pages into it, `→` and `r` for its report, and Esc and `x` to export it.

```
╭ 1 1999-05-12 ───────────╮
│3 pages ↔ 2y 4mo         │  the spread of the edition's dates
│!1 ✗1 1 dead link        │  pages with substitutes, gaps, dead links
│─────────────────────────│
│✗ /fares.html      ↔ 3mo │  a page, and the spread of its parts' dates
│  1999-08-30             │
│  ✓ logo.gif     bracket │  consistent: identical captures before and after
│  ✗ counter.cgi      gap │  never captured
│                         │
│! /timetable.h… ↔ 2y 4mo │
│  1999-05-12T09:15:40Z   │
│  ✓ logo.gif       visit │  consistent: from the same visit
│  ! route.gif    +2y 4mo │  a substitute, captured this much later
```

| Key | What it does |
|-|-|
| arrows | Select a lane and a page |
| Enter | Open the page: each file's date, the reason for its mark, and dead links |
| `m`, `0` to `9` | Move the page to a lane that you pick, or straight to that lane. 0 is Unsorted |
| `n`, `e`, `d` | Make an edition, change its date or title, or delete it |
| `f` | Fill the edition with the nearest unsorted capture of each address that it lacks |
| `r` | Report the edition's pages with substitutes, its gaps and its dead links |
| `x` | Export every edition |
| `/`, Esc | Show only the pages with some address, date or visit, or all of them again |
| `z`, `u`, `q` | Fold the files away, undo, quit |

## The list
It's CSV in UTF-8, with a row for each capture. Other columns are ignored.

| Column | What it holds |
|-|-|
| `address` | A whole URL |
| `date` | `2001-03-04`, `2001-03-04T10:20:30Z` with any offset, or `20010304102030` in UTC |
| `kind` | `page`, `image`, `style` or `other`. Only pages are moved into editions, so list a PDF that readers open as a page |
| `label` | A digest or another name for the content. Captures of an address are identical if their labels are equal |
| `embeds` | The addresses of its files, with spaces between. They may be relative, and a style sheet may have some too |
| `links` (optional) | The addresses that it links to, in the same way |
| `visit` (optional) | A name for the crawl that made it |

## The export
`x` writes `export/DATE.html` for people and `export/DATE.csv` for software, in your folder. It removes those of editions that no longer exist. The CSV's cells are exact, and aren't guarded against a spreadsheet's formulas. Its rows are:

| `record` | `status` |
|-|-|
| `page` | `consistent`, `has_substitutes` or else `has_gaps` |
| `file` | `same_visit`, `bracketed`, `substitute` or `gap` |
| `dead_link` | `left_out`, `never_captured` or `off_site` |

## What's proved
- An edition holds at most one capture of any address, page or file, and every page in it is given that one. Bringing different spellings of an address to one is only tested.
- No page is in two editions. Moving a page disturbs no other but the capture that it replaces, and filling an edition displaces none.
- A file under a page is judged consistent exactly when it's from the same visit, or identical captures bracket the page's date with no different one between. Otherwise it's judged a substitute. Gathering an address's captures from the list, and showing that judgment on the screen and in the export, are only tested.
- No capture of a file is consistent with more of the pages that it's chosen for than the chosen one. Finding those pages, and breaking ties, are only tested.
- Reading a date keeps its text as written. That this text is what's shown, saved and exported is only tested.
- A spread runs from the oldest to the newest of the captures that it's given.
- The step that takes a change into use does so only after a save has succeeded. What the saved file holds is only tested.

Everything else is only tested: reading the list, finding gaps and dead links, undo, the keys, and surviving a kill, a power cut or a second copy of the program. A list of 100,000 captures opens in about 2 seconds and takes about 250 MB.
