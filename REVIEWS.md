# Reviews

## 2027-01-08, of a19b925
Two bugs were found, one of speed and one of scrolling. No wrong mark, figure or export was found.

### What was tried
All of it was typed into the built program, on a terminal of 80 by 24 unless said otherwise.
- 60 random sessions of moves, fills, pins, joins, deletions and undos, each ending in a restart. Their lists had frames, nested style sheets, ties, and dates with and without times. The CSV exports matched a separate model of the rules, each join's question matched its lane, and each undo restored the saved work.
- About 60 odd spellings of addresses and references, the years 0 and 9999, a leap second, control characters and HTML in cells, and a pin in a ring.
- Lists with a BOM, CRLF, blank lines, a second header, a row cut short or an open quote.
- A second copy through a link, a folder removed or replaced while open, and editions.json cut short, missing or linked.
- Stray keys at the join's question, paging in every long view, terminals down to 20 by 5, and addresses with up to 20,000 captures.

### Bugs
**1. `c` freezes the program for minutes on an address that was captured thousands of times.** This makes a list of 20 visits to a site of 1,000 pages, where the logo was fetched again with each page. Its 40,000 rows are well under README.md's 100,000.

    import datetime as dt
    print("address,date,kind,label,visit,embeds")
    for v in range(20):
        for p in range(1000):
            t = dt.datetime(2001 + v, 1, 1) + dt.timedelta(seconds=p)
            print(f"http://a.org/p{p},{t:%Y%m%d%H%M%S},page,P{v},v{v},logo.gif")
            print(f"http://a.org/logo.gif,{t:%Y%m%d%H%M%S},image,G,v{v},")

Press `n`, Enter, `→`, `f` and Enter to fill an edition. Then press Enter and `c` to compare the logo.

- Right: the comparison opens in seconds. It's the only way to pin the logo, and opening this list and filling the edition each take about 0.1 s.
- Seen: it opened after 7 minutes 21 seconds, on four idle cores. With 10 visits it took 88 s, and with 5 it took 18 s. Until then the screen stays as it was, and neither Esc nor Ctrl-C stops it.
- Pages do it too. Take an edition of 1,000 pages that share 10 images, where one page and those images were captured daily for ten years (41,149 rows). `c` on that page took 91 s.

**2. Page Down skips pages in a lane.** This is minor. List 12 pages of one date, `http://a.org/p00` to `p11`. The first five embed nothing, and the rest embed `a b c d e f`. Press Page Down twice.

- Right: each page is shown on the way, as each entry of a sheet or a report is. A curator who pages through a lane believes that they've seen all of its marks.
- Seen: the first press ends at `/p05`, and the second at `/p08`. `/p06` is never shown, and nor are the name and mark of `/p07`. In a lane of 80 pages, with runs of short and tall cards, 28 were never named. A comparison whose rows differ in height skipped 2 of 80.

### For the owner to decide
Each of these was seen, and may be deliberate, but could hurt a curator.
- **`x` removes or replaces a curator's own copy of an export, without asking or saying so.** A copy that was kept as `export/2027-01-08.csv` was deleted, and a note that was added at the end of an export was lost. With editions.json moved away, `x` said "Exported 0 editions" and emptied the export folder. `u` brings none of them back.
- **Work that's put into an open folder is overwritten without a word.** The folder was replaced by a copy of itself while it was open, as a restore would do. A second window could then open it, and made an edition. The first window's next change erased that edition.
- **An idle pin beats a pin that's in use.** Joining an edition with no pages and one leftover pin took the other from `↔ 0s !0` to `↔ 1y !1`. The question gives the figures and says that one pin is replaced, but not which. This bears on the open question in NOTES.md.
- **Deleting an edition drops its pins,** and the question says only "Its pages go back to Unsorted."
- **Correcting a sorted page's row locks the curator out.** After a visit was renamed in the list, the program refused to start, and said that the page "isn't in the list", though its address and date still were. The only ways back in are to restore the row or to edit editions.json by hand.
- **An `export` that's a link to a folder elsewhere stops the program at the start.** The message says that access is denied, and tells the curator to edit package.stet.
- **Two rules that are already settled.** A file that's embedded as `http://münchen.de/l.gif` is a gap "outside the site" although its `xn--` form was captured, and the label `=1+1` reaches the CSV export as a formula.

## 2027-01-08, of 40a266b
A second review of the same code, which looked where the first didn't. Three more bugs were found: one of speed, one of the search, and a minor one in reading the list. No wrong mark, figure or export was found.

### What was tried
All of it was typed into the built program.
- Searches by each spelling of an address, a date and a visit.
- Starts, fills, moves and undos on lists of up to 100,000 rows, with a file that was fetched with every page, and with 2,000 editions.
- 20 random sites. Their HTML exports had the same files, marks, gaps and dead links as their CSV, and 130 rows chosen in comparisons each matched the lane. 476 spreads, around the ends of months and with offsets, matched a separate model, except that a short month's last day doesn't complete a month: January 30 to February 29 is `30d`.
- 25 random sessions, typed a key at a time and then all at once, which ended alike. Pasted text in the lanes and in a title, Ctrl and Alt with a key, and resizing down to 1 by 1 with a question or a sheet open.
- A save that fails in a move, an undo, a deletion, a join and a comparison, and then works again. An export's name that's linked to the list, to editions.json, to another export or to nothing.
- A restart after sorting each of a dozen oddly escaped addresses. Lists that are empty, in Latin-1 or UTF-16, or have bare CRs or unnamed columns.

### Bugs
**1. Every move, fill, undo and start takes up to a minute, if a file was fetched with each page.** The first review's bug 1 needed `c`, and this needs no comparison. Use its script with `range(1)` visits and `range(50000)` pages, which makes 100,000 rows. Press `n`, Enter, `→`, `f` and Enter, then `0`, and then `u`.

- Right: each takes a second or two at most. README.md says that 100,000 captures open in about 2 seconds, and warns only of comparing. With the logo listed just once, the fill takes 0.14 s and the move 0.05 s.
- Seen: the times below, so moving ten pages takes ten minutes. Ctrl-C has no effect until the work is over.

| List | Editions | A fill | Moving one page | `u` | A restart |
|-|-|-|-|-|-|
| 1 visit to 50,000 pages | 1 | 57 s | 59 s | 58 s | 59 s |
| 5 visits to 10,000 pages | 5 | 12 s | 11 s | 11 s | 64 s |
| 1 visit to 20,000 pages | 1 | 9 s | 9 s | 9 s | 9 s |

A start also took 21 s with 2,000 daily editions of 40 pages that share 10 images, though a move there took 0.3 s.

**2. `/` doesn't find a page by the address that the list gives it.** With this list, press `/`, type `http://a.org/café` or just `café`, and press Enter.

    address,date,kind,label,visit,embeds,links
    http://a.org/café,2001-01-01,page,h,v,,

- Right: the page is shown. README.md says that `/` shows the pages with some address, and NOTES.md that a character is the same as its escape.
- Seen: `0 of 1 page`, as if it had never been captured, and `f` says "There's nothing to add." `caf%C3%A9` does find it. `новости`, `a[]`, `%7Ebob` and `http://a.org:80/x` each found nothing either, although the list had just those spellings. So a site whose paths aren't in Latin letters can't be searched by any word in them.

**3. A backslash in an address's path stops the program, with the wrong reason.** This is minor. List a capture of `http://a.org/images\logo.gif`.

- Right: it loads. NOTES.md says that a character that a URL can't hold is the same as its escape, and `images%5Clogo.gif` does load. So does a backslash in a query.
- Seen: it exits with 1, and says "the address has to be whole, like http://example.org/". It is whole, so the curator isn't told what to mend.

### For the owner to decide
Each of these was seen, and may be deliberate, but could hurt a curator.
- **A search for a date finds only one of its spellings.** In example/ferry.csv, `2004-07` shows `0 of 10 pages`, although two were captured then and are written as `20040701…`. In a list with both spellings, `2001-01-01` showed 4 of that day's 6 pages, and `200101` the other 2. `f` takes only what the search shows.
- **`f` can pass over the nearest capture.** For an edition of 2001-03-02, it took a page of 00:05 on March 1, and not the one of 23:55, which was from the same visit as the edition's other page. NOTES.md gives this tie for a comparison, but not for a fill.
- **One capture counts as two if its date is spelled two ways,** as when lists from two tools are joined. Rows that differed only in `2001-03-01T10:00:00Z` and `20010301100000` were sorted into two editions.
- **A list that grows changes a finished edition without a word.** After a later crawl was added, the next `x` replaced an exported edition's image of 1999 with one of 2002. Both were marked as substitutes.
- **A visit has no limit in time.** With `weekly` as the visit of both, a page of 2001 was exported as `consistent` with an image of 2009, although a different image was captured in the page's own second. The spec allows it, but a recurring crawl's name in that column would hide substitutes.
- **One Latin-1 byte in the list is refused without its line.** The message is only "it isn't UTF-8 text", although NOTES.md says that any mistake comes with its line.
