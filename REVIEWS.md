# Reviews

## 2027-01-08, of a19b925
Two bugs were found, one of speed and one of scrolling. No wrong mark, figure or export was found.

### What was tried
All of it was typed into the built program, on a terminal of 80 by 24 unless said otherwise.
- 60 random sessions of moves, fills, pins, joins, deletions and undos, each ending in a restart. Their lists had frames, nested style sheets, ties, and dates with and without times. The CSV exports matched a separate model of the rules, each join's question matched its lane, and each undo restored the saved work.
- About 60 odd spellings of addresses and references, the years 0 and 9999, a leap second, control characters and HTML in cells, and a pin in a ring.
- Lists with a BOM, CRLF, blank lines, a second header, a row cut short or an open quote.
- A second copy through a link, a folder removed or replaced while open, and editions.json cut short, missing or linked.
- Stray keys at the join's question, paging in every long view, terminals down to 20 by 5, and addresses with up to 20,000 captures.

### Bugs
**1. `c` freezes the program for minutes on an address that was captured thousands of times.** This makes a list of 20 visits to a site of 1,000 pages, where the logo was fetched again with each page. Its 40,000 rows are well under README.md's 100,000.

    import datetime as dt
    print("address,date,kind,label,visit,embeds")
    for v in range(20):
        for p in range(1000):
            t = dt.datetime(2001 + v, 1, 1) + dt.timedelta(seconds=p)
            print(f"http://a.org/p{p},{t:%Y%m%d%H%M%S},page,P{v},v{v},logo.gif")
            print(f"http://a.org/logo.gif,{t:%Y%m%d%H%M%S},image,G,v{v},")

Press `n`, Enter, `→`, `f` and Enter to fill an edition. Then press Enter and `c` to compare the logo.

- Right: the comparison opens in seconds. It's the only way to pin the logo, and opening this list and filling the edition each take about 0.1 s.
- Seen: it opened after 7 minutes 21 seconds, on four idle cores. With 10 visits it took 88 s, and with 5 it took 18 s. Until then the screen stays as it was, and neither Esc nor Ctrl-C stops it.
- Pages do it too. Take an edition of 1,000 pages that share 10 images, where one page and those images were captured daily for ten years (41,149 rows). `c` on that page took 91 s.

**2. Page Down skips pages in a lane.** This is minor. List 12 pages of one date, `http://a.org/p00` to `p11`. The first five embed nothing, and the rest embed `a b c d e f`. Press Page Down twice.

- Right: each page is shown on the way, as each entry of a sheet or a report is. A curator who pages through a lane believes that they've seen all of its marks.
- Seen: the first press ends at `/p05`, and the second at `/p08`. `/p06` is never shown, and nor are the name and mark of `/p07`. In a lane of 80 pages, with runs of short and tall cards, 28 were never named. A comparison whose rows differ in height skipped 2 of 80.

### For the owner to decide
Each of these was seen, and may be deliberate, but could hurt a curator.
- **`x` removes or replaces a curator's own copy of an export, without asking or saying so.** A copy that was kept as `export/2027-01-08.csv` was deleted, and a note that was added at the end of an export was lost. With editions.json moved away, `x` said "Exported 0 editions" and emptied the export folder. `u` brings none of them back.
- **Work that's put into an open folder is overwritten without a word.** The folder was replaced by a copy of itself while it was open, as a restore would do. A second window could then open it, and made an edition. The first window's next change erased that edition.
- **An idle pin beats a pin that's in use.** Joining an edition with no pages and one leftover pin took the other from `↔ 0s !0` to `↔ 1y !1`. The question gives the figures and says that one pin is replaced, but not which. This bears on the open question in NOTES.md.
- **Deleting an edition drops its pins,** and the question says only "Its pages go back to Unsorted."
- **Correcting a sorted page's row locks the curator out.** After a visit was renamed in the list, the program refused to start, and said that the page "isn't in the list", though its address and date still were. The only ways back in are to restore the row or to edit editions.json by hand.
- **An `export` that's a link to a folder elsewhere stops the program at the start.** The message says that access is denied, and tells the curator to edit package.stet.
- **Two rules that are already settled.** A file that's embedded as `http://münchen.de/l.gif` is a gap "outside the site" although its `xn--` form was captured, and the label `=1+1` reaches the CSV export as a formula.
