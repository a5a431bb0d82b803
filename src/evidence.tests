import system { FakeDisk }
import ./desk { Desk }
import ./samples { Drawn, site }

with Fs, Disk, FileInfo, FileControl = FakeDisk.new()

test "the capture that a substitute's reason names is the page's own best, if that's consistent" (
  files: List<Drawn>,
  drawn: Drawn,
) {
  page = drawn.to_capture(:page, "", embeds: "logo.gif")
  archive = Archive.new(files.map(file => file.to_capture(:image, "logo.gif")))
  timeline = archive.timeline(site + "logo.gif")
  suited =
    timeline.captures.filter(file => consistency.fit(timeline, page, file) is not :substitute)
  expect consistent_capture(timeline, page)
    == suited.min_by(file => (file.date.earliest - page.date.earliest).ms().abs())
}

test "of two consistent captures that are equally near a page, the export names the older" {
  var desk = Desk.new(
    """
      address,date,kind,label,visit,embeds
      http://a.org/a,2001-01-05,page,A,v1,l.gif
      http://a.org/b,2002-01-01,page,B,v2,l.gif
      http://a.org/c,2002-01-01,page,C,v2,l.gif
      http://a.org/l.gif,2001-01-04,image,G,v1,
      http://a.org/l.gif,2001-01-06,image,G,v1,
      http://a.org/l.gif,2002-01-01,image,H,v2,
      """,
    (80, 24),
  )
  _ = desk.press("n\r111")
  expect desk.export("html", "2001-01-05").contains(
    "+11mo from the page; the capture of 2001-01-04 is consistent with it, "
      + "but an edition holds only one"
  )
}
