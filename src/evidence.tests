import ./samples { Drawn, site }

test "the capture that a substitute's reason names is the page's own best, if that's consistent" (
  files: List<Drawn>,
  drawn: Drawn,
) {
  page = drawn.to_capture(:page, "", embeds: "logo.gif")
  archive = Archive.new(files.map(file => file.to_capture(:image, "logo.gif")))
  timeline = archive.timeline(site + "logo.gif")
  suited =
    timeline.captures.filter(file => consistency.fit(timeline, page, file) is not :substitute)
  expect consistent_capture(timeline, page)
    == suited.min_by(file => (file.date.earliest - page.date.earliest).ms().abs())
}
