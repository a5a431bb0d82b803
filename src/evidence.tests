import ./samples { Drawn, site }

test "the capture that a substitute's reason names is the page's own best, if that's consistent" (
  files: List<Drawn>,
  drawn: Drawn,
) {
  page = drawn.to_capture(:page, "", embeds: "logo.gif")
  archive = Archive.new(files.map(file => file.to_capture(:image, "logo.gif")))
  history = archive.history(site + "logo.gif")
  suited = history.filter(file => consistency.fit(history, page, file) is not :substitute)
  expect consistent_capture(history, page)
    == suited.min_by(file => (file.date.earliest - page.date.earliest).ms().abs())
}
