// Writes every edition into the workspace's export folder.
import io
import time { Date }
import ./archive { Archive }
import ./catalog
import ./lanes { Lane }
import ./manifest

pub fn folder_in(workspace: Path) -> Path { "{workspace}/export" }

pub fn write_all(workspace: Path, archive: Archive, all: [Lane]) {
  folder = folder_in(workspace)
  io.make_folders(folder)
  for lane in all {
    surveyed = lane.surveyed else continue
    report = surveyed.survey.value
    io.save("{folder}/{surveyed.date}.csv", manifest.of(archive, report))
    io.save("{folder}/{surveyed.date}.html", catalog.of(archive, lane.name(), report).text())
  }

  // An edition that has been deleted or redated mustn't be published under its old date.
  for name in io.list_names(folder) {
    date = exported_date(name) else continue
    if not all.any(lane => lane.date() == date) { io.remove("{folder}/{name}") }
  }
}

// Returns none for a file that an export wouldn't have written.
fn exported_date(name: Str) -> Date? {
  (stem, some("csv" | "html")) = name.cut('.') else return none
  Date.parse(stem)
}
