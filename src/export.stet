// Writes every edition into the workspace's export folder.
import io
import time { Date }
import ./archive { Archive }
import ./catalog
import ./lanes { Lane }
import ./manifest

pub fn folder_in(workspace: Path) -> Path { "{workspace}/export" }

// A file that an export would replace, but that no export wrote.
pub data InTheWay { name: Text }

pub fn write_all(workspace: Path, archive: Archive, all: [Lane]) {
  folder = folder_in(workspace)
  io.make_folders(folder)
  var outdated = List<Text>()
  for name in io.list_names(folder) {
    date = exported_date(name) else continue
    is_wanted = all.any(lane => lane.date() == date)
    if not is_export("{folder}/{name}", date) {
      if is_wanted { fail InTheWay { name } }
    } else if not is_wanted {
      outdated.push(name)
    }
  }

  for lane in all {
    surveyed = lane.surveyed else continue
    survey = surveyed.survey.value
    io.save("{folder}/{surveyed.date}.csv", manifest.of(archive, survey))
    io.save("{folder}/{surveyed.date}.html", catalog.of(archive, lane.name(), survey).text())
  }

  // An edition that has been deleted or redated mustn't be published under its old date.
  for name in outdated { io.remove("{folder}/{name}") }
}

// Whether the file begins as an export does. The curator may keep others in the same folder.
fn is_export(path: Path, date: Date) -> Bool {
  if io.stat(path)?.kind is not some(:file) { return false }
  var start = List<u8>.filled(256, 0)
  _ = io.open(path).read_at(0, edit start)
  manifest.is_start(start) or catalog.is_start(start, date)
}

// Returns none for a name that an export wouldn't have used.
fn exported_date(name: Str) -> Date? {
  (stem, some("csv" | "html")) = name.cut('.') else return none
  Date.parse(stem)
}
