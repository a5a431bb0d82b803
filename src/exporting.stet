// Exporting every edition, and telling the curator how that went.
import io
import ./app { App }
import ./export
import ./workspace { Workspace }

pub fn export_all(edit app: App) {
  claim before export.write_all(_, _, _) { Workspace.check_unchanged returned _ }

  _ = app.unless_changed_elsewhere((edit inner) => {
    _ = inner.workspace.check_unchanged()
    folder = inner.workspace.folder
    export.write_all(folder, inner.archive.value, inner.lanes)
    count = (inner.lanes.size - 1).with_noun("edition", "editions")
    inner.inform("Exported {count} to {export.folder_in(folder).display()}.")
  }) catch e {
    app.warn(match e {
      export.InTheWay(file) =>
        "Not exported: export/{file.name} isn't from an export. Move it away."
      io.Error(problem) => "The export didn't finish: {problem}"
    })
  }
}
