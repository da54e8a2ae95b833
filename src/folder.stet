// Reads the exporter's folder.
import io
import ./records { Files }
import ./sheet { Problem, Sheet }

fn unreadable(sheet: Sheet, error: io.Error) -> Problem {
  Problem { sheet, message: "{error.reason}" }
}

pub fn read_files(folder: Path) -> Files {
  var files: Files = Map()
  for sheet in Sheet.all {
    files[sheet] = io.read("{folder}/{sheet.file_name()}") catch e {
      if sheet is :routes and e.reason is :missing { continue }
      fail unreadable(sheet, e)
    }
  }

  files
}

// These differ once a file has changed.
pub fn stat_files(folder: Path) -> List<io.Stat?> {
  var stats = List<io.Stat?>()
  for sheet in Sheet.all {
    stats.push(io.stat("{folder}/{sheet.file_name()}") catch e { fail unreadable(sheet, e) })
  }

  stats
}
