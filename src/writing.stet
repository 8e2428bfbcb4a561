// Writes a batch of new files.
import ./history { Recorder }
import ./volume { FileId }

// Creates a file of each size, and returns their numbers. There has to be room for them all.
pub fn write_files(edit recorder: Recorder, sizes: [Size]) -> List<FileId> {
  var files = List<FileId>()
  for bytes in sizes {
    file = recorder.create()
    recorder.append(file, bytes)
    files.push(file)
  }

  files
}
