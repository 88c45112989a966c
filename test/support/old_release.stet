// The built server on files that an earlier release wrote, which are in the folders beside this.
import io
import ./service { Service, check }

// Unpacks the embedded `files` into a new folder, and starts the server on it.
pub fn open(files: [(Str, [u8])], folder: Path = "data") -> Service {
  io.make_folders(folder)
  for (name, contents) in files { io.save("{folder}/{name}", contents) }
  Service.open(folder.display())
}

// Checks that a bill still reads just as that release gave it.
pub fn check_bill(society: Service, id: Str, month: Str, json: Str, text: Str) {
  check(society.bill_json(id, month) == json, "an old bill's JSON is as it was")
  shown = society.treasurer.get("/apartments/{id}/bills/{month}/text").text()
  check(shown == text, "an old bill's text is as it was")
}
