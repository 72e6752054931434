// The browser keeps one design. Others are kept as files.
import browser
import json
import widgets/toasts
import ./rules/design { Design }
import ./studio
import ./wording

// The largest design is about 40 KB.
const max_file_size = 1_000_000

// The layout goes with it, so that the file opens with the cuts that were printed.
pub fn download() {
  design = Design { ..studio.design, layout: studio.outcome.plan()?.layout }
  Files.download(File([json.encode(design)], "{wording.title(design)}.cake.json"))
}

pub action open(file: File) {
  restart if running

  text = if Files.size(file) <= max_file_size { await Files.read_text(file) } else { none }
  if text is some(contents) and json.try_decode<Design>(contents) is some(design) {
    start_from(design)
  } else {
    toasts.show("That file isn’t a cake design.", kind: :error)
  }
}

pub fn start_from(design: Design) {
  if design == studio.design { return }
  studio.replace(design)
  toasts.show("Undo brings back the cake that you had.")
}
