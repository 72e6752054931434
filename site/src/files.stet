// Going from one design to another, by way of a file or the shelf of earlier cakes.
import browser
import json
import storage
import widgets/toasts
import ./examples { Example }
import ./rules/design { Design }
import ./rules/shelf { Shelf }
import ./studio
import ./wording

// The largest design is about 40 KB.
const max_file_size = 1_000_000

live shelf = storage.slot("shelf", Shelf {}, area: :unsent)
pub live earlier = @shelf.value.designs

// The layout goes with it, so that the file opens with the cuts that were printed.
pub fn download() {
  design = Design { ..studio.design, layout: studio.outcome.plan()?.layout }
  Files.download(File([json.encode(design)], "{wording.title(design)}.cake.json"))
}

pub action open(file: File) {
  restart if running

  text = if Files.size(file) <= max_file_size { await Files.read_text(file) } else { none }
  if text is some(contents) and json.try_decode<Design>(contents) is some(design) {
    start_from(design)
  } else {
    toasts.show("That file isn’t a cake design.", kind: :error)
  }
}

// It stays on the shelf, at the front, so that older cakes fall off before it.
pub fn reopen(design: Design) {
  @shelf.change(it => it.put(design))
  start_from(design)
}

// Undo doesn't outlast the tab, so a cake that has been worked on goes on the shelf too.
pub fn start_from(design: Design) {
  left = copy studio.design
  if design == left { return }
  is_own = not Example.all.any(example => example.design() == left)
  if is_own { @shelf.change(it => it.put(left)) }
  studio.replace(design)
  if is_own and not @shelf.has_failed {
    toasts.show("The cake that you had is kept under New.")
  } else {
    toasts.show("Undo brings back the cake that you had.")
  }
}
