// Decides when to save, and remembers whether that worked.
import ./journey { Journey }

pub type Autosave {
  last_tried: Journey?,  // the journey at the latest save, whether or not that worked
  pub readonly is_saved: Bool = true,
}

// `saved` is the journey that's already in the file.
pub fn Autosave.new(take saved: Journey? = none) -> Autosave { Autosave { last_tried: saved } }

// Saves the journey if it has changed. `save` returns false if it failed, and then isn't tried
// again until the next change.
pub fn Autosave.save_if_changed(edit self, take latest: Journey, save: fn(Journey) -> Bool) {
  if @last_tried != latest { (@is_saved, @last_tried) = (save(latest), latest) }
}

// Practice isn't saved, and so has no save that could fail.
pub fn skip_saving(_journey: Journey) -> Bool { true }
