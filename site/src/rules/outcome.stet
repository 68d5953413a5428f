import ./sketch { Sketch }

// What comes of a gesture or of Mirror: the floor as it's to be, or the reason to tell the person.
pub type Outcome = changed(Sketch) | refused(Text)
