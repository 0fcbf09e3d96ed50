// The changes that people have made to the designs. Each step is in one tube, and taking it back
// leaves the others as they are, since the demo may have changed those meanwhile.
import extra/undo
import ./bed { Design }
import ./lab { Stand }

const most_steps = 100

// Every tube's design, and the tube that the step before this version changed.
data Version { designs: List<Design>, changed: Stand }

pub type History { versions: undo.History<Version>, last_changed: Stand = :a }

pub fn History.new() -> History { History { versions: undo.History<Version>.new(most_steps) } }

pub fn History.can_undo(self) -> Bool { @versions.can_undo() }
pub fn History.can_redo(self) -> Bool { @versions.can_redo() }

pub fn History.record(edit self, changed: Stand, take before: List<Design>) {
  @versions.record(Version { designs: before, changed: @last_changed })
  @last_changed = changed
}

// These two return the tube to change, and the design that it gets back.
pub fn History.undo(edit self, take designs: List<Design>) -> (Stand, Design)? {
  var version = Version { designs, changed: @last_changed }
  if not @versions.undo(edit version) { return none }
  stand = replace(edit @last_changed, version.changed)
  (stand, version.designs[Int(stand)])
}

pub fn History.redo(edit self, take designs: List<Design>) -> (Stand, Design)? {
  var version = Version { designs, changed: @last_changed }
  if not @versions.redo(edit version) { return none }
  @last_changed = version.changed
  (version.changed, version.designs[Int(version.changed)])
}
