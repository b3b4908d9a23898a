// A known third-party component, and what was decided about it.
import json { Json }
import ./file_sets { FileSet, Label }

pub type Verdict = pending | approved | banned
pub Verdict is Json

pub type Reason = Text where it.char_count() <= 2_000

// Who gave the current verdict, when and why.
pub data Ruling { by: Text, at: Moment, reason: Reason }
pub Ruling is Json

pub data Decision { verdict: Verdict, ruling: Ruling }

// The paths are relative to the component's own folder, whatever an app calls that.
pub data Component {
  name: Label,
  version: Label,
  files: Frozen<FileSet>,
  verdict: Verdict = :pending,
  ruling: Ruling? = none,
}

// With no decision, a component keeps its own verdict, which is where earlier releases saved it.
pub fn Component.after(self, decision: Decision?) -> Component {
  Decision { verdict, ruling } = decision else return self
  Component { ..self, verdict, ruling }
}

// Components by id, with the oldest first.
pub type Catalog = Map<Text, Component>
