// A known third-party component, and its verdict.
import json { Json }
import ./file_sets { FileSet, Fingerprints, Label, are_fingerprints_of, fingerprints_of }
import ./rulings { Ruling }

pub type Verdict = pending | approved | banned
pub Verdict is Json

// A verdict as a senior gave it.
pub data GivenVerdict { verdict: Verdict, ruling: Ruling }

// The paths are relative to the component's own folder, whatever an app calls that.
pub type Component {
  pub name: Label,
  pub version: Label,
  pub readonly files: Frozen<FileSet>,
  pub readonly fingerprints: Frozen<Fingerprints>,
  pub verdict: Verdict = :pending,
  pub ruling: Ruling? = none,
}
  claim are_fingerprints_of(@fingerprints, @files)

pub fn Component.new(name: Label, version: Label, files: Frozen<FileSet>) -> Component {
  claim identical(result.files, files)

  Component { name, version, files, fingerprints: Frozen.of(fingerprints_of(files)) }
}

// `state.SavedSubmission` says why there's a stand-in. It also leaves out the fingerprints.
pub data SavedComponent {
  name: Label,
  version: Label,
  files: FileSet,
  verdict: Verdict = :pending,
  ruling: Ruling? = none,
}

pub Component is StandIn {
  fn stand_in(self) -> SavedComponent {
    Component { name, version, files, verdict, ruling, .. } = self
    SavedComponent { name, version, files: files.value, verdict, ruling }
  }

  fn from_stand_in(take saved: SavedComponent) -> Component? {
    saved.files.shrink_to_fit()
    SavedComponent { name, version, files, verdict, ruling } = take saved
    Component { ..Component(name, version, Frozen.of(files)), verdict, ruling }
  }
}

// With no later verdict, a component keeps its own, which is where earlier releases saved it.
pub fn Component.after(self, latest: GivenVerdict?) -> Component {
  GivenVerdict { verdict, ruling } = latest else return self
  Component { ..self, verdict, ruling }
}

// Components by id, with the oldest first.
pub type Catalog = Map<Text, Component>
