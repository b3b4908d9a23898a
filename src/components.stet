// A known third-party component, and its verdict.
import json { Json }
import ./file_sets { FileSet, Label }
import ./fingerprints { Fingerprints, are_fingerprints_of, fingerprints_of }
import ./rulings { Ruling }

pub type Verdict = pending | approved | banned
pub Verdict is Json

// A verdict as a senior gave it.
pub data GivenVerdict { verdict: Verdict, ruling: Ruling }

// A component with its current verdict, which has no ruling until a senior gives one. The paths are
// relative to the component's own folder, whatever an app calls that.
pub type Component {
  pub readonly name: Label,
  pub readonly version: Label,
  pub readonly files: Frozen<FileSet>,
  pub readonly fingerprints: Frozen<Fingerprints>,
  pub readonly verdict: Verdict,
  pub readonly ruling: Ruling?,
}
  claim are_fingerprints_of(@fingerprints, @files)

// Components by id, with the oldest first.
pub type Catalog = Map<Text, Component>

// A component's row in the store.
pub type StoredComponent {
  pub name: Label,
  pub version: Label,
  pub readonly files: Frozen<FileSet>,
  pub readonly fingerprints: Frozen<Fingerprints>,

  // These two may be out of date, so leave them to `current`. Earlier releases saved each verdict
  // here, and it stands until there's one in `State.verdicts`. Renaming or hiding them would count
  // as converting the data, after which no earlier release could open it.
  pub verdict: Verdict = :pending,
  pub ruling: Ruling? = none,
}
  claim are_fingerprints_of(@fingerprints, @files)

pub fn StoredComponent.new(name: Label, version: Label, files: Frozen<FileSet>) -> StoredComponent {
  claim identical(result.files, files)

  StoredComponent { name, version, files, fingerprints: Frozen.of(fingerprints_of(files)) }
}

// `latest` is the component's row in `State.verdicts`.
pub fn StoredComponent.current(self, latest: GivenVerdict?) -> Component {
  StoredComponent { name, version, files, fingerprints, verdict, ruling } = self
  component = Component { name, version, files, fingerprints, verdict, ruling }
  given = latest else return component
  Component { ..component, verdict: given.verdict, ruling: given.ruling }
}

// `state.SavedSubmission` says why there's a stand-in. It also leaves out the fingerprints.
pub data SavedComponent {
  name: Label,
  version: Label,
  files: FileSet,
  verdict: Verdict = :pending,
  ruling: Ruling? = none,
}

pub StoredComponent is StandIn {
  fn stand_in(self) -> SavedComponent {
    StoredComponent { name, version, files, verdict, ruling, .. } = self
    SavedComponent { name, version, files: files.value, verdict, ruling }
  }

  fn from_stand_in(take saved: SavedComponent) -> StoredComponent? {
    saved.files.shrink_to_fit()
    SavedComponent { name, version, files, verdict, ruling } = take saved
    StoredComponent { ..StoredComponent(name, version, Frozen.of(files)), verdict, ruling }
  }
}
