// What a component's verdict and an app's decision have in common.
import json { Json }

pub type Reason = Text where it.char_count() <= 2_000

// Who gave a verdict or made a decision, when and why.
pub data Ruling { by: Text, at: Moment, reason: Reason }
pub Ruling is Json
