// A temporary hose to one building from another main, its feed.
import json { Json }

pub type Stage = ordered | connected | released
pub Stage is Json

// It goes by names, since a new network may number the same building and pipe differently.
pub data Bypass { building: Text, feed: Text, stage: Stage = :ordered }

pub type Bypasses = Map<Text, Bypass>  // By their ids.
