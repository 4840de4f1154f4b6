// A temporary hose to one building from another main, its feed.
import json { Json }

pub type Stage = ordered | connected | released | failed
pub Stage is Json

pub fn Stage.awaits_connection(self) -> Bool { self is :ordered | :failed }

// It goes by names, since a new network may number the same building and pipe differently.
pub data Bypass { building: Text, feed: Text, stage: Stage = :ordered }

pub type Bypasses = Map<Text, Bypass>  // By their ids.

// Every bypass that's connected in the first is in the second too.
pub spec fn connects_no_more(fewer: Bypasses, more: Bypasses) -> Bool {
  every id, bypass in fewer {
    if bypass.stage is :connected { more.get(id) == bypass }
  }
}
