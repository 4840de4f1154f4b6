// The stored data, and the rules that it follows. Each change is synced to a log on disk before its
// response is sent.
import server/saved_state { Tx }
import server/store
import ./drawing { Drawing }
import ./network { Network }

pub type State {
  pub drawing: Frozen<Drawing> = Frozen.of(Drawing.blank()),
  pub network: Frozen<Network> = Frozen.of(Network {}),  // Made from the drawing.
}

pub State is store.Tables

pub const database = saved_state.Database<State>.new()

pub State is saved_state.Stored {
  keeps_members = true

  fn rules(_before: State, _after: State, edit _tx: Tx) {}
}
