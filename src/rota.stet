// Everything that's saved.
import server/saved_state
import server/store
import ./schedule { Schedule }

pub type Rota { pub schedule: Schedule = Schedule.new() }

pub Rota is store.Tables

pub const database = saved_state.Database<Rota>.new()

pub fn Rota.new() -> Rota { Rota {} }

pub Rota is saved_state.Stored {
  fn rules(_before: Rota, _after: Rota, edit _tx: saved_state.Tx) {}
}
