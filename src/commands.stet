// The requests that change the rota. Each edits a draft, which is discarded if it's refused.
import ./protocol { Plan }
import ./rota { Rota }

pub fn plan(edit rota: Rota, change: Plan) {
  match change {
    :set_role(role, backup) => rota.schedule.set_role(role, backup)
  }
}
