// The token that each open connection dialed in with, so that a reload can drop at once every
// phone whose token it withdraws, even if that connection is stuck.
import net
import shared_state
import ./exchange { Live, Present }
import ./names { Person }
import ./phones { Session }
import ./staff

pub shared port SignIns = Register { add, remove, all }

pub data SignIn { socket: net.ConnId, token: Text }

pub type Register { open: Map<Session, SignIn> = Map() }

pub fn Register.new() -> Register { Register {} }

fn Register.add(edit self, session: Session, take sign_in: SignIn) { @open[session] = sign_in }

fn Register.remove(edit self, session: Session) { @open.swap_remove(session) }

fn Register.all(self) -> Map<Session, SignIn> { @open }

pub fn sign_out(session: Session) {
  SignIns.remove(session)
  present = Present.current()
  shared_state.change(Live, (live, tx) => live.leave(edit tx, session, present))
  exchange.move_line()
}

pub fn drop_revoked() {
  var revoked = Set<Person>()
  for session, sign_in in SignIns.all() {
    if not staff.is_token_of(session.person, sign_in.socket, sign_in.token)
        and shared_state.read(Live, live => live.phones.is_current(session)) {
      revoked.add(session.person)
    }
  }

  present = Present.current()
  shared_state.change(Live, (live, tx) => live.cut_off(edit tx, revoked, present))
  exchange.move_line()
}
