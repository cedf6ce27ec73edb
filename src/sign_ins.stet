// The socket and token of each connection that has dialed in, and the ways to take its phone away.
// Every connection ends through `sign_out`. The register lets other tasks drop a phone while its
// own task is stuck: a reload checks each token, and reach.stet watches each socket.
import net
import shared_state
import ./exchange { Live, Present }
import ./names { Person }
import ./phones { Session }
import ./staff

pub shared port SignIns = Register { add, remove, all }

pub data SignIn { socket: net.ConnId, token: Text }

pub type Register { open: Map<Session, SignIn> = Map() }

pub fn Register.new() -> Register { Register {} }

fn Register.add(edit self, session: Session, take sign_in: SignIn) { @open[session] = sign_in }

fn Register.remove(edit self, session: Session) { @open.swap_remove(session) }

fn Register.all(self) -> Map<Session, SignIn> { @open }

// It's harmless to do this twice, or for a connection that has been replaced or cut off.
pub fn sign_out(session: Session) {
  SignIns.remove(session)
  present = Present.current()
  shared_state.change(Live, (live, tx) => live.leave(edit tx, session, present))
  exchange.review_waiting_calls()
}

pub fn drop_revoked() {
  var revoked = Set<Person>()
  for session, sign_in in SignIns.all() {
    if not staff.is_token_of(session.person, sign_in.socket, sign_in.token)
        and shared_state.read(Live, live => live.phones.is_current(session)) {
      revoked.add(session.person)
    }
  }

  present = Present.current()
  shared_state.change(Live, (live, tx) => live.cut_off(edit tx, revoked, present))
  exchange.review_waiting_calls()
}
