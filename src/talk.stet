// Handles one connection. A change to the rota gets its reply only once it's safely on disk.
import cores
import error
import net
import shared_state
import server/listener
import server/rules
import server/saved_state
import ./commands { Context, Outcome }
import ./exchange { Action, Live, Present }
import ./gaps
import ./lost_cover
import ./notices { Farewell, Notice }
import ./phones { Session }
import ./protocol { Change }
import ./queries
import ./refusal { Refusal }
import ./rota { database }
import ./sign_ins { SignIn, SignIns }
import ./staff
import ./window { Window }

const max_line_size = 2_048

pub const options: listener.Options = listener.Options {
  idle_timeout: 30s,  // until the client has signed in
  request_read_timeout: 60s,
  shutdown_timeout: 4s,
}

pub fn handle_connection(edit connection: listener.Connection) {
  connection.mark_idle()  // A shutdown doesn't wait for a connection that is between requests.
  hello = connection.read_line(max_line_size)
  token = protocol.parse_hello(hello) else return turn_away(edit connection)
  me = staff.identify(connection.socket, token) else return turn_away(edit connection)
  signed_in = SignedIn { session: shared_state.change(Live, (live, tx) => live.join(edit tx, me)) }
  SignIns.add(signed_in.session, SignIn { socket: connection.socket, token })
  exchange.review_waiting_calls()
  lost_cover.remind(me)
  connection.send("OK {me}\n")

  // Someone on call may be silent all night. A connection that has died is dropped by `reach` if
  // it's sent anything, and otherwise by TCP keepalive.
  connection.idle_timeout = forever
  serve(edit connection, signed_in.session, token)

  has_token = staff.is_token_of(me, connection.socket, token)
  connection.send(Notice.bye(if has_token { :replaced } else { :revoked }).line())
}

// However the connection ends, even in a panic, this is dropped, and that runs the cleanup.
unique type SignedIn { session: Session } cleanup sign_ins.sign_out(session)

// Sends notices and answers requests until the session is no longer valid.
fn serve(edit connection: listener.Connection, session: Session, token: Str) {
  var is_too_long = false  // whether the start of the line that's arriving has been dropped
  loop {
    connection.mark_idle()
    line = connection.read_line_or(
      max_line_size,
      phones.wake_key(session.person),
      () => shared_state.read(Live, live => live.phones.has_news(session)),
    ) catch :too_long {
      // Pasting too much shouldn't cut off a conversation. It's dropped a piece at a time, so that
      // a ring needn't wait for the end of it.
      connection.skip(max_line_size)
      is_too_long = true
      none
    }

    if not staff.is_token_of(session.person, connection.socket, token) { return }
    notices = take_notices(session) else return
    if notices != "" {
      connection.send(notices)
      connection.flush()  // A ring mustn't wait for a request that's slow to answer.
    }

    request = line else continue

    // Sending the notices may have taken a long time.
    if not staff.is_token_of(session.person, connection.socket, token) { return }
    reply = if is_too_long { Refusal.long_line.reply() } else { reply_to(session, request) }
    is_too_long = false
    connection.send("{reply}\n")
  }
}

// Returns none if the session no longer has the phone.
fn take_notices(session: Session) -> Text? {
  was_behind = shared_state.read(Live, live => live.phones.is_backed_up(session.person))
  notices = shared_state.change(Live, (live, _) => live.take_outbox(session))
  if was_behind { exchange.review_waiting_calls() }  // They counted as busy until now.
  notices
}

fn reply_to(session: Session, line: [u8]) -> Text {
  respond(session, line) catch e {
    match e {
      Refusal(reason) => reason.reply()
      error.Error(failure) => report_unsaved(failure)
    }
  }
}

fn turn_away(edit connection: listener.Connection) {
  connection.send("{Refusal.not_signed_in.reply()}\n")
}

fn respond(session: Session, line: [u8]) -> Text {
  me = session.person
  context = Context { me, staff: staff.current(), now: window.current_time() }
  match protocol.parse(line, context.now) {
    :phone(action) => act(session, action)
    :queue(role) => {
      database.state().schedule.check_role(role)
      queries.listing(shared_state.read(Live, live => live.line.describe(role)))
    }
    :gaps(asked) => report_gaps(asked, context)
    :query(query) => queries.answer(database.state(), query, context)
    :change(change) => {
      outcome = save(change, context)
      shared_state.change(Live, (live, tx) => {
        news = outcome.news else return
        for person in outcome.affected {
          if person != me { live.tell_unless_behind(edit tx, person, news) }
        }
      })

      // A stand-in may have left the staff while their acceptance was being saved.
      for person in outcome.affected { lost_cover.check(person) }
      exchange.review_waiting_calls()
      outcome.reply
    }
  }
}

fn act(session: Session, action: Action) -> Text {
  present = Present.current()
  reply = shared_state.change(Live, (live, tx) => {
    // A shift may have changed since the line last moved, and its calls come before a new one.
    if action is :wait(_) { live.move_line(edit tx, present) }
    live.act(edit tx, session, action, present)
  })

  if action.may_free_someone() { exchange.review_waiting_calls() }
  reply
}

// This is the only way to change the rota, so the claims on `commands.apply` cover every change.
pub fn save(change: Change, context: Context) -> Outcome {
  claim if succeeds { saved_state.Database.change returned _ }

  database.change(rules.no_caller(), (rota, _) => commands.apply(edit rota, change, context))
}

fn report_gaps(asked: Window, context: Context) -> Text {
  context.check_coordinator()
  during = asked.rest(context.now) else fail Refusal.past
  rota = database.state()
  dialed_in = shared_state.read(Live, live => live.phones.everyone())

  // A report on a whole year takes a while, and calls mustn't wait for it.
  cores.compute(() => {
    found = gaps.find(rota, during, person => {
      if not context.staff.has(person) {
        :not_on_staff
      } else if dialed_in.has(person) {
        :dialed_in
      } else {
        :offline
      }
    })

    queries.listing(found.map(gap => gap.describe()))
  }) else fail Refusal.try_later
}

fn report_unsaved(failure: error.Error) -> Text {
  Log.line("can't save a change: {failure}")
  if failure.had_no_effect() {
    return "ERR not-saved nothing has changed, so try again later"
  }

  "ERR maybe-saved check whether it took effect before you try again"
}

pub fn send_goodbye(socket: net.Conn, reason: listener.EndReason) {
  farewell: Farewell = match reason {
    :full => :full
    :draining => :shutdown
    :idle => :idle
    :too_long => :too_long
    :stopped(_) | :closed | :aborted => return
  }

  _ = Net.write(socket, Notice.bye(farewell).line())
}
