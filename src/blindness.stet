// Proves that the coding routes tell nobody anything about another's draft, and tell an observer
// nothing about the codings of a trial that they haven't finished. Each function makes one request
// in two states that differ in just those things, and compares the replies or the refusals. Nothing
// calls them.
import error
import server/http { SignedIn }
import server/saved_state { Tx }
import ./codings { OwnCodingReply }
import ./looks { Event }
import ./state { State }

type Answer<T> = replied(T) | refused(error.Error)

fn answer_of<T>(reply: fn() -> T fails error.Error) -> Answer<T> {
  :replied(reply() catch refusal { return :refused(refusal) })
}

spec fn look_alike(one: State, other: State, member_id: Text) -> Bool {
  one.has_true_panels()
    and other.has_true_panels()
    and one.differs_only_in_secrets(other, member_id)
}

pub data Path { study: Text, infant: Text, trial: Int }

// GET TRIAL/coding
pub fn own_coding_is_blind(
  one: State,
  other: State,
  caller: SignedIn<Text>,
  path: Path,
) -> ProofOnly<Bool> fails nothing {
  claim if look_alike(one, other, caller.id) { result }

  Path { study, infant, trial } = path
  first = answer_of(() => codings.look_up_own_coding(one, caller, study, infant, trial))
  second = answer_of(() => codings.look_up_own_coding(other, caller, study, infant, trial))
  proof_only(identical(first, second))
}

// GET TRIAL/codings
pub fn codings_are_blind(
  one: State,
  other: State,
  caller: SignedIn<Text>,
  path: Path,
) -> ProofOnly<Bool> fails nothing {
  claim if look_alike(one, other, caller.id) { result }

  Path { study, infant, trial } = path
  first = answer_of(() => codings.look_up_codings(one, caller, study, infant, trial))
  second = answer_of(() => codings.look_up_codings(other, caller, study, infant, trial))
  proof_only(identical(first, second))
}

// Every change that an observer can make to a study. Add a case for each new one.
pub type Write = add_events(List<Event>) | discard | finish

// These are the calls that the handlers in codings.stet make.
fn reply_to(original: State, tx: Tx, path: Path, write: Write) -> OwnCodingReply? {
  var state = copy original
  coder = state.coder(state.writer_for(tx, path.study), path.infant, path.trial)
  match write {
    // allow(lost-edit): only the reply is compared.
    :add_events(events) => state.add_events(coder, events)
    :discard => state.discard_draft(coder)
    :finish => {
      state.finish_coding(coder)
      return codings.own_coding_reply(state, coder)
    }
  }

  none
}

pub fn writes_are_blind(
  one: State,
  other: State,
  tx: Tx,
  path: Path,
  write: Write,
) -> ProofOnly<Bool> fails nothing {
  claim if look_alike(one, other, tx.user_id) { result }

  first = answer_of(() => reply_to(one, tx, path, write))
  second = answer_of(() => reply_to(other, tx, path, write))
  proof_only(identical(first, second))
}
