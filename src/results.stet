// The routes by which the lead sees what became of each trial and each infant.
import json { Json }
import server/http { Request, Response, SignedIn }
import server/store
import server/verbs { Verbs }
import ./agreement { Score }
import ./habituation { Habituation }
import ./looks { Times }
import ./outcomes
import ./paging { PageSize }
import ./protocol { Shows }
import ./state { database, Assessment, InfantCode, Lead, State, TrialResult }
import ./totals { Totals }
import ./verdicts { Reason, Verdict }

pub fn add_routes(edit router: http.Router<Text>) {
  router.read("GET /studies/:study/results", list)
  router.read("GET /studies/:study/needs-coding", list_unsettled)
  router.read("GET /studies/:study/infants/:infant", show_infant)
}

type Status = too_few_codings | disputed | included | excluded

table status_of(verdict: Verdict) -> Status {
  :too_few_codings => :too_few_codings
  :disputed        => :disputed
  :included(_)     => :included
  :excluded(_, _)  => :excluded
}

// `agreement` is between the first two codings. `times` are those of `accepted_observer`.
data ResultReply {
  infant: Text,
  trial: Int,
  shows: Shows,
  status: Status,
  coded_by: List<Text>,
  agreement: Score?,
  accepted_observer: Text?,
  times: Times?,
  reasons: List<Reason>,
}

ResultReply is Json { writes_null = true }

fn result_reply(trial_result: TrialResult) -> ResultReply {
  claim (result.status == :excluded) == (trial_result.verdict is :excluded(_, _))
  claim if trial_result.verdict is :excluded(_, reasons) { result.reasons == reasons }
  claim result.infant == trial_result.infant and result.trial == trial_result.number
  claim result.shows == trial_result.shows
  claim (result.status == :included) == (trial_result.verdict is :included(_))
  claim if trial_result.verdict is :included(coding) {
    result.times == coding.times and result.accepted_observer == coding.observer
  }

  accepted = trial_result.verdict.accepted()
  ResultReply {
    infant: trial_result.infant,
    trial: trial_result.number,
    shows: trial_result.shows,
    status: status_of(trial_result.verdict),
    coded_by: trial_result.panel.observers(),
    agreement: if trial_result.panel.codings.size >= 2 {
      trial_result.panel.score(0, 1)
    } else {
      none
    },
    accepted_observer: accepted?.observer,
    times: accepted?.times,
    reasons: if trial_result.verdict is :excluded(_, reasons) { reasons } else { [] },
  }
}

// Whether this reply is of the trial that its number reaches.
spec fn is_reply_for_number(state: State, lead: Lead, reply: ResultReply) -> Bool {
  any trial_result: TrialResult {
    state.is_result(trial_result, lead)
      and reply.infant == trial_result.infant
      and reply.trial == trial_result.number
      and reply.shows == trial_result.shows
      and reply.status == status_of(trial_result.verdict)
  }
}

fn page_of(
  state: State,
  lead: Lead,
  cursor: Str,
  limit: Int,
  is_wanted: fn(Verdict) -> Bool,
) -> store.Page<ResultReply> {
  claim every reply in result.items { is_reply_for_number(state, lead, reply) }

  page = state.results_page(lead, cursor, limit, is_wanted)
  store.Page { items: page.items.map(result_reply), next: page.next }
}

data Wanted is http.Query {
  status: Status? = none,
  from: Text = "",
  limit: PageSize = paging.usual_size,
}

fn list(caller: SignedIn<Text>, request: Request, study: Str, wanted: Wanted) -> Response {
  database.read(request, state => {
    lead = state.viewer_for(caller, study).as_lead()
    paging.respond(
      page_of(
        state,
        lead,
        wanted.from,
        wanted.limit,
        verdict => wanted.status is none or wanted.status == status_of(verdict),
      )
    )
  })
}

fn list_unsettled(
  caller: SignedIn<Text>,
  request: Request,
  study: Str,
  wanted: paging.Wanted,
) -> Response {
  database.read(request, state => {
    lead = state.viewer_for(caller, study).as_lead()
    paging.respond(
      page_of(state, lead, wanted.from, wanted.limit, verdict => verdict.needs_coding())
    )
  })
}

data InfantReply {
  infant: Text,
  group: Text,
  status: outcomes.Status,
  reasons: List<outcomes.Reason>,
  novelty_percent: F64?,
  habituation: Habituation,
  test_totals: Totals,
  trials: List<ResultReply>,
}

InfantReply is Json { writes_null = true }

fn show_infant(
  caller: SignedIn<Text>,
  request: Request,
  study: Str,
  infant: InfantCode,
) -> InfantReply {
  database.read(request, state => {
    infant_reply(state, state.viewer_for(caller, study).as_lead(), infant)
  })
}

fn infant_reply(state: State, lead: Lead, infant: Str) -> InfantReply {
  claim if succeeds {
    every at, reply in result.trials {
      reply.infant == infant and reply.trial == at + 1 and is_reply_for_number(state, lead, reply)
    }
  }

  // The trial that habituation names is the one that was entered with that number.
  claim if succeeds {
    match result.habituation {
      :habituated(drop) => result.trials.get(drop.trial - 1) is some(named)
        and named.trial == drop.trial
        and named.shows == :repeated
        and named.status == :included
      :waiting_for_coding(next) => result.trials.get(next.trial - 1) is some(named)
        and named.trial == next.trial
        and named.shows == :repeated
        and named.status is :too_few_codings | :disputed
      :not_habituated => every listed in result.trials {
        listed.shows != :repeated or listed.status is :included | :excluded
      }
    }
  }

  // An infant is unsettled, and so isn't excluded, just while a trial in their report needs coding.
  claim if succeeds {
    (result.status == :unsettled)
      == any listed in result.trials { listed.status is :too_few_codings | :disputed }
  }

  group = state.infant(lead, infant).group
  Assessment { results, outcome } = state.assessment_of(lead, infant)
  InfantReply {
    infant,
    group,
    status: outcome.status,
    reasons: outcome.reasons,
    novelty_percent: outcome.novelty_percent(),
    habituation: outcome.habituation,
    test_totals: outcome.test_totals,
    trials: results.map(result_reply),
  }
}
