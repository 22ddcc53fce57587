// The routes by which the lead sees a whole study's agreement and totals.
import json { Json }
import server/http { Request, SignedIn }
import server/verbs { Verbs }
import ./agreement { PairScore, Score, Tally }
import ./outcomes { Outcome }
import ./preference { Preference, preference_of }
import ./state { database, Lead, State }
import ./totals { Totals }

pub fn add_routes(edit router: http.Router<Text>) {
  router.read("GET /studies/:study/agreement", show_agreement)
  router.read("GET /studies/:study/totals", show_totals)
}

data AgreementReply is Json { overall: Score, pairs: List<PairScore> }

fn show_agreement(caller: SignedIn<Text>, request: Request, study: Str) -> AgreementReply {
  database.read(request, state => agreement_of(state, state.viewer_for(caller, study).as_lead()))
}

// This pools each trial's first two codings, whatever its verdict. Counting only the pairs that
// agreed, or only included trials, would flatter the study's reliability.
fn agreement_of(state: State, lead: Lead) -> AgreementReply {
  var by_pair = Map<(Text, Text), Tally>()
  for row in state.infants_of(lead) {
    for trial_result in state.results_of(lead, row.key().1) {
      [earlier, later, ..] = trial_result.panel.codings else continue

      // Kappa needs each observer on the same side in every trial, whoever finished first.
      (first, second) = if earlier.observer < later.observer {
        (earlier, later)
      } else {
        (later, earlier)
      }

      by_pair.get_or_insert((first.observer, second.observer), Tally())
        .add(first.times, second.times, later.overlaps[0])
    }
  }

  pairs = by_pair.map((names, tally) => PairScore {
    first: names.0,
    second: names.1,
    score: tally.score(),
  })

  AgreementReply {
    overall: agreement.overall_score(by_pair.values()),
    pairs: pairs.sorted_by(pair => (pair.first[..], pair.second[..])),
  }
}

// A cohort is a group, or the whole study.
data CohortReply {
  infants: Int,
  habituated_infants: Int,
  waiting_infants: Int,
  test_totals: Totals,
  preference: Preference,
}

data TotalsReply is Json { overall: CohortReply, groups: Map<Text, CohortReply> }

fn cohort_reply(infants: [Outcome]) -> CohortReply {
  CohortReply {
    infants: infants.size,
    habituated_infants: infants.count(infant => infant.habituation is :habituated(_)),
    waiting_infants: infants.count(infant => infant.habituation is :waiting_for_coding(_)),
    test_totals: totals.pooled(infants.map(infant => infant.test_totals)),
    preference: preference_of(infants),
  }
}

fn show_totals(caller: SignedIn<Text>, request: Request, study: Str) -> TotalsReply {
  database.read(request, state => totals_of(state, state.viewer_for(caller, study).as_lead()))
}

fn totals_of(state: State, lead: Lead) -> TotalsReply {
  var overall = List<Outcome>(), groups = Map<Text, List<Outcome>>()
  for row in state.infants_of(lead) {
    outcome = state.assessment_of(lead, row.key().1).outcome
    overall.push(outcome)
    groups.get_or_insert(row.value().group, []).push(outcome)
  }

  TotalsReply {
    overall: cohort_reply(overall),
    groups: Map.of_pairs(groups.map((group, infants) => (group, cohort_reply(infants)))),
  }
}
