// Files claims with the suppliers, rematches the lines that they reject, and follows up pulls.
// Each step that calls a supplier fails with NoAnswer if it gets none.
import error
import io
import json
import time
import uuid
import zone
import ./calendar
import ./claims { Answer, Cancellation, Claim, Line }
import ./ledger { Ledger }
import ./matching
import ./parts { Core }
import ./pricing { Offer }
import ./reports
import ./store { Store }
import ./suppliers { Api, NoAnswer, Unfinished }

// Claims all that can be claimed, and returns the number of cores that are left on the shelf. If a
// supplier doesn't answer, it warns, ends the round, and then fails with Unfinished.
pub fn file_all(store: Store, first: Api, second: Api, local: zone.Zone) -> Int {
  require first.supplier is :first, second.supplier is :second

  // A supplier that didn't answer isn't called again, except for that round's inquiry.
  claim before file_with(_, api, _) {
    every file_with(_, earlier, _) failed _ { earlier.supplier != api.supplier }
  }

  // Nothing more goes to the first supplier once an inquiry has had no answer.
  claim before file_with(_, api, _) { api.supplier is :second or collect_refusals never failed }
  claim before collect_refusals(_, _, _, _) { collect_refusals never failed }

  // Whatever the first supplier did, its inquiry comes before the second's turn.
  claim before file_with(_, api, _) {
    api.supplier is :first or collect_refusals returned _ or collect_refusals failed NoAnswer(_)
  }

  _turn = store.take_filing_turn()
  var asked = Set<Core>()
  loop {
    var is_complete = true
    file_with(store, first, local) catch NoAnswer(trouble) {
      trouble.warn(first.supplier)
      is_complete = false
    }

    // It's asked even after a failure, or one stuck call would keep all new cores from the second.
    collect_refusals(store, first, local, edit asked) catch NoAnswer(trouble) {
      trouble.warn(first.supplier)
      is_complete = false
    }

    file_with(store, second, local) catch NoAnswer(trouble) {
      trouble.warn(second.supplier)
      is_complete = false
    }

    if not is_complete {
      fail Unfinished { message: "filing isn't finished, so run `cores file` again later" }
    }

    // A scan, an import, midnight or the second supplier's answers may have made new matches,
    // and a core may have been pulled.
    books = store.load()
    if is_finished(books, calendar.today(local), asked) { return books.shelf().size }
  }
}

fn is_finished(books: Ledger, today: time.Date, asked: Set<Core>) -> Bool {
  not books.lines.any(line => line.is_unconfirmed())
    and matching.propose(books, :first, today).is_empty()
    and matching.propose(books, :second, today).is_empty()
    and still_to_ask(books, today, asked).is_empty()
}

// The first supplier is asked about a core once in a run.
fn still_to_ask(books: Ledger, today: time.Date, asked: Set<Core>) -> List<Core> {
  matching.awaiting_refusal(books, today).filter(core => not asked.has(core))
}

// Follows up one supplier's unanswered claim and unconfirmed pulls, and then sends it claims until
// no match is left. It fails at the first call that gets no answer.
//
// A claim that's decided uses up each of its matches or rules it out, and a pull is only confirmed
// once, so the rounds come to an end.
fn file_with(store: Store, api: Api, local: zone.Zone) {
  // Another round only follows a decision.
  claim before Api.submit(_, _, _) {
    Api.submit never failed and not Api.submit returned :withdrawn
  }

  claim if succeeds {
    Api.submit never failed and not Api.submit returned :withdrawn and Api.cancel never failed
  }

  withdraw_unanswered(store, api)
  loop {
    match save_next_step(store, api, local) {
      :follow_up(pulls) => for pulled in pulls { confirm_pull(store, api, pulled) }
      :submit(draft) => submit(store, api, draft, local)
      :stop => break
    }
  }
}

// A claim that an earlier run left unanswered isn't sent again, because its deposits may have
// expired since it was priced. If it never arrived, its cores are matched afresh.
fn withdraw_unanswered(store: Store, api: Api) {
  books = store.load()
  for filed in books.claims {
    if filed.supplier != api.supplier or filed.state is not :unanswered { continue }
    offers = books.offers_of(filed.number)
    record_answer(store, filed, offers, api.withdraw(filed, offers))
  }
}

fn submit(store: Store, api: Api, draft: Draft, local: zone.Zone) {
  answer = api.submit(draft.filed, draft.offers, local)
  record_answer(store, draft.filed, draft.offers, answer)

  // This rules nothing out, so the next claim would be the same as this one.
  if answer is :withdrawn {
    fail NoAnswer { reason: "it withdrew claim {draft.filed.number} without deciding it" }
  }
}

type Step = follow_up(List<Cancellation>) | submit(Draft) | stop

data Draft { filed: Claim, offers: List<Offer> }

spec fn Draft.is_in(self, books: Ledger) -> Bool {
  start = books.lines.size - @offers.size
  books.claims.last() == @filed
    and @filed.state is :unanswered
    and start >= 0
    and every at, offer in @offers {
      books.lines[start + at] == Line { claim_number: @filed.number, offer }
    }
}

// Pulls are looked for under the same lock as a claim is written, so that even one that's made
// during the run comes before the next claim.
fn save_next_step(store: Store, api: Api, local: zone.Zone) -> Step {
  // The ledger that's saved has the claim that's returned, with its lines.
  claim if succeeds {
    any io.save(_, contents, _) returned _ {
      if result is :submit(draft) {
        any json.encode<Ledger>(books) returned encoded {
          encoded.bytes == contents and draft.is_in(books)
        }
      }
    }
  }

  key = "{uuid.v4(Random.bytes(16))}"
  store.change<Step>((edit books) => {
    pulls = books.unconfirmed_pulls(api.supplier)
    if not pulls.is_empty() { return :follow_up(pulls) }

    today = calendar.today(local)
    offers = matching.propose(books, api.supplier, today)
    if offers.is_empty() { return :stop }
    :submit(Draft { filed: books.open_claim(key, api.supplier, today, offers), offers })
  })
}

fn record_answer(store: Store, filed: Claim, offers: [Offer], answer: Answer) {
  claim before Ledger.settle(books, number, given) {
    books.claims.get(number - 1) == filed and identical(given, answer)
  }

  summary = store.change((edit books) => {
    // The ledger wasn't locked during the call, and someone may have restored it from a backup.
    if books.claims.get(filed.number - 1) != filed or books.offers_of(filed.number) != offers {
      fail error.other("the ledger was replaced while claim {filed.number} was with its supplier")
    }

    books.settle(filed.number, answer)
    reports.claim_summary(books, filed.number, answer)
  })

  io.write_stdout(summary)
}

// Asks the supplier to confirm a pull that has been saved. It needs no filing turn, since two runs
// can both do this safely.
pub fn confirm_pull(store: Store, api: Api, pulled: Cancellation) {
  api.cancel(pulled)
  summary = store.change((edit books) => {
    if books.cancellation(pulled.at) != pulled {
      fail error.other("the ledger was replaced while {pulled.tag} was being pulled")
    }

    reason = books.confirm_pull(pulled.at)
    "Pulled {pulled.tag} from claim {books.lines[pulled.at].claim_number} as {reason.name}.\n"
  })

  io.write_stdout(summary)
}

// Having no deposit with the first supplier isn't a refusal, since it may hold one that the store
// hasn't imported. So it's asked, and the cores that it refuses are recorded.
fn collect_refusals(store: Store, first: Api, local: zone.Zone, edit asked: Set<Core>) {
  claim if succeeds { Api.ask_refusals never failed }

  (books, today) = (store.load(), calendar.today(local))
  cores = still_to_ask(books, today, asked)
  if cores.is_empty() { return }

  refused = first.ask_refusals(cores)
  record_refusals(store, refused)
  asked.extend(cores)
  unexplained = matching.unexplained_cores(books, :first, today)
  io.write_stdout(reports.inquiry_summary(cores, refused, unexplained))
}

fn record_refusals(store: Store, refused: [Core]) {
  claim before Ledger.record_refusal(_, core) { refused.has(core) }

  store.change((edit books) => for core in refused { books.record_refusal(core) })
}
