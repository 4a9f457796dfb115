import ./samples { core, day, deposit }

fn first_supplier() -> Api {
  Api { supplier: :first, client: web.Client { site: web.site("https://first.example") } }
}

fn two_offers() -> List<Offer> {
  [
    Offer(core("T1"), deposit("D1"), day(0)),
    Offer(core("T2", condition: :damaged), deposit("D2"), day(0)),
  ]
}

fn sample_claim() -> Claim {
  Claim { number: 7, key: "k7", supplier: :first, date: day(0) }
}

fn answer_to(status: u16, body: Str) -> Answer {
  with Http = web.FakeHttp { replies: [web.reply(status, body)] } {
    first_supplier().submit(sample_claim(), two_offers(), zone.Zone.new_utc())
  }
}

const accept_t1: Str = `{"core":"T1","verdict":"accepted"}`

test "a claim is sent under its key, with the amounts in cents" {
  var http = web.FakeHttp { replies: [web.reply(200, `{"state":"withdrawn"}`)] }
  with Http = edit http {
    expect first_supplier().submit(sample_claim(), two_offers(), zone.Zone.new_utc()) is :withdrawn
  }

  expect http.sent[0].method == "PUT" and http.sent[0].url == "https://first.example/claims/k7"
  expect http.sent[0].body.utf8_lossy()
    == [
      `{"number":7,"date":"2027-03-01","lines":[`,
      `{"core":"T1","part":"ALT","condition":"sound","deposit":"D1","cents":8000},`,
      `{"core":"T2","part":"ALT","condition":"damaged","deposit":"D2","cents":4000}]}`,
    ].join("")
}

test "verdicts are read by tag, and an unknown reason isn't a refusal of the core" {
  (given, reason) = each(
    (`"core_refused"`, Reason.core_refused),
    (`"on hold"`, Reason.unexplained),
    ("null", Reason.unexplained),
  )
  reject_t2 = `{"core":"T2","verdict":"rejected","reason":` + given + "\}"
  answer = answer_to(200, `{"state":"decided","rma":"R1","lines":[` + "{reject_t2},{accept_t1}]\}")
  expect answer.outcome("T1") is :accepted and answer.outcome("T2") == :rejected(reason)
  expect answer.state() == :decided("R1")
}

test "a line names the core's own part, and not the one that was bought" {
  expect line_body(Offer(core("T1", "OLD"), deposit("D1", "NEW"), day(0))).part == "OLD"
}

test "a verdict's tag may be in any case" {
  lines = `[{"core":"t1","verdict":"accepted"},{"core":" t2 ","verdict":"rejected"}]`
  answer = answer_to(200, `{"state":"decided","lines":` + "{lines}\}")
  expect answer.outcome("T1") is :accepted and answer.outcome("T2") is :rejected(:unexplained)
  expect answer.state() == :decided("")
}

test "a reply without exactly one verdict for each line isn't an answer" {
  lines = each(
    "",
    "{accept_t1}",
    "{accept_t1},{accept_t1}",
    "{accept_t1},{accept_t1.replace("T1", "t1")}",
    "{accept_t1},{accept_t1.replace("T1", "T9")}",
    "{accept_t1},{accept_t1.replace("T1", "T2")},{accept_t1}",
    "{accept_t1},{accept_t1.replace("T1", "T2").replace("accepted", "pending")}",
  )
  expect answer_to(200, `{"state":"decided","lines":[` + "{lines}]\}") fails NoAnswer { .. }
}

test "an error isn't an answer, and nor is a reply that contradicts itself" {
  expect answer_to(each(400, 401, 404, 409, 500), `{"state":"withdrawn"}`) fails NoAnswer { .. }
  expect answer_to(200, each("", "<html>", "\{\}")) fails NoAnswer { .. }
  expect answer_to(200, `{"state":"withdrawn","lines":[` + "{accept_t1}]\}") fails NoAnswer { .. }
}

fn cancel_t1() {
  first_supplier().cancel(Cancellation { at: 0, supplier: :first, claim_key: "k7", tag: "T1" })
}

test "a cancellation is sent under its claim's key, and its answer's tag may be in any case" {
  var http = web.FakeHttp { replies: [web.reply(200, `{"cancelled":"t1"}`)] }
  with Http = edit http { cancel_t1() }

  expect http.sent[0].method == "POST"
  expect http.sent[0].url == "https://first.example/claims/k7/cancellation"
  expect http.sent[0].body.utf8_lossy() == `{"core":"T1"}`
}

test "only a reply that names the core confirms a pull" {
  reply = each(
    web.reply(200, `{"cancelled":"T2"}`),
    web.reply(200, `{"cancelled":true}`),
    web.reply(200, `{"state":"withdrawn"}`),
    web.reply(204),
    web.reply(404, `{"cancelled":"T1"}`),
  )
  with Http = web.FakeHttp { replies: [reply] } { expect cancel_t1() fails NoAnswer { .. } }
}

test "an inquiry's refusals are the cores that it lists, in any case" {
  with Http = web.FakeHttp { replies: [web.reply(200, `{"refused":["T3","t1","T9"]}`)] } {
    expect first_supplier().ask_refusals([core("T1"), core("T2"), core("T3")])
      == [core("T1"), core("T3")]
  }
}

test "an inquiry describes each core as it was scanned" {
  var http = web.FakeHttp { replies: [web.reply(200, `{"refused":[]}`)] }
  with Http = edit http {
    expect first_supplier().ask_refusals([core("T1"), core("T2", "STR", :damaged)]).is_empty()
  }

  expect http.sent[0].body.utf8_lossy()
    == [
      `{"cores":[{"core":"T1","part":"ALT","condition":"sound"},`,
      `{"core":"T2","part":"STR","condition":"damaged"}]}`,
    ].join("")
}

test "a reply that lacks its list isn't taken for an empty one" {
  with Http = web.FakeHttp { replies: [web.reply(200, `{}`), web.reply(200, `{}`)] } {
    expect first_supplier().ask_refusals([core("T1")]) fails NoAnswer { .. }
    expect first_supplier().credits() fails NoAnswer { .. }
  }
}

test "a credit's tag may be in any case" {
  memo = `{"id":"M1","claim_key":"k7","core":"t1","cents":100}`
  page = `{"credits":[` + "{memo},{memo.replace("t1", "T1")}]\}"
  with Http = web.FakeHttp { replies: [web.reply(200, page)] } {
    expect first_supplier().credits() == [Credit { claim_key: "k7", tag: "T1", amount: 1 }]
  }
}

fn credit_page(memos: [(Str, Int)], next: Str? = none) -> web.SendResult {
  listed = memos.map(
    ((id, cents)) => json.object()
      .put("id", id)
      .put("claim_key", "k7")
      .put("core", "T1")
      .put("cents", cents)
      .finish()
  )
  web.reply(200, json.object().raw_list("credits", listed).put("next", next).finish())
}

test "credits are read from every page, and a repeated memo counts once" {
  pages = [credit_page([("M1", 100), ("M2", 100)], "a&b"), credit_page([("M2", 100), ("M3", -25)])]
  var http = web.FakeHttp { replies: copy pages }
  with Http = edit http {
    expect first_supplier().credits().map(credit => credit.amount.units) == [100, 100, -25]
  }

  expect http.sent[1].url == "https://first.example/credits?after=a%26b"
}

test "an empty page isn't the last, if it names another" {
  pages = [
    credit_page([], "a"),
    credit_page([("M1", 100)], "b"),
    credit_page([], "c"),
    credit_page([("M2", 50)]),
  ]
  with Http = web.FakeHttp { replies: copy pages } {
    expect first_supplier().credits().map(credit => credit.amount.units) == [100, 50]
  }
}

test "pages are given up on after 1,000 in a row with nothing new" {
  (idle, is_read) = each((999, true), (1000, false))
  var pages = List<web.SendResult>()
  for id in ["M1", "M2"] {
    for n in 0..=idle { pages.push(credit_page([(id, 100)], "{id}-{n}")) }
  }

  pages.push(credit_page([]))
  with Http = web.FakeHttp { replies: pages } {
    if is_read {
      expect first_supplier().credits().size == 2
    } else {
      expect first_supplier().credits() fails NoAnswer { .. }
    }
  }
}

test "a list of credits that can't be trusted isn't used at all" {
  second_page = each(
    web.reply(500),
    credit_page([("M1", 200)]),
    credit_page([("M2", 100)], "a"),
    credit_page([("M2", Int.max_value())]),
  )
  with Http = web.FakeHttp { replies: [credit_page([("M1", 100)], "a"), second_page] } {
    expect first_supplier().credits() fails NoAnswer { .. }
  }
}
