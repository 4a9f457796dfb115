// Both suppliers, as API.md describes them. They check the store's rules at every call, from what
// they've been sent and what they've answered.
import json
import time
import server/scenarios { FakeResponse, PeerRequest, Peers }

pub shared data Suppliers {
  // What a test sets. A rejection's key is a supplier and a tag or a reference, such as "first T1".
  // An empty reason is left out of the verdict.
  rejections: Map<Text, Text> = Map(),
  terms: Map<Text, Terms> = Map(),
  // This supplier withdraws each new claim that it's sent.
  withdrawing: Text = "",
  pays_on_acceptance: Bool = true,
  // The kinds of call that get a 409, and have no effect, such as "first cancellation".
  stuck: Set<Text> = Set(),

  // What has happened. `accepted` has an entry such as "first T1 D1 8000" for each line.
  accepted: List<Text> = [],
  // An entry such as "first inquiry T1 T2" for each call, with the tags in its body.
  heard: List<Text> = [],
  // The number of the claim that each core was accepted in.
  accepted_in: Map<Text, Int> = Map(),
  // Each claim's key by its number, and the deposit of each accepted line by its key and tag.
  keys: Map<Int, Text> = Map(),
  deposit_of: Map<(Text, Text), Text> = Map(),
  cancelled: Set<(Text, Text)> = Set(),
  answers: Map<Text, Text> = Map(),
  memos: Map<Text, List<Text>> = Map(),
  taken: Set<Text> = Set(),
  // Each line that has had a verdict, as its tag, its deposit and the day.
  decided: Set<(Text, Text, time.Date)> = Set(),
  refused_by_first: Set<Text> = Set(),
}

// What a supplier knows of a deposit that was paid to it.
pub data Terms { cents: Int, return_by: time.Date }

pub fn Suppliers.add_terms(edit self, deposit: Str, terms: Terms) { @terms[deposit] = terms }

pub fn Suppliers.reject(edit self, what: Str, reason: Str) { @rejections[what] = reason }

pub fn Suppliers.stop_rejecting(edit self) { @rejections = Map() }

pub fn Suppliers.withdraw_claims_at(edit self, peer: Str) { @withdrawing = peer }

pub fn Suppliers.get_stuck_on(edit self, call: Str) { _ = @stuck.add(call) }

pub fn Suppliers.recover(edit self) { @stuck = Set() }

pub fn Suppliers.hold_payments(edit self) { @pays_on_acceptance = false }

// The tag is now on another core, which neither supplier has seen.
pub fn Suppliers.forget(edit self, tag: Str) {
  for name in ["first", "second"] { _ = @rejections.swap_remove("{name} {tag}") }
  _ = @refused_by_first.swap_remove(tag)
  @decided.retain(line => line.0 != tag)
}

const withdrawn: Str = `{"state":"withdrawn"}`

pub Suppliers is Peers {
  fn respond(edit self, request: PeerRequest) -> FakeResponse {
    expect request.header("authorization") == "Bearer placeholder-{request.peer}"
    (kind, tags) = describe(request)
    call = "{request.peer} {kind}"
    @heard.push(([call] + tags).join(" "))
    if @stuck.has(call) { return FakeResponse { status: 409 } }

    body = match request.route {
      ["PUT", "claims", key] => @decide(key, request)
      ["POST", "claims", key, "withdrawal"] => copy @answers.get_or_insert(key, withdrawn)
      ["POST", "claims", key, "cancellation"] => @cancel(key, request)
      ["POST", "inquiries"] if request.peer == "first" => @answer_inquiry(request)
      ["GET", "credits"] => @list_credits(request.peer)
      else => return FakeResponse { status: 404 }
    }

    FakeResponse { body }
  }
}

fn describe(request: PeerRequest) -> (Text, List<Text>) {
  match request.route {
    ["PUT", "claims", _] => ("claim", sent_claim(request).lines.map(line => line.core))
    ["POST", "claims", _, "withdrawal"] => ("withdrawal", [])
    ["POST", "claims", _, "cancellation"] => ("cancellation", [request.text_at("core")])
    ["POST", "inquiries"] => ("inquiry", asked_tags(request))
    else => ("other", [])
  }
}

data SentClaim is json.Json { number: Int, lines: List<SentLine> }
data SentLine is json.Json { core: Text, condition: Text, deposit: Text, cents: Int }

fn sent_claim(request: PeerRequest) -> SentClaim {
  json.try_decode<SentClaim>(request.body) else panic("a claim is well formed")
}

fn Suppliers.decide(edit self, key: Str, request: PeerRequest) -> Text {
  sent = sent_claim(request)
  if request.peer == "second" {
    expect sent.lines.all(line => @refused_by_first.has(line.core))
  }

  if @answers.get(key) is some(earlier) { return earlier }
  if request.peer == @withdrawing { return @answers.get_or_insert(key, withdrawn) }

  @keys[sent.number] = key
  var verdicts = List<Text>()
  for line in sent.lines {
    verdicts.push(@decide_line(request.peer, key, line, time.date(request.at)))
    if @taken.has(line.core) { @accepted_in[line.core] = sent.number }
  }

  answer = json.object()
    .put("state", "decided")
    .put("rma", "R-{sent.number}")
    .raw_list("lines", verdicts)
    .finish()
  @answers[key] = answer
  answer
}

fn Suppliers.decide_line(edit self, peer: Str, key: Str, line: SentLine, today: time.Date) -> Text {
  deposit = "{peer} {line.deposit}"
  expect not @taken.has(line.core) and not @taken.has(deposit)
  expect @decided.add((line.core, deposit, today))  // A repeat could go on for ever.

  terms = @terms.get(deposit) else panic("the deposit was paid to this supplier")
  expect (line.cents == terms.cents) == (line.condition == "sound" and today <= terms.return_by)
  expect line.cents <= terms.cents

  verdict = json.object().put("core", line.core)
  if (@rejections.get("{peer} {line.core}") else @rejections.get(deposit)) is some(reason) {
    if peer == "first" and reason == "core_refused" { _ = @refused_by_first.add(line.core) }
    if reason.is_empty() { return verdict.put("verdict", "rejected").finish() }
    return verdict.put("verdict", "rejected").put("reason", reason).finish()
  }

  @taken.extend([line.core, deposit])
  @deposit_of[(key, line.core)] = deposit
  @accepted.push("{peer} {line.core} {line.deposit} {line.cents}")
  if @pays_on_acceptance { @give_credit(peer, key, line) }
  verdict.put("verdict", "accepted").finish()
}

// If the tag comes back, it's on a core that was scanned afresh.
fn Suppliers.cancel(edit self, key: Str, request: PeerRequest) -> Text {
  tag = request.text_at("core")
  deposit = @deposit_of.get((key, tag)) else panic("only an accepted core is pulled")
  expect deposit.starts_with("{request.peer} ")

  if @cancelled.add((key, tag)) {
    for freed in [tag, deposit] { _ = @taken.swap_remove(freed) }
    _ = @refused_by_first.swap_remove(tag)
    @decided.retain(line => line.0 != tag)
  }

  json.object().put("cancelled", tag).finish()
}

data SentInquiry is json.Json { cores: List<SentCore> }
data SentCore is json.Json { core: Text }

fn asked_tags(request: PeerRequest) -> List<Text> {
  sent = json.try_decode<SentInquiry>(request.body) else panic("an inquiry is well formed")
  sent.cores.map(asked => asked.core)
}

fn Suppliers.answer_inquiry(edit self, request: PeerRequest) -> Text {
  refused = asked_tags(request).filter(tag => @rejections.get("first {tag}") == "core_refused")
  @refused_by_first.extend(refused)
  json.object().put("refused", refused).finish()
}

// The first supplier pays what's claimed, and the second always pays a dollar less.
fn Suppliers.give_credit(edit self, peer: Str, key: Str, line: SentLine) {
  cents = if peer == "first" { line.cents } else { line.cents - 100 }
  @add_memo(peer, key, line.core, cents)
}

// The first supplier gives a credit for a core in the claim with this number.
pub fn Suppliers.pay(edit self, number: Int, tag: Str, cents: Int) {
  @add_memo("first", @keys[number], tag, cents)
}

fn Suppliers.add_memo(edit self, peer: Str, key: Str, tag: Str, cents: Int) {
  edit listed = @memos.get_or_insert(peer, [])
  memo = json.object().put("id", "M-{listed.size}").put("claim_key", key).put("core", tag)
  listed.push(memo.put("cents", cents).finish())
}

fn Suppliers.list_credits(self, peer: Str) -> Text {
  json.object().raw_list("credits", @memos.get(peer) else []).finish()
}
