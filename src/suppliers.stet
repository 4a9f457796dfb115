// Calls the suppliers' servers. API.md says what they have to do.
import io
import json { Json }
import system
import time
import web
import zone
import ./calendar
import ./claims { Answer, Cancellation, Claim, KnownReason, Reason, Verdict }
import ./credits { Credit }
import ./parts { Code, Condition, Core, Money, Supplier }
import ./pricing { Offer }

pub type Api { pub readonly supplier: Supplier, client: web.Client }
  claim @client.retry is none  // The tries are made by `exchange`.

// A call got no answer that can be relied on. The supplier may still have acted on it.
pub data NoAnswer { reason: Text }

pub fn NoAnswer.warn(self, supplier: Supplier) {
  reason = system.unquoted_line(@reason)
  io.print_error("cores: no answer from the {supplier.name} supplier: {reason}")
}

// A command has warned of each call that got no answer, and has done only part of its work.
pub data Unfinished { message: Text }

// Each token goes only to its own supplier's host.
pub fn Api.from_env(supplier: Supplier) -> Api {
  client = match supplier {
    :first => web.from_env(url: "FIRST_SUPPLIER_URL", bearer: "FIRST_SUPPLIER_TOKEN")
    :second => web.from_env(url: "SECOND_SUPPLIER_URL", bearer: "SECOND_SUPPLIER_TOKEN")
  }

  Api { supplier, client }
}

// An answer that's too large to read would leave its claim unanswered for good.
const max_reply_bytes = 1 << 30

fn Api.call<Reply: Json + Owned>(self, method: Str, path: Url, body: web.Body = :empty) -> Reply {
  exchange<Reply>(method, body, request => @client.send(path, request))
}

// Every call in the API is safe to repeat. `send` makes one try.
fn exchange<Reply: Json + Owned>(
  method: Str,
  body: web.Body,
  send: fn(web.Request) -> web.SendResult,
) -> Reply {
  request = web.Request {
    method,
    body,
    effect: :repeatable,
    timeout: 30s,
    max_body: max_reply_bytes,
  }

  retry = web.Retry { max_attempts: 3, keep_last_response: true }
  sent = web.with_retries(request, retry, () => send(request))
  sent.require_success(request).parse_json<Reply>() catch e {
    fail NoAnswer { reason: e.operator_message() }
  }
}

// ## Claims

data ClaimBody is Json { number: Int, date: time.Date, lines: List<LineBody> }
data LineBody is Json { core: Text, part: Text, condition: Condition, deposit: Text, cents: Int }

data ClaimReply is Json { state: ReplyState, rma: Text?, lines: List<LineReply> = [] }
type ReplyState = decided | withdrawn
data LineReply is Json { core: Text, verdict: ReplyVerdict, reason: Text? }
type ReplyVerdict = accepted | rejected

pub fn Api.submit(self, filed: Claim, offers: [Offer], local: zone.Zone) -> Answer {
  require filed.supplier == @supplier
  claim if succeeds {
    any read_answer(_, asked) returned answer { asked == offers and identical(answer, result) }
  }

  // What's sent asks for each offer's own amount, for its own core and deposit.
  claim before web.Http.send(_, _, request) {
    any json.encode<ClaimBody>(sent) returned text {
      request.body == :json(text) and sent.lines.size == offers.size and every at, offer in offers {
        sent.lines[at].core == offer.core.tag
          and sent.lines[at].deposit == offer.deposit.id.reference
          and sent.lines[at].cents == offer.amount.units
      }
    }
  }

  // A price is only good for its day, so every try follows a fresh look at the calendar.
  claim before web.Http.send(_, _, _) {
    last calendar.today returned day
      and day == filed.date
      and after web.Http.send(_, _, _) returned _ { calendar.today called }
  }

  body = ClaimBody { number: filed.number, date: filed.date, lines: offers.map(line_body) }
  reply = exchange<ClaimReply>("PUT", :json(json.encode(body)), request => {
    if calendar.today(local) != filed.date {
      return :invalid("the claim was priced for another day")
    }

    @client.send("/claims/{filed.key}", request)
  })

  read_answer(reply, offers)
}

// Returns the supplier's decision if it has received the claim. Otherwise the supplier promises
// never to accept it, even if it's still on its way.
pub fn Api.withdraw(self, filed: Claim, offers: [Offer]) -> Answer {
  require filed.supplier == @supplier
  claim if succeeds {
    any read_answer(_, asked) returned answer { asked == offers and identical(answer, result) }
  }

  read_answer(@call<ClaimReply>("POST", "/claims/{filed.key}/withdrawal"), offers)
}

fn line_body(offer: Offer) -> LineBody {
  claim (result.cents == offer.deposit.amount.units)
    == (offer.core.condition is :sound and offer.date <= offer.deposit.return_by)
  claim 0 <= result.cents <= offer.deposit.amount.units

  LineBody {
    core: offer.core.tag,
    part: offer.core.part,
    condition: offer.core.condition,
    deposit: offer.deposit.id.reference,
    cents: offer.amount.units,
  }
}

// Only a reply with exactly one verdict for each line is an answer. A line that it leaves out may
// have been accepted.
fn read_answer(reply: ClaimReply, offers: [Offer]) -> Answer {
  claim if succeeds and result is :withdrawn {
    reply.state is :withdrawn and reply.lines.is_empty()
  }

  claim if succeeds and result is :decided(_, verdicts) {
    reply.state is :decided and reply.lines.size == offers.size and every offer in offers {
      any line in reply.lines {
        parts.normalized(line.core) == offer.core.tag
          and verdicts.get(offer.core.tag) == line.to_verdict()
      }
    }
  }

  // A proper reply is never turned away, which would leave its claim unanswered.
  claim if fails {
    match reply.state {
      :withdrawn => not reply.lines.is_empty()
      :decided => reply.lines.size != offers.size or any offer in offers {
        every line in reply.lines { parts.normalized(line.core) != offer.core.tag }
      }
    }
  }

  if reply.state is :withdrawn {
    if not reply.lines.is_empty() { fail mismatch() }
    return :withdrawn
  }

  if reply.lines.size != offers.size { fail mismatch() }
  by_tag = Map.of(reply.lines, line => (parts.normalized(line.core), line.to_verdict()))
  var verdicts = Map<Code, Verdict>()
  for offer in offers {
    verdicts[offer.core.tag] = by_tag.get(offer.core.tag) else fail mismatch()
  }

  :decided(reply.rma else "", verdicts)
}

fn mismatch() -> NoAnswer {
  NoAnswer { reason: "its reply doesn't match the claim's lines" }
}

fn LineReply.to_verdict(self) -> Verdict {
  claim (result is :accepted) == (@verdict is :accepted)
  claim (result is :rejected(:core_refused))
    == (@verdict is :rejected and @reason == "core_refused")

  if @verdict is :accepted { return :accepted }

  words = @reason else ""
  if Reason.from_name(words) is some(named) and KnownReason.of(named) is some(known) {
    return :rejected(known)
  }

  :unexplained(if words.is_empty() { none } else { words })
}

// ## Cancellations

data CancellationBody is Json { core: Text }
data CancellationReply is Json { cancelled: Text }

// Fails unless the supplier confirms that it has taken this core out of its claim.
pub fn Api.cancel(self, pulled: Cancellation) {
  require pulled.supplier == @supplier
  claim if succeeds {
    last Api.call<CancellationReply> returned reply
      and parts.normalized(reply.cancelled) == pulled.tag
  }

  body = json.encode(CancellationBody { core: pulled.tag })
  reply = @call<CancellationReply>("POST", "/claims/{pulled.claim_key}/cancellation", :json(body))
  if parts.normalized(reply.cancelled) != pulled.tag {
    fail NoAnswer { reason: "its reply doesn't name the core that was pulled" }
  }
}

// ## Inquiries

data InquiryBody is Json { cores: List<CoreBody> }
data CoreBody is Json { core: Text, part: Text, condition: Condition }
data InquiryReply is Json { refused: List<Text> }

// Asks the first supplier about cores without claiming them, and returns those that it refuses.
pub fn Api.ask_refusals(self, cores: [Core]) -> List<Core> {
  require @supplier is :first
  claim if succeeds {
    any read_refusals(_, asked) returned refused { asked == cores and refused == result }
  }

  described =
    cores.map(core => CoreBody { core: core.tag, part: core.part, condition: core.condition })
  body = json.encode(InquiryBody { cores: described })
  read_refusals(@call<InquiryReply>("POST", "/inquiries", :json(body)), cores)
}

fn read_refusals(reply: InquiryReply, cores: [Core]) -> List<Core> {
  claim every core: Core {
    result.has(core)
      == (cores.has(core) and any tag in reply.refused { parts.normalized(tag) == core.tag })
  }

  refused = Set.of(reply.refused.map(tag => parts.normalized(tag)))
  cores.filter(core => refused.has(core.tag))
}

// ## Credits

data CreditPage is Json { credits: List<Memo>, next: Text? }
data Memo is Json { id: Text, claim_key: Text, core: Text, cents: MemoCents }

// No deposit is larger than this, and the bound keeps totals from overflowing.
type MemoCents = Int where -100_000_000 <= it <= 100_000_000

// A server that names a next page even after its last would otherwise be asked for ever.
const max_idle_pages = 1000

// Returns every credit that the supplier has given. Pages may overlap, so each memo counts once.
pub fn Api.credits(self) -> List<Credit> {
  var by_id = Map<Text, Credit>(), cursors = Set<Text>(), idle_pages = 0
  var page = @call<CreditPage>("GET", "/credits")
  loop {
    known = by_id.size
    for memo in page.credits {
      credit = memo.to_credit()
      if by_id.get_or_insert(memo.id, credit) != credit {
        fail NoAnswer { reason: "two of its credits have the same id" }
      }
    }

    cursor = page.next else break
    if not cursors.add(cursor) {
      fail NoAnswer { reason: "its pages of credits go round in a circle" }
    }

    idle_pages = if by_id.size == known { idle_pages + 1 } else { 0 }
    if idle_pages == max_idle_pages {
      fail NoAnswer { reason: "its pages of credits go on with nothing new" }
    }

    page = @call<CreditPage>("GET", "/credits?after={cursor}")
  }

  by_id.values()
}

fn Memo.to_credit(self) -> Credit {
  Credit { claim_key: @claim_key, tag: parts.normalized(@core), amount: Money.units(@cents) }
}
