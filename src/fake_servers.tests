// Both servers, as they behave on a good day unless a test gives them a lapse. They're written from
// the protocol, keep their data counted from one, and call nothing of the program's.
import json
import server/scenarios { FakeResponse, PeerRequest, Peers, peer_address }

pub data Place { sequence: Text, first: Int, last: Int }
pub data Gene { track: Text = "genes", edition: Text, id: Text, place: Place, strand: Text }
pub data Link { edition: Text = "v1", from: Place, to: Place, strand: Text, score: Int }

// The items at these indexes are left out of one answer. It's to a question that has `asking` in
// its query, after `after` such questions have been answered in full.
pub data Lapse { asking: List<(Text, Text)>, after: Int = 0, items: List<Int> }

// Something that's done to the pages, given as JSON.
pub type Quirk =
  | adds(members: Text)  // every page has these too
  | adds_to(page: Int, members: Text)  // just this one does, counted from 0 over both servers
  | second_block_pages(body: Text)  // blocks come one to a page, and this replaces each second one

// Both servers together answer this many calls in each period, and any more with a 429 at once.
pub data RateLimit {
  calls: Int,
  period: Duration = 1s,
  retry_after: Text? = none,
  answer_time: Duration = 0s,
}

// The tracks are "genes", "repeats" and any whose name begins with "empty". Each link leads from v1
// or v3 to `new_edition`.
pub shared data FakeServers {
  genes: List<Gene> = [],
  links: List<Link> = [],
  new_edition: Text = "v2",
  lapse: Lapse? = none,
  quirk: Quirk? = none,
  rate_limit: RateLimit? = none,

  // How many calls have come in each period of the rate limit.
  calls_by_period: Map<Int, Int> = Map(),

  // Each query so far, apart from those for a later page.
  questions: List<Text> = [],

  // Which server sent each page so far.
  senders: List<Text> = [],

  // The answers that are being read, by their page tokens.
  unread: List<List<Text>> = [],

  // The items that were left out, as JSON.
  withheld: Set<Text> = Set(),
}

pub FakeServers is Peers {
  fn respond(edit self, request: PeerRequest) -> FakeResponse {
    if @refusal(request.at) is some(response) { return response }
    if request.query.get("page") is some(token) {
      if request.peer == "blocks" and @quirk is :second_block_pages(body) {
        return FakeResponse { body }
      }

      return @page(request.peer, @unread[number(token)])
    }

    @questions.push("{request.query}")
    found = match (request.peer, request.route) {
      ("features", ["GET", "features"]) => features(@genes, request.query)
      ("blocks", ["GET", "blocks"]) => blocks(@links, @new_edition, request.query)
      else => none
    }

    var items = found else return FakeResponse { status: 404 }
    if edit @lapse is some(lapse) and lapse.asking.all(((k, v)) => request.query.get(k) == v) {
      if lapse.after == 0 {
        for at, item in items {
          if lapse.items.has(at) { @withheld.add(item) }
        }

        items.retain(item => not @withheld.has(item))
      }

      lapse.after -= 1
    }

    @page(request.peer, items)
  }
}

// Counts a call, and returns a 429 if it's over the rate limit.
fn FakeServers.refusal(edit self, now: Moment) -> FakeResponse? {
  limit = try @rate_limit
  edit calls = @calls_by_period.get_or_insert(now.ms() / limit.period.ms(), 0)
  calls += 1
  if calls <= limit.calls { return none }
  var response = FakeResponse { status: 429 }
  if limit.retry_after is some(wait) { response.headers.push(("retry-after", wait)) }
  response
}

// Pages are short, so that most tests need several.
fn FakeServers.page(edit self, peer: Str, items: [Text]) -> FakeResponse {
  size = if peer == "blocks" and @quirk is :second_block_pages(_) { 1 } else { 3 }
  var object = json.object().raw_list("items", items.first_items(size))
  if items.size > size {
    object = object.put("next", "{@unread.size}")
    @unread.push(copy items[size..])
  }

  var body = object.finish()
  match @quirk {
    :adds(members) => body.insert(1, "{members},")
    :adds_to(page, members) if page == @senders.size => body.insert(1, "{members},")
    else => {}
  }

  @senders.push(peer)
  FakeResponse { body, delay_ms: (@rate_limit?.answer_time else 0s).ms() }
}

pub fn FakeServers.set_quirk(edit self, take quirk: Quirk) { @quirk = quirk }
pub fn FakeServers.set_lapse(edit self, take lapse: Lapse) { @lapse = lapse }
pub fn FakeServers.set_rate_limit(edit self, take limit: RateLimit) { @rate_limit = limit }

pub fn FakeServers.set(edit self, take links: List<Link>, take genes: List<Gene>) {
  @links = links
  @genes = genes
}

// Plays a scene in which `run_command` runs this program, with settings that lead to the fakes.
pub fn run_beside_servers(program: concurrent fn() -> u8, scene: fn()) {
  variables: [Str] = [
    "FEATURES_URL={peer_address("features")}",
    "BLOCKS_URL={peer_address("blocks")}",
  ]
  scenarios.run(program, autostart: false, settings: variables, scene)
}

pub fn gene(edition: Str, id: Str, at: Str, strand: Str = "+") -> Gene {
  Gene { edition, id, place: place(at), strand }
}

pub fn link(from: Str, to: Str, strand: Str = "+", score: Int = 1) -> Link {
  Link { from: place(from), to: place(to), strand, score }
}

fn place(text: Str) -> Place {
  [sequence, first, last] =
    text.replace("-", ":").split(':').map(part => Text(part)) else panic("not a place")
  Place { sequence, first: number(first), last: number(last) }
}

fn number(text: Str) -> Int { text.to_int() else panic("not a number") }

fn Place.overlaps(self, sequence: Str, first: Int, last: Int) -> Bool {
  @sequence == sequence and @first <= last and first <= @last
}

fn features(genes: [Gene], query: Map<Text, Text>) -> List<Text>? {
  if query["track"].starts_with("empty") { return some([]) }
  if query["track"] is not "genes" | "repeats" { return none }
  found = genes.filter(each => {
    each.track == query["track"]
      and each.edition == query["edition"]
      and each.place.overlaps(query["sequence"], number(query["start"]) + 1, number(query["end"]))
  })

  found.map(each => {
    json.object()
      .put("id", each.id)
      .put("sequence", each.place.sequence)
      .put("start", each.place.first - 1)
      .put("end", each.place.last)
      .put("strand", each.strand)
      .finish()
  })
}

fn blocks(links: [Link], new_edition: Str, query: Map<Text, Text>) -> List<Text>? {
  if (query["from"] is not "v1" | "v3") or query["to"] != new_edition { return none }
  found = links.filter(each => {
    side = if query["side"] == "from" { each.from } else { each.to }
    each.edition == query["from"]
      and side.overlaps(query["sequence"], number(query["start"]), number(query["end"]))
  })

  found.map(each => {
    json.object()
      .raw("from", each.from.json())
      .raw("to", each.to.json())
      .put("strand", each.strand)
      .put("score", each.score)
      .finish()
  })
}

fn Place.json(self) -> Text {
  json.object().put("sequence", @sequence).put("start", @first).put("end", @last).finish()
}
