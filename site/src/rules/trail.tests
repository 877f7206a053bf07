// A chain is compared with its responses in separate boxes. Their addresses, and each step's kind
// of request, are worked out here by hand.
import ./chain { Start }
import ./helpers { play, response }
import ./paste_box { PasteBox }
import ./question { Question }
import ./request { Origin }

// Two roots are same-site just if they have the same `site`.
table Root | written: Str             | site: Int {
  apex     | "https://example.com"    | 1
  id       | "https://id.example.com" | 1
  plain    | "http://example.com"     | 2
  other    | "https://example.org"    | 3
}

type Place { root: Root, is_in_app: Bool }

fn Place.text(self) -> Text { "{@root.written}{if @is_in_app { "/app/x" } else { "/x" }}" }

type Target = absolute(Place) | into_app | up | same_page | unreadable

fn Target.location(self) -> Text {
  match self {
    :absolute(place) => place.text()
    :into_app => "/app/x"
    :up => "../x"
    :same_page => "?next=https://example.net/"
    :unreadable => "myapp://done"
  }
}

fn Target.seen_from(self, here: Place) -> Place? {
  match self {
    :absolute(place) => place
    :into_app => Place { ..here, is_in_app: true }
    :up => Place { ..here, is_in_app: false }
    :same_page => here
    :unreadable => none
  }
}

table Status | code: Int | redirects: Bool | keeps_post: Bool {
  found      | 302       | true            | false
  moved      | 301       | true            | false
  see_other  | 303       | true            | false
  temporary  | 307       | true            | true
  permanent  | 308       | true            | true
  hints      | 103       | false           | true
  created    | 201       | false           | true
}

table Setting | written: Str {
  plain       | "a=1"
  changed     | "a=2"
  deletion    | "a=; Max-Age=0"
  secure      | "a=3; Path=/; Secure; SameSite=None"
  wide        | "b=1; Domain=example.com; SameSite=Lax"
  strict      | "b=2; SameSite=Strict"
  partitioned | "b=3; Secure; SameSite=None; Partitioned"
  dated       | "b=4; Expires=1 Jan 2024 11:00:00"
}

type Served { status: Status, target: Target?, settings: List<Setting>, has_date: Bool }

fn Served.text(self) -> Text {
  headers = response(@status.code, @target?.location() else "", @settings.map(one => one.written))
  if @has_date { "{headers}Date: 1 Jan 2024 10:00:00\n" } else { headers }
}

type Visit { first: Place, start: Start, is_embedded: Bool, served: List<Served> }

fn Visit.whole(self) -> PasteBox {
  PasteBox {
    address: @first.text(),
    lines: @served.map(one => one.text()).join("\n"),
    is_embedded: @is_embedded,
    start: @start,
  }
}

fn Visit.question(self, here: Place, is_post: Bool) -> Question {
  origin: Origin = match @start {
    _ if @is_embedded => :embedded
    :own_link => if here.root.site == @first.root.site { :same_site } else { :link }
    :address_bar => :same_site
    :other_link => :link
    :other_form => if is_post { :form_post } else { :link }
  }

  Question { address: here.text(), origin }
}

type Hop { question: Question, boxes_before: Int, served: List<Served> = [] }

// Adds a box for each response, and returns the requests that were made.
fn Visit.split(self, edit boxes: List<PasteBox>) -> List<Hop> {
  var here = @first, is_post = true
  var hops: List<Hop> = [Hop { question: @question(here, is_post), boxes_before: boxes.size }]
  for one in @served {
    boxes.push(PasteBox { address: here.text(), lines: one.text(), is_embedded: @is_embedded })
    hops[hops.size - 1].served.push(one)
    if one.status.redirects and one.target is some(target) {
      here = target.seen_from(here) else break
      is_post = is_post and one.status.keeps_post
      hops.push(Hop { question: @question(here, is_post), boxes_before: boxes.size })
    }
  }

  hops
}

type Visits = List<Visit> where it.size <= 3

test "a chain gives the same verdicts and jar as its responses in separate boxes" (visits: Visits) {
  var boxes = List<PasteBox>()
  for visit in visits { _ = visit.split(edit boxes) }
  (whole, apart) = (play(visits.map(visit => visit.whole())), play(boxes))
  expect whole.entries.map(entry => (entry.sender, entry.outcome, whole.fate(entry)))
    == apart.entries.map(entry => (entry.sender, entry.outcome, apart.fate(entry)))
  expect whole.jar == apart.jar
}

test "a step is the answer to its request, given only the responses before it" (visits: Visits) {
  chains = visits.map(visit => visit.whole())
  played = play(chains)
  var boxes = List<PasteBox>()
  for index, box in chains {
    hops = visits[index].split(edit boxes)
    followed = box.read().followed else panic("that's a valid address")
    found = steps(played, index, box, followed)
    expect found.size == hops.size
    for at, hop in hops {
      expect hop.question.request() == found[at].asked
      expect found[at].jar == play(boxes[..hop.boxes_before]).jar
      expect found[at].codes == hop.served.map(one => one.status.code)
      expect found[at].entries.map(entry => entry.line.text[..])
        == hop.served.flat_map(one => one.settings).map(one => one.written)
    }
  }
}
