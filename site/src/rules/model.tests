// A plain model of a browser, which shares no helper with the rules. It has every attribute that
// decides where a cookie goes, and few hosts and paths, so that lines often meet. The model in
// history.tests has more of those.
import ./helpers { play }
import ./history { Fate }
import ./paste_box { PasteBox }
import ./question { Delay, Question }
import ./request { Obstacle, Origin }

table Host | written: Str {
  apex     | "example.com"
  shop     | "shop.example.com"
}

table Folder | written: Str {
  root       | "/"
  app        | "/app"
}

table Page | written: Str           | default_folder: Folder | is_in_app: Bool {
  home     | "/"                    | :root                  | false
  app      | "/app"                 | :root                  | true
  app_home | "/app/"                | :app                   | true
  inbox    | "/app/inbox?next=/a/b" | :app                   | true
  apple    | "/apple"               | :root                  | false
}

// Each date is that long after `noon`.
table Span     | seconds: Int | date: Str {
  past         | -1           | "Fri, 08 Jan 2027 11:59:59 GMT"
  zero         | 0            | "Fri, 08 Jan 2027 12:00:00 GMT"
  minute       | 60           | "Fri, 08 Jan 2027 12:01:00 GMT"
  over_an_hour | 3601         | "Fri, 08-Jan-27 13:00:01 GMT"
  week         | 604_800      | "Fri, 15 Jan 2027 12:00:00 GMT"
  two_years    | 63_158_400   | "Mon, 08 Jan 2029 12:00:00 GMT"
}

table minutes_in(delay: Delay) -> Int {
  :at_once      => 0
  :minute       => 1
  :five_minutes => 5
  :half_hour    => 30
  :hour         => 60
  :eight_hours  => 480
  :day          => 1440
  :week         => 10_080
  :month        => 43_200
  :year         => 525_600
  :longest      => 576_000
}

table Policy | written: Str        | allows_links: Bool {
  missing    | ""                  | true
  strict     | "; SameSite=Strict" | false
  lax        | "; SameSite=Lax"    | true
  open       | "; SameSite=None"   | true
}

type Name = a | b
type Value = x | y
type Route = https | http | frame

type Step {
  name: Name,
  value: Value,
  route: Route,
  host: Host,
  page: Page,
  has_domain: Bool,
  path: Folder?,
  max_age: Span?,
  expires: Span?,
  date: Span?,
  policy: Policy,
  is_secure: Bool,
  is_partitioned: Bool,
}

type Visit {
  is_https: Bool,
  origin: Origin,
  delay: Delay,
  is_after_restart: Bool,
  blocks_third_parties: Bool,
}

fn Step.box(self) -> PasteBox {
  var line = "Set-Cookie: {@pair()}{@policy.written}"
  if @has_domain { line.add("; Domain=example.com") }
  if @path is some(folder) { line.add("; Path={folder.written}") }
  if @max_age is some(span) { line.add("; Max-Age={span.seconds}") }
  if @expires is some(span) { line.add("; Expires={span.date}") }
  if @is_secure { line.add("; Secure") }
  if @is_partitioned { line.add("; Partitioned") }
  if @date is some(span) { line.add("\nDate: {span.date}") }

  scheme = if @route == :http { "http" } else { "https" }
  PasteBox {
    address: "{scheme}://{@host.written}{@page.written}",
    lines: line,
    is_embedded: @route == :frame,
  }
}

fn Visit.question(self, host: Host, page: Page) -> Question {
  Question {
    address: "{if @is_https { "https" } else { "http" }}://{host.written}{page.written}",
    origin: @origin,
    delay: @delay,
    is_after_restart: @is_after_restart,
    blocks_third_parties: @blocks_third_parties,
  }
}

fn Step.pair(self) -> Text { "{@name.name}={@value.name}" }
fn Step.folder(self) -> Folder { @path else @page.default_folder }

fn Step.lifetime(self) -> Int? {
  if @max_age is some(span) { return span.seconds }
  (try @expires).seconds - (@date else :zero).seconds
}

fn Step.partition(self) -> Route? {
  if @is_partitioned { @route } else { none }
}

fn Step.identity(self) -> (Name, Host?, Folder, Route?) {
  (@name, if @has_domain { none } else { some(@host) }, @folder(), @partition())
}

fn Step.is_valid(self) -> Bool {
  if @route == :frame and @policy != :open { return false }
  if @is_secure { @route != :http } else { @policy != :open and not @is_partitioned }
}

fn Step.is_over(self, delay: Delay) -> Bool {
  @lifetime() is some(seconds) and (delay == :longest or seconds <= minutes_in(delay) * 60)
}

// One of the two hosts is always within the other, so only the folders can keep them apart.
fn Step.blocks(self, new: Step) -> Bool {
  @is_secure
    and not @is_partitioned
    and new.route == :http
    and @name == new.name
    and (@folder() == :root or new.folder() == :app)
}

fn Step.reasons(self, visit: Visit, host: Host, page: Page) -> List<Obstacle> {
  is_framed = visit.origin == :embedded
  route: Route = if is_framed { :frame } else if visit.is_https { :https } else { :http }
  is_allowed = match visit.origin {
    :same_site => true
    :link => @policy.allows_links
    :form_post => @policy == :open or (@policy == :missing and minutes_in(visit.delay) < 2)
    :embedded => @policy == :open
  }

  var found = List<Obstacle>()
  if not @has_domain and host != @host { found.push(:host) }
  if @folder() == :app and not page.is_in_app { found.push(:path) }
  if @is_secure and not visit.is_https { found.push(:insecure) }
  if @is_over(visit.delay) { found.push(:expired) }
  if @lifetime() is none and visit.is_after_restart { found.push(:session_ended) }
  if not is_allowed { found.push(:same_site) }
  if @is_partitioned and route != @route { found.push(:partition) }
  if not @is_partitioned and is_framed and visit.blocks_third_parties { found.push(:third_party) }
  found
}

type Held { number: Int, step: Step }

// `held` has the oldest cookie first.
type Browser { held: List<Held> = [], fates: List<Fate> = [] }

fn Browser.receive(edit self, step: Step) {
  if not step.is_valid() or @held.any(one => one.step.blocks(step)) {
    @fates.push(:refused)
    return
  }

  new = Held { number: @fates.size + 1, step }
  is_over = step.is_over(:at_once)
  at = @held.find_where(one => one.step.identity() == step.identity()) else {
    @fates.push(if is_over { :expired } else { :stored })
    if not is_over { @held.push(new) }
    return
  }

  gone = @held.remove(at)
  if is_over {
    @fates[gone.number - 1] = :deleted_by(new.number)
    @fates.push(:deletes(gone.number))
  } else {
    @fates[gone.number - 1] = :replaced_by(new.number)
    @fates.push(:stored)
    @held.insert(if gone.step.value == step.value { at } else { @held.size }, new)
  }
}

test "the verdicts, the reasons and the Cookie header are a plain browser's" (
  steps: List<Step>,
  visit: Visit,
) {
  var browser = Browser {}
  for step in steps { browser.receive(step) }
  played = play(steps.map(step => step.box()))
  expect played.entries.map(entry => played.fate(entry)) == browser.fates

  for host in Host.all {
    for page in Page.all {
      asked = visit.question(host, page).request() else panic("that's a valid address")
      expect played.jar.cookies.map(held => (held.number, request.obstacles(held, asked)))
        == browser.held.map(one => (one.number, one.step.reasons(visit, host, page)))

      going =
        browser.held.map(one => one.step).filter(step => step.reasons(visit, host, page).is_empty())
      in_order =
        going.filter(step => step.folder() == :app) + going.filter(step => step.folder() == :root)
      expect request.header_value(request.sent(played.jar.cookies, asked))
        == in_order.map(step => step.pair()).join("; ")
    }
  }
}

test "responses that have a Date give the same verdicts and jar on any day" (
  steps: List<(Step, Span)>,
  clock: u32,
) {
  boxes = steps.map(((step, date)) => Step { ..step, date }.box())
  (today, another_day) = (play(boxes), play(boxes, now: Moment.from_seconds(clock)))
  expect today.entries == another_day.entries and today.jar == another_day.jar
}
