import ./address
import ./helpers { play }
import ./paste_box { PasteBox }
import ./request { Request }

test "each line's fate takes later responses into account" {
  boxes = [
    PasteBox { address: "example.com", lines: "a=1\nb=1\nc=1; Domain=other.test" },
    PasteBox { address: "not an address", lines: "a=9" },
    PasteBox { address: "example.com/x", lines: "a=2\nb=; Max-Age=0\nd=; Max-Age=0" },
  ]
  history = play(boxes)
  expect history.entries.map(entry => history.fate(entry))
    == [:replaced_by(4), :deleted_by(5), :refused, :stored, :deletes(2), :expired]
  expect history.entries.map(entry => entry.box_index) == [0, 0, 0, 2, 2, 2]
}

// The model below is written from the brief alone, with its hosts and paths related by hand.
table Place | host: Str {
  apex      | "example.com"
  app       | "app.example.com"
  deep      | "eu.app.example.com"
  lookalike | "myapp.example.com"
}

table Folder | path: Str {
  root       | "/"
  app        | "/app"
  inbox      | "/app/inbox"
  apple      | "/apple"
}

table holds_place(outer: Place, inner: Place) -> Bool {
  :apex | _     => true
  :app  | :deep => true
  _     | _     => outer == inner
}

table holds_folder(outer: Folder, inner: Folder) -> Bool {
  :root | _      => true
  :app  | :inbox => true
  _     | _      => outer == inner
}

type Name = a | b
type When = past | future

type Step {
  name: Name,
  from: Place,
  domain: Place?,
  folder: Folder,
  max_age: When?,
  expires: When?,
}

fn Step.box(self, value: Int) -> PasteBox {
  var line = "{@name.name}={value}; Path={@folder.path}"
  if @domain is some(place) { line.add("; Domain={place.host}") }
  if @max_age is some(when) { line.add("; Max-Age={if when == :past { 0 } else { 60 }}") }
  if @expires is some(when) {
    line.add("; Expires=1 Jan {if when == :past { 2020 } else { 2028 }} 00:00:00")
  }

  PasteBox { address: @from.host, lines: line }
}

fn Step.is_accepted(self) -> Bool { holds_place(@domain else @from, @from) }

fn Step.identity(self) -> (Name, Place, Bool, Folder) {
  (@name, @domain else @from, @domain is none, @folder)
}

fn Step.goes_to(self, place: Place, folder: Folder) -> Bool {
  has_place = if @domain is some(domain) { holds_place(domain, place) } else { place == @from }
  has_place and holds_folder(@folder, folder) and (@max_age else @expires else :future) == :future
}

test "pasted text gives the same cookies as a plain model" (steps: List<Step>) {
  history = play(List.filled_by(steps.size, i => steps[i].box(i)))
  last_of_each = List.filled_by(steps.size, i => i).filter(i => {
    steps[i].is_accepted()
      and not steps[i + 1..].any(
        later => later.is_accepted() and later.identity() == steps[i].identity()
      )
  })

  for place in Place.all {
    for folder in Folder.all {
      asked = Request { address: address.parse("{place.host}{folder.path}") }
      values = request.sent(history.jar.cookies, asked).filter_map(held => held.value.to_int())
      expect values.sorted() == last_of_each.filter(i => steps[i].goes_to(place, folder))
    }
  }

  stored = history.entries.filter(entry => history.fate(entry) == :stored)
  expect stored.map(entry => entry.number) == history.jar.cookies.map(held => held.number).sorted()
}
