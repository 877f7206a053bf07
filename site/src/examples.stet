// Situations to start from, each of which is a common way to lose a session.
import json { Json }
import ./rules/paste_box { PasteBox }
import ./rules/question { Question }

// Everything that's been typed or chosen on the page.
pub data Scenario { boxes: List<PasteBox> = [PasteBox {}], question: Question = Question {} }

// Tabs have always saved their boxes under this name.
pub Scenario is Json { boxes as "responses" }

pub data Example { key title: Text, scenario: Scenario }

fn box(address: Str, lines: [Str], is_embedded: Bool = false) -> PasteBox {
  PasteBox { address, lines: lines.map(line => "Set-Cookie: {line}").join("\n"), is_embedded }
}

fn example(title: Str, take question: Question, take boxes: List<PasteBox>) -> Example {
  Example { title, scenario: Scenario { boxes, question } }
}

const sign_in_elsewhere = """
  HTTP/1.1 302 Found
  Location: https://example.com/callback

  HTTP/1.1 302 Found
  Location: /home
  Set-Cookie: session=1; SameSite=Strict
  Set-Cookie: seen=2; SameSite=Lax

  HTTP/1.1 200 OK
  """

pub const all: List<Example> = [
  example(
    "Signed out on one subdomain",
    Question { address: "https://shop.example.com/app/cart" },
    [
      box("https://example.com/login", [
        "session=8f2c1e; Path=/; Secure; HttpOnly; SameSite=Lax",
        "theme=light; Domain=example.com; Path=/",
        "theme=dark; Domain=example.com; Path=/; Max-Age=2592000",
        "cart=3; Domain=example.com; Path=/app; Max-Age=1800",
        "cart=0; Path=/admin; Max-Age=3600; Expires=Thu, 01 Jan 1970 00:00:00 GMT",
        "token=a91d; Domain=shop.example.com; Path=/; Secure",
      ]),
    ],
  ),
  example("Signing out doesn’t work", Question { address: "https://www.example.com/account" }, [
    box("https://www.example.com/login", [
      "session=8f2c1e; Domain=example.com; Path=/; Secure; HttpOnly",
    ]),
    box("https://www.example.com/logout", ["session=; Path=/; Max-Age=0"]),
  ]),
  example(
    "An old session hides the new one",
    Question { address: "https://example.com/app/inbox" },
    [
      box("https://example.com/app/login", ["session=old; Secure"]),
      box("https://example.com/login", ["session=new; Path=/; Secure"]),
    ],
  ),
  example("/app isn’t /apple", Question { address: "https://example.com/apple" }, [
    box("https://example.com/", [
      "everywhere=1; Path=/",
      "app=1; Path=/app",
      "inbox=1; Path=/app/inbox",
    ]),
  ]),
  example(
    "Signed out after paying",
    Question { address: "https://shop.example.com/paid", origin: :form_post, delay: :five_minutes },
    [
      box("https://shop.example.com/checkout", [
        "session=8f2c1e; Path=/; Secure; HttpOnly",
        "csrf=77b0; Path=/; Secure; SameSite=Strict",
        "order=1042; Path=/paid; Secure; SameSite=None; Max-Age=900",
      ]),
    ],
  ),
  example("A session lost between redirects", Question { address: "https://example.com/" }, [
    PasteBox { address: "https://id.example.org/password", lines: sign_in_elsewhere },
  ]),
  example(
    "A widget on someone else’s site",
    Question {
      address: "https://chat.example.com/messages",
      origin: :embedded,
      blocks_third_parties: true,
    },
    [
      box("https://chat.example.com/login", ["session=8f2c1e; Path=/; Secure; SameSite=None"]),
      box(
        "https://chat.example.com/widget",
        ["visitor=41; Path=/", "__Host-chat=c7; Path=/; Secure; SameSite=None; Partitioned"],
        is_embedded: true,
      ),
    ],
  ),
]
