# Where This Cookie Goes

A web page that takes Set-Cookie headers apart. It shows which ones a browser accepts, which replace each other, and which go with a given request. There's no server, and what you paste is only saved in the tab's session storage.

1. Give the address that sent a response, and paste its Set-Cookie lines. Whole headers from DevTools, or a whole response from `curl -i` or `curl -v`, work too. Add later responses to see cookies replaced and deleted.
2. Each line gets a card, and a tree of hosts and paths shows how far each cookie reaches.
3. Type a request's address or pick it in the tree, and say where it comes from and when. You get the Cookie header, the reasons for each cookie that's left behind, and often a line that would get there.

It's written in Stet, whose pages are experimental. It has only been tried in Chromium.

    stet run --watch    # serves the page
    stet prove          # proves the claims
    stet test           # runs the tests, which need Chromium
    stet release        # writes the site to site/dist

In site/src, rules/ decides what happens to a cookie, words/ explains it, and views/ draws it.

## How a paste is read

Each response box is judged by itself.

- **With a status line anywhere in it, only what's labeled Set-Cookie is a cookie.** Its other lines, such as a body, are skipped. A status line begins with `HTTP/`, a version, a space and a three-digit code, after any indentation and curl's `< `.
- With no status line, a bare `name=value` is a cookie too.
- **DevTools puts each name above its value,** which may look like a cookie, as `max-age=0` does. A paste is taken for such a copy if it has Set-Cookie, Cache-Control, Content-Length, Content-Type or Date on a line by itself. There, a bare `name=value` is skipped if the line above could be a name, such as `cookie`, `:path` or `Request URL`.
- The label may be in any case. Its value follows a colon or a tab, or is on the next line that isn't blank.
- **A labeled line counts wherever it stands,** even after a blank line, since a double-spaced paste can't be told from a body that quotes a header. So a body's line that begins with `Set-Cookie:` gets a card.
- A server can send an empty `Set-Cookie:`. So in a paste with a status line, it doesn't take another header, a status line, one of curl's remarks or the body for its value. If that paste is double-spaced, though, the body's first line can't be told from a value.

## What's proved

These hold for every header and address, once they've been read from text. Most of the claims are in [promises.stet](site/src/rules/promises.stet).

- A cookie without a Domain goes to no host but the one that set it, so it never reaches a subdomain. One with a Domain goes no further than that domain and its subdomains.
- A Path matches only at a slash, so a cookie for /app never goes to /apple.
- Max-Age beats Expires. It sets the lifetime, up to 400 days, and the cookie isn't sent after it.
- Storing a cookie leaves alone every cookie with another name, domain or path. One that it replaces or deletes is gone.
- A Strict cookie never goes with another site's request, and a Lax one only with a link. Another site's fetch or frame gets only SameSite=None cookies.
- A Secure cookie only goes to a secure address. Which addresses count as secure is only tested.
- Each stored cookie is either sent or left behind, and longer paths are sent first.
- A well-formed cookie with a plain name, Secure, Path=/ and a Max-Age, and no Domain or Partitioned, is accepted from an https page. It goes with same-site https requests to that host until it expires.

These hold for every paste, once it's been split into lines and their indentation and curl's `< ` are gone. The claims are in [paste.stet](site/src/rules/paste.stet).

- If a status line was found, every cookie has a label on its own line, or on the last line above that isn't blank. Recognizing status lines and labels is only tested.
- Every line of the form `Set-Cookie: name=value` is read as a cookie, once and in order, whatever surrounds it. The label's other forms are only tested.

## What's only tested

- The rest of reading a paste, including bare cookies, empty headers and the list of skipped lines.
- Reading attributes, dates and addresses, and playing the lines into the jar in order.
- The default path, public suffixes, name prefixes, partitions, restarts, and the reasons for rejecting a line.
- Everything that's drawn, including the tree and the wording.
- Suggested lines. Each is also checked against the rules before it's shown.

The rules are compared with a plain model on generated responses, and with [Cookie headers that Chromium 156 really sent](site/src/rules/recorded.txt). `slow/chromium.py` plays those cases in Chromium again. They don't cover the passing of time, restarts or blocked third parties.

## What it assumes

- **The browser is Chrome,** where browsers or RFC 6265bis differ. A missing SameSite is Lax, except that it goes with another site's POST form for its first two minutes. localhost is secure. Firefox and Safari differ in places.
- **The responses have just arrived,** in order, in a browser that had no cookies. An Expires date is compared with your clock, though Chrome would correct it by the response's Date header.
- **"Another site" is always the same one,** which matters for Partitioned cookies.
- **Public suffixes are as of February 2023.** To update them, replace site/src/vendor/public_suffix_list.dat, which is the [Public Suffix List](https://publicsuffix.org), unchanged, under the Mozilla Public License 2.0.
- It doesn't model a full jar, restored sessions, HSTS, redirects, or cookies that scripts set. An international host has to be typed in its `xn--` form.

## Stet's parts

The page uses the starter's look, tree_view, code_view, menus, tooltips and icons. It leaves out:

- data_table, since the only grid is the reach chart, whose rows are a tree.
- toasts, since Undo has to last until the next edit and not for a fixed time.
- tabs and panes, since the paste and the answer are read together, and stack on a phone.
- combobox, since an address is free text and the tree already offers the known ones.
