# Reviews

## 2027-01-08, at 9813e89

I drove the built page in Chromium 156, and sent the same responses to a real Chromium from a local server.

- 300 generated chains, with repeated lines and four ways of beginning, agreed on all 1,343 Cookie headers. Every line had a card or was named on just one.
- I tried real output from curl 7.88 in 11 forms, about 40 odd responses and 21 odd Locations.
- I found no fault in picking the tree's rows, removing a box, Undo and Redo, a reload, markup in a value or a phone's width.
- Nothing panicked. A 2 MB body took 1 s, 5,000 repeated lines 1.5 s, and 180 cookies with one name 4.5 s.

### Bugs, worst first

**1. A status line that curl prints in the middle of a line is missed, so cookies are credited to the wrong host, with no caution.** In a terminal, `curl -L -D - -o /dev/null URL` prints its progress meter just before the first one. Paste this from `https://login.example.com/`, and request `https://app.example.com/home`:

      0     0    0     0    0     0      0      0 --:--:-- --:--:-- --:--:--     0HTTP/1.1 302 Found
    Location: https://app.example.com/home

    HTTP/1.1 200 OK
    Set-Cookie: session=abc; Path=/

- Right: `Cookie: session=abc`, since app.example.com set it. The page gives that for the same exchange from `curl -iL`. Failing that, a caution.
- Seen: no trail and "0 of 1 cookie would be sent", because "It has no Domain, so it only goes back to login.example.com". That's a false diagnosis of the very trouble that the page is for.

The same happens with `curl -i URL1 URL2` when the first body has no final newline. From and to `https://example.com/`:

    HTTP/1.1 200 OK
    Date: Mon, 01 Jan 2024 10:00:00 GMT
    Set-Cookie: s=1

    {"ok":true}HTTP/1.1 200 OK
    Date: Mon, 01 Jan 2024 10:05:00 GMT
    Set-Cookie: s=; Expires=Mon, 01 Jan 2024 10:04:59 GMT

- Right: #2 deletes #1, since it has expired by its own response's Date, and the box is cautioned for holding two responses.
- Seen: #2 borrows the first Date, is Accepted for "4 minutes 59 seconds", and is sent. There's no caution.

README.md's definition of a status line leaves both out, but it also says that curl's output works and that no response borrows another's Date.

**2. Partitioned cookies that Chrome drops for their total size are said to be sent, with no caution.** From and to `https://example.com/`, paste three lines of the form `s0=VALUE; Secure; SameSite=None; Partitioned; Path=/`, named s0, s1 and s2, where VALUE is 3,500 letters. A large session token is split up in this way.

- Right: only s1 and s2 are sent, as Chromium did, or else there's a caution like that for over 180 cookies. Chromium kept all three when their names and values came to 10,239 bytes, and dropped s0 at 10,242. Without Partitioned it kept all three.
- Seen: three Accepted cards, and "3 of 3 cookies would be sent".

**3. A cookie in a 100 or 103 response is Accepted, though Chrome ignores it.** From and to `https://example.com/`:

    HTTP/1.1 103 Early Hints
    Set-Cookie: early=1

    HTTP/1.1 200 OK
    Set-Cookie: a=1

- Right: `Cookie: a=1`, which is what Chromium sent.
- Seen: `Cookie: early=1; a=1`, with no caution.

**4. A shared card miscounts a line that two hosts sent.** Paste `lb=1` twice from `https://login.example.com/`, and twice more in a box from `https://app.example.com/`.

- Right: README.md has a card say how many times the line came, which is 4. Or it could say that it's only counting its own cookie's copies.
- Seen: #2 and #4 each say "This line came 2 times."

### For the owner to decide

Each of these could be deliberate, and could mislead someone. I saw them all.

- **Clear-Site-Data is skipped like any other header.** After `session=1` from app.example.com and `Clear-Site-Data: "cookies"` from www.example.com, Chromium sends nothing to app.example.com, and the page sends the session. That's one way to be signed out on a subdomain, and README.md doesn't list it among what isn't modeled.
- **The Public Suffix List is four years old.** `a=1; Domain=ngrok-free.app` from a.ngrok-free.app is Accepted and goes to b.ngrok-free.app. Chromium doesn't send it. The page itself doesn't give the list's age.
- **A body can replace the session.** A page that quotes `Set-Cookie: s=example` on a line of its own replaces the real `s`, with no caution.
- **Sharing can hide why a sign-out failed.** After `s=1; Domain=example.com`, the line `s=; Max-Age=0` from example.com says "Doesn't delete #1, because only one has a Domain". If id.example.org then sends that line too, the only reason left is "their domains differ".
- **A Date's time zone is ignored.** With `Date: Mon, 01 Jan 2024 11:00:00 +0100`, an Expires of 10:30:00 GMT that day is Already expired, though Chromium keeps and sends the cookie. HTTP requires GMT, so this is rare.
- **A header that's folded onto a second line loses its attributes.** Below a status line, `Set-Cookie: a=1;` and then an indented `Path=/app` is sent to `/`, which Chromium doesn't do. The second line is only listed as skipped.
- **Undo and then a fresh start lose a paste for good.** Start with your own, paste, press Undo and start again, and neither Undo nor Redo brings that paste back.
