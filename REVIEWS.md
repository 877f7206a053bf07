# Reviews

## 2027-01-08, at 9813e89

I drove the built page in Chromium 156, and sent the same responses to a real Chromium from a local server.

- 300 generated chains, with repeated lines and four ways of beginning, agreed on all 1,343 Cookie headers. Every line had a card or was named on just one.
- I tried real output from curl 7.88 in 11 forms, about 40 odd responses and 21 odd Locations.
- I found no fault in picking the tree's rows, removing a box, Undo and Redo, a reload, markup in a value or a phone's width.
- Nothing panicked. A 2 MB body took 1 s, 5,000 repeated lines 1.5 s, and 180 cookies with one name 4.5 s.

### Bugs, worst first

**1. A status line that curl prints in the middle of a line is missed, so cookies are credited to the wrong host, with no caution.** In a terminal, `curl -L -D - -o /dev/null URL` prints its progress meter just before the first one. Paste this from `https://login.example.com/`, and request `https://app.example.com/home`:

      0     0    0     0    0     0      0      0 --:--:-- --:--:-- --:--:--     0HTTP/1.1 302 Found
    Location: https://app.example.com/home

    HTTP/1.1 200 OK
    Set-Cookie: session=abc; Path=/

- Right: `Cookie: session=abc`, since app.example.com set it. The page gives that for the same exchange from `curl -iL`. Failing that, a caution.
- Seen: no trail and "0 of 1 cookie would be sent", because "It has no Domain, so it only goes back to login.example.com". That's a false diagnosis of the very trouble that the page is for.

The same happens with `curl -i URL1 URL2` when the first body has no final newline. From and to `https://example.com/`:

    HTTP/1.1 200 OK
    Date: Mon, 01 Jan 2024 10:00:00 GMT
    Set-Cookie: s=1

    {"ok":true}HTTP/1.1 200 OK
    Date: Mon, 01 Jan 2024 10:05:00 GMT
    Set-Cookie: s=; Expires=Mon, 01 Jan 2024 10:04:59 GMT

- Right: #2 deletes #1, since it has expired by its own response's Date, and the box is cautioned for holding two responses.
- Seen: #2 borrows the first Date, is Accepted for "4 minutes 59 seconds", and is sent. There's no caution.

README.md's definition of a status line leaves both out, but it also says that curl's output works and that no response borrows another's Date.

**2. Partitioned cookies that Chrome drops for their total size are said to be sent, with no caution.** From and to `https://example.com/`, paste three lines of the form `s0=VALUE; Secure; SameSite=None; Partitioned; Path=/`, named s0, s1 and s2, where VALUE is 3,500 letters. A large session token is split up in this way.

- Right: only s1 and s2 are sent, as Chromium did, or else there's a caution like that for over 180 cookies. Chromium kept all three when their names and values came to 10,239 bytes, and dropped s0 at 10,242. Without Partitioned it kept all three.
- Seen: three Accepted cards, and "3 of 3 cookies would be sent".

**3. A cookie in a 100 or 103 response is Accepted, though Chrome ignores it.** From and to `https://example.com/`:

    HTTP/1.1 103 Early Hints
    Set-Cookie: early=1

    HTTP/1.1 200 OK
    Set-Cookie: a=1

- Right: `Cookie: a=1`, which is what Chromium sent.
- Seen: `Cookie: early=1; a=1`, with no caution.

**4. A shared card miscounts a line that two hosts sent.** Paste `lb=1` twice from `https://login.example.com/`, and twice more in a box from `https://app.example.com/`.

- Right: README.md has a card say how many times the line came, which is 4. Or it could say that it's only counting its own cookie's copies.
- Seen: #2 and #4 each say "This line came 2 times."

### For the owner to decide

Each of these could be deliberate, and could mislead someone. I saw them all.

- **Clear-Site-Data is skipped like any other header.** After `session=1` from app.example.com and `Clear-Site-Data: "cookies"` from www.example.com, Chromium sends nothing to app.example.com, and the page sends the session. That's one way to be signed out on a subdomain, and README.md doesn't list it among what isn't modeled.
- **The Public Suffix List is four years old.** `a=1; Domain=ngrok-free.app` from a.ngrok-free.app is Accepted and goes to b.ngrok-free.app. Chromium doesn't send it. The page itself doesn't give the list's age.
- **A body can replace the session.** A page that quotes `Set-Cookie: s=example` on a line of its own replaces the real `s`, with no caution.
- **Sharing can hide why a sign-out failed.** After `s=1; Domain=example.com`, the line `s=; Max-Age=0` from example.com says "Doesn't delete #1, because only one has a Domain". If id.example.org then sends that line too, the only reason left is "their domains differ".
- **A Date's time zone is ignored.** With `Date: Mon, 01 Jan 2024 11:00:00 +0100`, an Expires of 10:30:00 GMT that day is Already expired, though Chromium keeps and sends the cookie. HTTP requires GMT, so this is rare.
- **A header that's folded onto a second line loses its attributes.** Below a status line, `Set-Cookie: a=1;` and then an indented `Path=/app` is sent to `/`, which Chromium doesn't do. The second line is only listed as skipped.
- **Undo and then a fresh start lose a paste for good.** Start with your own, paste, press Undo and start again, and neither Undo nor Redo brings that paste back.

## 2027-01-08, at a173db0

A second review of the same code, in Chromium 156, looking where the first didn't. Its findings aren't repeated here.

- I sent generated lines with odd names, paths, hosts and attributes to the built page and to a real Chromium. They agreed on all 993 Cookie headers, 336 of them with third parties blocked. Each of 194 suggested lines got there when it was sent next.
- About 60 handwritten lines agreed too, on the size limits, prefixes, IP addresses, odd Domains and dates, and so did the lifetimes that Chromium stored.
- I pasted a real copy from DevTools' Headers panel, text in the forms that wget, Node, Python and PowerShell print, and control and invisible characters.
- I found no fault in picking a row again, Ctrl+Z in a box, or the checkboxes and menus after removing a box and Undo.
- Nothing panicked. 2,000 values of one cookie took 7 s to load. With 180 paths on each of 20 hosts, a keystroke took 2 s.

### Bugs, worst first

All three are small.

**1. In a copy from DevTools, a header with a dot in its name can become a cookie.** From and to `https://example.com/`:

    set-cookie
    s=1
    x-app.debug
    s=2

- Right: one card, and `Cookie: s=1`. A dot is allowed in a header's name, and README.md says that a bare `name=value` is skipped if the line above could be a name.
- Seen: #1 is Replaced by #2, and the answer is `Cookie: s=2`, with no caution. A real copy from DevTools with the header `X-A.b: k=v` likewise got a cookie `k`.

**2. A Domain is rejected for breaking a rule that it keeps.** Paste `s=1; Domain=compute-1.amazonaws.com` from `https://ec2-1-2-3-4.compute-1.amazonaws.com/`, which is the form of an EC2 machine's default name.

- Right: Rejected, as in Chromium, because that Domain is a public suffix and would reach other people's sites.
- Seen: Rejected, with the one reason "A Domain has to be the sender's own host name or a parent of it, with no port or wildcard." It is a parent, and has neither, so the user is left with nothing to mend.

**3. A line that has just expired is Accepted and sent, for up to 30 seconds.** Load the page and wait 20 seconds. Then, from and to `https://example.com/`, paste `s=1` and `s=; Expires=DATE`, where DATE is 5 seconds ago. A sign-out that expires its cookie "now" looks like this.

- Right: #2 deletes #1, and there's no Cookie header, since with no Date README.md goes by your clock.
- Seen: `Cookie: s=`, and a lifetime of "16 seconds … counted by your clock". The answer changed by itself about 10 seconds later.

### For the owner to decide

Each of these could be deliberate, and could mislead someone. I saw them all on the page.

- **A trail leaves out the two-minute caution.** After `session=1; Secure`, add a box with a 302 that began with another site's POST form. Step 1 sends the session, with no caution. The answer to that same request warns that Chrome only sends it for 2 minutes, which is the trouble in the example "Signed out after paying".
- **A DevTools copy's Request URL isn't compared with its box's address.** "Add a later response" fills in the last box's address, say login.example.com. Paste a copy with `Request URL`, `https://app.example.com/home`, `set-cookie` and `s=1; Path=/` on four lines, and request app.example.com. The page blames the missing Domain, with no caution.
- **Two DevTools copies in one box share the first's Date,** since they have no status lines. With Dates of 10:00:00 and 10:05:00, the second's `s=; Expires=` 10:04:59 is Accepted and sent. There's no caution about the two Dates.
- **A suggested line may not cure the trouble.** Both of these are from example.com, with the request going to app.example.com.
  - After `s=1` and `s=; Domain=example.com; Max-Age=0`, it suggests `s=1; Domain=example.com`. Put in place of line 1, that's Deleted by #2.
  - After `s=new`, and `s=old` from app.example.com, it suggests `s=new; Domain=example.com`. Sent next, that gives `s=old; s=new`, and the suggestion doesn't say that the old one would come first.
- **Why a sign-out failed can be told in part, or not at all.** After `s=1; Domain=example.com; Path=/`, the line `s=; Max-Age=0` from /auth/logout only says "their paths differ", though its Domain is wrong too. If the session is set again later, a failed sign-out no longer names it, and says "no earlier cookie here matches it".
- **A pasted Strict-Transport-Security header gets no caution.** A 302 that has one, sets `s=1; Secure` and leads to `http://example.com/home` leaves the cookie behind at step 2. README.md says that HSTS isn't modeled, but the page doesn't.
- **The tree's labels can be lost.** At 390 pixels, /auth/realms/x and /auth/realms/x/account on login.eu.staging.example.com read "/aut…" and "/au…". At 1,400 pixels with 40 cookies, scrolling to the last lanes takes every label out of sight.
