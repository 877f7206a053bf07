# Where This Cookie Goes

This web page explains why a browser does or doesn't send a cookie, as when users keep getting signed out on one subdomain. You paste a response's Set-Cookie lines, and it shows which ones Chrome accepts, which replace each other, and which go with a given request. It has no server, and what you paste is only saved in the tab's session storage.

## Run it

The page is written in Stet, whose pages are experimental, and it has only been tried in Chromium.

    stet run --watch    # serves the page at http://127.0.0.1:8080
    stet prove          # proves the claims
    stet test           # runs the tests, which need Chromium
    stet release        # writes the site to site/dist

## Find out where a cookie goes

1. Press **Start with your own**, and type `https://example.com/login` under **Response from**.
2. Paste these lines into the box below it.

   ```
   Set-Cookie: session=abc; Path=/; Secure
   Set-Cookie: theme=dark; Domain=example.com; Path=/
   ```

3. Type `https://shop.example.com/cart` under **Request to**.

The answer is "1 of 2 cookies would be sent", with the header `Cookie: theme=dark`. It lists `session` as left behind, and gives the reason: "It has no Domain, so it stays on example.com and never reaches a subdomain." Open **A line that would get there**, and it suggests `Set-Cookie: session=abc; Path=/; Secure; Domain=example.com`.

Each line also gets a card, which takes it apart and gives its verdict, such as Accepted or Rejected. A tree of hosts and paths shows how far each cookie reaches, and picking a row sends the request there. You can also say which site the request comes from, and when it's made.

You can paste whole headers from DevTools, or a whole response from `curl -i` or `curl -v`. A chain of redirects from `curl -iL` gets a trail, whose steps show what each request sent. Press **Add a later response** for another box, to see cookies replaced and deleted.

## What is proved

The proofs are about the page's own rules, and not about Chrome. They don't show that the page always finishes, or that it can't panic.

- **Every rule under [Accepting and sending](#accepting-and-sending) and [Verdicts](#verdicts) is proved,** for all headers, addresses and boxes, once they've been read from text.
- **Every line of the form `Set-Cookie: name=value` is read,** once and in order, whatever surrounds it. No cookie's line is also taken for a status line. Any line that isn't blank or a lone label is either a cookie or listed as skipped.
- **A cookie with no label is a whole `name=value` line.** It's never in a paste with a status line, or below a header's name in a copy from DevTools. In any other paste, every such line whose name has only letters, digits, `-`, `_` and `.` is read.
- **Responses are kept apart.** Each status line that's found begins one response, with its own Date, Location and address, and never another's. A chain stops exactly where the page can't follow it.
- **A trail has the right steps,** each with the right kind of request. A step sees just the cookies that the earlier lines left. The same lines, senders and Dates give the same verdicts and cookies, however they're divided among boxes.
- **Sharing cards hides nothing.** No line goes missing, and the right lines have cards, so every stored cookie has an Accepted one. A card's count and the other cards that it points to are right. With no repeats, every line has its own card, in order, and no card names a copy.
- **The right cookies are picked for three cautions:** those for two minutes, a full site and a full partition. Their counts and totals are right too.
- **The tree agrees with the answer.** A cookie's lane is dark exactly where a request to that row would leave it behind for its host or path. For a same-site https request that's made straight away, the lit lanes are the cookies that are sent, apart from those partitioned under another site or plain http. The request always has a row, and so does each stored cookie's own domain and path, unless no request can spell that path.
- **No event handler or background task writes to local storage,** or saves a file in the browser's storage. This rests on Stet's experimental model of a page, and doesn't cover the browser's other ways to keep data, which the page doesn't use.

A suggested line is checked each time before it's shown, to see that it gets there and overwrites no other cookie.

## What is only tested

Everything else is only tested. That includes:

- **That Chrome follows the same rules.** They're compared with [Cookie headers that Chromium 156 really sent](site/src/rules/recorded.txt), which `slow/chromium.py` plays again. Those cases don't cover the passing of time, restarts, blocked third parties or redirects.
- **Recognizing the lines of a paste:** curl's margin, status lines and their codes, a label's other forms, headers' names, empty headers, a copy from DevTools, and each Date, Location and Clear-Site-Data. So it's only tested that a response reads the same after other text, in a box of its own, or with the later ones cut off.
- **Reading text into values:** attributes, control characters, dates, addresses, where a Location leads, and the request's form.
- **The finer rules:** a host's site by the Public Suffix List, name prefixes, a rejected line's reasons, when plain http may set a namesake of a Secure cookie, the order of cookies whose paths are equally long, and that responses with Dates get the same verdicts on any day.
- **All that's drawn and worded.** That takes in the Cookie header's text, when and where a caution shows, what a step says came back, which of two cards names a copy, what a card says of its copies, that a page with no repeats reads as it would with no sharing, which rows the tree nests or makes up, which paths a request can spell, and where picking a row or a copy leads.
- **Undo, Redo and saving.**

The tests also compare the rules with two plain models on generated responses. [One](site/src/rules/model.tests) has SameSite, Secure, partitions, default paths, Dates, passing time and restarts, and [the other](site/src/rules/history.tests) has more hosts and paths. [Generated chains](site/src/rules/trail.tests) are compared with their responses in separate boxes, step by step.

## The rules

The browser is taken to be Chrome, wherever browsers or RFC 6265bis differ. The responses have just arrived, in order, in a browser that had no cookies. So "1 hour later" is an hour after they arrived, whatever their Dates say.

### Rules that must always hold

- A status line that counts after other text gives the verdicts, trail and Cookie header that it would on a line of its own, and no labeled cookie line is lost to it.
- A step sends exactly what the answer would give for that request, had only the responses before it been pasted. Nothing later ever changes what it sends.
- A chain gives the same verdicts and final Cookie header as its responses would in separate boxes, each with its own address.
- No line goes missing. Each either has a card, or is named on exactly one shared card.
- Where no line is repeated, each has its own card, and sharing changes nothing in the cards or the answer.
- A caution or a count never changes a verdict or a Cookie header.

### Accepting and sending

- A cookie without a Domain goes to no host but the one that set it, so it never reaches a subdomain. One with a Domain goes no further than that domain and its subdomains.
- No cookie leaves the site that set it, even for a subdomain that's another site, as x.s3.amazonaws.com is below amazonaws.com. A site is the sender's host or a parent of it.
- A Path matches only at a slash, so a cookie for /app never goes to /apple. With no Path, a cookie stays in its sender's folder.
- Max-Age beats Expires, whatever the Date. Otherwise the lifetime is Expires less the response's Date, or with none, less your clock. Either is cut to 400 days, and a line with zero or less has expired. A cookie isn't sent after its lifetime, or if it has none, after a restart.
- A Strict cookie never goes with another site's request, and a Lax one only with a link. A missing SameSite is Lax, except that it goes with another site's POST form for its first two minutes. Another site's fetch or frame gets only SameSite=None cookies, and can set no others.
- A Secure cookie only comes from, and goes to, a secure address, which is https, wss or this machine, such as localhost. SameSite=None and Partitioned are rejected without Secure.
- A line whose name and value come to over 4,096 bytes is rejected.
- A Partitioned cookie from a site's own page never goes with another site's fetch or frame, or between http and https.
- **A sound line makes a cookie.** It's sound if it breaks none of the rules above, has a name that doesn't begin with `__`, and has no control character. Any Domain has to be in ASCII, and be the sender's host, its site or a domain between them. This doesn't cover a Domain from a host with no site, such as localhost or an IP address.
- **That cookie goes with same-site requests to every host in its Domain and its site, and every path under its Path,** until it ends or is replaced. With no Domain or no Path, it goes to its sender's host or folder. For a Secure cookie, this covers only https requests. It doesn't cover a cookie that was set inside another site's page, or a Partitioned one that came over plain http.
- **Each reason for leaving a cookie behind is given when it's true, and only then.** They are the host, the path, Secure, expiry, a restart, SameSite, a partition and blocked third parties. A stored cookie with no such reason is sent, and longer paths go first.

### Verdicts

- Each cookie line that's found gets one verdict, in order, and is judged by its own response's address. A box whose address can't be read gets none, and nor does a line beyond where its chain stops.
- **A line is Accepted exactly when its cookie is stored.** No other cookie is sent or left behind.
- It stays Accepted until a later line with the same name, domain, path and partition gets through. So cookies with the same name and different paths stay separate, and so do one for a host alone and one for its subdomains too.
- That later line deletes the cookie if it has itself expired, and otherwise replaces it. The two lines name each other.
- A line that the rules refuse is Rejected, and a sound one from a secure address never is. One from an insecure address never replaces or deletes a Secure cookie, and may be Rejected for having the name of one.
- A line whose Domain isn't ASCII sets, replaces and deletes nothing, and is never Rejected for what that Domain names. It's Not judged if it's otherwise sound, and no other line ever is.
- A line with a Date makes the same cookie, or breaks the same rules, on any day.

### Reading a paste

Each box is read by itself.

- **A status line** begins with `HTTP/`, a version, a space and a three-digit code. It may follow indentation and curl's `< `, which may follow its progress meter or its clock. Each begins a new response, and whatever comes before the first, or a box with none, is one response.
- It also counts where other text runs into it with no space, as curl's progress meter or a body with no final newline does, if the next line that isn't blank is a header. Of several on such a line, the last counts. It doesn't count on a line that begins as a header or a `name=value` does, or that's the value below a Set-Cookie label.
- **A label** is the name Set-Cookie, Date, Location or Clear-Site-Data, in any case. Its value follows a colon or a tab, or is on the next line that isn't blank. It counts wherever it stands, even after a blank line, since a paste may be double-spaced.
- **With a status line anywhere in the box, only what's labeled Set-Cookie is a cookie.** With none, a bare `name=value` is one too, if its name has no space or tab inside it, and none of `< > { } " ?`.
- **A copy from DevTools** has each name above its value, which may look like a cookie, as `max-age=0` does. A paste is taken for one if it has Set-Cookie, Cache-Control, Content-Length, Content-Type or Date on a line by itself. There, a bare `name=value` is skipped if the line above could be a name, such as `cookie`, `:path` or `Request URL`.
- Below Vary or a name that ends in `-Headers`, `Set-Cookie` may be that header's value. So a name that follows it isn't a cookie.
- **An empty `Set-Cookie:` or `Location:`** doesn't take a line such as `Name: value` for its value. In a paste with a status line, nor does it take a status line, one of curl's remarks or the body. An empty Date or Clear-Site-Data takes nothing that looks like a header or a cookie. [Limits](#limits) has the exceptions.
- **A response's Date is its first that can be read,** above or below its cookies. It's read as an Expires date is, and in either, a year after 9999 is read as 9999. A response with no Date goes by your clock, even where it replaces or deletes a cookie that had one, so paste an old log's Date with its lines.
- **A response's Location is its first that isn't empty.** Every Clear-Site-Data counts.

### Redirects

- **A redirect is a 301, 302, 303, 307 or 308 that has a Location.** The next response comes from there, resolved as a browser would against the address that redirected. The first has the box's address, and any other keeps the address before it. No other box's address changes.
- **The chain stops** at a Location that isn't an http or https address that the page can read, or that's relative to a ws or wss address.
- **A box with a redirect and a readable address has a trail.** Step 1 is the request to its address, and each Location that's followed adds a step, even if its response wasn't pasted. A step has every response up to the next redirect, and that one. It shows its address without the query, and the cookies that came back with their final verdicts, or as repeated.
- **A step sees the cookies as they stood then,** and so do its suggested lines. No time passes, and nothing is restarted or blocked, whatever the request's form says.
- **A step names the cookies that it sends** in the header's order, by name and by the number of the line that had set each one then. The Cookie header follows, and is folded if it's over 80 bytes. Where a step's number times the cookies that it sends is over 3,600, the names are plain text that opens to give their links, which keeps a huge chain quick to draw.

If the box's checkbox is ticked, every step is another site's fetch. Otherwise it depends on how the chain began, which is saved with the box:

- **A link on the first address's site** is the default. A step on that site, with the same scheme, is same-site, even after a detour, and any other is another site's link. Here wss counts as https, and ws as http.
- From **the address bar,** every step is same-site.
- From **another site's link,** every step is such a link.
- From **another site's POST form,** every step is such a form, until a 301, 302 or 303 makes the rest another site's link.

### Repeated lines

Sharing only changes what's shown. Every line keeps its number, and is still judged by itself.

- **Lines that are the same, character for character, share the last copy's card,** in one box or several. The label and the spaces around the line don't count. The card has that copy's number, place and verdict, and gives each earlier copy's number, line and address. More than three are folded.
- **A copy whose cookie is still stored keeps its card, though,** since the same line from another host or folder can make a separate cookie, and a later copy may be rejected. Earlier copies that made that same cookie share the card that's kept.
- Each of a line's cards says how many times it came in all, and which other cards have the rest, even if it lists no copy itself.
- A card doesn't speak of replacing its own copies. It names each other line that any of its copies replaced or deleted.
- An earlier copy's own verdict is given beside it, unless a copy replaced it or the card says the same. So is any reason for rejecting it that the card doesn't give.
- The answer's lists name only lines that have cards. In a trail, and in the list below a box, an earlier copy stays where it came, and says "Repeated as #N". Picking it anywhere leads to card N.

### Cautions

- **A box with several status lines** is cautioned only if one follows a response that's neither a redirect nor a 1xx. What comes before the first status line counts as such a response only if it has a cookie line, so curl's remarks don't.
- **Where a chain stops,** a caution quotes the Location, and names the cookie lines in the box's later responses.
- **A chain that reaches 20 redirects** is cautioned, since Chrome gives up at about that many. Every step is still judged.
- **The two-minute caution** is for exactly those sent cookies that SameSite would leave behind at 2 minutes. The answer has one for each. A step gives it exactly where the answer would, with nothing to open, but names the cookies together.

The answer has these three wherever and whenever the request goes:

- **Clear-Site-Data** is cautioned if it comes from a secure address with `"cookies"` or `"*"` in its list, quotes included. The caution names the label's line, the address and the site. Chrome deletes all of that site's cookies there, its subdomains' and that response's own included.
- **A full site** has more than 180 Accepted cookies, counting its subdomains. The caution names the site and the count.
- **A full partition** is one where the names and values of a site's Accepted Partitioned cookies come to over 10,240 bytes. The caution names the site and the total.

### Addresses, Undo and saving

- A host with no site, such as localhost, counts by itself, both in a trail and in the cautions.
- An address's path is shown as a browser sends it, so a backtick or a space there is percent-encoded. A cookie's own Path and Domain, and other quoted text, keep the characters that were pasted.
- Undo brings back whatever an example, a fresh start or removing a box took away. Redo brings back what Undo did, until you next do one of those three. A reload keeps what's on the page, but not those steps.

## Limits

The page leaves these things out.

- It doesn't model Firefox or Safari, restored sessions, redirects by a script or a Refresh, or cookies that scripts set.
- It never drops a cookie for lack of room or for Clear-Site-Data, and only gives a caution.
- "Another site" is always the same one, which matters for Partitioned cookies.
- Blocking third parties only affects the request, and not which cookies a frame could set.
- A step is judged even if Chrome would block it or upgrade it to https.
- An international host or Domain has to be in its `xn--` form. If the Domain that counts isn't ASCII, the line is only Rejected for a rule that it would break whatever that Domain named. Overwriting a Secure cookie from plain http isn't such a rule.

It can misread these pastes.

- A status line is missed after a space, or after other text if no header is below it, or after a body's last line that begins like `error: 1` or `ok=1`. Its redirect then isn't followed, and its cookies may get the address or Date of the response above. Put it on a line of its own.
- A body that quotes a response, as in `<pre>HTTP/1.1 302 Found` above a header, is taken to begin one.
- A body's line that begins with a label is taken for a header. So `Set-Cookie:` there can replace a real cookie, and `Date:` counts if no Date came before it.
- Text above the first status line loses its bare `name=value` lines, though they would count in a box of their own.
- A header that's folded onto a second line loses the attributes on that line, as `Set-Cookie: a=1;` does with an indented `Path=/app` below it.
- A header with a dot or other rare punctuation in its name, such as `X-App.debug: 1`, is taken for the value of an empty `Set-Cookie:` or `Location:` above it. An empty Date or Clear-Site-Data can take it too.
- In a copy from DevTools, such a name isn't recognized either. So `s=2` on the line below `x-app.debug` becomes a cookie, and can replace a real one.
- An empty `Set-Cookie:` takes the body's first line for its value in a double-spaced paste, and the next name in a copy from DevTools. An empty Location takes that name for a relative address, unless it's Location or one of the five that mark such a copy.
- A value that looks like a header is missed on the line below its label. That happens to an address with a scheme and no `//` below `Location:`, such as `mailto:ann`, and to a Date that begins with its time of day.
- The Request URL in a copy from DevTools is ignored, so its cookies are credited to the box's address even if that's another.
- Two copies from DevTools in one box share the first's Date, since neither has a status line. So an Expires in the second can get the wrong lifetime.

In these cases a verdict or a Cookie header differs from Chrome's, with no caution.

- A cookie in a 1xx response, such as 103 Early Hints, is Accepted and sent, though Chrome ignores it.
- Public suffixes are as of February 2023. So a Domain that has become one since, such as ngrok-free.app, is Accepted, though Chrome rejects it.
- A Date's time zone is ignored. So `Date: Mon, 01 Jan 2024 11:00:00 +0100` is read as 11:00 GMT, and an Expires that's counted from it comes an hour early.
- The page reads your clock every 30 seconds, so a line with no Date that has only just expired can be Accepted and sent.
- Strict-Transport-Security is ignored, so a Secure cookie is left behind at an http address that Chrome would upgrade to https.

In these cases the verdict is right, but its explanation falls short.

- A Domain such as compute-1.amazonaws.com, from a host below it, is rightly Rejected, but for the wrong reason. The card says that it has to be a parent of the host, which it is. The real fault is that it's a public suffix.
- A failed sign-out's card names only one mismatch, such as the path, even if the domain differs too.
- A suggested line may not cure the whole trouble. A later line may delete it, or an older cookie with the same name may be sent ahead of it.
- A step has the two-minute caution, and none of the answer's others, which are for a name that's sent twice, a full site or partition, and Clear-Site-Data.

## The code

In site/src, rules/ decides what happens to a cookie, words/ explains it, and views/ draws it. A `PasteBox` is read once into a `Reading`, which has a `Response` for each status line. Each cookie line becomes an `Entry` in the `History`, and some entries get a card. Most claims about cookies are in [promises.stet](site/src/rules/promises.stet), and the rest are beside the code that they cover.

To update the public suffixes, replace site/src/vendor/public_suffix_list.dat. It's the [Public Suffix List](https://publicsuffix.org), unchanged, under the Mozilla Public License 2.0.

The page uses the starter's look, and Stet's tree_view, code_view, undo, menus, tooltips and icons. It leaves out:

- data_table, since the only grid is the reach chart, whose rows are a tree. A trail is a list whose order is its point, with nothing to sort or filter.
- toasts, since Undo has to last for as long as the page is open.
- tabs and panes, since the paste and the answer are read together, and stack on a phone.
- combobox, since an address is free text and the tree already offers the known ones.
