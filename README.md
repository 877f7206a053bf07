# Where This Cookie Goes

A web page that takes Set-Cookie headers apart. It shows which ones a browser accepts, which replace each other, and which go with a given request. There's no server, and what you paste is only saved in the tab's session storage.

1. Give the address that sent a response, and paste its Set-Cookie lines. Whole headers from DevTools, or a whole response from `curl -i` or `curl -v`, work too. A chain of redirects from `curl -iL` gets a trail, which shows what each step sends. Add later responses to see cookies replaced and deleted.
2. Each line gets a card, which its repeats share, and a tree of hosts and paths shows how far each cookie reaches.
3. Type a request's address or pick it in the tree, and say where it comes from and when. You get the Cookie header, the reasons for each cookie that's left behind, and often a line that would get there.

Undo brings back whatever an example, a fresh start or removing a response took away, and Redo brings back what Undo did, until you next do one of those three. A reload keeps what's on the page, but not those steps.

It's written in Stet, whose pages are experimental. It has only been tried in Chromium.

    stet run --watch    # serves the page
    stet prove          # proves the claims
    stet test           # runs the tests, which need Chromium
    stet release        # writes the site to site/dist

In site/src, rules/ decides what happens to a cookie, words/ explains it, and views/ draws it.

## How a paste is read

Each response box is judged by itself.

- **With a status line anywhere in it, only what's labeled Set-Cookie is a cookie.** Its other lines, such as a body, are skipped. A status line begins with `HTTP/`, a version, a space and a three-digit code, after any indentation and curl's `< `, which may follow its progress meter or its clock.
- **A status line also counts where other text runs into it with no space,** as curl's progress meter or a body with no final newline does, if the next line that isn't blank is a header. Of several on such a line, the last counts. It doesn't count on a line that itself begins as a header or a `name=value` does, or that's the value below a Set-Cookie label.
- **That rule has a limit.** A status line is missed after a space, with no header below it, or after a body's last line that begins like `error: 1` or `ok=1`. Put it on a line of its own. And a body that quotes a response, as in `<pre>HTTP/1.1 302 Found` above a header, is taken to begin one.
- With no status line, a bare `name=value` is a cookie too.
- **DevTools puts each name above its value,** which may look like a cookie, as `max-age=0` does. A paste is taken for such a copy if it has Set-Cookie, Cache-Control, Content-Length, Content-Type or Date on a line by itself. There, a bare `name=value` is skipped if the line above could be a name, such as `cookie`, `:path` or `Request URL`.
- The label may be in any case. Its value follows a colon or a tab, or is on the next line that isn't blank.
- **A labeled line counts wherever it stands,** even after a blank line, since a double-spaced paste can't be told from a body that quotes a header. So a body's line that begins with `Set-Cookie:` gets a card.
- Below Vary or a name that ends in `-Headers`, `Set-Cookie` may be that header's value. So a name that follows it isn't a cookie.
- A server can send an empty `Set-Cookie:`. So it doesn't take a line such as `Name: value` for its value, unless that name has a dot or other rare punctuation (see [Limits](#limits)). In a paste with a status line, nor does it take a status line, one of curl's remarks or the body. Two things can't be told from a value, though: the body's first line in a double-spaced paste, and the next name in a copy from DevTools.
- **Each status line begins a new response.** Whatever comes before the first, or a box with none, is one response.
- **A response's Date is its first that can be read,** above or below its cookies. None borrows another's. The label may take any form that Set-Cookie's may, and the value is read as an Expires date is. An empty Date takes no value from a line below it that looks like a header or a cookie, as a date that begins with its time of day does.
- A body's line that's labeled Date can't be told from a header, so it counts if no Date came before it.
- Clear-Site-Data's label is found as Date's is, in a body too, and every one counts.
- **A response's Location is its first that isn't empty.** The label is found as Date's is, in a body too. An empty one takes no value from a header below it, with the same exception as an empty Set-Cookie. Below `Location:`, an address such as `mailto:ann`, with a scheme and no `//`, looks like a header and is missed. In a copy from DevTools, the next name can't be told from a relative address, unless it's Location or one of the five above.

One rule must always hold: a status line that counts after other text gives the verdicts, trail and Cookie header that it would on a line of its own, and no labeled cookie line is lost to it.

## How redirects are followed

- **A redirect is a 301, 302, 303, 307 or 308 that has a Location.** The next response comes from there, resolved as a browser would against the address that redirected. Any other response keeps the address before it. No other box's address changes.
- **The chain stops at a Location that isn't an http or https address that the page can read.** A caution quotes it, and names the cookie lines in the box's later responses, which get no cards. A relative Location from a ws or wss address stops it too.
- A box with several status lines is cautioned only if one follows a response that's neither a redirect nor a 1xx. What comes before the first status line counts as such a response only if it has a cookie line, so curl's remarks don't.
- **A box with a redirect and a readable address has a trail.** Step 1 is the request to its address, and each Location that's followed adds a step, even if its response wasn't pasted. A step has every response up to the next redirect, and that one. Its address is shown without the query, and the cookies that came back with their final verdicts, or as repeated.
- **A step names the cookies that it sends,** by number and name, in the header's order. The numbers are those of the lines that had set them then. The Cookie header follows, and is folded if it's over 80 bytes. Where a step's number times the cookies that it sends is over 3,600, the names are plain text that opens to give their links, which keeps a huge chain quick to draw.
- **A step gives the two-minute caution exactly where the answer would,** with nothing to open. It names the same cookies, though together, where the answer has a caution for each.
- **A step sees the cookies as they stood then,** from earlier boxes and steps, and so do its suggested lines. No time passes, and nothing is restarted or blocked, whatever the request's form says.
- **Chrome gives up at about 20 redirects,** so a chain that reaches 20 has a caution. All are still judged, as are steps that Chrome would block or upgrade to https.

If the box's checkbox is ticked, every step is another site's fetch. Otherwise it depends on how the chain began, which is saved with the box:

- **A link on the first address's site,** the default. A step on that site, with the same scheme, is same-site, even after a detour. Any other is another site's link. A host with no site, such as localhost, counts by itself, and wss counts as https, and ws as http.
- **The address bar.** Every step is same-site.
- **Another site's link.** So is every step.
- **Another site's POST form.** So is every step, until a redirect that's a 301, 302 or 303. From there on they're another site's link.

Two rules must always hold:

- A step sends exactly what the answer would give for that request, had only the responses before it been pasted. Nothing later ever changes what it sends.
- A chain gives the same verdicts and final Cookie header as its responses would in separate boxes, each with its own address.

## How repeated lines are shown

This only changes what's shown. Every line keeps its number, and is still judged by itself.

- **Lines that are the same, character for character, share one card,** in one box or several. The label and the spaces around the line don't count.
- **That's the last copy's card,** with its number, its place and its verdict. It gives each earlier copy's number, line and address. More than three are folded.
- **A copy whose cookie is still in the browser keeps its card, though.** The same line from another host or folder can make a separate cookie, and a later copy may be rejected. Sharing would then send a cookie that has no card, or whose card says Rejected. Earlier copies that made that same cookie share the card that's kept.
- **Each of a line's cards says how many times it came in all,** and which other cards have the rest, even if it lists no copy itself.
- A card doesn't speak of replacing its own copies. It names each other line that any of its copies replaced or deleted.
- An earlier copy's own verdict is given beside it, unless a copy replaced it or the card says the same. So is any reason for rejecting it that the card doesn't give.
- The answer's lists name only lines that have cards. In a trail, and in the list below a box, an earlier copy stays where it came, and says "Repeated as #N". Picking it anywhere leads to card N.

Two rules must always hold:

- No line goes missing. Each either has a card, or is named on exactly one shared card.
- Where no line is repeated, each has its own card, and sharing changes nothing in the cards or the answer.

## What's proved

The proofs have three limits in common:

- **They're about the page's own rules.** That Chrome follows the same rules is only tested, and [Limits](#limits) lists cases where it doesn't. The page's store of cookies, called the jar below, never drops one for lack of room or for Clear-Site-Data.
- **Telling where each response begins is only tested.** If a status line is missed, as one can be after other text, its redirect isn't followed, and its cookies count as part of the response above. They may then get the wrong address or Date.
- They don't show that the page always finishes, or that it can't panic.

### From a header to a request

These hold for every header and address, once they've been read from text. Most of the claims are in [promises.stet](site/src/rules/promises.stet).

- A cookie without a Domain goes to no host but the one that set it, so it never reaches a subdomain. One with a Domain goes no further than that domain and its subdomains.
- No cookie leaves the site that set it, even for a subdomain that's another site, as x.s3.amazonaws.com is below amazonaws.com. A site is the sender's host or a parent of it. Which parent, by the Public Suffix List, is only tested.
- A Path matches only at a slash, so a cookie for /app never goes to /apple. With no Path, a cookie stays in its sender's folder.
- Max-Age beats Expires. Whichever counts sets the lifetime, up to 400 days, and the cookie isn't sent after it. With neither, it isn't sent after a restart.
- A Strict cookie never goes with another site's request, and a Lax one only with a link. Another site's fetch or frame gets only SameSite=None cookies, and can set no others.
- A Secure cookie only comes from, and goes to, https, wss or this machine. SameSite=None and Partitioned are rejected without Secure.
- A line whose name and value come to over 4,096 bytes is rejected.
- A Partitioned cookie from a site's own page never goes with another site's fetch or frame, or between http and https.
- **A sound line makes a cookie.** It's sound if it breaks none of the rules above, has a name that doesn't begin with `__`, and has no control character. If it has a Domain, that has to be in ASCII, and be the sender's host, its site or a domain between them. A Domain from a host with no site, such as localhost or an IP address, isn't covered.
- **That cookie goes with same-site requests to every host that's in its Domain and its site, and every path under its Path,** until it ends or is replaced. So it reaches a subdomain, and one for /app reaches /app/x. With no Domain or no Path, it goes to its sender's host or folder. For a Secure cookie, this covers only https requests. It doesn't cover a cookie that was set inside another site's page, or a Partitioned one that came over plain http.
- **Each reason for leaving a cookie behind is given when it's true, and only then.** They are the host, the path, Secure, expiry, a restart, SameSite, a partition and blocked third parties. The sentence for each is only tested.
- Of the cookies that are sent, those picked for the two-minute caution are exactly those that SameSite would leave behind at 2 minutes. Showing it, in the answer and in a trail, is only tested.
- A stored cookie is sent if there's no such reason, and is otherwise left behind. Longer paths are sent first.

### Verdicts and the jar

These hold for any list of responses. They rest on the claims in [history.stet](site/src/rules/history.stet) and [jar.stet](site/src/rules/jar.stet).

- Each cookie line that's found gets one verdict, in order, and is judged by its own response's address. A box whose address can't be read gets none, and nor does a line beyond where its chain stops.
- A line's lifetime is its Max-Age, whatever the Date. Otherwise it's Expires less the Date that was found for its line, or with none, less your clock. Either is cut to 400 days.
- **A line with a Date makes the same cookie, or breaks the same rules, on any day.** Its verdict also depends on the other lines, and that the verdicts are the same on any day is only tested. A response with no Date still goes by your clock, even where it replaces or deletes such a cookie.
- **A line's verdict is Accepted exactly when its cookie is in the jar,** from which it's sent or left behind as above. No other line's cookie is sent, and none is sent without a line.
- A cookie stays Accepted until a later line with the same name, domain, path and partition gets through. So cookies with the same name and different paths stay separate, and so do one for a host alone and one for its subdomains too.
- That later line deletes the cookie if it has itself expired, and otherwise replaces it. The two lines name each other.
- A line that the rules refuse is Rejected, and a sound one from a secure address never is. One from an insecure address never replaces or deletes a Secure cookie, and may be Rejected for having the name of one.
- **A line whose Domain isn't ASCII sets, replaces and deletes nothing,** and is never Rejected for what that Domain names. It's Not judged if it's otherwise sound, and no line without such a Domain ever is.
- A site, or a host that has none, is found to be too full exactly when it has over 180 cookies in the jar, and its count is right. Likewise, its Partitioned cookies in one partition are found to be too large exactly when their names and values come to over 10,240 bytes, and that total is right. Showing the cautions is only tested.

### Shared cards

These hold for any list of responses, once each line's text has been found and its label is gone. The claims are in [copies.stet](site/src/rules/copies.stet).

- **No line goes missing.** Each either has its own card or is named on exactly one later copy's card, and never both.
- A line has its own card exactly when it's the last copy or its cookie is still in the jar. So every cookie that's sent or left behind by the answer has its own card, which is Accepted.
- Any other line is named on its last copy's card, or on the card of a copy that made the same cookie. Choosing between those two is only tested.
- A card's count takes in every copy of its line, and the cards that it points to are exactly the others that show one.
- **Where no line is repeated, every line has its own card, in order, and no card names a copy.** That the cards and the answer then read as they would with no sharing is only tested.

### Chains and trails

These hold once a paste's cookie lines, status codes and Locations have been found. The claims are in [chain.stet](site/src/rules/chain.stet) and [trail.stet](site/src/rules/trail.stet).

- **All of a response's lines come from one address.** That's the box's for the first response, and it changes only after a 301, 302, 303, 307 or 308 that has a Location. It's then where that Location leads from the address that redirected, and the chain stops exactly when the page can't follow it. Working out where a Location leads is only tested.
- There's a step for the box's address and for each Location that's followed. Its kind of request is as given above, with no time passed, no restart and no blocking.
- **A step sees the same jar that the answer would if only the cookie lines of earlier boxes and steps had been pasted.** So nothing later changes what it sends.
- **The same cookie lines, in the same order and with the same senders and Dates, give the same verdicts and the same jar,** however they're divided among boxes.

The last two assume that a response's text gives the same cookie lines and Dates in a box of its own, or with the later responses cut off. That's only tested. Text above the first status line is an exception, since its bare `name=value` lines would count in a box of their own.

### The tree

- **A cookie's lane is dark exactly where a request to that row would leave the cookie behind for its host or path.** For a same-site https request that's made straight away, the lit lanes are the cookies that are sent, apart from those partitioned under another site or under plain http.
- The request has a row, whatever was last picked. So does each stored cookie's own domain and path, unless no request can spell that path. Telling which paths those are is only tested.

### Pastes

These hold for every paste, once it's been split into lines and their indentation and curl's margin are gone. The claims are in [paste.stet](site/src/rules/paste.stet). Recognizing a label, a header's name and a copy from DevTools is only tested.

- If a status line was found, every cookie has a label on its own line, or on the last line above that isn't blank.
- **With no status line, a cookie that has no label is a whole `name=value` line.** Its name has no space or tab inside it, and none of `< > { } " ?`. In a copy from DevTools, it's never the line below a header's name.
- Every line of the form `Set-Cookie: name=value` is read as a cookie, once and in order, whatever surrounds it. The label's other forms are only tested.
- So is every bare `name=value` whose name has only letters, digits, `-`, `_` and `.`, unless the paste has a status line or is taken for a copy from DevTools.
- No cookie's line is also taken for a status line, even if it has one in it.
- A line that isn't blank or a lone label is either read as a cookie or listed as skipped.
- **Each cookie is given the first readable Date in its own response,** or none if that has none, and never another response's. Recognizing a Date and reading its value are only tested.
- Each status line begins one response, which runs to the next, and has its own first Location and never another's. Recognizing a Location that isn't empty, and reading a status code, are only tested.

### Storage

None of the page's event handlers or background tasks writes to local storage, or saves a file in the browser's storage. Those claims are in [app.stet](site/src/app.stet), and rest on Stet's experimental model of a page. It doesn't cover the browser's other ways to keep data, which the page doesn't use.

## What's only tested

- The rest of reading a paste, including empty headers and which lines are a Date or a Location.
- That a status line means the same after other text as on a line of its own.
- Reading attributes, dates and addresses, noticing control characters, and turning the request's form into a request.
- Resolving a Location, which codes and cookies a step says came back, and when a box gets a caution.
- Finding Clear-Site-Data, and its caution.
- Public suffixes, name prefixes, which reasons a rejected line is given, and when plain http may set a namesake of a Secure cookie.
- The Cookie header's text, and the order of cookies whose paths are equally long.
- How the tree's rows nest, its made-up subdomains, and that picking a row asks about that row.
- What a shared card says of its copies, and that picking a copy leads there.
- That quoted text is shown as it was pasted.
- Undo, Redo and saving.
- Everything that's drawn, and all the wording.

A suggested line is tested too. Each time before it's shown, it's checked to get there and to overwrite no other cookie.

The rules are compared with two plain models on generated responses. [One](site/src/rules/model.tests) has SameSite, Secure, partitions, default paths, Dates, passing time and restarts, and [the other](site/src/rules/history.tests) has more hosts and paths. They're also compared with [Cookie headers that Chromium 156 really sent](site/src/rules/recorded.txt), and `slow/chromium.py` plays those cases in Chromium again. The recorded cases don't cover the passing of time, restarts, blocked third parties or redirects. [Generated chains](site/src/rules/trail.tests) are compared with their responses in separate boxes, step by step.

## What it assumes

- **The browser is Chrome,** where browsers or RFC 6265bis differ. A missing SameSite is Lax, except that it goes with another site's POST form for its first two minutes. localhost is secure. Firefox and Safari differ in places.
- **The responses have just arrived,** in order, in a browser that had no cookies. So "1 hour later" is an hour after they arrived, whatever their Dates say.
- **An Expires is counted from its own response's Date,** as in Chrome. The lifetime is Expires less Date, up to 400 days, and if that's zero or less, the line has expired. Max-Age still wins. With no Date that can be read, your clock is used, so a line from an old log needs its Date pasted with it. In either date, a year after 9999 is read as 9999.
- **"Another site" is always the same one,** which matters for Partitioned cookies.
- **Public suffixes are as of February 2023.** To update them, replace site/src/vendor/public_suffix_list.dat, which is the [Public Suffix List](https://publicsuffix.org), unchanged, under the Mozilla Public License 2.0.
- **Blocking third parties only affects the request,** and not which cookies a frame could set.
- **A caution or a count never changes a verdict or a Cookie header.**
- **It doesn't work out which cookies a full jar loses.** When more than 180 Accepted cookies belong to one site, counting its subdomains, the answer has a caution that names the site and the count, wherever and whenever the request goes. It has one that names the site and the total when the names and values of one site's Accepted Partitioned cookies in one partition come to over 10,240 bytes. A host with no site counts by itself.
- **It doesn't delete what Clear-Site-Data does.** Where a response from a secure address has that header with `"cookies"` or `"*"` in its list, quotes included, the answer has a caution, wherever and whenever the request goes. It names the label's line, the address and the site. Chrome deletes all of that site's cookies there, its subdomains' and that response's own included. A host with no site counts by itself.
- It doesn't model restored sessions, HSTS, redirects by a script or a Refresh, or cookies that scripts set.
- **An address's path is shown as a browser sends it,** so a backtick or a space there is percent-encoded. A cookie's own Path and Domain keep the characters that were pasted.
- **An international host or Domain has to be in its `xn--` form.** Where the Domain that counts has a character outside ASCII, the line is Not judged, and sets, replaces and deletes nothing. If it breaks a rule that it would break whatever its Domain named, it's Rejected for that reason alone. Whether plain http would overwrite a Secure cookie depends on the Domain, so that isn't such a rule.

## Limits

In these cases a verdict or a Cookie header differs from Chrome's, with no caution.

- A cookie in a 1xx response, such as 103 Early Hints, is Accepted and sent, though Chrome ignores it.
- A Domain that has become a public suffix since February 2023, such as ngrok-free.app, is Accepted, though Chrome rejects it.
- If a pasted body has a line that begins with `Set-Cookie:`, that line is taken for a header, and can replace a real cookie.
- A Date's time zone is ignored. So `Date: Mon, 01 Jan 2024 11:00:00 +0100` is read as 11:00 GMT, and an Expires that's counted from it comes an hour early.
- A header that's folded onto a second line loses the attributes on that line, as `Set-Cookie: a=1;` does with an indented `Path=/app` below it.
- A header with a dot or other rare punctuation in its name, such as `X-App.debug: 1`, is taken for the value of an empty `Set-Cookie:` or `Location:` above it.
- In a copy from DevTools, such a name isn't recognized either. So `s=2` on the line below `x-app.debug` becomes a cookie, and can replace a real one.
- The Request URL in a copy from DevTools is ignored, so its cookies are credited to the box's address even if that's another.
- Two copies from DevTools in one box share the first's Date, since neither has a status line. So an Expires in the second can get the wrong lifetime.
- The page reads your clock every 30 seconds, so a line with no Date that has only just expired can be Accepted and sent.
- Strict-Transport-Security is ignored, so a Secure cookie is left behind at an http address that Chrome would upgrade to https.

In these cases the verdict is right, but its explanation falls short.

- A Domain such as compute-1.amazonaws.com, from a host below it, is rightly Rejected, but for the wrong reason. The card says that it has to be a parent of the host, which it is. The real fault is that it's a public suffix.
- A failed sign-out's card names only one mismatch, such as the path, even if the domain differs too.
- A suggested line may not cure the whole trouble. A later line may delete it, or an older cookie with the same name may be sent ahead of it.
- A step has the two-minute caution, and none of the answer's others, which are for a name that's sent twice, too many or too large cookies, and Clear-Site-Data.

## Stet's parts

The page uses the starter's look, tree_view, code_view, undo, menus, tooltips and icons. It leaves out:

- data_table, since the only grid is the reach chart, whose rows are a tree. A trail is a list whose order is its point, with nothing to sort or filter.
- toasts, since Undo has to last for as long as the page is open.
- tabs and panes, since the paste and the answer are read together, and stack on a phone.
- combobox, since an address is free text and the tree already offers the known ones.
