// What Chromium 156 really sent, as recorded by slow/chromium.py. A # starts with an empty jar,
// `from` names the request that the next `set` lines answer, and `ask` gives a Cookie header.
// After `date`, the responses have that Date header in place of the true time.

# Domains
from same_site https://www.example.com/
set host=1
set own=1; Domain=www.example.com
set parent=1; Domain=.EXAMPLE.com
set sibling=1; Domain=app.example.com
set child=1; Domain=a.www.example.com
set suffix=1; Domain=com
set star=1; Domain=*.example.com
set port=1; Domain=example.com:443
set quoted=1; Domain="example.com"
set trailing=1; Domain=example.com.
set dots=1; Domain=..example.com
set dot=1; Domain=.
set empty=1; Domain=
set emptied=1; Domain=example.com; Domain=
ask same_site https://www.example.com/ => host=1; own=1; parent=1; empty=1; emptied=1
ask same_site https://a.www.example.com/ => own=1; parent=1
ask same_site https://app.example.com/ => parent=1
ask same_site http://example.com:8080/ => parent=1
ask same_site https://notexample.com/ =>
ask same_site https://www.example.com./ =>

# Public suffixes and this machine
from same_site https://shop.example.co.uk/
set a=1; Domain=co.uk
set b=1; Domain=example.co.uk
ask same_site https://example.co.uk/ => b=1
from same_site https://x.s3.amazonaws.com/
set c=1; Domain=amazonaws.com
ask same_site https://x.s3.amazonaws.com/ =>
from same_site https://compute.amazonaws.com/
set wildcard=1; Domain=amazonaws.com
ask same_site https://compute.amazonaws.com/ =>
from same_site https://github.io/
set d=1; Domain=github.io
ask same_site https://github.io/ => d=1
ask same_site https://ada.github.io/ =>
from same_site http://localhost:3000/
set e=1; Domain=localhost; Secure
set f=1; Domain=.localhost
from same_site http://app.localhost:3000/
set g=1; Domain=localhost
ask same_site http://localhost:4000/ => e=1; f=1
ask same_site http://app.localhost:3000/ =>
from same_site http://127.0.0.1:3000/
set h=1; Domain=127.0.0.1; Secure
set i=1; Domain=0.0.1
ask same_site http://127.0.0.1:3000/ => h=1

# A subdomain that's another site
from same_site https://www.amazonaws.com/
set a=1; Domain=amazonaws.com; Secure
ask same_site https://aws.amazonaws.com/ => a=1
ask same_site https://s3.amazonaws.com/ =>
ask same_site https://x.s3.amazonaws.com/ =>
from same_site http://x.s3.amazonaws.com/
set a=2
ask same_site https://x.s3.amazonaws.com/ => a=2

# Paths
from same_site https://example.com/auth/login?next=/a/b
set root=1; Path=/
set default=1
set relative=1; Path=app
set undone=1; Path=/; Path=
set app=1; Path=/app
set slash=1; Path=/app/
set star=1; Path=/*
set space=1; Path=/a b
set escaped=1; Path=/a%20b
set dotted=1; Path=/x/../app
ask same_site https://example.com/auth => default=1; relative=1; undone=1; root=1
ask same_site https://example.com/app => app=1; root=1
ask same_site https://example.com/app/inbox => slash=1; app=1; root=1
ask same_site https://example.com/apple => root=1
ask same_site https://example.com/APP => root=1
ask same_site https://example.com/app%2Finbox => root=1
ask same_site https://example.com/app/../a%20b => escaped=1; root=1

# Lifetimes
from same_site https://example.com/
set a=1; Max-Age=600; Expires=Thu, 01 Jan 1970 00:00:00 GMT
set b=1; Expires=Fri, 01 Jan 2100 00:00:00 GMT; Max-Age=0
set c=1; Max-Age=-1
set d=1; Max-Age=1h; Expires=Thu, 01 Jan 1970 00:00:00 GMT
set e=1; Expires=2001-01-01T00:00:00Z
set f=1; Expires=Monday, 01-Jan-01 00:00:00 GMT
set g=1; Expires=0
set h=1; Max-Age=99999999999999999999999
set i=1; Max-Age=0.5
set j=1; Max-Age=0; Max-Age=x
set k=1; Max-Age=+0
ask same_site https://example.com/ => a=1; e=1; g=1; h=1; i=1; j=1

# Ways to write an Expires date's day
from same_site https://example.com/
set a=1; Expires=9 Jun 2001 10:18:14
set b=1; Expires=09 Jun 2001 10:18:14
set c=1; Expires=009 Jun 2001 10:18:14
set d=1; Expires=9th Jun 2001 10:18:14
set e=1; Expires=0 Jun 2001 10:18:14
set f=1; Expires=31 Jun 2001 10:18:14
ask same_site https://example.com/ => c=1; d=1; e=1; f=1

# Ways to write an Expires date's month
from same_site https://example.com/
set a=1; Expires=9 Jun 2001 10:18:14
set b=1; Expires=9 JUNE 2001 10:18:14
set c=1; Expires=9 Ju 2001 10:18:14
set d=1; Expires=9 junk 2001 10:18:14
set e=1; Expires=9 6 2001 10:18:14
ask same_site https://example.com/ => c=1; e=1

# Ways to write an Expires date's year
from same_site https://example.com/
set a=1; Expires=9 Jun 2001 10:18:14
set b=1; Expires=9 Jun 01 10:18:14
set c=1; Expires=9 Jun 1 10:18:14
set d=1; Expires=9 Jun 0 10:18:14
set e=1; Expires=9 Jun 001 10:18:14
set f=1; Expires=9 Jun 69 10:18:14
set g=1; Expires=9 Jun 70 10:18:14
set h=1; Expires=9 Jun 100 10:18:14
set i=1; Expires=9 Jun 1600 10:18:14
set j=1; Expires=9 Jun 02001 10:18:14
set k=1; Expires=9 Jun 002001 10:18:14
set l=1; Expires=9 Jun 2001AD 10:18:14
set m=1; Expires=9 Jun 10000 10:18:14
ask same_site https://example.com/ => f=1; k=1; l=1; m=1

# Ways to write an Expires date's time
from same_site https://example.com/
set a=1; Expires=9 Jun 2001 10:18:14
set b=1; Expires=9 Jun 2001 1:2:3
set c=1; Expires=9 Jun 2001 010:018:014
set d=1; Expires=9 Jun 2001 10:18:14Z
set e=1; Expires=9 Jun 2001 10:18:14.5
set f=1; Expires=9 Jun 2001 10:18:14:15
set g=1; Expires=9 Jun 2001 10:18
set h=1; Expires=9 Jun 2001 24:00:00
set i=1; Expires=9 Jun 2001 10:18:60
ask same_site https://example.com/ => d=1; f=1; g=1; h=1; i=1

# Stray words before an Expires date's year
from same_site https://example.com/
set a=1; Expires=Jun 09 10:18:14 GMT 2100
set b=1; Expires=Jun 09 10:18:14 GMT+01:00 2100
set c=1; Expires=Jun 09 10:18:14 +0000 2100
set d=1; Expires=Jun 09 10:18:14 01st 2100
set e=1; Expires=Jun 09 10:18:14 11:22:33 2100
set f=1; Expires=Jun 09 10:18:14 123456 2100
ask same_site https://example.com/ => a=1; b=1; d=1; e=1; f=1

# Replacing and deleting
from same_site https://example.com/
set a=1; Secure; HttpOnly
set a=2
set a=3; Domain=example.com
set a=4; Path=/app
set A=5
ask same_site https://example.com/app => a=4; a=2; a=3; A=5
set a=; Max-Age=0
ask same_site https://example.com/app => a=4; a=3; A=5
set a=6; Domain=example.com
ask same_site https://example.com/app => a=4; A=5; a=6
set A=5; Max-Age=600
ask same_site https://example.com/app => a=4; A=5; a=6

# Secure
from same_site https://example.com/
set a=1; Secure; Path=/app
set p=1; Secure; Partitioned
from same_site http://example.com/
set a=2; Path=/app
set a=3; Path=/app/x; Domain=example.com
set a=4; Path=/
set b=1; Secure
set c=1; Secure=false
set p=2
ask same_site https://example.com/app/x => a=1; p=1; a=4; p=2
ask same_site http://example.com/app/x => a=4; p=2

# Names and prefixes
from same_site https://example.com/
set __Host-a=1; Secure; Path=/
set __Host-b=1; Secure
set __Host-c=1; Secure; Path=/; Domain=example.com
set __secure-d=1
set __Http-e=1; Secure
set __Http-f=1; Secure; HttpOnly
set __Host-Http-g=1; Secure; Path=/
set =bare
set =__Host-h
set =i=1
set quoted="x;y"
set joined=1, second=2
ask same_site https://example.com/ => __Host-a=1; __Http-f=1; bare; quoted="x; joined=1, second=2

# Secure and __Host- from each kind of host
from same_site http://localhost/
set a=1; Secure
set __Host-b=1; Secure; Path=/; Domain=localhost
ask same_site http://localhost/ => a=1
from same_site http://localhost./
set a=1; Secure
set __Host-b=1; Secure; Path=/; Domain=localhost.
ask same_site http://localhost./ => a=1
from same_site http://app.localhost./
set a=1; Secure
set __Host-b=1; Secure; Path=/; Domain=app.localhost.
ask same_site http://app.localhost./ => a=1
from same_site http://127.0.0.1/
set a=1; Secure
set __Host-b=1; Secure; Path=/; Domain=127.0.0.1
ask same_site http://127.0.0.1/ => a=1; __Host-b=1
from same_site http://10.0.0.1/
set a=1; Secure
set __Host-b=1; Secure; Path=/; Domain=10.0.0.1
ask same_site http://10.0.0.1/ =>
from same_site https://10.0.0.1/
set a=1; Secure
set __Host-b=1; Secure; Path=/; Domain=10.0.0.1
ask same_site https://10.0.0.1/ => a=1; __Host-b=1
from same_site https://github.io/
set a=1; Secure
set __Host-b=1; Secure; Path=/; Domain=github.io
ask same_site https://github.io/ => a=1
from same_site https://example.com./
set a=1; Secure
set __Host-b=1; Secure; Path=/; Domain=example.com.
ask same_site https://example.com./ => a=1

# Tabs
from same_site https://example.com/
set a	=	1	;	Path	=	/
set b	b=1
set c=1	2
set d=1=	2
set e=1; Secure	x
set f=1; x=y	z
ask same_site https://example.com/ => a=1

# Other sites
from same_site https://example.com/
set strict=1; SameSite=Strict
set lax=1; SameSite=Lax
set unset=1
set typo=1; SameSite=Strikt
set none=1; SameSite=None; Secure
set insecure=1; SameSite=None
set chip=own; SameSite=None; Secure; Partitioned
from embedded https://example.com/
set chip=other; SameSite=None; Secure; Partitioned
set framed=1; SameSite=None; Secure
set framed_lax=1; SameSite=Lax
set framed_unset=1
ask same_site https://example.com/ => strict=1; lax=1; unset=1; typo=1; none=1; chip=own; framed=1
ask link https://example.com/ => lax=1; unset=1; typo=1; none=1; chip=own; framed=1
ask form_post https://example.com/ => unset=1; typo=1; none=1; chip=own; framed=1
ask embedded https://example.com/ => none=1; chip=other; framed=1

# This machine's partitions, by scheme
from same_site http://localhost/
set a=plain; Secure; Partitioned
from same_site https://localhost/
set a=encrypted; Secure; Partitioned
ask same_site http://localhost/ => a=plain
ask link https://localhost/ => a=encrypted

# Expires, by the response's Date
from same_site https://example.com/
set s=old
set gone=old
date Mon, 01 Jan 2024 10:00:00 GMT
set s=new; Expires=Mon, 01 Jan 2024 11:00:00 GMT
set earlier=1; Expires=Mon, 01 Jan 2024 09:00:00 GMT
set aged=1; Max-Age=0; Expires=Mon, 01 Jan 2024 11:00:00 GMT
date Fri, 01 Jan 2100 10:00:00 GMT
set gone=new; Expires=Fri, 01 Jan 2100 10:00:00 GMT
set young=1; Max-Age=3600; Expires=Fri, 01 Jan 2100 09:00:00 GMT
date soon
set past=1; Expires=Mon, 01 Jan 2024 11:00:00 GMT
set future=1; Expires=Fri, 01 Jan 2100 09:00:00 GMT
ask same_site https://example.com/ => s=new; young=1; future=1
