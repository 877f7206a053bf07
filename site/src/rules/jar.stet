// The cookies that a browser holds, and what a new one does to them.
import ./address { site_of, site_or_host }
import ./cookie { Cookie, Partition }
import ./scope { is_under, is_within }

// Chrome drops some of a site's cookies once it has more than this. The jar here drops none.
pub const max_per_site = 180

// Likewise once the names and values of a site's Partitioned cookies in one partition pass this.
pub const max_partition_bytes = 10_240

// The cookies are in the order that they were first created.
pub type Jar { pub readonly cookies: List<Cookie> }
  claim every later in 0..@cookies.size {
    every earlier in 0..later { not is_same_cookie(@cookies[earlier], @cookies[later]) }
  }

// Each `other` is the number of the cookie that was already in the jar.
pub type Effect =
  | added
  | replaced(other: Int)
  | deleted(other: Int)
  | nothing_to_delete
  | blocked_by_secure(other: Int)

pub fn Jar.new() -> Jar { Jar { cookies: [] } }

pub fn is_same_cookie(a: Cookie, b: Cookie) -> Bool {
  a.name == b.name and a.scope == b.scope and a.partition == b.partition
}

pub fn Jar.store(edit self, new: Cookie, is_sender_secure: Bool) -> Effect {
  // A cookie with another name, path, domain or partition is left as it was.
  claim every kept in old @cookies {
    if kept.name != new.name or kept.scope != new.scope or kept.partition != new.partition {
      @cookies.has(kept)
    }
  }

  // The new cookie is kept, and nothing else is added.
  claim if is_sender_secure and not new.lifetime.is_over_after(0) {
    result is :added | :replaced(_)
  }

  claim if result is :added | :replaced(_) { @cookies.has(new) }
  claim every held in @cookies { held == new or (old @cookies).has(held) }

  // Nothing is left of a cookie that was replaced or deleted.
  claim if result is not :blocked_by_secure(_) {
    every held in @cookies {
      if held.name == new.name and held.scope == new.scope and held.partition == new.partition {
        held == new and not new.lifetime.is_over_after(0)
      }
    }
  }

  // The effect says whether there was a match, and which it was.
  claim if result is :replaced(other) | :deleted(other) {
    any held in old @cookies { held.number == other and is_same_cookie(held, new) }
  }

  claim if result is :added | :nothing_to_delete {
    every held in old @cookies { not is_same_cookie(held, new) }
  }

  claim if result is :deleted(_) | :nothing_to_delete { new.lifetime.is_over_after(0) }
  claim if result is :blocked_by_secure(other) {
    not is_sender_secure and identical(self, old self) and any held in @cookies {
      held.number == other and held.name == new.name and held.is_secure
    }
  }

  // Plain http can never replace or delete a Secure cookie.
  claim every kept in old @cookies {
    if kept.is_secure and not is_sender_secure { @cookies.has(kept) }
  }

  if not is_sender_secure and @cookies.first_where(held => protects(held, new)) is some(held) {
    return :blocked_by_secure(held.number)
  }

  is_deletion = new.lifetime.is_over_after(0)
  place = @cookies.find_where(held => is_same_cookie(held, new)) else {
    if is_deletion { return :nothing_to_delete }
    @cookies.push(new)
    return :added
  }

  other = @cookies[place].number
  if not is_deletion and @cookies[place].value == new.value {
    // Chrome lets a replacement keep the old cookie's age only if the value is the same.
    @cookies[place] = new
    return :replaced(other)
  }

  _ = @cookies.remove(place)
  if is_deletion { return :deleted(other) }
  @cookies.push(new)
  :replaced(other)
}

// `store` in a form that claims can call. To a proof, it's none if that call doesn't return.
pub fn Jar.after_storing(self, new: Cookie, is_sender_secure: Bool) -> (Jar, Effect)? {
  var next = copy self
  effect = next.store(new, is_sender_secure)
  (next, effect)
}

// The sites that have too many cookies, each with its count.
pub fn Jar.crowded_sites(self) -> Map<Text, Int> {
  claim every site: Text {
    count = @cookies.count(held => belongs_to(held, site))
    if count > 180 { result.get(site) == count } else { not result.has(site) }
  }

  var counts = Map<Text, Int>()
  for at, held in @cookies {
    invariant every site: Text {
      (counts.get(site) else 0) == @cookies[..at].count(done => belongs_to(done, site))
    }

    counts.get_or_insert(site_or_host(held.site, held.scope.domain), 0) += 1
  }

  counts.retain((_, count) => count > max_per_site)
  counts
}

// The partitions in which a site's cookies are too large, each with their size in bytes.
pub fn Jar.oversized_partitions(self) -> Map<(Text, Partition), Int> {
  claim every site: Text {
    every partition: Partition {
      total = @cookies.sum(held => bytes_in(held, site, partition))
      if partition != :shared and total > 10_240 {
        result.get((site, partition)) == total
      } else {
        not result.has((site, partition))
      }
    }
  }

  var totals = Map<(Text, Partition), Int>()
  for at, held in @cookies {
    invariant every site: Text {
      every partition: Partition {
        (totals.get((site, partition)) else 0)
          == @cookies[..at].sum(done => bytes_in(done, site, partition))
      }
    }

    place = (site_or_host(held.site, held.scope.domain), held.partition)
    totals.get_or_insert(place, 0) += held.name.size + held.value.size
  }

  totals.retain((place, total) => place.1 != :shared and total > max_partition_bytes)
  totals
}

// A plain http response may not overwrite a Secure cookie, or put a namesake in front of it.
fn protects(held: Cookie, new: Cookie) -> Bool {
  (mine, theirs) = (held.scope, new.scope)
  held.is_secure
    and held.name == new.name
    and held.partition == new.partition
    and is_under(theirs.path, mine.path)
    and (is_within(mine.domain, theirs.domain) or is_within(theirs.domain, mine.domain))
    and site_of(mine.domain) == site_of(theirs.domain)
}

spec fn belongs_to(held: Cookie, site: Text) -> Bool {
  held.site == site or (held.site is none and held.scope.domain == site)
}

spec fn bytes_in(held: Cookie, site: Text, partition: Partition) -> Int {
  is_there = belongs_to(held, site) and held.partition == partition
  if is_there { held.name.size + held.value.size } else { 0 }
}
