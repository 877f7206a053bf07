// The requests that a chain of redirects made, each with the cookies as they stood then.
import ./chain { Chain }
import ./history { Entry, History }
import ./jar { Jar }
import ./paste_box { PasteBox }
import ./request { Request }

pub data Step {
  asked: Request,
  // What the browser held when it asked.
  jar: Jar,
  // What came back. There's no code if the response wasn't pasted.
  codes: List<Int>,
  entries: List<Entry>,
}

// `followed` is the chain in `box`, which has this index.
pub fn steps(played: History, index: Int, box: PasteBox, followed: Chain) -> List<Step> {
  claim result.size == followed.addresses.size

  // No time passes, and nothing is restarted or blocked.
  claim every at, one in result {
    one.asked == (Request {
      address: followed.addresses[at],
      origin: followed.origin(at, box.start, box.is_embedded),
      elapsed: 0,
      is_after_restart: false,
      blocks_third_parties: false,
    })
  }

  claim every at, one in result {
    history.jar_after(played.entries[..count_before(played, index, followed, at)]) == one.jar
  }

  codes = followed.codes()
  var found = List<Step>(), held = Jar(), stored = 0
  for step, address in followed.addresses {
    // `held` has had the first `stored` lines, and no others.
    invariant history.jar_after(played.entries[..stored]) == held

    start = count_before(played, index, followed, step)
    end = count_before(played, index, followed, step + 1)
    catch_up(edit held, played, stored, start)
    stored = start
    found.push(Step {
      asked: Request { address, origin: followed.origin(step, box.start, box.is_embedded) },
      jar: held,
      codes: codes[step],
      entries: played.entries[start..end],
    })
  }

  found
}

// Brings the jar as it was after `from` lines up to how it was after `to`.
fn catch_up(edit held: Jar, played: History, from: Int, to: Int) {
  require 0 <= from <= to <= played.entries.size
  proved require history.jar_after(played.entries[..from]) == held

  claim history.jar_after(played.entries[..to]) == held

  for at in from..to {
    invariant history.jar_after(played.entries[..at]) == held

    proof each_beginning_has_a_jar(played.entries, at + 1)
    entry = played.entries[at]
    if entry.outcome is :offered(made, _) { _ = held.store(made, entry.sender.address.is_secure()) }
  }
}

// How many cookie lines had arrived before this step, from earlier boxes and steps.
fn count_before(played: History, index: Int, followed: Chain, step: Int) -> Int {
  claim 0 <= result <= played.entries.size
  claim every at, entry in played.entries {
    (at < result) == is_before(entry, index, followed, step)
  }

  played.entries.partition_point(entry => {
    entry.box_index < index
      or (entry.box_index == index and followed.step_of(entry.line.number) < step)
  })
}

spec fn is_before(entry: Entry, index: Int, followed: Chain, step: Int) -> Bool {
  if entry.box_index == index {
    followed.step_of(entry.line.number) < step
  } else {
    entry.box_index < index
  }
}

// The same cookie lines came in the same order, with the same senders and Dates, in whatever boxes.
spec fn are_alike(ours: [Entry], theirs: [Entry]) -> Bool {
  ours.size == theirs.size and every at, one in ours {
    one.line.text == theirs[at].line.text
      and one.line.date == theirs[at].line.date
      and one.sender == theirs[at].sender
  }
}

// A step's jar is the one that the answer would use, had only the lines before it been pasted. So
// it sends the same cookies, whatever comes later.
pub proof fn a_step_sees_just_what_came_before(
  played: History,
  index: Int,
  box: PasteBox,
  followed: Chain,
  step: Int,
  shorter: History,
) {
  require 0 <= step < followed.addresses.size and shorter.now == played.now
  require are_alike(
    played.entries.filter(entry => is_before(entry, index, followed, step)),
    shorter.entries,
  )

  claim steps(played, index, box, followed)[step].jar == shorter.jar

  spec earlier = played.entries[..count_before(played, index, followed, step)]
  prove earlier == played.entries.filter(entry => is_before(entry, index, followed, step))
  like_lines_end_alike(earlier, shorter.entries, played.now)
}

// How lines are divided among boxes changes no verdict, and no Cookie header.
pub proof fn a_chain_is_as_separate_boxes(whole: History, apart: History) {
  require whole.now == apart.now and are_alike(whole.entries, apart.entries)

  claim whole.jar == apart.jar
  claim every at, entry in whole.entries {
    entry.outcome == apart.entries[at].outcome
      and whole.fate(entry) == apart.fate(apart.entries[at])
  }

  like_lines_end_alike(whole.entries, apart.entries, whole.now)
}

proof fn like_lines_end_alike(ours: [Entry], theirs: [Entry], now: Moment) {
  require are_alike(ours, theirs)
  require every at, one in ours {
    one.number == at + 1 and history.follows_from_its_line(one, now)
  }

  require every at, one in theirs {
    one.number == at + 1 and history.follows_from_its_line(one, now)
  }

  require history.jar_after(ours) is not none and history.jar_after(theirs) is not none

  claim history.jar_after(ours) == history.jar_after(theirs)
  claim every at, one in ours { one.outcome == theirs[at].outcome }

  if ours.size > 0 {
    like_lines_end_alike(ours[..ours.size - 1], theirs[..theirs.size - 1], now)
  }
}

proof fn each_beginning_has_a_jar(entries: [Entry], count: Int) {
  require history.jar_after(entries) is not none and 0 <= count <= entries.size

  claim history.jar_after(entries[..count]) is not none

  if count < entries.size { each_beginning_has_a_jar(entries[..entries.size - 1], count) }
}
