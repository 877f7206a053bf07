// The requests that a chain of redirects made, each with the cookies as they stood then.
import ./chain { Chain }
import ./history { Entry, History, Response }
import ./jar { Jar }
import ./request { Request }

pub data Step {
  asked: Request,
  // What the browser held when it asked.
  jar: Jar,
  // What came back. There's no code if the response wasn't pasted.
  codes: List<Int>,
  entries: List<Entry>,
}

// `followed` is the chain in `response`, which is the box with this index.
pub fn steps(played: History, index: Int, response: Response, followed: Chain) -> List<Step> {
  codes = followed.codes()
  var found = List<Step>(), held = Jar(), stored = 0
  for step, address in followed.addresses {
    start = count_before(played, index, followed, step)
    end = count_before(played, index, followed, step + 1)
    for entry in played.entries[stored..start] {
      if entry.outcome is :offered(made, _) {
        _ = held.store(made, entry.sender.address.is_secure())
      }
    }

    stored = start
    found.push(Step {
      asked: Request {
        address,
        origin: followed.origin(step, response.start, response.is_embedded),
      },
      jar: held,
      codes: codes[step],
      entries: played.entries[start..end],
    })
  }

  found
}

// How many cookie lines had arrived before this step, from earlier boxes and steps.
fn count_before(played: History, index: Int, followed: Chain, step: Int) -> Int {
  played.entries.partition_point(entry => {
    entry.response < index
      or (entry.response == index and followed.step_of(entry.line.number) < step)
  })
}
