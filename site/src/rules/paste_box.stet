// A box on the page, and what's found in it.
import json { Json }
import ./address
import ./chain { Chain, Start }
import ./cookie { Sender }
import ./paste { Line, Paste }

// A box as it was typed, which may hold any number of responses.
pub data PasteBox {
  address: Text = "",
  lines: Text = "",
  is_embedded: Bool = false,
  start: Start = :own_link,
}

pub PasteBox is Json

// A paste can be megabytes long, so each box is read once, and whatever needs it shares the
// Reading.
pub type Reading {
  pub readonly pasted: Paste,
  // It's none while the box's address can't be read.
  pub readonly followed: Chain?,
  pub readonly is_embedded: Bool,
}
  claim every later in 0..@pasted.cookies.size {
    every earlier in 0..later {
      @pasted.cookies[earlier].number < @pasted.cookies[later].number
    }
  }

pub fn read_all(boxes: [PasteBox]) -> List<Reading> {
  // No box is left out or moved, so a reading's index is its box's.
  claim result.size == boxes.size and every at, box in boxes { result[at] == box.read() }

  boxes.map(box => box.read())
}

pub fn PasteBox.read(self) -> Reading {
  claim result.pasted == paste.read(@lines) and result.is_embedded == @is_embedded
  claim if address.parse(@address) returns from {
    result.followed == chain.follow(from, result.pasted.responses)
  } else {
    result.followed is none
  }

  pasted = paste.read(@lines)
  followed = @follow(pasted)
  Reading { pasted, followed, is_embedded: @is_embedded }
}

fn PasteBox.follow(self, pasted: Paste) -> Chain? {
  from = address.parse(@address) catch _ { return none }
  chain.follow(from, pasted.responses)
}

// A box is left out while its address can't be read, and so are its lines beyond a dead end.
pub fn Reading.cookie_lines(self) -> List<(Line, Sender)> {
  claim if @followed is some(route) {
    result.map(one => one.0)
        == @pasted.cookies.filter(line => route.sender_of(line.number) is not none)
      and every one in result {
        route.sender_of(one.0.number) == one.1.address and one.1.is_embedded == @is_embedded
      }
  } else {
    result.is_empty()
  }

  claim every later in 0..result.size {
    every earlier in 0..later { result[earlier].0.number < result[later].0.number }
  }

  followed = @followed else return []
  @pasted.cookies.filter_map(line => {
    (line, Sender { address: try followed.sender_of(line.number), is_embedded: @is_embedded })
  })
}
