// The names that a change would take off the table, which the dockmaster is asked about first.
import ./marina { BerthId, GuestId, Marina }

pub type Loss = renamed(id: GuestId, from: Text, to: Text) | cleared(at: BerthId, holder: Text)

spec fn Loss.is_between(self, was: Marina, now: Marina) -> Bool {
  match self {
    :renamed(id, from, to) =>
      was.guests.get(id)?.name == from and now.guests.get(id)?.name == to and from != to
    :cleared(at, holder) =>
      was.berths.get(at)?.holder?.name == holder and now.berths.get(at)?.holder is none
  }
}

pub fn between(was: Marina, now: Marina) -> List<Loss> {
  claim every loss: Loss { result.has(loss) == loss.is_between(was, now) }
  claim result.is_empty() == now.keeps_names_of(was)

  var found = List<Loss>()
  for at, berth in was.berths {
    invariant every loss: Loss {
      found.has(loss) == (loss.is_between(was, now) and loss.berth(was) < at)
    }

    if berth.holder is some(holder) and now.berths.get(at)?.holder is none {
      found.push(:cleared(at, holder.name))
    }

    id = was.guest_in(at) else continue
    if now.guests.get(id) is some(guest) and guest.name != was.guests[id].name {
      found.push(:renamed(id, was.guests[id].name, guest.name))
    }
  }

  prove every at, berth in was.berths {
    if berth.holder is some(holder) and now.berths.get(at)?.holder is none {
      found.has(:cleared(at, holder.name))
    }
  }

  prove every id, guest in was.guests {
    if now.guests.get(id) is some(it) and it.name != guest.name {
      found.has(:renamed(id, guest.name, it.name))
    }
  }

  found
}

pub fn are_agreed(was: Marina, now: Marina, agreed: [Loss]) -> Bool {
  claim result == every loss: Loss {
    if loss.is_between(was, now) { agreed.has(loss) }
  }

  claim if agreed.is_empty() { result == now.keeps_names_of(was) }

  between(was, now).all(loss => agreed.has(loss))
}

// For these two, `marina` is the one that still has the name.
fn Loss.berth(self, marina: Marina) -> BerthId {
  match self {
    :renamed(id, _, _) => marina.guests[id].berth
    :cleared(at, _) => at
  }
}

pub fn Loss.explain(self, marina: Marina) -> Text {
  berth = marina.berths[@berth(marina)].name
  match self {
    :renamed(_, from, to) => "{berth}: {from} becomes {to}. The boat's size is kept."
    :cleared(_, holder) => "{berth}: {holder} is cleared, and her berth opens to visitors."
  }
}
