// An offered slot as the searches see it, with all that decides where its flight can move.
import ./airport { Airport }
import ./offer { Offer }
import ./slot { Hour, hours_per_day, Kind, Name, Slot }

pub type HasRoom = [Bool; hours_per_day]

const unlimited: HasRoom = [true; hours_per_day]

// Leaves out a terminal that's never full.
pub type Room = Map<(Name, Kind), HasRoom>

// `has_room` says which hours have room for the slot's flight.
pub data Node { name: read Name, slot: read Slot, offer: read Offer, has_room: HasRoom }

pub fn Node.new(airport: Airport, room: Room, name: read Name, offer: Offer) -> Node {
  from airport, name, offer
  proved require airport.slots.has(name)

  slot = airport.slots[name]
  Node { name, slot, offer, has_room: room.get((slot.terminal, slot.kind)) else unlimited }
}

pub fn Node.can_move_to(self, other: Node) -> Bool {
  @offer.accepts(@slot, other.slot)
    and (@has_room[other.slot.hour] or other.slot.terminal == @slot.terminal)
    and not @offer.refused.has(other.name)
}

pub spec fn Node.describes(self, airport: Airport, offers: Map<Name, Offer>) -> Bool {
  offers.get(@name) is some(offer)
    and identical(offer, @offer)
    and airport.slots.get(@name) == @slot
    and every hour: Hour {
      @has_room[hour] == airport.has_place(@slot.terminal, @slot.kind, hour)
    }
}

pub spec fn is_room_at(room: Room, airport: Airport) -> Bool {
  every terminal: Name, kind: Kind, hour: Hour {
    (room.get((terminal, kind)) else unlimited)[hour] == airport.has_place(terminal, kind, hour)
  }
}

pub fn room_at_terminals(airport: Airport) -> Room {
  claim is_room_at(result, airport)

  var room = Room()
  for at, count in airport.counts {
    invariant every terminal: Name, kind: Kind, hour: Hour {
      (room.get((terminal, kind)) else unlimited)[hour] == every done in airport.counts[..at] {
        if done.hour == hour and done.limit == :terminal(terminal, kind) {
          done.used < done.allowed
        }
      }
    }

    if count.limit is :terminal(terminal, kind) and count.used >= count.allowed {
      edit has_room = room.get_or_insert((terminal, kind), unlimited)
      has_room[count.hour] = false
    }
  }

  room
}
