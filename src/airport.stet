// Who holds each slot, and how full each hour is. Other modules can't write an Airport's fields.
import ./limits { Count, Limit }
import ./slot { Hour, Name, Slot }

// How many flights a limit allows in one hour.
pub data Allowance { hour: Hour, limit: Limit, allowed: Size }

pub type Airport { pub readonly slots: Map<Name, Slot>, pub readonly counts: List<Count> }
  // Each count is the real number of flights, and is within its limit.
  claim every count in @counts { count.used == flights(@slots, count.hour, count.limit) }
  claim every count in @counts { count.used <= count.allowed }

spec fn flights(slots: Map<Name, Slot>, hour: Hour, limit: Limit) -> Int {
  slots.values().count(slot => {
    slot.hour == hour and (limit is :runway or limit == :terminal(slot.terminal, slot.kind))
  })
}

// Fails with the first limit that the slots already break.
pub fn Airport.new(take slots: Map<Name, Slot>, allowances: [Allowance]) -> Airport {
  all_slots = slots.values()
  counts = allowances.map(allowance => {
    Allowance { hour, limit, allowed } = allowance
    used = all_slots.count(slot => slot.hour == hour and limit.covers(slot.terminal, slot.kind))
    Count { hour, limit, used, allowed }
  })

  if limits.first_breach(counts, []) is some(breach) { fail breach }
  Airport { slots, counts }
}
