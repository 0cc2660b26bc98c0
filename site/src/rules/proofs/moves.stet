// The changes to its guests that leave an arrangement a real one.
part of arrangement

// Gives each guest's place to another, who can sleep there and has an adult if they need one.
pub spec fn Arrangement.given_to(self, others: [Guest]) -> Arrangement {
  opaque

  require others.size == @guests.size
  require every i, other in others {
    can_stand_in(other.need, @guests[i].need)
      and (@guests[i].sleeps_alone or not other.sleeps_alone)
  }

  require every i, other in others {
    if @stay.bed_at(@spots[i]) == :rollaway { @stay.lends_to(other.age) }
  }

  require every i, other in others {
    if other.needs_adult {
      any j in 0..others.size { @spots[j].room == @spots[i].room and others[j].age is none }
    }
  }

  claim result.stay == @stay and result.guests == others
  claim others.count(guest => guest.need != :crib) == @guests.count(guest => guest.need != :crib)

  prove others.count(guest => guest.need == :crib) == @guests.count(guest => guest.need == :crib)

  Arrangement { stay: @stay, guests: others, spots: @spots }
}

// Lists two guests the other way round, and leaves each in their bed.
pub spec fn Arrangement.swapped(self, a: Int, b: Int) -> Arrangement {
  opaque

  require 0 <= a < @guests.size, 0 <= b < @guests.size
  claim result.stay == @stay
    and result.guests == @guests.swapped(a, b)
    and result.spots == @spots.swapped(a, b)

  (guests, spots) = (@guests.swapped(a, b), @spots.swapped(a, b))
  prove is_permutation(guests, @guests) and is_permutation(spots, @spots)
  prove every spot: Spot {
    spots.count(other => other == spot) == @spots.count(other => other == spot)
  }

  prove every i, spot in spots {
    if guests[i].needs_adult {
      any j in 0..spots.size { spots[j].room == spot.room and guests[j].age is none }
    }
  }

  Arrangement { stay: @stay, guests, spots }
}

// Lists the guests in another order, of which the first `done` are in place already.
pub spec fn Arrangement.reordered(self, order: [Guest], done: Int) -> Arrangement {
  decreases order.size - done
  require is_permutation(order, @guests), 0 <= done <= order.size, order[..done] == @guests[..done]
  claim result.stay == @stay and result.guests == order

  if done == order.size { return self }
  prove is_permutation(order[done..], @guests[done..])
  prove @guests[done..].has(order[done])
  at = done + (@guests[done..].find(order[done]) else 0)
  @swapped(done, at).reordered(order, done + 1)
}

// Gives an adult's place to a child, in a room where the adult at `stays` remains.
pub spec fn Arrangement.with_child_for(self, goes: Int, stays: Int, child: Guest) -> Arrangement {
  opaque

  require 0 <= stays < goes < @guests.size, @spots[stays].room == @spots[goes].room
  require @guests[stays].age is none,
    @guests[goes].age is none,
    child.need != :crib,
    not child.sleeps_alone
  claim result.stay == @stay and result.guests == @guests.with_item_at(goes, child)
  claim result.guests.count(guest => guest.need != :crib)
    == @guests.count(guest => guest.need != :crib)

  others = @guests.with_item_at(goes, child)
  prove others[stays].age is none
  @given_to(others)
}
