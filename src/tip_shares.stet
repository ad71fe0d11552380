// Divides a tip among the couriers who carried its order.
import ./journey { Leg }
import ./values { Cents }

pub data Share { trip_id: Int, courier_id: Int, cents: Int }

// Returns each courier's first leg.
fn carriers(legs: [Leg]) -> List<Leg> {
  claim every carrier in result { legs.has(carrier) }
  claim every leg in legs { result.any(carrier => carrier.courier_id == leg.courier_id) }
  claim every i in 0..result.size {
    every j in 0..i { result[i].courier_id != result[j].courier_id }
  }

  var found = List<Leg>()
  for leg in legs {
    if not found.any(carrier => carrier.courier_id == leg.courier_id) { found.push(leg) }
  }

  found
}

// Each courier gets an equal share, and the odd cents go to those who carried it first.
pub fn divide(tip: Cents, legs: [Leg]) -> List<Share> {
  require not legs.is_empty()

  // Every cent is given out, and only to those who carried the order.
  claim result.sum(share => share.cents) == tip
  claim every share in result {
    share.cents >= 0
      and legs.any(leg => leg.courier_id == share.courier_id and leg.trip_id == share.trip_id)
  }

  // Each of them has one share, within a cent of every other.
  claim every leg in legs { result.any(share => share.courier_id == leg.courier_id) }
  claim every i in 0..result.size {
    every j in 0..i { result[i].courier_id != result[j].courier_id }
  }

  claim every share in result {
    every other in result { share.cents <= other.cents + 1 }
  }

  couriers = carriers(legs)
  (even, odd) = (tip / couriers.size, tip % couriers.size)
  var shares = List<Share>()
  for at, leg in couriers {
    invariant shares.sum(share => share.cents) == even * at + min(at, odd)

    cents = if at < odd { even + 1 } else { even }
    shares.push(Share { trip_id: leg.trip_id, courier_id: leg.courier_id, cents })
  }

  shares
}

// Returns the share that one of the order's carriers gets if the tip is divided now.
pub fn share_of(courier_id: Int, tip: Cents, legs: [Leg]) -> Share {
  require legs.any(leg => leg.courier_id == courier_id)
  claim result.courier_id == courier_id and divide(tip, legs).has(result)

  divide(tip, legs).first_where(share => share.courier_id == courier_id)
    else panic("each carrier has a share")
}
