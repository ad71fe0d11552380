// Divides a tip among the couriers who carried its order.
import ./journey { Pickup }
import ./values { Cents }

pub data Share { trip_id: Int, courier_id: Int, cents: Int }

// Returns each courier's first pickup.
fn carriers(pickups: [Pickup]) -> List<Pickup> {
  claim every carrier in result { pickups.has(carrier) }
  claim every pickup in pickups {
    result.any(carrier => carrier.courier_id == pickup.courier_id)
  }

  claim every i in 0..result.size {
    every j in 0..i { result[i].courier_id != result[j].courier_id }
  }

  var found = List<Pickup>()
  for pickup in pickups {
    if not found.any(carrier => carrier.courier_id == pickup.courier_id) { found.push(pickup) }
  }

  found
}

// Each courier gets an equal share, and the odd cents go to those who carried it first.
pub fn divide(tip: Cents, pickups: [Pickup]) -> List<Share> {
  require not pickups.is_empty()

  // Every cent is given out, and only to those who carried the order.
  claim result.sum(share => share.cents) == tip
  claim every share in result {
    share.cents >= 0
      and pickups.any(
        pickup => pickup.courier_id == share.courier_id and pickup.trip_id == share.trip_id
      )
  }

  // Each of them has one share, within a cent of every other.
  claim every pickup in pickups { result.any(share => share.courier_id == pickup.courier_id) }
  claim every i in 0..result.size {
    every j in 0..i { result[i].courier_id != result[j].courier_id }
  }

  claim every share in result {
    every other in result { share.cents <= other.cents + 1 }
  }

  couriers = carriers(pickups)
  (even, odd) = (tip / couriers.size, tip % couriers.size)
  var shares = List<Share>()
  for at, pickup in couriers {
    invariant shares.sum(share => share.cents) == even * at + min(at, odd)

    cents = if at < odd { even + 1 } else { even }
    shares.push(Share { trip_id: pickup.trip_id, courier_id: pickup.courier_id, cents })
  }

  shares
}

// Returns the share that one of the order's carriers gets if the tip is divided now.
pub fn share_of(courier_id: Int, tip: Cents, pickups: [Pickup]) -> Share {
  require pickups.any(pickup => pickup.courier_id == courier_id)
  claim result.courier_id == courier_id and divide(tip, pickups).has(result)

  divide(tip, pickups).first_where(share => share.courier_id == courier_id)
    else panic("each carrier has a share")
}
