// The simulated network. It may lose, repeat, delay and reorder messages, but never alters one.
import json { Json }
import random { Rng }
import ./cases { Day }

pub type Percent = Int where 0 <= it <= 100

pub fn happens(edit rng: Rng, chance: Percent) -> Bool { rng.below(100) < chance }

pub type DelayDays = u32 where it >= 1

// The defaults are a perfect network.
pub data Faults {
  loss_percent: Percent = 0,
  duplicate_percent: Percent = 0,
  delay_percent: Percent = 0,
  max_delay_days: DelayDays = 3,
}

pub Faults is Json

// When a tablet can connect. A connection lasts for the night before a day's work.
pub data Coverage { online_percent: Percent = 100, outages: List<Outage> = [] }

pub data Outage { first: Day, last: Day }

pub fn Coverage.connects(self, today: Day, edit rng: Rng) -> Bool {
  happens(edit rng, @online_percent)
    and not @outages.any(outage => outage.first <= today <= outage.last)
}

pub data Parcel<T> { due: Day, message: T }

// The messages on their way in one direction. They wait here until they're collected.
pub type Channel<T> { pub readonly parcels: List<Parcel<T>> = [] }

pub spec fn Channel.carries(self, message: T) -> Bool {
  any parcel in @parcels { identical(parcel.message, message) }
}

pub fn Channel.new() -> Channel<T> { Channel {} }

pub fn Channel.send<T: Copy + Owned>(
  edit self,
  message: T,
  today: Day,
  faults: Faults,
  edit rng: Rng,
) {
  claim every parcel in @parcels {
    identical(parcel.message, message) or (old self).carries(parcel.message)
  }

  copies = if happens(edit rng, faults.duplicate_percent) { 2 } else { 1 }
  for _ in 0..copies {
    if happens(edit rng, faults.loss_percent) { continue }
    is_delayed = happens(edit rng, faults.delay_percent)
    delay = if is_delayed { rng.between(1, faults.max_delay_days) } else { 0 }

    // It goes in at any place, since messages that wait together come out in no particular order.
    @parcels.insert(rng.between(0, @parcels.size), Parcel { due: today + delay, message })
  }
}

pub fn Channel.collect<T: Copy>(edit self, today: Day) -> List<T> {
  claim every message in result { (old self).carries(message) }
  claim every parcel in @parcels { (old self).carries(parcel.message) }

  arrived = @parcels.filter(parcel => parcel.due <= today).map(parcel => parcel.message)
  @parcels.retain(parcel => parcel.due > today)
  arrived
}
