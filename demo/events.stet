// A fulfillment system's order events, and how they're packed.

import uneven { Kind, Packed }

pub const address_size = 120

// An address, in UTF-8, padded with zeros.
pub type Address = [u8; address_size]

pub data Scan { order: u32, station: u16, minute: u16 }
pub data Weighing { order: u32, scale: u32, grams: u32 }
pub data Shipment { order: u32, carrier: u32, tracking: u64 }
pub data AddressChange { order: u32, address: Address }

pub type Event =
  | scanned(Scan)
  | canceled(u32)
  | weighed(Weighing)
  | shipped(Shipment)
  | readdressed(AddressChange)

pub const scan: Kind = 0
pub const cancellation: Kind = 1
pub const weighing: Kind = 2
pub const shipment: Kind = 3
pub const address_change: Kind = 4

pub Event is Packed {
  sizes = [8, 4, 12, 16, 4 + address_size]

  fn kind(self) -> Kind {
    match self {
      :scanned(_) => scan
      :canceled(_) => cancellation
      :weighed(_) => weighing
      :shipped(_) => shipment
      :readdressed(_) => address_change
    }
  }

  fn pack(self, edit payload: [u8]) {
    payload.store_le32(0, @order())
    match self {
      :scanned(event) => {
        payload.store_le16(4, event.station)
        payload.store_le16(6, event.minute)
      }
      :canceled(_) => {}
      :weighed(event) => {
        payload.store_le32(4, event.scale)
        payload.store_le32(8, event.grams)
      }
      :shipped(event) => {
        payload.store_le32(4, event.carrier)
        payload.store_le64(8, event.tracking)
      }
      :readdressed(event) => payload[4..].copy_from(event.address)
    }
  }

  fn unpack(kind: Kind, payload: [u8]) -> Event {
    order = payload.load_le32(0)
    match kind {
      events.scan =>
        :scanned(Scan { order, station: payload.load_le16(4), minute: payload.load_le16(6) })
      events.cancellation => :canceled(order)
      events.weighing =>
        :weighed(Weighing { order, scale: payload.load_le32(4), grams: payload.load_le32(8) })
      events.shipment =>
        :shipped(Shipment { order, carrier: payload.load_le32(4), tracking: payload.load_le64(8) })
      else => :readdressed(AddressChange { order, address: address_of(payload[4..]) })
    }
  }
}

pub fn Event.order(self) -> u32 {
  match self {
    :scanned(event) => event.order
    :canceled(order) => order
    :weighed(event) => event.order
    :shipped(event) => event.order
    :readdressed(event) => event.order
  }
}

pub fn address_of(text: [u8]) -> Address {
  require text.size <= address_size

  var address = [u8(0); address_size]
  address[..text.size].copy_from(text)
  address
}

// How many of each kind `sample` makes, for every thousand events.
pub const usual_counts: List<Size> = [900, 8, 45, 45, 2]

// A made-up event, which is always the same for the same number.
pub fn sample(number: u32) -> Event {
  var noise = u64(number) *% 0x9e37_79b9_7f4a_7c15
  noise = (noise ^ (noise >> 32)) *% 0xd6e8_feb8_6659_fd93
  order = number
  match (noise >> 32) % 1000 {
    0..=899 => :scanned(Scan { order, station: u16(number % 40), minute: u16(number % 1440) })
    900..=907 => :canceled(order)
    908..=952 => :weighed(Weighing { order, scale: number % 7, grams: 100 + number % 9000 })
    953..=997 => :shipped(Shipment { order, carrier: number % 3, tracking: noise })
    else => :readdressed(AddressChange { order, address: address_of("12 Harbor Road, Port Ellen") })
  }
}
