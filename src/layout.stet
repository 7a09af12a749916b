// The ribs and taps of one tower. Every change goes through this module, which refuses a tap that
// can't be drilled or measured.
import json { Json }
import ./rib { Rib }
import ./tower { Face, Offset, Spot, Tower }

// A tap is known by its measuring channel.
pub type Channel = Int where it >= 1

// The pressure scanners are all alike. Channels run through the first one's ports, and then on.
pub data Scanners { ports: Int = 64 } where ports >= 1

// Returns the scanner and the port that a channel is, both counted from 1.
pub fn Scanners.socket_of(self, channel: Channel) -> (Int, Int) {
  // The channel can be worked out from its socket, so no two channels have the same one.
  claim (result.0 - 1) * @ports + result.1 == channel and 1 <= result.1 <= @ports and result.0 >= 1

  ((channel - 1) / @ports + 1, (channel - 1) % @ports + 1)
}

pub data Tap { spot: Spot, channel: Channel }

pub type Area = Int where it >= 1  // in square millimeters

// What a good layout keeps to. A tap that breaks one of these is flagged, and not refused.
pub data Limits {
  max_area: Area = 1200,
  max_corner_area: Area = 600,
  corner_zone: Offset = 10,  // the width of the strip along each vertical edge
  min_spacing: Offset = 8,   // between the inner ends of any two holes
} where max_corner_area <= max_area, "the corner limit can't be above the usual one"

// Reading order is face by face, from the top down, and from left to right.
pub spec fn reads_before(a: Spot, b: Spot) -> Bool {
  if a.face != b.face { return Int(a.face) < Int(b.face) }
  if a.up != b.up { a.up > b.up } else { a.across < b.across }
}

pub spec fn in_reading_order(taps: [Tap]) -> Bool {
  every j in 0..taps.size {
    every i in 0..j { reads_before(taps[i].spot, taps[j].spot) }
  }
}

pub type Layout {
  pub readonly tower: Tower,
  pub readonly limits: Limits,
  pub readonly scanners: Scanners,
  pub readonly ribs: List<Rib>,
  pub readonly taps: List<Tap>,
}
  // Every tap has its own channel, and its own hole.
  claim every i in 0..@taps.size {
    every j in 0..@taps.size {
      i == j or (@taps[i].channel != @taps[j].channel and @taps[i].spot != @taps[j].spot)
    }
  }
  // The tie rule for cells, renumbering and the schedule's order all rest on this.
  claim in_reading_order(@taps)
  // No hole runs into a neighboring wall, the roof or the base.
  claim every tap in @taps { @tower.has_room_at(tap.spot) }
  // No hole runs into a rib.
  claim every tap in @taps {
    every rib in @ribs { not rib.blocks(tap.spot, @tower.clearance) }
  }

// A layout's parts, which nothing has checked against each other.
pub data Plan { tower: Tower, limits: Limits, scanners: Scanners, ribs: List<Rib>, taps: List<Tap> }
pub Plan is Json { is_saved = true }

pub type Refusal =
  | near_edge
  | on_rib(Rib)
  | rib_outside(Rib)
  | spot_taken(Channel)
  | channel_taken(Channel)
  | for_tap(Channel, Refusal)

pub fn Refusal.message(self) -> Text {
  match self {
    :near_edge => "the hole would be too near the edge of the face"
    :on_rib(rib) => "the hole would hit {rib.name()}"
    :rib_outside(rib) => "{rib.name()} would be outside the tower"
    :spot_taken(channel) => "tap {channel} is already there"
    :channel_taken(channel) => "channel {channel} is in use"
    :for_tap(channel, reason) => "for tap {channel}, {reason.message()}"
  }
}

pub fn Layout.new(
  tower: Tower = Tower {},
  limits: Limits = Limits {},
  scanners: Scanners = Scanners {},
) -> Layout {
  Layout { tower, limits, scanners, ribs: [], taps: [] }
}

pub fn Layout.plan(self) -> Plan {
  Plan { tower: @tower, limits: @limits, scanners: @scanners, ribs: @ribs, taps: @taps }
}

// Fails if any rib or tap doesn't fit, so that none is ever dropped unnoticed.
pub fn Layout.from_plan(plan: Plan) -> Layout {
  claim if succeeds {
    result.taps.size == plan.taps.size and every tap in plan.taps { result.taps.has(tap) }
  }

  var layout = Layout.new(plan.tower, plan.limits, plan.scanners)
  for rib in plan.ribs { layout.add_rib(rib) }
  for tap in plan.taps {
    layout.add(tap) catch reason { fail Refusal.for_tap(tap.channel, reason) }
  }

  layout
}

// Says why no new hole can be drilled at this spot, or returns none if one can.
pub fn Layout.obstacle_at(self, spot: Spot) -> Refusal? {
  claim (result is none)
    == (@tower.has_room_at(spot)
      and every rib in @ribs { not rib.blocks(spot, @tower.clearance) }
      and every tap in @taps { tap.spot != spot })

  if not @tower.has_room_at(spot) { return :near_edge }
  if @ribs.first_where(rib => rib.blocks(spot, @tower.clearance)) is some(rib) {
    return :on_rib(rib)
  }

  if @taps.first_where(tap => tap.spot == spot) is some(tap) { return :spot_taken(tap.channel) }
  none
}

pub fn Layout.add(edit self, tap: Tap) {
  claim succeeds
    == ((old self).obstacle_at(tap.spot) is none
      and every other in old @taps { other.channel != tap.channel })
  claim if fails { self == old self }
  claim if succeeds { @taps.size == old @taps.size + 1 and @taps.has(tap) }
  claim every other in old @taps { @taps.has(other) }

  if @obstacle_at(tap.spot) is some(refusal) { fail refusal }
  if @taps.any(other => other.channel == tap.channel) { fail Refusal.channel_taken(tap.channel) }

  at = @taps.partition_point(other => reading_order(other.spot) < reading_order(tap.spot))
  @taps.insert(at, tap)
}

fn reading_order(spot: Spot) -> (Int, Int, Int) { (Int(spot.face), -spot.up, spot.across) }

// Adds a tap on the lowest channel that's free, and returns that channel.
pub fn Layout.place(edit self, spot: Spot) -> Channel {
  claim succeeds == ((old self).obstacle_at(spot) is none)
  claim if succeeds { @taps.has(Tap { spot, channel: result }) }

  channel = @free_channel()
  @add(Tap { spot, channel })
  channel
}

fn Layout.free_channel(self) -> Channel {
  claim every tap in @taps { tap.channel != result }

  used = Set.of(@taps.map(tap => tap.channel))
  var channel: Channel = 1
  while used.has(channel) { channel += 1 }
  channel
}

// The other taps keep their channels, since their tubes may already be labeled.
pub fn Layout.remove(edit self, channel: Channel) {
  if @taps.find_where(tap => tap.channel == channel) is some(at) { @taps.remove(at) }
}

// Gives the tap on this channel another spot or another channel.
pub fn Layout.change(edit self, channel: Channel, changed: Tap) {
  claim if fails { self == old self }
  claim if succeeds { @taps.has(changed) }

  var draft = copy self
  draft.remove(channel)
  draft.add(changed)
  self = draft
}

// Gives out the channels again from 1, in reading order, so that neighbors share a scanner.
pub fn Layout.renumber(edit self) {
  claim @taps.size == old @taps.size
  claim every i, tap in @taps { tap.spot == (old @taps)[i].spot and tap.channel == i + 1 }

  @taps = List.filled_by(@taps.size, i => Tap { spot: @taps[i].spot, channel: i + 1 })
}

pub fn Layout.add_rib(edit self, rib: Rib) {
  if rib.center > rib.course.span(@tower) { fail Refusal.rib_outside(rib) }
  if @taps.first_where(tap => rib.blocks(tap.spot, @tower.clearance)) is some(tap) {
    fail Refusal.for_tap(tap.channel, :on_rib(rib))
  }

  @ribs.push_unique(rib)
}

pub fn Layout.remove_rib(edit self, rib: Rib) { @ribs.retain(other => other != rib) }

pub fn Layout.taps_on(self, face: Face) -> List<Tap> {
  claim in_reading_order(result)

  @taps.filter(tap => tap.spot.face == face)
}

// Returns the tap on this spot's face that's closest to it.
pub fn Layout.tap_near(self, spot: Spot) -> Tap? {
  @taps_on(spot.face)
    .min_by(tap => (tap.spot.across - spot.across).pow(2) + (tap.spot.up - spot.up).pow(2))
}
