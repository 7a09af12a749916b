// The ribs and taps of one tower. Every change goes through this module, which refuses a tap that
// can't be drilled or measured.
import json { Json }
import ./rib { Rib }
import ./tower { Face, Offset, Spot, Tower }

// A tap is known by its measuring channel.
pub type Channel = Int where it >= 1

// The pressure scanners are all alike. Channels run through the first one's ports, and then on.
pub data Scanners { ports: Int } where ports >= 1

// Returns the scanner and the port that a channel is, both counted from 1.
pub fn Scanners.scanner_and_port(self, channel: Channel) -> (Int, Int) {
  // The channel can be worked out from the pair, so no two channels have the same one.
  claim (result.0 - 1) * @ports + result.1 == channel and 1 <= result.1 <= @ports and result.0 >= 1

  ((channel - 1) / @ports + 1, (channel - 1) % @ports + 1)
}

// Returns a channel's scanner and port as the screen shows them, such as 2:36.
pub fn Scanners.port_name(self, channel: Channel) -> Text {
  (scanner, port) = @scanner_and_port(channel)
  "{scanner}:{port}"
}

pub data Tap { spot: Spot, channel: Channel }

pub type Area = Int where it >= 1  // in square millimeters

// What a good layout keeps to. A tap that breaks one of these is flagged, and not refused.
pub data Limits {
  max_area: Area,
  max_corner_area: Area,
  corner_zone: Offset,  // the width of the strip along each vertical edge
  min_spacing: Offset,  // between the inner ends of any two holes
} where max_corner_area <= max_area, "the corner limit can't be above the usual one"

// Reading order is face by face, from the top down, and from left to right.
pub spec fn reads_before(a: Spot, b: Spot) -> Bool {
  if a.face != b.face { return Int(a.face) < Int(b.face) }
  if a.up != b.up { a.up > b.up } else { a.across < b.across }
}

pub spec fn in_reading_order(taps: [Tap]) -> Bool {
  every j in 0..taps.size {
    every i in 0..j { reads_before(taps[i].spot, taps[j].spot) }
  }
}

// The same taps can be in reading order in only one way.
pub proof fn order_is_unique(a: [Tap], b: [Tap]) {
  require in_reading_order(a), in_reading_order(b)
  require every tap in a { b.has(tap) }, every tap in b { a.has(tap) }
  claim a == b
}

pub spec fn have_same_spots(a: [Tap], b: [Tap]) -> Bool {
  a.size == b.size and every i, tap in a { tap.spot == b[i].spot }
}

// So can the same holes, whatever their channels are.
pub proof fn spots_keep_their_order(a: [Tap], b: [Tap]) {
  require in_reading_order(a), in_reading_order(b)
  require every tap in a {
    any other in b { other.spot == tap.spot }
  }

  require every tap in b {
    any other in a { other.spot == tap.spot }
  }

  claim have_same_spots(a, b)

  if a.last() is some(last) { spots_keep_their_order(a[..a.size - 1], b[..b.size - 1]) }
}

pub type Layout {
  pub readonly tower: Tower,
  pub readonly limits: Limits,
  pub readonly scanners: Scanners,
  pub readonly ribs: List<Rib>,
  pub readonly taps: List<Tap>,
}
  // Every tap has its own channel, and its own hole.
  claim every i in 0..@taps.size {
    every j in 0..@taps.size {
      i == j or (@taps[i].channel != @taps[j].channel and @taps[i].spot != @taps[j].spot)
    }
  }
  // The tie rule for cells, renumbering and the schedule's order all rest on this.
  claim in_reading_order(@taps)
  // No hole runs into a neighboring wall, the roof or the base.
  claim every tap in @taps { @tower.has_room_at(tap.spot) }
  // No hole runs into a rib.
  claim every tap in @taps {
    every rib in @ribs { not rib.blocks(tap.spot, @tower.clearance) }
  }
  // Every rib is inside the tower, and is listed once.
  claim every rib in @ribs { rib.center <= rib.course.span(@tower) }
  claim has_no_repeats(@ribs)

pub spec fn has_no_repeats(ribs: [Rib]) -> Bool {
  every j in 0..ribs.size {
    every i in 0..j { ribs[i] != ribs[j] }
  }
}

// A layout's parts, which nothing has checked against each other.
pub data Plan { tower: Tower, limits: Limits, scanners: Scanners, ribs: List<Rib>, taps: List<Tap> }
pub Plan is Json { is_saved = true }

// Whether the ribs are inside the tower, and every tap can be drilled and measured.
pub spec fn Plan.is_sound(self) -> Bool {
  every rib in @ribs { rib.center <= rib.course.span(@tower) }
    and every tap in @taps {
      @tower.has_room_at(tap.spot)
        and every rib in @ribs { not rib.blocks(tap.spot, @tower.clearance) }
    }
    and every j in 0..@taps.size {
      every i in 0..j {
        @taps[i].channel != @taps[j].channel and @taps[i].spot != @taps[j].spot
      }
    }
}

pub type Refusal =
  | near_edge
  | on_rib(Rib)
  | rib_outside(Rib)
  | spot_taken(Channel)
  | channel_taken(Channel)
  | past_last_channel
  | for_tap(Channel, Refusal)
  | too_many_holes(tried: Int, most: Int)

pub fn Refusal.message(self) -> Text {
  match self {
    :near_edge => "the hole would be too near the edge of the face"
    :on_rib(rib) => "the hole would hit {rib.name()}"
    :rib_outside(rib) => "{rib.name()} would be outside the tower"
    :spot_taken(channel) => "tap {channel} is already there"
    :channel_taken(channel) => "channel {channel} is in use"
    :past_last_channel => "the last tap's channel would be too large"
    :for_tap(channel, reason) => "for tap {channel}, {reason.message()}"
    :too_many_holes(tried, most) =>
      "it would try {tried.with_commas()} holes, and the most is {most.with_commas()}"
  }
}

// A new layout's settings. They aren't the fields' defaults, since those would also fill in
// whatever a file leaves out.
pub const usual_tower = Tower { width: 100, depth: 70, height: 400, wall: 3, clearance: 2 }

pub const usual_limits = Limits {
  max_area: 1200,
  max_corner_area: 600,
  corner_zone: 10,
  min_spacing: 8,
}

const usual_scanners = Scanners { ports: 64 }

pub fn Layout.new(
  tower: Tower = usual_tower,
  limits: Limits = usual_limits,
  scanners: Scanners = usual_scanners,
) -> Layout {
  Layout { tower, limits, scanners, ribs: [], taps: [] }
}

pub fn Layout.plan(self) -> Plan {
  Plan { tower: @tower, limits: @limits, scanners: @scanners, ribs: @ribs, taps: @taps }
}

// Whether the tower, the limits and the scanners are the same.
pub spec fn Layout.has_setup_of(self, other: Layout) -> Bool {
  @tower == other.tower and @limits == other.limits and @scanners == other.scanners
}

pub spec fn Layout.differs_only_in_taps(self, other: Layout) -> Bool {
  @has_setup_of(other) and @ribs == other.ribs
}

pub spec fn Layout.differs_only_in_ribs(self, other: Layout) -> Bool {
  @has_setup_of(other) and @taps == other.taps
}

// Fails if any rib or tap doesn't fit, so that none is ever dropped unnoticed.
pub fn Layout.from_plan(plan: Plan) -> Layout {
  claim succeeds == plan.is_sound()
  claim if succeeds {
    result.tower == plan.tower and result.limits == plan.limits and result.scanners == plan.scanners
  }

  claim if succeeds {
    result.taps.size == plan.taps.size and every tap in plan.taps { result.taps.has(tap) }
  }

  claim if succeeds {
    every tap in result.taps { plan.taps.has(tap) }
  }

  claim if succeeds {
    every rib: Rib { result.ribs.has(rib) == plan.ribs.has(rib) }
  }

  // A plan that came from a layout keeps its order too.
  claim if succeeds and in_reading_order(plan.taps) { result.taps == plan.taps }
  claim if succeeds and has_no_repeats(plan.ribs) { result.ribs == plan.ribs }

  var layout = Layout.new(plan.tower, plan.limits, plan.scanners)
  for at, rib in plan.ribs {
    invariant every other: Rib { layout.ribs.has(other) == plan.ribs[..at].has(other) }

    // With no repeats to drop, the ribs stay in the plan's order.
    invariant if has_no_repeats(plan.ribs) { layout.ribs == plan.ribs[..at] }

    layout.add_rib(rib)
  }

  for at, tap in plan.taps {
    invariant every i in 0..at { layout.taps.has(plan.taps[i]) }
    invariant every other in layout.taps { plan.taps[..at].has(other) }
    invariant every j in 0..at {
      every i in 0..j {
        plan.taps[i].channel != plan.taps[j].channel and plan.taps[i].spot != plan.taps[j].spot
      }
    }

    layout.add(tap) catch reason { fail Refusal.for_tap(tap.channel, reason) }
  }

  proof if in_reading_order(plan.taps) { order_is_unique(layout.taps, plan.taps) }

  layout
}

// Any layout's plan is accepted, and gives the same layout back.
pub proof fn plan_reads_back(layout: Layout) { claim Layout.from_plan(layout.plan()) == layout }

// Says why no new hole can be drilled at this spot, or returns none if one can.
pub fn Layout.obstacle_at(self, spot: Spot) -> Refusal? {
  claim (result is none)
    == (@tower.has_room_at(spot)
      and every rib in @ribs { not rib.blocks(spot, @tower.clearance) }
      and every tap in @taps { tap.spot != spot })

  if not @tower.has_room_at(spot) { return :near_edge }
  if @ribs.first_where(rib => rib.blocks(spot, @tower.clearance)) is some(rib) {
    return :on_rib(rib)
  }

  if @taps.first_where(tap => tap.spot == spot) is some(tap) { return :spot_taken(tap.channel) }
  none
}

pub fn Layout.add(edit self, tap: Tap) {
  claim succeeds
    == ((old self).obstacle_at(tap.spot) is none
      and every other in old @taps { other.channel != tap.channel })
  claim if fails { self == old self }
  claim if succeeds { @taps.size == old @taps.size + 1 and @taps.has(tap) }
  claim every other in old @taps { @taps.has(other) }
  claim every other in @taps { other == tap or (old @taps).has(other) }
  claim @differs_only_in_taps(old self)

  if @obstacle_at(tap.spot) is some(refusal) { fail refusal }
  if @taps.any(other => other.channel == tap.channel) { fail Refusal.channel_taken(tap.channel) }

  at = @taps.partition_point(other => reading_order(other.spot) < reading_order(tap.spot))
  @taps.insert(at, tap)
}

fn reading_order(spot: Spot) -> (Int, Int, Int) { (Int(spot.face), -spot.up, spot.across) }

// Adds a tap on the lowest channel that's free, and returns that channel.
pub fn Layout.place(edit self, spot: Spot) -> Channel {
  claim succeeds == ((old self).obstacle_at(spot) is none)
  claim if fails { self == old self }
  claim if succeeds {
    @taps.size == old @taps.size + 1 and @taps.has(Tap { spot, channel: result })
  }

  claim if succeeds {
    every lower in 1..result {
      any other in old @taps { other.channel == lower }
    }
  }

  claim every other in old @taps { @taps.has(other) }
  claim every other in @taps { other.spot == spot or (old @taps).has(other) }
  claim @differs_only_in_taps(old self)

  channel = @free_channel()
  @add(Tap { spot, channel })
  channel
}

// The spots that can't be drilled, or that have had their turn already.
spec fn Layout.unusable(self, spots: [Spot]) -> [Spot] {
  last = spots.last() else return []
  earlier = spots[..spots.size - 1]
  @unusable(earlier) + if @obstacle_at(last) is not none or earlier.has(last) { [last] } else { [] }
}

// Places a row's or a copy's taps, each in turn, and returns the spots that were left out. It's
// `place` in a loop, but doesn't search all the channels again for each tap.
pub fn Layout.place_all(edit self, spots: [Spot]) -> List<Spot> {
  spec before = old self
  claim succeeds and result == before.unusable(spots)
  claim succeeds and @taps.size + result.size == before.taps.size + spots.size
  claim @differs_only_in_taps(before) and every tap in before.taps { @taps.has(tap) }

  // No hole is shifted to make it fit, and none that fits is left out.
  claim every tap in @taps { before.taps.has(tap) or spots.has(tap.spot) }
  claim succeeds and every spot in spots {
    if before.obstacle_at(spot) is none {
      any tap in @taps { tap.spot == spot }
    } else {
      result.has(spot)
    }
  }

  // No channel below a new tap's is left free.
  claim every tap in @taps {
    before.taps.has(tap) or every lower in 1..tap.channel {
      any other in @taps { other.channel == lower }
    }
  }

  used = Set.of(@taps.map(tap => tap.channel))
  var channel: Channel = 1, left_out = List<Spot>()
  for at, spot in spots {
    invariant left_out == before.unusable(spots[..at])
    invariant every tap in @taps {
      before.taps.has(tap) or (spots[..at].has(tap.spot) and tap.channel < channel)
    }

    invariant every lower in 1..channel {
      any tap in @taps { tap.channel == lower }
    }

    if @obstacle_at(spot) is not none {
      left_out.push(spot)
      continue
    }

    while used.has(channel) { channel += 1 }
    @add(Tap { spot, channel })
    channel += 1
  }

  left_out
}

fn Layout.free_channel(self) -> Channel {
  claim every tap in @taps { tap.channel != result }
  claim every lower in 1..result {
    any tap in @taps { tap.channel == lower }
  }

  used = Set.of(@taps.map(tap => tap.channel))
  var channel: Channel = 1
  while used.has(channel) { channel += 1 }
  channel
}

// The other taps keep their channels, since their tubes may already be labeled.
pub fn Layout.remove(edit self, channel: Channel) {
  claim every tap: Tap {
    @taps.has(tap) == ((old @taps).has(tap) and tap.channel != channel)
  }

  claim @differs_only_in_taps(old self)

  if @taps.find_where(tap => tap.channel == channel) is some(at) { @taps.remove(at) }
}

// Gives the tap on this channel another spot or another channel.
pub fn Layout.change(edit self, channel: Channel, changed: Tap) {
  // Only an edge, a rib or another tap can be in the way.
  claim succeeds
    == (@tower.has_room_at(changed.spot)
      and every rib in @ribs { not rib.blocks(changed.spot, @tower.clearance) }
      and every other in old @taps {
        other.channel == channel
          or (other.spot != changed.spot and other.channel != changed.channel)
      })

  claim if fails { self == old self }
  claim if succeeds {
    every tap: Tap {
      @taps.has(tap) == (tap == changed or ((old @taps).has(tap) and tap.channel != channel))
    }
  }

  claim @differs_only_in_taps(old self)

  var draft = copy self
  draft.remove(channel)
  draft.add(changed)
  self = draft
}

// Gives out the channels again from 1, in reading order, so that neighbors share a scanner.
pub fn Layout.renumber(edit self) {
  claim @taps.size == old @taps.size
  claim every i, tap in @taps { tap.spot == (old @taps)[i].spot and tap.channel == i + 1 }
  claim @differs_only_in_taps(old self)

  @taps = List.filled_by(@taps.size, i => Tap { spot: @taps[i].spot, channel: i + 1 })
}

pub fn Layout.add_rib(edit self, rib: Rib) {
  claim succeeds
    == (rib.center <= rib.course.span(@tower)
      and every tap in @taps { not rib.blocks(tap.spot, @tower.clearance) })
  claim if fails { self == old self }
  claim if succeeds {
    @ribs == if (old @ribs).has(rib) { old @ribs } else { old @ribs + [rib] }
  }

  claim @differs_only_in_ribs(old self)

  if rib.center > rib.course.span(@tower) { fail Refusal.rib_outside(rib) }
  if @taps.first_where(tap => rib.blocks(tap.spot, @tower.clearance)) is some(tap) {
    fail Refusal.for_tap(tap.channel, :on_rib(rib))
  }

  @ribs.push_unique(rib)
}

pub fn Layout.remove_rib(edit self, rib: Rib) {
  claim every other: Rib {
    @ribs.has(other) == ((old @ribs).has(other) and other != rib)
  }

  claim @differs_only_in_ribs(old self)

  @ribs.retain(other => other != rib)
}

pub fn Layout.taps_on(self, face: Face) -> List<Tap> {
  claim in_reading_order(result)

  @taps.filter(tap => tap.spot.face == face)
}

// Returns the tap on this spot's face that's closest to it.
pub fn Layout.tap_near(self, spot: Spot) -> Tap? {
  claim (result is none) == every tap in @taps { tap.spot.face != spot.face }
  claim if result is some(tap) { @taps.has(tap) and tap.spot.face == spot.face }
  claim if result is some(tap) {
    every other in @taps {
      other.spot.face != spot.face or apart(tap.spot, spot) <= apart(other.spot, spot)
    }
  }

  @taps_on(spot.face)
    .min_by(tap => (tap.spot.across - spot.across).pow(2) + (tap.spot.up - spot.up).pow(2))
}

// The square of the distance between two spots on one face.
spec fn apart(a: Spot, b: Spot) -> Int {
  (a.across - b.across) * (a.across - b.across) + (a.up - b.up) * (a.up - b.up)
}
