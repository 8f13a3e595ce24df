// Finds ways to give a busy range a direct bin. Nothing here is trusted: suggestions.stet checks a
// candidate before anyone sees it.
import ./codes { CodeSet, Range }
import ./flow { Flow, Stream }
import ./route { Stop }
import ./scheme { Place, Scheme, TableId, TruckId }
import ./tally
import ./unsettled

// Codes that share a truck.
pub data Mail { truck: TruckId, ranges: List<Range>, parcels: Int }

// `mail` gets a direct bin at `table`. If the table was full, `displaced` gave up its own for it.
pub data Shortcut { table: TableId, mail: Mail, displaced: Mail? = none }

// A possible suggestion, with the scheme that it would make.
pub data Candidate { shortcut: Shortcut, scheme: Scheme, likely_saving: Int }

// Settled mail for one truck, which a table passes on to other tables. `onward` has the tables that
// its busiest stream goes on to.
data Detour { table: TableId, truck: TruckId, streams: List<Stream>, onward: List<TableId> }

// Today's flow, and what every candidate asks about it, which is worked out just once. `ending_at`
// has the streams by their last stops.
type Survey {
  flow: read Flow,
  left_alone: CodeSet,
  loads: Map<TableId, Int>,
  ending_at: Map<Stop, List<Stream>>,
}

pub fn candidates(flow: Flow) -> List<Candidate> {
  survey = Survey(flow)
  survey.detours().flat_map(it => survey.candidates_for(it)).filter(it => it.likely_saving > 0)
}

fn Survey.new(flow: Flow) -> Survey {
  var ending_at = Map<Stop, List<Stream>>()
  for stream in flow.streams {
    ending_at.get_or_insert(stream.route.last_stop(), []).push(stream)
  }

  Survey {
    flow,
    left_alone: CodeSet(unsettled.codes_in(flow)),
    loads: Map.of(flow.scheme.tables.keys(), id => (id, tally.load_at(flow, id))),
    ending_at,
  }
}

fn Survey.detours(self) -> List<Detour> {
  var streams = Map<(TableId, TruckId), List<Stream>>()
  for stream in @flow.streams.flat_map(it => @settled_parts(it)) {
    :delivered(truck) = stream.route.outcome else continue
    for stop in stream.route.stops[..stream.route.stops.size - 1] {
      streams.get_or_insert((stop.table, truck), []).push(stream)
    }
  }

  streams.map((key, passing) => {
    (table, truck) = key
    busiest = passing.max_by(it => it.parcels) else panic("a detour has a stream")
    Detour { table, truck, streams: passing, onward: tables_after(busiest, table) }
  })
}

// An overlap changes no route, so it may have just some of a stream's codes.
fn Survey.settled_parts(self, stream: Stream) -> List<Stream> {
  inside = @left_alone.within(stream.range)
  if inside.is_empty() { return [stream] }
  codes.without([stream.range], inside)
    .map(range => Stream { ..stream, range, parcels: @flow.expected.parcels_in(range) })
}

fn Survey.candidates_for(self, detour: Detour) -> List<Candidate> {
  shortcut = Shortcut { table: detour.table, mail: mail_of(detour.truck, detour.streams) }
  likely_saving = detour.streams.sum(it => it.parcels * tables_after(it, detour.table).size)

  // The tables further on no longer need these codes, which may free their bins.
  var scheme = @flow.scheme, unneeded = Map<TableId, List<Range>>()
  for stream in detour.streams {
    for id in tables_after(stream, detour.table) {
      unneeded.get_or_insert(id, []).push(stream.range)
    }
  }

  for id, ranges in unneeded { withdraw(edit scheme, id, ranges) }

  has_room = send(edit scheme, detour.table, shortcut.mail.ranges, :truck(detour.truck))
  direct = Candidate { shortcut, scheme, likely_saving }
  if has_room { return [direct] }

  var swaps = List<Candidate>()
  for bin, taken in direct.scheme.tables[detour.table].bins {
    if taken.label.any(range => @left_alone.meets(range)) { continue }
    if @swapped(detour, direct, bin) is some(swap) { swaps.push(swap) }
  }

  swaps
}

// `direct` found no room at its table, so this gives it another truck's direct bin. That truck's
// mail goes the way that the busy mail used to, as far as the first table that has room for it.
fn Survey.swapped(self, detour: Detour, direct: Candidate, bin: Size) -> Candidate? {
  Shortcut { table, mail, .. } = direct.shortcut
  some(:truck(truck)) = direct.scheme.tables[table].bins[bin].wire else return none
  in_bin = @ending_at.get(Stop { table, bin }) else []
  displaced = mail_of(truck, in_bin)
  if displaced.parcels >= direct.likely_saving { return none }

  var scheme = direct.scheme, from = table, likely_saving = direct.likely_saving
  scheme.set_label(table, bin, mail.ranges)
  scheme.set_wire(table, bin, :truck(mail.truck))
  if displaced.ranges.is_empty() { return Candidate { ..direct, scheme } }

  arriving =
    in_bin.filter(it => not detour.onward.any(id => it.route.visits(id))).sum(it => it.parcels)
  moving = detour.streams + in_bin
  for next in detour.onward {
    if @is_sure_to_overload(next, arriving, moving) { return none }
    if not send(edit scheme, from, displaced.ranges, :table(next)) { return none }
    likely_saving -= displaced.parcels
    if send(edit scheme, next, displaced.ranges, :truck(truck)) {
      return Candidate { shortcut: Shortcut { table, mail, displaced }, scheme, likely_saving }
    }

    from = next
  }

  none
}

// Whether the arriving parcels are too many even if all the mail that moves leaves the table. The
// check would refuse such a candidate too, but on a large floor there are too many to check.
fn Survey.is_sure_to_overload(self, id: TableId, arriving: Int, moving: [Stream]) -> Bool {
  rise = arriving - moving.filter(it => it.route.visits(id)).sum(it => it.parcels)
  rise > 0 and @loads[id] + rise > @flow.scheme.tables[id].capacity
}

fn mail_of(truck: TruckId, streams: [Stream]) -> Mail {
  Mail {
    truck,
    ranges: codes.tidied(streams.map(it => it.range)),
    parcels: streams.sum(it => it.parcels),
  }
}

fn tables_after(stream: Stream, id: TableId) -> List<TableId> {
  tables = stream.route.stops.map(stop => stop.table)
  tables[(tables.find(id) else panic("the stream passes this table")) + 1..]
}

// Takes the codes off every label at a table. A bin that's left with none becomes spare.
fn withdraw(edit scheme: Scheme, id: TableId, ranges: [Range]) {
  for bin in 0..scheme.tables[id].bins.size {
    label = scheme.tables[id].bins[bin].label
    if codes.shared(label, ranges).is_empty() { continue }
    left = codes.without(label, ranges)
    scheme.set_label(id, bin, left)
    if left.is_empty() { scheme.set_wire(id, bin, none) }
  }
}

// Moves the codes to the bin that already goes to `place`, or else to a spare one. If there's
// neither it returns false, and the codes are left on no label at this table.
fn send(edit scheme: Scheme, id: TableId, ranges: [Range], place: Place) -> Bool {
  withdraw(edit scheme, id, ranges)
  bins = scheme.tables[id].bins
  bin = bins.find_where(it => it.wire == place)
    else (bins.find_where(it => it.is_spare()) else return false)
  scheme.set_label(id, bin, codes.tidied(bins[bin].label + ranges))
  scheme.set_wire(id, bin, place)
  true
}
