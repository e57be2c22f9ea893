// Finds the best settings by branch and bound. It halves regions of the ranges, and drops any that
// can't beat the best so far. exact.stet, fair.stet and closest.stet each say which settings they
// want, which regions can't have any, and where to halve the rest.
import ./cabinet { Settings }
import ./ranges { Dial, Ranges, is_inside, is_open }
import ./ranks { Rank, Ranked, distance_to_beat, may_beat }
import ./sheet { Sheet }

// The best that a search has found. If it wasn't complete, there may be better.
pub data Found<T> { best: T, is_complete: Bool }

pub data Region {
  ranges: Ranges,
  bound: Rank,  // No wanted settings in the region rank before this.
}

pub fn Region.may_win_at_prices(self, best: Ranked?) -> Bool {
  @bound.distance.at_prices < distance_to_beat(best).at_prices
}

// Past this many waiting regions, a search goes depth first, which keeps memory in hand.
pub const default_max_queued = 100_000

pub trait Search {
  spec searched(self) -> Sheet
  spec is_wanted(sheet: Sheet, settings: Settings) -> Bool

  // All of the sheet's ranges, or none if they're sure to have no wanted settings.
  whole(edit self) -> Region?
    claim @searched() == old @searched()
    claim if result is some(region) { is_inside(region.ranges, @searched().ranges) }
    claim if has_wanted<Self>(@searched(), @searched().ranges) {
      result is some(region) and has_wanted<Self>(@searched(), region.ranges)
    }

  // Returns none if every setting is fixed.
  dial_to_split(edit self, region: Region, best: Ranked?) -> Dial?
    proved require is_inside(region.ranges, @searched().ranges)
    claim @searched() == old @searched()
    claim if result is some(dial) { is_open(region.ranges, dial) } else { region.ranges.is_fixed() }

  // The parts of the region that may hold better settings, with the most promising last.
  parts(edit self, region: Region, dial: Dial, best: Ranked?) -> List<Region>
    proved require is_inside(region.ranges, @searched().ranges) and is_open(region.ranges, dial)
    claim @searched() == old @searched()
    claim every next in result { is_inside(next.ranges, @searched().ranges) }
    claim if best is none and has_wanted<Self>(@searched(), region.ranges) {
      holds_wanted<Self>(@searched(), result)
    }

  // Whether these settings, which beat the best, are wanted. A region only has to keep what's
  // wanted, so this has the last word.
  accepts(edit self, settings: Settings) -> Bool
    proved require @searched().ranges.allow(settings)
    claim @searched() == old @searched()
    claim result == Self.is_wanted(@searched(), settings)
}

pub spec fn has_wanted<S: Search>(sheet: Sheet, ranges: Ranges) -> Bool {
  any settings: Settings { ranges.allow(settings) and S.is_wanted(sheet, settings) }
}

pub spec fn holds_wanted<S: Search>(sheet: Sheet, regions: [Region]) -> Bool {
  any region in regions { has_wanted<S>(sheet, region.ranges) }
}

// Takes the most promising region, and follows its better halves down, which soon gives good
// settings to prune by. The other halves are queued. But until there's an answer, and whenever the
// queue is full, they're searched depth first, which is just as complete and needs little memory.
//
// `should_stop` is asked before each region, and is told whether there are any settings yet.
pub fn run<S: Search>(
  edit search: S,
  should_stop: fn(Bool) -> Bool,
  max_queued: Size,
) -> Found<Ranked?> {
  spec sheet = old search.searched()
  claim if result.best is some(best) {
    sheet.ranges.allow(best.settings) and S.is_wanted(sheet, best.settings)
  }

  claim if result.is_complete and has_wanted<S>(sheet, sheet.ranges) { result.best is not none }

  var best: Ranked? = none
  var stack: List<Region> = [search.whole() else return Found { best, is_complete: true }]
  var queue = Heap<Region>()
  loop {
    invariant search.searched() == sheet
    invariant if best is some(found) {
      sheet.ranges.allow(found.settings) and S.is_wanted(sheet, found.settings)
    }

    invariant every waiting in stack { is_inside(waiting.ranges, sheet.ranges) }
    invariant every waiting in queue.items() { is_inside(waiting.ranges, sheet.ranges) }

    // Wanted settings are never dropped until there's an answer. Nothing is queued before then.
    invariant if has_wanted<S>(sheet, sheet.ranges) {
      best is not none or holds_wanted<S>(sheet, stack)
    }

    region = stack.pop() else queue.pop(is_more_promising) else break
    prove is_inside(region.ranges, sheet.ranges)
    prove if has_wanted<S>(sheet, sheet.ranges) {
      best is not none or holds_wanted<S>(sheet, stack) or has_wanted<S>(sheet, region.ranges)
    }

    if not may_beat(region.bound, best) { continue }
    if should_stop(best is not none) { return Found { best, is_complete: false } }
    if search.dial_to_split(region, best) is some(dial) {
      parts = search.parts(region, dial, best)
      spec all_parts = parts
      first_choice = parts.size - 1
      for at, next in take parts {
        invariant every waiting in stack { is_inside(waiting.ranges, sheet.ranges) }
        invariant every waiting in queue.items() { is_inside(waiting.ranges, sheet.ranges) }
        invariant if has_wanted<S>(sheet, sheet.ranges) {
          best is not none
            or holds_wanted<S>(sheet, stack)
            or holds_wanted<S>(sheet, all_parts[at..])
        }

        if at == first_choice or best is none or queue.size >= max_queued {
          stack.push(next)
        } else {
          queue.push(next, is_more_promising)
        }
      }
    } else {
      settings = region.ranges.least_generous()
      prove every other: Settings {
        if region.ranges.allow(other) { other == settings }
      }

      if search.accepts(settings) { best = Ranked { settings, rank: region.bound } }
    }
  }

  Found { best, is_complete: true }
}

fn is_more_promising(a: Region, b: Region) -> Bool { a.bound < b.bound }

// The halves that are left, with the more promising last.
pub fn in_order(take lean: Region?, take generous: Region?) -> List<Region> {
  claim every half in result { lean == half or generous == half }
  claim if lean is some(half) { result.has(half) }
  claim if generous is some(half) { result.has(half) }

  var halves = List<Region>()
  if take lean is some(half) { halves.push(half) }
  if take generous is some(half) { halves.push(half) }
  halves.sort_with((a, b) => is_more_promising(b, a))
  halves
}
