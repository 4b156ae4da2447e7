// The players in order of their totals, kept in a counted tree so that no question needs a sort.
import ./counted_tree { Tree }
import ./counts { Count }

// Each page has the next `size` players. With `whole_ties`, it then runs on to the end of a tie.
pub data Paging { size: Count, whole_ties: Bool = false }

pub data Entry { player: Text, total: Int }
pub data Row { rank: Int, entry: Entry }

// The map finds a player's total, and the total finds their place in the tree.
pub type Standings { pub readonly totals: Map<Text, Int>, order: Tree<Entry> }
  claim is_in_order(@order.items()), @order.items().size == @totals.size
  claim every entry in @order.items() { @totals.get(entry.player) == entry.total }
  claim every player, total in @totals { @order.items().has(Entry { player, total }) }
  claim every limit: Int {
    @order.items().count(entry => entry.total > limit)
      == @totals.values().count(total => total > limit)
  }

// Higher totals come first, and players who tie are listed by name.
pub spec fn comes_before(a: Entry, b: Entry) -> Bool {
  a.total > b.total or (a.total == b.total and a.player < b.player)
}

pub spec fn is_in_order(entries: [Entry]) -> Bool {
  every j in 0..entries.size {
    every i in 0..j { comes_before(entries[i], entries[j]) }
  }
}

pub spec fn Standings.entries(self) -> [Entry] { @order.items() }

pub fn Standings.new() -> Standings {
  claim result.totals.is_empty()

  Standings { totals: Map(), order: Tree<Entry>.new() }
}

// A total of none takes the player out of the standings.
pub fn Standings.set(edit self, player: Str, total: Int?) {
  claim @totals.get(player) == total
  claim every other: Text {
    other == player or @totals.get(other) == (old @totals).get(other)
  }

  if @totals.get(player) == total { return }
  @remove(player)
  if total is some(new_total) { @add(player, new_total) }
}

fn Standings.remove(edit self, player: Str) {
  claim not @totals.has(player)
  claim every other: Text {
    other == player or @totals.get(other) == (old @totals).get(other)
  }

  total = @totals.get(player) else return
  at = @position(player, total)
  @order.remove(at)
  _ = @totals.swap_remove(player)
}

fn Standings.add(edit self, player: Str, total: Int) {
  proved require not @totals.has(player)
  claim @totals.get(player) == total
  claim every other: Text {
    other == player or @totals.get(other) == (old @totals).get(other)
  }

  at = @position(player, total)
  @order.insert(at, Entry { player, total })
  @totals[player] = total
}

// Returns where a player with this total is, or would go.
fn Standings.position(self, player: Str, total: Int) -> Size {
  claim result <= @entries().size
  claim every i, entry in @entries() {
    (i < result) == comes_before(entry, Entry { player, total })
  }

  claim if @totals.get(player) == total {
    result < @entries().size and @entries()[result] == Entry { player, total }
  }

  @order.partition_point(
    entry => entry.total > total or (entry.total == total and entry.player < player)
  )
}

// Returns none for a player who isn't in the standings.
pub fn Standings.rank(self, player: Str) -> Int? {
  claim match @totals.get(player) {
    some(mine) => result is some(rank) and rank == 1 + @totals.values().count(total => total > mine)
    none => result is none
  }

  @rank_of_total(try @totals.get(player))
}

// The first page is number 1. A page past the end is empty.
pub fn Standings.page(self, number: Count, paging: Paging) -> List<Row> {
  claim @shows(result, page_of(@entries(), number, paging))

  // With whole ties, anyone who did just as well as a player on this page is on it too.
  claim if paging.whole_ties {
    every row in result {
      every player, total in @totals {
        if total == row.entry.total { result.any(other => other.entry.player == player) }
      }
    }
  }

  // Nobody gets onto a full page but by a tie.
  claim every at, row in result {
    if at >= paging.size {
      paging.whole_ties and row.entry.total == result[paging.size - 1].entry.total
    }
  }

  start = @page_start(number, paging)
  @rows(start, @page_end(start, paging))
}

// Returns how many pages have anyone on them.
pub fn Standings.page_count(self, paging: Paging) -> Size {
  claim every number: Count {
    (number > result) == page_of(@entries(), number, paging).is_empty()
  }

  var pages: Size = 0, start: Size = 0
  while start < @order.size() {
    invariant start == shown_by(@entries(), pages, paging)
    invariant pages == 0 or shown_by(@entries(), pages - 1, paging) < @entries().size

    start = @page_end(start, paging)
    pages += 1
  }

  pages
}

// A page begins where the one before it ended, so a player who was added to that isn't shown again.
fn Standings.page_start(self, number: Count, paging: Paging) -> Size {
  claim result == shown_by(@entries(), number - 1, paging)

  if not paging.whole_ties { return min((number - 1) * paging.size, @order.size()) }

  var start: Size = 0, reached = 1
  while reached < number and start < @order.size() {
    // `start` is where page number `reached` begins.
    invariant 1 <= reached <= number and start == shown_by(@entries(), reached - 1, paging)

    start = @page_end(start, paging)
    reached += 1
  }

  start
}

// Returns the position just past the page that begins at `start`.
fn Standings.page_end(self, start: Size, paging: Paging) -> Size {
  spec full = min(start + paging.size, @entries().size)
  claim result == if paging.whole_ties { end_of_tie(@entries(), full) } else { full }

  end = min(start + paging.size, @order.size())
  if not paging.whole_ties or end == @order.size() { return end }

  lowest = @order.get(end - 1).total
  @order.partition_point(entry => entry.total >= lowest)
}

pub spec fn page_of(entries: [Entry], number: Int, paging: Paging) -> [Entry] {
  between(entries, shown_by(entries, number - 1, paging), shown_by(entries, number, paging))
}

// How many entries are on the pages up to and including this one.
spec fn shown_by(entries: [Entry], number: Int, paging: Paging) -> Int {
  claim 0 <= result <= entries.size

  if number <= 0 { return 0 }
  if not paging.whole_ties { return min(number * paging.size, entries.size) }
  end_of_tie(entries, min(shown_by(entries, number - 1, paging) + paging.size, entries.size))
}

// Goes on from here for as long as the next entry has the same total as the one before it.
spec fn end_of_tie(entries: [Entry], at: Int) -> Int {
  claim at <= result <= max(at, entries.size), not splits_tie(entries, result)
  claim every i in at..result { 0 < at and entries[i].total == entries[at - 1].total }
  decreases max(entries.size - at, 0)

  if splits_tie(entries, at) { end_of_tie(entries, at + 1) } else { at }
}

spec fn splits_tie(entries: [Entry], at: Int) -> Bool {
  0 < at < entries.size and entries[at].total == entries[at - 1].total
}

// Returns the players just above and just below this one, best first, or none if this one isn't in
// the standings.
pub fn Standings.rivals(self, player: Str, each_side: Count) -> List<Row>? {
  claim (result is none) == not @totals.has(player)
  claim if result is some(rivals) {
    every at, entry in @entries() {
      if entry.player == player { @shows(rivals, neighbors_of(@entries(), at, each_side)) }
    }
  }

  claim if result is some(rivals) {
    every row in rivals { row.entry.player != player }
  }

  at = @position(player, try @totals.get(player))
  @rows(max(at - each_side, 0), at) + @rows(at + 1, min(at + 1 + each_side, @order.size()))
}

pub spec fn neighbors_of(entries: [Entry], at: Int, each_side: Int) -> [Entry] {
  between(entries, at - each_side, at) + between(entries, at + 1, at + 1 + each_side)
}

// The entries at these positions, leaving out positions that are past either end.
spec fn between(entries: [Entry], from: Int, to: Int) -> [Entry] {
  start = min(max(from, 0), entries.size)
  entries[start..min(max(to, start), entries.size)]
}

// The rows are just these entries, each with its right rank.
pub spec fn Standings.shows(self, rows: [Row], entries: [Entry]) -> Bool {
  rows.size == entries.size and every i, row in rows {
    row.entry == entries[i]
      and row.rank == 1 + @totals.values().count(total => total > row.entry.total)
  }
}

fn Standings.rows(self, from: Size, to: Size) -> List<Row> {
  proved require from <= to <= @entries().size
  claim @shows(result, @entries()[from..to])

  var rows = List<Row>()
  for at in from..to {
    entry = @order.get(at)
    rows.push(Row { rank: @rank_of_total(entry.total), entry })
  }

  rows
}

fn Standings.rank_of_total(self, mine: Int) -> Int {
  claim result == 1 + @totals.values().count(total => total > mine)

  ahead = @order.partition_point(entry => entry.total > mine)
  proof higher_totals_come_first(@entries(), ahead, mine)
  1 + ahead
}

proof fn higher_totals_come_first(entries: [Entry], ahead: Int, mine: Int) {
  require is_in_order(entries), 0 <= ahead <= entries.size
  require ahead == 0 or entries[ahead - 1].total > mine
  require ahead == entries.size or entries[ahead].total <= mine
  claim entries.count(entry => entry.total > mine) == ahead
}

// Reading the pages in turn, until they've had room for everyone, shows each player once.
pub proof fn paging_shows_everyone_once(
  standings: Standings,
  paging: Paging,
  pages: Size,
  player: Text,
) {
  require pages * paging.size >= standings.totals.size
  claim pages_up_to(standings.entries(), pages, paging).count(entry => entry.player == player)
    == Int(standings.totals.has(player))

  pages_join_up(standings.entries(), pages, paging)
  listed_once(standings, player)
}

pub spec fn pages_up_to(entries: [Entry], last: Int, paging: Paging) -> [Entry] {
  if last <= 0 {
    []
  } else {
    pages_up_to(entries, last - 1, paging) + page_of(entries, last, paging)
  }
}

proof fn pages_join_up(entries: [Entry], last: Size, paging: Paging) {
  claim pages_up_to(entries, last, paging) == entries[..shown_by(entries, last, paging)]
  claim shown_by(entries, last, paging) >= min(last * paging.size, entries.size)

  if last > 0 { pages_join_up(entries, last - 1, paging) }
}

proof fn listed_once(standings: Standings, player: Text) {
  claim standings.entries().count(entry => entry.player == player)
    == Int(standings.totals.has(player))

  entries = standings.entries()
  prove every j in 0..entries.size {
    every i in 0..j { entries[i].player != entries[j].player }
  }
}
