// The players in order of their totals, kept in a counted tree so that no question needs a sort.
import ./counted_tree { Tree }

pub data Entry { player: Text, total: Int }

// The map finds a player's total, and the total finds their place in the tree.
pub type Standings { pub readonly totals: Map<Text, Int>, order: Tree<Entry> }
  claim is_in_order(@order.items())
  claim every entry in @order.items() { @totals.get(entry.player) == entry.total }
  claim every player, total in @totals { @order.items().has(Entry { player, total }) }
  claim every limit: Int {
    @order.items().count(entry => entry.total > limit)
      == @totals.values().count(total => total > limit)
  }

// Higher totals come first, and players who tie are listed by name.
pub spec fn comes_before(a: Entry, b: Entry) -> Bool {
  a.total > b.total or (a.total == b.total and a.player < b.player)
}

pub spec fn is_in_order(entries: [Entry]) -> Bool {
  every j in 0..entries.size {
    every i in 0..j { comes_before(entries[i], entries[j]) }
  }
}

pub spec fn Standings.entries(self) -> [Entry] { @order.items() }

pub fn Standings.new() -> Standings {
  claim result.totals.is_empty()

  Standings { totals: Map(), order: Tree<Entry>.new() }
}

// A total of none takes the player out of the standings.
pub fn Standings.set(edit self, player: Str, total: Int?) {
  claim @totals.get(player) == total
  claim every other: Text {
    other == player or @totals.get(other) == (old @totals).get(other)
  }

  @remove(player)
  if total is some(new_total) { @add(player, new_total) }
}

fn Standings.remove(edit self, player: Str) {
  claim not @totals.has(player)
  claim every other: Text {
    other == player or @totals.get(other) == (old @totals).get(other)
  }

  total = @totals.get(player) else return
  at = @position(player, total)
  @order.remove(at)
  _ = @totals.swap_remove(player)
}

fn Standings.add(edit self, player: Str, total: Int) {
  proved require not @totals.has(player)
  claim @totals.get(player) == total
  claim every other: Text {
    other == player or @totals.get(other) == (old @totals).get(other)
  }

  at = @position(player, total)
  @order.insert(at, Entry { player, total })
  @totals[player] = total
}

// Returns where a player with this total is, or would go.
fn Standings.position(self, player: Str, total: Int) -> Size {
  claim result <= @entries().size
  claim every i, entry in @entries() {
    (i < result) == comes_before(entry, Entry { player, total })
  }

  claim if @totals.get(player) == total {
    result < @entries().size and @entries()[result] == Entry { player, total }
  }

  @order.partition_point(
    entry => entry.total > total or (entry.total == total and entry.player < player)
  )
}

// Returns none for a player who isn't in the standings.
pub fn Standings.rank(self, player: Str) -> Int? {
  claim match @totals.get(player) {
    some(mine) => result is some(rank) and rank == 1 + @totals.values().count(total => total > mine)
    none => result is none
  }

  @rank_of_total(try @totals.get(player))
}

fn Standings.rank_of_total(self, mine: Int) -> Int {
  claim result == 1 + @totals.values().count(total => total > mine)

  ahead = @order.partition_point(entry => entry.total > mine)
  proof higher_totals_come_first(@entries(), ahead, mine)
  1 + ahead
}

proof fn higher_totals_come_first(entries: [Entry], ahead: Int, mine: Int) {
  require is_in_order(entries), 0 <= ahead <= entries.size
  require ahead == 0 or entries[ahead - 1].total > mine
  require ahead == entries.size or entries[ahead].total <= mine
  claim entries.count(entry => entry.total > mine) == ahead

  prove every i, entry in entries { (i < ahead) == (entry.total > mine) }
  prove entries[..ahead].count(entry => entry.total > mine) == ahead
  prove entries[ahead..].count(entry => entry.total > mine) == 0
}
