// People take turns to haul a loop.
import ./cast { Resident }

// How long a loop stands still after each haul.
const pause_ticks = 2

// Nobody pegs another note to a loop while they have this many turns booked on it.
const most_turns = 4

// A turn at a loop, in which `who` hauls until the peg is at the spot.
pub data Turn { who: Resident, peg: Int, spot: Int, not_before: Int = 0 }

// Who has one loop, and who is waiting for it.
pub type Queue { pub readonly hauling: Turn?, pub readonly waiting: List<Turn>, pause: Int }

pub fn Queue.new() -> Queue { Queue { hauling: none, waiting: [], pause: 0 } }

pub fn Queue.has_turn(self, who: Resident) -> Bool {
  @hauling?.who == who or @waiting.any(turn => turn.who == who)
}

pub fn Queue.has_most_turns(self, who: Resident) -> Bool {
  @waiting.count(turn => turn.who == who) >= most_turns
}

pub fn Queue.book(edit self, turn: Turn) { @waiting.push(turn) }

// Lets a tick pass, and returns the turn that has the loop in it. There's none during a pause, or
// if nobody is ready.
pub fn Queue.advance(edit self, tick: Int) -> Turn? {
  if @pause > 0 {
    @pause -= 1
    return none
  }

  if @hauling is none and @waiting.find_where(turn => turn.not_before <= tick) is some(at) {
    @hauling = @waiting.remove(at)
  }

  @hauling
}

pub fn Queue.finish_turn(edit self) {
  @hauling = none
  @pause = pause_ticks
}

// Nobody hauls for a note that has gone.
pub fn Queue.forget(edit self, peg: Int) {
  @waiting.retain(turn => turn.peg != peg)
  if @hauling?.peg == peg { @hauling = none }
}

test "the first who is ready has the loop until they finish, and then it rests for two ticks" {
  shy = Turn { who: :cleo, peg: 1, spot: 0, not_before: 1 }
  bold = Turn { who: :ada, peg: 2, spot: 16 }
  var queue = Queue()
  queue.book(shy)
  queue.book(bold)
  expect [0, 1].map(tick => queue.advance(tick)) == [bold, bold]

  queue.finish_turn()
  expect [2, 3, 4].map(tick => queue.advance(tick)) == [none, none, shy]
}
