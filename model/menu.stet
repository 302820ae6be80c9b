// The portions that the runner means to eat, and when.

import ./runner { Runner }

pub type MissedBecause =
  // Every portion that was packed had been eaten.
  | none_left
  // The stomach didn't make room for it before the stage, or the camp, was over.
  | no_room
  // It fell due during the camp's last step, and food is only served as a step begins.
  | no_time

// A portion that fell due, and was never eaten.
pub data MissedFood { name: Text, due_ms: Int, because: MissedBecause }

data Serving { name: Text, due_ms: Int }

pub type Menu {
  upcoming: Deque<Serving> = Deque(),
  due: Deque<Serving> = Deque(),
  missed: List<MissedFood> = [],
}

pub fn Menu.new() -> Menu { Menu {} }

// How many portions have fallen due before `end_ms`, and haven't been eaten.
pub spec fn Menu.uneaten_by(self, end_ms: Int) -> Int {
  @missed.size + @due.size + @upcoming.count(serving => serving.due_ms < end_ms)
}

// How many portions of a menu fall due before `end_ms`.
pub spec fn due_by(end_ms: Int, portions: Int, first_ms: Int, every_ms: Int) -> Int {
  range_list(0, portions).count(at => first_ms + at * every_ms < end_ms)
}

// Replaces whatever was still on the menu.
pub fn Menu.schedule(edit self, now_ms: Int, names: [Text], first_ms: Int, every_ms: Int) {
  claim every end_ms: Int {
    @uneaten_by(end_ms)
      == (old self).uneaten_by(now_ms) + due_by(end_ms, names.size, first_ms, every_ms)
  }

  self = Menu { missed: @missed_by(now_ms) }
  for at, name in names {
    @upcoming.push_back(Serving { name, due_ms: first_ms + at * every_ms })
  }
}

// Feeds the runner what's due, in order, for as long as their stomach has room.
pub fn Menu.serve(edit self, edit runner: Runner, now_ms: Int) {
  claim runner.pack.packing() == (old runner).pack.packing() and runner.rates == (old runner).rates
  claim identical(runner.bottles, (old runner).bottles)
  claim runner.descends_from(old runner)
  claim runner.carried() == (old runner).carried()

  // No portion is eaten early, and none leaves the menu unless it's eaten or missed.
  claim every end_ms: Int {
    if end_ms > now_ms {
      @uneaten_by(end_ms) + runner.pack.portions_eaten()
        == (old self).uneaten_by(end_ms) + (old runner).pack.portions_eaten()
    }
  }

  while @upcoming.first() is some(serving) and serving.due_ms <= now_ms {
    @due.push_back(serving)
    _ = @upcoming.pop_front()
  }

  while @due.first() is some(serving) {
    match runner.eat(serving.name) {
      :eaten => {}
      :none_left => @missed.push(serving.missed(:none_left))
      :no_room => return
    }

    _ = @due.pop_front()
  }
}

// Returns all that's been missed, if the menu ends now. What's left of it stays in the pack.
pub fn Menu.missed_by(self, now_ms: Int) -> List<MissedFood> {
  claim result.size == @uneaten_by(now_ms)

  waiting = @due.map(serving => serving.missed(:no_room))
  unserved = @upcoming.filter(serving => serving.due_ms < now_ms)
  copy @missed + waiting + unserved.map(serving => serving.missed(:no_time))
}

fn Serving.missed(self, because: MissedBecause) -> MissedFood {
  MissedFood { name: @name, due_ms: @due_ms, because }
}
