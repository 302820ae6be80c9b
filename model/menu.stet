// The portions that the runner means to eat, and when.

import ./pack { Pack }
import ./report { Split }
import ./runner { Runner }

pub type MissedBecause =
  // None of its food was left in the pack when the stage, or the camp, was over. This comes before
  // the other reasons.
  | none_left
  // The stomach didn't make room for it before the stage, or the camp, was over.
  | no_room
  // It fell due during the camp's last step, and food is only served as a step begins.
  | no_time

// A portion that fell due, and was never eaten.
pub data MissedFood { name: Text, due_ms: Int, because: MissedBecause }

data Serving { name: Text, due_ms: Int }

pub type Menu {
  upcoming: Deque<Serving> = Deque(),
  due: Deque<Serving> = Deque(),
  missed: List<MissedFood> = [],
}

pub fn Menu.new() -> Menu { Menu {} }

// How many portions have fallen due before `end_ms`, and haven't been eaten.
pub spec fn Menu.uneaten_by(self, end_ms: Int) -> Int {
  @missed.size + @due.size + @upcoming.count(serving => serving.due_ms < end_ms)
}

// How many portions of a menu fall due before `end_ms`.
pub spec fn due_by(end_ms: Int, portions: Int, first_ms: Int, every_ms: Int) -> Int {
  range_list(0, portions).count(at => first_ms + at * every_ms < end_ms)
}

// On the course, a portion is only given up once it's due and its food has run out.
pub spec fn Menu.is_true_on_course(self, now_ms: Int, pack: Pack) -> Bool {
  (every serving in @due { serving.due_ms < now_ms })
    and every food in @missed { food.due_ms < now_ms and food.has_run_out(pack) }
}

// The same goes for the meals in camp, while the snacks keep the reasons they had at the finish.
pub spec fn Menu.is_true_in_camp(self, finish: Split, pack: Pack) -> Bool {
  (every serving in @due { serving.due_ms >= finish.elapsed_ms })
    and (every serving in @upcoming { serving.due_ms >= finish.elapsed_ms })
    and every food in @missed {
      if food.due_ms < finish.elapsed_ms { food.is_true_at(finish) } else { food.has_run_out(pack) }
    }
}

spec fn MissedFood.has_run_out(self, pack: Pack) -> Bool {
  @because is :none_left and not pack.has_left(@name)
}

// Its reason is `none_left` just if this pack has none left.
pub spec fn MissedFood.is_true_of(self, pack: Pack) -> Bool {
  pack.has_left(@name) == (@because is not :none_left)
}

pub spec fn MissedFood.is_true_at(self, split: Split) -> Bool {
  split.has_left(@name) == (@because is not :none_left)
}

// Replaces whatever was still on the menu.
pub fn Menu.schedule(
  edit self,
  now_ms: Int,
  pack: Pack,
  names: [Text],
  first_ms: Int,
  every_ms: Int,
) {
  claim every end_ms: Int {
    @uneaten_by(end_ms)
      == (old self).uneaten_by(now_ms) + due_by(end_ms, names.size, first_ms, every_ms)
  }

  // A camp's menu takes over from the course's.
  claim every finish: Split {
    if (old self).is_true_on_course(now_ms, pack)
        and finish.is_now(now_ms, pack)
        and first_ms >= now_ms
        and every_ms >= 0 {
      @is_true_in_camp(finish, pack)
    }
  }

  self = Menu { missed: @missed_by(now_ms, pack) }
  for at, name in names {
    @upcoming.push_back(Serving { name, due_ms: first_ms + at * every_ms })
  }
}

// Feeds the runner what's due, in order, for as long as their stomach has room.
pub fn Menu.serve(edit self, edit runner: Runner, now_ms: Int) {
  claim runner.pack.packing() == (old runner).pack.packing() and runner.rates == (old runner).rates
  claim identical(runner.bottles, (old runner).bottles)
  claim runner.descends_from(old runner)
  claim runner.carried() == (old runner).carried()

  // No portion is eaten early, and none leaves the menu unless it's eaten or missed.
  claim every end_ms: Int {
    if end_ms > now_ms {
      @uneaten_by(end_ms) + runner.pack.portions_eaten()
        == (old self).uneaten_by(end_ms) + (old runner).pack.portions_eaten()
    }
  }

  // None is given up while its food is in the pack, and food that has run out never comes back.
  claim every end_ms: Int {
    if end_ms > now_ms and (old self).is_true_on_course(now_ms, (old runner).pack) {
      @is_true_on_course(end_ms, runner.pack)
    }
  }

  claim every finish: Split {
    if (old self).is_true_in_camp(finish, (old runner).pack) {
      @is_true_in_camp(finish, runner.pack)
    }
  }

  while @upcoming.first() is some(serving) and serving.due_ms <= now_ms {
    @due.push_back(serving)
    _ = @upcoming.pop_front()
  }

  while @due.first() is some(serving) {
    match runner.eat(serving.name) {
      :eaten => {}
      :none_left => @missed.push(serving.missed(:none_left))
      :no_room => return
    }

    _ = @due.pop_front()
  }
}

// Returns all that's been missed, if the menu ends now. What's left of it stays in the pack.
pub fn Menu.missed_by(self, now_ms: Int, pack: Pack) -> List<MissedFood> {
  claim result.size == @uneaten_by(now_ms)

  // **Missed food.**
  claim if @is_true_on_course(now_ms, pack) {
    every food in result { food.due_ms < now_ms and food.is_true_of(pack) }
  }

  claim every finish: Split {
    if @is_true_in_camp(finish, pack) {
      every food in result {
        if food.due_ms < finish.elapsed_ms {
          food.is_true_at(finish)
        } else {
          food.is_true_of(pack)
        }
      }
    }
  }

  waiting = @due.map(serving => serving.left_over(pack, :no_room))
  unserved = @upcoming.filter(serving => serving.due_ms < now_ms)
  copy @missed + waiting + unserved.map(serving => serving.left_over(pack, :no_time))
}

// Neither room nor time would have helped, if there's none of the food left.
fn Serving.left_over(self, pack: Pack, because: MissedBecause) -> MissedFood {
  @missed(if pack.find(@name) is none { :none_left } else { because })
}

fn Serving.missed(self, because: MissedBecause) -> MissedFood {
  MissedFood { name: @name, due_ms: @due_ms, because }
}
