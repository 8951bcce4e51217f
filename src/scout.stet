// Finds out what a search with several doors hung would come to. It goes from patch to patch of a
// chart, so it can try every mix of open doors in a moment, but it finds no route.
import ./blame { Blame }
import ./chart { Chart }
import ./course { Course, Errand, Stage }
import ./door { DoorId, Doors }

pub type Forecast =
  | way(mixes: List<Doors>, is_clear: Bool)  // One way only needs these mixes of open doors.
  | no_way(doors: List<DoorId>)              // These leave none, and each of them matters.
  | too_large

data Question { doors: Doors, has_to_get_back: Bool, keeps_margin: Bool }

type Answer = way(mixes: List<Doors>) | no_way

// A chart or a walk holds more than it may.
type TooLarge {}

pub type Scout {
  clear_chart: Chart,
  whole_chart: Chart,
  answers: Map<Question, Answer> = Map(),
  walk: Walk? = none,
}

pub fn Scout.new(errand: Errand) -> Scout {
  Scout { clear_chart: Chart.new(errand, true), whole_chart: Chart.new(errand, false) }
}

// `count` is how much to do at a time, and `most` is how much a chart or a walk may hold.
pub data Effort { count: Size, most: Size }

// Does a slice of the work, and returns the forecast if that was enough. Answers are kept, so
// asking again carries on from there.
pub fn Scout.forecast(
  edit self,
  course: Course,
  errand: Errand,
  hung: [DoorId],
  has_to_get_back: Bool,
  effort: Effort,
) -> Forecast? {
  if @conclude(hung, has_to_get_back) is :needs(question) {
    @work_on(course, errand, question, effort) catch _ { return :too_large }
  }

  if @conclude(hung, has_to_get_back) is :known(forecast) { forecast } else { none }
}

type Conclusion = known(Forecast) | needs(Question)

// What follows from the answers so far, or else the next question that needs one.
fn Scout.conclude(self, hung: [DoorId], has_to_get_back: Bool) -> Conclusion {
  forecast = forecast_from(hung, (ids, keeps_margin) => {
    question = Question { doors: door.only_shut(ids), has_to_get_back, keeps_margin }
    @answers.get(question) else fail question
  }) catch unanswered {
    return :needs(unanswered)
  }

  :known(forecast)
}

// `ask` is given the doors to hang, and whether to keep the margin.
fn forecast_from(hung: [DoorId], ask: fn([DoorId], Bool) -> Answer fails Question) -> Forecast {
  for is_clear in [true, false] {
    if ask(hung, is_clear) is :way(mixes) { return :way(mixes, is_clear) }
  }

  // Several doors may each leave no way alone, and only one is named. A check tries a route's
  // spoilers from the plan's last door back, so the same order here tends to name the same one.
  for id in hung.sorted().reversed() {
    if ask([id], false) is :no_way { return :no_way([id]) }
  }

  var blame = Blame.new(hung)
  while blame.next_trial() is some(ids) { blame = blame.after_trial(ask(ids, false) is :no_way) }

  :no_way(blame.doors)
}

// Does a slice of the work on a question: on its chart, and once that's complete, on its walk.
fn Scout.work_on(edit self, course: Course, errand: Errand, question: Question, effort: Effort) {
  edit floor = if question.keeps_margin { @clear_chart } else { @whole_chart }
  if floor.patch_of.size > effort.most { fail TooLarge {} }
  if not floor.is_complete() { return floor.advance(course, errand, effort.count) }

  if @walk?.question != question { @walk = Walk.new(question) }
  edit walk = @walk else panic("a walk has just been started")
  if walk.came_from.size > effort.most { fail TooLarge {} }
  if walk.advance(floor, effort.count) is some(found) { @answers[question] = found }
}

data Stop { patch: Size, doors: Doors, stage: Stage }

data Lead { stop: Stop, swings: Int }

// Mixes with few doors open come first, as there are few of them.
fn is_better(a: Lead, b: Lead) -> Bool { a.rank() < b.rank() }

fn Lead.rank(self) -> (Int, Int, Int) {
  (@stop.doors.open.count_ones(), -Int(@stop.stage), @swings)
}

// A search of a chart. The first stop comes from itself.
type Walk { question: Question, came_from: Map<Stop, Stop> = Map(), leads: Heap<Lead> }

fn Walk.new(question: Question) -> Walk {
  var walk = Walk { question, leads: Heap() }
  first = Stop { patch: 0, doors: question.doors, stage: :setting_out }
  walk.add(first, first, 0)
  walk
}

fn Walk.add(edit self, from: Stop, stop: Stop, swings: Int) {
  if @came_from.has(stop) { return }
  @came_from[stop] = from
  @leads.push(Lead { stop, swings }, is_better)
}

fn Walk.advance(edit self, floor: Chart, count: Size) -> Answer? {
  for _ in 0..count {
    Lead { stop, swings } = @leads.pop(is_better) else return :no_way
    (patch, doors) = (floor.patches[stop.patch], stop.doors)
    is_over = match stop.stage {
      :setting_out => patch.finishes.any(bars => not doors.has_any(bars))
      :shutting => doors.open == 0
      :going_back => patch.has_first_spot or not @question.has_to_get_back
    }

    if is_over {
      stage = Stage.all.get(Int(stop.stage) + 1) else return :way(@mixes_before(stop))
      @add(stop, Stop { ..stop, stage }, swings)
      continue
    }

    for link in patch.links {
      if doors.has_any(link.bars) { continue }
      if link.swung is some(id) {
        if @question.doors.is_shut(id) {
          @add(stop, Stop { ..stop, doors: doors.swung(id) }, swings + 1)
        }
      } else {
        @add(stop, Stop { ..stop, patch: link.to }, swings)
      }
    }
  }

  none
}

fn Walk.mixes_before(self, last: Stop) -> List<Doors> {
  var mixes = List<Doors>(), stop = last
  loop {
    mixes.push_unique(stop.doors)
    earlier = @came_from.get(stop) else panic("every stop has come from one")
    if earlier == stop { return mixes }
    stop = earlier
  }
}
