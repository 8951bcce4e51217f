// Small plans that several modules' tests share.
import ./course { Course, Errand }
import ./plan { Plan }

// The chair is small, so that a search of these homes is quick.
pub const small_chair = "chair width 30 length 40 axle 10\nreach 45 low 40 high 120\n"

pub const real_chair = "chair width 64 length 105 axle 30\nreach 80 low 40 high 125\n"

// Two rooms side by side. The errand is to go from the first to a cup in the second.
pub fn two_rooms(between: Str, second_width: Int = 110) -> Text {
  small_chair + """
    room den at 0 0 size 90 100
    room pantry at 100 0 size {second_width} 100
    spot desk in den at 30 50 facing east
    shelf cup in pantry at {second_width} 50 height 100
    errand "Fetch the cup" from desk to cup
    {between}
    """
}

pub const wide_door = `door "pantry door" in den east at 25 width 50 hinge north swings out`

// The pantry is deep enough for the chair to stand beside the door, and so to open it again.
pub const roomy_pantry = two_rooms(wide_door).replace("size 110 100", "size 110 120")

pub fn first_errand(text: Str) -> (Course, Errand) {
  plan = Plan.from_text(text)
  (plan.course else panic("the plan has mistakes: {plan.mistakes}"), plan.errands[0])
}

// A bin keeps the pantry door from opening, until it's moved 80 cm east. The note is always easy.
pub const jammed_pantry = """
  {roomy_pantry}
  furniture bin in pantry at 20 25 size 5 5
  shelf note in den at 50 20 height 100
  errand "Read the note" from desk to note
  """

// The door swings in. If the bath is narrow, the chair can shut it from inside, but not open it.
pub fn bathroom(width: Int) -> Text {
  real_chair + """
    room bath at 0 0 size {width} 230
    room hall at 0 240 size 300 200
    door "bath door" in bath south at 15 width 86 hinge west swings in
    spot start in hall at 150 120 facing north
    shelf towel in bath at 75 0 height 100
    errand towel from start to towel
    """
}

// The chair doesn't fit through the cupboard's door.
pub const hall_cupboard = real_chair + """
  room cupboard at 100 0 size 80 50
  room hall at 0 60 size 300 250
  door "cupboard door" in cupboard south at 5 width 70 hinge west swings out
  shelf coat in cupboard at 40 35 height 110
  spot start in hall at 150 200 facing north
  errand coat from start to coat
  """

// The keys come into reach after two rolls.
pub const bare_hall = real_chair + """
  room hall at 0 0 size 300 600
  shelf keys in hall at 150 0 height 100
  spot s in hall at 150 110 facing north
  errand e1 from s to keys
  """

// The chest is in the way of fetching the keys, until it's moved 100 cm east.
pub const hall_chest = real_chair + """
  room hall at 0 0 size 300 600
  room porch at -210 350 size 200 250
  door "side door" in hall west at 420 width 80 hinge south swings out
  furniture chest in hall at 120 250 size 60 40 height 80
  shelf keys in hall at 150 0 height 100
  spot start in hall at 150 500 facing north
  spot mat in hall at 40 500 facing north
  spot window in hall at 40 200 facing north
  errand fetch from start to keys
  errand look from mat to window
  """

const flat_file: [u8] = embed "../examples/flat.plan"

pub fn example_flat() -> Text { flat_file.utf8() else panic("a plan is text") }

const chair_with_knees = real_chair.replace("axle 30", "axle 30 knees 45 height 66")

// The tap is at the back of the basin, which is hemmed in on both sides.
pub const basin = chair_with_knees + """
  room bath at 0 0 size 300 300
  furniture basin in bath at 110 0 size 80 55 height 85
  furniture shower in bath at 0 0 size 110 90
  furniture cabinet in bath at 190 0 size 110 90
  kneeroom under basin at 0 15 size 80 40 height 70
  shelf tap on basin at 40 8 height 95
  spot start in bath at 150 220 facing north
  errand wash from start to tap
  """

// The knee room is off centre, and has a panel at its back.
pub const desk = chair_with_knees + """
  room study at 0 0 size 400 400
  furniture desk in study at 100 0 size 140 60 height 75
  kneeroom under desk at 10 10 size 80 50 height 70
  spot work in study at 150 100 facing north
  spot away in study at 150 300 facing north
  errand leave from work to away
  """

// Two knee rooms cross, which leaves four legs.
pub const dining_table = chair_with_knees + """
  room lounge at 0 0 size 400 400
  furniture table in lounge at 100 0 size 160 90 height 75
  kneeroom under table at 6 0 size 148 90 height 70
  kneeroom under table at 0 6 size 160 78 height 70
  spot start in lounge at 200 300 facing north
  spot dinner in lounge at 180 130 facing north
  errand sit from start to dinner
  errand leave from dinner to start
  """

// The bar runs from wall to wall, and is open all the way through.
pub const breakfast_bar = chair_with_knees + """
  room kitchen at 0 0 size 300 500
  furniture bar in kitchen at 0 240 size 300 20 height 90
  kneeroom under bar at 0 0 size 300 20 height 85
  spot here in kitchen at 150 100 facing south
  spot there in kitchen at 150 380 facing south
  errand cross from here to there
  """
