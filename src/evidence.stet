// Everything that the player can know: what each snake ate, what it says it tastes, and who
// objected to each olive. Nothing here says who the stranger is.

pub const snake_count = 12

// A snake's number is its place in the alphabet, which has nothing to do with its place in the
// ring.
pub type Snake = Int where 0 <= it < snake_count

pub const everyone: [Snake; snake_count] = [0, 1, 2, 3, 4, 5, 6, 7, 8, 9, 10, 11]

pub type Food = figs | fish | eggs | honey | cheese | onions

// A snake complains about one of its neighbors' dishes, or about both.
pub type Tastes = one(Food) | both(Food, Food)

// Whether a snake that lies between these two dishes could truthfully say this.
pub fn Tastes.fit_between(self, left: Food, right: Food) -> Bool {
  match self {
    :one(food) => food == left or food == right
    :both(first, second) =>
      (first == left and second == right) or (first == right and second == left)
  }
}

// On how many sides the snake says that it tastes this food.
pub fn Tastes.sides_with(self, food: Food) -> Int {
  match self {
    :one(only) => if only == food { 1 } else { 0 }
    :both(first, second) if first == food and second == food => 2
    :both(first, second) => if first == food or second == food { 1 } else { 0 }
  }
}

pub data Report { dish: Food, tastes: Tastes }

pub data Olive { eater: Snake, objectors: List<Snake> }

pub data Evidence { reports: [Report; snake_count], olives: List<Olive> = [] }

pub fn Evidence.dish(self, snake: Snake) -> Food { @reports[snake].dish }

pub fn Evidence.eaters(self, food: Food) -> List<Snake> {
  everyone.filter(snake => @dish(snake) == food)
}

pub fn Evidence.tastes(self, snake: Snake) -> Tastes { @reports[snake].tastes }

pub fn Evidence.has_had_olive(self, snake: Snake) -> Bool {
  @olives.any(olive => olive.eater == snake)
}

pub spec fn Evidence.has_no_second_helping(self) -> Bool {
  @olives.all_distinct(olive => olive.eater)
}

// What was known before any olive.
pub fn Evidence.at_breakfast(self) -> Evidence { Evidence { reports: @reports } }

// What was known when the olive at this position was given.
pub fn Evidence.before_olive(self, at: Size) -> Evidence {
  Evidence { reports: @reports, olives: @olives[..at] }
}

pub fn Evidence.with_olive(self, take olive: Olive) -> Evidence {
  Evidence { reports: @reports, olives: @olives + [olive] }
}

// This is the same breakfast as `earlier`, with all of its olives and perhaps some more.
pub spec fn Evidence.adds_to(self, earlier: Evidence) -> Bool {
  @reports == earlier.reports and earlier.olives.is_prefix_of(@olives)
}

// This is `earlier` with just this olive added.
pub spec fn Evidence.is_after(self, earlier: Evidence, olive: Olive) -> Bool {
  @reports == earlier.reports and @olives == earlier.olives + [olive]
}

expect Tastes.one(:figs).fit_between(:fish, :figs)
expect not Tastes.one(:figs).fit_between(:fish, :eggs)
expect Tastes.both(:figs, :fish).fit_between(:fish, :figs)
expect not Tastes.both(:figs, :figs).fit_between(:fish, :figs)
