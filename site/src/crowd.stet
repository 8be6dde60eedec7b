// Makes up an evening from the menu. It starts from rolls that share no ingredient, and stocks the
// stall with those, which is why the stock can serve everyone.
import random { Rng }
import ./menu
import ./roll { Roll, Word, rolls_of }
import ./stall { Stall }

// How many dishes are compared for each place in the queue. More would bring more stray words, but
// the same few dishes every night.
const shortlist_size = 10

// Wrappers such as RED and SING fit so many fillings that they would otherwise take over.
const max_inflected = 2

const fork_tries = 200

const recipes = menu.dishes.flat_map(dish => menu.recipes_for(dish.word))

// `rolls` are the answers. The ingredients of the `lures` are stocked as well.
type Draft { half: Int, rolls: List<Roll> = [], lures: List<Roll> = [] }

pub fn invent(seed: Int, customers: Int, forks: Int) -> Stall {
  require 2 * forks <= customers

  var rng = random.new(seed)
  loop {
    var draft = Draft { half: seed % 2 }
    for _ in 0..fork_tries {
      if draft.lures.size < forks { draft.try_fork(edit rng) }
    }

    while draft.rolls.size < customers { draft.add_tangled_dish(edit rng) }
    rng.shuffle(edit draft.rolls)

    // The draft may be short of forks, or other stock may have made a lure harmless.
    stall = draft.stall()
    if stall.traps().size >= forks and strays(stall).size > customers / 2 { return stall }
  }
}

fn Draft.stall(self) -> Stall {
  stocked = @rolls + @lures
  Stall {
    wrappers: tray(stocked.map(roll => roll.wrapper)),
    fillings: tray(stocked.map(roll => roll.filling)),
    orders: @rolls.map(roll => roll.word()),
  }
}

// A tray is in alphabetical order, which says nothing about what goes with what.
pub fn tray(words: [Word]) -> List<Word> {
  var distinct = List<Word>()
  for word in words.sorted() {
    if distinct.last() != word { distinct.push(word) }
  }

  distinct
}

fn are_independent(a: Roll, b: Roll) -> Bool { not a.competes_with(b) and a.word() != b.word() }

fn is_inflected(roll: Roll) -> Bool { roll.word().ends_with("ED") or roll.word().ends_with("ING") }

fn Draft.free_recipes(self) -> List<Roll> {
  may_inflect = @rolls.count(is_inflected) < max_inflected
  recipes.filter(
    recipe => (may_inflect or not is_inflected(recipe))
      and @rolls.all(roll => are_independent(roll, recipe))
  )
}

// Nights take turns to lead with each half of the menu, so a dish seldom comes twice running.
fn Draft.fresh_recipes(self) -> List<Roll> {
  @free_recipes().filter(recipe => recipe.wrapper[0] % 2 == @half)
}

// A fork is a dish that can be rolled two ways, and another that needs part of the wrong way.
fn Draft.try_fork(edit self, edit rng: Rng) {
  right = rng.choice(@fresh_recipes()) else panic("the menu has run out")
  lure = menu.recipes_for(right.word()).first_where(way => not way.competes_with(right)) else return
  rivals =
    @free_recipes().filter(other => other.competes_with(lure) and are_independent(other, right))
  rival = rng.choice(rivals) else return
  @rolls += [right, rival]
  @lures.push(lure)
}

// Adds a dish whose ingredients also make words with the rest of the stock.
fn Draft.add_tangled_dish(edit self, edit rng: Rng) {
  stall = @stall()
  shortlist = rng.sample(@fresh_recipes(), shortlist_size)
  @rolls.push(
    shortlist.max_by(recipe => words_gained(stall, recipe)) else panic("the menu has run out")
  )
}

fn words_gained(stall: Stall, recipe: Roll) -> Int {
  wrapping = stall.fillings.flat_map(filling => rolls_of(recipe.wrapper, filling))
  wrapped = stall.wrappers.flat_map(wrapper => rolls_of(wrapper, recipe.filling))
  (wrapping + wrapped).count(roll => menu.is_listed(roll.word()))
}

// Returns the rolls that make a word which nobody has ordered.
pub fn strays(stall: Stall) -> List<Roll> {
  stall.possible_rolls()
    .filter(roll => menu.is_listed(roll.word()) and not stall.orders.has(roll.word()))
}
