// The built-in word list: what customers order, what else a roll can make, and the ingredients.
import ./roll { Roll, Word }

const orders_file: Str = embed "words/orders.txt"
const others_file: Str = embed "words/others.txt"
const pantry_file: Str = embed "words/pantry.txt"

// Any of these can be a wrapper or a filling.
pub const pantry = read_words(pantry_file)

// A dish is a word that has a clue, so a customer can order it.
pub const dishes = orders_file.lines().map(line => read_dish(line))

const listed = Set.of(dishes.map(dish => dish.word) + read_words(others_file))

pub data Dish { word: Word, clue: Text }

// Reads words that are part of the program, so a bad one is a bug.
pub fn read_words(text: Str) -> List<Word> {
  text.words().list().map(word => Word.of(word) else panic("a word isn't in capitals"))
}

fn read_dish(line: Str) -> Dish {
  (word, some(clue)) = line.cut(' ') else panic("a dish has no clue")
  Dish { word: Word.of(word) else panic("a dish isn't in capitals"), clue }
}

pub fn is_listed(word: Str) -> Bool { listed.has(word) }

pub fn clue_for(word: Str) -> Text {
  dish = dishes.first_where(dish => dish.word == word) else panic("only a dish can be ordered")
  dish.clue
}

// Returns each way to roll this word from the pantry.
pub fn recipes_for(word: Str) -> List<Roll> {
  var recipes = List<Roll>()
  for opening in 1..word.size {
    for end in opening + 1..word.size {
      filling = Word.of(word[opening..end]) else continue
      wrapper = Word.of("{word[..opening]}{word[end..]}") else continue
      if pantry.has(filling) and pantry.has(wrapper) {
        recipes.push(Roll { wrapper, filling, opening })
      }
    }
  }

  recipes
}
